// Helps a test to play a game with the pointer, at places in the world.
import random
import shading { Vec2, vec2 }
import ../game { Game, Pace }
import ../picture/port
import ../rules/stock { train_count }
import ../tools { Tool }
import ../world { World }
import ./tangles { stroke_through }

pub const cardinal = 0
pub const teal = 3
pub const martin = 4
pub const oriole = 5

pub fn event_at(world: World, x: F32, y: F32, finger: Int = 0) -> PointerEvent {
  pixel = world.camera.pixel_of(vec2(x, y)).to_f64()
  PointerEvent { x: pixel.x, y: pixel.y, id: finger }
}

pub fn click(edit world: World, tool: Tool, x: F32, y: F32) {
  world.hand.tool = tool
  event = event_at(world, x, y)
  world.press(event)
  world.release(event)
}

// Drags with the sketch tool, in a straight stroke from each corner to the next.
pub fn drag(edit world: World, corners: [Vec2]) {
  world.hand.tool = :sketch
  var hand = event_at(world, corners[0].x, corners[0].y)
  world.press(hand)
  for point in stroke_through(corners) {
    hand = event_at(world, point.x, point.y)
    world.move(hand)
  }

  world.release(hand)
}

// Each stack of a full heap, and every joint of the plan.
pub fn heap_and_plan(world: World) -> List<Vec2> {
  joints = world.game.railway.plan.lines.values().flat_map(line => line.poses.map(pose => pose.at))
  List.filled_by(60, stack => port.stack_pose(stack).at) + joints
}

// Watches at 1× until the railway has run for this many seconds since it was started.
pub fn play_to(edit world: World, seconds: Int) {
  world.game.pace = :normal
  while world.game.seconds_played() < seconds { world.advance(0.25) }
}

// The rails in the heap, on wagons and in the ground, the towns reached, and the loads of grain.
pub fn numbers(game: Game) -> List<Int> {
  (railway, tally) = (game.railway, game.railway.stock.tally())
  [tally.in_heap, tally.on_wagons, tally.in_ground, railway.towns_reached(), railway.grain_shipped]
}

// ## Games that tests start from

// The game as the page opens, but with the engineer switched off.
pub fn without_engineer() -> World {
  var world = World(Game())
  world.game.has_engineer = false
  world
}

pub fn engineers_world(minutes: Int) -> World {
  var world = World(Game())
  play_to(edit world, minutes * 60)
  world
}

pub fn engineers_game(minutes: Int) -> Game { engineers_world(minutes).game }

// Cardinal has built toward Larkspur by itself for this long.
pub fn cardinal_alone(seconds: F64) -> Game {
  var world = World(Game.on_empty_prairie())
  world.game.pace = :paused
  for id in 1..train_count { world.game.set_called_home(id, true) }
  click(edit world, :sketch, 50, -7)
  world.game.pace = :normal
  world.advance(seconds)
  world.game
}

// A line to Two Forks was lifted back to Larkspur at 400 seconds, and by 520 its rails are in the
// heap. A Lift click at (96, -6) takes that back, and leaves 211 to spare.
pub fn two_forks_lifted() -> World {
  var world = World(Game())
  click(edit world, :sketch, 96, -6)
  play_to(edit world, 400)
  click(edit world, :lift, 48, -4)
  play_to(edit world, 520)
  world
}

// ## Random play

// Something that a player does, at a point near the port, and how long they then watch for.
pub type Deed =
  | sketch
  | branch
  | siding
  | lift
  | lift_again
  | switch_engineer
  | switch_train
  | pick(Pace)

pub data Move { deed: Deed, x: u8, y: u8, wait: u8 }

pub fn Move.make(self, edit world: World) {
  point = vec2(20 + F32(@x % 100), F32(@y % 64) - 32)
  nearest = world.game.railway.plan.joints_near(point, 999).first() else panic("no plan")
  on_track = world.game.railway.plan.pose_at(nearest).at
  match @deed {
    :sketch => click(edit world, :sketch, point.x, point.y)
    :branch => drag(edit world, [on_track, point, point + vec2(point.y, 12)])
    :siding => click(edit world, :siding, on_track.x, on_track.y)
    :lift => click(edit world, :lift, on_track.x, on_track.y)
    :lift_again => if world.game.last_lift is some(lift) {
      cut = lift.before.pose_at(lift.cut).at
      click(edit world, :lift, cut.x, cut.y)
    }
    :switch_engineer => world.game.has_engineer = not world.game.has_engineer
    :switch_train => {
      id = @x % train_count
      world.game.set_called_home(id, not world.game.railway.trains[id].is_called_home)
    }
    :pick(pace) => world.game.pace = pace
  }
}

// The frames are uneven, so that part of a tick is left over.
pub fn Move.watch(self, edit world: World) {
  for _ in 0..@wait { world.advance(0.237) }
}

pub fn random_moves(seed: u32, count: Int) -> List<Move> {
  var dice = random.new(seed)
  deeds: List<Deed> = [
    :sketch, :sketch, :branch, :branch, :siding, :siding, :lift, :lift, :lift_again,
    :switch_engineer, :switch_train, :switch_train, :pick(:paused), :pick(:normal), :pick(:fast),
  ]
  List.filled_by(count, _ => Move {
    deed: deeds[dice.below(deeds.size)],
    x: u8(dice.below(256)),
    y: u8(dice.below(256)),
    wait: u8(dice.below(16) * dice.below(16)),
  })
}
