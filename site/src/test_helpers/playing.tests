// Helps a test to play a game with the pointer, at places in the world.
import random
import shading { Vec2, vec2 }
import ../game { Game, Pace }
import ../picture/port
import ../rules/stock { train_count }
import ../tools { Tool }
import ./tangles { stroke_through }

pub const cardinal = 0
pub const teal = 3
pub const martin = 4
pub const oriole = 5

pub fn event_at(game: Game, x: F32, y: F32, finger: Int = 0) -> PointerEvent {
  pixel = game.camera.pixel_of(vec2(x, y)).to_f64()
  PointerEvent { x: pixel.x, y: pixel.y, id: finger }
}

pub fn click(edit game: Game, tool: Tool, x: F32, y: F32) {
  game.hand.tool = tool
  event = event_at(game, x, y)
  game.press(event)
  game.release(event)
}

// Drags with the sketch tool, in a straight stroke from each corner to the next.
pub fn drag(edit game: Game, corners: [Vec2]) {
  game.hand.tool = :sketch
  var hand = event_at(game, corners[0].x, corners[0].y)
  game.press(hand)
  for point in stroke_through(corners) {
    hand = event_at(game, point.x, point.y)
    game.move(hand)
  }

  game.release(hand)
}

// Each stack of a full heap, and every joint of the plan.
pub fn heap_and_plan(game: Game) -> List<Vec2> {
  joints = game.railway.plan.lines.values().flat_map(line => line.poses.map(pose => pose.at))
  List.filled_by(60, stack => port.stack_pose(stack).at) + joints
}

// Watches at 1× until the railway has run for this many seconds since it was started.
pub fn play_to(edit game: Game, seconds: Int) {
  game.pace = :normal
  while game.seconds_played() < seconds { game.advance(0.25) }
}

// The rails in the heap, on wagons and in the ground, the towns reached, and the loads of grain.
pub fn numbers(game: Game) -> List<Int> {
  (railway, tally) = (game.railway, game.railway.stock.tally())
  [tally.in_heap, tally.on_wagons, tally.in_ground, railway.towns_reached(), railway.grain_shipped]
}

// ## Games that tests start from

// The game as the page opens, but with the engineer switched off.
pub fn without_engineer() -> Game {
  var game = Game()
  game.has_engineer = false
  game
}

pub fn engineers_game(minutes: Int) -> Game {
  var game = Game()
  play_to(edit game, minutes * 60)
  game
}

// Cardinal has built toward Larkspur by itself for this long.
pub fn cardinal_alone(seconds: F64) -> Game {
  var game = Game.on_empty_prairie()
  game.pace = :paused
  for id in 1..train_count { game.set_called_home(id, true) }
  click(edit game, :sketch, 50, -7)
  game.pace = :normal
  game.advance(seconds)
  game
}

// A line to Two Forks was lifted back to Larkspur at 400 seconds, and by 520 its rails are in the
// heap. A Lift click at (96, -6) takes that back, and leaves 211 to spare.
pub fn two_forks_lifted() -> Game {
  var game = Game()
  click(edit game, :sketch, 96, -6)
  play_to(edit game, 400)
  click(edit game, :lift, 48, -4)
  play_to(edit game, 520)
  game
}

// ## Random play

// Something that a player does, at a point near the port, and how long they then watch for.
pub type Deed =
  | sketch
  | branch
  | siding
  | lift
  | lift_again
  | switch_engineer
  | switch_train
  | pick(Pace)

pub data Move { deed: Deed, x: u8, y: u8, wait: u8 }

pub fn Move.make(self, edit game: Game) {
  point = vec2(20 + F32(@x % 100), F32(@y % 64) - 32)
  nearest = game.railway.plan.joints_near(point, 999).first() else panic("no plan")
  on_track = game.railway.plan.pose_at(nearest).at
  match @deed {
    :sketch => click(edit game, :sketch, point.x, point.y)
    :branch => drag(edit game, [on_track, point, point + vec2(point.y, 12)])
    :siding => click(edit game, :siding, on_track.x, on_track.y)
    :lift => click(edit game, :lift, on_track.x, on_track.y)
    :lift_again => if game.last_lift is some(lift) {
      cut = lift.before.pose_at(lift.cut).at
      click(edit game, :lift, cut.x, cut.y)
    }
    :switch_engineer => game.has_engineer = not game.has_engineer
    :switch_train => {
      id = @x % train_count
      game.set_called_home(id, not game.railway.trains[id].is_called_home)
    }
    :pick(pace) => game.pace = pace
  }
}

// The frames are uneven, so that part of a tick is left over.
pub fn Move.watch(self, edit game: Game) {
  for _ in 0..@wait { game.advance(0.237) }
}

pub fn random_moves(seed: u32, count: Int) -> List<Move> {
  var dice = random.new(seed)
  deeds: List<Deed> = [
    :sketch, :sketch, :branch, :branch, :siding, :siding, :lift, :lift, :lift_again,
    :switch_engineer, :switch_train, :switch_train, :pick(:paused), :pick(:normal), :pick(:fast),
  ]
  List.filled_by(count, _ => Move {
    deed: deeds[dice.below(deeds.size)],
    x: u8(dice.below(256)),
    y: u8(dice.below(256)),
    wait: u8(dice.below(16) * dice.below(16)),
  })
}
