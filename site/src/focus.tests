import random
import extra/gestures { Motion }
import ./area { Area }
import ./game { Pace }
import ./rules/dispatcher { steps_per_length }
import ./rules/plan { main_line }
import ./rules/railway { ticks_per_second, top_speed }
import ./rules/stock { train_count }
import ./test_helpers/playing { click, engineers_world, event_at, play_to, without_engineer }
import ./test_helpers/windows { DeviceSide, phone_panels }
import ./world { World }

// Watches for about this long, at sixty frames a second.
fn watch(edit world: World, seconds: F64) {
  for _ in 0..(seconds * 60).round().to_int_clamped() { world.advance(1 / 60.0) }
}

fn resize(edit world: World, width: Int, height: Int) {
  window = vec2(F32(width), F32(height))
  world.camera.resize(window, phone_panels(window))
}

test "a second click on the same pixel takes back a lift of track that was only sketched" {
  var world = World(Game.on_empty_prairie())
  resize(edit world, 1280, 800)
  click(edit world, :sketch, 96, -6)
  expect world.game.railway.spare_rails() == 222
  watch(edit world, 5)
  mouse = event_at(world, 59, 1.5)
  click(edit world, :lift, 59, 1.5)
  expect world.game.railway.spare_rails() == 260

  watch(edit world, each(1.0, 0.3, 10.0))
  world.press(mouse)
  world.release(mouse)
  expect world.game.railway.spare_rails() == 222
}

// What the window shows once the camera has come to rest, with the clock stopped.
fn view_at_rest(take world: World) -> Camera2d {
  world.game.pace = :paused
  world.advance(60)
  world.camera.view()
}

fn is_same_view(one: Camera2d, other: Camera2d) -> Bool {
  (one.top_left - other.top_left).length() + (one.size - other.size).length() < 0.01
}

test "whatever is lifted, the whole view holds still for as long as that can be taken back" (
  width: DeviceSide,
  height: DeviceSide,
  goals: [(u8, u8); 3],
  lifted: u16,
  before: u8,
  between: u8,
) {
  var world = without_engineer()
  resize(edit world, width, height)
  for (x, y) in goals {
    click(edit world, :sketch, F32(x) * 0.96, F32(y) * 0.75 - 95.6)
  }

  world.advance(F64(before) + 20)
  (plan, view) = (copy world.game.railway.plan, world.camera.view())
  joints = plan.lines.values().flat_map(line => line.poses)
  point = joints[lifted % joints.size].at
  mouse = event_at(world, point.x, point.y)
  click(edit world, :lift, point.x, point.y)
  expect world.game.last_lift is not none

  for _ in 0..=between {
    world.advance(0.5)
    expect is_same_view(world.camera.view(), view)
  }

  world.press(mouse)
  world.release(mouse)
  expect world.game.railway.plan == plan
}

test "the whole view closes in on what's left once a lift can no longer be taken back" {
  var world = World(Game.on_empty_prairie())
  empty = view_at_rest(world)
  click(edit world, :sketch, 178, -4)
  joints = world.game.railway.plan.line(main_line).poses.map(pose => pose.at)
  click(edit world, :lift, joints[20].x, joints[20].y)
  watch(edit world, 1)
  expect view_at_rest(world).size.x > 178
  click(edit world, :siding, joints[10].x, joints[10].y)
  expect world.game.last_lift is none and is_same_view(view_at_rest(world), empty)
}

test "the view of the end of track is a close-up while a line is laid, and then the whole view" {
  var world = World(Game.on_empty_prairie())
  resize(edit world, 1280, 800)
  click(edit world, :sketch, 50, -7)
  world.focus = :end_of_track
  play_to(edit world, 20)
  expect world.game.railway.stock.tally().in_ground == 11
  view = view_at_rest(world)
  middle = view.top_left + view.size / 2
  expect (middle - world.game.railway.plan.line(main_line).poses[11].at).length() < 0.01
  expect (middle - vec2(30, -0.6)).length() < 0.1 and (view.size.y - 17).abs() < 0.01

  play_to(edit world, 120)
  expect world.game.railway.stock.tally().in_ground == 32
  finished = view_at_rest(world)
  world.focus = :whole_railway
  expect is_same_view(finished, view_at_rest(world))
}

// Whether both ends and the middle of a train are in the window, with room for its sides.
fn is_in_window(world: World, id: TrainId) -> Bool {
  window = Area { low: Vec2.zero(), high: world.camera.window }
  [F32(0), 2.5, 5].all(along => {
    pixel = world.camera.pixel_of(world.game.railway.pose_along(id, along).at)
    window.has(area.around(pixel, vec2(0.4, 0.4) * world.camera.scale))
  })
}

test "at 8×, riding along keeps all of Cardinal in the window while it builds to Two Forks" {
  var world = World(Game.on_empty_prairie())
  (width, height) = each((1280, 800), (390, 800), (800, 390))
  resize(edit world, width, height)
  for id in 1..train_count { world.game.set_called_home(id, true) }
  click(edit world, :sketch, 96, -6)
  world.focus = :train(0)
  watch(edit world, 2)
  world.game.pace = :fastest
  while world.game.seconds_played() < 400 {
    expect is_in_window(world, 0)
    world.advance(1 / 60.0)
  }

  expect world.game.railway.stock.tally().in_ground == 78
}

// Trains run to the map's northern edge, which is as far as they can get from a view of the south.
fn line_to_the_edge() -> World {
  var world = without_engineer()
  click(edit world, :sketch, 70, -92)
  play_to(edit world, 300)
  world
}

// The view moves no faster than a train, plus an easing of what's left of the way to it and of the
// zoom. It doesn't lurch a whole tick at a time, even where frames come faster than ticks.
fn expect_glide(before: Camera, world: World, id: TrainId, seconds: F32) {
  // A length that veers aside, as a siding's taper does, is up to 1.3 long on the map.
  train_speed = 1.3 * F32(top_speed * ticks_per_second) / F32(steps_per_length)
  gap = (world.game.railway.pose_along(id, 2.5).at - before.center).length()
  widening = (world.camera.view().size - before.view().size).length()
  fastest = train_speed * F32(world.game.pace.speed) + 2.5 * (gap + 0.1)
  expect (world.camera.center - before.center).length() <= fastest * seconds + widening
  expect widening <= 2.5 * seconds * (before.view().size.length() + 300)
}

test "from any view, at any speed, the camera glides to a train in two seconds and keeps it" {
  set_time_limit(5m)
  var world = if each(true, false) { line_to_the_edge() } else { engineers_world(10) }
  var dice = random.new(26)
  for _ in 0..150 {
    resize(edit world, 280 + dice.below(1700), 280 + dice.below(1100))
    world.pan(Motion { x: 0, y: 0, scale: [0.01, 0.3, 1, 100][dice.below(4)] })
    world.pan(Motion { x: 0, y: 0, dx: (dice.float() - 0.5) * 6e4, dy: (dice.float() - 0.5) * 6e4 })
    (id, frame_rate) = (dice.below(train_count), [4, 30, 60, 144][dice.below(4)])
    world.focus = :train(id)
    for frame in 1..=6 * frame_rate {
      if dice.below(frame_rate) == 0 { world.game.pace = Pace.all[dice.below(Pace.all.size)] }
      before = world.camera
      world.advance(1 / F64(frame_rate))
      expect_glide(before, world, id, 1 / F32(frame_rate))
      if frame >= 2 * frame_rate { expect is_in_window(world, id) }
    }
  }
}
