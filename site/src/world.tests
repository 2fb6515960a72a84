import shading { vec2 }
import ./area { Area }
import ./game { Game }
import ./rules/plan { Joint, main_line }
import ./rules/pose { Span, distance, spans }
import ./test_helpers/playing {
  click, drag, engineers_world, event_at, heap_and_plan, play_to, without_engineer,
}
import ./test_helpers/windows { AnySide, desktop_panels }

test "a drag from the track sketches a branch, and leaves the map where it is" {
  var world = World(Game())
  (from, to, center) = (event_at(world, 26, 0.5), event_at(world, 40, -15), world.camera.center)
  world.press(from)
  world.move(to)
  proposed = world.game.railway.plan.after(world.proposal() else panic("nothing's proposed"))
  world.release(to)
  expect world.game.railway.plan == proposed and world.camera.center == center
  expect not world.game.railway.plan.joints_near(vec2(40, -15), 1).is_empty()
}

test "a drag from open ground moves the map, and builds nothing" {
  var world = World(Game())
  (from, to, plan) =
    (event_at(world, 30, 10), event_at(world, 40, -15), copy world.game.railway.plan)
  world.press(from)
  world.move(to)
  world.release(to)
  expect world.game.railway.plan == plan
  expect (world.camera.point_under(vec2(F32(to.x), F32(to.y))) - vec2(30, 10)).length() < 0.01
}

test "a second finger calls off a sketch" {
  var world = World(Game())
  (to, plan) = (event_at(world, 40, -15), copy world.game.railway.plan)
  world.press(event_at(world, 26, 0.5))
  world.move(to)
  world.press(event_at(world, 20, 20, finger: 1))
  world.release(to)
  expect world.game.railway.plan == plan
}

test "a sketch is still what's shown if a key picks another tool halfway through it" {
  var world = World(Game())
  world.press(event_at(world, 26, 0.5))
  world.move(event_at(world, 40, -15))
  world.move(event_at(world, 58, -6))
  world.hand.tool = :lift
  proposed = world.game.railway.plan.after(world.proposal() else panic("nothing's proposed"))
  world.release(event_at(world, 58, -6))
  expect world.game.railway.plan.rails_wanted() == proposed.rails_wanted()
}

test "a mouse that isn't pressed leaves a finger's sketch alone" {
  var world = World(Game())
  (to, mouse) = (event_at(world, 40, -15), event_at(world, 45, -30, finger: 1))
  world.press(event_at(world, 26, 0.5))
  world.move(to)
  proposed = world.game.railway.plan.after(world.proposal() else panic("nothing's proposed"))
  if each(true, false) { world.move(mouse) } else { world.hand.cancel(mouse) }
  world.release(to)
  expect world.game.railway.plan.rails_wanted() == proposed.rails_wanted()
}

// What may happen during a drag, apart from the drag itself. The pointer is one that isn't pressed.
type Distraction = pick(Tool) | move(u8) | release | leave

test "whatever distracts from a sketch, what's shown and built is what was drawn" (
  steps: [(u8, Distraction); 4],
) {
  var world = World(Game())
  var hand = event_at(world, 26, 0.5)
  world.press(hand)
  var undisturbed = copy world
  for k, (north, distraction) in steps {
    hand = event_at(world, 34 + F32(k) * 6, -8 - F32(north % 12))
    world.move(hand)
    undisturbed.move(hand)
    match distraction {
      :pick(tool) => world.hand.tool = tool
      :move(x) => world.move(event_at(world, F32(x), 0, finger: 1))
      :release => world.release(event_at(world, 30, 0, finger: 1))
      :leave => world.hand.cancel(event_at(world, 30, 0, finger: 1))
    }

    expect world.proposal() == undisturbed.proposal()
  }

  proposed = world.game.railway.plan.after(world.proposal() else panic("nothing's proposed"))
  world.release(hand)
  expect world.game.railway.plan == proposed
}

test "a second click with the lift tool keeps what the first gave up" {
  var world = World(Game())
  wanted = world.game.railway.plan.rails_wanted()
  click(edit world, :lift, 29, 1)
  expect world.game.railway.plan.rails_wanted() == 10
  click(edit world, :lift, 29, 1)
  expect world.game.railway.plan.rails_wanted() == wanted
}

test "a second click keeps a line that wasn't laid yet, though the clock has run" {
  var world = World(Game())
  wanted = world.game.railway.plan.rails_wanted()
  click(edit world, :lift, 29, 1)
  world.advance(0.1)

  // A finger seldom lands on the same joint twice.
  click(edit world, :lift, each(F32(29), 28, 30), 1)
  expect world.game.railway.plan.rails_wanted() == wanted
}

// All the track that will be in the ground once the work is done.
fn wanted_track(world: World) -> List<Span> {
  lines = world.game.railway.plan.lines.values().sorted_by(line => line.id)
  lines.flat_map(line => spans(line.poses[..line.goal + 1]))
}

test "wherever and whenever track is lifted, a second click brings back all that was given up" (
  slips: [(u8, u8, u8); 3],
) {
  var world = World(Game())
  click(edit world, :sketch, 42, -38)
  click(edit world, :sketch, 66, 19)
  click(edit world, :siding, 42, -25)
  wanted = wanted_track(world)
  for (length, before, between) in slips {
    span = wanted[length % wanted.size]
    point = span.from.toward(span.to, 0.75).at
    world.advance(F64(before) / 8)
    click(edit world, :lift, point.x, point.y)
    expect wanted_track(world).size < wanted.size

    world.advance(F64(between) / 8)
    click(edit world, :lift, point.x, point.y)
    expect wanted_track(world).size == wanted.size and wanted_track(world) == wanted
  }
}

test "after another order, a click keeps what's left of a lifted line, and that order stands" {
  var world = World(Game())
  world.advance(30)
  click(edit world, :lift, 45, -3)
  if each(true, false) {
    click(edit world, :sketch, 42, -38)
  } else {
    world.game.has_engineer = true
    while not world.game.railway.plan.lines.has(main_line + 2) { world.advance(1) }
  }

  plan = copy world.game.railway.plan
  order = Tool.lift.order_at(plan, vec2(45, -3), 1.5) else panic("no track")
  click(edit world, :lift, 45, -3)
  expect world.game.railway.plan == plan.after(order)
}

test "a click that can do nothing says why" {
  var world = World(Game())
  (tool, plan) = (each(Tool.sketch, Tool.siding, Tool.lift), copy world.game.railway.plan)
  click(edit world, tool, -8, 15)
  expect world.take_news() == [tools.refusal(tool)] and world.game.railway.plan == plan
}

test "the player is told once when a town is first reached" {
  var world = World(Game())
  world.advance(34)
  expect world.take_news() == ["The railway has reached Larkspur."]
  click(edit world, :sketch, 94, -3)
  expect world.take_news() == ["The chief engineer leaves the railway to you."]
  world.advance(300)
  expect world.take_news() == ["The railway has reached Two Forks."]
}

test "a click with the siding tool adds a siding there, for nine rails" {
  var world = World(Game())
  spare = world.game.railway.spare_rails()
  click(edit world, :siding, 56, -5)
  expect world.game.railway.spare_rails() == spare - 9
  expect (world.game.railway.plan.line(main_line + 2).poses[4].at - vec2(56, -5)).length() < 1
}

test "the whole view leaves nothing out, for any plan and any window, and a hand can go as far" (
  width: AnySide,
  height: AnySide,
  goals: [(u8, u8); 3],
  drag_by: (i16, i16),
) {
  var world = without_engineer()
  world.game.pace = :paused
  for (x, y) in goals {
    click(edit world, :sketch, F32(x) * 0.96, F32(y) * 0.75 - 95.6)
  }

  window = vec2(F32(width), F32(height))
  panels = desktop_panels(window)
  world.camera.resize(window, panels)
  world.pan(Motion { x: 0, y: 0, dx: F64(drag_by.0), dy: F64(drag_by.1), scale: 3 })

  world.focus = :whole_railway
  for _ in 0..40 { world.advance(0.25) }
  for point in heap_and_plan(world) {
    pixel = world.camera.pixel_of(point)
    expect 0 < pixel.x < F32(width) and 0 < pixel.y < F32(height)

    // In a shorter window, the panels may leave no room at all.
    dot = Area { low: pixel - 1, high: pixel + 1 }
    if height >= 390 { expect panels.all(panel => not panel.overlaps(dot)) }
  }

  at_rest = world.camera.scale
  world.pan(Motion { x: 0, y: 0, scale: 9 })
  for _ in 0..40 { world.pan(Motion { x: 0, y: 0, scale: 0.8 }) }
  expect world.camera.scale <= at_rest
}

test "from as far off as can be, a drag either sketches from the track or moves the map" {
  var world = World(Game())
  world.camera.resize(vec2(390, 844), [])
  world.pan(Motion { x: 0, y: 0, scale: 0 })
  (south, plan, center) =
    (each(F32(3), 7, 12, 17), copy world.game.railway.plan, world.camera.center)
  drag(edit world, [vec2(50, south - 5), vec2(52, 45)])
  expect world.game.railway.plan != plan or world.camera.center != center
}

test "the engineer's last town is followed by news that that's all of them, and then by no more" {
  set_time_limit(2m)
  var world = engineers_world(27)
  expect world.take_news().size == 9
  play_to(edit world, 28 * 60)
  expect world.take_news()
    == ["The railway has reached Last Chance.", "That's every town on the prairie!"]
  play_to(edit world, 88 * 60)
  expect world.take_news() == []
}

test "a Sketch click on the track says to drag, and another button's click does nothing" {
  var world = World(Game())
  world.game.pace = :paused
  click(edit world, :sketch, 48, -4)
  expect world.take_news() == ["Drag away from the track to sketch a branch."]

  (middle, right) = (1, 2)
  for button in [right, middle] {
    event = PointerEvent { ..event_at(world, 96, -6), button }
    world.press(event)
    world.release(event)
    expect world.take_news() == []
  }

  expect world.game.railway.spare_rails() == 234 and world.game.has_engineer
}

test "a Lift click gives up all of a siding, and all of a line if it's on the first six lengths" {
  var world = World(Game())
  world.game.pace = :paused
  for (x, y, spare) in [
    (F32(37), F32(2), 243), (37, 2, 234), (25, 0.5, 300), (25, 0.5, 234), (26, 0.5, 293),
  ] {
    click(edit world, :lift, x, y)
    expect world.game.railway.spare_rails() == spare
  }
}
