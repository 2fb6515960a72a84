import ./area { Area }
import ./rules/pose { Span, distance, spans }
import ./test_helpers/crossings { crossings }
import ./test_helpers/playing {
  click, drag, engineers_game, event_at, heap_and_plan, play_to, without_engineer,
}
import ./test_helpers/watching { finish, run }
import ./test_helpers/windows { AnySide, desktop_panels }

test "a drag from the track sketches a branch, and leaves the map where it is" {
  var game = Game()
  (from, to, center) = (event_at(game, 26, 0.5), event_at(game, 40, -15), game.camera.center)
  game.press(from)
  game.move(to)
  proposed = game.railway.plan.after(game.proposal() else panic("nothing's proposed"))
  game.release(to)
  expect game.railway.plan == proposed and game.camera.center == center
  expect not game.railway.plan.joints_near(vec2(40, -15), 1).is_empty()
}

test "a drag from open ground moves the map, and builds nothing" {
  var game = Game()
  (from, to, plan) = (event_at(game, 30, 10), event_at(game, 40, -15), copy game.railway.plan)
  game.press(from)
  game.move(to)
  game.release(to)
  expect game.railway.plan == plan
  expect (game.camera.point_under(vec2(F32(to.x), F32(to.y))) - vec2(30, 10)).length() < 0.01
}

test "a second finger calls off a sketch" {
  var game = Game()
  (to, plan) = (event_at(game, 40, -15), copy game.railway.plan)
  game.press(event_at(game, 26, 0.5))
  game.move(to)
  game.press(event_at(game, 20, 20, finger: 1))
  game.release(to)
  expect game.railway.plan == plan
}

test "a sketch is still what's shown if a key picks another tool halfway through it" {
  var game = Game()
  game.press(event_at(game, 26, 0.5))
  game.move(event_at(game, 40, -15))
  game.move(event_at(game, 58, -6))
  game.hand.tool = :lift
  proposed = game.railway.plan.after(game.proposal() else panic("nothing's proposed"))
  game.release(event_at(game, 58, -6))
  expect game.railway.plan.rails_wanted() == proposed.rails_wanted()
}

test "a mouse that isn't pressed leaves a finger's sketch alone" {
  var game = Game()
  (to, mouse) = (event_at(game, 40, -15), event_at(game, 45, -30, finger: 1))
  game.press(event_at(game, 26, 0.5))
  game.move(to)
  proposed = game.railway.plan.after(game.proposal() else panic("nothing's proposed"))
  if each(true, false) { game.move(mouse) } else { game.hand.cancel(mouse) }
  game.release(to)
  expect game.railway.plan.rails_wanted() == proposed.rails_wanted()
}

// What may happen during a drag, apart from the drag itself. The pointer is one that isn't pressed.
type Distraction = pick(Tool) | move(u8) | release | leave

test "whatever distracts from a sketch, what's shown and built is what was drawn" (
  steps: [(u8, Distraction); 4],
) {
  var game = Game()
  var hand = event_at(game, 26, 0.5)
  game.press(hand)
  var undisturbed = copy game
  for k, (north, distraction) in steps {
    hand = event_at(game, 34 + F32(k) * 6, -8 - F32(north % 12))
    game.move(hand)
    undisturbed.move(hand)
    match distraction {
      :pick(tool) => game.hand.tool = tool
      :move(x) => game.move(event_at(game, F32(x), 0, finger: 1))
      :release => game.release(event_at(game, 30, 0, finger: 1))
      :leave => game.hand.cancel(event_at(game, 30, 0, finger: 1))
    }

    expect game.proposal() == undisturbed.proposal()
  }

  proposed = game.railway.plan.after(game.proposal() else panic("nothing's proposed"))
  game.release(hand)
  expect game.railway.plan == proposed
}

test "a second click with the lift tool keeps what the first gave up" {
  var game = Game()
  wanted = game.railway.plan.rails_wanted()
  click(edit game, :lift, 29, 1)
  expect game.railway.plan.rails_wanted() == 10
  click(edit game, :lift, 29, 1)
  expect game.railway.plan.rails_wanted() == wanted
}

test "a second click keeps a line that wasn't laid yet, though the clock has run" {
  var game = Game()
  wanted = game.railway.plan.rails_wanted()
  click(edit game, :lift, 29, 1)
  game.advance(0.1)

  // A finger seldom lands on the same joint twice.
  click(edit game, :lift, each(F32(29), 28, 30), 1)
  expect game.railway.plan.rails_wanted() == wanted
}

// All the track that will be in the ground once the work is done.
fn wanted_track(game: Game) -> List<Span> {
  lines = game.railway.plan.lines.values().sorted_by(line => line.id)
  lines.flat_map(line => spans(line.poses[..line.goal + 1]))
}

test "wherever and whenever track is lifted, a second click brings back all that was given up" (
  slips: [(u8, u8, u8); 3],
) {
  var game = Game()
  click(edit game, :sketch, 42, -38)
  click(edit game, :sketch, 66, 19)
  click(edit game, :siding, 42, -25)
  wanted = wanted_track(game)
  for (length, before, between) in slips {
    span = wanted[length % wanted.size]
    point = span.from.toward(span.to, 0.75).at
    game.advance(F64(before) / 8)
    click(edit game, :lift, point.x, point.y)
    expect wanted_track(game).size < wanted.size

    game.advance(F64(between) / 8)
    click(edit game, :lift, point.x, point.y)
    expect wanted_track(game).size == wanted.size and wanted_track(game) == wanted
  }
}

test "after another order, a click keeps what's left of a lifted line, and that order stands" {
  var game = Game()
  game.advance(30)
  click(edit game, :lift, 45, -3)
  if each(true, false) {
    click(edit game, :sketch, 42, -38)
  } else {
    game.has_engineer = true
    while not game.railway.plan.lines.has(main_line + 2) { game.advance(1) }
  }

  plan = copy game.railway.plan
  order = Tool.lift.order_at(plan, vec2(45, -3), 1.5) else panic("no track")
  click(edit game, :lift, 45, -3)
  expect game.railway.plan == plan.after(order)
}

test "a line can be sketched from a main line that was kept at the last moment" {
  var game = Game()
  game.has_engineer = false
  game.railway.obey(:lift(Joint { line: main_line, index: 0 }))
  while game.railway.plan.line(main_line).size() > 2 { game.advance(0.02) }
  click(edit game, :lift, 20, 0)
  expect game.railway.plan.rails_wanted() == 2
  click(edit game, :sketch, 60, 0)
  expect not game.railway.plan.joints_near(vec2(60, 0), 1).is_empty()
}

test "a click that can do nothing says why" {
  var game = Game()
  (tool, plan) = (each(Tool.sketch, Tool.siding, Tool.lift), copy game.railway.plan)
  click(edit game, tool, -8, 15)
  expect game.take_news() == [tools.refusal(tool)] and game.railway.plan == plan
}

test "the pace sets how many ticks pass in a second" {
  var game = Game()
  (pace, ticks) = each((Pace.paused, 0), (Pace.normal, 60), (Pace.fastest, 480))
  before = game.railway.ticks
  game.pace = pace
  for _ in 0..144 { game.advance(1 / 144.0) }
  expect game.railway.ticks - before == ticks
}

test "the engineer only gives orders while it's in charge" {
  var game = Game()
  plan = copy game.railway.plan
  game.has_engineer = each(true, false)
  game.advance(120)
  expect (game.railway.plan != plan) == game.has_engineer
}

test "the player is told once when a town is first reached" {
  var game = Game()
  game.advance(34)
  expect game.take_news() == ["The railway has reached Larkspur."]
  click(edit game, :sketch, 94, -3)
  expect game.take_news() == ["The chief engineer leaves the railway to you."]
  game.advance(300)
  expect game.take_news() == ["The railway has reached Two Forks."]
}

test "a click with the siding tool adds a siding there, for nine rails" {
  var game = Game()
  spare = game.railway.spare_rails()
  click(edit game, :siding, 56, -5)
  expect game.railway.spare_rails() == spare - 9
  expect (game.railway.plan.line(main_line + 2).poses[4].at - vec2(56, -5)).length() < 1
}

fn cleared_for_two_forks(railway: Railway) -> Int? {
  [0, 1, 2, 3, 4, 5].first_where(
    id => railway.trains[id].errand == :harvest(3)
      and railway.trains[id].stage == :outbound
      and railway.dispatcher.runs[id].place.kind != :yard
  )
}

test "a grain train whose town is cut off turns for home at the first siding, in two seconds" {
  var game = without_engineer()
  click(edit game, :sketch, 96, -6)
  edit railway = game.railway
  run(edit railway, 400)
  while cleared_for_two_forks(railway) is not none { railway.tick() }
  while cleared_for_two_forks(railway) is none { railway.tick() }
  id = cleared_for_two_forks(railway) else panic("no grain train")

  railway.obey(:lift(Joint { line: main_line, index: 60 }))
  while railway.dispatcher.runs[id].steps_left() > 0 { railway.tick() }
  expect railway.dispatcher.runs[id].place.kind == :siding and railway.pose_along(id, 5).at.x < 45
  run(edit railway, 2)
  expect railway.trains[id].stage == :homeward and railway.trains[id].grain == 0
}

const cottonwood_branch = main_line + 2

// A branch leaves the main line at joint 30, and the main line has been lifted back to `cut`.
fn cut_back_to(cut: Int) -> Game {
  var game = without_engineer()
  drag(edit game, [vec2(48, -4), vec2(68, 18)])
  branch = copy game.railway.plan.line(cottonwood_branch)
  expect branch.goal == 32 and branch.fork == Joint { line: main_line, index: 30 }

  game.advance(400)
  game.railway.obey(:lift(Joint { line: main_line, index: cut }))
  game.advance(400)
  expect game.railway.plan.line(main_line).size() == cut
  game
}

fn end_of_main_line(game: Game) -> Vec2 {
  line = game.railway.plan.line(main_line)
  line.poses[line.size()].at
}

test "a line that was lifted back to a fork is carried on, and trains use both it and its branch" {
  var game = cut_back_to(30)
  drag(edit game, [vec2(48, -4), vec2(70, -20)])
  expect game.railway.plan.lines.size == 3 and game.railway.plan.line(main_line).goal <= 30 + 30
  expect distance(end_of_main_line(game), vec2(70, -20)) < 2

  // Cottonwood's grain comes over the branch, while rails go out along the main line.
  grain = game.railway.towns[1].grain_sent
  finish(edit game.railway)
  run(edit game.railway, 120)
  expect game.railway.stock.laid(main_line) == game.railway.plan.line(main_line).goal
  expect game.railway.towns[1].grain_sent > grain
}

test "a line that ends up to three lengths past a fork is carried on by a drag or a click" {
  var game = cut_back_to(each(30..=33))
  goal = each(vec2(74, -8), vec2(70, -20))
  if each(true, false) {
    drag(edit game, [end_of_main_line(game), goal])
  } else {
    click(edit game, :sketch, goal.x, goal.y)
  }

  expect game.railway.plan.lines.size == 3 and distance(end_of_main_line(game), goal) < 2
}

test "a drag from a fork and across its branch leaves from that branch, and crosses nothing" {
  cut = each(30..=33)
  var game = cut_back_to(cut)
  drag(edit game, [end_of_main_line(game), vec2(56, 16)])
  plan = game.railway.plan
  expect crossings(plan) == [] and plan.line(main_line).size() == cut
  expect plan.line(cottonwood_branch + 1).fork == Joint { line: cottonwood_branch, index: 4 }
}

test "the whole view leaves nothing out, for any plan and any window, and a hand can go as far" (
  width: AnySide,
  height: AnySide,
  goals: [(u8, u8); 3],
  drag_by: (i16, i16),
) {
  var game = without_engineer()
  game.pace = :paused
  for (x, y) in goals {
    click(edit game, :sketch, F32(x) * 0.96, F32(y) * 0.75 - 95.6)
  }

  window = vec2(F32(width), F32(height))
  panels = desktop_panels(window)
  game.camera.resize(window, panels)
  game.pan(Motion { x: 0, y: 0, dx: F64(drag_by.0), dy: F64(drag_by.1), scale: 3 })

  game.focus = :whole_railway
  for _ in 0..40 { game.advance(0.25) }
  for point in heap_and_plan(game) {
    pixel = game.camera.pixel_of(point)
    expect 0 < pixel.x < F32(width) and 0 < pixel.y < F32(height)

    // In a shorter window, the panels may leave no room at all.
    dot = Area { low: pixel - 1, high: pixel + 1 }
    if height >= 390 { expect panels.all(panel => not panel.overlaps(dot)) }
  }

  at_rest = game.camera.scale
  game.pan(Motion { x: 0, y: 0, scale: 9 })
  for _ in 0..40 { game.pan(Motion { x: 0, y: 0, scale: 0.8 }) }
  expect game.camera.scale <= at_rest
}

test "from as far off as can be, a drag either sketches from the track or moves the map" {
  var game = Game()
  game.camera.resize(vec2(390, 844), [])
  game.pan(Motion { x: 0, y: 0, scale: 0 })
  (south, plan, center) = (each(F32(3), 7, 12, 17), copy game.railway.plan, game.camera.center)
  drag(edit game, [vec2(50, south - 5), vec2(52, 45)])
  expect game.railway.plan != plan or game.camera.center != center
}

test "the engineer's last town is followed by news that that's all of them, and then by no more" {
  set_time_limit(2m)
  var game = engineers_game(27)
  expect game.take_news().size == 9
  play_to(edit game, 28 * 60)
  expect game.take_news()
    == ["The railway has reached Last Chance.", "That's every town on the prairie!"]
  play_to(edit game, 88 * 60)
  expect game.take_news() == []
}

test "a Sketch click on the track says to drag, and another button's click does nothing" {
  var game = Game()
  game.pace = :paused
  click(edit game, :sketch, 48, -4)
  expect game.take_news() == ["Drag away from the track to sketch a branch."]

  (middle, right) = (1, 2)
  for button in [right, middle] {
    event = PointerEvent { ..event_at(game, 96, -6), button }
    game.press(event)
    game.release(event)
    expect game.take_news() == []
  }

  expect game.railway.spare_rails() == 234 and game.has_engineer
}

test "a Lift click gives up all of a siding, and all of a line if it's on the first six lengths" {
  var game = Game()
  game.pace = :paused
  for (x, y, spare) in [
    (F32(37), F32(2), 243), (37, 2, 234), (25, 0.5, 300), (25, 0.5, 234), (26, 0.5, 293),
  ] {
    click(edit game, :lift, x, y)
    expect game.railway.spare_rails() == spare
  }
}
