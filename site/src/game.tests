import shading { Vec2 }
import ./rules/pose { distance }
import ./rules/stock { every_train }
import ./test_helpers/crossings { crossings }
import ./test_helpers/playing { click, drag, without_engineer }
import ./test_helpers/watching { finish, run }
import ./world { World }

test "the pace sets how many ticks pass in a second" {
  var game = Game()
  (pace, ticks) = each((Pace.paused, 0), (Pace.normal, 60), (Pace.fastest, 480))
  before = game.railway.ticks
  game.pace = pace
  for _ in 0..144 { game.advance(1 / 144.0) }
  expect game.railway.ticks - before == ticks
}

test "the engineer only gives orders while it's in charge" {
  var game = Game()
  plan = copy game.railway.plan
  game.has_engineer = each(true, false)
  game.advance(120)
  expect (game.railway.plan != plan) == game.has_engineer
}

test "a line can be sketched from a main line that was kept at the last moment" {
  var world = World(Game())
  world.game.has_engineer = false
  world.game.railway.obey(:lift(Joint { line: main_line, index: 0 }))
  while world.game.railway.plan.line(main_line).size() > 2 { world.advance(0.02) }
  click(edit world, :lift, 20, 0)
  expect world.game.railway.plan.rails_wanted() == 2
  click(edit world, :sketch, 60, 0)
  expect not world.game.railway.plan.joints_near(vec2(60, 0), 1).is_empty()
}

fn cleared_for_two_forks(railway: Railway) -> Int? {
  every_train().first_where(
    id => railway.trains[id].errand == :harvest(3)
      and railway.trains[id].stage == :outbound
      and railway.dispatcher.runs[id].place.kind != :yard
  )
}

test "a grain train whose town is cut off turns for home at the first siding, in two seconds" {
  var world = without_engineer()
  click(edit world, :sketch, 96, -6)
  edit railway = world.game.railway
  run(edit railway, 400)
  while cleared_for_two_forks(railway) is not none { railway.tick() }
  while cleared_for_two_forks(railway) is none { railway.tick() }
  id = cleared_for_two_forks(railway) else panic("no grain train")

  railway.obey(:lift(Joint { line: main_line, index: 60 }))
  while railway.dispatcher.runs[id].steps_left() > 0 { railway.tick() }
  expect railway.dispatcher.runs[id].place.kind == :siding and railway.pose_along(id, 5).at.x < 45
  run(edit railway, 2)
  expect railway.trains[id].stage == :homeward and railway.trains[id].grain == 0
}

const cottonwood_branch = main_line + 2

// A branch leaves the main line at joint 30, and the main line has been lifted back to `cut`.
fn cut_back_to(cut: Int) -> World {
  var world = without_engineer()
  drag(edit world, [vec2(48, -4), vec2(68, 18)])
  branch = copy world.game.railway.plan.line(cottonwood_branch)
  expect branch.goal == 32 and branch.fork == Joint { line: main_line, index: 30 }

  world.advance(400)
  world.game.railway.obey(:lift(Joint { line: main_line, index: cut }))
  world.advance(400)
  expect world.game.railway.plan.line(main_line).size() == cut
  world
}

fn end_of_main_line(world: World) -> Vec2 {
  line = world.game.railway.plan.line(main_line)
  line.poses[line.size()].at
}

test "a line that was lifted back to a fork is carried on, and trains use both it and its branch" {
  var world = cut_back_to(30)
  drag(edit world, [vec2(48, -4), vec2(70, -20)])
  expect world.game.railway.plan.lines.size == 3
    and world.game.railway.plan.line(main_line).goal <= 30 + 30
  expect distance(end_of_main_line(world), vec2(70, -20)) < 2

  // Cottonwood's grain comes over the branch, while rails go out along the main line.
  grain = world.game.railway.towns[1].grain_sent
  finish(edit world.game.railway)
  run(edit world.game.railway, 120)
  expect world.game.railway.stock.laid(main_line) == world.game.railway.plan.line(main_line).goal
  expect world.game.railway.towns[1].grain_sent > grain
}

test "a line that ends up to three lengths past a fork is carried on by a drag or a click" {
  var world = cut_back_to(each(30..=33))
  goal = each(vec2(74, -8), vec2(70, -20))
  if each(true, false) {
    drag(edit world, [end_of_main_line(world), goal])
  } else {
    click(edit world, :sketch, goal.x, goal.y)
  }

  expect world.game.railway.plan.lines.size == 3 and distance(end_of_main_line(world), goal) < 2
}

test "a drag from a fork and across its branch leaves from that branch, and crosses nothing" {
  cut = each(30..=33)
  var world = cut_back_to(cut)
  drag(edit world, [end_of_main_line(world), vec2(56, 16)])
  plan = world.game.railway.plan
  expect crossings(plan) == [] and plan.line(main_line).size() == cut
  expect plan.line(cottonwood_branch + 1).fork == Joint { line: cottonwood_branch, index: 4 }
}
