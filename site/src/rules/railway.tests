import random
import shading { vec2 }
import ../test_helpers/tangles { Cut, stroke_through }
import ../test_helpers/watching {
  add_siding, build_to, finish, run, see_called_trains_kept, see_trains_home,
}
import ../tools
import ./plan { main_line }
import ./survey

test "a sketched line and its branch are built from the heap" {
  var railway = Railway()
  build_to(edit railway, 70, 0)
  build_to(edit railway, 55, -22)
  finish(edit railway)
  expect railway.plan.lines.size == 2
  expect railway.stock.tally().in_ground == railway.plan.rails_wanted() > 70
}

test "a long line is built much sooner with sidings, though they take rails too" {
  var plain = Railway()
  build_to(edit plain, 170, 0)
  var looped = copy plain
  for x in [F32(45), 80, 110, 140] { add_siding(edit looped, x, 3) }
  (without, with_sidings) = (finish(edit plain), finish(edit looped))
  expect with_sidings < without * 3 / 4
}

test "lifting everything brings every rail back to the heap" {
  var railway = Railway()
  build_to(edit railway, 90, 0)
  add_siding(edit railway, 45, 0)
  build_to(edit railway, 85, -25)
  finish(edit railway)
  laid = railway.stock.tally().in_ground

  railway.obey(:lift(Joint { line: main_line, index: 0 }))
  finish(edit railway)
  expect railway.stock.heap == 300 and railway.works.scars.size == laid
  expect railway.plan.lines.size == 1
}

test "a line that the heap can't finish is finished with the rails of a lifted one" {
  var railway = Railway()
  build_to(edit railway, 185, 0)
  build_to(edit railway, 100, -50)
  build_to(edit railway, 60, 52)
  build_to(edit railway, 185, 52)
  finish(edit railway)
  expect railway.stock.tally().in_ground == 300 < railway.plan.rails_wanted()

  railway.obey(:lift(Joint { line: main_line + 1, index: 0 }))
  railway.obey(:lift(Joint { line: main_line + 2, index: 0 }))
  finish(edit railway)
  expect railway.stock.tally().in_ground == railway.plan.rails_wanted()
}

test "a town sends its grain to the port while a line serves it, and no longer" {
  var railway = Railway()
  build_to(edit railway, 50, -8)
  run(edit railway, 1)
  expect not railway.towns[0].has_been_reached()
  run(edit railway, 150)
  expect railway.grain_shipped >= 9 and railway.towns.count(town => town.has_been_reached()) == 1

  sent = railway.towns[0].grain_sent
  railway.obey(:lift(Joint { line: main_line, index: 10 }))
  run(edit railway, 300)
  expect railway.grain_shipped == sent and railway.towns[0].grain == 9
}

fn leaving_for_two_forks(railway: Railway) -> TrainId? {
  railway.trains_on(:harvest(3))
    .first_where(id => railway.dispatcher.runs[id].place.kind == :siding)
}

test "a grain train that's called off and then sent on takes no grain until it's in town" {
  var railway = Railway()
  build_to(edit railway, 96, -3)
  build_to(edit railway, 125, -8)
  add_siding(edit railway, 45, 3)
  finish(edit railway)
  while leaving_for_two_forks(railway) is none { railway.tick() }
  id = leaving_for_two_forks(railway) else panic("no grain train")

  railway.obey(:lift(Joint { line: main_line, index: 60 }))
  while railway.trains[id].stage == :outbound { railway.tick() }
  expect railway.pose_along(id, 5).at.x < 50

  railway.obey(:keep(Joint { line: main_line, index: railway.plan.line(main_line).size() }))
  run(edit railway, 3)
  expect railway.trains[id].grain == 0
  run(edit railway, 15)
  expect railway.trains[id].grain == 3
}

test "wherever a grain train is when its town is cut off, it loads no more and soon turns back" {
  var railway = Railway()
  build_to(edit railway, 96, -3)
  add_siding(edit railway, 45, 3)
  while leaving_for_two_forks(railway) is none { railway.tick() }
  run(edit railway, each(0..24))

  railway.obey(:lift(Joint { line: main_line, index: 60 }))
  run(edit railway, 40)
  expect railway.trains_on(:harvest(3)) == []
}

test "a salvage train that comes early waits for the machine to reach it" {
  var railway = Railway()
  build_to(edit railway, 31, 0)
  finish(edit railway)
  run(edit railway, 10)
  railway.obey(:lift(Joint { line: main_line, index: 0 }))
  while railway.trains.all(train => train.stage != :working) { railway.tick() }
  expect railway.stock.laid(main_line) > 4
  while railway.stock.loads.sum() == 0 { railway.tick() }
  expect railway.stock.laid(main_line) <= 2
}

test "lifted rails stay on their wagons until the train is back at the buffers" {
  var railway = Railway()
  build_to(edit railway, 70, 0)
  finish(edit railway)
  (heap, laid) = (railway.stock.heap, railway.stock.laid(main_line))
  railway.obey(:lift(Joint { line: main_line, index: laid - 12 }))
  run(edit railway, 1)
  id = railway.trains.find_where(train => train.errand == :salvage(main_line))
    else panic("no salvage train")
  while railway.trains[id].stage != :homeward { railway.tick() }
  expect railway.pose_along(id, 0).at.x > 50

  while railway.pose_along(id, 0).at.x > 5 {
    expect railway.stock.loads[id] == 12 and railway.stock.heap == heap
    railway.tick()
  }

  run(edit railway, 4)
  expect railway.stock.loads[id] == 0 and railway.stock.heap == heap + 12
}

test "a siding that's lifted just as a train starts for home is whole when the train comes" {
  var railway = Railway()
  siding = main_line + 1
  build_to(edit railway, 96, -3)
  add_siding(edit railway, 45, 3)
  finish(edit railway)
  while railway.trains.any(train => train.stage != :resting) { railway.tick() }
  while railway.trains.all(train => train.stage != :finishing) { railway.tick() }

  railway.obey(:lift(Joint { line: siding, index: 0 }))
  points = Spot { line: siding, index: siding_lengths - 1 }
  while railway.dispatcher.runs.all(it => it.held[0].spot != points) {
    expect railway.stock.laid(siding) == siding_lengths
    railway.tick()
  }

  expect railway.works.machine(siding).progress == 0
}

type Whim = build | scribble | add_siding | lift | keep

fn order_for(plan: Plan, whim: Whim, x: F32, y: F32) -> Order? {
  point = vec2(x, y)
  match whim {
    :build => :build(try survey.find_way(plan, point, 9))
    :scribble => {
      stroke = [point, vec2(x + y, y / 2), vec2(120 - x, -y)]
      :build(try survey.follow(plan, try survey.start_near(plan, point, 60), stroke))
    }
    :add_siding => :build(try survey.siding_near(plan, point, 60))
    :lift => {
      joint = try plan.joints_near(point, 60).first()
      :lift(if plan.line(joint.line).is_siding { Joint { ..joint, index: 0 } } else { joint })
    }
    :keep => {
      joint = try plan.joints_near(point, 60).first()
      :keep(Joint { ..joint, index: plan.line(joint.line).size() })
    }
  }
}

// How a player behaves. Each wait between two orders is less than `patience` seconds.
data Habits { whims: List<Whim>, orders: Int, patience: Int }

const steady = Habits {
  whims: [:build, :build, :build, :add_siding, :add_siding, :lift, :lift, :keep],
  orders: 24,
  patience: 25,
}

const restless = Habits {
  whims: [:scribble, :scribble, :add_siding, :lift, :lift, :keep, :keep],
  orders: 150,
  patience: 5,
}

fn Habits.give_an_order(self, edit railway: Railway, edit dice: random.Rng) {
  (x, y) = (F32(25 + dice.below(70)), F32(dice.below(60) - 30))
  whim = @whims[dice.below(@whims.size)]
  if order_for(railway.plan, whim, x, y) is some(order) { railway.obey(order) }
}

fn play_at_random(seed: u32, habits: Habits) {
  var railway = Railway(), dice = random.new(seed)
  for _ in 0..habits.orders {
    habits.give_an_order(edit railway, edit dice)
    run(edit railway, dice.below(habits.patience))
  }

  finish(edit railway)
  see_trains_home(edit railway)
}

test "whatever a player orders, no train comes to harm and the work gets done" (seed: u32) {
  set_time_limit(5m)
  play_at_random(seed, steady)
}

test "that holds too for a player who scribbles, and keeps changing their mind" (seed: u32) {
  set_time_limit(5m)
  play_at_random(seed, restless)
}

test "that holds too where lines are cut back to their forks and carried on" (
  redraws: [(Cut, u8); 3],
) {
  set_time_limit(5m)
  var railway = Railway()
  build_to(edit railway, 60, 0)
  build_to(edit railway, 50, -12)
  build_to(edit railway, 68, 20)
  for (cut, angle) in redraws {
    end = cut.joint_in(railway.plan) else continue
    run(edit railway, 60)
    railway.obey(:lift(end))
    while railway.plan.line(end.line).size() > end.index { run(edit railway, 1) }

    from = railway.plan.pose_at(end)
    stroke = stroke_through([from.at, from.offset(20, F32(angle % 41) - 20)])
    if tools.order_for_stroke(railway.plan, stroke) is some(order) { railway.obey(order) }
  }

  finish(edit railway)
  see_trains_home(edit railway)
}

// In this game, one salvage train after another once stopped in the way of a homeward one.
test "a stream of outbound trains doesn't keep another from getting home" {
  play_at_random(11, steady)
}

// Switches are thrown at any tick. At the end, only `at_work` trains are left to finish the plan.
fn call_at_random(seed: u32, habits: Habits, at_work: Int) {
  var railway = Railway(), dice = random.new(seed)
  for _ in 0..habits.orders {
    habits.give_an_order(edit railway, edit dice)
    for _ in 0..dice.below(3) {
      for _ in 0..dice.below(60) { railway.tick() }
      railway.set_called_home(dice.below(train_count), dice.below(3) == 0)
    }

    run(edit railway, dice.below(habits.patience))
  }

  var ids = every_train()
  dice.shuffle(edit ids)
  for at, id in ids { railway.set_called_home(id, at >= at_work) }
  see_called_trains_kept(edit railway)
  if at_work > 0 { finish(edit railway) }
  see_trains_home(edit railway)
}

test "whichever trains are called and let go, they get home, and the rest do the work" (seed: u32) {
  set_time_limit(5m)
  call_at_random(seed, if seed % 2 == 0 { steady } else { restless }, seed / 2 % train_count)
}

test "one train is enough to finish whatever was ordered" (seed: u32) {
  set_time_limit(5m)
  call_at_random(seed, if seed % 2 == 0 { steady } else { restless }, 1)
}

test "a train that's called at its work isn't shut in by the one that takes over" {
  var railway = Railway()
  build_to(edit railway, 96, -3)
  add_siding(edit railway, 45, 3)
  run(edit railway, each(60..100))
  for id, it in copy railway.dispatcher.runs {
    if it.place.kind == :works { railway.set_called_home(id, true) }
  }

  see_called_trains_kept(edit railway)
  finish(edit railway)
}

test "while there's building to do, another train goes at once for the grain that one gave up" {
  var railway = Railway()
  build_to(edit railway, 50, -8)
  build_to(edit railway, 170, 0)
  while railway.trains_on(:harvest(0)).all(id => railway.trains[id].speed == 0) { railway.tick() }
  expect railway.trains.any(train => train.stage == :resting)

  railway.set_called_home(railway.trains_on(:harvest(0))[0], true)
  expect railway.trains_on(:harvest(0)) == []
  run(edit railway, 1)
  expect railway.trains_on(:harvest(0)).size == 1
}
