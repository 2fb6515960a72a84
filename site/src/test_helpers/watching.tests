// Runs a railway for a test, and watches for the harm that must never come to it. These checks go
// by where things are on the map, and not by the dispatcher's own reckoning.
import shading { Vec2, vec2 }
import ../rules/dispatcher { steps_per_length, train_lengths }
import ../rules/inspection
import ../rules/land { townsites }
import ../rules/pose { distance }
import ../rules/railway { Railway, ticks_per_second }
import ../rules/stock { Stock, TrainId, every_train, train_count }
import ../rules/survey
import ../rules/works

pub fn build_to(edit railway: Railway, x: F32, y: F32) {
  railway.obey(:build(survey.find_way(railway.plan, vec2(x, y), 2) else panic("there's no way")))
}

pub fn add_siding(edit railway: Railway, x: F32, y: F32) {
  railway.obey(
    :build(survey.siding_near(railway.plan, vec2(x, y), 15) else panic("there's no room"))
  )
}

pub fn run(edit railway: Railway, seconds: Int) {
  // Otherwise a save that was made now would be taken for a damaged one.
  expect inspection.passes(railway)

  var before = copy railway.stock, last_seen = middles_of_trains(railway)
  var grain = railway.trains.map(train => train.grain), ticks_stood = List.filled(train_count, 0)
  called = called_trains(railway)
  var kept = called.filter(id => is_under_crane(railway, id))
  for tick in 1..=seconds * ticks_per_second {
    railway.tick()
    for id in called {
      expect railway.trains[id].grain <= grain[id] and railway.stock.loads[id] <= before.loads[id]
      expect railway.stock.loads[id] == before.loads[id] or is_under_crane(railway, id)
      if kept.has(id) { expect railway.trains[id].speed == 0 }
      if not kept.has(id) and railway.trains[id].stage == :resting { kept.push(id) }
    }

    if railway.stock != before {
      expect_heap_to_deal_in_the_yard(railway, before)
      expect_rails_to_have_ridden(railway, before)
      before = railway.stock
    }

    for id, train in railway.trains {
      if train.grain < grain[id] { expect is_under_crane(railway, id) }
      if train.grain > grain[id] { expect has_come_to_its_town(railway, id) }
      if is_cut_off(railway, id) { expect train.grain <= grain[id] }
      grain[id] = train.grain

      is_in_the_way = is_cut_off(railway, id) and train.speed == 0
      ticks_stood[id] = if is_in_the_way { ticks_stood[id] + 1 } else { 0 }
      expect ticks_stood[id] <= 2 * ticks_per_second
    }

    if tick % 97 == 0 { expect inspection.passes(railway) }
    if tick % 12 != 0 { continue }
    expect_all_accounted_for(railway)
    expect_trains_apart_and_on_track(railway)
    expect_real_places(railway)
    expect_one_train_at_each_work(railway)

    // No train jumps. At full speed, one has gone about a length and a quarter.
    for id, middle in middles_of_trains(railway) {
      expect distance(replace(edit last_seen[id], middle), middle) < 1.6
    }
  }
}

// Runs until no more can be laid or lifted, and returns how many seconds that took.
pub fn finish(edit railway: Railway) -> ignorable Int {
  for seconds in 0..3600 {
    if is_finished(railway) { return seconds }
    run(edit railway, 1)
  }

  panic("the work wasn't done in an hour")
}

// Runs until each train has been back under the crane. One that has no rails on it could be stuck
// for good, though all the work is done.
pub fn see_trains_home(edit railway: Railway) {
  var away = every_train()
  for _ in 0..600 {
    away.retain(id => not is_under_crane(railway, id))
    if away.is_empty() { return }
    run(edit railway, 1)
  }

  panic("a train wasn't home in ten minutes")
}

pub fn called_trains(railway: Railway) -> List<TrainId> {
  every_train().filter(id => railway.trains[id].is_called_home)
}

// Runs until each train that's been called stands empty under the crane.
pub fn see_called_trains_kept(edit railway: Railway) {
  for _ in 0..600 {
    is_done = called_trains(railway).all(
      id => is_under_crane(railway, id) and railway.stock.loads[id] + railway.trains[id].grain == 0
    )
    if is_done { return }
    run(edit railway, 1)
  }

  panic("a train that was called wasn't home in ten minutes")
}

fn is_finished(railway: Railway) -> Bool {
  stock = railway.stock
  stock.tally().on_wagons == 0
    and railway.plan.lines.all(
      (id, line) => stock.laid(id) == line.goal or (stock.laid(id) < line.goal and stock.heap == 0)
    )
}

fn expect_all_accounted_for(railway: Railway) {
  var on_the_map = railway.stock.heap + railway.stock.loads.sum()
  for id, line in railway.plan.lines {
    on_the_map += railway.stock.laid(id) + railway.stock.deck(id)
    expect railway.stock.laid(id) == 0 or works.is_reachable(railway.stock, line)
  }

  expect on_the_map == 300
  expect railway.towns.sum(it => it.grain_sent)
    == railway.grain_shipped + railway.trains.sum(it => it.grain)
}

// The heap loses just what's gained by the trains that stand at the buffers, under the crane.
fn expect_heap_to_deal_in_the_yard(railway: Railway, before: Stock) {
  var taken = 0
  for id in 0..train_count {
    gain = railway.stock.loads[id] - before.loads[id]
    if gain != 0 and is_under_crane(railway, id) { taken += gain }
  }

  expect railway.stock.heap == before.heap - taken
}

fn is_under_crane(railway: Railway, id: TrainId) -> Bool {
  railway.trains[id].speed == 0
    and body_of(railway, id).all(point => 5.49 < point.x < 9.51 and point.y.abs() < 3)
}

// A town is served from six lengths away, and the body stops half a length short of the train's
// end.
fn has_come_to_its_town(railway: Railway, id: TrainId) -> Bool {
  railway.trains[id].errand is some(:harvest(town))
    and body_of(railway, id).any(point => distance(point, townsites[town].at) < 6.51)
}

// A grain train whose town has no line any more, and that hasn't yet turned for home.
fn is_cut_off(railway: Railway, id: TrainId) -> Bool {
  railway.trains[id].stage is :outbound | :working | :finishing
    and railway.trains[id].errand is some(:harvest(town))
    and railway.towns[town].stop is none
}

// A line gains just what's lost by the trains that were sent to it and are near its end.
fn expect_rails_to_have_ridden(railway: Railway, before: Stock) {
  for id, line in railway.plan.lines {
    laid = railway.stock.laid(id)
    var brought = 0
    for train in 0..train_count {
      given = before.loads[train] - railway.stock.loads[train]
      some(:supply(sent_to) | :salvage(sent_to)) = railway.trains[train].errand else continue
      if given == 0 or sent_to != id or is_under_crane(railway, train) { continue }
      expect body_of(railway, train).any(point => distance(point, line.poses[laid].at) < 6)
      brought += given
    }

    expect laid + railway.stock.deck(id) == before.laid(id) + before.deck(id) + brought
  }
}

// A train's place is on its own road, or at a finished siding, unless it's been sent there to work.
fn expect_real_places(railway: Railway) {
  for id, train in railway.dispatcher.runs {
    middle = railway.plan.pose_on(train.place.lengths[2].spot, 0.5).at
    expect match train.place.kind {
      :yard => train.place.lengths.all(it => it.spot.line == id and it.spot.index < 5)
      :siding => railway.plan.lines.any(
        (siding, line) => line.is_siding
          and railway.stock.laid(siding) == 9
          and distance(line.poses[4].at, middle) < 1.2
      )
      :works => railway.trains[id].errand is not none
    }
  }
}

// A second train on the same errand would stand behind the first, and shut it in.
fn expect_one_train_at_each_work(railway: Railway) {
  for id, train in railway.trains {
    if railway.dispatcher.runs[id].place.kind != :works { continue }
    for other in 0..id {
      expect railway.dispatcher.runs[other].place.kind != :works
        or railway.trains[other].errand != train.errand
    }
  }
}

fn expect_trains_apart_and_on_track(railway: Railway) {
  bodies = List.filled_by(train_count, id => body_of(railway, id))
  for id, train in railway.dispatcher.runs {
    expect train.held.all(
      it => it.spot.line == id or it.spot.index < railway.stock.laid(it.spot.line)
    )

    // There's a gap where a length is partly lifted.
    expect train.held[..train_lengths].all(
      it => railway.works.machine(it.spot.line).progress >= 0
        or it.spot.index < railway.stock.laid(it.spot.line) - 1
    )
    for k in 1..bodies[id].size {
      expect 0.2 < distance(bodies[id][k - 1], bodies[id][k]) < 0.8
    }

    // The engine is drawn at the end that's nearer the port, whichever way the train is going.
    engine = bodies[id][if train.is_outbound { 0 } else { bodies[id].size - 1 }]
    expect distance(railway.pose_along(id, 0.5).at, engine) < 0.01

    for other in bodies[..id] {
      expect other.all(theirs => bodies[id].all(own => distance(own, theirs) > 0.65))
    }
  }
}

fn middles_of_trains(railway: Railway) -> List<Vec2> {
  List.filled_by(train_count, id => body_of(railway, id)[train_lengths - 1])
}

// Points along a train. They stop short of its ends, since trains may stand buffer to buffer.
fn body_of(railway: Railway, id: TrainId) -> List<Vec2> {
  train = railway.dispatcher.runs[id]
  List.filled_by(2 * train_lengths - 1, k => {
    steps = train.rolled + (k + 1) * steps_per_length / 2
    t = F32(steps % steps_per_length) / F32(steps_per_length)
    railway.plan.pose_on(
      train.held[steps / steps_per_length].spot,
      if train.is_outbound { t } else { 1 - t },
    ).at
  })
}
