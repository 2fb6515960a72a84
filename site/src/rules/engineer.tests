import ../test_helpers/watching { build_to, run, see_called_trains_kept }

fn leave_in_charge(edit railway: Railway, minutes: Int) {
  for _ in 0..minutes * 30 {
    if next_order(railway) is some(order) { railway.obey(order) }
    run(edit railway, 2)
  }
}

test "left alone, the engineer serves every town in every hour, by reusing rails" {
  set_time_limit(2m)
  var railway = Railway()
  for _ in 0..4 {
    start = railway.ticks
    leave_in_charge(edit railway, 60)
    expect railway.towns.all(town => (town.last_served else 0) > start)
    expect railway.plan.lines.any((_, line) => line.is_siding)
  }
}

test "the engineer cuts back a plan that the heap can't finish" {
  var railway = Railway()
  build_to(edit railway, 185, 0)
  build_to(edit railway, 100, -50)
  build_to(edit railway, 60, 52)
  build_to(edit railway, 185, 52)
  expect railway.spare_rails() < 0
  leave_in_charge(edit railway, 1)
  expect railway.spare_rails() >= 0
}

test "however busy the engineer has the line, all six trains come home when they're called" {
  set_time_limit(2m)
  var railway = Railway()
  for _ in 0..12 {
    leave_in_charge(edit railway, 3)
    var stopped = copy railway
    for id in 0..stopped.trains.size { stopped.set_called_home(id, true) }
    see_called_trains_kept(edit stopped)
    expect stopped.stock.loads.sum() == 0
  }
}
