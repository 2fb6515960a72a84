test "a rail goes from the heap to the ground, and all the way back" {
  var stock = Stock()
  expect stock.load(2) and stock.deliver(2, 7)
  expect stock.tally() == Tally { in_heap: 299, on_wagons: 1, in_ground: 0 }
  expect stock.lay(7)
  expect stock.tally() == Tally { in_heap: 299, on_wagons: 0, in_ground: 1 }
  expect stock.lift(7) and stock.collect(4, 7) and stock.unload(4)
  expect stock.tally() == Tally { in_heap: 300, on_wagons: 0, in_ground: 0 }
}

test "a machine can't lay a rail that no train has brought it" {
  var stock = Stock()
  expect not stock.deliver(0, 1)
  expect stock.load(0) and stock.deliver(0, 1)
  expect not stock.lay(2)
}

test "a train takes twelve rails" {
  var stock = Stock()
  for _ in 0..20 { stock.load(0) }
  expect stock.loads[0] == 12 and stock.heap == 288
}
