fn stretch(line: Int, from: Int, to: Int) -> List<Length> {
  List.filled_by(to - from, k => {
    spot = Spot { line, index: from + k }
    Length { spot, block: spot }
  })
}

fn leg_over(way: [Length]) -> Leg {
  Leg { way, place: Place { kind: :siding, lengths: way[way.size - train_lengths..] } }
}

fn roll_to_place(edit dispatcher: Dispatcher, train: TrainId) {
  while dispatcher.runs[train].steps_left() > 0 { dispatcher.roll(train, 3000) }
}

test "a train waits for free single track while the place at its far end is taken" {
  var dispatcher = Dispatcher()
  to_siding = leg_over(stretch(9, 0, 20))
  expect dispatcher.clear(0, to_siding)
  roll_to_place(edit dispatcher, 0)
  expect dispatcher.runs[0].held == stretch(9, 15, 20)
  expect not dispatcher.clear(1, to_siding)
  expect dispatcher.train_in_the_way(1, to_siding.way) == 0

  expect dispatcher.clear(0, leg_over(stretch(9, 20, 40)))
  roll_to_place(edit dispatcher, 0)
  expect dispatcher.clear(1, to_siding)
}

test "a way that stops short of its place is refused" {
  var dispatcher = Dispatcher()
  place = Place { kind: :siding, lengths: stretch(9, 15, 20) }
  expect not dispatcher.clear(0, Leg { way: stretch(9, 0, 19), place })
}

test "a train that stands just inside a branch blocks the line beside it" {
  var dispatcher = Dispatcher(), branch = stretch(10, 0, 5)
  branch[0].block = Spot { line: 9, index: 12 }
  expect dispatcher.clear(0, leg_over(branch))
  expect not dispatcher.clear(1, leg_over(stretch(9, 0, 20)))
  expect dispatcher.clear(1, leg_over(stretch(9, 0, 12)))
}

test "a train that has turned leads with its other end" {
  var dispatcher = Dispatcher()
  expect dispatcher.clear(0, leg_over(stretch(9, 0, 8)))
  roll_to_place(edit dispatcher, 0)
  dispatcher.turn(0)
  expect dispatcher.runs[0].far_end() == Spot { line: 9, index: 3 }
  expect not dispatcher.runs[0].is_outbound
}
