import ../test_helpers/laid_out { branch, laid_out, roll_to_place, siding }
import ./plan { main_line }

fn stretch(line: Int, from: Int, to: Int) -> List<Length> {
  List.filled_by(to - from, k => {
    spot = Spot { line, index: from + k }
    Length { spot, block: spot }
  })
}

// From where a train stands in the yard to a joint of the main line.
fn way_out(road: Int, to: Int) -> List<Length> { stretch(road, 5, 14) + stretch(main_line, 0, to) }

fn leg_over(way: [Length], kind: PlaceKind = :works) -> Leg {
  Leg { way, place: Place { kind, lengths: way[way.size - train_lengths..] } }
}

test "a train waits for free single track while the place at its far end is taken" {
  (plan, stock) = laid_out()
  var dispatcher = Dispatcher()
  expect dispatcher.clear(0, leg_over(way_out(0, 24), kind: :siding), plan, stock)
  roll_to_place(edit dispatcher, 0)
  expect dispatcher.runs[0].held == stretch(main_line, 19, 24)
  to_siding = leg_over(way_out(1, 24), kind: :siding)
  expect not dispatcher.clear(1, to_siding, plan, stock)
  expect dispatcher.train_in_the_way(1, to_siding.way) == 0

  expect dispatcher.clear(0, leg_over(stretch(main_line, 24, 40)), plan, stock)
  roll_to_place(edit dispatcher, 0)
  expect dispatcher.clear(1, to_siding, plan, stock)
}

test "a way that stops short of its place is refused" {
  (plan, stock) = laid_out()
  var dispatcher = Dispatcher()
  place = Place { kind: :siding, lengths: stretch(main_line, 19, 24) }
  expect not dispatcher.clear(0, Leg { way: way_out(0, 23), place }, plan, stock)
}

test "a way that isn't one run of laid track from the train is refused" {
  (plan, stock) = laid_out()
  var dispatcher = Dispatcher()
  nowhere = [20, 21, 22, 23, 24].flat_map(line => stretch(line, 0, 1))
  away_from_the_train = stretch(main_line, 0, 10)
  from_another_road = way_out(1, 10)
  with_a_gap = way_out(0, 10) + stretch(main_line, 11, 20)
  doubling_back = way_out(0, 10) + stretch(main_line, 4, 9).reversed()
  missing_the_turnout = way_out(0, 25) + stretch(branch, 0, 8)
  past_the_end = way_out(0, 41)
  way = each(
    nowhere, away_from_the_train, from_another_road, with_a_gap, doubling_back, missing_the_turnout,
    past_the_end,
  )
  expect not dispatcher.clear(
    0,
    leg_over(way, kind: each(PlaceKind.siding, PlaceKind.works)),
    plan,
    stock,
  )
}

test "a place is only a siding between the tapers of one, and open line is never the yard" {
  (plan, stock) = laid_out()
  var dispatcher = Dispatcher()
  to = each(0..=40)
  expect not dispatcher.clear(0, leg_over(way_out(0, to), kind: :yard), plan, stock)
  expect dispatcher.clear(0, leg_over(way_out(0, to), kind: :siding), plan, stock) == (to == 24)
}

test "a siding that lacks a rail is no place to pass" {
  (plan, finished) = laid_out()
  var dispatcher = Dispatcher(), stock = copy finished
  stock.lift(siding)
  expect not dispatcher.clear(0, leg_over(way_out(0, 24), kind: :siding), plan, stock)
}

test "a train that stands just inside a branch blocks the line beside it" {
  (plan, stock) = laid_out()
  var dispatcher = Dispatcher(), turnout = stretch(branch, 0, 5)
  turnout[0].block = Spot { line: main_line, index: 26 }
  expect dispatcher.clear(0, leg_over(way_out(0, 26) + turnout), plan, stock)
  roll_to_place(edit dispatcher, 0)
  expect not dispatcher.clear(1, leg_over(way_out(1, 40)), plan, stock)
  expect dispatcher.clear(1, leg_over(way_out(1, 26)), plan, stock)
}

test "a train that has turned leads with its other end" {
  (plan, stock) = laid_out()
  var dispatcher = Dispatcher()
  expect dispatcher.clear(0, leg_over(way_out(0, 8)), plan, stock)
  roll_to_place(edit dispatcher, 0)
  dispatcher.turn(0)
  expect dispatcher.runs[0].far_end() == Spot { line: main_line, index: 3 }
  expect not dispatcher.runs[0].is_outbound
}
