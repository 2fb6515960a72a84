import ../test_helpers/laid_out { branch, laid_out, roll_to_place }
import ../test_helpers/tangles { Doodle, Redraw, redraw, tangle }
import ./plan { main_line }
import ./pose { distance }
import ./stock { train_count }

fn sample() -> Plan { laid_out().0 }

fn joint(index: Int) -> Joint { Joint { line: main_line, index } }
fn spot(line: Int, index: Int) -> Spot { Spot { line, index } }
fn ends(leg: Leg) -> (Spot, Spot) { (leg.way[0].spot, leg.way[leg.way.size - 1].spot) }

const loops = [Loop { siding: 7, fork: joint(17) }]

test "with no loop, a train needs the whole line to itself" {
  leg = leg_out(sample(), [], 2, spot(2, 4), joint(40)) else panic("no leg")
  expect leg.place.kind == :works and ends(leg) == (spot(2, 5), spot(main_line, 39))
  home = leg_home(sample(), [], 2, spot(main_line, 35))
  expect home.place.kind == :yard and ends(home) == (spot(main_line, 34), spot(2, 0))
}

test "trains that meet at a loop have legs with no block in common" {
  out = leg_out(sample(), loops, 2, spot(2, 4), joint(40)) else panic("no leg")
  home = leg_home(sample(), loops, 3, spot(main_line, 35))
  expect out.place.kind == :siding and ends(out).1 == spot(main_line, 23)
  expect home.place.kind == :siding and ends(home).1 == spot(7, 2)
  expect out.way.all(one => home.way.all(other => one.block != other.block))
}

test "a train leaves a loop by its near end" {
  home = leg_home(sample(), loops, 3, spot(7, 2))
  expect home.way[..3].map(length => length.spot) == [spot(7, 1), spot(7, 0), spot(main_line, 16)]
  expect home.way[0].block == spot(main_line, 18)
}

test "no train is sent to wait behind one that's on a loop's far points" {
  (stop, is_on_points) = each((29, true), (30, true), (31, false))
  var dispatcher = Dispatcher()
  (plan, stock) = laid_out()
  first = leg_out(plan, [], 0, spot(0, 4), joint(stop)) else panic("no leg")
  expect dispatcher.clear(0, first, plan, stock)
  second = leg_out(plan, loops, 1, spot(1, 4), joint(40)) else panic("no leg")
  expect would_shut_in(dispatcher, loops, second) == is_on_points
}

test "the dispatcher clears every leg to any joint, and every leg home again" {
  (plan, stock) = laid_out()
  var dispatcher = Dispatcher()
  line = each(main_line, branch)
  for index in 0..=stock.laid(line) {
    stop = Joint { line, index }
    while dispatcher.runs[2].place.kind != :works {
      leg = leg_out(plan, loops, 2, dispatcher.runs[2].far_end(), stop) else panic("no leg")
      expect dispatcher.clear(2, leg, plan, stock)
    }

    roll_to_place(edit dispatcher, 2)
    expect plan.pose_on(dispatcher.runs[2].far_end(), 1).at == plan.pose_at(stop).at
    dispatcher.turn(2)
    while dispatcher.runs[2].place.kind != :yard {
      expect dispatcher.clear(
        2,
        leg_home(plan, loops, 2, dispatcher.runs[2].far_end()),
        plan,
        stock,
      )
    }

    roll_to_place(edit dispatcher, 2)
    dispatcher.turn(2)
    expect dispatcher == Dispatcher()
  }
}

// Each length of the plan and the yard, once.
fn all_lengths(plan: Plan) -> List<Length> {
  var lengths = List<Length>()
  for road in 0..train_count { lengths += way_from_port(plan, road, joint(0)) }
  for id, line in plan.lines {
    way = way_from_port(plan, 0, Joint { line: id, index: line.size() })
    lengths += way.filter(length => length.spot.line == id)
  }

  lengths
}

// A cab is the widest part of a train.
const train_width: F32 = 0.66

// Whether trains on these lengths would touch side to side. Trains may stand buffer to buffer, so
// one length's near end isn't compared with the other's far end.
fn would_scrape(plan: Plan, one: Spot, other: Spot) -> Bool {
  [F32(0), 0.5, 1].any(
    t => distance(plan.pose_on(one, t).at, plan.pose_on(other, t).at) < train_width
  )
}

// The lengths that are too close for trains to pass, but don't share a block.
fn unmarked_lengths(plan: Plan) -> List<(Length, Length)> {
  lengths = all_lengths(plan)
  middles = lengths.map(length => plan.pose_on(length.spot, 0.5).at)
  var unmarked = List<(Length, Length)>()
  for at, one in lengths {
    for earlier, other in lengths[..at] {
      if one.block == other.block or distance(middles[at], middles[earlier]) > 2 { continue }
      if would_scrape(plan, one.spot, other.spot) { unmarked.push((one, other)) }
    }
  }

  unmarked
}

test "lengths that are too close for trains to pass share a block" (doodles: [Doodle; 8]) {
  expect unmarked_lengths(tangle(doodles)) == []
}

test "they do where a line has been carried on from a fork too" (
  doodles: [Doodle; 6],
  redraws: [Redraw; 3],
) {
  var plan = tangle(doodles)
  redraw(edit plan, redraws)
  expect unmarked_lengths(plan) == []
}
