// Works out the next leg to ask the dispatcher for. At a siding, outbound trains wait on the line
// itself and homeward ones in the loop. A homeward train therefore only ever waits for trains that
// will soon be going home too, and each has a road waiting in the yard, so nobody is stuck for
// good.
import ./dispatcher { Dispatcher, Leg, Length, Place, PlaceKind, Spot, train_lengths }
import ./network
import ./plan { Joint, Line, Plan, siding_lengths, taper_lengths, turnout_lengths }
import ./stock { Stock, TrainId }
import ./yard

// All the track from the buffers of a train's road to a joint.
pub fn way_from_port(plan: Plan, train: TrainId, to: Joint) -> List<Length> {
  require to.index >= 0
  claim every at, length in result {
    length.spot.line <= to.line
      and network.lengths_short(plan, length.spot, to.line, to.index) == result.size - 1 - at
  }

  line = plan.line(to.line)
  var way = if line.fork is some(fork) {
    way_from_port(plan, train, fork)
  } else {
    yard_road(train)
  }

  for index in 0..to.index {
    way.push(Length { spot: Spot { line: line.id, index }, block: block_of(line, index) })
  }

  way
}

// Beyond the part where a train stands, the roads run together, so they share their blocks.
pub fn yard_road(road: TrainId) -> List<Length> {
  List.filled_by(yard.road_lengths, index => Length {
    spot: Spot { line: road, index },
    block: Spot { line: if index < train_lengths { road } else { 0 }, index },
  })
}

pub fn block_of(line: Line, index: Int) -> Spot {
  is_beside_parent = if line.is_siding {
    index < taper_lengths or index >= siding_lengths - taper_lengths
  } else {
    index < turnout_lengths
  }

  if is_beside_parent and line.fork is some(fork) {
    return Spot { line: fork.line, index: fork.index + index }
  }

  Spot { line: line.id, index }
}

// A siding that's complete, so that trains can pass there.
pub data Loop { siding: Int, fork: Joint }

pub fn open_loops(plan: Plan, stock: Stock) -> List<Loop> {
  var loops = List<Loop>()
  for id, line in plan.lines {
    if line.is_siding and stock.laid(id) == siding_lengths and line.fork is some(fork) {
      loops.push(Loop { siding: id, fork })
    }
  }

  loops
}

// The length of the parent line that's beside one of the siding's.
fn Loop.beside(self, index: Int) -> Spot { Spot { line: @fork.line, index: @fork.index + index } }

// The length where an outbound train's front end waits.
pub fn Loop.outbound_stop(self) -> Spot { @beside(siding_lengths - taper_lengths - 1) }

// The parent's last length before the siding joins it again.
fn Loop.far_points(self) -> Spot { @beside(siding_lengths - 1) }

fn leg_along(route: [Length], from: Int, kind: PlaceKind) -> Leg {
  Leg { way: route[from..], place: Place { kind, lengths: route[route.size - train_lengths..] } }
}

// The leg from a length to the next loop on the way to `stop`, or else to `stop` itself. It's none
// if that length isn't on the way there.
pub fn leg_out(plan: Plan, loops: [Loop], train: TrainId, from: Spot, stop: Joint) -> Leg? {
  claim if result is some(leg) and leg.place.kind != :siding {
    front = leg.place.lengths[train_lengths - 1].spot
    leg.place.kind == :works and network.lengths_short(plan, front, stop.line, stop.index) == 0
  }

  route = way_from_port(plan, train, stop)
  next = 1 + try route.find_where(length => length.spot == from)
  for at in next..route.size - 1 {
    if loops.any(it => it.outbound_stop() == route[at].spot) {
      return leg_along(route[..at + 1], next, :siding)
    }
  }

  leg_along(route, next, :works)
}

// The leg from a length into the next loop toward the port, or else into the yard.
pub fn leg_home(plan: Plan, loops: [Loop], train: TrainId, from: Spot) -> Leg {
  if from.line == train {
    return leg_along(yard_road(train)[..from.index].reversed(), 0, :yard)
  }

  route = way_from_port(plan, train, Joint { line: from.line, index: from.index }).reversed()
  for at, length in route {
    next = loops.first_where(it => it.far_points() == length.spot) else continue
    through_loop =
      way_from_port(plan, train, Joint { line: next.siding, index: siding_lengths }).reversed()
    return leg_along(route[..at] + through_loop[..taper_lengths + train_lengths], 0, :siding)
  }

  leg_along(route, 0, :yard)
}

// A train that's at work on a loop's far points can't back into that loop, so it needs the line
// beside the loop to get home. No other train may be sent to wait there.
pub fn would_shut_in(dispatcher: Dispatcher, loops: [Loop], leg: Leg) -> Bool {
  end = leg.place.lengths[train_lengths - 1].spot
  next = loops.first_where(it => it.outbound_stop() == end) else return false
  dispatcher.runs.any(run => run.place.lengths.any(length => length.spot == next.far_points()))
}
