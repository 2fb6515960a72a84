// Which lengths of track are laid, which of them meet, and where a train may stand. The dispatcher
// checks each leg against this, so the routes needn't be trusted.
import ./dispatcher { Dispatcher, Leg, Length, Place, Run, Spot, train_lengths }
import ./plan { Joint, Line, Plan, is_same_line, main_line, siding_lengths, taper_lengths }
import ./stock { Stock, TrainId, rails_on, train_count }
import ./yard

// ## What the words mean

// A line only has rails while its parent is laid as far as where they meet. That parent then has
// rails too, and so on back to the port.
pub spec fn is_joined_to_port(plan: Plan, stock: Stock) -> Bool {
  every id: Int { rails_on(stock, id) == 0 or has_track_to(plan, stock, id) }
}

pub spec fn has_track_to(plan: Plan, stock: Stock, id: Int) -> Bool {
  line = plan.lines.get(id) else return false
  fork = line.fork else return true
  stock.laid(fork.line) >= fork.index + (if line.is_siding { siding_lengths } else { 0 })
}

pub spec fn are_trains_on_track(plan: Plan, stock: Stock, dispatcher: Dispatcher) -> Bool {
  every train in 0..train_count { is_on_track(plan, stock, train, dispatcher.runs[train]) }
}

// All that a train holds is one run of laid track, and its place is a real one.
pub spec fn is_on_track(plan: Plan, stock: Stock, train: TrainId, run: Run) -> Bool {
  is_path(plan, stock, train, run.held, run.is_outbound)
    and is_real_place(plan, stock, train, run.place, run.is_outbound)
}

// Whether a leg carries on from the track that a train holds, over laid track with no break in it,
// to a real place.
pub spec fn is_sound_leg(plan: Plan, stock: Stock, train: TrainId, run: Run, leg: Leg) -> Bool {
  (leg.way.is_empty()
      or follows(plan, run.held[run.held.size - 1].spot, leg.way[0].spot, run.is_outbound))
    and is_path(plan, stock, train, leg.way, run.is_outbound)
    and is_real_place(plan, stock, train, leg.place, run.is_outbound)
}

// Lengths that a train could run over from first to last, facing this way.
pub spec fn is_path(
  plan: Plan,
  stock: Stock,
  train: TrainId,
  lengths: [Length],
  is_outbound: Bool,
) -> Bool {
  (every length in lengths { is_laid(plan, stock, train, length.spot) })
    and every at in 1..lengths.size {
      follows(plan, lengths[at - 1].spot, lengths[at].spot, is_outbound)
    }
}

// In the yard, only a train's own road counts.
pub spec fn is_laid(plan: Plan, stock: Stock, train: TrainId, spot: Spot) -> Bool {
  if spot.line < main_line {
    return spot.line == train and 0 <= spot.index < yard.road_lengths
  }

  plan.lines.has(spot.line) and 0 <= spot.index < stock.laid(spot.line)
}

pub spec fn follows(plan: Plan, last: Spot, next: Spot, is_outbound: Bool) -> Bool {
  if is_outbound { leads_out_to(plan, last, next) } else { leads_out_to(plan, next, last) }
}

// The yard's roads end where the main line starts, and a siding ends back on its parent.
spec fn leads_out_to(plan: Plan, inner: Spot, outer: Spot) -> Bool {
  if inner.line < main_line and inner.index == yard.road_lengths - 1 {
    starts_at(plan, outer, main_line, 0)
  } else if inner.index == siding_lengths - 1 and siding_fork(plan, inner.line) is some(fork) {
    starts_at(plan, outer, fork.line, fork.index + siding_lengths)
  } else {
    starts_at(plan, outer, inner.line, inner.index + 1)
  }
}

spec fn starts_at(plan: Plan, spot: Spot, line: Int, joint: Int) -> Bool {
  if spot.line == line and spot.index == joint { return true }
  spot.index == 0
    and fork_of(plan, spot.line) is some(fork)
    and fork.line == line
    and fork.index == joint
}

// How many lengths lie between this one and a joint, if it's on the way there from the port.
pub spec fn lengths_short(plan: Plan, spot: Spot, line: Int, joint: Int) -> Int? {
  decreases line

  if spot.line == line {
    return if spot.index < joint { joint - spot.index - 1 } else { none }
  }

  if fork_of(plan, line) is some(fork) {
    return joint + try lengths_short(plan, spot, fork.line, fork.index)
  }

  if spot.line < main_line { joint + yard.road_lengths - spot.index - 1 } else { none }
}

pub spec fn fork_of(plan: Plan, id: Int) -> Joint? {
  if plan.lines.get(id) is some(line) { line.fork } else { none }
}

// It's none if the line isn't a siding.
pub spec fn siding_fork(plan: Plan, id: Int) -> Joint? {
  if plan.lines.get(id) is some(line) and line.is_siding { line.fork } else { none }
}

// A place is at the buffers of the train's own road, or between the tapers of a finished siding, in
// the loop or on the line beside it. Work may be anywhere, so driving.stet says where that is.
pub spec fn is_real_place(
  plan: Plan,
  stock: Stock,
  train: TrainId,
  place: Place,
  is_outbound: Bool,
) -> Bool {
  match place.kind {
    :yard => covers(place, train, 0, is_outbound)
    :siding => any id, _ in plan.lines { is_at_siding(plan, stock, id, place, is_outbound) }
    :works => true
  }
}

pub spec fn is_at_siding(
  plan: Plan,
  stock: Stock,
  id: Int,
  place: Place,
  is_outbound: Bool,
) -> Bool {
  siding_fork(plan, id) is some(fork)
    and stock.laid(id) >= siding_lengths
    and is_between_tapers(place, id, fork, is_outbound)
}

spec fn is_between_tapers(place: Place, siding: Int, fork: Joint, is_outbound: Bool) -> Bool {
  covers(place, siding, taper_lengths, is_outbound)
    or covers(place, fork.line, fork.index + taper_lengths, is_outbound)
}

// Whether a place is the lengths of a line from `first` outward, in the order that it's entered.
pub spec fn covers(place: Place, line: Int, first: Int, is_outbound: Bool) -> Bool {
  every at, length in place.lengths {
    length.spot.line == line
      and length.spot.index == first + (if is_outbound { at } else { train_lengths - 1 - at })
  }
}

// No train holds the line's last length, or has a place that would stop being a siding without it.
pub spec fn can_spare_last_length(stock: Stock, dispatcher: Dispatcher, line: Line) -> Bool {
  laid = stock.laid(line.id)
  every run in dispatcher.runs {
    (every length in run.held { length.spot.line != line.id or length.spot.index != laid - 1 })
      and if line.is_siding
          and laid == siding_lengths
          and run.place.kind == :siding
          and line.fork is some(fork) {
            not is_between_tapers(run.place, line.id, fork, run.is_outbound)
          }
  }
}

// ## The checks

// Whether a railway that's been read from a save keeps the rules of track.
pub fn holds_together(plan: Plan, stock: Stock, dispatcher: Dispatcher) -> Bool {
  claim result == (is_joined_to_port(plan, stock) and are_trains_on_track(plan, stock, dispatcher))

  if not stock.lines_with_rails().all(id => is_reached(plan, stock, id)) { return false }
  for train in 0..train_count {
    if not stands_on_track(plan, stock, train, dispatcher.runs[train]) { return false }
  }

  true
}

fn is_reached(plan: Plan, stock: Stock, id: Int) -> Bool {
  claim result == has_track_to(plan, stock, id)

  line = plan.lines.get(id) else return false
  fork = line.fork else return true
  stock.laid(fork.line) - fork.index >= (if line.is_siding { siding_lengths } else { 0 })
}

fn stands_on_track(plan: Plan, stock: Stock, train: TrainId, run: Run) -> Bool {
  claim result == is_on_track(plan, stock, train, run)

  if not run.held.all(length => has_rails(plan, stock, train, length.spot)) { return false }
  for at in 1..run.held.size {
    (last, next) = (run.held[at - 1].spot, run.held[at].spot)
    (inner, outer) = if run.is_outbound { (last, next) } else { (next, last) }
    if not meet(plan, inner, outer) { return false }
  }

  can_stand(plan, stock, train, run.place, run.is_outbound)
}

pub fn can_run(plan: Plan, stock: Stock, train: TrainId, run: Run, leg: Leg) -> Bool {
  claim result == is_sound_leg(plan, stock, train, run, leg)

  var last = run.far_end()
  for at, length in leg.way {
    invariant last == if at == 0 { run.far_end() } else { leg.way[at - 1].spot }
    invariant at == 0 or follows(plan, run.far_end(), leg.way[0].spot, run.is_outbound)
    invariant is_path(plan, stock, train, leg.way[..at], run.is_outbound)

    (inner, outer) = if run.is_outbound { (last, length.spot) } else { (length.spot, last) }
    if not has_rails(plan, stock, train, length.spot) or not meet(plan, inner, outer) {
      return false
    }

    last = length.spot
  }

  can_stand(plan, stock, train, leg.place, run.is_outbound)
}

fn has_rails(plan: Plan, stock: Stock, train: TrainId, spot: Spot) -> Bool {
  claim result == is_laid(plan, stock, train, spot)

  if spot.line == train { return 0 <= spot.index < yard.road_lengths }
  spot.line >= main_line and plan.lines.has(spot.line) and 0 <= spot.index < stock.laid(spot.line)
}

// Whether one length's far end is another's near end.
fn meet(plan: Plan, inner: Spot, outer: Spot) -> Bool {
  claim result == leads_out_to(plan, inner, outer)

  joint = far_joint(plan, inner)
  joint == Joint { line: outer.line, index: outer.index }
    or (outer.index == 0 and plan.lines.get(outer.line) is some(line) and line.fork == joint)
}

fn far_joint(plan: Plan, spot: Spot) -> Joint {
  joint = Joint { line: spot.line, index: spot.index + 1 }
  if joint.line < main_line and joint.index == yard.road_lengths {
    return Joint { line: main_line, index: 0 }
  }

  line = plan.lines.get(spot.line) else return joint
  if line.is_siding and joint.index == siding_lengths { line.anchor() else joint } else { joint }
}

fn can_stand(plan: Plan, stock: Stock, train: TrainId, place: Place, is_outbound: Bool) -> Bool {
  claim result == is_real_place(plan, stock, train, place, is_outbound)

  match place.kind {
    :yard => lies_from(place, train, 0, is_outbound)
    :siding => plan.lines.any(
      (id, line) => line.is_siding
        and stock.laid(id) >= siding_lengths
        and line.fork is some(fork)
        and (lies_from(place, id, taper_lengths, is_outbound)
          or lies_from(place, fork.line, fork.index + taper_lengths, is_outbound))
    )
    :works => true
  }
}

pub fn lies_from(place: Place, line: Int, first: Int, is_outbound: Bool) -> Bool {
  claim result == covers(place, line, first, is_outbound)

  for at, length in place.lengths {
    index = first + (if is_outbound { at } else { train_lengths - 1 - at })
    if length.spot != Spot { line, index } { return false }
  }

  true
}

// ## Lemmas

// A change of plan leaves the trains on track, if it leaves alone the lines that are laid.
pub proof fn trains_survive_replanning(
  before: Plan,
  after: Plan,
  stock: Stock,
  dispatcher: Dispatcher,
) {
  require are_trains_on_track(before, stock, dispatcher)
  require every id: Int { stock.laid(id) == 0 or is_same_line(before, after, id) }
  claim are_trains_on_track(after, stock, dispatcher)

  prove every id: Int {
    if id < main_line or stock.laid(id) > 0 {
      fork_of(after, id) == fork_of(before, id)
        and siding_fork(after, id) == siding_fork(before, id)
    }
  }

  prove every train in 0..train_count {
    is_on_track(after, stock, train, dispatcher.runs[train])
  } by {
    run = dispatcher.runs[train]
    prove every at in 1..run.held.size {
      follows(after, run.held[at - 1].spot, run.held[at].spot, run.is_outbound)
    } by {
      prove follows(before, run.held[at - 1].spot, run.held[at].spot, run.is_outbound)
    }
  }
}

// So does laying track, and lifting a length that they can spare.
pub proof fn trains_survive_work(plan: Plan, before: Stock, after: Stock, dispatcher: Dispatcher) {
  require are_trains_on_track(plan, before, dispatcher)
  require every id, line in plan.lines {
    after.laid(id) >= before.laid(id)
      or (after.laid(id) == before.laid(id) - 1 and can_spare_last_length(before, dispatcher, line))
  }

  claim are_trains_on_track(plan, after, dispatcher)
}

// Track is as good for going back over.
pub proof fn train_survives_turning(
  plan: Plan,
  stock: Stock,
  train: TrainId,
  before: Run,
  after: Run,
) {
  require is_on_track(plan, stock, train, before) and before.held.size == train_lengths
  require after.held == before.held.reversed() and after.place.kind == before.place.kind
  require after.is_outbound != before.is_outbound
  claim is_on_track(plan, stock, train, after)
}

// No track leads out to a road's buffers, so a train that faces out from them holds nothing else.
pub proof fn yard_is_the_start(plan: Plan, stock: Stock, train: TrainId, run: Run) {
  require is_on_track(plan, stock, train, run)
  claim if run.is_outbound and run.place.kind == :yard { run.is_at_buffers(train) }
}
