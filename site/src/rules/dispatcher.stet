// The dispatcher, who knows where each train is and what track it may use. A train can only move
// through this module, so its rules hold however the trains are routed or driven.
import json { Json }
import ./network
import ./plan { Plan }
import ./stock { Stock, TrainId, starting_rails, train_count }
import ./yard

// A train covers this many lengths of track.
pub const train_lengths = 5

// Trains move in whole steps, which are too small to see.
pub const steps_per_length = 10_000

// Names a length of track. Each line numbers its lengths from the end that's nearest the port.
pub data Spot { line: Int, index: Int }

// Where two tracks part, their first lengths are too close for trains to pass. Such lengths have
// the same `block`.
pub data Length { spot: Spot, block: Spot }

pub type PlaceKind = yard | siding | works

// Somewhere for a whole train to stand.
pub data Place { kind: PlaceKind, lengths: List<Length> } where lengths.size == train_lengths

// `way` is all the track from the end of what a train holds to the far end of `place`.
pub data Leg { way: List<Length>, place: Place }

// `held` is the track that's reserved for one train, in the order that it will run over it. The
// train is on the first of those lengths, and its tail has `rolled` this many steps into them.
pub type Run {
  pub readonly held: List<Length>,
  pub readonly place: Place,
  pub readonly rolled: Int = 0,
  pub readonly is_outbound: Bool = true,
}
  // A train always has a place reserved for it, at the far end of the track that it holds.
  claim ends_with(@held, @place.lengths)
  // No part of a train is ever off the track that it holds.
  claim 0 <= @rolled < steps_per_length
  claim @rolled + train_lengths * steps_per_length <= @held.size * steps_per_length

pub type Dispatcher { pub readonly runs: List<Run> } where runs.size == train_count
  // No two trains ever hold the same track, or track that's too close for them to pass.
  claim every one in 0..train_count {
    every other in 0..train_count {
      one == other or are_apart(@runs[one].held, @runs[other].held)
    }
  }

pub Run is Json

pub Dispatcher is StandIn {
  fn stand_in(self) -> List<Run> { copy @runs }
  fn from_stand_in(take runs: List<Run>) -> Dispatcher? { Dispatcher.of_runs(runs) }
}

// It's none unless each train has its track to itself.
fn Dispatcher.of_runs(take runs: List<Run>) -> Dispatcher? {
  claim if result is some(dispatcher) { dispatcher.runs == runs }

  // No train can hold more track than there is, and comparing a file's longer lists could take
  // hours.
  is_too_long = runs.any(run => run.held.size > yard.road_lengths + starting_rails)
  if runs.size != train_count or is_too_long { return none }
  for one in 0..train_count {
    for other in 0..train_count {
      if one != other and runs[one].held.any(length => runs[other].fouls(length)) { return none }
    }
  }

  Dispatcher { runs }
}

spec fn are_apart(these: [Length], those: [Length]) -> Bool {
  every one in these {
    every other in those { one.spot != other.spot and one.block != other.block }
  }
}

spec fn ends_with(lengths: [Length], ending: [Length]) -> Bool {
  lengths.size >= ending.size and lengths[lengths.size - ending.size..] == ending
}

// The train is standing at the very start of a road in the yard, and is facing out.
pub spec fn Run.is_at_buffers(self, road: Int) -> Bool {
  @held.size == train_lengths
    and @is_outbound
    and @place.kind == :yard
    and network.covers(@place, road, 0, true)
}

// Each train has a road of its own in the port's yard, whose line has the train's number.
pub fn Dispatcher.new() -> Dispatcher {
  claim every train in 0..train_count { result.runs[train].is_at_buffers(train) }

  Dispatcher { runs: List.filled_by(train_count, train => standing_in_yard(train)) }
}

fn standing_in_yard(road: Int) -> Run {
  claim every length in result.held { length.spot.line == road and length.block.line == road }
  claim result.is_at_buffers(road)

  lengths = List.filled_by(train_lengths, index => {
    spot = Spot { line: road, index }
    Length { spot, block: spot }
  })

  Run { held: lengths, place: Place { kind: :yard, lengths } }
}

// Lets a train onto a leg, if the leg is real track that ends in its place and all of it is free.
// The way and the place are reserved together, or not at all.
pub fn Dispatcher.clear(edit self, train: TrainId, leg: Leg, plan: Plan, stock: Stock) -> Bool {
  spec is_sound = network.is_sound_leg(plan, stock, train, old @runs[train], leg)
  spec wanted = old @runs[train].held + leg.way
  spec is_free = every other in 0..train_count {
    other == train or are_apart(leg.way, (old @runs)[other].held)
  }

  claim result == (is_sound and is_free and ends_with(wanted, leg.place.lengths))
  claim if result {
    @runs[train].held == wanted and @runs[train].place == leg.place
  }

  claim result or identical(self, old self)
  claim @runs[train].rolled == old @runs[train].rolled
  claim @runs[train].is_outbound == old @runs[train].is_outbound
  claim every other in 0..train_count { other == train or @runs[other] == (old @runs)[other] }

  held = @runs[train].held + leg.way
  if held[held.size - train_lengths..] != leg.place.lengths { return false }
  if @train_in_the_way(train, leg.way) is not none { return false }
  if not network.can_run(plan, stock, train, @runs[train], leg) { return false }
  @runs[train] = Run { ..@runs[train], held, place: leg.place }
  true
}

// Another train that holds some of this way, if there is one.
pub fn Dispatcher.train_in_the_way(self, train: TrainId, way: [Length]) -> TrainId? {
  claim (result is none)
    == every other in 0..train_count { other == train or are_apart(way, @runs[other].held) }

  for other in 0..train_count {
    if other != train and way.any(length => @runs[other].fouls(length)) { return other }
  }

  none
}

fn Run.fouls(self, length: Length) -> Bool {
  @held.any(own => own.spot == length.spot or own.block == length.block)
}

pub fn Dispatcher.is_held(self, spot: Spot) -> Bool {
  @runs.any(run => run.held.any(length => length.spot == spot))
}

// How far the train may still go. It's 0 once the train is standing in its place.
pub fn Run.steps_left(self) -> Int {
  // The track behind the train, under it and ahead of it is all that it holds.
  claim @rolled + train_lengths * steps_per_length + result == @held.size * steps_per_length

  (@held.size - train_lengths) * steps_per_length - @rolled
}

// The last length of the train's place.
pub fn Run.far_end(self) -> Spot { @held[@held.size - 1].spot }

pub type Speed = Int where 0 <= it < steps_per_length

// Moves a train on, but never past its place, and frees the track that it leaves behind.
pub fn Dispatcher.roll(edit self, train: TrainId, speed: Speed) {
  claim @runs[train].steps_left() == max(old @runs[train].steps_left() - speed, 0)
  claim ends_with(old @runs[train].held, @runs[train].held)
  claim @runs[train].place == old @runs[train].place
  claim @runs[train].is_outbound == old @runs[train].is_outbound
  claim every other in 0..train_count { other == train or @runs[other] == (old @runs)[other] }

  edit run = @runs[train]
  run.rolled += min(speed, run.steps_left())
  if run.rolled >= steps_per_length {
    run.rolled -= steps_per_length
    _ = run.held.remove(0)
  }
}

// Readies a train that's standing in its place to go back the way that it came.
pub fn Dispatcher.turn(edit self, train: TrainId) {
  require @runs[train].held.size == train_lengths
  claim @runs[train].held == (old @runs[train].held).reversed()
  claim @runs[train].is_outbound != old @runs[train].is_outbound
  claim @runs[train].place.kind == old @runs[train].place.kind
  claim every other in 0..train_count { other == train or @runs[other] == (old @runs)[other] }

  run = @runs[train]
  lengths = run.held.reversed()
  @runs[train] = Run {
    held: lengths,
    place: Place { kind: run.place.kind, lengths },
    is_outbound: not run.is_outbound,
  }
}
