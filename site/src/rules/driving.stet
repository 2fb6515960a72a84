// How a train gets from one place to the next.
part of railway

// These are in the dispatcher's steps and in ticks.
pub const top_speed = 1050
const acceleration = 9

// A train asks for its next leg before it has to brake, so it needn't slow down if the line's free.
const braking_steps = top_speed * top_speed / (2 * acceleration) + 2 * steps_per_length

// A homeward train that has waited this long has the right of way over outbound ones. Otherwise a
// stream of those could keep it waiting for ever.
const overdue_ticks = 20 * ticks_per_second

// Asks the dispatcher for each train's next leg, starting with the one that has waited longest.
fn Railway.clear_trains(edit self) {
  // A train is only sent to stand on single track if its work is there.
  claim every id in 0..train_count {
    place = @dispatcher.runs[id].place
    place == (old @dispatcher).runs[id].place or (old self).is_fit_place(id, place)
  }

  claim every id in 0..train_count { @has_left_returner_alone(old self, id) }

  loops = routes.open_loops(@plan, @stock)
  var kept_free = Set<Spot>()
  for id in every_train().sorted_by(it => -@trains[it].waited) {
    if @dispatcher.runs[id].steps_left() > braking_steps { continue }
    leg = @next_leg(id, loops) else continue
    is_homeward = @trains[id].stage == :homeward
    if not is_homeward and leg.way.any(length => kept_free.has(length.block)) { continue }
    is_cleared = @dispatcher.clear(id, leg, @plan, @stock)
    if not is_cleared and is_homeward and @trains[id].waited > overdue_ticks {
      for length in leg.way { kept_free.add(length.block) }
    }
  }
}

// The dispatcher checks sidings and the yard, but doesn't know where a train's work is. A salvage
// train stops up to a trainload short, to leave the machine some track to lift.
spec fn Railway.is_fit_place(self, id: TrainId, place: Place) -> Bool {
  if place.kind != :works { return true }
  errand = @trains[id].errand else return false
  match errand {
    :supply(line) => @lengths_to_machine(place, line) == 0
    :salvage(line) => @lengths_to_machine(place, line) is some(gap) and gap <= trainload
    :harvest(town) => @towns.get(town)?.stop is some(stop)
      and network.lengths_short(@plan, place.lengths[train_lengths - 1].spot, stop.line, stop.index)
        == 0
  }
}

fn Railway.next_leg(self, id: TrainId, loops: [Loop]) -> Leg? {
  claim if result is some(leg) { @is_fit_place(id, leg.place) }
  claim if result is some(leg) {
    @trains[id].stage == :homeward
      or (@trains[id].stage is :outbound | :working and leg.place.kind != :yard)
  }

  run = @dispatcher.runs[id]
  match @trains[id].stage {
    :homeward if run.place.kind != :yard => routes.leg_home(@plan, loops, id, run.far_end())
    :outbound | :working => {
      errand = try @trains[id].errand
      leg = try routes.leg_out(@plan, loops, id, run.far_end(), try @stop_for(errand))
      is_taken = leg.place.kind == :works and @has_other_train_at_works(id, errand)
      if is_taken or routes.would_shut_in(@dispatcher, loops, leg) { none } else { leg }
    }
    else => none
  }
}

fn Railway.has_other_train_at_works(self, id: TrainId, errand: Errand) -> Bool {
  every_train().any(
    other => other != id
      and @trains[other].errand == errand
      and @dispatcher.runs[other].place.kind == :works
  )
}

// Goes as fast as it can while still being able to stop in its place.
fn Railway.drive(edit self, id: TrainId) {
  claim identical(@stock, old @stock) and @leaves_others_alone(old self, id)
  claim @has_heeded_call(old self, id)
  claim (@trains[id].stage == :resting) == (old @trains[id].stage == :resting)

  left = @dispatcher.runs[id].steps_left()
  stoppable = F64(2 * acceleration * left).sqrt().to_int_clamped(0, top_speed)
  speed = min(@trains[id].speed + acceleration, stoppable)
  @trains[id].speed = speed
  @dispatcher.roll(id, speed)

  is_held_up = left == 0 and @trains[id].stage is :outbound | :homeward
  @trains[id].waited = if is_held_up { @trains[id].waited + 1 } else { 0 }
  if left == 0 and @ticks % ticks_per_round == 0 { @end_trip_if_over(id) }
}

fn Railway.end_trip_if_over(edit self, id: TrainId) {
  proved require @dispatcher.runs[id].steps_left() == 0

  match (@trains[id].stage, @dispatcher.runs[id].place.kind) {
    (:homeward, :yard) => @turn(id, :unloading)
    (:finishing, _) => @turn(id, :homeward)
    (:outbound, :works) => @trains[id].begin(:working)

    // Its errand is off, or its stop is now behind it. `work` looks again when a load is next due,
    // and sends it home unless there's something to do by then.
    (:outbound, :siding) if not @has_stop_ahead(id) => @trains[id].begin(:working)

    // The same, before it has left its buffers.
    (:outbound, :yard) if not @has_stop_ahead(id) => @trains[id].begin(:unloading)
    else => {}
  }
}

// An errand can be called off while a train is on its way, or its stop can move back past the
// train.
fn Railway.has_stop_ahead(self, id: TrainId) -> Bool {
  errand = @trains[id].errand else return false
  stop = @stop_for(errand) else return false
  routes.leg_out(@plan, [], id, @dispatcher.runs[id].far_end(), stop) is not none
}

fn Railway.turn(edit self, id: TrainId, next: Stage) {
  proved require if @trains[id].stage == :homeward {
    next == :unloading and @dispatcher.runs[id].place.kind == :yard
  } else {
    next == :homeward
  }

  @dispatcher.turn(id)
  proof network.train_survives_turning(
    @plan,
    @stock,
    id,
    old @dispatcher.runs[id],
    @dispatcher.runs[id],
  )
  @trains[id].begin(next)
}

// How many lengths it is from either end of a train to its middle.
pub const half_train = F32(train_lengths) / 2

pub fn Railway.middle_of(self, id: TrainId) -> Vec2 { @pose_along(id, half_train).at }

// The place on the track that's under a train, this many lengths from its end that's nearer the
// port.
pub fn Railway.pose_along(self, id: TrainId, along: F32) -> Pose {
  run = @dispatcher.runs[id]
  from_tail = if run.is_outbound { along } else { F32(train_lengths) - along }
  lengths = F32(run.rolled) / F32(steps_per_length) + from_tail
  index = lengths.floor().to_int_clamped(0, run.held.size - 1)
  t = lengths - F32(index)
  @plan.pose_on(run.held[index].spot, if run.is_outbound { t } else { 1 - t })
}
