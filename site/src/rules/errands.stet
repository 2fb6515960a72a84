// What the trains are sent to do, and their work at each end of the trip.
part of railway

// How long the port's crane takes over a wagonload, and a machine's hoist over one rail.
pub const crane_ticks = 70
pub const hoist_ticks = 18

// A train that's had nothing to do for this long goes home, so that it doesn't block the line.
const patience_ticks = 12 * ticks_per_second

// A machine's hoist reaches a train that's this many lengths behind it.
const hoist_reach = 2

// While there's building to do, no more trains than this go for grain.
const grain_trains_while_building = 1

// The train that has rested longest takes the errand that has the fewest trains on it.
fn Railway.hand_out_errand(edit self) {
  resting =
    every_train().filter(id => @trains[id].stage == :resting and not @trains[id].is_called_home)
  id = resting.max_by(it => @trains[it].ticks) else return
  errands = (@building_errands() + @grain_errands()).filter(errand => not @is_leaving_for(errand))
  errand = errands.min_by(it => @trains_on(it).size) else return
  @trains[id].errand = errand
  @trains[id].begin(if errand is :supply(_) { :loading } else { :outbound })
}

// A train that has left its buffers can only turn in its place, so it runs on as far as that.
fn Railway.give_up_errand(edit self, id: TrainId) {
  proved require @trains[id].has_errand_to_do()

  is_in_yard = @dispatcher.runs[id].place.kind == :yard
  proof network.yard_is_the_start(@plan, @stock, id, @dispatcher.runs[id])
  @trains[id].waited = 0
  @trains[id].begin(
    if not is_in_yard { :finishing } else if @is_empty(id) { :resting } else { :unloading }
  )
}

// The errands that need another train. Sidings come first, since they speed up all the rest.
fn Railway.building_errands(self) -> List<Errand> {
  var errands = List<Errand>()
  for id in @plan.lines.keys().sorted_by(it => (not @plan.line(it).is_siding, it)) {
    if @stock.heap > 0 and @rails_to_send(id) > 0 and is_reachable(@stock, @plan.line(id)) {
      errands.push(:supply(id))
    }

    room = @trains_on(:salvage(id)).sum(train => trainload - @stock.loads[train])
    if -shortfall(@plan, @stock, id) > room { errands.push(:salvage(id)) }
  }

  errands
}

fn Railway.grain_errands(self) -> List<Errand> {
  at_work = @trains.filter(train => not train.is_called_home)
  is_building = at_work.any(train => train.errand is some(:supply(_) | :salvage(_)))
  fetching = at_work.count(train => train.errand is some(:harvest(_)))
  if is_building and fetching >= grain_trains_while_building { return [] }

  var ready = List<Int>()
  for id, town in @towns {
    spoken_for = @trains_on(:harvest(id)).sum(train => wagons_per_train - @trains[train].grain)
    if town.stop is not none and town.grain - spoken_for >= wagons_per_train { ready.push(id) }
  }

  ready.sorted_by(id => @towns[id].grain_sent).map(id => Errand.harvest(id))
}

// The trains that have this errand still to do.
fn Railway.trains_on(self, errand: Errand) -> List<TrainId> {
  every_train().filter(id => @trains[id].errand == errand and @trains[id].has_errand_to_do())
}

// Only one train at a time queues in the yard for an errand, which leaves the others free.
fn Railway.is_leaving_for(self, errand: Errand) -> Bool {
  @trains_on(errand).any(id => @dispatcher.runs[id].place.kind == :yard)
}

// What a line needs, less what's already on its way there.
fn Railway.rails_to_send(self, line: Int) -> Int {
  if not @plan.lines.has(line) { return 0 }
  shortfall(@plan, @stock, line) - @trains_on(:supply(line)).sum(id => @stock.loads[id])
}

// Where a train stops for an errand, or none if there's no longer any need to go.
fn Railway.stop_for(self, errand: Errand) -> Joint? {
  match errand {
    :harvest(town) => @towns[town].stop
    :supply(id) => {
      line = try @plan.lines.get(id)
      if shortfall(@plan, @stock, id) <= 0 or not is_reachable(@stock, line) { return none }
      stop_behind(line, @stock.laid(id))
    }
    :salvage(id) => {
      line = try @plan.lines.get(id)
      if shortfall(@plan, @stock, id) >= 0 { return none }

      // The train leaves the machine room to fill its deck.
      full_at = @stock.laid(id) + @stock.deck(id) - trainload
      stop_behind(line, min(@stock.laid(id), max(full_at, lengths_needed(@plan, @stock, line))))
    }
  }
}

// A siding is worked on from the line beside it.
fn stop_behind(line: Line, end_of_track: Int) -> Joint {
  if line.is_siding and line.fork is some(fork) {
    return Joint { ..fork, index: fork.index + siding_lengths - taper_lengths }
  }

  Joint { line: line.id, index: end_of_track }
}

// Whether a train is near enough to a line's machine to pass it rails.
pub fn Railway.is_at_machine(self, id: TrainId, line: Int) -> Bool {
  claim if result { @is_by_machine(@dispatcher.runs[id], line) }

  run = @dispatcher.runs[id]
  if not @plan.lines.has(line) or run.steps_left() > hoist_reach * steps_per_length { return false }
  way = routes.way_from_port(@plan, id, stop_behind(@plan.line(line), @stock.laid(line)))
  way[way.size - 1 - hoist_reach..].any(length => length.spot == run.far_end())
}

// Does a tick of whatever a train does while it's standing.
fn Railway.attend(edit self, id: TrainId) {
  claim @has_only_attended(old self, id)
  claim @has_heeded_call(old self, id)

  @trains[id].ticks += 1
  (stage, ticks) = (@trains[id].stage, @trains[id].ticks)
  errand = @trains[id].errand else return
  handling_ticks = if errand is :harvest(_) { crane_ticks } else { hoist_ticks }
  match stage {
    :loading if ticks == crane_ticks => @load_wagon(id, errand)
    :working if ticks % handling_ticks == 0 => @work(id, errand)
    :unloading if ticks == crane_ticks or @is_empty(id) => @unload_wagon(id)
    else => {}
  }
}

fn Railway.load_wagon(edit self, id: TrainId, errand: Errand) {
  proved require @trains[id].stage == :loading
  claim @has_only_attended(old self, id)

  :supply(line) = errand else panic("only a supply train is loaded")
  for _ in 0..wagonload {
    if @rails_to_send(line) > 0 { @stock.load(id) }
  }

  wants_more = @rails_to_send(line) > 0 and @stock.heap > 0 and @stock.loads[id] < trainload
  @trains[id].begin(
    if wants_more { :loading } else if @stock.loads[id] > 0 { :outbound } else { :resting }
  )
}

fn Railway.unload_wagon(edit self, id: TrainId) {
  proved require @trains[id].stage == :unloading
  claim @has_only_attended(old self, id)

  for _ in 0..wagonload { @stock.unload(id) }
  if @trains[id].grain > 0 {
    @trains[id].grain -= 1
    @grain_shipped += 1
  }

  @trains[id].begin(if @is_empty(id) { :resting } else { :unloading })
}

fn Railway.is_empty(self, id: TrainId) -> Bool { @stock.loads[id] == 0 and @trains[id].grain == 0 }

fn Railway.work(edit self, id: TrainId, errand: Errand) {
  proved require @trains[id].stage == :working and @trains[id].errand == errand
  claim @has_only_attended(old self, id)

  // A grain train whose town is cut off takes nothing more, and doesn't wait to see if it might.
  claim if errand is :harvest(town) and (old @towns).get(town) is some(it) and it.stop is none {
    @trains[id].stage == :finishing and @trains[id].grain == old @trains[id].grain
  }

  is_done = match errand {
    :supply(_) => @stock.loads[id] == 0
    :salvage(_) => @stock.loads[id] == trainload
    :harvest(town) => @trains[id].grain == wagons_per_train or not @has_place_in_town(id, town)
  }

  if is_done or @stop_for(errand) is none or @trains[id].ticks > patience_ticks {
    @trains[id].begin(:finishing)
    return
  }

  has_moved_a_load = match errand {
    :supply(line) => @is_at_machine(id, line) and @stock.deliver(id, line)
    :salvage(line) => @is_at_machine(id, line) and @stock.collect(id, line)
    :harvest(town) => @is_in_town(id, town) and @load_grain(id, town)
  }

  if has_moved_a_load { @trains[id].ticks = 0 }
}

fn Railway.has_place_in_town(self, id: TrainId, town: Int) -> Bool {
  distance(@plan.pose_on(@dispatcher.runs[id].far_end(), 1).at, townsites[town].at) <= towns.reach
}

// A train may be `working` in a siding that's far short of its town, as Stage says.
fn Railway.is_in_town(self, id: TrainId, town: Int) -> Bool {
  distance(@pose_along(id, F32(train_lengths)).at, townsites[town].at) <= towns.reach
}

fn Railway.load_grain(edit self, id: TrainId, town: Int) -> Bool {
  if @towns[town].grain == 0 { return false }
  @towns[town].grain -= 1
  @towns[town].grain_sent += 1
  @towns[town].sent_lately += 1
  @trains[id].grain += 1
  true
}
