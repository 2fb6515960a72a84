// The rule that rails have to travel: they only pass between the heap and a train that's standing
// in the yard, or between a line and a train that has come to its machine. None of this is run.
// It's what the claims on Railway mean.
part of railway

// Compares a railway with the stock that it had a moment before.
spec fn Railway.has_only_hauled(self, before: Stock) -> Bool {
  @stock.heap == before.heap + @unloaded_at(:heap, before)
    and (every line: Int {
      rails_on(@stock, line) == rails_on(before, line) + @unloaded_at(:machine(line), before)
    })
    and every id in 0..train_count {
      @stock.loads[id] == before.loads[id] or @berth(id) is not none
    }
}

// Somewhere that a train can take on rails or give them up.
type Berth = heap | machine(line: Int)

// The rails that were given up there, less those that were taken on.
spec fn Railway.unloaded_at(self, berth: Berth, before: Stock) -> Int {
  range_list(0, train_count)
    .sum(id => if @berth(id) == berth { before.loads[id] - @stock.loads[id] } else { 0 })
}

spec fn Railway.berth(self, id: TrainId) -> Berth? {
  run = @dispatcher.runs[id]
  if run.is_at_buffers(id) { return :heap }
  some(:supply(line) | :salvage(line)) = @trains[id].errand else return none
  if @is_by_machine(run, line) { :machine(line) } else { none }
}

// The train has at most two lengths left to go, to a place that's at most two short of the machine.
spec fn Railway.is_by_machine(self, run: Run, line: Int) -> Bool {
  run.steps_left() <= 2 * steps_per_length
    and @lengths_to_machine(run.place, line) is some(gap)
    and gap <= 2
}

// From the front of a place to a line's end of track. A siding's machine is served from the place
// beside the loop instead.
spec fn Railway.lengths_to_machine(self, place: Place, line: Int) -> Int? {
  front = place.lengths[train_lengths - 1].spot
  if network.siding_fork(@plan, line) is some(fork) {
    network.lengths_short(@plan, front, fork.line, fork.index + siding_lengths - taper_lengths)
  } else {
    network.lengths_short(@plan, front, line, @stock.laid(line))
  }
}

// ## One train's part in a tick

// The only rails that have moved went between this train and its berth.
spec fn Railway.has_only_attended(self, before: Railway, id: TrainId) -> Bool {
  given = before.stock.loads[id] - @stock.loads[id]
  berth = @berth(id)
  @leaves_others_alone(before, id)
    and (given == 0 or berth is not none)
    and @stock.heap == before.stock.heap + (if berth == :heap { given } else { 0 })
    and every line: Int {
      rails_on(@stock, line)
        == rails_on(before.stock, line) + (if berth == :machine(line) { given } else { 0 })
    }
}

spec fn Railway.leaves_others_alone(self, before: Railway, id: TrainId) -> Bool {
  identical(@plan, before.plan)
    and (every line: Int { @stock.laid(line) == before.stock.laid(line) })
    and every other in 0..train_count {
      other == id
        or (@stock.loads[other] == before.stock.loads[other]
          and @dispatcher.runs[other] == before.dispatcher.runs[other]
          and @trains[other] == before.trains[other])
    }
}

proof fn hauling_adds_up(start: Stock, before: Railway, after: Railway, id: TrainId) {
  require before.has_only_hauled(start) and before.stock.loads[id] == start.loads[id]
  require after.has_only_attended(before, id)
  claim after.has_only_hauled(start)

  given = before.stock.loads[id] - after.stock.loads[id]
  prove every other in 0..train_count { other == id or after.berth(other) == before.berth(other) }
  prove every berth: Berth {
    after.unloaded_at(berth, start)
      == before.unloaded_at(berth, start) + (if after.berth(id) == berth { given } else { 0 })
  }
}
