// Where every rail is. One rail here stands for a length of track: two bars and their ties.
// Other modules can only move rails by these methods, so the count holds whatever they do.
import json { Json }

pub const starting_rails = 300
pub const train_count = 6
pub const wagonload = 4
pub const wagons_per_train = 3
pub const trainload = wagonload * wagons_per_train

pub type TrainId = Int where 0 <= it < train_count
pub type Load = Int where 0 <= it <= trainload

pub fn every_train() -> List<TrainId> { List.filled_by(train_count, id => id) }

// A line's rails are either in the ground, or on the deck of the wagon that lays them.
pub data Share { laid: Size = 0, deck: Load = 0 }

pub type Stock {
  pub readonly heap: Size,
  pub readonly loads: List<Load>,
  shares: Map<Int, Share> = Map(),
} where loads.size == train_count
  claim @heap
      + @loads.sum()
      + @shares.values().sum(share => share.deck)
      + @shares.values().sum(share => share.laid)
    == starting_rails

// A stock that's read from a save is refused unless it adds up.
pub Stock is Json

pub fn Stock.new() -> Stock {
  claim result.heap == starting_rails
  claim every line: Int { result.share(line) == Share {} }

  Stock { heap: starting_rails, loads: List.filled(train_count, 0) }
}

pub fn Stock.share(self, line: Int) -> Share { @shares.get(line) else Share {} }
pub fn Stock.laid(self, line: Int) -> Int { @share(line).laid }
pub fn Stock.deck(self, line: Int) -> Int { @share(line).deck }

// The lines that have any rails, laid or on their decks.
pub fn Stock.lines_with_rails(self) -> List<Int> {
  claim every line: Int { result.has(line) == (rails_on(self, line) > 0) }

  @shares.keys().filter(line => @share(line) != Share {})
}

// The three numbers that the page shows.
pub data Tally { in_heap: Int, on_wagons: Int, in_ground: Int }

pub fn Stock.tally(self) -> Tally {
  claim result.in_heap + result.on_wagons + result.in_ground == starting_rails
  claim result.in_heap >= 0 and result.on_wagons >= 0 and result.in_ground >= 0
  claim result.in_heap == @heap and result.in_ground == @shares.keys().sum(line => @laid(line))

  Tally {
    in_heap: @heap,
    on_wagons: @loads.sum() + @shares.values().sum(share => share.deck),
    in_ground: @shares.values().sum(share => share.laid),
  }
}

pub spec fn rails_on(stock: Stock, line: Int) -> Int { stock.laid(line) + stock.deck(line) }

pub spec fn keeps_other_trains(before: Stock, after: Stock, train: TrainId) -> Bool {
  every other in 0..train_count { other == train or after.loads[other] == before.loads[other] }
}

pub spec fn keeps_other_lines(before: Stock, after: Stock, line: Int) -> Bool {
  every other: Int { other == line or after.share(other) == before.share(other) }
}

// Moves a rail from the heap to a train. Like each move below, it returns false and does nothing
// if there's no rail to take, or no room for it.
pub fn Stock.load(edit self, train: TrainId) -> ignorable Bool {
  claim result == (old @heap > 0 and old @loads[train] < trainload)
  claim if result {
    @heap == old @heap - 1 and @loads[train] == old @loads[train] + 1
  }

  claim keeps_other_trains(old self, self, train)
  claim identical(@shares, old @shares)
  claim result or identical(self, old self)

  if @heap == 0 or @loads[train] == trainload { return false }
  @heap -= 1
  @loads[train] += 1
  true
}

// Moves a rail from a train back to the heap.
pub fn Stock.unload(edit self, train: TrainId) -> ignorable Bool {
  claim result == (old @loads[train] > 0)
  claim if result {
    @heap == old @heap + 1 and @loads[train] == old @loads[train] - 1
  }

  claim keeps_other_trains(old self, self, train)
  claim identical(@shares, old @shares)
  claim result or identical(self, old self)

  if @loads[train] == 0 { return false }
  @loads[train] -= 1
  @heap += 1
  true
}

// Moves a rail from a train to the deck of a line's machine.
pub fn Stock.deliver(edit self, train: TrainId, line: Int) -> ignorable Bool {
  claim result == (old @loads[train] > 0 and old @deck(line) < trainload)
  claim if result {
    @deck(line) == old @deck(line) + 1 and @loads[train] == old @loads[train] - 1
  }

  claim keeps_other_trains(old self, self, train) and keeps_other_lines(old self, self, line)
  claim @heap == old @heap and @laid(line) == old @laid(line)
  claim result or identical(self, old self)

  share = @share(line)
  if @loads[train] == 0 or share.deck == trainload { return false }
  @loads[train] -= 1
  @shares[line] = Share { ..share, deck: share.deck + 1 }
  true
}

// Moves a rail from the deck of a line's machine to a train.
pub fn Stock.collect(edit self, train: TrainId, line: Int) -> ignorable Bool {
  claim result == (old @deck(line) > 0 and old @loads[train] < trainload)
  claim if result {
    @deck(line) == old @deck(line) - 1 and @loads[train] == old @loads[train] + 1
  }

  claim keeps_other_trains(old self, self, train) and keeps_other_lines(old self, self, line)
  claim @heap == old @heap and @laid(line) == old @laid(line)
  claim result or identical(self, old self)

  share = @share(line)
  if share.deck == 0 or @loads[train] == trainload { return false }
  @shares[line] = Share { ..share, deck: share.deck - 1 }
  @loads[train] += 1
  true
}

// Moves a rail from a machine's deck into the ground.
pub fn Stock.lay(edit self, line: Int) -> ignorable Bool {
  claim result == (old @deck(line) > 0)
  claim if result {
    @laid(line) == old @laid(line) + 1 and @deck(line) == old @deck(line) - 1
  }

  claim keeps_other_lines(old self, self, line)
  claim @heap == old @heap and @loads == old @loads
  claim result or identical(self, old self)

  share = @share(line)
  if share.deck == 0 { return false }
  @shares[line] = Share { laid: share.laid + 1, deck: share.deck - 1 }
  true
}

// Moves a rail from the ground to a machine's deck.
pub fn Stock.lift(edit self, line: Int) -> ignorable Bool {
  claim result == (old @laid(line) > 0 and old @deck(line) < trainload)
  claim if result {
    @laid(line) == old @laid(line) - 1 and @deck(line) == old @deck(line) + 1
  }

  claim keeps_other_lines(old self, self, line)
  claim @heap == old @heap and @loads == old @loads
  claim result or identical(self, old self)

  share = @share(line)
  if share.laid == 0 or share.deck == trainload { return false }
  @shares[line] = Share { laid: share.laid - 1, deck: share.deck + 1 }
  true
}
