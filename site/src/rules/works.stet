// The machines that lay and lift the lines. Each works from the rails on its own deck, so it stops
// whenever the trains fall behind.
import ./dispatcher { Dispatcher, Spot }
import ./land
import ./network { are_trains_on_track, is_joined_to_port }
import ./plan { Line, Plan, siding_lengths, taper_lengths }
import ./pose { Span }
import ./stock { Stock, keeps_other_lines, rails_on, trainload }

// The work that it takes to lay or lift one length.
pub const work_per_length = 1000

pub const most_scars = 4000

// `progress` counts up toward the next length that's laid, or down toward the next that's lifted.
// `idle_ticks` is how long it's been since there was anything to do.
pub data Machine { progress: Int = 0, is_working: Bool = false, idle_ticks: Int = 0 }

// `scars` has where lengths of track used to lie, oldest first.
pub type Works {
  pub readonly machines: Map<Int, Machine> = Map(),
  pub readonly scars: List<Span> = [],
}

pub data SavedWorks { machines: Map<Int, Machine>, scars: List<u8> }

pub Works is StandIn {
  fn stand_in(self) -> SavedWorks { SavedWorks { machines: @machines, scars: pose.pack(@scars) } }

  fn from_stand_in(take saved: SavedWorks) -> Works? {
    Works { machines: saved.machines, scars: try pose.unpack(saved.scars) }
  }
}

pub fn Works.new() -> Works { Works {} }

pub fn Works.machine(self, line: Int) -> Machine { @machines.get(line) else Machine {} }

// How many rails a line still needs to be brought. If it's negative, there are some to take away.
pub fn shortfall(plan: Plan, stock: Stock, line: Int) -> Int {
  lengths_needed(plan, stock, plan.line(line)) - stock.laid(line) - stock.deck(line)
}

// How much of a line should be in the ground for now. That's more than its goal if trains still
// need it to fetch the rails from farther out.
pub fn lengths_needed(plan: Plan, stock: Stock, line: Line) -> Int {
  claim line.is_siding or result >= stock.laid(line.id) or every id, other in plan.lines {
    if stock.laid(id) + stock.deck(id) > 0 and other.fork is some(fork) and fork.line == line.id {
      result >= fork.index + (if other.is_siding { siding_lengths } else { 0 })
    }
  }

  laid = stock.laid(line.id)
  if line.goal >= laid { return line.goal }
  if line.is_siding and line.anchor() is some(end) {
    is_useful = laid == siding_lengths
      and plan.line(end.line).goal < end.index
      and stock.laid(end.line) > end.index + trainload
    return if is_useful { laid } else { line.goal }
  }

  in_use = plan.offshoots(line.id).filter(it => stock.laid(it.id) + stock.deck(it.id) > 0)
  max(line.goal, in_use.map(offshoot => offshoot.end()).max() else 0)
}

// Whether the track is laid all the way from the port to where this line starts.
pub fn is_reachable(stock: Stock, line: Line) -> Bool {
  anchor = line.anchor() else return true
  stock.laid(anchor.line) >= anchor.index
}

// A machine only moves rails between its own deck and the ground.
pub spec fn keeps_rails_on_their_lines(before: Stock, after: Stock) -> Bool {
  after.heap == before.heap
    and after.loads == before.loads
    and every line: Int { rails_on(after, line) == rails_on(before, line) }
}

// A length that's partly lifted still counts as laid, but there's a gap where it was.
spec fn Works.leaves_held_track_whole(
  self,
  stock: Stock,
  dispatcher: Dispatcher,
  line: Int,
) -> Bool {
  @machine(line).progress >= 0 or every run in dispatcher.runs {
    every length in run.held {
      length.spot.line != line or length.spot.index != stock.laid(line) - 1
    }
  }
}

pub fn Works.step(edit self, edit plan: Plan, edit stock: Stock, dispatcher: Dispatcher) {
  proved require is_joined_to_port(plan, stock) and are_trains_on_track(plan, stock, dispatcher)
  claim keeps_rails_on_their_lines(old stock, stock)
  claim is_joined_to_port(plan, stock) and are_trains_on_track(plan, stock, dispatcher)
  claim every id: Int { @leaves_held_track_whole(stock, dispatcher, id) }

  for id, _ in plan.lines {
    invariant is_joined_to_port(plan, stock) and are_trains_on_track(plan, stock, dispatcher)
    invariant keeps_rails_on_their_lines(old stock, stock)
    invariant every done, _ in plan.lines {
      _rest.has(done) or @leaves_held_track_whole(stock, dispatcher, done)
    }

    @run_machine(plan, edit stock, dispatcher, id)
  }

  if @scars.size > most_scars { @scars.remove_range(0, @scars.size - most_scars) }
  for id in plan.lines.keys() {
    invariant is_joined_to_port(plan, stock) and are_trains_on_track(plan, stock, dispatcher)

    spec untrimmed = plan
    plan.trim(id, stock.share(id))
    proof network.trains_survive_replanning(untrimmed, plan, stock, dispatcher)
  }

  @machines.retain((id, _) => plan.lines.has(id))
}

fn Works.run_machine(edit self, plan: Plan, edit stock: Stock, dispatcher: Dispatcher, id: Int) {
  proved require is_joined_to_port(plan, stock) and are_trains_on_track(plan, stock, dispatcher)
  claim keeps_rails_on_their_lines(old stock, stock)
  claim @leaves_held_track_whole(stock, dispatcher, id)
  claim every other: Int { other == id or @machine(other) == (old self).machine(other) }
  claim keeps_other_lines(old stock, stock, id)
  claim is_joined_to_port(plan, stock)
  claim are_trains_on_track(plan, stock, dispatcher) by {
    network.trains_survive_work(plan, old stock, stock, dispatcher)
  }

  line = plan.line(id)
  (needed, laid) = (lengths_needed(plan, stock, line), stock.laid(id))
  edit machine = @machines.get_or_insert(id, Machine {})
  machine.idle_ticks = if needed == laid and stock.deck(id) == 0 {
    machine.idle_ticks + 1
  } else {
    0
  }

  machine.is_working = if needed > laid {
    stock.deck(id) > 0
  } else {
    needed < laid and can_lift(stock, dispatcher, line)
  }

  // A rail that's in hand is put back if the orders change, or a train is cleared over it.
  if not machine.is_working or machine.progress * (needed - laid) <= 0 { machine.progress = 0 }
  if not machine.is_working { return }
  machine.progress += if needed > laid { pace(line, laid) } else { -2 * pace(line, laid - 1) }
  if machine.progress >= work_per_length and stock.lay(id) { machine.progress = 0 }
  if machine.progress <= -work_per_length and stock.lift(id) {
    machine.progress = 0
    @scars.push(Span { from: line.poses[laid - 1], to: line.poses[laid] })
  }
}

// The work that's done on a length in one tick.
fn pace(line: Line, index: Int) -> Int {
  if line.is_siding {
    30
  } else if land.needs_trestle(line.poses[index].offset(0.5, 0)) {
    6
  } else {
    15
  }
}

// Track is never lifted from under a train, or from in front of one that's been cleared over it.
fn can_lift(stock: Stock, dispatcher: Dispatcher, line: Line) -> Bool {
  claim if result { network.can_spare_last_length(stock, dispatcher, line) }

  laid = stock.laid(line.id)
  if stock.deck(line.id) == trainload { return false }
  if line.is_siding and laid == siding_lengths { return can_close(dispatcher, line) }
  not dispatcher.is_held(Spot { line: line.id, index: laid - 1 })
}

// Closing a siding would strand a train that's counting on passing another there. So it waits
// until it's empty, and a work train has the place beside it.
fn can_close(dispatcher: Dispatcher, siding: Line) -> Bool {
  end = siding.anchor() else return false
  beside = Spot { line: end.line, index: end.index - taper_lengths - 1 }
  dispatcher.runs.any(
    run => run.place.kind == :works and run.is_outbound and run.far_end() == beside
  ) and dispatcher.runs.all(run => run.held.all(length => length.spot.line != siding.id))
}
