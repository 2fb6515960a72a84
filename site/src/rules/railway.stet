// The whole railway, which moves on one tick at a time. It has five parts:
// - errands.stet finds work for the trains, and does it at each end of the trip.
// - driving.stet takes them there and back.
// - haulage.stet has the rule that rails have to travel, for the claims here.
// - homecoming.stet has the rule for a train that's called home, likewise.
// - saving.stet takes a railway apart for a save, and checks one that's put together again.
import shading { Vec2 }
import ./dispatcher { Dispatcher, Leg, Place, Run, Spot, steps_per_length, train_lengths }
import ./land { townsites }
import ./network { are_trains_on_track, is_joined_to_port }
import ./plan { Joint, Line, Order, Plan, siding_lengths, taper_lengths }
import ./pose { Pose, distance }
import ./routes { Loop }
import ./stock {
  Stock, TrainId, every_train, rails_on, starting_rails, train_count, trainload, wagonload,
  wagons_per_train,
}
import ./towns { Town, granary_size }
import ./works { Works, is_reachable, lengths_needed, shortfall }

part errands, driving, haulage, homecoming, saving

pub const ticks_per_second = 60

// How often errands are handed out, and waiting trains ask the dispatcher again.
const ticks_per_round = 10

// How long a town takes to grow a wagonload of grain.
const growing_ticks = 30 * ticks_per_second

pub type Errand = supply(line: Int) | salvage(line: Int) | harvest(town: Int)

// The stages of a trip, in order. Saves have these names in them.
pub type Stage =
  // At its buffers, with no errand.
  | resting
  // At its buffers, taking on rails.
  | loading
  // Sent out, and either moving or waiting for the dispatcher.
  | outbound
  // Gone as far as its errand takes it for now. That's its work, unless the errand is off and it
  // has stopped in a siding. It moves up as its work moves on, or if the errand is put back on.
  | working
  // Doing no more work, and finishing the leg that's reserved for it so that it can turn. One that
  // was called home may have done no work at all, and have that whole leg still to run.
  | finishing
  // Facing the port, and either moving or waiting for the dispatcher.
  | homeward
  // At its buffers, giving up whatever it carries.
  | unloading

// `ticks` counts from the start of the stage, or from the last load that was moved. `waited` is
// how long the train has stood waiting for the dispatcher. A train that `is_called_home` keeps the
// name of its errand until it rests, so that no other is sent to shut it in at its work.
pub data Train {
  stage: Stage = :resting,
  errand: Errand? = none,
  grain: Int = 0,
  speed: Int = 0,
  ticks: Int = 0,
  waited: Int = 0,
  is_called_home: Bool = false,
}

fn Train.begin(edit self, stage: Stage) {
  (@stage, @ticks) = (stage, 0)
  if stage == :resting { @errand = none }
}

pub fn Train.has_errand_to_do(self) -> Bool { @stage is :loading | :outbound | :working }

// Whether it's making a journey, rather than standing or creeping along at either end of one. A
// called train that's let go as it runs on doesn't count, since nothing then says that it was
// called.
pub fn Train.is_traveling(self) -> Bool {
  @stage is :outbound | :homeward or (@stage == :finishing and @is_called_home)
}

pub type Railway {
  pub readonly plan: Plan,
  pub readonly stock: Stock,
  pub readonly dispatcher: Dispatcher,
  pub readonly works: Works,
  pub readonly trains: List<Train>,
  pub readonly towns: List<Town>,
  pub readonly grain_shipped: Int = 0,
  pub readonly ticks: Int = 0,
} where trains.size == train_count
  claim is_joined_to_port(@plan, @stock)
  claim are_trains_on_track(@plan, @stock, @dispatcher)
  claim every id in 0..train_count { suits(@trains[id].stage, @dispatcher.runs[id], id) }
  claim every train in @trains { not (train.is_called_home and train.has_errand_to_do()) }
  claim every pub method { @has_only_hauled(old @stock) }

// A train faces the port just while it's going home, and only rests, loads or unloads in the yard.
spec fn suits(stage: Stage, run: Run, id: TrainId) -> Bool {
  run.is_outbound == (stage != :homeward) and match stage {
    :resting | :loading | :unloading => run.is_at_buffers(id)
    :working => run.place.kind != :yard
    else => true
  }
}

pub fn Railway.new() -> Railway {
  Railway {
    plan: Plan(),
    stock: Stock(),
    dispatcher: Dispatcher(),
    works: Works(),
    trains: List.filled(train_count, Train {}),
    towns: List.filled(townsites.size, Town {}),
  }
}

// The order has to have been made from the plan as it stands, since a tick may trim that.
pub fn Railway.obey(edit self, order: Order) {
  claim @trains == old @trains

  @plan.obey(order)
  proof network.trains_survive_replanning(old @plan, @plan, @stock, @dispatcher)
}

// A train that's called home gives up its errand, and takes no other until it's let go.
pub fn Railway.set_called_home(edit self, id: TrainId, is_called: Bool) {
  claim @trains[id].is_called_home == is_called
  claim is_called or @trains[id] == Train { ..old @trains[id], is_called_home: false }

  // One that's at its buffers stays there, and nothing that it carries is lost.
  claim if is_called
      and old @trains[id].stage != :finishing
      and @dispatcher.runs[id].is_at_buffers(id) {
    @trains[id].stage is :unloading | :resting
  }

  claim @trains[id].grain == old @trains[id].grain
  claim every other in 0..train_count { other == id or @trains[other] == (old @trains)[other] }
  claim identical(self, Railway { ..old self, trains: @trains })

  if is_called and @trains[id].has_errand_to_do() { @give_up_errand(id) }
  @trains[id].is_called_home = is_called
}

// The rails that will be left once all the work is done. It's negative if there aren't enough.
pub fn Railway.spare_rails(self) -> Int { starting_rails - @plan.rails_wanted() }

pub fn Railway.towns_reached(self) -> Int { @towns.count(town => town.has_been_reached()) }

pub fn Railway.tick(edit self) {
  claim never uses Dispatcher.clear except [Railway.clear_trains]
  claim every id in 0..train_count { @has_heeded_call(old self, id) }

  @works.step(edit @plan, edit @stock, @dispatcher)
  if @ticks % ticks_per_round == 0 {
    @tend_towns()
    @hand_out_errand()
    @clear_trains()
  }

  for id in 0..train_count {
    invariant @has_only_hauled(old @stock)
    invariant every later in id..train_count { @stock.loads[later] == (old @stock).loads[later] }

    // A returning train's tick is all in its own turn of this loop.
    invariant every other in 0..train_count { @has_heeded_call(old self, other) }
    invariant every later in id..train_count { @has_left_returner_alone(old self, later) }

    spec undriven = self
    @drive(id)
    @attend(id)
    proof hauling_adds_up(old @stock, undriven, self, id)
  }

  @ticks += 1
}

fn Railway.tend_towns(edit self) {
  for id, edit town in @towns {
    town.stop = towns.find_stop(id, @plan, @stock)
    if town.stop is not none { town.last_served = @ticks } else { town.sent_lately = 0 }
    if @ticks % growing_ticks == 0 { town.grain = min(town.grain + 1, granary_size) }
  }
}
