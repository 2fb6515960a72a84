// A railway as it's saved. What's read back has to show that it keeps Railway's claims.
part of railway

pub data Parts {
  plan: Plan,
  stock: Stock,
  dispatcher: Dispatcher,
  works: Works,
  trains: List<Train>,
  towns: List<Town>,
  grain_shipped: Int,
  ticks: Int,
}

pub Railway is StandIn {
  fn stand_in(self) -> Parts { @parts() }
  fn from_stand_in(take parts: Parts) -> Railway? { Railway.of_parts(parts) }
}

pub fn Railway.parts(self) -> Parts {
  Parts {
    plan: @plan,
    stock: @stock,
    dispatcher: @dispatcher,
    works: @works,
    trains: @trains,
    towns: @towns,
    grain_shipped: @grain_shipped,
    ticks: @ticks,
  }
}

pub fn Railway.of_parts(take parts: Parts) -> Railway? {
  if parts.trains.size != train_count { return none }
  if not network.holds_together(parts.plan, parts.stock, parts.dispatcher) { return none }
  for id in 0..train_count {
    train = parts.trains[id]
    if not is_suited(train.stage, parts.dispatcher.runs[id], id) { return none }
    if train.is_called_home and train.has_errand_to_do() { return none }
  }

  Parts { plan, stock, dispatcher, works, trains, towns, grain_shipped, ticks } = take parts
  Railway { plan, stock, dispatcher, works, trains, towns, grain_shipped, ticks }
}

fn is_suited(stage: Stage, run: Run, id: TrainId) -> Bool {
  claim result == suits(stage, run, id)

  if run.is_outbound == (stage == :homeward) { return false }
  match stage {
    :resting | :loading | :unloading => run.held.size == train_lengths
      and run.place.kind == :yard
      and network.lies_from(run.place, id, 0, true)
    :working => run.place.kind != :yard
    else => true
  }
}

// Taking a railway apart and putting it together again loses nothing.
pub proof fn parts_make_the_same_railway(railway: Railway) {
  claim Railway.of_parts(railway.parts()) is some(same) and identical(same, railway)
}
