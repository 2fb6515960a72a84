// The rule that a train that's called home does no more work, and stays in the yard once it's
// there. None of this is run. It's what the claims on Railway mean.
part of railway

// Compares a train with how it was a moment before. One that's let go on its way home is held to
// the same rule until it rests.
spec fn Railway.has_heeded_call(self, before: Railway, id: TrainId) -> Bool {
  was = before.trains[id]
  @trains[id].is_called_home == was.is_called_home
    and if is_returning(was) { @has_only_made_for_home(before, id) }
}

spec fn is_returning(train: Train) -> Bool {
  train.is_called_home or train.stage is :finishing | :homeward | :unloading
}

spec fn Railway.has_only_made_for_home(self, before: Railway, id: TrainId) -> Bool {
  (train, was) = (@trains[id], before.trains[id])
  (rails, had) = (@stock.loads[id], before.stock.loads[id])
  (run, stood) = (@dispatcher.runs[id], before.dispatcher.runs[id])
  train.stage is :finishing | :homeward | :unloading | :resting
    and (train.errand is none or train.errand == was.errand)
    and rails <= had
    and train.grain <= was.grain
    and (run.is_at_buffers(id) or (rails == had and train.grain == was.grain))
    and (train.stage != :resting or was.stage == :resting or (rails == 0 and train.grain == 0))
    and (was.stage is not :unloading | :resting
      or (train.stage is :unloading | :resting and run == stood))
}

// Handing out errands and clearing trains does nothing to one that's returning, but clear it home.
spec fn Railway.has_left_returner_alone(self, before: Railway, id: TrainId) -> Bool {
  was = before.trains[id]
  @trains[id].is_called_home == was.is_called_home
    and if is_returning(was) {
      @trains[id] == was
        and (was.stage == :homeward or @dispatcher.runs[id] == before.dispatcher.runs[id])
    }
}
