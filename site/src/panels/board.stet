// The dispatcher's board, which says what each train is doing, and has a switch to call it home.
import ../liveries { liveries }
import ../rules/land { townsites }
import ../rules/railway { Railway, ticks_per_second }
import ../rules/stock { TrainId, train_count }

pub data Report { key id: TrainId, doing: Text, is_waiting: Bool, is_called_home: Bool }

pub fn reports(railway: Railway) -> List<Report> {
  List.filled_by(train_count, id => {
    waited = railway.trains[id].waited / ticks_per_second
    doing: Text = if waited > 0 { "Waiting {waited} s" } else { activity(railway, id) }
    Report { id, doing, is_waiting: waited > 0, is_called_home: railway.trains[id].is_called_home }
  })
}

fn activity(railway: Railway, id: TrainId) -> Text {
  (train, load) = (railway.trains[id], railway.stock.loads[id])
  rails = load.with_noun("rail", "rails")
  match (train.stage, train.errand) {
    (:resting, _) if train.is_called_home => "Kept in the yard"
    (:resting, _) | (_, none) => "In the yard"
    (:loading, _) => "Loading rails"
    (:unloading, _) => "Unloading"
    (:outbound, some(:supply(_))) => "Out with {rails}"
    (:outbound, some(:salvage(_))) => "Out for old rails"
    (:outbound, some(:harvest(town))) => "Out to {townsites[town].name}"
    (:working, some(:supply(_))) => "At the end of track"
    (:working, some(:salvage(_))) => "Taking up rails"
    (:working, some(:harvest(_))) => "Loading grain"
    _ if train.is_called_home => "Called home"
    _ if load > 0 => "Home with {rails}"
    _ if train.grain > 0 => "Home with grain"
    else => "Going home empty"
  }
}

pub view Board(
  reports: [Report],
  followed: TrainId?,
  on.follow: TrainId,
  on.call_home: (TrainId, Bool),
) {
  <section class="panel board" aria-label="Trains">
    <header aria-hidden="true">"Call home"</header>
    for report in reports {
      livery = liveries[report.id]
      <button
        class="plain"
        aria-pressed={followed == report.id}
        data-tip="Ride along"
        data-tip-side="left"
        on.click={on.follow(report.id)}
      >
        <i style.background-color="rgb({livery.color >> 16} {(livery.color >> 8) & 255} {livery.color & 255})"></i>
        <b>{livery.name}</b>
        <span class.waiting={report.is_waiting}>{report.doing}</span>
      </button>
      <label>
        <input
          type="checkbox"
          role="switch"
          aria-label="Call home {livery.name}"
          checked={report.is_called_home}
          on.change={on.call_home((report.id, checked))}
        />
      </label>
    }
  </section>
}
