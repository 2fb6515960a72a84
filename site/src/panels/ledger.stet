// Where the rails are, and what they've achieved.
import ../rules/land { townsites }
import ../rules/stock { Tally, starting_rails }

pub view Ledger(tally: Tally, spare_rails: Int, towns_reached: Int, grain_shipped: Int) {
  <section class="panel ledger" aria-label="Rails">
    <header>
      <h1>"End of Track"</h1>
      <span class="total">"{tally.in_heap + tally.on_wagons + tally.in_ground} rails"</span>
    </header>
    <div class="shares" aria-hidden="true">
      <span class="heap" style.width="{percent(tally.in_heap)}%"></span>
      <span class="wagons" style.width="{percent(tally.on_wagons)}%"></span>
      <span class="ground" style.width="{percent(tally.in_ground)}%"></span>
    </div>
    <ul class="counts">
      <li class="heap"><b>{tally.in_heap}</b>" in the heap"</li>
      <li class="wagons"><b>{tally.on_wagons}</b>" on wagons"</li>
      <li class="ground"><b>{tally.in_ground}</b>" in the ground"</li>
    </ul>
    if spare_rails < 0 {
      <p class="spare danger">"The plan is {-spare_rails} short. Lift a branch."</p>
    } else {
      <p class="spare">"{spare_rails} to spare once the plan is built"</p>
    }
    <p class="score">
      "{towns_reached} of {townsites.size} towns reached · {grain_shipped.with_noun("load", "loads")} of grain"
    </p>
  </section>
}

fn percent(rails: Int) -> F64 { F64(rails) * 100 / F64(starting_rails) }
