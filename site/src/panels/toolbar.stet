// The controls along the bottom of the window.
import icons { Icon }
import ../commands { Command }
import ../game { Game }
import ../tools

// The children are notices, which go just above it.
pub view Toolbar(edit game: Game, on.railways, on.help, children: view()) {
  <footer class="toolbar">
    children()
    <p class="hint">{hint(@game)}</p>
    <div class="panel row">
      <div class="segmented" role="group" aria-label="Tool">
        <Choice game={edit @game} command={:sketch}><Icon name={icons.pencil}/>"Sketch"</Choice>
        <Choice game={edit @game} command={:siding}><Icon name={icons.split}/>"Siding"</Choice>
        <Choice game={edit @game} command={:lift}><Icon name={icons.pickaxe}/>"Lift"</Choice>
      </div>
      <div class="segmented" role="group" aria-label="View">
        <Choice game={edit @game} command={:show_all}><Icon name={icons.map}/></Choice>
        <Choice game={edit @game} command={:watch_end}><Icon name={icons.binoculars}/></Choice>
      </div>
      <div class="segmented" role="group" aria-label="Speed">
        <Choice game={edit @game} command={:pause}><Icon name={icons.pause}/></Choice>
        <Choice game={edit @game} command={:normal}>"1×"</Choice>
        <Choice game={edit @game} command={:fast}>"3×"</Choice>
        <Choice game={edit @game} command={:fastest}>"8×"</Choice>
      </div>
      <label data-tip="The chief engineer gives the orders, until you give one">
        <input type="checkbox" role="switch" checked={edit @game.has_engineer}/>
        "Engineer"
      </label>
      <button class="ghost" on.click={on.railways()}>"Railways"</button>
      <button class="ghost icon" aria-label="Help" data-tip="Help" on.click={on.help()}>
        <Icon name={icons.circle_question_mark}/>
      </button>
    </div>
  </footer>
}

view Choice(edit game: Game, command: Command, children: view()) {
  <button
    aria-label={command.label}
    aria-pressed={command.is_on(@game)}
    data-tip={command.label}
    data-tip-keys={command.key.upper_ascii()}
    on.click={command.run(edit @game)}
  >
    children()
  </button>
}

// What the order under the pointer would cost, or else how to use the tool.
fn hint(game: Game) -> Text {
  cost = game.railway.plan.cost_of(game.proposal() else return tools.hint(game.hand.tool))
  (rails, spare) = (cost.abs().with_noun("rail", "rails"), game.railway.spare_rails() - cost)
  if cost < 0 { return "This frees {rails}." }
  if spare < 0 {
    return "This takes {rails}, which leaves the plan {-spare} short."
  }

  "This takes {rails}, which leaves {spare} to spare."
}
