// The controls along the bottom of the window.
import icons { Icon }
import ../commands { Command }
import ../tools
import ../world { World }

// The children are notices, which go just above it.
pub view Toolbar(edit world: World, on.railways, on.help, children: view()) {
  <footer class="toolbar">
    children()
    <p class="hint">{hint(@world)}</p>
    <div class="panel row">
      <div class="segmented" role="group" aria-label="Tool">
        <Choice world={edit @world} command={:sketch}><Icon name={icons.pencil}/>"Sketch"</Choice>
        <Choice world={edit @world} command={:siding}><Icon name={icons.split}/>"Siding"</Choice>
        <Choice world={edit @world} command={:lift}><Icon name={icons.pickaxe}/>"Lift"</Choice>
      </div>
      <div class="segmented" role="group" aria-label="View">
        <Choice world={edit @world} command={:show_all}><Icon name={icons.map}/></Choice>
        <Choice world={edit @world} command={:watch_end}><Icon name={icons.binoculars}/></Choice>
      </div>
      <div class="segmented" role="group" aria-label="Speed">
        <Choice world={edit @world} command={:pause}><Icon name={icons.pause}/></Choice>
        <Choice world={edit @world} command={:normal}>"1×"</Choice>
        <Choice world={edit @world} command={:fast}>"3×"</Choice>
        <Choice world={edit @world} command={:fastest}>"8×"</Choice>
      </div>
      <label data-tip="The chief engineer gives the orders, until you give one">
        <input type="checkbox" role="switch" checked={edit @world.game.has_engineer}/>
        "Engineer"
      </label>
      <button class="ghost" on.click={on.railways()}>"Railways"</button>
      <button class="ghost icon" aria-label="Help" data-tip="Help" on.click={on.help()}>
        <Icon name={icons.circle_question_mark}/>
      </button>
    </div>
  </footer>
}

view Choice(edit world: World, command: Command, children: view()) {
  <button
    aria-label={command.label}
    aria-pressed={command.is_on(@world)}
    data-tip={command.label}
    data-tip-keys={command.key.upper_ascii()}
    on.click={command.run(edit @world)}
  >
    children()
  </button>
}

// What the order under the pointer would cost, or else how to use the tool.
fn hint(world: World) -> Text {
  cost = world.game.railway.plan.cost_of(world.proposal() else return tools.hint(world.hand.tool))
  (rails, spare) = (cost.abs().with_noun("rail", "rails"), world.game.railway.spare_rails() - cost)
  if cost < 0 { return "This frees {rails}." }
  if spare < 0 {
    return "This takes {rails}, which leaves the plan {-spare} short."
  }

  "This takes {rails}, which leaves {spare} to spare."
}
