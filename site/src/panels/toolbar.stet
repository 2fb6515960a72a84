// The controls along the bottom of the window.
import icons { Icon }
import ../game { Game }
import ../tools { Tool }

table icon_of(tool: Tool) -> icons.Drawing {
  :sketch => icons.pencil
  :siding => icons.split
  :lift   => icons.pickaxe
}

pub view Toolbar(edit game: Game) {
  <footer class="toolbar">
    <p class="hint">{@game.tool.hint}</p>
    <div class="panel row">
      <div class="segmented" role="group" aria-label="Tool">
        for tool in Tool.all {
          <button aria-pressed={@game.tool == tool} on.click={@game.tool = tool}>
            <Icon name={icon_of(tool)}/>{tool.label}
          </button>
        }
      </div>
    </div>
  </footer>
}
