// What the buttons and the keys do.
import widgets/shortcuts
import ./rules/stock { TrainId }
import ./world { World }

pub table Command | label: Str               | key: Str {
  sketch          | "Sketch a branch"        | "b"
  siding          | "Add a siding"           | "s"
  lift            | "Lift track"             | "l"
  pause           | "Pause"                  | "p"
  normal          | "Normal speed"           | "1"
  fast            | "Three times as fast"    | "2"
  fastest         | "Eight times as fast"    | "3"
  show_all        | "Show the whole railway" | "w"
  watch_end       | "Watch the end of track" | "e"
}

pub fn keys() -> List<shortcuts.Command<Command>> {
  Command.all.map(it => shortcuts.Command { id: it, label: it.label, keys: it.key })
}

pub fn Command.run(self, edit world: World) {
  match self {
    :sketch => world.hand.tool = :sketch
    :siding => world.hand.tool = :siding
    :lift => world.hand.tool = :lift
    :pause => world.game.pace = if world.game.pace == :paused { :normal } else { :paused }
    :normal => world.game.pace = :normal
    :fast => world.game.pace = :fast
    :fastest => world.game.pace = :fastest
    :show_all => world.focus = :whole_railway
    :watch_end => world.focus = :end_of_track
  }
}

// Whether what a command asks for is already so.
pub fn Command.is_on(self, world: World) -> Bool {
  match self {
    :sketch => world.hand.tool == :sketch
    :siding => world.hand.tool == :siding
    :lift => world.hand.tool == :lift
    :pause => world.game.pace == :paused
    :normal => world.game.pace == :normal
    :fast => world.game.pace == :fast
    :fastest => world.game.pace == :fastest
    :show_all => world.focus == :whole_railway
    :watch_end => world.focus == :end_of_track
  }
}

// A click on a train's name rides along with it, and a second goes back to the whole view.
pub fn ride_along(edit world: World, id: TrainId) {
  world.focus = if world.focus == :train(id) { :whole_railway } else { :train(id) }
}
