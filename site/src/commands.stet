// What the buttons and the keys do.
import widgets/shortcuts
import ./game { Game }

pub table Command | label: Str               | key: Str {
  sketch          | "Sketch a branch"        | "b"
  siding          | "Add a siding"           | "s"
  lift            | "Lift track"             | "l"
  pause           | "Pause"                  | "p"
  normal          | "Normal speed"           | "1"
  fast            | "Three times as fast"    | "2"
  fastest         | "Eight times as fast"    | "3"
  show_all        | "Show the whole railway" | "w"
  watch_end       | "Watch the end of track" | "e"
}

pub fn keys() -> List<shortcuts.Command<Command>> {
  Command.all.map(it => shortcuts.Command { id: it, label: it.label, keys: it.key })
}

pub fn Command.run(self, edit game: Game) {
  match self {
    :sketch => game.hand.tool = :sketch
    :siding => game.hand.tool = :siding
    :lift => game.hand.tool = :lift
    :pause => game.pace = if game.pace == :paused { :normal } else { :paused }
    :normal => game.pace = :normal
    :fast => game.pace = :fast
    :fastest => game.pace = :fastest
    :show_all => game.focus = :whole_railway
    :watch_end => game.focus = :end_of_track
  }
}

// Whether what a command asks for is already so.
pub fn Command.is_on(self, game: Game) -> Bool {
  match self {
    :sketch => game.hand.tool == :sketch
    :siding => game.hand.tool == :siding
    :lift => game.hand.tool == :lift
    :pause => game.pace == :paused
    :normal => game.pace == :normal
    :fast => game.pace == :fast
    :fastest => game.pace == :fastest
    :show_all => game.focus == :whole_railway
    :watch_end => game.focus == :end_of_track
  }
}
