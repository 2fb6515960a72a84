// The text that a railway is kept as, in the browser or in a file.
import json { Json }
import ./game { Game }

pub const longest_name = 30

// This is several times the save of a map that's full of track. A film isn't worth reading to find
// out that it's no railway.
pub const largest_file = 10_000_000

pub type Name = Text where it.char_count() <= longest_name and not it.is_blank()

pub data Save { name: Name, game: Game }
pub Save is Json { is_saved = true }

pub fn write(name: Name, game: Game) -> Text { json.encode(Save { name, game }) }

// It's none if the text is cut short, isn't a railway, or breaks one of the rules.
pub fn read(text: Str) -> Save? {
  claim if result is some(save) { save.game.is_sound() }

  save = try json.try_decode<Save>(text)
  if save.game.is_sound() { save } else { none }
}
