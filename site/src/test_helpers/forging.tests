// Edits a save's text by hand, as a curious player might.
import json
import random
import ../game { Game }
import ../rules/dispatcher { train_lengths }
import ../rules/plan { main_line, turnout_lengths }
import ../rules/pose { Pose }
import ../rules/yard
import ../saves

// Files that have to be refused, all but the picture made from this game's.
pub fn bad_files(game: Game) -> List<List<u8>> {
  (text, heap) = (saves.write("Mine", game), game.railway.stock.heap)
  picture: List<u8> = [0x89, 'P', 'N', 'G', 13, 10, 26, 10, 0, 0, 0, 13, 0xff, 0xd8]
  edited: List<Text> = [
    "",
    text[..text.size / 2],
    spliced(text, `"heap":`, `,`, "{heap + 1}"),
    with_trains_at(game, [10, 14]),
    with_trains_at(game, [game.railway.stock.laid(main_line) - train_lengths + 1]),
  ]
  edited.map(it => concat([it])) + [picture]
}

// Replaces what's between the first `start` and the next `end`.
pub fn spliced(text: Str, start: Str, end: Str, middle: Str) -> Text {
  (before, some(rest)) = text.cut_text(start) else panic("there's no {start}")
  (_, some(after)) = rest.cut_text(end) else panic("there's no {end}")
  "{before}{start}{middle}{end}{after}"
}

// The first few trains are moved onto the main line, each with its tail on one of these lengths,
// and the rest into the yard.
pub fn with_trains_at(game: Game, tails: [Int]) -> Text {
  var runs = List<Text>(), trains = List<Text>()
  for id, train in game.railway.trains {
    (line, tail, kind) = if tails.get(id) is some(it) {
      (main_line, it, "works")
    } else {
      (id, 0, "yard")
    }

    spots = List.filled_by(train_lengths, k => "\{\"line\":{line},\"index\":{tail + k}}")
    lengths = spots.map(spot => "\{\"spot\":{spot},\"block\":{spot}}").join(",")
    runs.push("\{\"held\":[{lengths}],\"place\":\{\"kind\":\"{kind}\",\"lengths\":[{lengths}]}}")
    trains.push("\{\"stage\":\"outbound\",\"errand\":\{\"harvest\":0},\"grain\":{train.grain}}")
  }

  moved = spliced(saves.write("Mine", game), `"dispatcher":[`, `],"works"`, runs.join(","))
  spliced(moved, `"trains":[`, `],"towns"`, trains.join(","))
}

const odd_numbers: List<Text> = [
  "0", "1", "-1", "2", "4", "5", "6", "7", "8", "9", "10", "13", "69", "999", "-999", "1000000",
  "1000000000000000", "9223372036854775807", "-9223372036854775808", "1e38", `"NaN"`, "null",
]

const word_families: List<List<Text>> = [
  ["resting", "loading", "outbound", "working", "finishing", "homeward", "unloading"],
  ["supply", "salvage", "harvest"],
  ["yard", "siding", "works"],
  ["true", "false"],
]

const word_bytes = ascii_set_where(c => c is 'a'..='z' | 'A'..='Z' | '0'..='9' | '_' | '-' | '.')

// Changes one number or word, or loses a field by misspelling its name. The field is picked first,
// or nearly every change would be to the track's many numbers.
pub fn with_a_slip(text: Str, seed: Int) -> Text {
  var dice = random.new(seed), by_field = Map<Text, List<(Int, Int)>>(), field = "", at = 0
  while at < text.size {
    end = text.bytes.skip(at, word_bytes)
    if text[end..].starts_with(`":`) { field = text[at..end] }
    if end > at { by_field.get_or_insert(field, []).push((at, end)) }
    at = end + 1
  }

  words = by_field.values()[dice.below(by_field.size)]
  (start, end) = words[dice.below(words.size)]
  word = text[start..end]
  other: Text = if word_families.first_where(it => it.has(word)) is some(family) {
    family[dice.below(family.size)]
  } else if word.to_int() is some(number) and 0 <= number < 99_999 and dice.below(2) == 0 {
    "{number + dice.below(9) - 4}"
  } else {
    odd_numbers[dice.below(odd_numbers.size)]
  }

  "{text[..start]}{other}{text[end..]}"
}

// Empty prairie with the engineer in charge, and a plan of short branches that each leave the last,
// round and round in a circle.
pub fn coil(branches: Int) -> Text {
  var lines = List<Text>(), pen = yard.throat
  for id in main_line..=main_line + branches {
    var poses: List<Pose> = [pen]
    for _ in 0..turnout_lengths {
      pen = pen.after_length(if id == main_line { 0 } else { 0.25 })
      poses.push(pen)
    }

    fork = if id == main_line { "null" } else { "\{\"line\":{id - 1},\"index\":4}" }
    numbers = json.encode(poses.map(it => (it.at.x, it.at.y, it.heading)))
    lines.push("[{id},\{\"id\":{id},\"fork\":{fork},\"poses\":{numbers},\"goal\":4}]")
  }

  var game = Game.on_empty_prairie()
  game.has_engineer = true
  plan = "\"lines\":[{lines.join(",")}],\"next_id\":{main_line + branches + 1}"
  spliced(saves.write("Coil", game), `"plan":{`, `},"stock"`, plan)
}
