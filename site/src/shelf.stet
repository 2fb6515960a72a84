// The railways that the browser keeps. Each has keys of its own, so that tabs with different
// railways never write over each other. It's the kind of storage that needs no waiting, since a
// page that's being left can't wait.
//
// The claims on its callers are in app.stet, since they cover the whole page. They say that nothing
// else writes to storage, and that only `Session.save` may `store`, and only `Session.delete` may
// `remove`.
import json { Json }
import ./saves { Name, Save }

pub const most_railways = 8

pub const prefix = "railways/"
const save_prefix = "railways/save/"
const label_prefix = "railways/label/"
const order_key = "railways/order"

// `opened_by` stands for the session that opened the railway last. A label is kept apart from its
// save, so another tab can write it without touching that, and a damaged save still has a name.
pub data Label { name: Name, opened_by: Text? }
pub Label is Json { is_saved = true }

// Last played first. The order is only a hint, so losing it loses no railway.
pub fn ids() -> List<Text> {
  stored_order = Storage.get(:local, order_key) else ""
  order = stored_order.words().list()
  var found = List<Text>()
  for key in Storage.keys(:local) {
    if key.strip_prefix(save_prefix) is some(id) { found.push(id) }
  }

  found.sorted_by(id => order.find_where(it => it == id) else order.size)
}

pub fn has_room() -> Bool { ids().size < most_railways }

pub fn put_first(id: Str) {
  order = ids()
  if order.first() == id { return }
  _ = Storage.set(:local, order_key, "{id} {order.filter(it => it != id).join(" ")}")
}

pub fn text(id: Str) -> Text? { Storage.get(:local, "{save_prefix}{id}") }

pub fn label(id: Str) -> Label? {
  json.try_decode<Label>(try Storage.get(:local, "{label_prefix}{id}"))
}

// Reads a railway's text, and gives it the name that it has now.
pub fn read(id: Str, kept: Str) -> Save? {
  claim if result is some(save) { save.game.is_sound() }

  var save = try saves.read(kept)
  if label(id) is some(it) { save.name = it.name }
  save
}

// These return false if the browser refuses.
pub fn store(id: Str, save_text: Str) -> Bool {
  Storage.set(:local, "{save_prefix}{id}", save_text)
}

pub fn store_label(id: Str, it: Label) -> Bool {
  Storage.set(:local, "{label_prefix}{id}", json.encode(it))
}

pub fn rename(id: Str, name: Name) -> Bool {
  text(id) is not none and store_label(id, Label { name, opened_by: label(id)?.opened_by })
}

pub fn remove(id: Str) -> Bool {
  if not Storage.set(:local, "{save_prefix}{id}", none) { return false }
  _ = Storage.set(:local, "{label_prefix}{id}", none)
  true
}

// "Railway N", with the lowest number that's free.
pub fn free_name() -> Name {
  taken = ids().filter_map(name_of)
  var number = 1
  while taken.any(name => name == "Railway {number}") { number += 1 }
  Name.of("Railway {number}") else panic("a number is never that long")
}

// It's none if both the label and the save are damaged.
fn name_of(id: Str) -> Name? { label(id)?.name else (try saves.read(try text(id))).name }
