// The railway that this tab has in play, from when it's opened until it's left for another.
//
// The claims on its callers are in app.stet, since they cover the whole page. They say who may open
// or start a session, and that the player is asked before a railway is deleted or unsaved play is
// left.
import uuid
import ./game { Game }
import ./saves { Name, Save }
import ./shelf { Label }
import ./world { World }

// How a session stands with what the browser keeps. Once it has stopped, it saves nothing more.
// Unsaved play is play that a save has failed to keep, or whose save is damaged. The few seconds of
// watching since a save that worked don't count.
pub table Standing | has_stopped: Bool | has_unsaved_play: Bool {
  saved            | false             | false
  refused          | false             | true
  no_room          | false             | true
  taken            | true              | false
  taken_unsaved    | true              | true
  deleted          | true              | false
  damaged          | true              | true
}

pub fn Standing.is_taken(self) -> Bool { self is :taken | :taken_unsaved }

// `id` is the railway's, and `token` is the session's own. `kept` is the save as this session last
// read or wrote it. `opened_by` is the label's in the same way, so it's the token unless the
// browser has refused that.
pub type Session {
  pub world: World,
  pub readonly id: Text,
  pub readonly token: Text,
  pub readonly name: Name,
  pub readonly standing: Standing = :saved,
  kept: Text? = none,
  opened_by: Text? = none,
}
  // Unsaved play stays so until it's stored, deleted, or left for another railway.
  claim every pub method except [take_back, switch_to, add] {
    not (old @standing).has_unsaved_play
      or @standing.has_unsaved_play
      or @standing == :deleted
      or shelf.store returned true
  }

fn new_id() -> Text { "{uuid.v4(Random.bytes(16))}" }

// Opens the readable railway that was last played, or else starts one.
pub fn Session.new() -> Session {
  for id in shelf.ids() {
    if Session.open(id) is some(session) { return session }
  }

  Session.start(shelf.free_name(), Game())
}

// Takes a kept railway from any tab that has it. It's none if that's damaged or gone.
fn Session.open(id: Str) -> Session? {
  claim if result is some(session) { session.world.game.is_sound() }

  kept = try shelf.text(id)
  save = try shelf.read(id, kept)
  opened_by = shelf.label(id)?.opened_by
  var session = Session {
    world: World(save.game),
    id,
    token: new_id(),
    name: save.name,
    kept,
    opened_by,
  }

  session.sign()
  session
}

fn Session.start(name: Name, take game: Game) -> Session {
  var session = Session { world: World(game), id: new_id(), token: new_id(), name }
  session.save()
  session
}

// Goes on from the latest save, which another tab may have made.
pub fn Session.take_back(edit self) {
  if Session.open(@id) is some(session) {
    self = session
  } else {
    @standing = if shelf.text(@id) is none { :deleted } else { :damaged }
  }
}

// Marks the railway as this session's, and as the last played.
fn Session.sign(edit self) {
  is_signed = shelf.label(@id)?.opened_by == @token
  if is_signed or shelf.store_label(@id, Label { name: @name, opened_by: @token }) {
    @opened_by = @token
  }

  shelf.put_first(@id)
}

// The railway as it is now, whether or not that's been saved.
pub fn Session.text(self) -> Text { saves.write(@name, @world.game) }

pub fn Session.save(edit self) {
  // It only ever replaces its own railway's save, and only if that's just as it last saw it. So it
  // never writes over another tab's play or a damaged save, or brings back a deleted one.
  claim before shelf.store(id, _) {
    id == old @id and last shelf.text(id) returned found and found == old @kept
  }

  // Nor does it write once another tab has opened the railway.
  claim before shelf.store(id, _) {
    not (old @standing).has_stopped
      and last shelf.label(id) returned label
      and (label?.opened_by is none or label?.opened_by == old @opened_by)
  }

  // It only adds a railway if there's room.
  claim before shelf.store(_, _) { old @kept is not none or last shelf.has_room returned true }

  // It says that the railway is saved just when the browser has stored it.
  claim (@standing == :saved) == shelf.store returned true

  // Whatever keeps it from storing new play, that play is unsaved, unless it's been deleted.
  claim if not (old @standing).has_stopped and @text() != @kept {
    @standing.has_unsaved_play or @standing == :deleted
  }

  @look_for_changes(is_saving: true)
  if @standing.has_stopped { return }

  if @kept is none and not shelf.has_room() {
    @standing = :no_room
    return
  }

  text = @text()
  if not shelf.store(@id, text) {
    @standing = :refused
    return
  }

  (@kept, @standing) = (text, :saved)
  @sign()
}

// Finds out what's been done to the railway from outside this session.
pub fn Session.look_for_changes(edit self, is_saving: Bool = false) {
  (found, label) = (shelf.text(@id), shelf.label(@id))
  if label is some(it) { @name = it.name }
  if found is none and @kept is not none {
    @standing = :deleted
  } else if @standing.has_stopped {
    return
  } else if label?.opened_by is some(opener) and opener != @opened_by {
    @standing = @once_taken(is_saving)
  } else if found is some(text) and found != @kept {
    @standing = if saves.read(text) is none { :damaged } else { @once_taken(is_saving) }
  }
}

// How the session stands on finding that another tab has its railway. If it's a save that finds
// out, then that save has failed to keep whatever is new.
fn Session.once_taken(self, is_saving: Bool) -> Standing {
  is_unsaved = @standing.has_unsaved_play or (is_saving and @text() != @kept)
  if is_unsaved { :taken_unsaved } else { :taken }
}

// ## The other railways

pub fn Session.is_playing(self, id: Str) -> Bool { id == @id and not @standing.has_stopped }

// Whether to ask before leaving. If that's to open a kept railway, `next` may be the one in play.
pub fn Session.would_lose_play(self, next: Str? = none) -> Bool {
  @standing.has_unsaved_play and not (next is some(id) and @is_playing(id))
}

// Last played first. One that's in play and has never been saved is there too, if it has room.
pub fn Session.railway_ids(self) -> List<Text> {
  others = shelf.ids().filter(id => not @is_playing(id))
  if @standing.has_stopped or @standing == :no_room { others } else { [@id] + others }
}

// A railway as it is now, or none if it's damaged or gone. Going by its text checks it as any other
// is checked.
pub fn Session.railway(self, id: Str) -> Save? {
  if @is_playing(id) { saves.read(@text()) } else { shelf.read(id, try shelf.text(id)) }
}

// What a download has. A damaged railway's is just what the browser holds.
pub fn Session.file_text(self, id: Str) -> Text? {
  if @is_playing(id) { return @text() }
  if @railway(id) is some(save) { saves.write(save.name, save.game) } else { shelf.text(id) }
}

// Plays a kept railway. It returns false if that's damaged or gone.
pub fn Session.switch_to(edit self, id: Str) -> Bool {
  claim before Session.open(_) { Session.save called }

  @save()
  if not @is_playing(id) { self = Session.open(id) else return false }
  true
}

// Keeps another railway, and plays it. It returns false if there's no room.
pub fn Session.add(edit self, name: Name?, take game: Game) -> Bool {
  claim before Session.start(_, _) { Session.save called }

  @save()
  if not shelf.has_room() { return false }
  self = Session.start(name else shelf.free_name(), game)
  true
}

// It returns false if the railway is gone, or the browser refuses.
pub fn Session.rename(edit self, id: Str, name: Name) -> Bool {
  is_only_here = @is_playing(id) and @kept is none
  if not is_only_here and not shelf.rename(id, name) { return false }
  if id == @id { @name = name }
  true
}

// It returns false if the railway is in play here, or the browser refuses.
pub fn Session.delete(edit self, id: Str) -> Bool {
  claim before shelf.remove(removed) { removed == id and not (old self).is_playing(id) }

  if @is_playing(id) or not shelf.remove(id) { return false }

  // That may have made room for this one.
  @save()
  true
}
