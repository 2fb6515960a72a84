// The list of kept railways.
import icons { Icon }
import storage
import uploads { FileButton }
import widgets/dialog { Dialog }
import widgets/toasts
import ../game { Game }
import ../rules/land { townsites }
import ../saves { Name, longest_name }
import ../session { Session }
import ../shelf { most_railways }
import ./notices { Unsaved, agrees_to_leave, download, trouble, unsaved_play }
import ./thumbnail { Outline, Thumbnail }

// A damaged railway has no summary.
data Entry { key id: Text, name: Text, is_in_play: Bool, summary: Summary? }
data Summary { figures: Text, outline: Outline }

// What the railway in play can be left for.
type Destination = kept(id: Text) | added(name: Name?, game: Game)

fn entries(session: Session) -> List<Entry> {
  session.railway_ids().map(id => {
    save = session.railway(id)
    Entry {
      id,
      name: save?.name else shelf.label(id)?.name else "Unnamed railway",
      is_in_play: session.is_playing(id),
      summary: save.map(it => Summary {
        figures: figures(it.game),
        outline: Outline(it.game.railway),
      }),
    }
  })
}

fn figures(game: Game) -> Text {
  towns = "{game.railway.towns_reached()} of {townsites.size} towns"
  grain = game.railway.grain_shipped.with_noun("load", "loads")
  "{time_in_words(game.seconds_played())} played · {towns} · {grain} of grain"
}

fn time_in_words(seconds: Int) -> Text {
  minutes = seconds / 60
  if minutes == 0 { return "{seconds} s" }
  if minutes < 60 { "{minutes} min" } else { "{minutes / 60} h {minutes % 60} min" }
}

expect [59, 60, 3599, 3600, 22_020].map(time_in_words)
  == ["59 s", "1 min", "59 min", "1 h 0 min", "6 h 7 min"]

const no_room =
  "You have {most_railways} railways, which is all that can be kept. Delete one first."

const bad_file = "That file wasn't opened. It's cut short, isn't a railway, or breaks a rule of rails, track or trains."
const unreadable = "That railway has been damaged or deleted."

fn refuse(why: Str) { toasts.show(why, kind: :error, duration: 10s) }

pub view Railways(edit session: Session, on.close) {
  var listed = entries(@session)
  var renaming: Entry? = none
  live other_tabs = storage.watch(shelf.prefix, on.outside_change: refresh())

  fn refresh() {
    @session.look_for_changes()
    @listed = entries(@session)
  }

  action leave_for(destination: Destination) {
    skip if running

    // This save finds out whether there's anything to ask, and whether the railway is still in play
    // here. The session saves again as it leaves, since the browser may find room while the
    // question is up.
    @session.save()
    next = if destination is :kept(id) { id } else { none }
    if @session.would_lose_play(next: next) and not await agrees_to_leave(@session.name) { return }
    match destination {
      :kept(id) => {
        if @session.switch_to(id) { return await on.close() }
        refuse(unreadable)
        refresh()
      }
      :added(name, game) => if @session.add(name, game) {
        await on.close()
      } else {
        refuse(no_room)
      }
    }
  }

  // If there's no room, the player is told before they're asked anything.
  fn add(name: Name?, game: Game) {
    if shelf.has_room() { leave_for(:added(name, game)) } else { refuse(no_room) }
  }

  fn add_copy(id: Str) {
    if @session.railway(id) is some(save) { add(none, save.game) } else { refuse(unreadable) }
  }

  action add_file(file: File) {
    queue if running

    if Files.size(file) > saves.largest_file { return refuse(bad_file) }
    text = await Files.read_text(file) else return refuse(bad_file)
    if saves.read(text) is some(save) { add(save.name, save.game) } else { refuse(bad_file) }
  }

  fn give_file(id: Str, name: Str) {
    if @session.file_text(id) is some(text) { download(name, text) } else { refuse(unreadable) }
  }

  fn rename(id: Str, name: Name) {
    if not @session.rename(id, name) { refuse("The new name couldn't be stored.") }
    @renaming = none
    refresh()
  }

  action delete(id: Text, name: Text) {
    skip if running

    is_sure = await dialog.confirm(
      "Delete “{name}”?",
      detail: "It can't be brought back.",
      accept: "Delete",
      is_destructive: true,
    )
    if is_sure and not @session.delete(id) { refuse("That railway couldn't be deleted.") }
    refresh()
  }

  <Dialog class="railways" aria-label="Railways" on.close={on.close()}>
    <header class="row">
      <h2>"Railways"</h2>
      <button class="ghost icon end" aria-label="Close" autofocus on.click={on.close()}>
        <Icon name={icons.x}/>
      </button>
    </header>
    <Unsaved session={@session}/>
    if @session.standing.has_stopped {
      <p class="alert warning" role="alert">{trouble(@session.standing)}</p>
      if @session.standing.has_unsaved_play { <p class="alert warning">{unsaved_play}</p> }
    }
    <div class="row">
      <button on.click={add(none, Game())}><Icon name={icons.plus}/>"New from the opening"</button>
      <button on.click={add(none, Game.on_empty_prairie())}>
        <Icon name={icons.plus}/>"New on empty prairie"
      </button>
      <FileButton multiple={false} on.files={for file in value { add_file(file) }}>
        <Icon name={icons.folder_open}/>"Open a file"
      </FileButton>
    </div>
    <ul tabindex="-1" aria-label="Kept railways">
      for entry in @listed {
        <Row
          entry={entry}
          on.open={leave_for(:kept(entry.id))}
          on.duplicate={add_copy(entry.id)}
          on.rename={@renaming = entry}
          on.download={give_file(entry.id, entry.name)}
          on.delete={delete(entry.id, entry.name)}
        />
      }
    </ul>
  </Dialog>
  if @renaming is some(entry) {
    <Rename name={entry.name} on.rename={rename(entry.id, value)} on.close={@renaming = none}/>
  }
}

view Rename(name: Str, on.rename: Name, on.close) {
  var typed: Text = name
  var is_refused = false

  fn submit() {
    if Name.of(@typed) is some(new_name) { on.rename(new_name) } else { @is_refused = true }
  }

  <Dialog aria-label="Rename" on.close={on.close()}>
    <form on.submit={submit()}>
      <label>
        "Name" <input autofocus autocomplete="off" aria-invalid={@is_refused} value={edit @typed}/>
      </label>
      if @is_refused {
        <p class="alert danger" role="alert">
          "A name needs 1 to {longest_name} characters, not all blank."
        </p>
      }
      <footer>
        <button type="button" on.click={on.close()}>"Cancel"</button>
        <button class="primary">"Rename"</button>
      </footer>
    </form>
  </Dialog>
}

view Row(entry: Entry, on.open, on.duplicate, on.rename, on.download, on.delete) {
  <li>
    if entry.summary is some(summary) {
      <Thumbnail outline={summary.outline}/>
    } else {
      <div class="thumbnail blank"><Icon name={icons.triangle_alert}/></div>
    }
    <div class="about">
      <h3>{entry.name}</h3>
      " "
      if entry.is_in_play { <span class="badge success">"In play"</span> }
      if entry.summary is none { <span class="badge danger">"Damaged"</span> }
      <p>{entry.summary?.figures else "It can't be played, but it's kept as it is."}</p>
    </div>
    <div class="actions">
      if entry.summary is not none {
        <button class="small" aria-label="Open {entry.name}" on.click={on.open()}>"Open"</button>
        <button class="small ghost" aria-label="Copy {entry.name}" on.click={on.duplicate()}>
          "Copy"
        </button>
        <button class="small ghost" aria-label="Rename {entry.name}" on.click={on.rename()}>
          "Rename"
        </button>
      }
      <button class="small ghost" aria-label="Download {entry.name}" on.click={on.download()}>
        "Download"
      </button>
      if not entry.is_in_play {
        <button class="small ghost" aria-label="Delete {entry.name}" on.click={on.delete()}>
          "Delete"
        </button>
      }
    </div>
  </li>
}
