// What the player is told when the railway in play isn't being saved.
import widgets/dialog { AlertDialog }
import ../session { Session, Standing }

pub table trouble(standing: Standing) -> Str {
  :saved                   => ""
  :refused                 => "The browser won't store this railway, so it isn't saved."
  :no_room                 => "This railway isn't saved, since there's no room. Delete another from Railways."
  :taken or :taken_unsaved => "This railway has been opened in another tab, so play has stopped here."
  :deleted                 => "This railway has been deleted, so play has stopped."
  :damaged                 => "This railway's save has been damaged, so play has stopped."
}

pub const unsaved_play = "This tab has play that isn't saved."

// Ask this if `Session.would_lose_play`, in the action that then leaves. That test can't be made in
// here, since the proof takes it that there may be new unsaved play after any `await`.
pub fn agrees_to_leave(name: Str) -> Bool {
  await dialog.confirm(
    "Leave “{name}” unsaved?",
    detail: "All that's happened since its last save will be lost, unless you download it first.",
    accept: "Leave it",
    is_destructive: true,
  )
}

pub fn download(name: Str, text: Str) {
  Files.download(Files.from_bytes("{name}.json", "application/json", text))
}

// Play goes on meanwhile.
pub view Unsaved(session: Session) {
  if session.standing.has_unsaved_play and not session.standing.has_stopped {
    <div class="alert warning unsaved" role="alert">
      <span>{trouble(session.standing)}</span>
      <button class="small" on.click={download(session.name, session.text())}>"Download it"</button>
    </div>
  }
}

// There's no game to go back to, so Escape does nothing. It may open under a key that was meant for
// the map, so no button has the focus.
pub view Stopped(edit session: Session, on.railways) {
  action take_back() {
    skip if running

    if @session.would_lose_play() and not await agrees_to_leave(@session.name) { return }
    @session.take_back()
  }

  <AlertDialog class="stopped" aria-label="Play has stopped" on.close={}>
    <h2 tabindex="-1" autofocus>{@session.name}</h2>
    <p>{trouble(@session.standing)}</p>
    if @session.standing.has_unsaved_play { <p>{unsaved_play}</p> }
    if @session.standing.is_taken() { <p>"You can take it back, from its latest save."</p> }
    <footer>
      <button on.click={download(@session.name, @session.text())}>
        "Download it as it was here"
      </button>
      <button on.click={on.railways()}>"Choose a railway"</button>
      if @session.standing.is_taken() {
        <button class="primary" on.click={take_back()}>"Take it back"</button>
      }
    </footer>
  </AlertDialog>
}
