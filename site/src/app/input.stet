// Where keys go, and a pointer that lets go of the map.
part of app

import widgets/shortcuts

var listener = shortcuts.Listener()

fn press_key(event: KeyEvent) {
  if @stands_still { return }
  if @listener.press(event, commands.keys()) is some(command) { command.run(edit @session.world) }

  // No control here has a use for the arrow keys, so they move the map wherever the focus is.
  (for_map, window) =
    (KeyEvent { ..event, target_is_self: true }, @session.world.camera.window.to_f64())
  if gestures.key(for_map, window.x, window.y) is some(motion) { @session.world.pan(motion) }
}

fn press_key_on_map(event: KeyEvent) {
  if event.key == "Enter" and not event.repeat { @session.world.click_middle() }
  if event.key.starts_with("Arrow") { @session.world.point_at_middle() }
}

fn release_on_map(event: PointerEvent) {
  if stray_clicks.is_stray(event) {
    @session.world.hand.cancel(event)
  } else {
    @session.world.release(event)
  }
}
