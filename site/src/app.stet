// The page: it finds a GPU, and then moves the world on and draws it for each frame.
import browser
import gpu
import graphics
import page
import shading { vec2 }
import storage
import extra/gestures
import widgets/dialog
import widgets/shortcuts
import widgets/toasts
import widgets/tooltips
import ./area { Area }
import ./commands
import ./panels/board { Board }
import ./panels/help { Help }
import ./panels/ledger { Ledger }
import ./panels/notices { Stopped, Unsaved }
import ./panels/railways { Railways }
import ./panels/signposts { Signposts }
import ./panels/toolbar { Toolbar }
import ./picture/picture { Picture }
import ./session { Session }
import ./shelf
import ./stray_clicks

// With the time that a timer may be late, this is still under five seconds.
const time_between_saves = 4s

// A kept railway is only ever written by a session's save, and only removed once that's confirmed.
claim never uses Storage.set except [shelf.store, shelf.store_label, shelf.put_first, shelf.remove]
claim never uses shelf.store except [Session.save]
claim never uses shelf.remove except [Session.delete]
claim before Session.delete(_, _) { dialog.confirm returned true }

// A railway is only left in these three ways, and unsaved play only once that's confirmed.
claim never uses Session.open except [Session.new, Session.take_back, Session.switch_to]
claim never uses Session.start except [Session.new, Session.add]
claim before Session.take_back(left) { may_be_left(left) }
claim before Session.add(left, _, _) { Session.save called and may_be_left(left) }

claim before Session.switch_to(left, id) {
  Session.save called and (stays(left, id) or may_be_left(left))
}

spec fn may_be_left(left: Session) -> Bool {
  not has_unsaved_play(left) or dialog.confirm returned true
}

spec fn has_unsaved_play(left: Session) -> Bool { left.standing.has_unsaved_play }
spec fn stays(left: Session, id: Str) -> Bool { left.is_playing(id) }

var screen: HTMLCanvasElement? = none
var has_gpu: Bool? = none
var session = Session()
var listener = shortcuts.Listener()
var shows_railways = false

live stands_still = @shows_railways or @session.standing.has_stopped

// A browser may take its GPU away, as after a long sleep, and then have none for a while.
task find_gpu {
  loop {
    @has_gpu = await gpu.start()
    if @has_gpu == true {
      await gpu.lost()
      @has_gpu = none
    }

    await sleep(2s)
  }
}

task play {
  run while @has_gpu == true and @screen is some(canvas)

  var picture = Picture(@session.world.game.railway), pictured = copy @session.token
  var last_frame = await Window.next_frame()
  loop {
    now = await Window.next_frame()
    if replace(edit pictured, @session.token) != @session.token {
      picture.start_over(@session.world.game.railway)
    }

    // A hidden tab gets no frames, so the gap is limited.
    if not @stands_still { @session.world.advance(min(now - last_frame, 250) / 1000) }
    last_frame = now
    for item in @session.world.take_news() { toasts.show(item) }
    graphics.resize_to_display(canvas)
    @session.world.camera.resize(
      vec2(F32(canvas.client_width), F32(canvas.client_height)),
      panels(),
    )
    picture.draw(canvas, @session.world)
  }
}

// If a file that got past the checks has made play panic, another railway starts it again.
task revive_play {
  restart on @session.token

  if not play.running { play.restart() }
}

// A railway's news goes when it's left. Toasts can only be taken down by their own buttons.
task dismiss_old_news {
  restart on @session.token

  for button in document.query_selector_all(".toast[data-kind=info] button") {
    await button.click()
  }
}

task save_often {
  restart on @session.world.orders_given,
    @session.world.game.pace,
    @session.world.game.has_engineer,
    @session.world.game.railway.trains.map(train => train.is_called_home),
    @stands_still

  loop {
    save_if_needed()
    await sleep(time_between_saves)
  }
}

task save_on_leaving {
  document.on_visibilitychange(_ => @session.save())
  window.on_pagehide(_ => save_if_needed())
  window.on_beforeunload(event => {
    save_if_needed()
    if @session.standing.has_unsaved_play { event.prevent_default() }
  })

  await until false
}

// A hidden tab has been saved already, and saving it again would make its railway the last played.
fn save_if_needed() {
  if Window.is_visible() or @session.standing != :saved { @session.save() }
}

// Where the panels lie over the map.
fn panels() -> List<Area> {
  [".ledger", ".board", ".toolbar", ".toolbar .unsaved"]
    .filter_map(selector => page.rect(selector))
    .map(box => {
      low = vec2(F32(box.x), F32(box.y))
      Area { low, high: low + vec2(F32(box.width), F32(box.height)) }
    })
}

fn press_key(event: KeyEvent) {
  if @stands_still { return }
  if @listener.press(event, commands.keys()) is some(command) { command.run(edit @session.world) }

  // No control here has a use for the arrow keys, so they move the map wherever the focus is.
  (for_map, window) =
    (KeyEvent { ..event, target_is_self: true }, @session.world.camera.window.to_f64())
  if gestures.key(for_map, window.x, window.y) is some(motion) { @session.world.pan(motion) }
}

fn press_key_on_map(event: KeyEvent) {
  if event.key == "Enter" and not event.repeat { @session.world.click_middle() }
  if event.key.starts_with("Arrow") { @session.world.point_at_middle() }
}

fn release_on_map(event: PointerEvent) {
  if stray_clicks.is_stray(event) {
    @session.world.hand.cancel(event)
  } else {
    @session.world.release(event)
  }
}

view Page() {
  var shows_help = false
  live other_tabs = storage.watch(shelf.prefix, on.outside_change: @session.look_for_changes())

  <main
    class="light"
    on.keydown={press_key(event)}
    on.pointerdown={stray_clicks.hear_press(event)}
    on.pointerup={stray_clicks.hear_release(event)}
  >
    <canvas
      role="application"
      tabindex="0"
      aria-label="A railway being built from a port across a wide prairie. Drag out from the track to sketch a branch, or move the map with the arrow keys and press Enter to use the tool at its middle."
      on.mount={@screen = element}
      on.keydown={press_key_on_map(event)}
      on.blur={@session.world.hand.stop_pointing()}
      on.pointerdown={@session.world.press(event)}
      on.pointermove={@session.world.move(event)}
      on.pointerup={release_on_map(event)}
      on.pointercancel={@session.world.hand.cancel(event)}
      on.pointerleave={@session.world.hand.cancel(event)}
      on.wheel.prevent={@session.world.pan(gestures.wheel(event, always_zooms: true))}
    ></canvas>
    <div class="sight"></div>
    <Signposts shown={signposts.in_view(@session.world.game.railway, @session.world.camera)}/>
    <Ledger
      tally={@session.world.game.railway.stock.tally()}
      spare_rails={@session.world.game.railway.spare_rails()}
      towns_reached={@session.world.game.railway.towns_reached()}
      grain_shipped={@session.world.game.railway.grain_shipped}
    />
    <Board
      reports={board.reports(@session.world.game.railway)}
      followed={if @session.world.focus is :train(id) { id } else { none }}
      on.follow={
        @session.world.focus = if @session.world.focus == :train(value) {
          :whole_railway
        } else {
          :train(value)
        }
      }
      on.call_home={@session.world.game.set_called_home(value.0, value.1)}
    />
    <tooltips.Tooltips/>
    <Toolbar
      world={edit @session.world}
      on.railways={@shows_railways = true}
      on.help={@shows_help = true}
    >
      <Unsaved session={@session}/>
    </Toolbar>
    if @shows_railways {
      <Railways session={edit @session} on.close={@shows_railways = false}/>
    } else if @session.standing.has_stopped {
      <Stopped session={edit @session} on.railways={@shows_railways = true}/>
    }
    <dialog.ConfirmDialog/>
    if @shows_help { <Help on.close={@shows_help = false}/> }
    <toasts.ToastList/>
    if @has_gpu == false { <p class="alert no-gpu">"This page needs WebGPU."</p> }
  </main>
}
