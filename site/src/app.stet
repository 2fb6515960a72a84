// The page: what it shows, and the claims that cover all of it. Its parts are in app/: frames.stet
// runs the GPU and the frame loop, autosave.stet says when to save, input.stet passes on the keys,
// and old_news.stet takes down the news of a railway that's been left.
import browser
import storage
import extra/gestures
import widgets/dialog
import widgets/toasts
import widgets/tooltips
import ./commands
import ./panels/board { Board }
import ./panels/help { Help }
import ./panels/ledger { Ledger }
import ./panels/notices { Stopped, Unsaved }
import ./panels/railways { Railways }
import ./panels/signposts { Signposts }
import ./panels/toolbar { Toolbar }
import ./session { Session }
import ./shelf
import ./stray_clicks

part app/frames, app/autosave, app/input, app/old_news

// ## Claims about shelf.stet and session.stet
//
// These hold of every handler, action and task. Stet only allows such a claim in this file.

// A kept railway is only ever written by a session's save, and only removed once that's confirmed.
claim never uses Storage.set except [shelf.store, shelf.store_label, shelf.put_first, shelf.remove]
claim never uses shelf.store except [Session.save]
claim never uses shelf.remove except [Session.delete]
claim before Session.delete(_, _) { dialog.confirm returned true }

// A railway is only left in these three ways, and unsaved play only once that's confirmed.
claim never uses Session.open except [Session.new, Session.take_back, Session.switch_to]
claim never uses Session.start except [Session.new, Session.add]
claim before Session.take_back(left) { may_be_left(left) }
claim before Session.add(left, _, _) { Session.save called and may_be_left(left) }

claim before Session.switch_to(left, id) {
  Session.save called and (stays(left, id) or may_be_left(left))
}

spec fn may_be_left(left: Session) -> Bool {
  not has_unsaved_play(left) or dialog.confirm returned true
}

spec fn has_unsaved_play(left: Session) -> Bool { left.standing.has_unsaved_play }
spec fn stays(left: Session, id: Str) -> Bool { left.is_playing(id) }

// ## The page

var session = Session()
var shows_railways = false

live stands_still = @shows_railways or @session.standing.has_stopped

view Page() {
  var shows_help = false
  live other_tabs = storage.watch(shelf.prefix, on.outside_change: @session.look_for_changes())

  <main
    class="light"
    on.keydown={press_key(event)}
    on.pointerdown={stray_clicks.hear_press(event)}
    on.pointerup={stray_clicks.hear_release(event)}
  >
    <canvas
      role="application"
      tabindex="0"
      aria-label="A railway being built from a port across a wide prairie. Drag out from the track to sketch a branch, or move the map with the arrow keys and press Enter to use the tool at its middle."
      on.mount={@screen = element}
      on.keydown={press_key_on_map(event)}
      on.blur={@session.world.hand.stop_pointing()}
      on.pointerdown={@session.world.press(event)}
      on.pointermove={@session.world.move(event)}
      on.pointerup={release_on_map(event)}
      on.pointercancel={@session.world.hand.cancel(event)}
      on.pointerleave={@session.world.hand.cancel(event)}
      on.wheel.prevent={@session.world.pan(gestures.wheel(event, always_zooms: true))}
    ></canvas>
    <div class="sight"></div>
    <Signposts shown={signposts.in_view(@session.world.game.railway, @session.world.camera)}/>
    <Ledger
      tally={@session.world.game.railway.stock.tally()}
      spare_rails={@session.world.game.railway.spare_rails()}
      towns_reached={@session.world.game.railway.towns_reached()}
      grain_shipped={@session.world.game.railway.grain_shipped}
    />
    <Board
      reports={board.reports(@session.world.game.railway)}
      followed={@session.world.focus.ridden_train()}
      on.follow={commands.ride_along(edit @session.world, value)}
      on.call_home={@session.world.game.set_called_home(value.0, value.1)}
    />
    <tooltips.Tooltips/>
    <Toolbar
      world={edit @session.world}
      on.railways={@shows_railways = true}
      on.help={@shows_help = true}
    >
      <Unsaved session={@session}/>
    </Toolbar>
    if @shows_railways {
      <Railways session={edit @session} on.close={@shows_railways = false}/>
    } else if @session.standing.has_stopped {
      <Stopped session={edit @session} on.railways={@shows_railways = true}/>
    }
    <dialog.ConfirmDialog/>
    if @shows_help { <Help on.close={@shows_help = false}/> }
    <toasts.ToastList/>
    if @has_gpu == false { <p class="alert no-gpu">"This page needs WebGPU."</p> }
  </main>
}
