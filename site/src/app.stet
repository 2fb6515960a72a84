// The page: it finds a GPU, and then moves the world on and draws it for each frame.
import browser
import gpu
import graphics
import page
import shading { vec2 }
import extra/gestures
import widgets/shortcuts
import widgets/toasts
import widgets/tooltips
import ./area { Area }
import ./commands
import ./game { Game }
import ./panels/board { Board }
import ./panels/help { Help }
import ./panels/ledger { Ledger }
import ./panels/signposts { Signposts }
import ./panels/toolbar { Toolbar }
import ./picture/picture { Picture }

var screen: HTMLCanvasElement? = none
var has_gpu: Bool? = none
var game = Game()
var listener = shortcuts.Listener()

// A browser may take its GPU away, as after a long sleep, and then have none for a while.
task find_gpu {
  loop {
    @has_gpu = await gpu.start()
    if @has_gpu == true {
      await gpu.lost()
      @has_gpu = none
    }

    await sleep(2s)
  }
}

task play {
  run while @has_gpu == true and @screen is some(canvas)

  var picture = Picture(@game.railway)
  var last_frame = await Window.next_frame()
  loop {
    now = await Window.next_frame()

    // A hidden tab gets no frames, so the gap is limited.
    @game.advance(min(now - last_frame, 250) / 1000)
    last_frame = now
    for item in @game.take_news() { toasts.show(item) }
    graphics.resize_to_display(canvas)
    @game.camera.resize(vec2(F32(canvas.client_width), F32(canvas.client_height)), panels())
    picture.draw(canvas, @game)
  }
}

// Where the panels lie over the map.
fn panels() -> List<Area> {
  [".ledger", ".board", ".toolbar"].filter_map(selector => page.rect(selector)).map(box => {
    low = vec2(F32(box.x), F32(box.y))
    Area { low, high: low + vec2(F32(box.width), F32(box.height)) }
  })
}

fn press_key(event: KeyEvent) {
  if @listener.press(event, commands.keys()) is some(command) { command.run(edit @game) }

  // No control here has a use for the arrow keys, so they move the map wherever the focus is.
  (for_map, window) = (KeyEvent { ..event, target_is_self: true }, @game.camera.window.to_f64())
  if gestures.key(for_map, window.x, window.y) is some(motion) { @game.pan(motion) }
}

fn press_key_on_map(event: KeyEvent) {
  if event.key == "Enter" and not event.repeat { @game.click_middle() }
  if event.key.starts_with("Arrow") { @game.point_at_middle() }
}

view Page() {
  var shows_help = false

  <main class="light" on.keydown={press_key(event)}>
    <canvas
      role="application"
      tabindex="0"
      aria-label="A railway being built from a port across a wide prairie. Drag out from the track to sketch a branch, or move the map with the arrow keys and press Enter to use the tool at its middle."
      on.mount={@screen = element}
      on.keydown={press_key_on_map(event)}
      on.blur={@game.stop_pointing()}
      on.pointerdown={@game.press(event)}
      on.pointermove={@game.move(event)}
      on.pointerup={@game.release(event)}
      on.pointercancel={@game.cancel(event)}
      on.pointerleave={@game.cancel(event)}
      on.wheel.prevent={@game.pan(gestures.wheel(event, always_zooms: true))}
    ></canvas>
    <div class="sight"></div>
    <Signposts shown={signposts.in_view(@game.railway, @game.camera)}/>
    <Ledger
      tally={@game.railway.stock.tally()}
      spare_rails={@game.railway.spare_rails()}
      towns_reached={@game.railway.towns_reached()}
      grain_shipped={@game.railway.grain_shipped}
    />
    <Board
      reports={board.reports(@game.railway)}
      followed={if @game.focus is :train(id) { id } else { none }}
      on.follow={
        @game.focus = if @game.focus == :train(value) { :whole_railway } else { :train(value) }
      }
    />
    <tooltips.Tooltips/>
    <Toolbar game={edit @game} on.help={@shows_help = true}/>
    if @shows_help { <Help on.close={@shows_help = false}/> }
    <toasts.ToastList/>
    if @has_gpu == false { <p class="alert no-gpu">"This page needs WebGPU."</p> }
  </main>
}
