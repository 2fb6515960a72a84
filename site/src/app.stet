// The page: it finds a GPU, and then moves the world on and draws it for each frame.
import browser
import gpu
import graphics
import shading { vec2 }
import extra/gestures
import widgets/toasts
import ./game { Game }
import ./panels/toolbar { Toolbar }
import ./picture/picture { Picture }

var screen: HTMLCanvasElement? = none
var has_gpu: Bool? = none
var game = Game()

// A browser may take its GPU away, as after a long sleep, and then have none for a while.
task find_gpu {
  loop {
    @has_gpu = await gpu.start()
    if @has_gpu == true {
      await gpu.lost()
      @has_gpu = none
    }

    await sleep(2s)
  }
}

task play {
  run while @has_gpu == true and @screen is some(canvas)

  picture = Picture()
  var last_frame = await Window.next_frame()
  loop {
    now = await Window.next_frame()

    // A hidden tab gets no frames, so the gap is limited.
    @game.advance(min(now - last_frame, 250) / 1000)
    last_frame = now
    for item in @game.take_news() { toasts.show(item) }
    graphics.resize_to_display(canvas)
    @game.camera.resize(vec2(F32(canvas.client_width), F32(canvas.client_height)))
    picture.draw(canvas, @game)
  }
}

view Page() {
  <main class="light">
    <canvas
      role="img"
      aria-label="A port beside a wide prairie"
      on.mount={@screen = element}
      on.pointerdown={@game.press(event)}
      on.pointermove={@game.move(event)}
      on.pointerup={@game.release(event)}
      on.pointercancel={@game.cancel(event)}
      on.pointerleave={@game.cancel(event)}
      on.wheel.prevent={@game.pan(gestures.wheel(event, always_zooms: true))}
    ></canvas>
    <Toolbar game={edit @game}/>
    <toasts.ToastList/>
    if @has_gpu == false { <p class="alert no-gpu">"This page needs WebGPU."</p> }
  </main>
}
