// Finds a GPU, and then moves the world on and draws it for each frame.
part of app

import gpu
import graphics
import page
import shading { vec2 }
import ../area { Area }
import ../picture/picture { Picture }

var screen: HTMLCanvasElement? = none
var has_gpu: Bool? = none

// A browser may take its GPU away, as after a long sleep, and then have none for a while.
task find_gpu {
  loop {
    @has_gpu = await gpu.start()
    if @has_gpu == true {
      await gpu.lost()
      @has_gpu = none
    }

    await sleep(2s)
  }
}

task play {
  run while @has_gpu == true and @screen is some(canvas)

  var picture = Picture(@session.world.game.railway), pictured = copy @session.token
  var last_frame = await Window.next_frame()
  loop {
    now = await Window.next_frame()
    if replace(edit pictured, @session.token) != @session.token {
      picture.start_over(@session.world.game.railway)
    }

    // A hidden tab gets no frames, so the gap is limited.
    if not @stands_still { @session.world.advance(min(now - last_frame, 250) / 1000) }
    last_frame = now
    for item in @session.world.take_news() { toasts.show(item) }
    graphics.resize_to_display(canvas)
    size = vec2(F32(canvas.client_width), F32(canvas.client_height))
    @session.world.camera.resize(size, panels())
    picture.draw(canvas, @session.world)
  }
}

// If a file that got past the checks has made play panic, another railway starts it again.
task revive_play {
  restart on @session.token

  if not play.running { play.restart() }
}

// Where the panels lie over the map.
fn panels() -> List<Area> {
  [".ledger", ".board", ".toolbar", ".toolbar .unsaved"]
    .filter_map(selector => page.rect(selector))
    .map(box => {
      low = vec2(F32(box.x), F32(box.y))
      Area { low, high: low + vec2(F32(box.width), F32(box.height)) }
    })
}
