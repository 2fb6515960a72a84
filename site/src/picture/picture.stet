// Draws a frame: first where the light falls, and then the world from the ground up.
import browser
import gpu
import graphics as g
import shading { black, rgb, transparent }
import ../game { Game }
import ./ground { Ground }
import ./lighting { Lighting }
import ./machines
import ./marks
import ./sky { Sky }
import ./track
import ./port
import ./shapes { Scene, Shape }
import ./trains

// What's kept on the GPU from frame to frame. It can all be made again if the GPU is lost.
pub type Picture { ground: Ground, paving: gpu.Buffer<Shape> }

pub fn Picture.new() -> Picture {
  var flat = Scene {}
  port.add_paving(edit flat)
  Picture { ground: Ground(), paving: gpu.Buffer.of(flat.shapes) }
}

pub fn Picture.draw(self, canvas: HTMLCanvasElement, game: Game) {
  var frame = g.Frame.new(canvas)
  railway = game.railway
  view = game.camera.view()
  sky = Sky(F32(game.seconds), view.size.y / F32(frame.height))

  var scene = Scene {}
  port.add_buildings(edit scene)
  port.add_ships(edit scene, sky.time)
  port.add_heap(edit scene, railway.stock.heap)
  trains.add_all(edit scene, railway)
  port.add_crane(edit scene, railway)
  machines.add_all(edit scene, railway)
  moving = gpu.Buffer.of(scene.shapes)

  map = frame.render_to_texture(frame.width, frame.height, transparent, (edit pass) => {
    pass.camera = view
    pass.fill(pixel => {
      at = pixel.position_2d()
      rgb(0, 0, max(@ground.shade_at(at, sky), sky.cloud_over(at)))
    })

    shapes.cast_shadows(edit pass, moving, sky)
    shapes.shine(edit pass, scene.lamps, sky)
  })

  lighting = Lighting { sky, map }
  frame.render_to_screen(black, (edit pass) => {
    pass.camera = view
    pass.fill(pixel => {
      at = pixel.position_2d()
      lighting.on_ground(pixel, @ground.color_at(at, sky).opaque(), slope: @ground.slope_at(at))
        .rgb()
    })

    shapes.draw_flat(edit pass, @paving, lighting)
    track.draw_scars(edit pass, railway.works.scars, lighting)
    track.draw(edit pass, track.laid_track(railway), lighting)
    track.draw_marks(edit pass, marks.reservations(railway) + marks.work_to_do(railway), sky)
    shapes.draw(edit pass, moving, lighting)
    track.draw_marks(edit pass, marks.proposal(game), sky)
  })
}
