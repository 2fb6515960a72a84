// Draws a frame.
import browser
import graphics as g
import shading { black }
import ../camera { Camera }
import ./ground { Ground }
import ./sky { Sky }

// What's kept on the GPU from frame to frame. It can all be made again if the GPU is lost.
pub type Picture { ground: Ground }

pub fn Picture.new() -> Picture { Picture { ground: Ground() } }

pub fn Picture.draw(self, canvas: HTMLCanvasElement, camera: Camera, time: F32) {
  var frame = g.Frame.new(canvas)
  view = camera.view()
  sky = Sky(time, view.size.y / F32(frame.height))
  frame.render_to_screen(black, (edit pass) => {
    pass.camera = view
    pass.fill(pixel => {
      at = pixel.position_2d()
      shade = max(@ground.shade_at(at, sky), sky.cloud_over(at))
      @ground.color_at(at, sky) * sky.light(@ground.slope_at(at), shade)
    })
  })
}
