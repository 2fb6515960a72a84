// What part of the world the window shows.
import shading { Camera2d, Vec2, exp, mix, vec2 }
import extra/gestures { Motion }

// The window never shows anything outside this.
pub const bounds = Camera2d { top_left: vec2(-50, -100), size: vec2(300, 200) }

const closest_scale: F32 = 90

// `scale` is how many CSS pixels a length of track takes, and `window` is in those pixels too.
pub type Camera {
  pub readonly center: Vec2 = vec2(30, -2),
  pub readonly scale: F32 = 16,
  pub readonly window: Vec2 = vec2(1280, 800),
}

pub fn Camera.new() -> Camera { Camera {} }

pub fn Camera.view(self) -> Camera2d {
  Camera2d { top_left: @point_under(Vec2.zero()), size: @window / @scale }
}

pub fn Camera.point_under(self, pixel: Vec2) -> Vec2 { @center + (pixel - @window / 2) / @scale }
pub fn Camera.pixel_of(self, point: Vec2) -> Vec2 { (point - @center) * @scale + @window / 2 }

pub fn Camera.resize(edit self, window: Vec2) {
  @window = window.max(vec2(1, 1))
  @stay_in_bounds()
}

// Pans and zooms, so that what was under the gesture stays under it.
pub fn Camera.follow(edit self, motion: Motion) {
  pixel = vec2(F32(motion.x), F32(motion.y))
  held = @point_under(pixel - vec2(F32(motion.dx), F32(motion.dy)))
  @scale *= F32(motion.scale)
  @stay_in_bounds()
  @center += held - @point_under(pixel)
  @stay_in_bounds()
}

// Eases toward showing all of a frame.
pub fn Camera.drift(edit self, frame: Camera2d, seconds: F32) {
  share = 1 - exp(seconds * -1.8)
  @center = @center.mix(frame.top_left + frame.size / 2, share)
  @scale = 1 / mix(1 / @scale, (frame.size / @window).max_abs_component(), share)
  @stay_in_bounds()
}

fn Camera.stay_in_bounds(edit self) {
  @scale = max(min(@scale, closest_scale), (@window / bounds.size).max_abs_component())
  margin = @window / (2 * @scale)
  @center = @center.max(bounds.top_left + margin).min(bounds.top_left + bounds.size - margin)
}

test "zooming keeps the point under the pointer where it is" {
  var camera = Camera()
  before = camera.point_under(vec2(200, 100))
  camera.follow(Motion { x: 200, y: 100, scale: 2 })
  expect camera.scale == 32 and (camera.pixel_of(before) - vec2(200, 100)).length() < 0.01
}

test "the window can't be dragged or zoomed off the world" {
  var camera = Camera()
  camera.follow(Motion { x: 0, y: 0, dx: 9000, dy: 9000, scale: 0 })
  expect (camera.view().top_left - bounds.top_left).length() < 0.01
  expect camera.view().size.x < 300.01
}
