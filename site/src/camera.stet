// What part of the world the window shows.
import shading { Camera2d, Vec2, exp, mix, vec2 }
import extra/gestures { Motion }
import ./area { Area }

// The map, which has all that lines can reach. A window may show plain country beyond it.
pub const bounds = Camera2d { top_left: vec2(-50, -100), size: vec2(300, 200) }

const closest_scale: F32 = 90

// A gap between the panels is too small to show the railway in, if it's under this many pixels.
const narrowest_gap: F32 = 80

// `scale` is how many CSS pixels a length of track takes, and the rest are in those pixels too.
// `clear` is the part of the window that has most room for the railway, with no panel over it.
pub type Camera {
  pub readonly center: Vec2 = vec2(30, -2),
  pub readonly scale: F32 = 16,
  pub readonly window: Vec2 = vec2(1280, 800),
  pub readonly panels: List<Area> = [],
  pub readonly clear: Area = Area { low: vec2(0, 0), high: vec2(1280, 800) },
}

pub fn Camera.new() -> Camera { Camera {} }

pub fn Camera.view(self) -> Camera2d {
  Camera2d { top_left: @point_under(Vec2.zero()), size: @window / @scale }
}

pub fn Camera.point_under(self, pixel: Vec2) -> Vec2 { @center + (pixel - @window / 2) / @scale }
pub fn Camera.pixel_of(self, point: Vec2) -> Vec2 { (point - @center) * @scale + @window / 2 }

pub fn Camera.resize(edit self, window: Vec2, panels: [Area]) {
  (@window, @panels) = (window.max(vec2(1, 1)), panels)
  whole = Area { low: Vec2.zero(), high: @window }
  var gaps: List<Area> = [whole]
  for panel in panels { gaps = gaps.flat_map(gap => gap.parts_outside(panel)) }
  gaps.retain(gap => min(gap.size().x, gap.size().y) >= narrowest_gap)

  // Most railways are about twice as wide as they're high.
  @clear = gaps.max_by(gap => gap.scale_to_fit(vec2(2, 1))) else whole
  @stay_in_bounds()
}

// Pans and zooms, so that what was under the gesture stays under it.
pub fn Camera.follow(edit self, motion: Motion) {
  pixel = vec2(F32(motion.x), F32(motion.y))
  held = @point_under(pixel - vec2(F32(motion.dx), F32(motion.dy)))
  @scale *= F32(motion.scale)
  @stay_in_bounds()
  @center += held - @point_under(pixel)
  @stay_in_bounds()
}

// Moves with something that would outrun a drift.
pub fn Camera.carry(edit self, by: Vec2) {
  @center += by
  @stay_in_bounds()
}

// Eases toward showing all of a frame.
pub fn Camera.drift(edit self, frame: Camera2d, seconds: F32) {
  share = 1 - exp(seconds * -1.8)
  @center = @center.mix(frame.top_left + frame.size / 2, share)
  @scale = 1 / mix(1 / @scale, (frame.size / @window).max_abs_component(), share)
  @stay_in_bounds()
}

// The camera can draw back until the clear part of the window has the whole map in it. Across and
// down, whichever of those two is the smaller stays inside the other.
fn Camera.stay_in_bounds(edit self) {
  @scale = max(min(@scale, closest_scale), @clear.scale_to_fit(bounds.size))
  to_near_edge = bounds.top_left - @point_under(@clear.low)
  to_far_edge = bounds.top_left + bounds.size - @point_under(@clear.high)
  @center += Vec2.zero().max(to_near_edge.min(to_far_edge)).min(to_near_edge.max(to_far_edge))
}

test "zooming keeps the point under the pointer where it is" {
  var camera = Camera()
  before = camera.point_under(vec2(200, 100))
  camera.follow(Motion { x: 200, y: 100, scale: 2 })
  expect camera.scale == 32 and (camera.pixel_of(before) - vec2(200, 100)).length() < 0.01
}

test "the window can't be dragged off the map, or zoomed out past all of it" {
  var camera = Camera()
  camera.follow(Motion { x: 0, y: 0, dx: 9000, dy: 9000, scale: 1 })
  expect (camera.view().top_left - bounds.top_left).length() < 0.01

  camera.follow(Motion { x: 0, y: 0, dx: 9000, dy: 9000, scale: 0 })
  expect (camera.view().size - vec2(320, 200)).length() < 0.01
  expect (camera.view().top_left - vec2(-70, -100)).length() < 0.01
}

test "the clear part of the window is the widest gap among the panels, if they leave one" {
  var camera = Camera()
  (width, height, low, high) = each(
    (F32(1280), F32(800), vec2(0, 170), vec2(1280, 710)),
    (F32(844), F32(390), vec2(290, 150), vec2(844, 300)),
    (F32(600), F32(300), vec2(0, 0), vec2(600, 300)),
  )
  ledger = Area { low: vec2(10, 10), high: vec2(290, 170) }
  board = Area { low: vec2(width - 270, 10), high: vec2(width - 10, 150) }
  toolbar = Area { low: vec2(width / 2 - 290, height - 90), high: vec2(width / 2 + 290, height) }
  camera.resize(vec2(width, height), [ledger, board, toolbar])
  expect camera.clear == Area { low, high }
}
