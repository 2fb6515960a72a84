// Helps a test to open the page with a GPU, and look at places in the world.
import shading { Vec2, round, vec2, vec3 }
import test_tabs { BoundingBox, BrowserTab, TestColor, css, wait }
import extra/gestures
import ../area { Area }
import ../commands { Command }
import ../game { Game }
import ../liveries { liveries }
import ../rules/pose { Pose, Span }
import ../rules/railway { ticks_per_second }
import ../world { World }
import ./visiting { frames_per_second, playing_tab }

// `twin` is the test's own world. It's played in step with the page's, to know where things should
// be.
pub data Viewer { tab: BrowserTab, twin: World, pointer: PointerEvent = PointerEvent {} }

pub fn Viewer.new() -> Viewer {
  var viewer = Viewer { tab: playing_tab(), twin: World(Game()) }
  viewer.resize(1024, 640)
  viewer.draw()

  // This hurries on until the line has reached its first town, and a siding is being laid.
  viewer.choose(:fastest)
  viewer.wait(4.25)
  viewer.choose(:normal)
  viewer
}

// Plays the twin on until something is so, and then lets the page catch up.
pub fn Viewer.wait_until(edit self, condition: fn(Game) -> Bool) {
  var frames = 0
  while not condition(@twin.game) {
    @twin.advance(1 / F64(frames_per_second))
    frames += 1
  }

  wait(1s * frames / frames_per_second)
}

pub fn Viewer.wait(edit self, seconds: F64) {
  end = @twin.game.seconds + seconds
  @wait_until(game => game.seconds >= end)
}

pub fn Viewer.resize(edit self, width: Int, height: Int) {
  @tab.resize(width, height)
  @twin.camera.resize(
    vec2(F32(width), F32(height)),
    @tab.bounding_boxes(css(".ledger, .board, .toolbar")).map(box => {
      low = vec2(F32(box.x), F32(box.y))
      Area { low, high: low + vec2(F32(box.width), F32(box.height)) }
    }),
  )
}

// Lets the engineer play until this long after the page opened, and pauses.
pub fn Viewer.hurry_to(edit self, minutes: Int) {
  end = Game().railway.ticks + minutes * 60 * ticks_per_second
  @choose(:fastest)
  @wait_until(game => game.railway.ticks >= end)
  @choose(:pause)
}

// Long enough for the camera to come to rest.
pub fn Viewer.settle(edit self) { @wait(6) }

// Where the browser has put the things that lie over the map.
pub fn Viewer.panels(self) -> List<BoundingBox> { @tab.bounding_boxes(css(".panel, .hint")) }

// Those of these places that are outside the window, or under one of these boxes.
pub fn Viewer.hidden(self, points: [Vec2], by: [BoundingBox]) -> List<Vec2> {
  window = @twin.camera.window.to_f64()
  points.filter(point => {
    pixel = @twin.camera.pixel_of(point).to_f64()
    dot = BoundingBox { x: pixel.x - 1, y: pixel.y - 1, width: 2, height: 2 }
    not (0 < pixel.x < window.x and 0 < pixel.y < window.y) or by.any(box => box.overlaps(dot))
  })
}

// A test's GPU is slow, so it only draws when asked to.
pub fn Viewer.draw(edit self) {
  @tab.set_gpu_drawing(true)
  @wait(1 / F64(frames_per_second))
  @tab.set_gpu_drawing(false)
}

pub fn Viewer.choose(edit self, command: Command) {
  @tab.click(command.label)
  command.run(edit @twin)
}

pub fn Viewer.point_at(edit self, point: Vec2) { @move_to(@twin.camera.pixel_of(point).map(round)) }

fn Viewer.move_to(edit self, pixel: Vec2) {
  @pointer = PointerEvent { x: F64(pixel.x), y: F64(pixel.y) }
  @tab.point_at(css("canvas"), @pointer.x, @pointer.y)
  @twin.move(@pointer)
}

pub fn Viewer.press(edit self) {
  @tab.pointer_down()
  @twin.press(@pointer)
}

pub fn Viewer.release(edit self) {
  @tab.pointer_up()
  @twin.release(@pointer)
}

pub fn Viewer.click(edit self, point: Vec2) {
  @point_at(point)
  @press()
  @release()
}

// Drags a point to the middle of the window, and turns the wheel until the scale is about right.
pub fn Viewer.look_at(edit self, point: Vec2, scale: F32) {
  loop {
    shift = (@twin.camera.window / 2 - @twin.camera.pixel_of(point)).map(round)
    @drag_map(shift.min(vec2(150, 150)).max(vec2(-150, -150)))
    if shift.max_abs_component() <= 150 { break }
  }

  while not (scale * 0.85 < @twin.camera.scale < scale * 1.18) {
    @turn_wheel(if @twin.camera.scale < scale { -2000 } else { 2000 })
  }
}

pub fn Viewer.zoom_out(edit self) {
  for _ in 0..12 { @turn_wheel(2000) }
}

// A test's wheel always turns over the middle of its target.
fn Viewer.turn_wheel(edit self, dy: F64) {
  middle = (@twin.camera.window / 2).to_f64()
  turn = PointerEvent { x: middle.x, y: middle.y, dy }
  @tab.point_at(css("canvas"), turn.x, turn.y)
  @tab.scroll_by(css("canvas"), 0, turn.dy)
  @twin.pan(gestures.wheel(turn, always_zooms: true))
}

// Takes hold of the map somewhere that's well away from any track.
fn Viewer.drag_map(edit self, pixels: Vec2) {
  camera = @twin.camera
  open_ground = [vec2(512, 170), vec2(512, 460), vec2(400, 320)].first_where(
    pixel => @twin.game.railway.plan.joints_near(camera.point_under(pixel), 60 / camera.scale)
      .is_empty()
  )

  // The detour keeps a short drag from being taken for a click.
  grip = open_ground else panic("there's track everywhere")
  @move_to(grip)
  @press()
  @move_to(grip + vec2(40, 0))
  @move_to(grip + pixels)
  @release()
}

pub fn Viewer.color_at(self, point: Vec2) -> TestColor {
  pixel = @twin.camera.pixel_of(point)
  @tab.color_at(css("canvas"), F64(pixel.x), F64(pixel.y))
}

// Whether there's the fresh timber of a stack of rails here. Its ties have gaps, so this tries a
// few points.
pub fn Viewer.sees_rails_at(self, stack: Pose) -> Bool {
  [F32(0), 0.07, 0.14].any(ahead => {
    color = @color_at(stack.offset(ahead, 0))
    color.r > color.g + 35 and color.g > color.b + 35
  })
}

// How these lengths mostly look: the color across them that's least like the ground on either
// side, and how unlike it that is.
pub fn Viewer.look_of(self, lengths: [Span]) -> (TestColor, Int) {
  looks = List.filled_by(15, k => {
    middle = lengths[k * lengths.size / 15].from
    ground = [F32(-1.4), 1.4].map(right => @color_at(middle.offset(0, right)))
    across = [F32(-0.3), -0.15, 0, 0.15, 0.3].map(right => @color_at(middle.offset(0, right)))
    contrasts = across.map(it => (it, min(difference(it, ground[0]), difference(it, ground[1]))))
    contrasts.max_by(((_, contrast)) => contrast) else panic("no colors")
  })

  looks.sorted_by(((_, contrast)) => contrast)[7]
}

pub fn difference(one: TestColor, other: TestColor) -> Int {
  (one.r - other.r).abs() + (one.g - other.g).abs() + (one.b - other.b).abs()
}

pub fn is_water(color: TestColor) -> Bool { color.b > color.r + 30 and color.g > color.r + 20 }

pub fn is_grass(color: TestColor) -> Bool {
  color.g * 2 > color.b * 3 and color.g > color.r - 45 and color.b < 110
}

pub fn is_red(color: TestColor) -> Bool { color.r > color.g + 50 and color.r > color.b + 50 }
pub fn is_white(color: TestColor) -> Bool { min(color.r, min(color.g, color.b)) > 170 }
pub fn is_dark_brown(color: TestColor) -> Bool { color.b < color.g < color.r < 110 }
pub fn is_ochre(color: TestColor) -> Bool { color.r > color.g + 40 and color.g > color.b + 90 }

// The train whose paint is most like this color, however brightly it's lit, if any is much like it.
pub fn nearest_livery(color: TestColor) -> Int? {
  seen = vec3(F32(color.r), F32(color.g), F32(color.b)).normalize_or_zero()
  gaps = liveries.map(it => {
    paint = vec3(F32(it.color >> 16), F32((it.color >> 8) & 255), F32(it.color & 255))
    (paint.normalize_or_zero() - seen).length()
  })

  gaps.find_where(gap => gap == gaps.min() and gap < 0.22)
}
