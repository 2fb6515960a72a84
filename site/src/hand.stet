// The player's hand: the tool that it holds, where it points, and the sketch that it's drawing.
import shading { Vec2, clamp, vec2 }
import extra/gestures { Motion }
import ./camera { Camera }
import ./rules/plan { Plan }
import ./tools { Tool }

// The pointer touches track that's within this many pixels.
const grip_pixels: F32 = 24

// `stroke` is the sketch that's being drawn, in the world's units, by the pointer whose id is
// `last_pressed`. `pointer` is in pixels.
pub type Hand {
  pub tool: Tool = :sketch,
  pub readonly stroke: List<Vec2> = [],
  pub readonly pointer: Vec2? = none,
  pointers: gestures.Pointers = gestures.Pointers(),
  last_pressed: Int = 0,
}

// What the hand had done when it let go. An `empty_sketch` took hold of the track, and didn't move.
pub type Gesture = click(pixel: Vec2) | sketch(stroke: List<Vec2>) | empty_sketch

pub fn Hand.new() -> Hand { Hand {} }

pub fn Hand.is_down(self) -> Bool { @pointers.count() > 0 }
pub fn Hand.is_sketching(self) -> Bool { not @stroke.is_empty() }

// How near track has to be for the pointer to touch it, in lengths. From far off, a grip that
// reached past a sketch's slack would take hold of track and build nothing.
pub fn grip(camera: Camera) -> F32 { clamp(grip_pixels / camera.scale, 1, tools.slack) }

fn pixel_on_map(event: PointerEvent) -> Vec2 { vec2(F32(event.x), F32(event.y)) }

// A drag from the track is a sketch, and any other drag moves the map, as does a second finger.
pub fn Hand.press(edit self, event: PointerEvent, camera: Camera, plan: Plan) {
  if event.button != 0 { return }
  @pointers.press(event)
  @last_pressed = event.id
  point = camera.point_under(pixel_on_map(event))
  is_on_track = not plan.joints_near(point, grip(camera)).is_empty()
  @stroke = if @tool == :sketch and is_on_track and @pointers.count() == 1 { [point] } else { [] }
}

// A mouse may wander over the map while a finger or a pen is sketching.
fn Hand.is_other_pointer(self, event: PointerEvent) -> Bool {
  @is_sketching() and event.id != @last_pressed
}

// Returns how the map is being dragged, if it is.
pub fn Hand.move(edit self, event: PointerEvent, camera: Camera) -> Motion? {
  if @is_other_pointer(event) { return none }
  @pointer = pixel_on_map(event)
  (motion, point) = (@pointers.move(event), camera.point_under(pixel_on_map(event)))
  last = @stroke.last() else return motion
  if (point - last).length() > 0.4 { @stroke.push(point) }
  none
}

pub fn Hand.release(edit self, event: PointerEvent) -> Gesture? {
  if @is_other_pointer(event) { return none }
  is_click = @pointers.lift(event)
  stroke = replace(edit @stroke, [])

  // Nothing more is proposed until the pointer moves, so that the player can see what they did.
  @stop_pointing()
  match (is_click, stroke.is_empty()) {
    (true, true) => :click(pixel_on_map(event))
    (true, false) => :empty_sketch
    (false, false) => :sketch(stroke)
    (false, true) => none
  }
}

pub fn Hand.cancel(edit self, event: PointerEvent) {
  if @is_other_pointer(event) { return }
  @pointers.cancel(event)
  (@stroke, @pointer) = ([], none)
}

pub fn Hand.point_at(edit self, pixel: Vec2) { @pointer = pixel }
pub fn Hand.stop_pointing(edit self) { @pointer = none }
