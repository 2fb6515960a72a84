// A click may take away what it was on. The second half of a double click then strays onto whatever
// was underneath, and this keeps it from doing anything there.
import browser
import shading { Vec2, vec2 }

const longest_gap_ms = 500
const reach_pixels: F32 = 30

// `dialog` is the one that its target was in.
data Click { release: PointerEvent, target: browser.Element, dialog: browser.Element? }

// The latest click that was neither stray nor on the map.
var last: Click? = none

// The page doesn't hear of a press inside a dialog, and then goes by the release alone.
var press: PointerEvent? = none
var was_release_stray = false

pub fn hear_press(event: PointerEvent) { @press = event }

pub fn hear_release(event: PointerEvent) {
  (@was_release_stray, @press) = (is_stray(event), none)
  if @was_release_stray or is_on_map(event) { return }
  target = target_of(event) else return
  dialog = target.closest("dialog")
  @last = Click { release: event, target, dialog }
}

// Whether letting go here ends a stray click. A press that's been dragged away is no click.
pub fn is_stray(release: PointerEvent) -> Bool {
  click = @last else return false
  start = @press else release
  has_uncovered(click, release)
    and start.time_stamp - click.release.time_stamp <= longest_gap_ms
    and [start, release].all(
      it => (pixel_in_window(it) - pixel_in_window(click.release)).length() <= reach_pixels
    )
}

// If no dialog has closed, only the map is guarded, so one toast can be dismissed after another.
fn has_uncovered(click: Click, release: PointerEvent) -> Bool {
  click.dialog?.is_connected == false or (not click.target.is_connected and is_on_map(release))
}

// No control or dialog hears of a stray click. One that a key has made has no `detail`.
task shield_controls {
  window.on_click(
    event => if @was_release_stray and event.detail > 0 {
      event.prevent_default()
      event.stop_propagation()
    },
    capture: true,
  )

  await until false
}

fn is_on_map(event: PointerEvent) -> Bool { target_of(event)?.closest("canvas") is not none }
fn pixel_in_window(event: PointerEvent) -> Vec2 { vec2(F32(event.client_x), F32(event.client_y)) }

fn target_of(event: PointerEvent) -> browser.Element? {
  browser.event_of(event.handle)?.target_element
}
