// Windows for tests that have no page, with stand-ins about where the page has its panels.
import shading { Vec2, vec2 }
import ../area { Area }

// A window's width or height in pixels: any that it can be dragged to, or one that a device has.
pub type AnySide = Int where 100 <= it <= 4000
pub type DeviceSide = Int where 280 <= it <= 2600

pub const ledger = Area { low: vec2(12, 12), high: vec2(292, 172) }

// The ledger, a board that has the trains' names, and a toolbar in the middle.
pub fn desktop_panels(window: Vec2) -> List<Area> {
  [
    ledger,
    Area { low: vec2(window.x - 268, 12), high: vec2(window.x - 12, 155) },
    Area {
      low: vec2(window.x / 2 - 335, window.y - 130),
      high: vec2(window.x / 2 + 335, window.y),
    },
  ]
}

// The ledger, a board of dots and switches, and a toolbar from side to side.
pub fn phone_panels(window: Vec2) -> List<Area> {
  [
    ledger,
    Area { low: vec2(window.x - 83, 12), high: vec2(window.x - 12, 184) },
    Area { low: vec2(8, window.y - 90), high: window - 8 },
  ]
}
