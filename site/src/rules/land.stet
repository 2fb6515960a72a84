// The lie of the land. The survey and the shaders both read it from here, so that what stops a line
// is what's drawn.
import shading { Vec2, noise, sin, smoothstep, vec2 }
import ./pose { distance }

// Lines can be laid as far east as this, and this far north or south of the port.
pub const east_edge: F32 = 246
pub const half_height: F32 = 96

pub data Townsite { name: Literal, at: Vec2 }

pub const townsites: [Townsite; _] = [
  Townsite { name: "Larkspur", at: vec2(50, -11) },
  Townsite { name: "Cottonwood", at: vec2(68, 22) },
  Townsite { name: "Gull Creek", at: vec2(40, -43) },
  Townsite { name: "Two Forks", at: vec2(96, -6) },
  Townsite { name: "Red Butte", at: vec2(98, -44) },
  Townsite { name: "Sweetwater", at: vec2(104, 40) },
  Townsite { name: "Antelope", at: vec2(134, 12) },
  Townsite { name: "Meridian", at: vec2(144, -34) },
  Townsite { name: "Solitude", at: vec2(160, 44) },
  Townsite { name: "Last Chance", at: vec2(178, -8) },
]

// How far a point is from the sea. Like the distances below, it's negative inside.
pub fn from_sea(at: Vec2) -> F32 {
  bays = sin(at.y * 0.075 + 0.8) * 5 + (noise(at * 0.11) - 0.5) * 7 - 2

  // The port's quay is straight.
  at.x - bays * smoothstep(11, 24, at.y.abs())
}

fn river_x(y: F32) -> F32 {
  64 - y * 0.42 + sin(y * 0.13 + 0.4) * 4.5 + sin(y * 0.31 + 2) * 1.6
}

// How far a point is from the river, which lines cross on trestles.
pub fn from_river(at: Vec2) -> F32 {
  slope = river_x(at.y + 0.5) - river_x(at.y - 0.5)
  (at.x - river_x(at.y)).abs() / (1 + slope * slope).sqrt() - 1.1 - noise(at * 0.15) * 0.9
}

fn from_blob(at: Vec2, x: F32, y: F32, radius: F32) -> F32 { distance(at, vec2(x, y)) - radius }

pub fn from_lakes(at: Vec2) -> F32 {
  twin = min(from_blob(at, 108, 16, 5), from_blob(at, 114, 20, 4))
  ponds = min(from_blob(at, 166, -42, 4.5), from_blob(at, 24, -27, 3))
  min(twin, ponds) + (noise(at * 0.22) - 0.5) * 3.5
}

pub fn from_buttes(at: Vec2) -> F32 {
  near = min(min(from_blob(at, 35, 17, 4.5), from_blob(at, 28, 23, 2.4)), from_blob(at, 58, -33, 4))
  middle =
    min(min(from_blob(at, 114, -30, 7), from_blob(at, 122, -23, 4)), from_blob(at, 80, 46, 5))
  far = min(from_blob(at, 160, 14, 6.5), from_blob(at, 133, 42, 3.5))
  min(near, min(middle, far)) + (noise(at * 0.25) - 0.5) * 3.4 + (noise(at * 0.9) - 0.5) * 0.8
}

// Whether a line may pass over this point.
pub fn is_open(at: Vec2) -> Bool {
  is_in_port = at.x < 18 and at.y.abs() < 15
  is_on_map = at.x < east_edge and at.y.abs() < half_height
  is_on_map and not is_in_port and from_sea(at) > 3 and from_lakes(at) > 1 and from_buttes(at) > 1
}

pub fn needs_trestle(at: Vec2) -> Bool { from_river(at) < 0.7 }

expect townsites.all(town => is_open(town.at) and from_river(town.at) > 5)
expect not is_open(vec2(-5, 30)) and not is_open(vec2(35, 17)) and not is_open(vec2(108, 16))
expect is_open(vec2(river_x(0), 0)) and needs_trestle(vec2(river_x(0), 0))
