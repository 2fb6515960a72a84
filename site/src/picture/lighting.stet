// The light on each pixel of a frame.
import graphics as g
import shading { Rgb, Rgba, Vec2, gray, rgb, vec2 }
import ./sky { Sky }

const lamplight = rgb(1.25, 0.66, 0.22)

// `map` covers the window. Its red is the shadow of things that stand on the ground, its green is
// lamplight, and its blue is the shadow of clouds and buttes, which falls on those things too.
pub data Lighting { sky: Sky, map: g.Texture }

pub fn Lighting.on_ground(self, pixel: g.Fragment, color: Rgba, slope: Vec2 = vec2(0, 0)) -> Rgba {
  here = @map.load(pixel.column(), pixel.row())
  @lit(color.rgb(), slope, max(here.r, here.b), here.g).with_alpha(color.a)
}

pub fn Lighting.above_ground(self, pixel: g.Fragment, color: Rgb, slope: Vec2) -> Rgb {
  here = @map.load(pixel.column(), pixel.row())
  @lit(color, slope, here.b, here.g)
}

// Moonlight drains the color from things, and lamplight brings it back.
fn Lighting.lit(self, color: Rgb, slope: Vec2, shade: F32, lamps: F32) -> Rgb {
  faded = color.mix(gray(color.r * 0.3 + color.g * 0.6 + color.b * 0.1), @sky.night * 0.6)
  faded * @sky.light(slope, shade) + color * lamplight * (lamps / (0.8 + lamps * 0.6))
}
