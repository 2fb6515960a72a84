// The light on each pixel of a frame.
import graphics as g
import shading { Rgb, Rgba, Vec2, rgb, vec2 }
import ./sky { Sky }

const lamplight = rgb(1.25, 0.66, 0.22)

// `map` covers the window. Its red is the shadow of things that stand on the ground, its green is
// lamplight, and its blue is the shadow of clouds and buttes, which falls on those things too.
pub data Lighting { sky: Sky, map: g.Texture }

pub fn Lighting.on_ground(self, pixel: g.Fragment, color: Rgba, slope: Vec2 = vec2(0, 0)) -> Rgba {
  here = @map.load(pixel.column(), pixel.row())
  (color.rgb() * (@sky.light(slope, max(here.r, here.b)) + lamplight * here.g)).with_alpha(color.a)
}

pub fn Lighting.above_ground(self, pixel: g.Fragment, color: Rgb, slope: Vec2) -> Rgb {
  here = @map.load(pixel.column(), pixel.row())
  color * (@sky.light(slope, here.b) + lamplight * here.g)
}
