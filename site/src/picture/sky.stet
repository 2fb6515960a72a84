// The light that everything is drawn in, through day and night.
import math { pi }
import shading { Rgb, Vec2, cos, fract, mix, noise, rgb, sin, smoothstep, vec2 }

const day_seconds: F32 = 300

// The sun is up for this much of each day.
const daytime: F32 = 0.78

pub const wind = vec2(0.9, 0.3)

// `shadow` is where the top of something one unit high casts its shadow. `night` runs from 0 by
// day to 1 in the dark. `pixel` is the width of one pixel in the world, for smoothing edges.
pub data Sky { sun: Rgb, ambient: Rgb, shadow: Vec2, night: F32, time: F32, pixel: F32 }

pub fn Sky.new(time: F32, pixel: F32) -> Sky {
  hour = fract(time / day_seconds + 0.17)

  // This goes from 0 at sunrise to pi at sunset, and then the moon takes it back.
  arc = if hour < daytime { hour / daytime * pi } else { (1 - hour) / (1 - daytime) * pi }
  height = if hour < daytime { sin(arc) } else { -sin(arc) * 0.45 }
  night = smoothstep(0.05, -0.25, height)
  noon = smoothstep(0, 0.55, height)
  Sky {
    sun: rgb(0.78, 0.36, 0.12).mix(rgb(0.72, 0.64, 0.48), noon).mix(rgb(0.05, 0.09, 0.19), night),
    ambient: rgb(0.27, 0.24, 0.42)
      .mix(rgb(0.36, 0.43, 0.56), noon)
      .mix(rgb(0.035, 0.07, 0.22), night),
    shadow: vec2(-cos(arc) * mix(1.9, 0.7, sin(arc)), 0.5),
    night,
    time,
    pixel,
  }
}

// The light on a surface that rises by `slope` for each unit east and south.
pub fn Sky.light(self, slope: Vec2, shade: F32) -> Rgb {
  facing = max(1 + slope.dot(@shadow), 0) / (1 + slope.length_squared()).sqrt()
  @ambient + @sun * (facing * (1 - shade))
}

// How much of the sun the clouds hide from a point.
pub fn Sky.cloud_over(self, at: Vec2) -> F32 {
  drifted = at - wind * (@time * 0.7)
  thickness =
    noise(drifted * 0.03) * 0.66 + noise(drifted * 0.085) * 0.24 + noise(drifted * 0.23) * 0.1
  smoothstep(0.6, 0.72, thickness) * 0.5
}

// How much of a pixel a shape covers, if the pixel is this far outside the shape's edge.
pub fn Sky.cover(self, distance: F32) -> F32 { smoothstep(@pixel * 0.7, @pixel * -0.7, distance) }

expect Sky(0, 1).night == 0 and Sky(215, 1).night == 1 and Sky(300, 1).night == 0
expect Sky(0, 1).shadow.x < 0 < Sky(150, 1).shadow.x
