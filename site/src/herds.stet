// Herds of bison, which drift across their ranges and run from trains. The rules don't know of
// them.
import shading { Vec2, clamp, direction, mix, random, saturate, sin, smoothstep, sqrt, vec2 }
import ./rules/land
import ./rules/pose { Pose }

const ranges: [Vec2; _] = [
  vec2(41, 6), vec2(33, -14), vec2(86, 10), vec2(128, -8), vec2(140, 28), vec2(52, 48),
]

const herd_size = 17

pub data Bison { pose: Pose, speed: F32 = 0 }

pub type Herds { pub readonly bison: List<Bison>, time: F32 = 0 }

pub fn Herds.new() -> Herds {
  Herds {
    bison: List.filled_by(ranges.size * herd_size, k => Bison {
      pose: Pose { at: grazing_spot(k, 0), heading: random(k) * 2 },
    }),
  }
}

// Where a bison would like to be. Its herd wanders round its range, and it wanders round its herd.
fn grazing_spot(number: Int, time: F32) -> Vec2 {
  middle = ranges[number / herd_size] + vec2(sin(time * 0.021) * 8, sin(time * 0.013) * -6)
  middle
    + direction(F32(number) * 2.4 + time * 0.01) * vec2(1, 0.65)
      * sqrt(F32(number % herd_size) + 0.5)
}

pub fn Herds.step(edit self, seconds: F32, trains: [Vec2]) {
  @time += seconds
  for number, edit bison in @bison {
    to_spot = grazing_spot(number, @time) - bison.pose.at
    var urge = to_spot.normalize_or_zero() * (smoothstep(0.2, 2.5, to_spot.length()) * 0.6)
    for train in trains {
      away = bison.pose.at - train
      urge += away.normalize_or_zero() * (smoothstep(8, 2, away.length()) * 3.5)
    }

    bison.walk(urge, seconds)
  }
}

fn Bison.walk(edit self, urge: Vec2, seconds: F32) {
  turn = clamp(@pose.bearing_to(@pose.at + urge), -2, 2)
  @pose.heading += turn * saturate(seconds * urge.length() * 3)
  @speed = mix(@speed, urge.length(), saturate(seconds * 3))
  next = @pose.offset(@speed * seconds, 0)
  if is_pasture(next) { @pose.at = next }
}

fn is_pasture(at: Vec2) -> Bool { land.is_open(at) and land.from_river(at) > 0.4 }

test "a herd scatters from a train, and never leaves the pasture" {
  var herds = Herds()
  for _ in 0..40 { herds.step(0.1, [ranges[0]]) }
  expect herds.bison.all(it => (it.pose.at - ranges[0]).length() > 4)
  for _ in 0..600 {
    herds.step(0.25, [])
    expect herds.bison.all(it => is_pasture(it.pose.at))
  }
}
