// Smoke from the engines and the machines.
import shading { Vec2, direction, random, smoothstep, sqrt, srgb, vec2 }
import ../rules/pose { Pose }
import ../rules/railway { Railway, ticks_per_second }
import ./machines
import ./shapes { Scene }
import ./sky { wind }
import ./trains

const steam = srgb(0xfbfaf6)
const soot = srgb(0x77736f)
const lifetime: F32 = 3.4

data Puff { from: Vec2, born: Int }

// It goes by the railway's clock, so it hangs still while the game is paused.
pub type Smoke { puffs: List<Puff> = [], ticks: Int = 0 }

pub fn Smoke.new() -> Smoke { Smoke {} }

pub fn Smoke.catch_up(edit self, railway: Railway) {
  now = railway.ticks
  for id, train in railway.trains {
    if train.stage != :resting {
      @puff(trains.chimney(railway, id), now, if train.speed > 0 { 7 } else { 55 })
    }
  }

  for _, line in railway.plan.lines {
    if machines.is_in_steam(railway, line) { @puff(machines.chimney(railway, line), now, 20) }
  }

  @ticks = now
  @puffs.retain(puff => puff.age(now) < lifetime)
}

fn Smoke.puff(edit self, from: Vec2, now: Int, ticks_apart: Int) {
  if now / ticks_apart != @ticks / ticks_apart { @puffs.push(Puff { from, born: now }) }
}

fn Puff.age(self, now: Int) -> F32 { F32(now - @born) / F32(ticks_per_second) }

pub fn Smoke.add_to(self, edit scene: Scene) {
  for puff in @puffs {
    (age, whim) = (puff.age(@ticks), random(puff.born))
    at = puff.from + (wind * vec2(0.6, 2.4) + direction(whim * 40) * 0.16) * age
    size = 0.35 + sqrt(age) * (0.7 + whim * 0.7)
    color = soot.mix(steam, smoothstep(0, 0.4, age))
    thickness = 0.7 * (1 - age / lifetime).powi(2) / (1 + age * 0.5)
    scene.add(
      :puff,
      Pose { at, heading: whim * 6 },
      vec2(size, size),
      color,
      top: 1 + age,
      base: 1 + age,
      alpha: thickness,
    )
  }
}
