// A bison, from above.
import shading { sin, srgb, vec2 }
import ../herds { Herds }
import ./shapes { Scene }

const hide = srgb(0x6b4529)
const mane = srgb(0x3f2819)
const horn = srgb(0xe0d6c0)

pub fn add_all(edit scene: Scene, herds: Herds, time: F32) {
  for number, bison in herds.bison {
    size: F32 = if number % 6 == 5 { 0.6 } else { 1 }
    pose = bison.pose.moved(sin(time * 14 + F32(number)) * bison.speed * 0.02)
    scene.add(:dome, pose.moved(size * -0.12), vec2(0.6, 0.28) * size, hide, top: size * 0.3)
    scene.add(:slab, pose.moved(size * 0.31), vec2(0.04, 0.27) * size, horn)
    scene.add(:dome, pose.moved(size * 0.32), vec2(0.24, 0.17) * size, mane * 0.6)
    scene.add(:bush, pose.moved(size * 0.07), vec2(0.48, 0.44) * size, mane, top: size * 0.42)
  }
}
