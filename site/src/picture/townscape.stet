// The towns, which add houses and fields as they send grain.
import math { pi }
import shading { Rgb, Vec2, direction, random, srgb, vec2 }
import ../rules/land { townsites }
import ../rules/pose { Pose }
import ../rules/towns { Town }
import ./scenery { Clearing }
import ./shapes { Scene }

const street = srgb(0xc7b084)
const brick = srgb(0x5a3028)
const whitewash = srgb(0xefe9dc)

const roofs: [Rgb; _] = [
  srgb(0xb0503a), srgb(0x66778a), srgb(0x85624a), srgb(0xd9cdb4), srgb(0xa9663e),
]

const crops: [Rgb; _] = [
  srgb(0xe0b848), srgb(0xd2a03c), srgb(0x7f9c3e), srgb(0x8b6842), srgb(0xe6cc6e),
]

// A place in a town, whose streets are all turned by its own angle.
fn pose_in(town: Int, offset: Vec2) -> Pose {
  Pose { at: townsites[town].at, heading: random(town + 3) - 0.5 }.moved(offset.x, offset.y)
}

// The cells of a square grid, roughly from the middle outward.
fn lots(town: Int, across: Int) -> List<Vec2> {
  order = List.filled_by(across * across, k => {
    cell = vec2(F32(k % across), F32(k / across)) - F32(across - 1) / 2
    ((cell * vec2(0.75, 1)).length() + random(town * 100 + k) * 1.2, cell)
  })

  order.sorted_by(((rank, _)) => rank).map(((_, cell)) => cell)
}

fn is_dry(at: Vec2, margin: F32) -> Bool {
  min(land.from_river(at), min(land.from_lakes(at), land.from_buttes(at))) > margin
}

// A house that's in the way of a line moves to the next free lot.
fn house_poses(id: Int, town: Town, cleared: Clearing) -> List<Pose> {
  var free = lots(id, 6).map(cell => pose_in(id, cell * 1.6)).filter(lot => not cleared.has(lot.at))
  free.truncate(4 + town.grain_sent)
  free
}

pub fn add_houses(edit scene: Scene, id: Int, town: Town, cleared: Clearing) {
  for k, lot in house_poses(id, town, cleared) {
    seed = id * 1000 + k * 4
    pose = Pose {
      at: lot.at + direction(F32(seed)) * 0.12,
      heading: lot.heading + (if random(seed) < 0.4 { pi / 2 } else { 0 }),
    }

    if k % 14 == 0 {
      scene.add(:dome, pose, vec2(1.05, 1.05), whitewash, top: 1.9)
      scene.add(:dome, pose, vec2(0.3, 0.3), roofs[0])
    } else {
      size = vec2(0.9 + random(seed + 1) * 0.4, 0.66 + random(seed + 2) * 0.2)
      scene.add(:roof, pose, size, roofs[(k + id) % roofs.size], top: 0.75)
      scene.add(:slab, pose.moved(size.x * 0.3, 0.14), vec2(0.14, 0.14), brick, top: 1.05)
    }

    scene.add_lamp(pose.offset(0, 0.7), 2.2)
  }
}

pub fn add_fields(edit scene: Scene, id: Int, town: Town) {
  plots = lots(id, 6).filter(cell => cell.max_abs_component() > 1)
  for k, cell in plots[..min(3 + town.grain_sent / 2, 22)] {
    pose = pose_in(id, cell * vec2(4.3, 4))
    if not is_dry(pose.at, 3.2) { continue }
    add_field(edit scene, pose, id * 100 + k)
  }
}

pub fn add_streets(edit scene: Scene, id: Int, town: Town, cleared: Clearing) {
  for lot in house_poses(id, town, cleared) { scene.add(:cobbles, lot, vec2(3.7, 3.7), street) }
}

// A field is sown in two strips.
fn add_field(edit scene: Scene, middle: Pose, seed: Int) {
  pose = Pose { ..middle, heading: middle.heading + (if random(seed) < 0.5 { pi / 2 } else { 0 }) }
  width = 1.1 + random(seed + 40) * 1.3
  scene.add(
    :furrows,
    pose.moved(0, width / 2 - 1.85),
    vec2(3.7, width),
    crops[seed % crops.size],
    alpha: 0.85,
  )
  scene.add(
    :furrows,
    pose.moved(0, width / 2 + 0.1),
    vec2(3.7, 3.5 - width),
    crops[(seed * 3 + 1) % crops.size],
    alpha: 0.85,
  )
}
