// What stands still: the port's buildings, the towns and the trees. Building it all is slow, so
// it's kept on the GPU until the railway changes it.
import gpu
import shading { Vec2, floor, noise, random, srgb, vec2 }
import ../camera { bounds }
import ../rules/land { townsites }
import ../rules/pose { Pose, distance }
import ../rules/railway { Railway }
import ./port
import ./shapes { Lamp, Scene, Shape }
import ./townscape

const dark_leaves = srgb(0x35603a)
const light_leaves = srgb(0x7c9a3c)

// `flat` lies under the track. `made_for` has the numbers that the rest was made from.
pub data Scenery {
  flat: gpu.Buffer<Shape>,
  standing: gpu.Buffer<Shape>,
  lamps: List<Lamp>,
  made_for: List<Int>,
}

pub fn Scenery.new(railway: Railway, trees: [Shape]) -> Scenery {
  var flat = Scene {}, standing = Scene {}
  cleared = Clearing(railway)
  port.add_paving(edit flat)
  port.add_buildings(edit standing)
  for id, town in railway.towns {
    townscape.add_fields(edit flat, id, town)
    townscape.add_streets(edit flat, id, town, cleared)
    townscape.add_houses(edit standing, id, town, cleared)
  }

  standing.shapes += trees.filter(tree => not cleared.has(tree.at))
  Scenery {
    flat: gpu.Buffer.of(flat.shapes),
    standing: gpu.Buffer.of(standing.shapes),
    lamps: standing.lamps,
    made_for: fingerprint(railway),
  }
}

pub fn Scenery.suits(self, railway: Railway) -> Bool { @made_for == fingerprint(railway) }

fn fingerprint(railway: Railway) -> List<Int> {
  var numbers = railway.towns.map(town => town.grain_sent)
  for id, line in railway.plan.lines { numbers += [id, line.goal] }
  numbers
}

// The ground that has been cleared for track, now or in the past, as cells of a grid.
pub type Clearing { cells: Set<Int> }

fn Clearing.new(railway: Railway) -> Clearing {
  var clearing = Clearing { cells: Set() }
  for scar in railway.works.scars { clearing.add_around(scar.to.at) }
  for _, line in railway.plan.lines {
    for pose in line.poses { clearing.add_around(pose.at) }
  }

  clearing
}

fn Clearing.add_around(edit self, point: Vec2) {
  for k in 0..9 {
    @cells.add(cell_of(point + vec2(F32(k % 3 - 1), F32(k / 3 - 1))))
  }
}

pub fn Clearing.has(self, point: Vec2) -> Bool { @cells.has(cell_of(point)) }

fn cell_of(point: Vec2) -> Int {
  (floor(point.y) * bounds.size.x + floor(point.x)).to_int_clamped()
}

// Trees grow along fresh water, and in a few groves.
pub fn wild_trees() -> List<Shape> {
  var scene = Scene {}
  for k in 0..36_000 {
    at = bounds.top_left + bounds.size * vec2(random(4 * k), random(4 * k + 1))
    from_water = min(land.from_river(at), land.from_lakes(at))
    chance = max(
      noise(at * 0.17) * 2.4 - 0.55 - from_water * 0.28,
      (noise(at * 0.07 + 30) * noise(at * 0.2) - 0.64) * 5,
    )
    if from_water < 0.7 or random(4 * k + 2) > max(chance, 0.0015) or not is_wild(at) { continue }
    (size, leaves) =
      (1 + random(4 * k + 3) * 1.1, dark_leaves.mix(light_leaves, random(k + 7).powi(2)))
    pose = Pose { at, heading: F32(k % 7) }
    scene.add(:bush, pose, vec2(size, size), leaves, top: size * 0.75, base: 0.3)
    scene.add(:bush, pose.moved(size * 0.08), vec2(size, size) * 0.58, leaves * 1.35)
  }

  scene.shapes
}

fn is_wild(at: Vec2) -> Bool {
  land.from_sea(at) > 5
    and land.from_buttes(at) > 2
    and distance(at, vec2(8, 0)) > 17
    and townsites.all(town => distance(town.at, at) > 9)
}
