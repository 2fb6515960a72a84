// The port: its wharf and ships, the heap of rails, and the crane that loads the trains.
import math { pi }
import shading { Rgb, Vec2, mix, random, sin, smoothstep, srgb, vec2 }
import ../rules/pose { Pose }
import ../rules/railway { Railway, crane_ticks }
import ../rules/stock { TrainId, starting_rails, train_count, wagonload }
import ../rules/yard
import ./machines { add_buffers }
import ./shapes { Scene }
import ./trains { add_stack, brass, iron, lamp_glass }

const paving = srgb(0xb0a58f)
const cinders = srgb(0x7d7468)
const decking = srgb(0x96795a)
const slate = srgb(0x5c6b78)
const tile = srgb(0xa84c34)
const canvas = srgb(0xf2ebd8)
const crane_green = srgb(0x2e5c4c)

const rails_per_stack = 5
const stacks_per_row = 10

fn facing_east(x: F32, y: F32) -> Pose { Pose { at: vec2(x, y), heading: 0 } }
fn facing_south(x: F32, y: F32) -> Pose { Pose { at: vec2(x, y), heading: pi / 2 } }

// What's flat, and lies under the track.
pub fn add_paving(edit scene: Scene) {
  scene.add(:planks, facing_east(-5, -6), vec2(9, 1.4), decking)
  scene.add(:planks, facing_east(-4, 5.5), vec2(7, 1.2), decking)
  scene.add(:cobbles, facing_east(8.7, -0.8), vec2(19, 23.4), paving)
  scene.add(:planks, facing_south(0, -0.8), vec2(22.4, 2.2), decking)
  for stack in 0..starting_rails / rails_per_stack {
    scene.add(:slab, stack_pose(stack), vec2(0.98, 0.68), cinders)
  }
}

pub fn add_buildings(edit scene: Scene) {
  for road in 0..train_count { add_buffers(edit scene, yard.pose_on_road(road, -0.18)) }
  add_shed(edit scene, facing_south(2.9, -7.6), vec2(5.4, 2.3), slate)
  add_shed(edit scene, facing_south(2.9, 0), vec2(4.2, 1.9), tile)
  add_shed(edit scene, facing_east(5.2, 8.2), vec2(6, 2.4), tile)
  add_shed(edit scene, facing_east(14.6, 4.4), vec2(2, 1.3), crane_green)
  add_shed(edit scene, facing_south(15, 8), vec2(2.6, 1.7), slate)
  for silo in 0..4 {
    pose = facing_east(10 + F32(silo % 2) * 1.8, 6.9 + F32(silo / 2) * 1.8)
    scene.add(:dome, pose, vec2(1.6, 1.6), canvas * 0.8, top: 2.2)
    scene.add(:dome, pose, vec2(0.35, 0.35), slate)
  }

  for k in 0..34 {
    pose = Pose {
      at: vec2(0.3 + random(k) * 1.1, random(k + 50) * 20 - 11),
      heading: random(k + 99),
    }

    scene.add(
      if k % 3 == 0 { :dome } else { :planks },
      pose,
      vec2(0.36, 0.36),
      decking * (0.6 + random(k + 7)),
      top: 0.35,
    )
  }

  for at in [
    vec2(-9, -6), vec2(-7, 5.5), vec2(-0.7, 0), vec2(4.6, -3.9), vec2(5, 4.4), vec2(13, -3.6),
    vec2(16.4, 2.4), vec2(10, -11),
  ] {
    scene.add(:light, Pose { at, heading: 0 }, vec2(0.14, 0.14), lamp_glass, top: 1.3)
    scene.add_lamp(at, 6.5)
  }
}

fn add_shed(edit scene: Scene, pose: Pose, size: Vec2, color: Rgb) {
  scene.add(:roof, pose, size, color, top: 1.1)
  scene.add(:roof, pose, size * vec2(0.7, 0.25), color * 1.5, top: 1.5)
}

// The heap shows every rail that's in it. It's used up from the far corner first.
pub fn stack_pose(stack: Int) -> Pose {
  facing_east(5.6 + F32(stack % stacks_per_row) * 1.15, -4.8 - F32(stack / stacks_per_row) * 0.95)
}

pub fn add_heap(edit scene: Scene, rails: Int) {
  for stack in 0..rails.ceil_div(rails_per_stack) {
    add_stack(edit scene, stack_pose(stack), min(rails - stack * rails_per_stack, rails_per_stack))
  }
}

// A gantry spans the heap and the yard, with a carriage for each train that it's serving.
pub fn add_crane(edit scene: Scene, railway: Railway) {
  for id in 0..train_count {
    if railway.trains[id].stage is :loading | :unloading { add_carriage(edit scene, railway, id) }
  }

  for x in [F32(6.98), 10.1] {
    scene.add(:barrel, facing_south(x, -3.2), vec2(14.6, 0.16), crane_green, top: 1.7, base: 1.55)
  }

  for y in [F32(-10.5), 4.1] {
    scene.add(:barrel, facing_east(8.54, y), vec2(3.7, 0.3), crane_green, top: 1.7, base: 1.4)
  }
}

fn add_carriage(edit scene: Scene, railway: Railway, id: TrainId) {
  (is_loading, load) = (railway.trains[id].stage == :loading, railway.stock.loads[id])
  in_hand = min(if is_loading { railway.stock.heap } else { load }, wagonload)
  if in_hand == 0 { return }

  // It goes out empty, and comes back with its load.
  t = F32(railway.trains[id].ticks) / F32(crane_ticks)
  swing = smoothstep(0, 0.45, t) - smoothstep(0.5, 1, t)
  wagon =
    railway.pose_along(id, trains.wagon_at((if is_loading { load } else { load - 1 }) / wagonload))
  heap = stack_pose(max(railway.stock.heap - 1, 0) / rails_per_stack)
  y = mix(wagon.at.y, heap.at.y, if is_loading { swing } else { 1 - swing })
  if t > 0.48 {
    add_stack(edit scene, facing_east(wagon.at.x, y), in_hand, base: 0.8)
  }

  scene.add(:barrel, facing_east(8.54, y), vec2(3.4, 0.14), brass, top: 1.55, base: 1.45)
}

pub fn add_ships(edit scene: Scene, time: F32) {
  add_ship(edit scene, vec2(-6, -8), 7.5, time)
  add_ship(edit scene, vec2(-5, 3.8), 5.6, time + 2)
  add_ship(edit scene, vec2(-3.8, 6.9), 3, time + 5)
}

fn add_ship(edit scene: Scene, mooring: Vec2, length: F32, time: F32) {
  pose = Pose {
    at: mooring + vec2(sin(time * 0.7) * 0.08, 0),
    heading: pi + sin(time * 0.9) * 0.015,
  }

  size = vec2(length, length * 0.27)
  scene.add(:slab, pose.moved(length * 0.52), size * vec2(0.25, 0.05), decking)
  scene.add(:hull, pose, size, iron, top: 0.5)
  scene.add(:hull, pose, size - vec2(0.35, 0.22), decking * 1.7)
  scene.add(:barrel, pose.moved(length * -0.34), size * vec2(0.12, 0.42), tile, top: 0.8)
  scene.add(:planks, pose.moved(length * 0.03), size * vec2(0.16, 0.4), decking * 0.5)
  for ahead in [F32(-0.16), 0.22] {
    mast = Pose { at: pose.offset(length * ahead, 0), heading: pose.heading + 1.3 }
    scene.add(
      :barrel,
      mast,
      size * vec2(0.38, 0.11),
      canvas,
      top: length * 0.3,
      base: length * 0.28,
    )
    scene.add(:dome, mast, vec2(0.17, 0.17), decking * 0.6, top: length * 0.42)
  }
}
