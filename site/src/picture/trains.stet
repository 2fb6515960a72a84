// The trains. An engine is always at the port's end, so it pushes its wagons right up to the
// machine, and backs home.
import shading { Rgb, Vec2, srgb, vec2 }
import ../liveries { liveries }
import ../rules/pose { Pose }
import ../rules/railway { Railway }
import ../rules/stock { TrainId, train_count, wagonload, wagons_per_train }
import ./shapes { Scene }

pub const iron = srgb(0x26262c)
pub const brass = srgb(0xf0c060)
pub const lamp_glass = srgb(0xfff0b8)
const fresh_timber = srgb(0xc98a4b)
const wheat = srgb(0xf5dc8c)
const wagon_floor = srgb(0x8c3b2a)

pub const paints: List<Rgb> = liveries.map(livery => srgb(livery.color))

// How far along the train the middle of each vehicle is.
const tender_at: F32 = 0.36
const engine_at: F32 = 1.33

pub fn wagon_at(wagon: Int) -> F32 { 2.5 + F32(wagon) }

// A vehicle rests on two axles, so it cuts across a curve.
pub fn vehicle(railway: Railway, id: TrainId, along: F32) -> Pose {
  (back, front) = (railway.pose_along(id, along - 0.35), railway.pose_along(id, along + 0.35))
  Pose { at: back.at.mix(front.at, 0.5), heading: back.heading + back.bearing_to(front.at) }
}

pub fn chimney(railway: Railway, id: TrainId) -> Vec2 {
  vehicle(railway, id, engine_at).offset(0.4, 0)
}

pub fn add_all(edit scene: Scene, railway: Railway) {
  for id in 0..train_count {
    add_tender(edit scene, vehicle(railway, id, tender_at), paints[id])
    for wagon in 0..wagons_per_train {
      pose = vehicle(railway, id, wagon_at(wagon))
      add_wagon(edit scene, pose)
      if wagon < railway.trains[id].grain {
        scene.add(:dome, pose, vec2(0.82, 0.54), wheat, top: 0.5)
      }

      add_stack(edit scene, pose, (railway.stock.loads[id] - wagon * wagonload).clamp(0, wagonload))
    }

    add_engine(edit scene, vehicle(railway, id, engine_at), paints[id])
    add_headlamp(edit scene, railway, id)
  }
}

fn add_engine(edit scene: Scene, pose: Pose, paint: Rgb) {
  scene.add(:slab, pose, vec2(1.26, 0.58), iron, top: 0.3)
  scene.add(:barrel, pose.moved(0.16), vec2(0.84, 0.42), paint.mix(iron, 0.7), top: 0.55)
  scene.add(:barrel, pose.moved(0.22), vec2(0.04, 0.43), brass)
  scene.add(:barrel, pose.moved(-0.39), vec2(0.48, 0.66), paint, top: 0.7)
  scene.add(:dome, pose.moved(0.03), vec2(0.21, 0.21), brass, top: 0.7)
  scene.add(:dome, pose.moved(0.42), vec2(0.32, 0.32), iron * 2, top: 0.95)
  scene.add(:dome, pose.moved(0.42), vec2(0.19, 0.19), iron * 0.2)
  scene.add_lamp(pose.offset(-0.6, 0), 1.7)
}

fn add_tender(edit scene: Scene, pose: Pose, paint: Rgb) {
  scene.add(:slab, pose, vec2(0.58, 0.6), paint * 0.6, top: 0.45)
  scene.add(:bush, pose.moved(0.04), vec2(0.54, 0.54), iron)
}

fn add_wagon(edit scene: Scene, pose: Pose) {
  scene.add(:slab, pose, vec2(1, 0.12), iron)
  scene.add(:slab, pose, vec2(0.9, 0.64), iron, top: 0.25)
  scene.add(:planks, pose, vec2(0.84, 0.58), wagon_floor)
}

// Rails travel ready-made, with their ties. Each lies a little askew, to show the depth of the
// stack.
pub fn add_stack(edit scene: Scene, pose: Pose, rails: Int, base: F32 = 0) {
  for layer in 0..rails {
    depth = F32(rails - 1 - layer)
    shift = (depth - F32(rails - 1) / 2) * (0.07 / F32(max(rails, 4)))
    top = base + 0.25 + F32(layer) * 0.08
    scene.add(
      :panel,
      pose.moved(shift, shift),
      vec2(0.84, 0.52),
      fresh_timber / (1 + depth * 0.3),
      top: top,
      base: base,
    )
  }
}

fn add_headlamp(edit scene: Scene, railway: Railway, id: TrainId) {
  if not railway.trains[id].is_traveling() { return }
  is_outbound = railway.dispatcher.runs[id].is_outbound
  nose = railway.pose_along(id, if is_outbound { 4.93 } else { 0.07 })
  scene.add(:light, nose, vec2(0.08, 0.16), lamp_glass)
  for k in 1..5 {
    ahead = F32(k) * 0.9
    scene.add_lamp(nose.offset(if is_outbound { ahead } else { -ahead }, 0), 1 + ahead * 0.4)
  }
}
