// The machine at each end of track. It crawls ahead of the rails on its own treads, and its boom
// reaches back to take rails from a train and set them down.
import shading { Vec2, floor, fract, mix, saturate, sin, smoothstep, srgb, vec2 }
import ../rules/land
import ../rules/plan { Line }
import ../rules/pose { Pose, along_curve }
import ../rules/railway { Railway, hoist_ticks }
import ../rules/stock { trainload, wagonload }
import ../rules/works { work_per_length }
import ./shapes { Scene }
import ./trains { add_stack, brass, iron, lamp_glass }

const ochre = srgb(0xf2a71b)
const boom_white = srgb(0xf4ead2)
const buffer_red = srgb(0xc8281e)
const raft_wood = srgb(0xa88a62)
const denim = srgb(0x33507e)
const straw = srgb(0xf1dfa8)

// How far ahead of the end of track these parts are.
const deck_at: F32 = 0.95
const boiler_at: F32 = 1.95

// A machine with nothing left to do is packed away over this many ticks.
const packing_ticks: F32 = 90

// How far past a turnout there's room for a machine or buffers, and for a gang on both sides.
const machine_room: F32 = 3
const gang_room: F32 = 6.5

// Where two tracks part, in lengths along one of them. `free_side` is away from the other.
data Turnout { at: F32, free_side: F32 }

// The last branch with rails that leaves a line, or else the line's own start.
fn last_turnout(railway: Railway, line: Line) -> Turnout {
  branches =
    railway.plan.offshoots(line.id).filter(it => not it.is_siding and railway.stock.laid(it.id) > 0)
  last = branches.max_by(it => it.start) else return Turnout { at: 0, free_side: line.side }
  Turnout { at: F32(last.start), free_side: -railway.plan.line(last.id).side }
}

// How far along its line the work has got, counting the length that's in hand.
fn end_of_track(railway: Railway, line: Line) -> F32 {
  F32(railway.stock.laid(line.id))
    + F32(railway.works.machine(line.id).progress) / F32(work_per_length)
}

fn machine_pose(railway: Railway, line: Line) -> Pose {
  along_curve(line.poses, end_of_track(railway, line))
}

pub fn chimney(railway: Railway, line: Line) -> Vec2 {
  machine_pose(railway, line).offset(boiler_at, 0)
}

pub fn add_all(edit scene: Scene, railway: Railway) {
  for id, line in railway.plan.lines {
    if railway.stock.laid(id) + railway.stock.deck(id) == 0 { continue }
    presence = saturate(1 - F32(railway.works.machine(id).idle_ticks) / packing_ticks)
    has_room = end_of_track(railway, line) - last_turnout(railway, line).at >= machine_room
    if presence < 1 and has_room and not line.is_siding {
      add_buffers(edit scene, line.poses[railway.stock.laid(id)])
    }

    if presence > 0 {
      scene.add_faded(presence, (edit part) => add_works(edit part, railway, line))
    }
  }

  add_hoisted_rails(edit scene, railway)
}

pub fn add_buffers(edit scene: Scene, pose: Pose) {
  scene.add(:slab, pose.moved(0.08), vec2(0.16, 0.7), buffer_red, top: 0.3)
  scene.add(:slab, pose.moved(0.08), vec2(0.16, 0.24), boom_white)
}

// There's no room for a machine beside another line. So the gang lays a siding or a turnout by
// hand, from a stack that's out of the trains' way.
fn add_works(edit scene: Scene, railway: Railway, line: Line) {
  (machine, along) = (railway.works.machine(line.id), end_of_track(railway, line))
  pose = along_curve(line.poses, along)
  turnout = last_turnout(railway, line)
  past_turnout = if line.is_siding { 0 } else { along - turnout.at }
  room = smoothstep(machine_room - 0.75, machine_room + 0.75, past_turnout)
  deck = pose.moved(deck_at * room, turnout.free_side * (1 - room))
  add_raft(edit scene, pose)
  add_gang(edit scene, pose, along, if past_turnout < gang_room { turnout.free_side } else { none })
  scene.add_faded(room, (edit part) => add_crawler(edit part, pose, along))
  add_stack(
    edit scene,
    deck,
    railway.stock.deck(line.id) - (if machine.progress > 0 { 1 } else { 0 }),
  )

  // The rail in hand goes from the deck to its bed, or the other way if it's being lifted.
  (t, bed) = (fract(along), along_curve(line.poses, floor(along) + 0.5))
  carried = between(deck, bed, smoothstep(0.25, 0.85, t))
  if machine.progress != 0 {
    add_stack(edit scene, carried, 1, base: 0.6 * smoothstep(1, 0.7, t))
  }

  trolley = between(pose.moved(-0.5), carried, smoothstep(0, 0.25, t))
  scene.add_faded(room, (edit part) => add_boom(edit part, pose, trolley))

  scene.add_lamp(pose.offset(0.5, 0), 5.5)
}

fn between(from: Pose, to: Pose, t: F32) -> Pose {
  Pose { at: from.at.mix(to.at, t), heading: mix(from.heading, to.heading, t) }
}

// The machine and its gang cross the river on a raft.
fn add_raft(edit scene: Scene, pose: Pose) {
  afloat = smoothstep(2, 1.4, land.from_river(pose.at))
  scene.add(:planks, pose.moved(1.6), vec2(3, 2.2), raft_wood, alpha: afloat)
  for side in [F32(-0.9), 0.9] {
    scene.add(:planks, pose.moved(-1.2, side), vec2(2.7, 0.4), raft_wood, alpha: afloat)
  }
}

fn add_crawler(edit scene: Scene, pose: Pose, along: F32) {
  for side in [F32(-1), 1] {
    scene.add(:slab, pose.moved(1.4, side * 0.56), vec2(2, 0.24), iron, top: 0.25)
    for cleat in 0..8 {
      ahead = 0.42 + (F32(cleat) + fract(along * 4)) * 0.245
      scene.add(:slab, pose.moved(ahead, side * 0.56), vec2(0.06, 0.26), iron * 5)
    }

    blade = Pose { at: pose.offset(2.7, side * 0.33), heading: pose.heading - side * 0.95 }
    scene.add(:barrel, blade, vec2(0.9, 0.15), buffer_red, top: 0.3)
  }

  scene.add(:slab, pose.moved(1.45), vec2(2.15, 0.92), ochre, top: 0.45)
  scene.add(:slab, pose.moved(deck_at), vec2(1.04, 0.72), iron * 2)
  scene.add(:dome, pose.moved(boiler_at), vec2(0.74, 0.74), brass, top: 0.9)
  scene.add(:dome, pose.moved(boiler_at), vec2(0.64, 0.64), iron * 2)
  scene.add(:dome, pose.moved(boiler_at), vec2(0.24, 0.24), iron * 0.2, top: 1.5)
  scene.add(:light, pose.moved(2.48), vec2(0.1, 0.2), lamp_glass)
}

fn add_boom(edit scene: Scene, pose: Pose, trolley: Pose) {
  for side in [F32(-1), 1] {
    scene.add(:barrel, pose.moved(0.05, side * 0.46), vec2(2.9, 0.1), boom_white, top: 1.1, base: 1)
  }

  scene.add(:slab, pose.moved(-1.36), vec2(0.1, 1.02), boom_white, top: 1.1, base: 1)
  scene.add(:slab, trolley, vec2(0.18, 1.12), buffer_red, top: 1.2, base: 1.1)
}

// The gang walks on both sides if it can, and swings its hammers in time with the work.
fn add_gang(edit scene: Scene, pose: Pose, along: F32, safe_side: F32?) {
  for hand in 0..6 {
    side = safe_side else F32(hand % 2 * 2 - 1)
    at = pose.offset(-0.6 - F32(hand) * 0.33 + sin(along * 3 + F32(hand * 5)) * 0.1, side * 0.9)
    worker = Pose { at, heading: pose.heading - side * 1.4 }
    scene.add(
      :slab,
      worker.moved(0.16 + sin(along * 19 + F32(hand * 2)) * 0.07),
      vec2(0.26, 0.04),
      iron,
    )
    scene.add(
      :dome,
      worker,
      vec2(0.15, 0.29),
      if hand % 3 == 0 { buffer_red } else { denim },
      top: 0.45,
    )
    scene.add(:dome, worker, vec2(0.15, 0.15), straw)
  }
}

// The rail that's swinging over from a train to a machine, or back.
fn add_hoisted_rails(edit scene: Scene, railway: Railway) {
  for id, train in railway.trains {
    if train.stage != :working or train.ticks >= hoist_ticks { continue }
    (t, load) = (F32(train.ticks) / F32(hoist_ticks), railway.stock.loads[id])
    (line, rail, toward_deck) = match train.errand {
      some(:supply(it)) if load > 0 and railway.stock.deck(it) < trainload => (it, load - 1, t)
      some(:salvage(it)) if load < trainload and railway.stock.deck(it) > 0 => (it, load, 1 - t)
      else => continue
    }

    if not railway.is_at_machine(id, line) { continue }
    wagon = trains.vehicle(railway, id, trains.wagon_at(rail / wagonload))
    add_stack(
      edit scene,
      between(wagon, machine_pose(railway, railway.plan.line(line)).moved(deck_at), toward_deck),
      1,
      base: 0.7,
    )
  }
}
