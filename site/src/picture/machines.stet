// The machine at each end of track. It crawls ahead of the rails on its own treads, and its boom
// reaches back to take rails from a train and set them down.
import shading { Vec2, floor, fract, mix, saturate, sign, sin, smoothstep, srgb, vec2 }
import ../rules/land
import ../rules/plan { Line }
import ../rules/pose { Pose, along_curve }
import ../rules/railway { Railway, hoist_ticks }
import ../rules/stock { trainload, wagonload }
import ../rules/works { work_per_length }
import ./shapes { Scene }
import ./track
import ./trains { add_stack, brass, iron, lamp_glass }
import ./worksite { Worksite }

const ochre = srgb(0xf2a71b)
const boom_white = srgb(0xf4ead2)
const buffer_red = srgb(0xc8281e)
const raft_wood = srgb(0xa88a62)
const denim = srgb(0x33507e)
const straw = srgb(0xf1dfa8)

// How far ahead of the end of track these parts are.
const deck_at: F32 = 0.95
const boiler_at: F32 = 1.95

// A machine with nothing left to do is packed away over this many ticks.
const packing_ticks: F32 = 90

// The ground that each thing needs, along its line and across it.
const crawler_size = vec2(3, 1.5)
const raft_size = vec2(3, 2.2)
const boom_size = vec2(3, 1.24)
const stack_size = vec2(0.92, 0.6)
const worker_size = vec2(0.86, 0.72)
const buffers_size = vec2(0.16, 0.7)

// How far along its line the work has got, counting the length that's in hand.
fn end_of_track(railway: Railway, line: Line) -> F32 {
  F32(railway.stock.laid(line.id))
    + F32(railway.works.machine(line.id).progress) / F32(work_per_length)
}

fn machine_pose(railway: Railway, line: Line) -> Pose {
  along_curve(line.poses, end_of_track(railway, line))
}

pub fn chimney(railway: Railway, line: Line) -> Vec2 {
  machine_pose(railway, line).offset(boiler_at, 0)
}

// How much room there is for a line's machine, from 0 if the gang has to work by hand to 1.
fn room_for_machine(site: Worksite, pose: Pose) -> F32 {
  size = if afloat(pose) > 0 { raft_size } else { crawler_size }
  min(site.room_for(pose.moved(1.6), size), site.room_for(pose.moved(0.05), boom_size))
}

pub fn is_in_steam(railway: Railway, line: Line) -> Bool {
  if line.is_siding or not railway.works.machine(line.id).is_working { return false }
  site = Worksite(railway, line, track.laid_track(railway))
  room_for_machine(site, machine_pose(railway, line)) > 0
}

pub fn add_all(edit scene: Scene, railway: Railway) {
  laid_track = track.laid_track(railway)
  for id, line in railway.plan.lines {
    if railway.stock.laid(id) + railway.stock.deck(id) == 0 { continue }
    presence = saturate(1 - F32(railway.works.machine(id).idle_ticks) / packing_ticks)
    if presence == 0 and line.is_siding { continue }
    (site, end) = (Worksite(railway, line, laid_track), line.poses[railway.stock.laid(id)])
    if presence < 1 and not line.is_siding and site.has_room_for_buffers(end, buffers_size) {
      add_buffers(edit scene, end)
    }

    if presence > 0 {
      scene.add_faded(presence, (edit part) => add_works(edit part, railway, line, site))
    }
  }
}

pub fn add_buffers(edit scene: Scene, pose: Pose) {
  scene.add(:slab, pose.moved(0.08), buffers_size, buffer_red, top: 0.3)
  scene.add(:slab, pose.moved(0.08), vec2(0.16, 0.24), boom_white)
}

// There's no room for a machine beside other track, or in front of it. There the gang works by
// hand, from a stack that's out of the trains' way.
fn add_works(edit scene: Scene, railway: Railway, line: Line, site: Worksite) {
  (machine, along) = (railway.works.machine(line.id), end_of_track(railway, line))
  pose = along_curve(line.poses, along)
  room = if line.is_siding { 0 } else { room_for_machine(site, pose) }
  (on_machine, aside) =
    (pose.moved(deck_at), pose.moved(0, site.free_offset(pose, stack_size, line.side)))
  moving_over = between(aside, on_machine, room)
  deck = if site.room_for(moving_over, stack_size) > 0 { moving_over } else { aside }

  add_raft(edit scene, pose.moved(1.6), raft_size, afloat(pose) * room)
  add_raft(edit scene, aside, stack_size, afloat(pose) * (1 - room))
  add_gang(edit scene, line, along, site)
  scene.add_faded(room, (edit part) => add_crawler(edit part, pose, along))
  add_stack(
    edit scene,
    deck,
    railway.stock.deck(line.id) - (if machine.progress > 0 { 1 } else { 0 }),
  )

  // The rail in hand goes from the deck to its bed, or the other way if it's being lifted. It stays
  // on the stack for as long as it would be over other track.
  (t, bed) = (fract(along), along_curve(line.poses, floor(along) + 0.5))
  swing = smoothstep(0.25, 0.85, t)
  carried = between(deck, bed, swing)
  is_clear = min(site.room_for(bed, stack_size), site.room_for(carried, stack_size)) > 0
  if machine.progress != 0 {
    add_stack(
      edit scene,
      if is_clear { carried } else { deck },
      1,
      base: 0.6 * smoothstep(1, 0.7, t),
    )
  }

  trolley = between(pose.moved(-0.5), between(on_machine, bed, swing), smoothstep(0, 0.25, t))
  scene.add_faded(room, (edit part) => add_boom(edit part, pose, trolley))
  add_hoisted_rails(edit scene, railway, line.id, deck)

  scene.add_lamp(pose.offset(0.5, 0), 5.5)
}

fn between(from: Pose, to: Pose, t: F32) -> Pose {
  Pose { at: from.at.mix(to.at, t), heading: mix(from.heading, to.heading, t) }
}

// The machine and its gang cross the river on rafts.
fn afloat(pose: Pose) -> F32 { smoothstep(2, 1.4, land.from_river(pose.at)) }

fn add_raft(edit scene: Scene, pose: Pose, size: Vec2, alpha: F32) {
  scene.add(:planks, pose, size, raft_wood, alpha: alpha)
}

fn add_crawler(edit scene: Scene, pose: Pose, along: F32) {
  for side in [F32(-1), 1] {
    scene.add(:slab, pose.moved(1.4, side * 0.56), vec2(2, 0.24), iron, top: 0.25)
    for cleat in 0..8 {
      ahead = 0.42 + (F32(cleat) + fract(along * 4)) * 0.245
      scene.add(:slab, pose.moved(ahead, side * 0.56), vec2(0.06, 0.26), iron * 5)
    }

    blade = Pose { at: pose.offset(2.7, side * 0.33), heading: pose.heading - side * 0.95 }
    scene.add(:barrel, blade, vec2(0.9, 0.15), buffer_red, top: 0.3)
  }

  scene.add(:slab, pose.moved(1.45), vec2(2.15, 0.92), ochre, top: 0.45)
  scene.add(:slab, pose.moved(deck_at), vec2(1.04, 0.72), iron * 2)
  scene.add(:dome, pose.moved(boiler_at), vec2(0.74, 0.74), brass, top: 0.9)
  scene.add(:dome, pose.moved(boiler_at), vec2(0.64, 0.64), iron * 2)
  scene.add(:dome, pose.moved(boiler_at), vec2(0.24, 0.24), iron * 0.2, top: 1.5)
  scene.add(:light, pose.moved(2.48), vec2(0.1, 0.2), lamp_glass)
}

fn add_boom(edit scene: Scene, pose: Pose, trolley: Pose) {
  for side in [F32(-1), 1] {
    scene.add(:barrel, pose.moved(0.05, side * 0.46), vec2(2.9, 0.1), boom_white, top: 1.1, base: 1)
  }

  scene.add(:slab, pose.moved(-1.36), vec2(0.1, 1.02), boom_white, top: 1.1, base: 1)
  scene.add(:slab, trolley, vec2(0.18, 1.12), buffer_red, top: 1.2, base: 1.1)
}

// The gang walks on both sides if it can, and swings its hammers in time with the work.
fn add_gang(edit scene: Scene, line: Line, along: F32, site: Worksite) {
  for hand in 0..6 {
    post = along_curve(line.poses, along - 0.6 - F32(hand) * 0.33)
    right = site.free_offset(post, worker_size, F32(hand % 2 * 2 - 1) * 0.9)
    at = post.offset(sin(along * 3 + F32(hand * 5)) * 0.1, right)
    worker = Pose { at, heading: post.heading - sign(right) * 1.4 }
    add_raft(edit scene, post.moved(0, right), vec2(worker_size.x, 0.4), afloat(post))
    scene.add(
      :slab,
      worker.moved(0.16 + sin(along * 19 + F32(hand * 2)) * 0.07),
      vec2(0.26, 0.04),
      iron,
    )
    scene.add(
      :dome,
      worker,
      vec2(0.15, 0.29),
      if hand % 3 == 0 { buffer_red } else { denim },
      top: 0.45,
    )
    scene.add(:dome, worker, vec2(0.15, 0.15), straw)
  }
}

// The rail that's swinging over from a train to a line's deck, or back.
fn add_hoisted_rails(edit scene: Scene, railway: Railway, line: Int, deck: Pose) {
  on_deck = railway.stock.deck(line)
  for id, train in railway.trains {
    if train.stage != :working or train.ticks >= hoist_ticks { continue }
    (t, load) = (F32(train.ticks) / F32(hoist_ticks), railway.stock.loads[id])
    (rail, toward_deck) = match train.errand {
      some(:supply(it)) if it == line and load > 0 and on_deck < trainload => (load - 1, t)
      some(:salvage(it)) if it == line and load < trainload and on_deck > 0 => (load, 1 - t)
      else => continue
    }

    if not railway.is_at_machine(id, line) { continue }
    wagon = trains.vehicle(railway, id, trains.wagon_at(rail / wagonload))
    add_stack(edit scene, between(wagon, deck, toward_deck), 1, base: 0.7)
  }
}
