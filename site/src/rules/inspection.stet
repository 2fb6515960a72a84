// Looks over a railway that's been read from a save. Its type has already seen to the proved rules.
// These are the other things that play takes for granted, and would panic or hang without.
import ./dispatcher { train_lengths }
import ./land { east_edge, half_height, townsites }
import ./plan { Joint, Line, Plan, main_line, siding_lengths, turnout_lengths }
import ./pose { Pose, Span, distance }
import ./railway { Railway, Train, crane_ticks, top_speed }
import ./routes
import ./stock { every_train, wagons_per_train }
import ./survey
import ./towns { Town, granary_size }
import ./works { Machine, most_scars, work_per_length }
import ./yard

// No count gets this far in a thousand years of play, and one that starts here won't overflow.
pub const largest_count = 1_000_000_000_000_000

// Lines stay two lengths apart, so the map has no room for more joints than this.
const most_joints = (east_edge * half_height).to_int_clamped()

// In radians for each length. The sharpest is a turnout on the inside of a curve.
const sharpest_bend: F32 = 0.5

// Another browser's sines may differ in their last digits.
const rounding: F32 = 0.01

pub fn passes(railway: Railway) -> Bool {
  (plan, stock, scars) = (railway.plan, railway.stock, railway.works.scars)
  is_count(railway.ticks)
    and is_sound_plan(plan)
    and plan.lines.all((id, line) => stock.laid(id) <= line.size())
    and railway.works.machines.all((id, machine) => is_sound_machine(machine, stock.laid(id)))
    and scars.size <= most_scars
    and scars.all(is_sound_scar)
    and railway.trains.all(is_sound_train)
    and every_train().all(id => is_sound_run(railway, id))
    and railway.towns.size == townsites.size
    and railway.towns.all(town => is_sound_town(railway, town))
    and is_count(railway.grain_shipped)
    and railway.towns.sum(town => town.grain_sent)
      == railway.grain_shipped + railway.trains.sum(train => train.grain)
}

fn is_count(number: Int) -> Bool { 0 <= number <= largest_count }

// ## Track

pub fn is_sound_plan(plan: Plan) -> Bool {
  is_count(plan.next_id)
    and plan.lines.keys().sum(id => plan.line(id).poses.size) <= most_joints
    and plan.lines.all((_, line) => is_sound_line(plan, line))
    and has_room_for_offshoots(plan)
}

// Each turnout and siding has a stretch of its parent to itself.
fn has_room_for_offshoots(plan: Plan) -> Bool {
  var taken = Set<Joint>()
  for _, line in plan.lines {
    fork = line.fork else continue
    for along in 0..(if line.is_siding { siding_lengths } else { turnout_lengths }) {
      joint = Joint { ..fork, index: fork.index + along }
      if joint.index < turnout_lengths or taken.has(joint) { return false }
      taken.add(joint)
    }
  }

  true
}

fn is_sound_line(plan: Plan, line: Line) -> Bool {
  if not (0 <= line.goal <= line.size() and line.side.abs() == 1) { return false }
  fork = line.fork else return not line.is_siding and runs_on_from(yard.throat, line.poses)
  parent = plan.lines.get(fork.line) else return false

  // The track that leads to a line is there, and is wanted for as long as the line is.
  alongside = if line.is_siding { siding_lengths } else { 0 }
  if fork.index > parent.size() - alongside { return false }
  if line.goal > 0 and fork.index + alongside > parent.goal { return false }
  if not line.is_siding { return runs_on_from(parent.poses[fork.index], line.poses) }
  (line.goal == 0 or line.goal == siding_lengths)
    and line.size() == siding_lengths
    and lies_beside(parent.poses[fork.index..], line)
}

// Each joint is one length on from the last, round a bend that a train could take.
fn runs_on_from(start: Pose, poses: [Pose]) -> Bool {
  is_same_pose(poses[0], start) and pose.spans(poses).all(span => {
    bend = span.to.heading - span.from.heading
    bend.abs() <= sharpest_bend
      and is_on_map(span.to)
      and is_same_pose(span.to, span.from.after_length(bend))
  })
}

fn lies_beside(parent: [Pose], siding: Line) -> Bool {
  for joint, it in siding.poses {
    if not is_same_pose(it, survey.beside(parent[joint], joint, siding.side)) { return false }
  }

  true
}

fn is_same_pose(one: Pose, other: Pose) -> Bool {
  distance(one.at, other.at) < rounding and (one.heading - other.heading).abs() < rounding
}

// The coast has bays, and a siding's taper may just pass the edge.
fn is_on_map(it: Pose) -> Bool {
  -20 < it.at.x < east_edge + 1 and it.at.y.abs() < half_height + 1 and it.heading.is_finite()
}

fn is_sound_scar(scar: Span) -> Bool {
  is_on_map(scar.from) and is_on_map(scar.to) and distance(scar.from.at, scar.to.at) < 2
}

fn is_sound_machine(machine: Machine, laid: Int) -> Bool {
  -work_per_length < machine.progress < work_per_length
    and (machine.progress >= 0 or laid > 0)
    and is_count(machine.idle_ticks)
}

// ## Trains and towns

fn is_sound_train(train: Train) -> Bool {
  has_fit_errand = match train.errand {
    none => train.stage == :resting
    some(:supply(_)) => train.stage != :resting
    some(:salvage(_)) => train.stage is not :resting | :loading
    some(:harvest(town)) => train.stage is not :resting | :loading and 0 <= town < townsites.size
  }

  has_fit_errand
    and 0 <= train.grain <= wagons_per_train
    and 0 <= train.speed <= top_speed
    and is_count(train.ticks)
    and is_count(train.waited)
    and (train.stage is not :loading | :unloading or train.ticks < crane_ticks)
}

// A train needs room behind its work to get back into the yard. Trains are kept apart by the blocks
// that they hold, so those have to be the right ones.
fn is_sound_run(railway: Railway, id: Int) -> Bool {
  run = railway.dispatcher.runs[id]
  is_clear_of_buffers =
    run.place.lengths.all(it => it.spot.line >= main_line or it.spot.index >= train_lengths)
  (run.place.kind == :yard or is_clear_of_buffers) and run.held.all(length => {
    (line, index) = (length.spot.line, length.spot.index)
    length.block
      == if line < main_line {
        routes.yard_road(id)[index].block
      } else {
        routes.block_of(railway.plan.line(line), index)
      }
  })
}

fn is_sound_town(railway: Railway, town: Town) -> Bool {
  0 <= town.grain <= granary_size
    and is_count(town.grain_sent)
    and 0 <= town.sent_lately <= town.grain_sent
    and 0 <= (town.last_served else 0) <= railway.ticks
    and (town.stop.map(stop => 0 < stop.index <= railway.stock.laid(stop.line)) else true)
}
