// Turns a sketch into track that can be built: gentle curves, clear of the land's obstacles and of
// other track.
import math { pi }
import shading { Vec2, clamp, sin, smoothstep }
import ./land
import ./plan {
  Draft, Joint, Line, Offshoot, Plan, main_line, siding_lengths, taper_lengths, turnout_lengths,
}
import ./pose { Pose, distance }

// These are in radians for each length.
const sharpest_turn: F32 = 0.16
const turnout_turn: F32 = 0.2

// Open lines stay `clearance` apart. Sidings and turnouts may come as close as `passing_room`.
const clearance: F32 = 2
const passing_room: F32 = 1.2
const siding_offset: F32 = 0.9
const shortest_draft = 6

// A line steers for the first point of the stroke that's at least this far ahead.
const look_ahead: F32 = 3.5

// The nearest joint to a point, within `reach`, where new track could start.
pub fn start_near(plan: Plan, point: Vec2, reach: F32) -> Joint? {
  plan.joints_near(point, reach).first_where(joint => can_start_at(plan, joint))
}

// The same, but never at a line's end that's beside a turnout.
pub fn plain_start_near(plan: Plan, point: Vec2, reach: F32) -> Joint? {
  plan.joints_near(point, reach)
    .first_where(joint => can_start_at(plan, joint) and branch_at_end(plan, joint) is none)
}

fn can_start_at(plan: Plan, joint: Joint) -> Bool {
  line = plan.line(joint.line)
  if line.is_siding { return false }

  // The main line doesn't start with a turnout, so even a stump of it can be carried on.
  if joint.index == line.size() {
    return line.id == main_line or joint.index >= turnout_lengths
  }

  turnout_lengths <= joint.index <= line.size() - turnout_lengths
    and is_plain_track(plan, joint, turnout_lengths)
}

// If a line ends at this joint, the branch that has left it but hasn't yet got clear.
fn branch_at_end(plan: Plan, joint: Joint) -> Offshoot? {
  if joint.index != plan.line(joint.line).size() { return none }
  plan.offshoots(joint.line)
    .first_where(it => not it.is_siding and 0 <= joint.index - it.start < turnout_lengths)
}

// Whether these lengths have no turnout or siding beside them.
fn is_plain_track(plan: Plan, from: Joint, lengths: Int) -> Bool {
  plan.offshoots(from.line).all(offshoot => {
    end = max(offshoot.end(), offshoot.start + turnout_lengths)
    end <= from.index or from.index + lengths <= offshoot.start
  })
}

// Track that follows a stroke from `start` as well as it can, and stops short of anything in its
// way. It's none if that leaves too little to be worth building.
pub fn follow(plan: Plan, start: Joint, stroke: [Vec2]) -> Draft? {
  claim if result is some(draft) {
    draft.start == start and is_on_open_land(draft.poses) and keeps_its_distance(plan, draft.poses)
  }

  fork = branch_at_end(plan, start) else return steer(plan, start, stroke, Swerve {})
  branch = plan.line(fork.id)
  end = try stroke.last()

  // It swerves no more than it must. If the stroke goes across the branch, and there's no way round
  // that, a line from here would be no use.
  is_across = side_taken(branch.poses, stroke, clearance) == branch.side
  var cut_short: Draft? = none
  for lengths in [0, 1, 2, 4, 6, 8] {
    invariant if cut_short is some(draft) {
      draft.start == start
        and is_on_open_land(draft.poses)
        and keeps_its_distance(plan, draft.poses)
    }

    swerve = swerve_from(branch, start.index - fork.start, lengths)
    draft = steer(plan, start, stroke, swerve) else continue
    if distance(draft.end(), end) <= clearance { return draft }
    if is_across { continue }
    if is_clear_of(branch.poses, draft.end(), clearance + 1) { return draft }
    if cut_short is none { cut_short = draft }
  }

  cut_short
}

// The most that each of a line's first lengths may turn toward one side.
data Swerve { side: F32 = 1, limits: List<F32> = [] }

// For a line that ends this far `past` a fork. It turns hard away from the branch for some
// `lengths`, and parts from the rest of the turnout at least as fast as it did when that was built.
fn swerve_from(branch: Line, past: Int, lengths: Int) -> Swerve {
  var limits = List.filled(lengths, -sharpest_turn)
  for k in past + lengths..min(turnout_lengths, branch.size()) {
    limits.push(
      branch.side * (branch.poses[k + 1].heading - branch.poses[k].heading) - turnout_turn
    )
  }

  Swerve { side: branch.side, limits }
}

fn Swerve.limit(self, length: Int, turn: F32) -> F32 {
  most = @limits.get(length) else return turn
  @side * min(@side * turn, most)
}

fn steer(plan: Plan, start: Joint, stroke: [Vec2], swerve: Swerve) -> Draft? {
  claim if result is some(draft) {
    draft.start == start and is_on_open_land(draft.poses) and keeps_its_distance(plan, draft.poses)
  }

  is_extension = start.index == plan.line(start.line).size()
  var poses: List<Pose> = if is_extension {
    [plan.pose_at(start)]
  } else {
    try turnout(plan, start, stroke)
  }

  if not poses[1..].all(pose => is_clear_of_neighbors(plan, start, pose.at)) { return none }

  var aim = 0
  loop {
    here = poses[poses.size - 1]
    while aim < stroke.size - 1 and not is_worth_aiming_at(plan, poses, stroke[aim]) { aim += 1 }
    target = try stroke.get(aim)
    if aim == stroke.size - 1 and has_arrived(here, target) { break }

    // This is the bend of the circle that would take the line through its target.
    bearing = clamp(here.bearing_to(target), -1.5, 1.5)
    turn =
      clamp(2 * sin(bearing) / min(distance(here.at, target), 9), -sharpest_turn, sharpest_turn)
    next = here.after_length(swerve.limit(poses.size - 1, turn))
    if not has_room_for(plan, start, poses, next.at) { break }
    poses.push(next)
  }

  if poses.size <= shortest_draft { return none }
  Draft { kind: if is_extension { :extension } else { :branch }, start, poses }
}

spec fn is_on_open_land(poses: [Pose]) -> Bool {
  every joint in 1..poses.size { land.is_open(poses[joint].at) }
}

// Once it's past its turnout, a line never comes back near itself, or near any other line.
spec fn keeps_its_distance(plan: Plan, poses: [Pose]) -> Bool {
  every joint in turnout_lengths + 1..poses.size {
    is_two_lengths_from(poses[joint].at, poses[..joint - 3])
      and is_two_lengths_from_lines(poses[joint].at, plan)
  }
}

spec fn is_two_lengths_from_lines(point: Vec2, plan: Plan) -> Bool {
  every _, line in plan.lines { is_two_lengths_from(point, line.poses) }
}

spec fn is_two_lengths_from(point: Vec2, poses: [Pose]) -> Bool {
  every pose in poses { (pose.at - point).length_squared() >= 4 }
}

// A hand turns more sharply than a train, and a line that chased its every point would go in
// circles.
fn is_worth_aiming_at(plan: Plan, poses: [Pose], point: Vec2) -> Bool {
  here = poses[poses.size - 1]
  is_clear_of(poses[max(poses.size - 6, 0)..], point, look_ahead)
    and 2 * sin(min(here.bearing_to(point).abs(), 1.5)) < sharpest_turn * distance(here.at, point)
    and plan.lines.all((_, line) => is_clear_of(line.poses, point, clearance))
}

// A line doesn't circle back for an end that it has only just missed.
fn has_arrived(here: Pose, end: Vec2) -> Bool {
  gap = distance(here.at, end)
  gap < 0.6 or (gap < 8 and here.bearing_to(end).abs() > 1.5)
}

// The first lengths of a branch, which peel away from its parent on the side where the stroke goes.
fn turnout(plan: Plan, start: Joint, stroke: [Vec2]) -> List<Pose>? {
  claim if result is some(found) { found.size == turnout_lengths + 1 }

  parent = plan.line(start.line).poses[start.index..]
  side = try side_taken(parent, stroke, look_ahead)
  var poses: List<Pose> = [parent[0]]
  for k in 0..turnout_lengths {
    parent_turn = parent[k + 1].heading - parent[k].heading
    poses.push(poses[k].after_length(parent_turn + side * turnout_turn))
  }

  poses
}

// The side of a line where a stroke first gets this far from it: 1 for right, and -1 for left.
fn side_taken(line: [Pose], stroke: [Vec2], gap: F32) -> F32? {
  away = try stroke.first_where(point => line.all(pose => distance(pose.at, point) > gap))
  beside = try line.min_by(pose => distance(pose.at, away))
  if beside.bearing_to(away) < 0 { -1 } else { 1 }
}

fn has_room_for(plan: Plan, start: Joint, poses: [Pose], point: Vec2) -> Bool {
  claim if result { land.is_open(point) }
  claim if result and poses.size > turnout_lengths {
    is_two_lengths_from(point, poses[..poses.size - 3]) and is_two_lengths_from_lines(point, plan)
  }

  if poses.size <= turnout_lengths { return is_clear_of_neighbors(plan, start, point) }
  land.is_open(point)
    and is_clear_of(poses[..poses.size - 3], point, clearance)
    and plan.lines.all((_, line) => is_clear_of(line.poses, point, clearance))
}

// New track can't help being near the track that it starts from, so only the rest counts.
fn is_clear_of_neighbors(plan: Plan, start: Joint, point: Vec2) -> Bool {
  land.is_open(point) and plan.joints_near(point, passing_room).all(joint => {
    is_at_start =
      joint.line == start.line and (joint.index - start.index).abs() <= 2 * turnout_lengths
    is_in_turnout = branch_at_end(plan, start)?.id == joint.line and joint.index < turnout_lengths
    line = plan.line(joint.line)
    is_at_start or is_in_turnout or (line.is_siding and line.anchor() == start)
  })
}

fn is_clear_of(poses: [Pose], point: Vec2, gap: F32) -> Bool {
  poses.all(pose => (pose.at - point).length_squared() >= gap * gap)
}

// Finds a way from the railway to within `reach` of a point. It tries the likeliest starts first,
// and bows the line out to either side to get round what's in the way.
pub fn find_way(plan: Plan, goal: Vec2, reach: F32) -> Draft? {
  var starts = plan.joints_near(goal, 2 * land.east_edge)
  starts.retain(
    joint => (joint.index % 3 == 0 or joint.index == plan.line(joint.line).size())
      and can_start_at(plan, joint)
  )
  starts.sort_by(joint => effort(plan, joint, goal))
  var tries = 10
  for start in starts {
    // An end that's beside a turnout may have no room, so it doesn't use up a try.
    if tries == 0 { break }
    if branch_at_end(plan, start) is none { tries -= 1 }
    for bow in [F32(0.06), -0.06, 0.2, -0.2, 0.4, -0.4] {
      draft =
        follow(plan, start, bowed_stroke(plan.pose_at(start).offset(3, 0), goal, bow)) else continue
      if distance(draft.end(), goal) <= reach { return draft }
    }
  }

  none
}

// Roughly how many rails it would take from a joint to a point, counting those for turning.
fn effort(plan: Plan, start: Joint, goal: Vec2) -> F32 {
  pose = plan.pose_at(start)
  to_keep = max(start.index - plan.line(start.line).goal, 0)

  // A line that ends beside a turnout is ranked as if it reached past that. Otherwise its own
  // branch would have a head start.
  head_start = branch_at_end(plan, start).map(it => it.start + turnout_lengths - start.index) else 0
  distance(pose.at, goal) + pose.bearing_to(goal).abs() * 9 + F32(to_keep - head_start)
}

fn bowed_stroke(from: Vec2, to: Vec2, bow: F32) -> List<Vec2> {
  List.filled_by(40, k => {
    t = F32(k + 1) / 40
    from.mix(to, t) + (to - from).perpendicular() * (bow * sin(t * pi))
  })
}

// A siding as near to a point as there's room for one.
pub fn siding_near(plan: Plan, point: Vec2, reach: F32) -> Draft? {
  claim if result is some(draft) { is_well_sited(plan, draft) }

  for middle in plan.joints_near(point, reach) {
    start = Joint { ..middle, index: middle.index - siding_lengths / 2 }
    side: F32 = if plan.pose_at(middle).bearing_to(point) < 0 { -1 } else { 1 }
    if siding_at(plan, start, side) is some(draft) { return draft }
    if siding_at(plan, start, -side) is some(draft) { return draft }
  }

  none
}

// A siding keeps off the river, and its loop is on open land with room to pass all other track
// but the stretch that it lies beside.
spec fn is_well_sited(plan: Plan, siding: Draft) -> Bool {
  siding.poses.size == siding_lengths + 1
    and (every pose in siding.poses { not land.needs_trestle(pose.at) })
    and every pose in siding.poses[taper_lengths..=siding_lengths - taper_lengths] {
      land.is_open(pose.at) and is_apart_from_other_track(plan, siding.start, pose.at)
    }
}

spec fn is_apart_from_other_track(plan: Plan, start: Joint, point: Vec2) -> Bool {
  every id, line in plan.lines {
    every joint, pose in line.poses {
      (id == start.line and 0 <= joint - start.index <= siding_lengths)
        or (pose.at - point).length_squared() >= 1.44
    }
  }
}

// `side` is 1 for the right of the line, looking away from the port, and -1 for the left.
fn siding_at(plan: Plan, start: Joint, side: F32) -> Draft? {
  claim if result is some(draft) { is_well_sited(plan, draft) }

  parent = plan.line(start.line)
  fits = start.index >= turnout_lengths and start.index + siding_lengths <= parent.goal
  if parent.is_siding or not fits or not is_plain_track(plan, start, siding_lengths) { return none }

  poses = List.filled_by(siding_lengths + 1, k => beside(parent.poses[start.index + k], k, side))
  has_room = poses[taper_lengths..poses.size - taper_lengths].all(
    pose => land.is_open(pose.at) and has_passing_room(plan, start, pose.at)
  )

  if not has_room or poses.any(pose => land.needs_trestle(pose.at)) { return none }
  Draft { kind: :siding, start, poses }
}

// The parent counts too, beyond the siding's ends, since it may double back.
fn has_passing_room(plan: Plan, start: Joint, point: Vec2) -> Bool {
  claim if result { is_apart_from_other_track(plan, start, point) }

  parent = plan.line(start.line).poses
  is_clear_of(parent[..start.index], point, passing_room)
    and is_clear_of(parent[start.index + siding_lengths + 1..], point, passing_room)
    and plan.lines.all(
      (id, line) => id == start.line or is_clear_of(line.poses, point, passing_room)
    )
}

// The pose of a siding's joint, from that of the parent's joint beside it.
pub fn beside(parent: Pose, joint: Int, side: F32) -> Pose {
  from_end = min(joint, siding_lengths - joint)
  offset = siding_offset * smoothstep(0, F32(taper_lengths), F32(from_end))
  swing: F32 = if from_end != 1 { 0 } else if joint == 1 { 0.6 } else { -0.6 }
  Pose { at: parent.offset(0, side * offset), heading: parent.heading + side * swing }
}
