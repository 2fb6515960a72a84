// Lays track along a stroke, in curves that a train can take.
part of survey

// These are in radians for each length.
const sharpest_turn: F32 = 0.16
const turnout_turn: F32 = 0.2

const shortest_draft = 6

// A line steers for the first point of the stroke that's at least this far ahead.
const look_ahead: F32 = 3.5

// Track that follows a stroke from `start` as well as it can, and stops short of anything in its
// way. It's none if that leaves too little to be worth building.
pub fn follow(plan: Plan, start: Joint, stroke: [Vec2]) -> Draft? {
  claim if result is some(draft) {
    draft.start == start and is_on_open_land(draft.poses) and keeps_its_distance(plan, draft.poses)
  }

  if branch_at_end(plan, start) is some(branch) { return carry_on(plan, start, stroke, branch) }
  steer(plan, start, stroke, Swerve {})
}

// The most that each of a line's first lengths may turn toward one side. `beside` is a branch on
// that side, whose turnout they can't help being near.
data Swerve { side: F32 = 1, limits: List<F32> = [], beside: Int? = none }

fn Swerve.limit(self, length: Int, turn: F32) -> F32 {
  most = @limits.get(length) else return turn
  @side * min(@side * turn, most)
}

fn steer(plan: Plan, start: Joint, stroke: [Vec2], swerve: Swerve) -> Draft? {
  claim if result is some(draft) {
    draft.start == start and is_on_open_land(draft.poses) and keeps_its_distance(plan, draft.poses)
  }

  is_extension = start.index == plan.line(start.line).size()
  var poses: List<Pose> = if is_extension {
    [plan.pose_at(start)]
  } else {
    try turnout(plan, start, stroke)
  }

  if not poses[1..].all(pose => is_clear_of_neighbors(plan, start, swerve, pose.at)) { return none }

  var aim = 0
  loop {
    here = poses[poses.size - 1]
    while aim < stroke.size - 1 and not is_worth_aiming_at(plan, poses, stroke[aim]) { aim += 1 }
    target = try stroke.get(aim)
    if aim == stroke.size - 1 and has_arrived(here, target) { break }

    // This is the bend of the circle that would take the line through its target.
    bearing = clamp(here.bearing_to(target), -1.5, 1.5)
    turn =
      clamp(2 * sin(bearing) / min(distance(here.at, target), 9), -sharpest_turn, sharpest_turn)
    next = here.after_length(swerve.limit(poses.size - 1, turn))
    if not has_room_for(plan, start, swerve, poses, next.at) { break }
    poses.push(next)
  }

  if poses.size <= shortest_draft { return none }
  Draft { kind: if is_extension { :extension } else { :branch }, start, poses }
}

spec fn is_on_open_land(poses: [Pose]) -> Bool {
  every joint in 1..poses.size { land.is_open(poses[joint].at) }
}

// Once it's past its turnout, a line never comes back near itself, or near any other line.
spec fn keeps_its_distance(plan: Plan, poses: [Pose]) -> Bool {
  every joint in turnout_lengths + 1..poses.size {
    is_two_lengths_from(poses[joint].at, poses[..joint - 3])
      and is_two_lengths_from_lines(poses[joint].at, plan)
  }
}

spec fn is_two_lengths_from_lines(point: Vec2, plan: Plan) -> Bool {
  every _, line in plan.lines { is_two_lengths_from(point, line.poses) }
}

spec fn is_two_lengths_from(point: Vec2, poses: [Pose]) -> Bool {
  every pose in poses { (pose.at - point).length_squared() >= 4 }
}

// A hand turns more sharply than a train, and a line that chased its every point would go in
// circles.
fn is_worth_aiming_at(plan: Plan, poses: [Pose], point: Vec2) -> Bool {
  here = poses[poses.size - 1]
  is_clear_of(poses[max(poses.size - 6, 0)..], point, look_ahead)
    and 2 * sin(min(here.bearing_to(point).abs(), 1.5)) < sharpest_turn * distance(here.at, point)
    and plan.lines.all((_, line) => is_clear_of(line.poses, point, clearance))
}

// A line doesn't circle back for an end that it has only just missed.
fn has_arrived(here: Pose, end: Vec2) -> Bool {
  gap = distance(here.at, end)
  gap < 0.6 or (gap < 8 and here.bearing_to(end).abs() > 1.5)
}

// The first lengths of a branch, which peel away from its parent on the side where the stroke goes.
fn turnout(plan: Plan, start: Joint, stroke: [Vec2]) -> List<Pose>? {
  claim if result is some(found) { found.size == turnout_lengths + 1 }

  parent = plan.line(start.line).poses[start.index..]
  side = try side_taken(parent, stroke, look_ahead)
  var poses: List<Pose> = [parent[0]]
  for k in 0..turnout_lengths {
    parent_turn = parent[k + 1].heading - parent[k].heading
    poses.push(poses[k].after_length(parent_turn + side * turnout_turn))
  }

  poses
}

// The side of a line where a stroke first gets this far from it: 1 for right, and -1 for left.
fn side_taken(line: [Pose], stroke: [Vec2], gap: F32) -> F32? {
  away = try stroke.first_where(point => line.all(pose => distance(pose.at, point) > gap))
  beside = try line.min_by(pose => distance(pose.at, away))
  if beside.bearing_to(away) < 0 { -1 } else { 1 }
}

fn has_room_for(plan: Plan, start: Joint, swerve: Swerve, poses: [Pose], point: Vec2) -> Bool {
  claim if result { land.is_open(point) }
  claim if result and poses.size > turnout_lengths {
    is_two_lengths_from(point, poses[..poses.size - 3]) and is_two_lengths_from_lines(point, plan)
  }

  if poses.size <= turnout_lengths { return is_clear_of_neighbors(plan, start, swerve, point) }
  land.is_open(point)
    and is_clear_of(poses[..poses.size - 3], point, clearance)
    and plan.lines.all((_, line) => is_clear_of(line.poses, point, clearance))
}

// New track can't help being near the track that it starts from, so only the rest counts.
fn is_clear_of_neighbors(plan: Plan, start: Joint, swerve: Swerve, point: Vec2) -> Bool {
  land.is_open(point) and plan.joints_near(point, passing_room).all(joint => {
    is_at_start =
      joint.line == start.line and (joint.index - start.index).abs() <= 2 * turnout_lengths
    is_in_turnout = swerve.beside == joint.line and joint.index < turnout_lengths
    line = plan.line(joint.line)
    is_at_start or is_in_turnout or (line.is_siding and line.anchor() == start)
  })
}
