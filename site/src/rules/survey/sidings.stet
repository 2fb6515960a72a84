// Finds room for a siding.
part of survey

const siding_offset: F32 = 0.9

// A siding as near to a point as there's room for one.
pub fn siding_near(plan: Plan, point: Vec2, reach: F32) -> Draft? {
  claim if result is some(draft) { is_well_sited(plan, draft) }

  for middle in plan.joints_near(point, reach) {
    start = Joint { ..middle, index: middle.index - siding_lengths / 2 }
    side: F32 = if plan.pose_at(middle).bearing_to(point) < 0 { -1 } else { 1 }
    if siding_at(plan, start, side) is some(draft) { return draft }
    if siding_at(plan, start, -side) is some(draft) { return draft }
  }

  none
}

// A siding keeps off the river, and its loop is on open land with room to pass all other track
// but the stretch that it lies beside.
spec fn is_well_sited(plan: Plan, siding: Draft) -> Bool {
  siding.poses.size == siding_lengths + 1
    and (every pose in siding.poses { not land.needs_trestle(pose.at) })
    and every pose in siding.poses[taper_lengths..=siding_lengths - taper_lengths] {
      land.is_open(pose.at) and is_apart_from_other_track(plan, siding.start, pose.at)
    }
}

spec fn is_apart_from_other_track(plan: Plan, start: Joint, point: Vec2) -> Bool {
  every id, line in plan.lines {
    every joint, pose in line.poses {
      (id == start.line and 0 <= joint - start.index <= siding_lengths)
        or (pose.at - point).length_squared() >= 1.44
    }
  }
}

// `side` is 1 for the right of the line, looking away from the port, and -1 for the left.
fn siding_at(plan: Plan, start: Joint, side: F32) -> Draft? {
  claim if result is some(draft) { is_well_sited(plan, draft) }

  parent = plan.line(start.line)
  fits = start.index >= turnout_lengths and start.index + siding_lengths <= parent.goal
  if parent.is_siding or not fits or not is_plain_track(plan, start, siding_lengths) { return none }

  poses = List.filled_by(siding_lengths + 1, k => beside(parent.poses[start.index + k], k, side))
  has_room = poses[taper_lengths..poses.size - taper_lengths].all(
    pose => land.is_open(pose.at) and has_passing_room(plan, start, pose.at)
  )

  if not has_room or poses.any(pose => land.needs_trestle(pose.at)) { return none }
  Draft { kind: :siding, start, poses }
}

// The parent counts too, beyond the siding's ends, since it may double back.
fn has_passing_room(plan: Plan, start: Joint, point: Vec2) -> Bool {
  claim if result { is_apart_from_other_track(plan, start, point) }

  parent = plan.line(start.line).poses
  is_clear_of(parent[..start.index], point, passing_room)
    and is_clear_of(parent[start.index + siding_lengths + 1..], point, passing_room)
    and plan.lines.all(
      (id, line) => id == start.line or is_clear_of(line.poses, point, passing_room)
    )
}

// The pose of a siding's joint, from that of the parent's joint beside it.
pub fn beside(parent: Pose, joint: Int, side: F32) -> Pose {
  from_end = min(joint, siding_lengths - joint)
  offset = siding_offset * smoothstep(0, F32(taper_lengths), F32(from_end))
  swing: F32 = if from_end != 1 { 0 } else if joint == 1 { 0.6 } else { -0.6 }
  Pose { at: parent.offset(0, side * offset), heading: parent.heading + side * swing }
}
