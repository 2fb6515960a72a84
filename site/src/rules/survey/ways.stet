// Finds a way to a point, for a click or for the engineer, by trying strokes that lead there.
part of survey

// A way starts from a line's end, or from one joint in every `start_spacing`.
const start_spacing = 3
const most_starts_tried = 10

// How far a stroke bows out to one side, as a share of its length.
const bows: [F32; _] = [0.06, -0.06, 0.2, -0.2, 0.4, -0.4]

// Finds a way from the railway to within `reach` of a point. It tries the likeliest starts first,
// and bows the line out to either side to get round what's in the way.
pub fn find_way(plan: Plan, goal: Vec2, reach: F32) -> Draft? {
  var starts = plan.joints_near(goal, 2 * land.east_edge)
  starts.retain(
    joint => (joint.index % start_spacing == 0 or joint.index == plan.line(joint.line).size())
      and can_start_at(plan, joint)
  )
  starts.sort_by(joint => effort(plan, joint, goal))
  var tries = most_starts_tried
  for start in starts {
    if tries == 0 { break }
    if uses_up_a_try(plan, start) { tries -= 1 }
    for bow in bows {
      draft =
        follow(plan, start, bowed_stroke(plan.pose_at(start).offset(3, 0), goal, bow)) else continue
      if distance(draft.end(), goal) <= reach { return draft }
    }
  }

  none
}

// Roughly how many rails it would take from a joint to a point, counting those for turning.
fn effort(plan: Plan, start: Joint, goal: Vec2) -> F32 {
  pose = plan.pose_at(start)
  to_keep = max(start.index - plan.line(start.line).goal, 0)
  distance(pose.at, goal) + pose.bearing_to(goal).abs() * 9 + F32(to_keep - head_start(plan, start))
}

fn bowed_stroke(from: Vec2, to: Vec2, bow: F32) -> List<Vec2> {
  List.filled_by(40, k => {
    t = F32(k + 1) / 40
    from.mix(to, t) + (to - from).perpendicular() * (bow * sin(t * pi))
  })
}
