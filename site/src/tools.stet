// What the player's pointer means with each tool.
import shading { Vec2 }
import ./rules/plan { Draft, Joint, Order, Plan, turnout_lengths }
import ./rules/pose { distance }
import ./rules/survey

pub type Tool = sketch | siding | lift

pub table hint(tool: Tool) -> Str {
  :sketch => "Drag out from the track to sketch a branch, or click where it should go."
  :siding => "Click a line to add a siding, where trains can pass."
  :lift   => "Click a line to lift it from there outward. Click it again to keep it."
}

pub table refusal(tool: Tool) -> Str {
  :sketch => "No line can be laid that way."
  :siding => "A siding needs nine lengths of plain track, on dry land."
  :lift   => "There's no track there to lift."
}

// Turnouts and sidings need room, so they slide this far along the track to find it.
pub const slack: F32 = 9

// The order that a click would give. It hits track that's within `reach`.
pub fn Tool.order_at(self, plan: Plan, point: Vec2, reach: F32) -> Order? {
  match self {
    :sketch => if plan.joints_near(point, reach).is_empty() {
      :build(try survey.find_way(plan, point, 3))
    } else {
      none
    }
    :siding => :build(try survey.siding_near(plan, point, slack))
    :lift => lift_or_keep(plan, try plan.joints_near(point, reach).first())
  }
}

fn lift_or_keep(plan: Plan, joint: Joint) -> Order {
  line = plan.line(joint.line)
  if joint.index >= line.goal and line.goal < line.size() {
    return :keep(Joint { ..joint, index: line.size() })
  }

  // Half a siding, or the stump of a branch, would be no use to anyone.
  takes_all = line.is_siding or joint.index <= turnout_lengths + 2
  :lift(Joint { ..joint, index: if takes_all { 0 } else { min(joint.index, line.goal - 1) } })
}

// A lift, with the plan from before it. The plan itself soon forgets track that's neither laid nor
// wanted.
pub data Lift { cut: Joint, before: Plan }

// Whether a click is on the line that was lifted, and within `reach` of the part that was given up.
pub fn Lift.is_under(self, point: Vec2, reach: F32) -> Bool {
  joints = @before.joints_near(point, reach)
  joints.first()?.line == @cut.line
    and joints.any(joint => joint.line == @cut.line and joint.index >= @cut.index)
}

// The order that a stroke from the track would give.
pub fn order_for_stroke(plan: Plan, stroke: [Vec2]) -> Order? {
  for start in survey.starts_for_stroke(plan, try stroke.first(), slack) {
    if draft_from(plan, start, stroke) is some(draft) { return :build(draft) }
  }

  none
}

fn draft_from(plan: Plan, start: Joint, stroke: [Vec2]) -> Draft? {
  // If the start had to slide, the line shouldn't go back for the part of the stroke that it
  // missed.
  slide = distance(plan.pose_at(start).at, stroke[0])
  rest = stroke[try stroke.find_where(point => distance(point, stroke[0]) > slide)..]
  survey.follow(plan, start, rest)
}
