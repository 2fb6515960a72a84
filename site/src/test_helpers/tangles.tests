// Plans that are as crowded and as twisted as a player could make them.
import math { pi }
import shading { Vec2, direction, vec2 }
import ../rules/plan { Joint, Plan, main_line }
import ../rules/pose { Pose, distance }
import ../rules/stock { Share }
import ../rules/survey
import ../tools

// A stroke that runs straight from each corner to the next, with a point about every half length.
pub fn stroke_through(corners: [Vec2]) -> List<Vec2> {
  var stroke: List<Vec2> = [corners[0]]
  for k in 1..corners.size {
    steps = (distance(corners[k - 1], corners[k]) * 2).to_int_clamped(1, 999)
    for step in 1..=steps {
      stroke.push(corners[k - 1].mix(corners[k], F32(step) / F32(steps)))
    }
  }

  stroke
}

// A stroke that runs straight on from a pose, makes three quarters of a circle, and comes back over
// itself. It turns right if the radius is positive.
pub fn looped_stroke(from: Pose, straight: Int, radius: F32) -> List<Vec2> {
  bend = (1.5 * pi * radius.abs()).round().to_int_clamped(0, 200)
  var stroke = List<Vec2>(), pen = copy from
  for k in 0..2 * straight + bend {
    pen = pen.after_length(if straight <= k < straight + bend { 1 / radius } else { 0 })
    stroke.push(pen.at)
  }

  stroke
}

pub data Doodle { from: u8, straight: u8, radius: u8, turns_right: Bool }

// A main line, with a loop and a siding for each doodle that there's room for.
pub fn tangle(doodles: [Doodle]) -> Plan {
  var plan = Plan()
  port = Joint { line: main_line, index: 0 }
  plan.adopt(survey.follow(plan, port, [vec2(59, 0)]) else panic("no main line"))
  for doodle in doodles {
    joints = plan.joints_near(vec2(59, 0), 999)
    near = plan.pose_at(joints[doodle.from % joints.size]).at
    start = survey.start_near(plan, near, 99) else continue
    side: F32 = if doodle.turns_right { 1 } else { -1 }
    pen = plan.pose_at(start).after_length(side * 0.6)
    stroke = looped_stroke(pen, 8 + doodle.straight % 20, side * F32(4 + doodle.radius % 10))
    if survey.follow(plan, start, stroke) is some(draft) { plan.adopt(draft) }
    if survey.siding_near(plan, stroke[stroke.size - 1], 99) is some(siding) { plan.adopt(siding) }
  }

  plan
}

// Chooses a fork, and a joint up to three lengths past it.
pub data Cut { fork: u8, past: u8 }

pub fn Cut.joint_in(self, plan: Plan) -> Joint? {
  forks = plan.lines.values().filter(line => not line.is_siding).filter_map(line => line.fork)
  if forks.is_empty() { return none }
  fork = forks[@fork % forks.size]
  Joint { ..fork, index: min(fork.index + @past % 4, plan.line(fork.line).size()) }
}

// Leaves the plan as it will be once all that's beyond a joint has been lifted.
pub fn lift_back_to(edit plan: Plan, joint: Joint) {
  plan.abandon(joint)
  for id in plan.lines.keys() { plan.trim(id, Share {}) }
}

// A line is cut at a fork, and then sketched on in any direction. Its branch may be down to a
// stump.
pub data Redraw { cut: Cut, angle: u8, stump: u8 }

pub fn redraw(edit plan: Plan, redraws: [Redraw]) {
  for it in redraws {
    end = it.cut.joint_in(plan) else continue
    lift_back_to(edit plan, end)
    if it.stump % 4 == 3 and plan.offshoots(end.line).max_by(last => last.start) is some(branch) {
      lift_back_to(edit plan, Joint { line: branch.id, index: 1 + it.stump / 4 % 8 })
    }

    from = plan.pose_at(end)
    stroke = stroke_through([from.at, from.at + direction(from.heading + F32(it.angle) * 0.3) * 22])
    if tools.order_for_stroke(plan, stroke) is some(order) { plan.obey(order) }
  }
}
