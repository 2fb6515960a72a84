// Turns a sketch into track that can be built: gentle curves, clear of the land's obstacles and of
// other track. This file says where new track may start. Its parts are in survey/: strokes.stet
// follows a stroke, ways.stet finds a way to a point, and sidings.stet sites a siding. forks.stet
// has all that's different about a line that ends at a fork.
import math { pi }
import shading { Vec2, clamp, sin, smoothstep }
import ./land
import ./plan {
  Draft, Joint, Line, Offshoot, Plan, main_line, siding_lengths, taper_lengths, turnout_lengths,
}
import ./pose { Pose, distance }

part survey/strokes, survey/ways, survey/sidings, survey/forks

// Open lines stay `clearance` apart. Sidings and turnouts may come as close as `passing_room`.
const clearance: F32 = 2
const passing_room: F32 = 1.2

// The nearest joint to a point, within `reach`, where new track could start.
pub fn start_near(plan: Plan, point: Vec2, reach: F32) -> Joint? {
  plan.joints_near(point, reach).first_where(joint => can_start_at(plan, joint))
}

fn can_start_at(plan: Plan, joint: Joint) -> Bool {
  line = plan.line(joint.line)
  if line.is_siding { return false }

  // The main line doesn't start with a turnout, so even a stump of it can be carried on.
  if joint.index == line.size() {
    return line.id == main_line or joint.index >= turnout_lengths
  }

  turnout_lengths <= joint.index <= line.size() - turnout_lengths
    and is_plain_track(plan, joint, turnout_lengths)
}

// Whether these lengths have no turnout or siding beside them.
fn is_plain_track(plan: Plan, from: Joint, lengths: Int) -> Bool {
  plan.offshoots(from.line).all(offshoot => {
    end = max(offshoot.end(), offshoot.start + turnout_lengths)
    end <= from.index or from.index + lengths <= offshoot.start
  })
}

fn is_clear_of(poses: [Pose], point: Vec2, gap: F32) -> Bool {
  poses.all(pose => (pose.at - point).length_squared() >= gap * gap)
}
