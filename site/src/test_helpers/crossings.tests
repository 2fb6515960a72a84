// Looks for track that crosses other track. It goes by plain geometry, and uses none of the
// survey's clearances.
import shading { Vec2 }
import ../rules/plan { Plan }
import ../rules/pose { Span, distance, spans }

// A point by each place where a line crosses itself or another.
pub fn crossings(plan: Plan) -> List<Vec2> {
  track = plan.lines.values().flat_map(line => spans(line.poses))
  var found = List<Vec2>()
  for at, one in track {
    if track[..at].any(other => do_cross(one, other)) { found.push(one.from.at) }
  }

  found
}

fn do_cross(one: Span, other: Span) -> Bool {
  distance(one.from.at, other.from.at) < 3
    and straddles(one, other)
    and straddles(other, one)
    and not share_a_joint(one, other)
}

// Whether one span has an end on each side of the straight line through another.
fn straddles(one: Span, other: Span) -> Bool {
  along = other.to.at - other.from.at
  (near, far) = (along.cross(one.from.at - other.from.at), along.cross(one.to.at - other.from.at))
  near * far <= 0 and (near - far).abs() > 0.001
}

fn share_a_joint(one: Span, other: Span) -> Bool {
  [one.from.at, one.to.at].any(end => end == other.from.at or end == other.to.at)
}
