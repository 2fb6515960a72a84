// Finds room for the things at an end of track, so that no train can run into them.
import shading { Vec2, smoothstep, vec2 }
import ../rules/plan { Line }
import ../rules/pose { Pose, Span, distance, spans }
import ../rules/railway { Railway }
import ./track

// Nothing stands this near to the middle of a track. A train is 0.33 wide on each side.
const berth: F32 = 0.45

// The machine's boom and the rail in hand are over this many lengths of their own line.
const own_lengths = 4

// `own` is the last few lengths of the line that's being worked on, and `others` is all the rest of
// the laid track, on that line too.
pub type Worksite { own: List<Span>, others: List<Span> }

pub fn Worksite.new(railway: Railway, line: Line, laid_track: [Span]) -> Worksite {
  laid = track.lengths_shown(railway, line)
  own = spans(line.poses[max(laid - own_lengths, 0)..=laid])
  Worksite { others: laid_track.filter(span => not own.has(span)), own }
}

// How much room the other track leaves for a rectangle, from 0 for none to 1 for plenty.
pub fn Worksite.room_for(self, pose: Pose, size: Vec2) -> F32 {
  smoothstep(berth, berth + 0.35, gap_to(@others, pose, size))
}

// A siding may join its line right at the buffers, but no train comes that way.
pub fn Worksite.has_room_for_buffers(self, end: Pose, size: Vec2) -> Bool {
  gap_to(@others.filter(span => span.to.at != end.at), end, size) > berth
}

// How far to the right of a pose a rectangle can stand, off all the track. It's as `wanted` if
// there's room, or else as far to the other side, or else farther out.
pub fn Worksite.free_offset(self, pose: Pose, size: Vec2, wanted: F32) -> F32 {
  var offset = wanted
  loop {
    for right in [offset, -offset] {
      place = pose.moved(0, right)
      if min(gap_to(@own, place, size), gap_to(@others, place, size)) > berth { return right }
    }

    offset *= 1.15
  }
}

// How near the middle of some track comes to a rectangle. It's 1 at most, since that's plenty.
fn gap_to(lengths: [Span], pose: Pose, size: Vec2) -> F32 {
  (forward, reach) = (pose.forward(), size.length() / 2 + 2.5)
  var gap: F32 = 1
  for span in lengths {
    if distance(span.from.at, pose.at) > reach { continue }
    for step in 0..=4 {
      offset = span.from.toward(span.to, F32(step) / 4).at - pose.at
      outside = vec2(offset.dot(forward), forward.cross(offset)).abs() - size / 2
      gap = min(gap, outside.max(Vec2.zero()).length())
    }
  }

  gap
}
