// Places along a track. The world's unit of distance is one length of track, and y runs south.
import shading { Vec2, direction, mix, vec2 }

pub data Pose { at: Vec2, heading: F32 }

// A save has hundreds of these, so each is written as just its three numbers.
pub Pose is StandIn {
  fn stand_in(self) -> (F32, F32, F32) { (@at.x, @at.y, @heading) }

  fn from_stand_in(take numbers: (F32, F32, F32)) -> Pose? {
    Pose { at: vec2(numbers.0, numbers.1), heading: numbers.2 }
  }
}

pub fn Pose.forward(self) -> Vec2 { direction(@heading) }

// The point that's this far ahead, and this far to the right.
pub fn Pose.offset(self, ahead: F32, right: F32) -> Vec2 {
  @at + Vec2 { x: ahead, y: right }.rotate(@forward())
}

pub fn Pose.moved(self, ahead: F32, right: F32 = 0) -> Pose {
  Pose { at: @offset(ahead, right), heading: @heading }
}

// The far end of one length of track that starts here, and bends right by `turn` radians.
pub fn Pose.after_length(self, turn: F32) -> Pose {
  Pose { at: @at + direction(@heading + turn / 2), heading: @heading + turn }
}

// How far to turn right to face a point, from -pi to pi.
pub fn Pose.bearing_to(self, point: Vec2) -> F32 {
  @forward().cross(point - @at).atan2(@forward().dot(point - @at))
}

// A place on the smooth curve from here to the next pose, as `t` goes from 0 to 1.
pub fn Pose.toward(self, next: Pose, t: F32) -> Pose {
  bow = (@forward() * (1 - t) - next.forward() * t) * (t * (1 - t) * distance(@at, next.at))
  Pose { at: @at.mix(next.at, t * t * (3 - 2 * t)) + bow, heading: mix(@heading, next.heading, t) }
}

// The place that's `along` lengths from the first pose. Past either end it carries straight on.
pub fn along_curve(poses: [Pose], along: F32) -> Pose {
  last = poses.size - 1
  if along <= 0 { return poses[0].moved(along) }
  if along >= F32(last) { return poses[last].moved(along - F32(last)) }
  index = along.floor().to_int_clamped(0, last - 1)
  poses[index].toward(poses[index + 1], along - F32(index))
}

// One length of track.
pub data Span { from: Pose, to: Pose }

pub fn spans(poses: [Pose]) -> List<Span> {
  List.filled_by(max(poses.size - 1, 0), k => Span { from: poses[k], to: poses[k + 1] })
}

// Thousands of spans are too slow to write out as decimals, and too long. So this gives their bits.
pub fn pack(lengths: [Span]) -> List<u8> {
  var bytes = List<u8>()
  for span in lengths {
    for pose in [span.from, span.to] {
      for number in [pose.at.x, pose.at.y, pose.heading] { bytes.put_le32(number.bits()) }
    }
  }

  bytes
}

const bytes_per_pose = 12

pub fn unpack(bytes: [u8]) -> List<Span>? {
  var lengths = List<Span>()
  for at in 0..bytes.size by 2 * bytes_per_pose {
    lengths.push(Span { from: try pose_in(bytes, at), to: try pose_in(bytes, at + bytes_per_pose) })
  }

  lengths
}

fn pose_in(bytes: [u8], at: Int) -> Pose? {
  (x, y, heading) = (try bytes.le32(at), try bytes.le32(at + 4), try bytes.le32(at + 8))
  Pose { at: vec2(F32.from_bits(x), F32.from_bits(y)), heading: F32.from_bits(heading) }
}

pub fn distance(from: Vec2, to: Vec2) -> F32 { (to - from).length() }

test "a curve passes through its poses, and carries straight on past them" {
  start = Pose { at: Vec2.zero(), heading: 0 }
  poses = [start, start.after_length(0.2)]
  expect distance(along_curve(poses, 0.999).at, poses[1].at) < 0.002
  expect 0.02 < along_curve(poses, 0.5).at.y < 0.03
  expect distance(along_curve(poses, 3).at, poses[1].offset(2, 0)) < 0.001
}
