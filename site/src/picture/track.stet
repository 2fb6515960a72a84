// Track as it's laid, as it's planned, and as it's remembered by the land.
import gpu
import graphics as g
import shading {
  Quad, Rgb, Rgba, Vec2, floor, fract, mix, noise, smoothstep, srgb, transparent, vec2,
}
import ../rules/land
import ../rules/plan { Line }
import ../rules/pose { Span, spans }
import ../rules/railway { Railway }
import ../rules/stock { train_count }
import ../rules/yard
import ./lighting { Lighting }
import ./sky { Sky }

pub const half_gauge: F32 = 0.18
pub const steel = srgb(0xd5dbe0)
pub const tie_wood = srgb(0x4a3020)
const ballast = srgb(0x8d7c68)
const trestle_wood = srgb(0x8a5c34)
const bare_earth = srgb(0xebe0bd)
const night_gleam = srgb(0xc6b9a0)

// A line that's painted along a length of track. It's solid if `gaps` is 0, and dashed if it's
// more.
pub data Mark { span: Span, color: Rgba, width: F32, gaps: F32 = 0 }

pub fn laid_track(railway: Railway) -> List<Span> {
  var track = List<Span>()
  for road in 0..train_count {
    track += spans(List.filled_by(yard.road_lengths + 1, k => yard.pose_on_road(road, F32(k))))
  }

  for _, line in railway.plan.lines { track += spans(line.poses[..=lengths_shown(railway, line)]) }
  track
}

// A length that's being lifted is drawn on its machine's hook.
pub fn lengths_shown(railway: Railway, line: Line) -> Int {
  railway.stock.laid(line.id) - (if railway.works.machine(line.id).progress < 0 { 1 } else { 0 })
}

fn quad_around(span: Span, half_width: F32) -> Quad {
  along = (span.to.at - span.from.at) / 2
  Quad {
    center: span.from.at + along,
    across: along * (1.2 + half_width * 0.6),
    down: along.normalize_or_zero().perpendicular() * (half_width + 0.1),
  }
}

// Where a point is on a span: x runs from 0 to 1 along it, and y is the distance from its center
// line. It's none beyond either end, so that spans meet without a seam.
fn locate(span: Span, point: Vec2) -> Vec2? {
  past_start = (point - span.from.at).dot(span.from.forward())
  past_end = (point - span.to.at).dot(span.to.forward())
  if past_start < 0 or past_end >= 0 { return none }
  t = past_start / (past_start - past_end)
  center = span.from.toward(span.to, t)
  vec2(t, center.forward().cross(point - center.at).abs())
}

// Each layer is drawn for all the track before the next, so that the rails of a turnout lie on top.
pub fn draw(edit pass: g.RenderPass, track: [Span], lighting: Lighting) {
  (lengths, sky) = (gpu.Buffer.of(track), lighting.sky)
  pass.draw_quads(
    lengths,
    :alpha,
    span => quad_around(span, 0.8 + sky.pixel * 3),
    (pixel, span) => {
      lighting.on_ground(
        pixel,
        bed(pixel.position_2d(), try locate(span, pixel.position_2d()), sky),
      )
    },
  )

  pass.draw_quads(
    lengths,
    :alpha,
    span => quad_around(span, 0.45),
    (pixel, span) => {
      lighting.on_ground(pixel, ties(span, try locate(span, pixel.position_2d()), sky))
    },
  )

  pass.draw_quads(
    lengths,
    :alpha,
    span => quad_around(span, 0.35 + sky.pixel),
    (pixel, span) => {
      lit = lighting.on_ground(pixel, rails(try locate(span, pixel.position_2d()), sky))
      lit.rgb().mix(night_gleam, after_dark(sky)).with_alpha(lit.a)
    },
  )
}

// Moonlight would lose the track in the grass. So after dark its rails gleam, on a bed that's dark
// enough and wide enough to show, even at dusk when they're no brighter than the ground.
fn after_dark(sky: Sky) -> F32 { smoothstep(0, 0.5, sky.night) }

fn bed(at: Vec2, local: Vec2, sky: Sky) -> Rgba {
  if land.needs_trestle(at) {
    stringers = (local.y - 0.36).abs() - 0.1
    bents = max((fract(local.x * 2) - 0.5).abs() / 2 - 0.06, local.y - 0.7)
    return trestle_wood.with_alpha(sky.cover(min(stringers, bents)))
  }

  gravel = mix(0.5, noise(at * 19), smoothstep(0.08, 0.03, sky.pixel))
  edge = max(0.42 + noise(at * 3) * 0.08 + gravel * 0.06, sky.pixel * 2.2 * after_dark(sky))
  shade = (0.8 + gravel * 0.4 + local.y * 0.4) * (1 - after_dark(sky) * 0.7)
  (ballast * shade).with_alpha(sky.cover(local.y - edge))
}

fn ties(span: Span, local: Vec2, sky: Sky) -> Rgba {
  whim = noise(span.from.at * 7 + floor(local.x * 4) * 3.3)
  tie = sky.cover((fract(local.x * 4) - 0.5).abs() / 4 - 0.065)

  // From far off the ties would shimmer, so they blur into a band, which is bolder than any scar.
  blurred = mix(tie, 0.85, smoothstep(0.05, 0.1, sky.pixel))
  (tie_wood * (0.7 + whim * 0.9)).with_alpha(blurred * sky.cover(local.y - 0.3 - whim * 0.05))
}

fn rails(local: Vec2, sky: Sky) -> Rgba {
  from_rail = (local.y - half_gauge).abs()
  shine = sky.cover(from_rail - 0.016) * smoothstep(0.3, 0.02, sky.pixel)
  (tie_wood * 0.5).mix(steel, shine).with_alpha(sky.cover(from_rail - 0.035))
}

pub fn draw_scars(edit pass: g.RenderPass, scars: [Span], lighting: Lighting) {
  pass.draw_quads(
    gpu.Buffer.of(scars),
    :alpha,
    span => quad_around(span, 0.7),
    (pixel, span) => {
      at = pixel.position_2d()
      lighting.on_ground(pixel, scar(at, try locate(span, at), lighting.sky))
    },
  )
}

// Grass creeps in from the edges, and the prints of the ties still show. It fades at night, so that
// it isn't taken for track.
fn scar(at: Vec2, local: Vec2, sky: Sky) -> Rgba {
  if land.from_river(at) < 0.1 { return transparent }
  prints = sky.cover(max((fract(local.x * 4) - 0.5).abs() / 4 - 0.05, local.y - 0.3))
  bareness =
    smoothstep(0.62, 0.38, local.y + noise(at * 3.5) * 0.2) * (0.45 + noise(at * 0.8) * 0.25)
  shade = (1 - prints * smoothstep(0.1, 0.04, sky.pixel) * 0.25) * (1 - after_dark(sky) * 0.3)
  (bare_earth * shade).with_alpha(bareness)
}

// Marks aren't part of the land, so they're as easy to read by night as by day.
pub fn draw_marks(edit pass: g.RenderPass, marks: [Mark], sky: Sky) {
  pass.draw_quads(
    gpu.Buffer.of(marks),
    :alpha,
    mark => quad_around(mark.span, mark.width / 2 + sky.pixel),
    (pixel, mark) => {
      local = try locate(mark.span, pixel.position_2d())
      dash = if mark.gaps > 0 { sky.cover((local.x - 0.5).abs() - (1 - mark.gaps) / 2) } else { 1 }
      line = sky.cover(local.y - max(mark.width / 2, sky.pixel * 0.8))
      (mark.color.rgb() * (1 - sky.night * 0.55)).with_alpha(mark.color.a * dash * line)
    },
  )
}
