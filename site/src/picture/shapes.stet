// Everything that stands on the ground is put together from a few simple forms, seen from above.
import gpu
import graphics as g
import shading {
  Quad, Rgb, Rgba, Vec2, floor, fract, noise, rgba, saturate, sign, sin, smoothstep, vec2,
}
import ../rules/pose { Pose }
import ./lighting { Lighting }
import ./sky { Sky }
import ./track { half_gauge, steel }

// A `barrel` lies on its side, and a `panel` is a length of track that hasn't been laid. A `light`
// shines by itself.
pub type Form =
  | slab
  | planks
  | cobbles
  | furrows
  | roof
  | barrel
  | dome
  | hull
  | panel
  | bush
  | puff
  | light

// `half` is half its length and width. It casts the shadow of something that reaches from `base`
// to `top` above the ground.
pub data Shape { form: Form, at: Vec2, forward: Vec2, half: Vec2, color: Rgba, base: F32, top: F32 }

pub data Lamp { at: Vec2, reach: F32 }

// Later shapes cover earlier ones.
pub data Scene { shapes: List<Shape> = [], lamps: List<Lamp> = [] }

pub fn Scene.add(
  edit self,
  form: Form,
  pose: Pose,
  size: Vec2,
  color: Rgb,
  top: F32 = 0,
  base: F32 = 0,
  alpha: F32 = 1,
) {
  @shapes.push(Shape {
    form,
    at: pose.at,
    forward: pose.forward(),
    half: size / 2,
    color: color.with_alpha(alpha),
    base,
    top,
  })
}

// Adds some shapes, and makes them all partly clear.
pub fn Scene.add_faded(edit self, alpha: F32, add: fn(edit Scene)) {
  first = @shapes.size
  add(edit self)
  for edit shape in @shapes[first..] { shape.color.a *= alpha }
}

// A lamp lights what's around it after dark.
pub fn Scene.add_lamp(edit self, at: Vec2, reach: F32) { @lamps.push(Lamp { at, reach }) }

// How far a point is outside the shape. `local` is measured along it and across it.
fn Shape.outside(self, local: Vec2) -> F32 {
  if @form == :hull {
    // It's pointed at the bow, and cut off at the stern.
    along = (local.x / @half.x + 0.15).abs() / 1.15
    return max(local.y.abs() - @half.y * (1 - along * along * along), local.x.abs() - @half.x)
  }

  rounding =
    min(@half.x, @half.y) * (if @form is :dome | :bush | :puff | :light { 1 } else { 0.06 })
  corner = local.abs() - @half + rounding
  wear: F32 = match @form {
    :bush => noise(local * 2.6 / @half.x + @at * 9) * @half.x * 0.35
    :cobbles => noise(local * 0.6) * 0.9 + noise((local * 4).map(floor)) * 0.5
    else => 0
  }

  corner.max(Vec2.zero()).length() + min(max(corner.x, corner.y), 0) - rounding + wear
}

fn Shape.to_local(self, offset: Vec2) -> Vec2 { vec2(offset.dot(@forward), @forward.cross(offset)) }

fn Shape.slope(self, local: Vec2) -> Vec2 {
  outward = local / @half
  match @form {
    :roof => vec2(0, sign(local.y) * -0.6)
    :barrel => vec2(0, -outward.y)
    :dome => outward * -0.8
    :bush => outward * -0.7
    :puff => outward * -0.3
    else => Vec2.zero()
  }
}

fn Shape.surface(self, local: Vec2, sky: Sky) -> Rgb {
  detail = smoothstep(0.12, 0.04, sky.pixel)
  color = @color.rgb()
  match @form {
    :planks => color * (1 + (noise(@at + floor(local.x * 6) * 1.7) - 0.5) * 0.6 * detail)
    :cobbles => color
      * (0.84 + noise(local * 0.5) * 0.3 + (noise((local * 4).map(floor)) - 0.5) * 0.14 * detail)
    :furrows => color * (
      0.88 + noise(local + @at) * 0.16
        + sin(local.y * 21) * 0.18 * smoothstep(0.14, 0.07, sky.pixel)
    )
    :hull => color * (1 + sin(local.y * 40) * 0.1 * detail)
    :roof => color
      * (0.9 - sign(local.y) * 0.13 + sin(local.y * 55) * 0.09 * smoothstep(0.05, 0.02, sky.pixel))
    :barrel => color + smoothstep(0.5, 0, (local.y / @half.y + 0.25).abs()) * 0.06
    :bush => color * (0.6 + noise(local * 6 + @at) * 0.8)
    :panel => {
      gap = sky.cover(0.075 - (fract(local.x * 4.6) - 0.5).abs() / 4.6) * detail
      rail = sky.cover((local.y.abs() - half_gauge * 0.85).abs() - 0.025)
      (color * (1 - gap * 0.75)).mix(steel, rail)
    }
    else => color
  }
}

fn Shape.color_at(self, pixel: g.Fragment, lighting: Lighting) -> Rgba {
  local = @to_local(pixel.position_2d() - @at)
  cover = if @form == :puff {
    smoothstep(
      1,
      0.55,
      local.length() / @half.x + noise(local * 2.5 / @half.x + @forward * 9) * 0.35,
    )
  } else {
    lighting.sky.cover(@outside(local))
  }

  lit = lighting.above_ground(pixel, @surface(local, lighting.sky), @slope(local).rotate(@forward))
  (if @form == :light { @color.rgb() } else { lit }).with_alpha(@color.a * cover)
}

// A shadow is the shape dragged away from the sun. A few guesses find how far it has to be dragged
// to come nearest to the point.
fn Shape.shadow_at(self, point: Vec2, sky: Sky) -> F32 {
  local = @to_local(point - @at - sky.shadow * @base)
  drag = @to_local(sky.shadow * max(@top - @base, 0.01))
  var nearest = Vec2.zero(), dragged = local
  for _ in 0..4 {
    dragged = local - drag * saturate((local - nearest).dot(drag) / drag.length_squared())
    nearest = dragged.min(@half * 0.9).max(@half * -0.9)
  }

  blur = sky.pixel + (if @form == :puff { @half.x * 0.5 } else { 0.03 })
  smoothstep(sky.pixel, -blur, @outside(dragged)) * @color.a
}

fn Shape.quad(self, center: Vec2, margin: Vec2) -> Quad {
  reach = @half + margin
  Quad { center, across: @forward * reach.x, down: @forward.perpendicular() * reach.y }
}

fn Shape.shadow_quad(self, sky: Sky) -> Quad {
  if @top == 0 { return Quad.square(@at, 0) }
  drag = @to_local(sky.shadow * (@top - @base))
  @quad(@at + sky.shadow * ((@top + @base) / 2), drag.abs() / 2 + sky.pixel + 0.1)
}

pub fn draw(edit pass: g.RenderPass, shapes: gpu.Buffer<Shape>, lighting: Lighting) {
  margin = vec2(1, 1) * (lighting.sky.pixel + 0.1)
  pass.draw_quads(
    shapes,
    :alpha,
    shape => shape.quad(shape.at, margin),
    (pixel, shape) => shape.color_at(pixel, lighting),
  )
}

// Draws shapes that lie flat, so that the shadows of the others fall on them.
pub fn draw_flat(edit pass: g.RenderPass, shapes: gpu.Buffer<Shape>, lighting: Lighting) {
  sky = lighting.sky
  pass.draw_quads(
    shapes,
    :alpha,
    shape => shape.quad(shape.at, vec2(sky.pixel, sky.pixel)),
    (pixel, shape) => {
      local = shape.to_local(pixel.position_2d() - shape.at)
      cover = shape.color.a * sky.cover(shape.outside(local))
      lighting.on_ground(pixel, shape.surface(local, sky).with_alpha(cover))
    },
  )
}

// These two draw on the map that a Lighting reads.
pub fn cast_shadows(edit pass: g.RenderPass, shapes: gpu.Buffer<Shape>, sky: Sky) {
  pass.draw_quads(
    shapes,
    :max,
    shape => shape.shadow_quad(sky),
    (pixel, shape) => rgba(shape.shadow_at(pixel.position_2d(), sky), 0, 0, 0),
  )
}

pub fn shine(edit pass: g.RenderPass, lamps: [Lamp], sky: Sky) {
  pass.draw_quads(
    gpu.Buffer.of(lamps),
    :add,
    lamp => Quad.square(lamp.at, lamp.reach),
    (pixel, lamp) => {
      nearness = saturate(1 - (pixel.position_2d() - lamp.at).length() / lamp.reach)
      rgba(0, nearness * nearness * nearness * sky.night, 0, 1)
    },
  )
}
