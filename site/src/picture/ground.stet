// The prairie, its buttes and its water. What never changes is worked out once, into two textures.
// Those only cover the map, so the country beyond it is worked out as it's drawn.
import graphics as g
import shading {
  Rgb, Rgba, Vec2, direction, exp, floor, fract, mix, noise, rgba, saturate, sin, smoothstep, srgb,
  transparent, vec2,
}
import ../camera { bounds }
import ../rules/land
import ./sky { Sky, wind }

const dry_grass = srgb(0xbda35c)
const grass = srgb(0x909650)
const lush_grass = srgb(0x5c7d46)
const russet_grass = srgb(0xb08348)
const sand = srgb(0xdcc998)
const red_rock = srgb(0xa9583a)
const pale_rock = srgb(0xd59c68)
const shallows = srgb(0x63b0a6)
const deep_water = srgb(0x1d5573)
const foam = srgb(0xeef5ee)
const yellow_flower = srgb(0xf7dc5c)
const violet_flower = srgb(0xa88fd8)

const butte_height: F32 = 3.6

// `kinds` has the distances to water and to rock, and two measures of what grass grows. `slopes`
// has how the ground rises.
pub data Ground { kinds: g.Texture, slopes: g.Texture }

pub fn Ground.new() -> Ground {
  sampler = g.Sampler { repeats: false, mipmaps: false }
  kinds = g.create_texture_by_drawing(1200, 800, transparent, sampler: sampler, (edit pass) => {
    pass.camera = bounds
    pass.fill_with_alpha(:replace, pixel => kinds_at(pixel.position_2d()))
  })

  slopes = g.create_texture_by_drawing(600, 400, transparent, sampler: sampler, (edit pass) => {
    pass.camera = bounds
    pass.fill_with_alpha(:replace, pixel => slopes_at(pixel.position_2d()))
  })

  Ground { kinds, slopes }
}

// Noise with detail at several scales. Each is turned, so that no grid shows.
fn rough(at: Vec2) -> F32 {
  turn = direction(0.9) * 2.1
  finer = at.rotate(turn)
  finest = finer.rotate(turn)
  noise(at) * 0.5 + noise(finer) * 0.27 + noise(finest) * 0.15 + noise(finest.rotate(turn)) * 0.08
}

fn hills(at: Vec2) -> F32 { rough(at.rotate(direction(0.5)) * vec2(0.06, 0.04)) * 7 }

fn slopes_at(at: Vec2) -> Rgba {
  rise = vec2(hills(at + vec2(0.1, 0)), hills(at + vec2(0, 0.1))) - hills(at)
  rgba(rise.x * 6, rise.y * 6, 0, 0)
}

fn kinds_at(at: Vec2) -> Rgba {
  fresh_water = min(land.from_river(at), land.from_lakes(at))
  dampness = rough(at * 0.05 + 9) * 1.3
    + 0.42
    - hills(at) * 0.17
    - at.x * 0.0012
    + exp(-max(fresh_water, 0) * 0.2) * 0.55
  rgba(min(land.from_sea(at), fresh_water), land.from_buttes(at), dampness, rough(at * 0.16 + 40))
}

fn read(texture: g.Texture, at: Vec2) -> Rgba {
  texture.sample((at - bounds.top_left) / bounds.size)
}

// What kind of ground is at a point, and how its hills rise.
pub data Terrain { kinds: Rgba, rise: Vec2 }

pub fn Ground.terrain_at(self, at: Vec2) -> Terrain {
  if ((at - bounds.top_left) / bounds.size - 0.5).max_abs_component() > 0.5 {
    return Terrain { kinds: kinds_at(at), rise: slopes_at(at).rg() }
  }

  Terrain { kinds: read(@kinds, at), rise: read(@slopes, at).rg() }
}

// How high the rock is at this distance from a butte's edge: a skirt of scree, and then a cliff.
fn rock_height(from_edge: F32) -> F32 {
  butte_height * (smoothstep(1, -1.2, from_edge) * 0.35 + smoothstep(-0.5, -1.6, from_edge) * 0.65)
}

// There are no buttes beyond the map, nor at its edge, which is what's read for a point out there.
fn Ground.rock_at(self, at: Vec2) -> F32 { rock_height(read(@kinds, at).g) }

// How deep a point is in the shadow of a butte.
pub fn Ground.shade_at(self, at: Vec2, sky: Sky) -> F32 {
  if read(@kinds, at).g > 9 { return 0 }
  var shade: F32 = 0
  here = @rock_at(at)
  for k in 1..13 {
    rise = F32(k) * butte_height / 12
    shade = max(shade, smoothstep(0, 0.4, @rock_at(at - sky.shadow * rise) - here - rise))
  }

  shade
}

pub fn Ground.slope_at(self, at: Vec2, here: Terrain) -> Vec2 {
  rock = vec2(
    @rock_at(at + vec2(0.2, 0)) - @rock_at(at - vec2(0.2, 0)),
    @rock_at(at + vec2(0, 0.2)) - @rock_at(at - vec2(0, 0.2)),
  )

  here.rise * smoothstep(0, 4, here.kinds.r) + rock * 1.2
}

// The ground's own color, before it's lit.
pub fn Terrain.color_at(self, at: Vec2, sky: Sky) -> Rgb {
  kinds = @kinds
  (from_water, from_rock) = (kinds.r, kinds.g)
  if from_water < -0.5 { return water(at, -from_water, sky) }

  grain = noise(at.rotate(direction(0.4)) * vec2(1.3, 2.6))
  beach = mix(1.7, 0.35, smoothstep(10, 20, at.x))
  var color = prairie(at, kinds.b + (grain - 0.5) * 0.14, kinds.a, sky)
  color = color.mix(sand, smoothstep(0.25, -0.15, from_water - beach * (0.7 + grain * 0.5)))
  if from_rock < 3 {
    color = color.mix(rock(from_rock, grain), smoothstep(1.6, 0.4, from_rock + grain * 0.8))
  }

  if from_water < 0.5 {
    color = color.mix(water(at, max(-from_water, 0), sky), sky.cover(from_water))
  }

  color
}

fn prairie(at: Vec2, dampness: F32, patch: F32, sky: Sky) -> Rgb {
  // Each kind of grass keeps to its own ground, so the colors change in bands.
  band = (floor(dampness * 7) + smoothstep(0.3, 0.7, fract(dampness * 7))) / 7
  color = dry_grass
    .mix(grass, smoothstep(0.2, 0.65, band))
    .mix(lush_grass, smoothstep(0.6, 1.2, band))
    .mix(russet_grass, smoothstep(0.57, 0.6, patch - dampness * 0.2) * 0.3)

  // Gusts run across the grass, and show the pale side of the blades.
  downwind = vec2(at.dot(wind), at.cross(wind))
  gust =
    smoothstep(0.5, 0.95, noise(downwind * vec2(0.3, 0.09) + vec2(patch * 2 - sky.time * 0.55, 0)))
  blades = (noise(downwind * vec2(4, 13) - vec2(gust, 0)) - 0.5) * smoothstep(0.13, 0.03, sky.pixel)
  with_plants(color * (1 + gust * 0.15 + blades * 0.22), at, patch, sky)
}

// Each cell of a fine grid may have a tuft of sage or a flower somewhere in it.
fn with_plants(color: Rgb, at: Vec2, patch: F32, sky: Sky) -> Rgb {
  cell = (at * 1.6).map(floor)
  chance = noise(cell)
  center = (cell + vec2(fract(chance * 37), fract(chance * 91)) * 0.56 + 0.22) / 1.6
  gap = (at - center).length()
  is_near = smoothstep(0.22, 0.08, sky.pixel)
  spikes = sin((at.y - center.y).atan2(at.x - center.x + 0.0001) * 7 + chance * 400) * 0.035
  sage = sky.cover(gap - 0.06 - fract(chance * 53) * 0.04 - spikes)
    * saturate((patch - 0.42 - chance * 0.6) * 20)
  bloom = sky.cover(gap - 0.045 - spikes * 0.3) * saturate((0.42 - patch - chance * 0.25) * 30)
  flower = if fract(chance * 17) < 0.6 { yellow_flower } else { violet_flower }
  color.mix(lush_grass * 0.7, sage * 0.65 * is_near).mix(flower, bloom * is_near)
}

fn rock(from_edge: F32, grain: F32) -> Rgb {
  strata = red_rock.mix(pale_rock, noise(vec2(from_edge * 6, grain * 0.7)) * 0.8)
  top = pale_rock.mix(dry_grass, smoothstep(-1.8, -3.4, from_edge + grain))
  strata
      .mix(pale_rock, smoothstep(-0.3, 1, from_edge) * 0.7)
      .mix(top, smoothstep(-1.45, -1.6, from_edge))
    * (0.92 + grain * 0.16)
}

fn water(at: Vec2, depth: F32, sky: Sky) -> Rgb {
  swell = noise(at * vec2(0.9, 0.35) - vec2(sky.time * 0.4, 0))
  ripple = noise(at.rotate(direction(0.5)) * vec2(3.6, 1.7) + vec2(swell * 1.5, sky.time * -0.7))
  color = deep_water.mix(shallows, exp(-depth * 0.36)) * (0.88 + swell * 0.16 + ripple * 0.08)

  // Surf rolls in on the sea's shore only.
  surf = smoothstep(0.7, 1, sin(depth * 3.4 + sky.time * 1.1 + swell * 3))
    * smoothstep(2.8, 0.3, depth) * smoothstep(14, 10, at.x)
  glint = smoothstep(0.7, 1, ripple) * swell * swell * 0.09
  color.mix(foam, saturate(surf * ripple * 0.7 + glint + smoothstep(0.18, 0, depth) * 0.35))
}
