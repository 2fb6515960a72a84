// The towns' names, over the map.
import math { tau }
import shading { Vec2, direction, vec2 }
import ../area { Area, around }
import ../camera { Camera }
import ../rules/land { townsites }
import ../rules/railway { Railway }
import ../rules/towns { reach }

// These are in pixels. A name shrinks if it has no room.
const font_sizes = [15, 11]
const close_gap: F32 = 60

// These are in the world's units.
const town_radius: F32 = 4.5
const port = Area { low: vec2(0, -12), high: vec2(19, 11) }

// The sides of a town that are tried, in sixteenths of a turn from north.
const sides = [0, 8, 4, 12, 1, 15, 7, 9, 2, 14, 6, 10, 3, 13, 5, 11]

// `x` and `y` are its middle.
pub data Signpost {
  key name: Text,
  x: Int,
  y: Int,
  font_size: Int,
  is_served: Bool,
  has_been_reached: Bool,
}

// The signposts that have a place in the window. That depends only on the view and the plan, so
// they keep still while those do.
pub fn in_view(railway: Railway, camera: Camera) -> List<Signpost> {
  var shown = List<Signpost>(), taken = camera.panels
  taken.push(Area { low: camera.pixel_of(port.low), high: camera.pixel_of(port.high) })
  for _, line in railway.plan.lines {
    for pose in line.poses { taken.push(square(camera, pose.at, 1)) }
  }

  for id, town in railway.towns {
    (box, font_size) = find_place(id, camera, taken) else continue
    taken.push(box)
    shown.push(Signpost {
      name: townsites[id].name,
      x: box.middle().x.round().to_int_clamped(),
      y: box.middle().y.round().to_int_clamped(),
      font_size,
      is_served: town.stop is not none,
      has_been_reached: town.has_been_reached(),
    })
  }

  shown
}

// The first place round a town that's in the window and covers nothing, and the font size that
// fits.
fn find_place(town: Int, camera: Camera, taken: [Area]) -> (Area, Int)? {
  site = townsites[town]
  (middle, window) = (camera.pixel_of(site.at), Area { low: Vec2.zero(), high: camera.window })
  if not window.overlaps(square(camera, site.at, reach)) { return none }

  // From close by, the town's edge may be out of the window.
  edge = town_radius * camera.scale
  gaps: List<F32> = if edge > close_gap { [edge, close_gap] } else { [edge] }

  within = around(middle, size_of(site.name, font_sizes[0]) + edge)
  var obstacles = taken.filter(it => it.overlaps(within))
  for id, other in townsites {
    if id != town { obstacles.push(square(camera, other.at, town_radius)) }
  }

  for gap in gaps {
    for font_size in font_sizes {
      half = size_of(site.name, font_size) / 2
      for side in sides {
        away = direction(F32(side - 4) * tau / 16)
        box = around(middle + away * gap + half * away / away.max_abs_component(), half)
        if window.has(box) and not obstacles.any(it => it.overlaps(box)) { return (box, font_size) }
      }
    }
  }

  none
}

// The pixels round a point of the world, with a few to spare.
fn square(camera: Camera, at: Vec2, radius: F32) -> Area {
  around(camera.pixel_of(at), vec2(1, 1) * (radius * camera.scale + 2))
}

// Room for a name in the widest of the page's fonts, with its padding, and the tick that it may
// get.
fn size_of(name: Str, font_size: Int) -> Vec2 {
  vec2(F32(name.size) * 0.55 + 2.1, 1.5) * F32(font_size)
}

pub view Signposts(shown: [Signpost]) {
  for post in shown {
    <span
      class="signpost"
      class.served={post.is_served}
      style.left="{post.x}px"
      style.top="{post.y}px"
      style.font-size="{post.font_size}px"
    >
      {post.name}
      if post.has_been_reached { " ✓" }
    </span>
  }
}
