// The towns' names, over the map.
import shading { vec2 }
import ../camera { Camera }
import ../rules/land { townsites }
import ../rules/towns { Town, reach }

pub data Signpost { key name: Text, x: Int, y: Int, is_served: Bool, has_been_reached: Bool }

// The signposts that are in the window.
pub fn in_view(all: [Town], camera: Camera) -> List<Signpost> {
  var shown = List<Signpost>()
  for id, town in all {
    pixel = camera.pixel_of(townsites[id].at - vec2(0, reach))
    if not (-60 < pixel.x < camera.window.x + 60 and -20 < pixel.y < camera.window.y + 20) {
      continue
    }

    shown.push(Signpost {
      name: townsites[id].name,
      x: pixel.x.to_int_clamped(),
      y: pixel.y.to_int_clamped(),
      is_served: town.stop is not none,
      has_been_reached: town.has_been_reached(),
    })
  }

  shown
}

pub view Signposts(shown: [Signpost]) {
  for post in shown {
    <span
      class="signpost"
      class.served={post.is_served}
      style.left="{post.x}px"
      style.top="{post.y}px"
    >
      {post.name}
      if post.has_been_reached { " ✓" }
    </span>
  }
}
