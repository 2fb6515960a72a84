// A small map of a railway's track and scars.
import shading { Vec2, vec2 }
import ../area { Area }
import ../rules/pose { Span, spans }
import ../rules/railway { Railway }
import ../rules/yard

// `track` and `scars` are SVG paths, in the world's units.
pub data Outline { shown: Area, track: Text, scars: Text }

pub fn Outline.new(railway: Railway) -> Outline {
  var track = List<Span>()
  for id, line in railway.plan.lines { track += spans(line.poses[..=railway.stock.laid(id)]) }

  var low = vec2(0, -20), high = vec2(70, 20)
  for span in track + railway.works.scars {
    (low, high) = (low.min(span.to.at - 5), high.max(span.to.at + 5))
  }

  Outline { shown: Area { low, high }, track: path(track), scars: path(railway.works.scars) }
}

fn path(lengths: [Span]) -> Text {
  lengths.map(span => "M{point(span.from.at)}L{point(span.to.at)}").join("")
}

fn point(at: Vec2) -> Text { "{at.x.to_fixed(1)} {at.y.to_fixed(1)}" }

pub view Thumbnail(outline: Outline) {
  (low, size) = (outline.shown.low, outline.shown.size())

  <svg
    class="thumbnail"
    viewBox="{low.x} {low.y} {size.x} {size.y}"
    role="img"
    aria-label="A map of its track and scars"
  >
    <path class="scars" d={outline.scars}/>
    <path class="track" d={outline.track}/>
    <rect class="port" x="5" y="-4" width={yard.throat.at.x - 5} height="8" rx="2"/>
  </svg>
}
