// An upright rectangle, in the window's pixels or in the world.
import shading { Vec2, vec2 }

pub data Area { low: Vec2, high: Vec2 }

pub fn around(middle: Vec2, half_size: Vec2) -> Area {
  Area { low: middle - half_size, high: middle + half_size }
}

pub fn Area.size(self) -> Vec2 { @high - @low }
pub fn Area.middle(self) -> Vec2 { (@low + @high) / 2 }

pub fn Area.overlaps(self, other: Area) -> Bool {
  @low.x < other.high.x
    and other.low.x < @high.x
    and @low.y < other.high.y
    and other.low.y < @high.y
}

pub fn Area.has(self, part: Area) -> Bool {
  @low.min(part.low) == @low and @high.max(part.high) == @high
}

// The largest scale at which something of this size fits inside.
pub fn Area.scale_to_fit(self, size: Vec2) -> F32 { min(@size().x / size.x, @size().y / size.y) }

// The largest parts that another area leaves uncovered. They overlap each other.
pub fn Area.parts_outside(self, other: Area) -> List<Area> {
  if not @overlaps(other) { return [self] }
  [
    Area { ..self, high: vec2(other.low.x, @high.y) },
    Area { ..self, high: vec2(@high.x, other.low.y) },
    Area { ..self, low: vec2(other.high.x, @low.y) },
    Area { ..self, low: vec2(@low.x, other.high.y) },
  ].filter(part => part.low.x < part.high.x and part.low.y < part.high.y)
}
