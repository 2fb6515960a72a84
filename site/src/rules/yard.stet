// The port's yard: a road for each train, which all run together into the main line. Its track
// belongs to the port, so it isn't counted among the rails and can't be lifted.
import shading { smoothstep, vec2 }
import ./pose { Pose }
import ./stock { train_count }

pub const road_lengths = 14

const buffers_x: F32 = 5
const road_spacing: F32 = 1.05

// Where the roads have met, and the main line starts.
pub const throat = Pose { at: vec2(buffers_x + F32(road_lengths), 0), heading: 0 }

pub fn pose_on_road(road: Int, along: F32) -> Pose {
  slope = (road_y(road, along + 0.01) - road_y(road, along - 0.01)) / 0.02
  Pose { at: vec2(buffers_x + along, road_y(road, along)), heading: slope.atan() }
}

fn road_y(road: Int, along: F32) -> F32 {
  (F32(road) - F32(train_count - 1) / 2) * road_spacing * smoothstep(F32(road_lengths), 5, along)
}

expect pose_on_road(each(0..train_count), F32(road_lengths)).at == throat.at
