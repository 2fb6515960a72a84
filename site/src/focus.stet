// What the camera keeps in view, until the player moves it by hand.
import shading { Camera2d, Vec2, vec2 }
import ./rules/railway { Railway }
import ./rules/stock { TrainId }

pub type Focus = by_hand | whole_railway | end_of_track | train(TrainId)

const close_up = vec2(26, 17)

// The least that should be in the window, or none if the camera should stay where it is.
pub fn Focus.frame(self, railway: Railway, window: Vec2) -> Camera2d? {
  match self {
    :by_hand => none
    :whole_railway => whole(railway, window)
    :end_of_track => working_end(railway).map(around) else whole(railway, window)
    :train(id) => around(railway.pose_along(id, 2.5).at)
  }
}

fn around(point: Vec2) -> Camera2d { Camera2d { top_left: point - close_up / 2, size: close_up } }

// The margins leave room for the ships, and for the panels above and below. A window that's wider
// than the railway shows more prairie, and not more sea.
fn whole(railway: Railway, window: Vec2) -> Camera2d {
  var low = vec2(-12, -22), high = vec2(50, 22)
  for _, line in railway.plan.lines {
    for pose in line.poses {
      (low, high) = (low.min(pose.at - vec2(5, 16)), high.max(pose.at + vec2(7, 22)))
    }
  }

  size = high - low
  Camera2d { top_left: low, size: vec2(max(size.x, size.y * window.x / window.y), size.y) }
}

// The end of the oldest line that's still being laid or lifted.
fn working_end(railway: Railway) -> Vec2? {
  (plan, stock) = (railway.plan, railway.stock)
  unfinished = plan.lines.keys().filter(
    id => not plan.line(id).is_siding
      and 0 < stock.laid(id)
      and stock.laid(id) != plan.line(id).goal
  )
  oldest = try unfinished.min()
  plan.line(oldest).poses[stock.laid(oldest)].at
}
