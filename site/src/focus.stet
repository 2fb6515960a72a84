// What the camera keeps in view, until the player moves it by hand.
import shading { Camera2d, Vec2, vec2 }
import ./camera { Camera }
import ./game { Game }
import ./rules/dispatcher { steps_per_length }
import ./rules/plan { Plan }
import ./rules/railway { Railway, half_train }
import ./rules/stock { TrainId }

pub type Focus = by_hand | whole_railway | end_of_track | train(TrainId)

const close_up = vec2(26, 17)

pub fn Focus.ridden_train(self) -> TrainId? {
  if self is :train(id) { id } else { none }
}

// The least that should be in the window, or none if the camera should stay where it is.
pub fn Focus.frame(self, game: Game, camera: Camera) -> Camera2d? {
  match self {
    :by_hand => none
    :whole_railway => whole(game, camera)
    :end_of_track => working_end(game.railway).map(around) else whole(game, camera)
    :train(id) => around(game.railway.middle_of(id))
  }
}

// The middle of the train that's being ridden, if one is. Counting the part of a tick that's owed
// keeps the land from juddering where frames don't keep step with ticks.
pub fn Focus.seat(self, game: Game) -> Vec2? {
  id = try @ridden_train()
  railway = game.railway
  ahead = F32(game.ticks_owed) * F32(railway.trains[id].speed) / F32(steps_per_length)
  outward = if railway.dispatcher.runs[id].is_outbound { ahead } else { -ahead }
  railway.pose_along(id, half_train + outward).at
}

fn around(point: Vec2) -> Camera2d { Camera2d { top_left: point - close_up / 2, size: close_up } }

// What's been given up stays in view while a second click on the same pixel could bring it back.
fn whole(game: Game, camera: Camera) -> Camera2d {
  if game.last_lift is some(lift) { return all_of(lift.before, camera) }
  all_of(game.railway.plan, camera)
}

// The port with its ships, and all of the plan, go in the part of the window that's clear of the
// panels. A window that's wider than the railway shows more prairie, and not more sea.
fn all_of(plan: Plan, camera: Camera) -> Camera2d {
  var low = vec2(-12, -16), high = vec2(50, 16)
  for _, line in plan.lines {
    for pose in line.poses {
      (low, high) = (low.min(pose.at - vec2(5, 7)), high.max(pose.at + vec2(7, 7)))
    }
  }

  scale = camera.clear.scale_to_fit(high - low)
  west_middle = vec2(camera.clear.low.x, camera.clear.middle().y)
  Camera2d {
    top_left: vec2(low.x, (low.y + high.y) / 2) - west_middle / scale,
    size: camera.window / scale,
  }
}

// The end of the oldest line that's still being laid or lifted.
fn working_end(railway: Railway) -> Vec2? {
  (plan, stock) = (railway.plan, railway.stock)
  unfinished = plan.lines.keys().filter(
    id => not plan.line(id).is_siding
      and 0 < stock.laid(id)
      and stock.laid(id) != plan.line(id).goal
  )
  oldest = try unfinished.min()
  plan.line(oldest).poses[stock.laid(oldest)].at
}
