// Helps a test to play a game with the pointer, at places in the world.
import shading { Vec2, vec2 }
import ./game { Game }
import ./picture/port
import ./rules/tangles { stroke_through }
import ./tools { Tool }

// The game as the page opens, but with the engineer switched off.
pub fn without_engineer() -> Game {
  var game = Game()
  game.has_engineer = false
  game
}

pub fn event_at(game: Game, x: F32, y: F32, finger: Int = 0) -> PointerEvent {
  pixel = game.camera.pixel_of(vec2(x, y)).to_f64()
  PointerEvent { x: pixel.x, y: pixel.y, id: finger }
}

pub fn click(edit game: Game, tool: Tool, x: F32, y: F32) {
  game.tool = tool
  event = event_at(game, x, y)
  game.press(event)
  game.release(event)
}

// Drags with the sketch tool, in a straight stroke from each corner to the next.
pub fn drag(edit game: Game, corners: [Vec2]) {
  game.tool = :sketch
  var hand = event_at(game, corners[0].x, corners[0].y)
  game.press(hand)
  for point in stroke_through(corners) {
    hand = event_at(game, point.x, point.y)
    game.move(hand)
  }

  game.release(hand)
}

// Each stack of a full heap, and every joint of the plan.
pub fn heap_and_plan(game: Game) -> List<Vec2> {
  joints = game.railway.plan.lines.values().flat_map(line => line.poses.map(pose => pose.at))
  List.filled_by(60, stack => port.stack_pose(stack).at) + joints
}
