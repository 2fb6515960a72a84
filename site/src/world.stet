// A game that's open, with all that a save leaves out: the view, the player's hand, the bison and
// the news. It turns what the hand does into orders.
import shading { Vec2 }
import extra/gestures { Motion }
import ./camera { Camera }
import ./focus { Focus }
import ./game { Game }
import ./hand { Hand, grip }
import ./herds { Herds }
import ./news
import ./rules/plan { Order }
import ./rules/railway { Railway }
import ./tools { Tool }

// `orders_given` counts the player's since the game was opened. `untold` is the news that they
// haven't yet been told.
pub type World {
  pub game: Game,
  pub camera: Camera = Camera(),
  pub focus: Focus = :whole_railway,
  pub hand: Hand = Hand(),
  pub readonly herds: Herds = Herds(),
  pub readonly orders_given: Int = 0,
  untold: List<Text> = [],
}

pub fn World.new(take game: Game) -> World { World { game } }

pub fn World.advance(edit self, seconds: F64) {
  claim never uses Railway.set_called_home

  seat = @focus.seat(@game)
  @untold += @game.advance(seconds, is_sketching: @hand.is_sketching())
  @herds.step(min(F32(seconds) * F32(@game.pace.speed), 0.25), @moving_trains())

  // The map holds still under the player's hand.
  if @hand.is_down() { return }
  if seat is some(from) and @focus.seat(@game) is some(to) { @camera.carry(to - from) }
  if @focus.frame(@game, @camera) is some(frame) { @camera.drift(frame, F32(seconds)) }
}

fn World.moving_trains(self) -> List<Vec2> {
  var places = List<Vec2>()
  for id, train in @game.railway.trains {
    if train.speed > 0 { places.push(@game.railway.middle_of(id)) }
  }

  places
}

pub fn World.take_news(edit self) -> List<Text> { replace(edit @untold, []) }

// ## The pointer and the keyboard

pub fn World.press(edit self, event: PointerEvent) {
  @hand.press(event, @camera, @game.railway.plan)
}

pub fn World.move(edit self, event: PointerEvent) {
  if @hand.move(event, @camera) is some(drag) { @pan(drag) }
}

pub fn World.release(edit self, event: PointerEvent) {
  gesture = @hand.release(event) else return
  match gesture {
    :click(pixel) => @give(@order_at(pixel), @hand.tool)
    :sketch(stroke) => @give(tools.order_for_stroke(@game.railway.plan, stroke), :sketch)
    :empty_sketch => @untold.push(news.drag_to_sketch)
  }
}

// The keyboard points at the middle of the window, and moves the map under that.
pub fn World.point_at_middle(edit self) { @hand.point_at(@camera.window / 2) }

pub fn World.click_middle(edit self) {
  @give(@order_at(@camera.window / 2), @hand.tool)
  @hand.stop_pointing()
}

pub fn World.pan(edit self, motion: Motion) {
  @focus = :by_hand
  @camera.follow(motion)
}

// ## Orders

// The order that the player is about to give. Finding a way to a click is too slow to do for
// every frame, so that one isn't shown beforehand.
pub fn World.proposal(self) -> Order? {
  if @hand.tool == :sketch or @hand.is_sketching() {
    return tools.order_for_stroke(@game.railway.plan, @hand.stroke)
  }

  @order_at(try @hand.pointer)
}

// The order that a click on this pixel would give.
fn World.order_at(self, pixel: Vec2) -> Order? {
  (point, reach) = (@camera.point_under(pixel), grip(@camera))
  if @hand.tool == :lift and @game.last_lift is some(lift) and lift.is_under(point, reach) {
    return :restore(lift.before)
  }

  @hand.tool.order_at(@game.railway.plan, point, reach)
}

fn World.give(edit self, order: Order?, tool: Tool) {
  given = order else return @untold.push(tools.refusal(tool))
  if @game.has_engineer { @untold.push(news.engineer_leaves) }
  @game.obey_player(given)
  @orders_given += 1
}
