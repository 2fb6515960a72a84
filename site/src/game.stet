// A game in progress: the railway, its clock, the view of it, and what the player's hand is doing.
import json { Json }
import shading { Vec2, vec2 }
import extra/gestures { Motion }
import ./camera { Camera }
import ./focus { Focus }
import ./hand { Hand, grip }
import ./herds { Herds }
import ./rules/engineer
import ./rules/inspection
import ./rules/land { townsites }
import ./rules/plan { Joint, Order, main_line }
import ./rules/railway { Railway, ticks_per_second }
import ./rules/stock { TrainId }
import ./rules/survey
import ./tools { Lift, Tool }

// The first line is already under way when the page opens.
const head_start_seconds = 18

// How often the chief engineer looks over the railway.
const engineer_ticks = 2 * ticks_per_second

pub table Pace | speed: Int {
  paused       | 0
  normal       | 1
  fast         | 3
  fastest      | 8
}

// `seconds` is the time that the viewer has watched for.
// `last_lift` is the player's, and can be taken back until anyone gives another order.
// `head_start` is how many of the railway's ticks had passed before the player saw it.
// `orders_given` counts the player's since the game was opened.
pub type Game {
  pub readonly railway: Railway,
  pub readonly herds: Herds = Herds(),
  pub camera: Camera = Camera(),
  head_start: Int = 0,
  pub readonly seconds: F64 = 0,
  pub pace: Pace = :normal,
  pub has_engineer: Bool = true,
  pub focus: Focus = :whole_railway,
  pub hand: Hand = Hand(),
  pub readonly orders_given: Int = 0,
  pub readonly last_lift: Lift? = none,
  news: List<Text> = [],
  ticks_owed: F64 = 0,
}

// A save leaves out the view, the player's hand, the bison and the news.
pub Game is Json { skip herds, camera, focus, hand, orders_given, news }

// Whether a game that's been read from a save is fit to be played.
pub fn Game.is_sound(self) -> Bool {
  can_take_back = @last_lift.map(
    lift => inspection.is_sound_plan(lift.before) and lift.before.includes(@railway.plan)
  )

  inspection.passes(@railway)
    and (can_take_back else true)
    and 0 <= @head_start <= @railway.ticks
    and 0 <= @seconds <= F64(inspection.largest_count)
    and @ticks_owed.abs() <= 0.5
}

pub fn Game.new() -> Game {
  Game { railway: opening(), head_start: head_start_seconds * ticks_per_second }
}

pub fn Game.on_empty_prairie() -> Game { Game { railway: Railway(), has_engineer: false } }

// How long the railway has run since it was started, by its own clock.
pub fn Game.seconds_played(self) -> Int { (@railway.ticks - @head_start) / ticks_per_second }

fn opening() -> Railway {
  var railway = Railway()
  start = Joint { line: main_line, index: 0 }
  stroke = [vec2(28, 1), vec2(38, 1), vec2(49, -5), vec2(58, -6), vec2(74, -2)]
  railway.obey(:build(survey.follow(railway.plan, start, stroke) else panic("no first line")))
  railway.obey(:build(survey.siding_near(railway.plan, vec2(37, 3), 5) else panic("no siding")))
  for _ in 0..head_start_seconds * ticks_per_second { railway.tick() }
  railway
}

pub fn Game.advance(edit self, seconds: F64) {
  claim never uses Railway.set_called_home

  seat = @focus.seat(@railway, @ticks_owed)
  @seconds += seconds
  @ticks_owed += seconds * F64(ticks_per_second * @pace.speed)
  while @ticks_owed >= 0.5 {
    @tick()
    @ticks_owed -= 1
  }

  @herds.step(min(F32(seconds) * F32(@pace.speed), 0.25), @moving_trains())

  // The map holds still under the player's hand.
  if @hand.is_down() { return }
  if seat is some(from) and @focus.seat(@railway, @ticks_owed) is some(to) {
    @camera.carry(to - from)
  }

  if @focus.frame(@railway, @last_lift, @camera) is some(frame) {
    @camera.drift(frame, F32(seconds))
  }
}

fn Game.moving_trains(self) -> List<Vec2> {
  var places = List<Vec2>()
  for id, train in @railway.trains {
    if train.speed > 0 { places.push(@railway.middle_of(id)) }
  }

  places
}

fn Game.tick(edit self) {
  was_reached = @railway.towns.map(town => town.has_been_reached())
  @railway.tick()
  for id, town in @railway.towns {
    if town.has_been_reached() and not was_reached[id] {
      @news.push("The railway has reached {townsites[id].name}.")
      if @railway.towns_reached() == townsites.size {
        @news.push("That's every town on the prairie!")
      }
    }
  }

  is_engineers_turn =
    @has_engineer and not @hand.is_sketching() and @railway.ticks % engineer_ticks == 0
  if is_engineers_turn and engineer.next_order(@railway) is some(order) {
    @last_lift = none
    @railway.obey(order)
  }
}

// This isn't an order, so the engineer stays in charge, and a lift can still be taken back.
pub fn Game.set_called_home(edit self, id: TrainId, is_called: Bool) {
  claim identical(self, Game { ..old self, railway: @railway })

  @railway.set_called_home(id, is_called)
}

// What the player hasn't yet been told.
pub fn Game.take_news(edit self) -> List<Text> { replace(edit @news, []) }

// ## The pointer

pub fn Game.press(edit self, event: PointerEvent) { @hand.press(event, @camera, @railway.plan) }

pub fn Game.move(edit self, event: PointerEvent) {
  if @hand.move(event, @camera) is some(drag) { @pan(drag) }
}

pub fn Game.release(edit self, event: PointerEvent) {
  gesture = @hand.release(event) else return
  match gesture {
    :click(pixel) => @give(@order_at(pixel), @hand.tool)
    :sketch(stroke) => @give(tools.order_for_stroke(@railway.plan, stroke), :sketch)
    :empty_sketch => @news.push("Drag away from the track to sketch a branch.")
  }
}

// The keyboard points at the middle of the window, and moves the map under that.
pub fn Game.point_at_middle(edit self) { @hand.point_at(@camera.window / 2) }

pub fn Game.click_middle(edit self) {
  @give(@order_at(@camera.window / 2), @hand.tool)
  @hand.stop_pointing()
}

pub fn Game.pan(edit self, motion: Motion) {
  @focus = :by_hand
  @camera.follow(motion)
}

// The order that the player is about to give. Finding a way to a click is too slow to do for
// every frame, so that one isn't shown beforehand.
pub fn Game.proposal(self) -> Order? {
  if @hand.tool == :sketch or @hand.is_sketching() {
    return tools.order_for_stroke(@railway.plan, @hand.stroke)
  }

  @order_at(try @hand.pointer)
}

// The order that a click on this pixel would give.
fn Game.order_at(self, pixel: Vec2) -> Order? {
  point = @camera.point_under(pixel)
  if @hand.tool == :lift and @last_lift is some(lift) and lift.is_under(point, grip(@camera)) {
    return :restore(lift.before)
  }

  @hand.tool.order_at(@railway.plan, point, grip(@camera))
}

fn Game.give(edit self, order: Order?, tool: Tool) {
  given = order else {
    @news.push(tools.refusal(tool))
    return
  }

  @last_lift = if given is :lift(cut) { Lift { cut, before: @railway.plan } } else { none }
  @railway.obey(given)
  @orders_given += 1
  if replace(edit @has_engineer, false) {
    @news.push("The chief engineer leaves the railway to you.")
  }
}
