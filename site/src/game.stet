// A game as it's saved: the railway, its clock, and who gives the orders.
import json { Json }
import shading { vec2 }
import ./news
import ./rules/engineer
import ./rules/inspection
import ./rules/plan { Joint, Order, main_line }
import ./rules/railway { Railway, ticks_per_second }
import ./rules/stock { TrainId }
import ./rules/survey
import ./tools { Lift }

// The first line is already under way when the page opens.
const head_start_seconds = 18

// How often the chief engineer looks over the railway.
const engineer_ticks = 2 * ticks_per_second

pub table Pace | speed: Int {
  paused       | 0
  normal       | 1
  fast         | 3
  fastest      | 8
}

// `head_start` is how many of the railway's ticks had passed before the player saw it, and
// `seconds` is the time that they've watched for. `last_lift` is the player's, and can be taken
// back until anyone gives another order. `ticks_owed` is the part of a tick that the last frame
// left over.
pub type Game {
  pub readonly railway: Railway,
  head_start: Int = 0,
  pub readonly seconds: F64 = 0,
  pub pace: Pace = :normal,
  pub has_engineer: Bool = true,
  pub readonly last_lift: Lift? = none,
  pub readonly ticks_owed: F64 = 0,
}

pub Game is Json

// Whether a game that's been read from a save is fit to be played.
pub fn Game.is_sound(self) -> Bool {
  can_take_back = @last_lift.map(
    lift => inspection.is_sound_plan(lift.before) and lift.before.includes(@railway.plan)
  )

  inspection.passes(@railway)
    and (can_take_back else true)
    and 0 <= @head_start <= @railway.ticks
    and 0 <= @seconds <= F64(inspection.largest_count)
    and @ticks_owed.abs() <= 0.5
}

pub fn Game.new() -> Game {
  Game { railway: opening(), head_start: head_start_seconds * ticks_per_second }
}

pub fn Game.on_empty_prairie() -> Game { Game { railway: Railway(), has_engineer: false } }

// How long the railway has run since it was started, by its own clock.
pub fn Game.seconds_played(self) -> Int { (@railway.ticks - @head_start) / ticks_per_second }

fn opening() -> Railway {
  var railway = Railway()
  start = Joint { line: main_line, index: 0 }
  stroke = [vec2(28, 1), vec2(38, 1), vec2(49, -5), vec2(58, -6), vec2(74, -2)]
  railway.obey(:build(survey.follow(railway.plan, start, stroke) else panic("no first line")))
  railway.obey(:build(survey.siding_near(railway.plan, vec2(37, 3), 5) else panic("no siding")))
  for _ in 0..head_start_seconds * ticks_per_second { railway.tick() }
  railway
}

// Returns the news of that time. The engineer gives no order while the player is sketching one.
pub fn Game.advance(edit self, seconds: F64, is_sketching: Bool = false) -> ignorable List<Text> {
  claim never uses Railway.set_called_home

  @seconds += seconds
  @ticks_owed += seconds * F64(ticks_per_second * @pace.speed)
  var told = List<Text>()
  while @ticks_owed >= 0.5 {
    was_reached = @railway.towns.map(town => town.has_been_reached())
    @railway.tick()
    news.add_towns_reached(edit told, @railway, was_reached)
    if @has_engineer and not is_sketching { @let_engineer_play() }
    @ticks_owed -= 1
  }

  told
}

fn Game.let_engineer_play(edit self) {
  if @railway.ticks % engineer_ticks == 0 and engineer.next_order(@railway) is some(order) {
    @last_lift = none
    @railway.obey(order)
  }
}

// An order from the player takes the railway over from the engineer.
pub fn Game.obey_player(edit self, order: Order) {
  @last_lift = if order is :lift(cut) { Lift { cut, before: @railway.plan } } else { none }
  @railway.obey(order)
  @has_engineer = false
}

// This isn't an order, so the engineer stays in charge, and a lift can still be taken back.
pub fn Game.set_called_home(edit self, id: TrainId, is_called: Bool) {
  claim identical(self, Game { ..old self, railway: @railway })

  @railway.set_called_home(id, is_called)
}
