// A game in progress: the railway, its clock, and the view of it.
import shading { vec2 }
import ./camera { Camera }
import ./rules/plan { Joint, main_line }
import ./rules/railway { Railway, ticks_per_second }
import ./rules/survey

// The first line is already under way when the page opens.
const head_start_seconds = 52

// `seconds` is the time that the viewer has watched for.
pub type Game {
  pub readonly railway: Railway,
  pub camera: Camera,
  pub readonly seconds: F64 = 0,
  ticks_owed: F64 = 0,
}

pub fn Game.new() -> Game { Game { railway: opening(), camera: Camera() } }

fn opening() -> Railway {
  var railway = Railway()
  start = Joint { line: main_line, index: 0 }
  stroke = [vec2(28, 1), vec2(38, 1), vec2(49, -5), vec2(58, -6), vec2(74, -2)]
  railway.obey(:build(survey.follow(railway.plan, start, stroke) else panic("no first line")))
  railway.obey(:build(survey.siding_near(railway.plan, vec2(37, 3), 5) else panic("no siding")))
  for _ in 0..head_start_seconds * ticks_per_second { railway.tick() }
  railway
}

pub fn Game.advance(edit self, seconds: F64) {
  @seconds += seconds
  @ticks_owed += seconds * F64(ticks_per_second)
  while @ticks_owed >= 0.5 {
    @railway.tick()
    @ticks_owed -= 1
  }
}
