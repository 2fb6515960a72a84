// A small railway that's already built, for tests of the dispatcher and the routes.
import shading { vec2 }
import ../rules/dispatcher { Dispatcher }
import ../rules/plan { Joint, Plan, main_line }
import ../rules/stock { Stock, TrainId }
import ../rules/survey

pub const siding = main_line + 1
pub const branch = main_line + 2

// The main line is 40 long. The siding is beside it from joint 17 to joint 26, where the branch
// leaves.
pub fn laid_out() -> (Plan, Stock) {
  var plan = Plan(), stock = Stock()
  (port, fork) = (Joint { line: main_line, index: 0 }, Joint { line: main_line, index: 26 })
  plan.adopt(survey.follow(plan, port, [vec2(59, 0)]) else panic("no main line"))
  plan.adopt(survey.siding_near(plan, vec2(40, 0.5), 6) else panic("no siding"))
  plan.adopt(survey.follow(plan, fork, [vec2(58, -14)]) else panic("no branch"))
  for id, line in plan.lines {
    for _ in 0..line.goal {
      expect stock.load(0) and stock.deliver(0, id) and stock.lay(id)
    }
  }

  (plan, stock)
}

pub fn roll_to_place(edit dispatcher: Dispatcher, train: TrainId) {
  while dispatcher.runs[train].steps_left() > 0 { dispatcher.roll(train, 3000) }
}
