fn straight(plan: Plan, kind: DraftKind, line: Int, index: Int, rails: Int) -> Draft {
  start = Joint { line, index }
  Draft { kind, start, poses: List.filled_by(rails + 1, k => plan.pose_at(start).moved(F32(k))) }
}

// The main line is 40 long. Branch 7 leaves it at 10, siding 8 is beside it from 20 to 29, and
// branch 9 leaves branch 7.
fn sample() -> Plan {
  var plan = Plan()
  plan.adopt(straight(plan, :extension, main_line, 0, 40))
  plan.adopt(straight(plan, :branch, main_line, 10, 20))
  plan.adopt(straight(plan, :siding, main_line, 20, 9))
  plan.adopt(straight(plan, :branch, 7, 12, 6))
  plan
}

fn goals(plan: Plan) -> List<Int> { [6, 7, 8, 9].map(id => plan.line(id).goal) }

expect sample().rails_wanted() == 75

test "abandoning a line gives up what hangs from it beyond the cut, and nothing else" {
  var plan = sample()
  plan.abandon(Joint { line: main_line, index: 29 })
  expect goals(plan) == [29, 20, 9, 6]
  plan.abandon(Joint { line: main_line, index: 10 })
  expect goals(plan) == [10, 20, 0, 6]
  plan.abandon(Joint { line: main_line, index: 9 })
  expect goals(plan) == [9, 0, 0, 0]
}

test "keeping track keeps the way to it, and the sidings along that way" {
  var plan = sample()
  plan.abandon(Joint { line: main_line, index: 0 })
  plan.keep(Joint { line: 9, index: 3 })
  expect goals(plan) == [10, 12, 0, 3]
  plan.keep(Joint { line: main_line, index: 35 })
  expect goals(plan) == [35, 12, 9, 3]
}

test "an abandoned line is forgotten as its rails are lifted" {
  var plan = sample()
  plan.abandon(Joint { line: 9, index: 0 })
  plan.trim(9, Share { laid: 2 })
  expect plan.line(9).size() == 2
  plan.trim(9, Share { deck: 2 })
  expect plan.line(9).size() == 0
  plan.trim(9, Share {})
  expect not plan.lines.has(9)
}
