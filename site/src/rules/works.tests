import shading { vec2 }
import ./plan { Joint, main_line }
import ./routes
import ./survey

data Site { plan: Plan, stock: Stock, works: Works, dispatcher: Dispatcher }

// A main line of 30 lengths is wanted, and its machine has been brought this many rails.
fn Site.new(rails: Int) -> Site {
  var site = Site { plan: Plan(), stock: Stock(), works: Works(), dispatcher: Dispatcher() }
  site.sketch(0, 49, 0)
  site.bring(main_line, rails)
  site
}

fn Site.sketch(edit self, from: Int, x: F32, y: F32) {
  start = Joint { line: main_line, index: from }
  @plan.adopt(survey.follow(@plan, start, [vec2(x, y)]) else panic("no room"))
}

fn Site.bring(edit self, line: Int, rails: Int) {
  for _ in 0..rails { expect @stock.load(0) and @stock.deliver(0, line) }
}

fn Site.work(edit self) {
  for _ in 0..1200 { @works.step(edit @plan, edit @stock, @dispatcher) }
}

test "a machine lays what it's been brought, and then waits" {
  var site = Site(7)
  site.work()
  expect site.stock.laid(main_line) == 7 and not site.works.machine(main_line).is_working
  expect shortfall(site.plan, site.stock, main_line) == 23
}

test "lifting leaves a scar for each length, from the end of track backward" {
  var site = Site(7)
  site.work()
  site.plan.abandon(Joint { line: main_line, index: 4 })
  site.work()
  expect site.stock.laid(main_line) == 4 and shortfall(site.plan, site.stock, main_line) == -3
  expect site.works.scars.map(scar => scar.from.at.x) == [25.0, 24.0, 23.0]
}

test "a machine doesn't lift track that a train holds" {
  var site = Site(12)
  site.work()
  stop = Joint { line: main_line, index: 8 }
  leg = routes.leg_out(site.plan, [], 1, site.dispatcher.runs[1].far_end(), stop)
    else panic("no leg")
  expect site.dispatcher.clear(1, leg, site.plan, site.stock)
  site.plan.abandon(Joint { line: main_line, index: 0 })
  site.work()
  expect site.stock.laid(main_line) == 8
}

test "a line isn't lifted past a branch that still has rails" {
  var site = Site(12)
  site.sketch(6, 40, -12)
  expect not is_reachable(site.stock, site.plan.line(7))
  site.work()
  expect is_reachable(site.stock, site.plan.line(7))
  site.bring(7, 3)
  site.plan.abandon(Joint { line: main_line, index: 0 })
  site.work()
  expect site.stock.laid(main_line) == 6
}

test "a rail that's half lifted is put back if the line is kept after all" {
  var site = Site(7)
  site.work()
  site.plan.abandon(Joint { line: main_line, index: 4 })
  site.works.step(edit site.plan, edit site.stock, site.dispatcher)
  expect site.works.machine(main_line).progress < 0
  site.plan.keep(Joint { line: main_line, index: 7 })
  site.work()
  expect site.stock.laid(main_line) == 7 and site.works.machine(main_line).progress == 0
}
