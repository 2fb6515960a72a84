import ../rules/plan { Joint, Order, main_line }
import ../rules/pose { distance }
import ../rules/survey
import ../rules/yard
import ../test_helpers/playing { click, drag, without_engineer }
import ../test_helpers/tangles { Doodle, tangle }
import ../test_helpers/watching { build_to, finish, run }
import ./shapes { Shape }

const branch = main_line + 1
const fork = Joint { line: main_line, index: 10 }

// A main line of 20 lengths and a branch, both laid. `side` is 1 if that leaves to the right.
fn forked(side: F32) -> Railway {
  var railway = Railway()
  build_to(edit railway, 39, 0)
  draft = survey.follow(railway.plan, fork, [vec2(40, side * 8)]) else panic("no branch")
  railway.obey(:build(draft))
  finish(edit railway)
  run(edit railway, 5)
  railway
}

// What's drawn standing where a train would hit it, on the first six lengths of the branch.
fn in_the_way(railway: Railway) -> List<Shape> {
  var scene = Scene {}
  add_all(edit scene, railway)
  track = List.filled_by(60, k => along_curve(railway.plan.line(branch).poses, F32(k) / 10).at)
  has_rail_in_hand = railway.works.machine(main_line).progress != 0
  scene.shapes.filter(shape => {
    is_standing =
      shape.base == 0 and shape.top > 0 and not (shape.form == :panel and has_rail_in_hand)
    is_standing and shape.color.a > 0.5 and track.any(point => is_beside(shape, point))
  })
}

// Whether a shape comes within half a wagon's width of a point.
fn is_beside(shape: Shape, point: Vec2) -> Bool {
  offset = point - shape.at
  local = vec2(offset.dot(shape.forward), shape.forward.cross(offset))
  (local.abs() - shape.half).max(Vec2.zero()).length() < 0.32
}

test "a line that's lifted back to a fork has no buffers across its branch" {
  var railway = forked(-1)
  railway.obey(:lift(fork))
  finish(edit railway)
  run(edit railway, 5)
  expect in_the_way(railway).size == 0
}

test "no machine, stack, worker or buffer stands on a branch as its parent is lifted and relaid" {
  var railway = forked(each(F32(-1), 1))
  whole = copy railway.plan
  cut = Joint { ..fork, index: fork.index + each(0..=6) }
  for order in [Order.lift(cut), Order.restore(whole)] {
    railway.obey(order)
    for _ in 0..150 {
      for _ in 0..10 { railway.tick() }
      expect in_the_way(railway).size == 0
    }

    expect railway.stock.laid(main_line) == railway.plan.line(main_line).goal
  }
}

test "a finished line that's clear of any turnout ends in buffers" {
  var scene = Scene {}
  railway = forked(-1)
  add_all(edit scene, railway)
  for _, line in railway.plan.lines {
    expect scene.shapes.any(shape => is_beside(shape, line.poses[line.size()].at))
  }
}

test "the machine of a branch that curls back stays off the main line, as it lays and as it lifts" {
  var world = without_engineer()
  click(edit world, :sketch, 96, -6)
  world.advance(80)
  drag(edit world, [vec2(43, -1), vec2(52, 10), vec2(62, 12), vec2(68, 6), vec2(68, -14)])
  var railway = copy world.game.railway
  curl = copy railway.plan.line(main_line + 2)
  expect curl.goal == 45 and distance(curl.poses[45].at, vec2(68.1, -1.6)) < 0.2

  main = List.filled_by(100, k => along_curve(railway.plan.line(main_line).poses, 46 + F32(k) / 10))
  for goal in [45, 30] {
    railway.obey(:lift(Joint { line: curl.id, index: goal }))
    for _ in 0..2000 {
      for _ in 0..6 { railway.tick() }
      var scene = Scene {}
      if railway.stock.laid(main_line) > 60 { add_all(edit scene, railway) }
      for shape in scene.shapes.filter(it => it.color.a > 0) {
        expect main.all(pose => not is_beside(shape, pose.at))
      }
    }

    expect railway.stock.laid(curl.id) == goal and railway.stock.laid(main_line) == 80
  }
}

// Points along the middle of all the laid track within ten lengths of a place, with their lines.
// They stop half a wagon's width short of each end, since no train goes past that.
fn track_near(railway: Railway, place: Vec2) -> List<(Int, Vec2)> {
  var points = List<(Int, Vec2)>()
  for road in 0..main_line {
    if place.x > 29 { break }
    points += List.filled_by(41, k => (road, yard.pose_on_road(road, 5.65 + F32(k) / 5).at))
  }

  for id, line in railway.plan.lines {
    laid = railway.stock.laid(id) - (if railway.works.machine(id).progress < 0 { 1 } else { 0 })
    for index in 0..laid {
      if distance(line.poses[index].at, place) > 10 { continue }
      for t in [F32(0.05), 0.25, 0.45, 0.65, 0.85] {
        if index == laid - 1 and t > 0.7 { continue }
        points.push((id, along_curve(line.poses, F32(index) + t).at))
      }
    }
  }

  points
}

fn expect_works_off_the_track(railway: Railway) {
  var scene = Scene {}
  add_all(edit scene, railway)
  grounded = scene.shapes.filter(it => it.base == 0 and it.color.a > 0)
  for id, line in railway.plan.lines {
    if railway.stock.laid(id) + railway.stock.deck(id) == 0 { continue }
    end = line.poses[railway.stock.laid(id)].at
    near = track_near(railway, end)

    // Nothing is on the ground where any train could run, on whatever line.
    for shape in grounded.filter(it => distance(it.at, end) < 6) {
      expect near.all(((_, point)) => not is_beside(shape, point))
    }

    // The boom and the rail in hand may be over their own line, but no other.
    if railway.works.machine(id).idle_ticks > 0 { continue }
    var own = Scene {}
    add_works(edit own, railway, line, Worksite(railway, line, track.laid_track(railway)))

    // A rail on the hoist is still leaving its train, which may stand on another line.
    own.shapes.retain(it => not (it.form == :panel and it.base == 0.7))
    for shape in own.shapes.filter(it => it.color.a > 0) {
      expect near.all(((on, point)) => on == id or not is_beside(shape, point))
    }

    // The room isn't made by leaving anything out.
    in_hand = if railway.works.machine(id).progress < 0 { 1 } else { 0 }
    expect own.shapes.count(it => it.color == straw.opaque()) == 6
    expect own.shapes.count(it => it.form == :panel and it.color.a == 1)
      == railway.stock.deck(id) + in_hand
  }
}

test "however a plan is tangled, its works keep off the track as it's laid, lifted and relaid" (
  doodles: [Doodle; 3],
  cut: u8,
) {
  set_time_limit(5m)
  var railway = Railway()
  plan = tangle(doodles)
  joints = plan.joints_near(vec2(19, 0), 999).filter(it => not plan.line(it.line).is_siding)
  for order in [Order.restore(plan), Order.lift(joints[cut % joints.size]), Order.restore(plan)] {
    railway.obey(order)
    for _ in 0..1000 {
      if railway.plan.lines.all((id, line) => railway.stock.laid(id) == line.goal) { break }
      for _ in 0..47 { railway.tick() }
      if railway.plan.lines.any((id, _) => railway.works.machine(id).is_working) {
        expect_works_off_the_track(railway)
      }
    }

    run(edit railway, 2)
    expect_works_off_the_track(railway)
  }
}
