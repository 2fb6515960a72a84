import shading { cos, direction, vec2 }
import ../test_helpers/crossings { crossings }
import ../test_helpers/tangles { Cut, Doodle, Redraw, lift_back_to, looped_stroke, redraw, tangle }
import ./stock { Share }

// The main line runs due east, from (19, 0) to (59, 0).
fn with_main_line() -> Plan {
  var plan = Plan()
  plan.adopt(follow(plan, on_main(0), [vec2(59, 0)]) else panic("no main line"))
  plan
}

fn on_main(index: Int) -> Joint { Joint { line: main_line, index } }

expect with_main_line().rails_wanted() == 40
expect follow(Plan(), on_main(0), []) is none
expect follow(Plan(), on_main(0), [vec2(22, 0)]) is none

test "a branch leaves on the side that's sketched, and ends where the sketch does" {
  end = vec2(52, each(F32(-14), 14))
  draft = follow(with_main_line(), on_main(15), [end]) else panic("no branch")
  expect draft.kind == :branch and draft.poses[3].at.y * end.y > 0
  expect distance(draft.end(), end) < 1
}

test "a stroke that's drawn straight out from the line, at any angle, is followed to its end" {
  (from, heading) = (vec2(50, 0), direction(each(F32(-0.3), -0.9, -1.57, -2.2, -2.5)))
  stroke = List.filled_by(50, k => from + heading * (F32(k) * 0.5))
  draft = follow(with_main_line(), on_main(31), stroke) else panic("no branch")
  expect distance(draft.end(), stroke[49]) < 2

  // The stroke is 25 long, and a half turn takes 20 more.
  expect draft.rails() <= 45
}

test "a winding stroke is followed closely" {
  stroke = List.filled_by(120, k => vec2(59 + F32(k) * 0.5, 6 - 6 * cos(F32(k) * 0.07)))
  draft = follow(with_main_line(), on_main(40), stroke) else panic("no extension")
  expect stroke.all(point => draft.poses.any(pose => distance(pose.at, point) < 1.2))
}

test "a sketch stops short of a butte" {
  draft = follow(with_main_line(), on_main(5), [vec2(35, 17), vec2(40, 30)]) else panic("no branch")
  expect 1 < land.from_buttes(draft.end()) < 3
}

test "a sketch stops short of another line" {
  stroke = [vec2(34, -10), vec2(44, -12), vec2(50, -5), vec2(50, 20)]
  draft = follow(with_main_line(), on_main(5), stroke) else panic("no branch")
  expect -3.1 < draft.end().y < -1.9
}

test "a sketch that loops back over itself stops short of itself" {
  var plan = with_main_line()
  side = each(F32(-1), 1)
  stroke = looped_stroke(plan.pose_at(on_main(40)), 20, side * 10)
  draft = follow(plan, on_main(40), stroke) else panic("no extension")
  expect (draft.end().x - 69).abs() < 1 and 1.9 < draft.end().y * side < 3.1
  plan.adopt(draft)
  expect crossings(plan) == []

  // If it had gone straight on, that would have been seen.
  end = on_main(40 + draft.rails())
  poses = List.filled_by(7, k => plan.pose_at(end).moved(F32(k)))
  plan.adopt(Draft { kind: :extension, start: end, poses })
  expect crossings(plan).size == 1
}

test "however much of the main line is left, it can be carried on, and has a way to every town" {
  var plan = with_main_line()
  end = on_main(each(0..=40))
  plan.abandon(end)
  plan.trim(main_line, Share {})
  expect start_near(plan, plan.pose_at(end).at, 1) == end
  expect land.townsites.all(town => find_way(plan, town.at, 3) is not none)
}

test "a way is found round a butte" {
  draft = find_way(with_main_line(), vec2(38, 32), 2) else panic("no way")
  expect distance(draft.end(), vec2(38, 32)) <= 2
  expect find_way(with_main_line(), vec2(-20, 30), 2) is none
}

test "a siding lies on the side that's pointed at, and keeps other turnouts off its stretch" {
  var plan = with_main_line()
  siding = siding_near(plan, vec2(40, 0.5), 6) else panic("no siding")
  expect siding.start == on_main(17) and siding.rails() == 9
  expect distance(siding.poses[4].at, vec2(40, 0.9)) < 0.01

  plan.adopt(siding)
  expect siding_near(plan, vec2(40, 0.5), 6) is none
  expect start_near(plan, vec2(41, 0), 9) == on_main(26)
  expect start_near(plan, vec2(35, 0), 9) == on_main(13)
  expect follow(plan, on_main(26), [vec2(58, 14)]) is not none
  expect follow(plan, on_main(13), [vec2(48, -14)]) is not none
}

test "there's no siding on a trestle, though there's room on the bank" {
  var plan = with_main_line()
  plan.adopt(follow(plan, on_main(40), [vec2(90, 0)]) else panic("no extension"))
  expect siding_near(plan, vec2(67, 0), 3) is none and siding_near(plan, vec2(80, 0), 3) is not none
}

test "a siding goes on the other side if a line runs close by" {
  var plan = with_main_line()
  alongside = List.filled_by(30, k => plan.pose_at(on_main(5 + k)).moved(0, min(F32(k) / 2, 2)))
  plan.adopt(Draft { kind: :branch, start: on_main(5), poses: alongside })
  siding = siding_near(plan, vec2(40, 0.5), 1) else panic("no siding")
  expect distance(siding.poses[4].at, vec2(40, -0.9)) < 0.01
}

test "a siding goes on the other side if its own line comes back close by" {
  var plan = with_main_line()
  hairpin = [vec2(80, 0), vec2(88, -8), vec2(80, -17), vec2(34, 0)]
  plan.adopt(follow(plan, on_main(40), hairpin) else panic("no hairpin"))
  end = on_main(plan.line(main_line).size())
  plan.adopt(follow(plan, end, [vec2(24, -13)]) else panic("no extension"))
  siding = siding_near(plan, vec2(37, -0.3), 1) else panic("no siding")
  expect plan.line(main_line).poses[40..].map(pose => distance(pose.at, siding.poses[4].at)).min()
      is some(gap)
    and gap >= 1.2
  expect distance(siding.poses[4].at, vec2(37, 0.9)) < 0.01
}

test "no scribble gives track that crosses other track, kinks or leaves open ground" (
  scribbles: [(u8, [(u8, u8); 3]); 6],
) {
  var plan = with_main_line()
  for (from, points) in scribbles {
    stroke = points.map(((x, y)) => vec2(F32(x) * 0.4, F32(y) * 0.3 - 30))
    start = start_near(plan, vec2(20 + F32(from % 50), stroke[0].y), 99) else continue
    draft = follow(plan, start, stroke) else continue
    for k in 1..draft.poses.size {
      pose = draft.poses[k]
      expect land.is_open(pose.at)
      expect (pose.heading - draft.poses[k - 1].heading).abs() < 0.37
      if k >= turnout_lengths { expect plan.joints_near(pose.at, 1.2).is_empty() }
    }

    plan.adopt(draft)
  }

  expect crossings(plan) == []
}

test "no tangle of loops and sidings has a crossing" (doodles: [Doodle; 8]) {
  plan = tangle(doodles)
  expect plan.lines.size > 1 and crossings(plan) == []
}

// The line that was there shows that there's room.
test "wherever a line is cut at a fork, it can be drawn again from its own end" (
  doodles: [Doodle; 4],
  cut: Cut,
) {
  var plan = tangle(doodles)
  end = cut.joint_in(plan) else return
  stroke = plan.line(end.line).poses[end.index..].map(pose => pose.at)
  if stroke.size < 12 { return }

  lift_back_to(edit plan, end)
  expect start_near(plan, stroke[0], 9) == end

  // No sketch is sure to thread a gap between the turnout and closed land or other track, which may
  // also be the branch itself coming round again.
  verges = stroke[..12].flat_map(point => List.filled_by(6, k => point + direction(F32(k)) * 1.5))
  if not verges.all(point => land.is_open(point)) { return }
  branch = branch_at_end(plan, end) else panic("no branch")
  in_the_way = stroke[5..12].flat_map(point => plan.joints_near(point, 3.5))
  if in_the_way.any(joint => joint.line != branch.id or joint.index > 20) { return }
  expect follow(plan, end, stroke)?.kind == :extension
}

test "a line is carried on past the end of a branch that comes back to point at it" {
  var plan = tangle([
    Doodle { from: 0, straight: 3, radius: 1, turns_right: false },
    Doodle { from: 3, straight: 0, radius: 0, turns_right: true },
    Doodle { from: 0, straight: 0, radius: 0, turns_right: false },
    Doodle { from: 0, straight: 3, radius: 2, turns_right: true },
  ])
  stroke = plan.line(main_line).poses[43..].map(pose => pose.at)
  lift_back_to(edit plan, on_main(43))
  expect follow(plan, on_main(43), stroke) is some(draft) and draft.rails() > 15
}

test "however lines are carried on from their forks, none crosses another or kinks" (
  doodles: [Doodle; 6],
  redraws: [Redraw; 4],
) {
  var plan = tangle(doodles)
  for it in redraws {
    redraw(edit plan, [it])
    expect crossings(plan) == []
    for _, line in plan.lines {
      bends = pose.spans(line.poses).map(span => (span.to.heading - span.from.heading).abs())
      expect line.is_siding or bends.all(bend => bend < 0.37)
    }
  }
}
