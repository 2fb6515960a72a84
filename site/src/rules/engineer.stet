// The chief engineer, who runs the railway for a viewer who'd rather watch. It gives the same
// orders that a player can: it builds toward one town after another, adds sidings, and lifts the
// lines to towns that have had their turn.
import shading { sign, vec2 }
import ./land { townsites }
import ./plan { Draft, Joint, Line, Order, Plan, siding_lengths }
import ./railway { Railway }
import ./survey
import ./towns { granary_size, planned_stops }

// A siding is wanted after this much single track, if there's half as much again beyond it.
const siding_spacing = 24

// The next line is sketched once there are only this many lengths left to lay or lift.
const work_in_hand = 14

pub fn next_order(railway: Railway) -> Order? {
  plan = railway.plan
  if railway.spare_rails() < 0 { return :lift(try least_useful_end(railway, sparing: none)) }
  if railway.spare_rails() >= siding_lengths and wanted_siding(plan) is some(siding) {
    return :build(siding)
  }

  if work_left(railway) > work_in_hand { return none }

  draft = next_line(railway) else return :lift(try least_useful_end(railway, sparing: none))
  if plan.cost_of(:build(draft)) + siding_lengths <= railway.spare_rails() { return :build(draft) }
  :lift(try least_useful_end(railway, sparing: draft.start))
}

fn work_left(railway: Railway) -> Int {
  var left = 0
  for id, line in railway.plan.lines { left += (line.goal - railway.stock.laid(id)).abs() }
  left
}

// A line to the town that has gone longest without one, and of those the nearest to the port.
fn next_line(railway: Railway) -> Draft? {
  var waiting = List.filled_by(townsites.size, town => town)
  waiting.retain(town => planned_stops(town, railway.plan).is_empty())
  waiting.sort_by(town => (railway.towns[town].last_served else 0, townsites[town].at.length()))
  for town in waiting[..min(waiting.size, 3)] {
    // It aims beside the town, on the side that's toward the middle of the map.
    site = townsites[town].at
    goal = site - vec2(0, sign(site.y) * 3.5)
    if survey.find_way(railway.plan, goal, 2) is some(draft) { return draft }
  }

  none
}

fn wanted_siding(plan: Plan) -> Draft? {
  for id, line in plan.lines {
    if line.is_siding { continue }
    for index in 0..line.goal - siding_spacing / 2 by 3 {
      joint = Joint { line: id, index }
      is_far_from_others = single_track_before(plan, joint) >= siding_spacing
        and not plan.offshoots(id)
          .any(it => it.is_siding and 0 <= it.start - index < siding_spacing / 2)
      if is_far_from_others and survey.siding_near(plan, line.poses[index].at, 1.5) is some(draft) {
        return draft
      }
    }
  }

  none
}

// How far it is from a joint back to the last siding, or to the port.
fn single_track_before(plan: Plan, joint: Joint) -> Int {
  behind = plan.offshoots(joint.line).filter(it => it.is_siding and it.start <= joint.index)
  if behind.map(it => it.end()).max() is some(end) { return joint.index - end }
  fork = plan.line(joint.line).fork else return joint.index
  joint.index + single_track_before(plan, fork)
}

// Where to cut off the end of a line. It prefers one that serves no town, and then one whose town
// has sent the most. Unless the plan is overdrawn, a town may first send one granary's worth.
fn least_useful_end(railway: Railway, sparing: Joint? = none) -> Joint? {
  var cuts = List<(Int, Joint)>()
  town_stops = List.filled_by(townsites.size, town => planned_stops(town, railway.plan).first())
  for id, line in railway.plan.lines {
    if line.is_siding { continue }
    (cut, town) = last_stretch(railway.plan, line, town_stops)
    sent = if town is some(it) { railway.towns[it].sent_lately } else { Int.max_value() }
    is_needed = sparing is some(start) and start.line == id and start.index > cut
    if cut < line.goal and (sent >= granary_size or railway.spare_rails() < 0) {
      cuts.push((if is_needed { 0 } else { sent }, Joint { line: id, index: cut }))
    }
  }

  (try cuts.max_by(((sent, _)) => sent)).1
}

// The joint beyond which a line leads to no branch and to one town at most, and that town.
fn last_stretch(plan: Plan, line: Line, town_stops: [Joint?]) -> (Int, Int?) {
  branches = plan.offshoots(line.id).filter(it => not it.is_siding and plan.line(it.id).goal > 0)
  last_fork = branches.map(it => it.start).max() else 0
  var stops = List<(Int, Int)>()
  for town, nearest in town_stops {
    stop = nearest else continue
    if stop.line == line.id and stop.index > last_fork { stops.push((stop.index, town)) }
  }

  stops.sort()
  (_, last_town) = stops.pop() else return (last_fork, none)
  (stops.last()?.0 else last_fork, last_town)
}
