// What's painted over the map to show the plan, and the dispatcher's work.
import math { tau }
import shading { Rgba, Vec2, srgb }
import ../rules/dispatcher { train_lengths }
import ../rules/land { townsites }
import ../rules/pose { Pose, Span, spans }
import ../rules/railway { Railway }
import ../rules/towns
import ../world { World }
import ./track { Mark }
import ./trains { paints }

const pencil = srgb(0x1c2a3a)
const chalk = srgb(0xfffdf4)
const warning = srgb(0xf0402c)

fn along(poses: [Pose], color: Rgba, width: F32, gaps: F32 = 0) -> List<Mark> {
  spans(poses).map(span => Mark { span, color, width, gaps })
}

// White dashes where track is to be laid, and red ones where it's to be lifted.
pub fn work_to_do(railway: Railway) -> List<Mark> {
  var marks = List<Mark>()
  for id, line in railway.plan.lines {
    laid = railway.stock.laid(id)
    marks += if laid < line.goal {
      along(line.poses[laid..line.goal + 1], chalk.with_alpha(0.9), 0.16, gaps: 0.45)
    } else {
      along(line.poses[line.goal..laid + 1], warning.with_alpha(0.95), 0.24, gaps: 0.45)
    }
  }

  marks
}

// The track that each train holds is lined in its color, and its place is a wide band at the end.
pub fn reservations(railway: Railway) -> List<Mark> {
  var marks = List<Mark>()
  for id, run in railway.dispatcher.runs {
    for k in train_lengths..run.held.size {
      spot = run.held[k].spot
      span = Span { from: railway.plan.pose_on(spot, 0), to: railway.plan.pose_on(spot, 1) }
      marks.push(
        if k < run.held.size - train_lengths {
          Mark { span, color: paints[id].with_alpha(0.8), width: 0.1 }
        } else {
          Mark { span, color: paints[id].with_alpha(0.4), width: 0.8, gaps: 0.12 }
        }
      )
    }
  }

  marks
}

// What would change if the player let go now: white for track that they'd gain, and red for track
// that they'd lose or that the heap can't pay for.
pub fn proposal(world: World) -> List<Mark> {
  var marks = pencil_line(world.hand.stroke), spare = world.game.railway.spare_rails()
  order = world.proposal() else return marks
  for id, line in world.game.railway.plan.after(order).lines {
    before = world.game.railway.plan.lines.get(id)?.goal else 0
    for span in spans(line.poses[min(before, line.goal)..max(before, line.goal) + 1]) {
      spare -= 1
      color = if line.goal < before or spare < 0 { warning } else { chalk }
      marks.push(Mark { span, color: pencil.with_alpha(0.45), width: 0.6 })
      marks.push(Mark { span, color: color.opaque(), width: 0.36 })
    }
  }

  marks
}

fn pencil_line(stroke: [Vec2]) -> List<Mark> {
  List.filled_by(max(stroke.size - 1, 0), k => {
    heading = Pose { at: stroke[k], heading: 0 }.bearing_to(stroke[k + 1])
    span = Span { from: Pose { at: stroke[k], heading }, to: Pose { at: stroke[k + 1], heading } }
    Mark { span, color: pencil.with_alpha(0.6), width: 0.08 }
  })
}

// A ring shows how near a line has to come to each town that has none.
pub fn town_rings(railway: Railway) -> List<Mark> {
  var marks = List<Mark>()
  for id, town in railway.towns {
    if town.stop is not none { continue }
    ring = List.filled_by(
      41,
      k => Pose { at: townsites[id].at, heading: F32(k) * tau / 40 }.moved(0, -towns.reach),
    )
    marks += along(ring, chalk.with_alpha(0.6), 0.1, gaps: 0.65)
  }

  marks
}
