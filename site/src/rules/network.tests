import ../test_helpers/laid_out { laid_out }
import ./pose { distance }

test "two lengths are said to meet just when their ends touch on the map" {
  (plan, _) = laid_out()
  var spots = List<Spot>()
  for line in 0..main_line + plan.lines.size {
    size = if line < main_line { yard.road_lengths } else { plan.line(line).size() }
    spots += List.filled_by(size, index => Spot { line, index })
  }

  for inner in spots {
    for outer in spots {
      gap = distance(plan.pose_on(inner, 1).at, plan.pose_on(outer, 0).at)
      expect meet(plan, inner, outer) == (gap < 0.001)
    }
  }
}
