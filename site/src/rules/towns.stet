// The towns on the prairie. Each grows grain, which it can only send to the port once a line passes
// close by.
import ./land { townsites }
import ./plan { Joint, Plan }
import ./stock { Stock }

// A line serves a town if it comes this close.
pub const reach: F32 = 6

// Grain is counted in wagonloads.
pub const granary_size = 9

// `stop` is where trains call, while a line serves the town, and `last_served` is the latest tick
// when one did. `sent_lately` starts again from 0 if the town is cut off.
pub data Town {
  stop: Joint? = none,
  grain: Int = granary_size,
  grain_sent: Int = 0,
  sent_lately: Int = 0,
  last_served: Int? = none,
}

pub fn Town.has_been_reached(self) -> Bool { @last_served is not none }

// The nearest joint to a town that's laid, and is to stay so.
pub fn find_stop(town: Int, plan: Plan, stock: Stock) -> Joint? {
  planned_stops(town, plan).first_where(joint => joint.index <= stock.laid(joint.line))
}

// The joints that will serve a town once the work is done, nearest first.
pub fn planned_stops(town: Int, plan: Plan) -> List<Joint> {
  plan.joints_near(townsites[town].at, reach).filter(joint => {
    line = plan.line(joint.line)
    not line.is_siding and 0 < joint.index <= line.goal
  })
}
