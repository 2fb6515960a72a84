// What the player is told as they play. What's said of an order that's refused is in tools.stet.
import ./rules/land { townsites }
import ./rules/railway { Railway }

pub const engineer_leaves = "The chief engineer leaves the railway to you."
pub const drag_to_sketch = "Drag away from the track to sketch a branch."

// `was_reached` has each town as it was a tick ago.
pub fn add_towns_reached(edit told: List<Text>, railway: Railway, was_reached: [Bool]) {
  for id, town in railway.towns {
    if not town.has_been_reached() or was_reached[id] { continue }
    told.push("The railway has reached {townsites[id].name}.")
    if railway.towns_reached() == townsites.size { told.push("That's every town on the prairie!") }
  }
}
