// Carries on a line that ends at a fork, or up to three lengths past it. Its branch is still close
// beside it there, so the new track has to swerve to get clear, and may find no room at all.
part of survey

// How many lengths of hard turning away from the branch to try, from the gentlest swerve up.
const swerve_lengths = [0, 1, 2, 4, 6, 8]

// If a line ends at this joint, the branch that has left it but hasn't yet got clear.
fn branch_at_end(plan: Plan, joint: Joint) -> Offshoot? {
  if joint.index != plan.line(joint.line).size() { return none }
  plan.offshoots(joint.line)
    .first_where(it => not it.is_siding and 0 <= joint.index - it.start < turnout_lengths)
}

// The joints to try in turn, for a stroke that begins at this point. If the nearest is an end
// that's beside a turnout, the nearest plain track comes next.
pub fn starts_for_stroke(plan: Plan, point: Vec2, reach: F32) -> List<Joint> {
  nearest = start_near(plan, point, reach) else return []
  if branch_at_end(plan, nearest) is none { return [nearest] }
  plain = plan.joints_near(point, reach)
    .first_where(joint => can_start_at(plan, joint) and branch_at_end(plan, joint) is none)
  if plain is some(joint) { [nearest, joint] } else { [nearest] }
}

// ## Following a stroke

fn carry_on(plan: Plan, start: Joint, stroke: [Vec2], offshoot: Offshoot) -> Draft? {
  claim if result is some(draft) {
    draft.start == start and is_on_open_land(draft.poses) and keeps_its_distance(plan, draft.poses)
  }

  branch = plan.line(offshoot.id)
  end = try stroke.last()

  // It swerves no more than it must. If the stroke goes across the branch, and there's no way round
  // that, a line from here would be no use.
  is_across = side_taken(branch.poses, stroke, clearance) == branch.side
  var cut_short: Draft? = none
  for lengths in swerve_lengths {
    invariant if cut_short is some(draft) {
      draft.start == start
        and is_on_open_land(draft.poses)
        and keeps_its_distance(plan, draft.poses)
    }

    swerve = swerve_from(branch, start.index - offshoot.start, lengths)
    draft = steer(plan, start, stroke, swerve) else continue
    if distance(draft.end(), end) <= clearance { return draft }
    if is_across { continue }
    if is_clear_of(branch.poses, draft.end(), clearance + 1) { return draft }
    if cut_short is none { cut_short = draft }
  }

  cut_short
}

// For a line that ends this far `past` a fork. It turns hard away from the branch for some
// `lengths`, and parts from the rest of the turnout at least as fast as it did when that was built.
fn swerve_from(branch: Line, past: Int, lengths: Int) -> Swerve {
  var limits = List.filled(lengths, -sharpest_turn)
  for k in past + lengths..min(turnout_lengths, branch.size()) {
    limits.push(
      branch.side * (branch.poses[k + 1].heading - branch.poses[k].heading) - turnout_turn
    )
  }

  Swerve { side: branch.side, limits, beside: branch.id }
}

// ## Finding a way

// A line that ends beside a turnout is ranked as if it reached this much farther, to the end of
// that. Otherwise its own branch would always seem the better start.
fn head_start(plan: Plan, start: Joint) -> Int {
  branch_at_end(plan, start).map(branch => branch.start + turnout_lengths - start.index) else 0
}

// An end that's beside a turnout may have no room, so it's tried for free.
fn uses_up_a_try(plan: Plan, start: Joint) -> Bool { branch_at_end(plan, start) is none }
