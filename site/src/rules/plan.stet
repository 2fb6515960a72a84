// The railway as it's been sketched: a tree of lines that grows from the port. How much of each
// line has been laid is in the stock.
import json { Json }
import shading { Vec2, sign }
import ./dispatcher { Spot }
import ./pose { Pose, along_curve, distance }
import ./stock { Share, train_count }
import ./yard

// The lines before this one are the yard's roads.
pub const main_line = train_count

// A branch takes this many lengths to get clear of the line that it leaves.
pub const turnout_lengths = 4

// A siding has room for a train, and a taper at each end.
pub const taper_lengths = 2
pub const siding_lengths = dispatcher.train_lengths + 2 * taper_lengths

// A point where two lengths meet. Joint 0 is the start of a line, and joint 1 ends its first
// length.
pub data Joint { line: Int, index: Int }

// `poses` has one for each joint, and `fork` is the joint of the line that this one leaves. `goal`
// is how many of its lengths are wanted. Any that are laid beyond that are to be lifted.
// `side` is 1 if it leaves to the right, and -1 if to the left.
pub data Line {
  id: Int,
  fork: Joint?,
  poses: List<Pose>,
  goal: Int,
  is_siding: Bool = false,
  side: F32 = 1,
}

pub fn Line.size(self) -> Int { @poses.size - 1 }

// How far the parent has to reach for trains to get to all of this line.
pub fn Line.anchor(self) -> Joint? {
  fork = try @fork
  if @is_siding { Joint { ..fork, index: fork.index + siding_lengths } } else { fork }
}

pub type DraftKind = extension | branch | siding

// New track that a survey has found room for. Its first pose is the one at `start`.
pub data Draft { kind: DraftKind, start: Joint, poses: List<Pose> }

pub fn Draft.rails(self) -> Int { @poses.size - 1 }
pub fn Draft.end(self) -> Vec2 { @poses[@poses.size - 1].at }

// All that a player can do. `restore` takes back a lift, and has the plan from just before it.
pub type Order = build(Draft) | lift(Joint) | keep(Joint) | restore(Plan)

pub type Plan { pub readonly lines: Map<Int, Line>, pub readonly next_id: Int = main_line + 1 }
  claim @lines.has(main_line)
  claim every id, line in @lines { line.id == id and main_line <= id < @next_id }
  // Every line but the main one leaves an older line, so they all lead back to the port.
  claim every id, line in @lines {
    if line.fork is some(fork) {
      main_line <= fork.line < id and fork.index > 0
    } else {
      id == main_line
    }
  }
  // Nothing leaves a siding.
  claim every _, line in @lines {
    if line.fork is some(fork) and @lines.get(fork.line) is some(parent) { not parent.is_siding }
  }

pub Plan is Json

// The line is in both plans or in neither, and joins the others in the same way.
pub spec fn is_same_line(before: Plan, after: Plan, id: Int) -> Bool {
  was = before.lines.get(id) else return not after.lines.has(id)
  after.lines.get(id) is some(line) and line.fork == was.fork and line.is_siding == was.is_siding
}

pub spec fn keeps_lines(before: Plan, after: Plan) -> Bool {
  every id: Int { not before.lines.has(id) or is_same_line(before, after, id) }
}

pub fn Plan.new() -> Plan {
  var lines = Map<Int, Line>()
  lines[main_line] = Line { id: main_line, fork: none, poses: [yard.throat], goal: 0 }
  Plan { lines }
}

pub fn Plan.line(self, id: Int) -> read Line { @lines.get(id) else panic("there's no such line") }

// The branches and sidings that leave a line, each with the joint that it leaves at.
pub data Offshoot { id: Int, start: Int, is_siding: Bool }

pub fn Offshoot.end(self) -> Int {
  if @is_siding { @start + siding_lengths } else { @start }
}

pub fn Plan.offshoots(self, parent: Int) -> List<Offshoot> {
  claim every id, line in @lines {
    if line.fork is some(fork) and fork.line == parent {
      result.has(Offshoot { id, start: fork.index, is_siding: line.is_siding })
    }
  }

  var found = List<Offshoot>()
  for id, line in @lines {
    if line.fork is some(fork) and fork.line == parent {
      found.push(Offshoot { id, start: fork.index, is_siding: line.is_siding })
    }
  }

  found
}

// How many rails will be in the ground once all the work is done.
pub fn Plan.rails_wanted(self) -> Int {
  var total = 0
  for _, line in @lines { total += line.goal }
  total
}

// A place on a length of track, as `t` goes from 0 at its end that's nearer the port to 1.
pub fn Plan.pose_on(self, spot: Spot, t: F32) -> Pose {
  along = F32(spot.index) + t
  if spot.line < main_line { return yard.pose_on_road(spot.line, along) }
  along_curve(@line(spot.line).poses, along)
}

pub fn Plan.pose_at(self, joint: Joint) -> Pose { @line(joint.line).poses[joint.index] }

// The joints within `reach` of a point, nearest first.
pub fn Plan.joints_near(self, point: Vec2, reach: F32) -> List<Joint> {
  var found = List<(F32, Joint)>()
  for id, line in @lines {
    for index, pose in line.poses {
      gap = distance(pose.at, point)
      if gap <= reach { found.push((gap, Joint { line: id, index })) }
    }
  }

  found.sorted_by(((gap, _)) => gap).map(((_, joint)) => joint)
}

pub fn Plan.obey(edit self, order: Order) {
  claim keeps_lines(old self, self)

  match order {
    :build(draft) => @adopt(draft)
    :lift(joint) => @abandon(joint)
    :keep(joint) => @keep(joint)
    // allow(slow-guard): the check costs no more than copying the plan does.
    :restore(earlier) => @restore(earlier)
  }
}

// The plan as an order would leave it.
pub fn Plan.after(self, order: Order) -> Plan {
  var changed = self
  changed.obey(order)
  changed
}

// How many more rails would be wanted after an order. It's negative if some would be freed.
pub fn Plan.cost_of(self, order: Order) -> Int { @after(order).rails_wanted() - @rails_wanted() }

// Adds a draft, and keeps the track that leads to it even if that was to be lifted.
pub fn Plan.adopt(edit self, draft: Draft) {
  require not @line(draft.start.line).is_siding
  require draft.kind == :extension or draft.start.index > 0
  require draft.kind != :extension or draft.start.index == @line(draft.start.line).size()
  claim keeps_lines(old self, self)

  if draft.kind == :extension {
    edit line = @lines[draft.start.line]
    line.poses.extend(draft.poses[1..])
    @keep(Joint { line: draft.start.line, index: draft.start.index + draft.rails() })
    return
  }

  id = @next_id
  @next_id += 1
  @lines[id] = Line {
    id,
    fork: draft.start,
    poses: draft.poses,
    goal: 0,
    is_siding: draft.kind == :siding,
    side: sign(@line(draft.start.line).poses[draft.start.index + 2].bearing_to(draft.poses[2].at)),
  }

  @keep(Joint { line: id, index: draft.rails() })
}

// Wants all the track from the port to this joint, with the sidings along the part that's spared.
pub fn Plan.keep(edit self, joint: Joint) {
  claim keeps_lines(old self, self)

  old_goal = @line(joint.line).goal
  @lines[joint.line].goal = max(old_goal, joint.index)
  for offshoot in @offshoots(joint.line) {
    if offshoot.is_siding and old_goal < offshoot.end() <= joint.index {
      @lines[offshoot.id].goal = siding_lengths
    }
  }

  if @line(joint.line).anchor() is some(anchor) { @keep(anchor) }
}

// Gives up all the track beyond this joint, with everything that leaves it there.
pub fn Plan.abandon(edit self, joint: Joint) {
  claim keeps_lines(old self, self)

  @lines[joint.line].goal = min(@line(joint.line).goal, joint.index)
  for offshoot in @offshoots(joint.line) {
    if offshoot.end() > joint.index { @abandon(Joint { line: offshoot.id, index: 0 }) }
  }
}

// Goes back to an earlier plan, which has to have all of this one's track.
fn Plan.restore(edit self, earlier: Plan) {
  require earlier.includes(self)
  claim keeps_lines(old self, self)

  self = earlier
}

pub fn Plan.includes(self, part: Plan) -> Bool {
  part.lines.all((id, line) => @lines.get(id) is some(whole) and whole.includes(line))
}

fn Line.includes(self, part: Line) -> Bool {
  part.fork == @fork
    and part.is_siding == @is_siding
    and part.poses.size <= @poses.size
    and part.poses == @poses[..part.poses.size]
}

// Forgets the lengths of a line that are neither laid nor wanted, and the line itself once it has
// no rails. A siding keeps its whole shape until it's gone, in case it's wanted again.
pub fn Plan.trim(edit self, id: Int, share: Share) {
  claim every other: Int {
    is_same_line(old self, self, other) or (other == id and share.laid == 0 and share.deck == 0)
  }

  size = max(@line(id).goal, share.laid)
  if size == 0 and share.deck == 0 and id != main_line {
    _ = @lines.swap_remove(id)
  } else if not @line(id).is_siding {
    @lines[id].poses.truncate(size + 1)
  }
}
