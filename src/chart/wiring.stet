// Routes the lines from the couples in one row to their children in the next.
import ./rows { Couple, Rows, Tag }

// A couple's line comes down from `joint`, runs along `lane` and drops to each child at a column of
// `drops`. No two couples in a row share a column, or a stretch of a lane.
pub data Wire {
  couple: Couple,
  joint: Int,
  drops: List<Int>,
  left: Int,
  right: Int,
  lane: Size = 0,
}

pub data Wiring { wires: List<Wire> = [], lanes: Size = 0, crossings: Size = 0 }

// The room for ═╤═.
pub const partner_gap = 3

pub fn joint_of(tags: [Tag], couple: Couple) -> Int {
  (a, b) = couple.partners
  max(tags[a].x, tags[b].x) - 2
}

fn drop_column(child: Tag, joint: Int, all_joints: [Int]) -> Int {
  if child.x <= joint < child.x + child.width { return joint }
  if all_joints.has(child.center()) { child.center() + 1 } else { child.center() }
}

pub fn Wire.spans(self, x: Int) -> Bool { @left <= x <= @right }
fn Wire.overlaps(self, other: Wire) -> Bool { @left <= other.right and other.left <= @right }

fn crossings(upper: Wire, lower: Wire) -> Size {
  upper.drops.count(x => lower.spans(x)) + if upper.spans(lower.joint) { 1 } else { 0 }
}

// How many more crossings there are with `wire` above `other` than below it.
fn cost_above(wire: Wire, other: Wire) -> Int { crossings(wire, other) - crossings(other, wire) }

pub fn below_row(chart: Rows, row: Size) -> Wiring {
  parents = chart.rows[row].couples.filter(couple => not couple.children.is_empty())
  joints = parents.map(couple => joint_of(chart.tags, couple))
  var waiting = parents.map(couple => {
    joint = joint_of(chart.tags, couple)
    drops = couple.children.map(child => drop_column(chart.tags[child], joint, joints))
    ends = (drops + [joint]).sorted()
    Wire { couple, joint, drops, left: ends[0], right: ends[drops.size] }
  })

  // The wire that gains most by being above the others goes next, in the highest lane that's clear.
  var wiring = Wiring {}, costs = waiting.map(wire => waiting.sum(other => cost_above(wire, other)))
  while costs.find_min_by(cost => cost) is some(next) {
    var wire = waiting.remove(next)
    _ = costs.remove(next)
    for at, other in waiting { costs[at] -= cost_above(other, wire) }
    for above in wiring.wires {
      if above.overlaps(wire) { wire.lane = max(wire.lane, above.lane + 1) }
      wiring.crossings += crossings(above, wire)
    }

    wiring.lanes = max(wiring.lanes, wire.lane + 1)
    wiring.wires.push(wire)
  }

  wiring
}
