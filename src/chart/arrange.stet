// Chooses each name's column, to keep the lines short and their crossings few. Any result is a
// correct chart, so this is only a heuristic.
import random
import ./rows { Block, Rows }
import ./wiring { Wire, joint_of, partner_gap }

const block_gap = 2
const attempts = 12
const sweeps = 6
const tweaks_per_tag = 30

fn block_width(chart: Rows, block: Block) -> Int {
  block.sum(id => chart.tags[id].width + partner_gap) - partner_gap
}

fn row_width(chart: Rows, blocks: [Block]) -> Int {
  blocks.sum(block => block_width(chart, block) + block_gap) - block_gap
}

pub fn narrowest_width(chart: Rows) -> Int {
  var width = 0
  for row in chart.rows { width = max(width, row_width(chart, row.blocks)) }
  width
}

// Stays within `columns` if every row has room to.
pub fn arranged(take chart: Rows, columns: Int) -> Rows {
  width = max(columns, narrowest_width(chart))
  var rng = random.new(0), best = chart, lowest = Int.max_value()
  for _ in 0..attempts {
    for row in 0..chart.rows.size {
      place(edit chart, row, List.filled(chart.rows[row].blocks.size, width / 2), width)
    }

    for sweep in 0..sweeps {
      if sweep % 2 == 0 {
        for row in 1..chart.rows.size { align(edit chart, row, :parents, width) }
      } else {
        for row in reverse 0..chart.rows.size - 1 { align(edit chart, row, :children, width) }
      }

      cost = untidiness(chart, 0, chart.rows.size - 1)
      if cost < lowest { (best, lowest) = (chart, cost) }
    }

    for edit row in chart.rows { rng.shuffle(edit row.blocks) }
  }

  for _ in 0..tweaks_per_tag * best.tags.size { tweak(edit best, edit rng, width) }
  margin = best.tags.map(tag => tag.x).min() else 0
  for edit tag in best.tags { tag.x -= margin }
  best
}

// Scores the lines below the rows from `first` to `last`.
fn untidiness(chart: Rows, first: Int, last: Int) -> Int {
  var cost = 0
  for row in first..=last {
    below = wiring.below_row(chart, row)
    cost += 150 * below.crossings + 80 * below.lanes
    cost += below.wires.sum(wire => 2 * (wire.right - wire.left) + imbalance(chart, wire))
  }

  cost
}

// How far a couple is from the middle of their children, and each line from the middle of its name.
fn imbalance(chart: Rows, wire: Wire) -> Int {
  var cost = (wire.joint - wire.drops.sum() / wire.drops.size).abs()
  for at, child in wire.couple.children {
    tag = chart.tags[child]
    cost += 3 * ((2 * (wire.drops[at] - tag.x) + 1 - tag.width).abs() / 2)
  }

  is_lopsided = wire.drops.all(x => x < wire.joint) or wire.drops.all(x => x > wire.joint)
  cost + if is_lopsided { 8 } else { 0 }
}

// Turns, swaps or nudges one block, and keeps the change if it helps.
fn tweak(edit chart: Rows, edit rng: random.Rng, width: Int) {
  row = rng.below(chart.rows.size)
  var trial = chart, wanted = chart.rows[row].blocks.map(block => chart.tags[block[0]].x)
  edit blocks = trial.rows[row].blocks
  at = rng.below(blocks.size)
  match rng.below(4) {
    0 => blocks[at].reverse()
    1 => blocks.swap(at, rng.below(blocks.size))
    else => {}
  }

  wanted[at] += rng.between(-6, 6)
  place(edit trial, row, wanted, width)
  above = max(row - 1, 0)
  if untidiness(trial, above, row) < untidiness(chart, above, row) { chart = trial }
}

type Toward = parents | children

// A line leaves a block at the column `from`, and its other end is at `to`.
data Pull { from: Int, to: Int }

fn pulls_on(chart: Rows, row: Size, block: Block, toward: Toward) -> List<Pull> {
  var pulls = List<Pull>()
  match toward {
    :parents => for couple in chart.rows[row - 1].couples {
      for id in block {
        if couple.children.has(id) {
          pulls.push(Pull { from: chart.tags[id].center(), to: joint_of(chart.tags, couple) })
        }
      }
    }
    :children => for couple in chart.rows[row].couples {
      if block.has(couple.partners.0) and not couple.children.is_empty() {
        middle = couple.children.sum(id => chart.tags[id].center()) / couple.children.size
        pulls.push(Pull { from: joint_of(chart.tags, couple), to: middle })
      }
    }
  }

  pulls.sorted_by(pull => pull.from)
}

// Reorders, turns and moves a row's blocks to be near their relatives in a neighboring row.
fn align(edit chart: Rows, row: Size, toward: Toward, width: Int) {
  var moved = chart.rows[row].blocks.map(block => {
    left = chart.tags[block[0]].x
    pulls = pulls_on(chart, row, block, toward)
    if pulls.is_empty() { return (block, left) }
    if pulls[0].to <= pulls[pulls.size - 1].to {
      return (block, left + pulls.sum(pull => pull.to - pull.from) / pulls.size)
    }

    right = left + block_width(chart, block) - 1
    (block.reversed(), pulls.sum(pull => pull.to + pull.from - right) / pulls.size)
  })

  moved.sort_by(((block, left)) => 2 * left + block_width(chart, block))
  chart.rows[row].blocks = moved.map(((block, _)) => block)
  place(edit chart, row, moved.map(((_, left)) => left), width)
}

// Neighboring blocks that would overlap, and so share the average of the shifts that they want.
data Crowd { total_shift: Int, size: Int }

fn Crowd.shift(self) -> Int { @total_shift / @size }

// Puts a row's blocks, in their order, as near as they can get to the columns in `wanted`.
fn place(edit chart: Rows, row: Size, wanted: [Int], width: Int) {
  blocks = chart.rows[row].blocks
  var crowds = List<Crowd>(), packed: List<Int> = [0]
  for at, block in blocks {
    var crowd = Crowd { total_shift: wanted[at] - packed[at], size: 1 }
    while crowds.last() is some(before) and before.shift() > crowd.shift() {
      crowd = Crowd {
        total_shift: crowd.total_shift + before.total_shift,
        size: crowd.size + before.size,
      }

      _ = crowds.pop()
    }

    crowds.push(crowd)
    packed.push(packed[at] + block_width(chart, block) + block_gap)
  }

  slack = width - row_width(chart, blocks)
  shifts = crowds.flat_map(crowd => List.filled(crowd.size, crowd.shift().clamp(0, slack)))
  for at, block in blocks {
    var x = packed[at] + shifts[at]
    for id in block {
      chart.tags[id].x = x
      x += chart.tags[id].width + partner_gap
    }
  }
}
