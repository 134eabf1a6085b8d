// A family tree, laid out for a space on the screen, and drawn with some of it lit.
import extra/tui { Frame, Style }
import ../family { Family, Id }
import ../tracing { Hop }
import ./arrange
import ./rows { Couple, Rows, Tag }
import ./strokes { Pen, Strokes }
import ./wiring { Wire }

pub data Space { columns: Int, lines: Int }

// One row of names, on line `y`, and the wires below it.
data Band { y: Int, couples: List<Couple>, wires: List<Wire> }

fn Band.y_of(self, wire: Wire) -> Int { @y + 1 + wire.lane }

pub type Chart {
  pub readonly people: Set<Id>,
  pub readonly width: Int,
  pub readonly height: Int,
  tags: List<Tag>,
  bands: List<Band>,
}

pub fn Chart.new(family: Family, shown: Set<Id>, space: Space) -> Chart {
  arranged = arrange.arranged(Rows.of(family, shown), space.columns)
  wirings = List.filled_by(arranged.rows.size, row => wiring.below_row(arranged, row))

  // Where there's room, a short stem above each name makes the generations easier to tell apart.
  stem = if wirings.sum(below => below.lanes + 2) - 1 <= space.lines { 1 } else { 0 }
  var bands = List<Band>(), y = 0, width = 0
  for row, below in wirings {
    bands.push(Band { y, couples: arranged.rows[row].couples, wires: below.wires })
    y += 1 + below.lanes + stem
  }

  for tag in arranged.tags { width = max(width, tag.x + tag.width) }
  Chart { people: shown, width, height: y - stem, tags: arranged.tags, bands }
}

pub fn Chart.fits(self, space: Space) -> Bool { @width <= space.columns and @height <= space.lines }

pub fn Chart.repeats_anyone(self) -> Bool {
  @tags.count(tag => tag.person is not none) > @people.size
}

fn Chart.place_of(self, id: Id) -> (Int, Int) {
  tag = @tags.first_where(tag => tag.person == id) else panic("that person isn't on the chart")
  (tag.center(), @bands[tag.row].y)
}

pub fn Chart.midpoint(self, a: Id, b: Id) -> (Int, Int) {
  (one, other) = (@place_of(a), @place_of(b))
  ((one.0 + other.0) / 2, (one.1 + other.1) / 2)
}

pub data Lighting {
  names: Map<Id, Style> = Map(),
  hops: Map<Hop, Style> = Map(),
  // A number to write on the line from a person up to their parents.
  counts: Map<Id, Int> = Map(),
}

const unlit = Style { dim: true }

// `left` and `top` are where the chart's corner goes, which may be outside the frame.
pub fn Chart.paint(self, edit frame: Frame, left: Int, top: Int, lighting: Lighting) {
  for row, band in @bands {
    @strokes_below(row, lighting).paint(edit frame, left, top)
    for couple in band.couples {
      @paint_couple(edit frame, left, top + band.y, couple, lighting)
    }

    for wire in band.wires {
      for at, child in wire.couple.children {
        style = @birth_style(@tags[child], wire, lighting) else continue
        if @tags[child].person is some(id) and lighting.counts.get(id) is some(count) {
          (x, y) = @count_place(row, wire, wire.drops[at], count)
          frame.put(left + x, top + y, "{count}", Style { ..style, color: :usual })
        }
      }
    }
  }

  for tag in @tags {
    style = if tag.person is some(id) { lighting.names.get(id) else Style {} } else { unlit }
    frame.put(left + tag.x, top + @bands[tag.row].y, tag.label, style)
  }
}

// A count goes as low on the line to a child as it can without covering another couple's, which
// would seem to join the child to them. There's always room on the wire's own lane.
fn Chart.count_place(self, row: Size, wire: Wire, drop: Int, count: Int) -> (Int, Int) {
  band = @bands[row]
  crossed = band.wires.filter(other => other.lane > wire.lane and other.spans(drop))
  var y = @bands[row + 1].y - 1
  while crossed.any(other => band.y_of(other) == y) { y -= 1 }
  goes_left = count > 9 and band.wires.any(other => other.joint == drop + 1)
  (if goes_left { drop - 1 } else { drop }, y)
}

fn Lighting.birth(self, child: Tag, parent: Tag) -> Style? {
  @hops.get(:birth(try child.person, try parent.person))
}

fn Lighting.marriage(self, one: Tag, other: Tag) -> Style? {
  (a, b) = (try one.person, try other.person)
  @hops.get(:marriage(min(a, b), max(a, b)))
}

fn Chart.birth_style(self, child: Tag, wire: Wire, lighting: Lighting) -> Style? {
  (a, b) = wire.couple.partners
  lighting.birth(child, @tags[a]) else lighting.birth(child, @tags[b])
}

fn Chart.strokes_below(self, row: Size, lighting: Lighting) -> Strokes {
  var strokes = Strokes.new()
  y = @bands[row].y
  for index, wire in @bands[row].wires {
    lane = @bands[row].y_of(wire)
    for at, child in wire.couple.children {
      lit = @birth_style(@tags[child], wire, lighting)
      pen = Pen {
        wire: index,
        weight: if lit is none { :light } else { :heavy },
        style: lit else unlit,
      }

      strokes.down(wire.joint, y, lane, pen)
      strokes.across(lane, wire.joint, wire.drops[at], pen)
      strokes.down(wire.drops[at], lane, @bands[row + 1].y, pen)
    }
  }

  strokes
}

fn Chart.paint_couple(
  self,
  edit frame: Frame,
  left: Int,
  y: Int,
  couple: Couple,
  lighting: Lighting,
) {
  joint = wiring.joint_of(@tags, couple)
  x = left + joint
  (bar, fork) = if couple.is_married { ("═", "╤") } else { ("─", "┬") }
  middle = if couple.children.is_empty() { bar } else { fork }
  frame.put(x - 1, y, "{bar}{middle}{bar}", unlit)
  (a, b) = (@tags[couple.partners.0], @tags[couple.partners.1])
  for partner in [a, b] {
    births = couple.children.filter_map(child => lighting.birth(@tags[child], partner))
    style = lighting.marriage(a, b) else births.first() else continue
    frame.put(x, y, middle, style)
    frame.put(x + (partner.x - joint).sign(), y, bar, style)
  }
}
