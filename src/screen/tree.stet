// The part of the screen that shows the tree, and pans it if it's too large.
import unicode
import extra/term_ui as ui
import ../app { App }
import ../chart/chart { Chart, Space }
import ../chart/excerpt
import ../family { Family, Id }
import ../tracing
import ./lights
import ./palette

// An answer can describe thousands. No more routes are added to a chart once it has this many
// people.
const max_core = 40

data Drawn { core: Set<Id>, space: Space, chart: Chart, pan: (Int, Int) = (0, 0) }

// Layout is too slow to repeat for every frame, so the charts of one family are kept here. An
// answer gets its own only if it leaves the question's, so that the tree seldom moves.
pub type TreeView { for_question: Drawn? = none, for_answer: Drawn? = none }

pub fn TreeView.new() -> TreeView { TreeView {} }

fn refresh(edit kept: Drawn?, family: Family, core: Set<Id>, space: Space) {
  if kept is some(drawn) and drawn.core == core and drawn.space == space { return }
  kept = Drawn { core, space, chart: excerpt.around(family, core, space) }
}

fn TreeView.lay_out(edit self, app: App, space: Space) {
  question = app.turn().question
  var core = Set<Id>()
  for hop in question.connection.main_hops(app.family) { core.extend(hop.people()) }

  refresh(edit @for_question, app.family, core, space)
  if app.lit is some(lit) {
    for id, route in lit.tracing.furthest() {
      if core.size >= max_core and id != question.them { continue }
      for hop in route.hops { core.extend(hop.people()) }
    }
  }

  if @for_question is some(drawn) and excerpt.covers(drawn.chart, app.family, core) {
    @for_answer = none
  } else {
    refresh(edit @for_answer, app.family, core, space)
  }
}

pub fn TreeView.show(edit self, app: App) {
  ui.with_size((columns, rows) => {
    @lay_out(app, Space { columns, lines: rows - 1 })
    if edit @for_answer is some(drawn) {
      drawn.show(app)
    } else if edit @for_question is some(drawn) {
      drawn.show(app)
    }
  })
}

// Along one axis, where a chart starts. Until it's panned, `focus` is as central as it can be.
fn offset(size: Int, room: Int, focus: Int, pan: Int) -> Int {
  if size <= room { return (room - size) / 2 }
  centered = (room / 2 - focus).clamp(room - size, 0)
  (centered + pan).clamp(room - size, 0)
}

fn Drawn.corner(self, app: App, pan: (Int, Int)) -> (Int, Int) {
  (x, y) = @chart.midpoint(app.turn().question.me, app.turn().question.them)
  (offset(@chart.width, @space.columns, x, pan.0), offset(@chart.height, @space.lines, y, pan.1))
}

fn Drawn.show(edit self, app: App) {
  // Arrows that the chart has no use for move the cursor, or scroll a long explanation.
  (is_wide, is_tall) = (@chart.width > @space.columns, @chart.height > @space.lines)
  ui.intercept_keys(event => {
    (across, down) = match event {
      :key(:left, :plain) if is_wide => (8, 0)
      :key(:right, :plain) if is_wide => (-8, 0)
      :key(:up, :plain) if is_tall => (0, 2)
      :key(:down, :plain) if is_tall => (0, -2)
      else => return false
    }

    (home, moved) = (@corner(app, (0, 0)), @corner(app, (@pan.0 + across, @pan.1 + down)))
    @pan = (moved.0 - home.0, moved.1 - home.1)
    true
  })

  (left, top) = @corner(app, @pan)
  ui.canvas((edit frame) => @chart.paint(edit frame, left, top, lights.for_app(app)))
  caption = @caption(app).join("   ")
  ui.label(unicode.pad_start(" {caption}", @space.columns, '┄'), style: palette.muted)
}

fn Drawn.caption(self, app: App) -> List<Text> {
  var notes = List<Text>()
  if not @chart.fits(@space) { notes.push("←↑↓→ to see more") }
  unseen = app.lit?.tracing.described.count((id, _) => not @chart.people.has(id)) else 0
  if unseen > 0 {
    notes.push("{unseen.with_commas()} more lit elsewhere")
  } else if @chart.people.size < app.family.size() {
    notes.push("{@chart.people.size} of {app.family.size().with_commas()} people")
  }

  if @chart.repeats_anyone() { notes.push("* repeated") }
  notes + ["═ married", "? unknown"]
}
