// Draws lines with box-drawing characters, choosing the right one where lines meet.
import extra/tui { Frame, Style }

pub type Weight = blank | light | heavy

// Strokes join only if they belong to the same `wire`. Others cross without touching.
pub data Pen { wire: Int, weight: Weight, style: Style }

type Side = up | down | left | right

data Cell { weights: [Int; 4] = [0; 4], style: Style }

pub type Strokes { cells: Map<(Int, Int, Int), Cell> = Map() }

pub fn Strokes.new() -> Strokes { Strokes {} }

fn Strokes.touch(edit self, x: Int, y: Int, side: Side, pen: Pen) {
  edit cell = @cells.get_or_insert((x, y, pen.wire), Cell { style: pen.style })
  cell.weights[Int(side)] = max(cell.weights[Int(side)], Int(pen.weight))
  if pen.weight is :heavy { cell.style = pen.style }
}

pub fn Strokes.across(edit self, y: Int, from: Int, to: Int, pen: Pen) {
  for x in min(from, to)..max(from, to) {
    @touch(x, y, :right, pen)
    @touch(x + 1, y, :left, pen)
  }
}

pub fn Strokes.down(edit self, x: Int, top: Int, bottom: Int, pen: Pen) {
  for y in top..bottom {
    @touch(x, y, :down, pen)
    @touch(x, y + 1, :up, pen)
  }
}

// There's a group for each pair of weights up and down, and in it a character for each pair of
// weights left and right.
const glyphs: [Str] = [
  " ╶╺╴─╼╸╾━",
  "╷╭┍╮┬┮┑┭┯",
  "╻┎┏┒┰┲┓┱┳",
  "╵╰┕╯┴┶┙┵┷",
  "│├┝┤┼┾┥┽┿",
  "╽┟┢┧╁╆┪╅╈",
  "╹┖┗┚┸┺┛┹┻",
  "╿┞┡┦╀╄┩╃╇",
  "┃┠┣┨╂╊┫╉╋",
]

// At a crossing, the vertical line is drawn over the horizontal one.
pub fn Strokes.paint(self, edit frame: Frame, left: Int, top: Int) {
  for is_vertical in [false, true] {
    for (x, y, _), cell in @cells {
      [up, down, before, after] = cell.weights
      if (up + down > 0) != is_vertical { continue }
      glyph = glyphs[up * 3 + down].char_list()[before * 3 + after]
      frame.put(left + x, top + y, "{glyph}", cell.style)
    }
  }
}
