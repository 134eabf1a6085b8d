import ../fixtures { harbour, tangle }

test "double cousins cost just the one crossing that can't be avoided" {
  chart = arranged(Rows.of(harbour(), harbour().everyone()), 78)
  expect List.filled_by(chart.rows.size, row => wiring.below_row(chart, row).crossings).sum() == 1
}

test "names never overlap, and stay within the width if they can" (seed: u32, columns: u8) {
  family = tangle(seed, 14)
  chart = arranged(Rows.of(family, family.everyone()), columns)
  for at, tag in chart.tags {
    expect 0 <= tag.x and tag.x + tag.width <= max(Int(columns), narrowest_width(chart))
    for other in chart.tags[..at] {
      expect other.row != tag.row or other.x + other.width < tag.x or tag.x + tag.width < other.x
    }
  }
}
