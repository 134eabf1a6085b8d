import ../family_text
import ../fixtures { id_of, tangle }

fn picture(family: Family, space: Space, lighting: Lighting = Lighting {}) -> Text {
  chart = Chart.new(family, family.everyone(), space)
  var frame = Frame.new((chart.width, chart.height))
  chart.paint(edit frame, 0, 0, lighting)
  frame.text()
}

test "a lit line is heavy, and may have a count" {
  family = family_text.parse("Abe + Bea: Cal, Dot, Eve")
  (bea, cal) = (id_of(family, "Bea"), id_of(family, "Cal"))
  lighting = Lighting {
    hops: Map.of_pairs([(Hop.birth(cal, bea), Style {})]),
    counts: Map.of_pairs([(cal, 1)]),
  }

  expect picture(family, Space { columns: 40, lines: 9 }, lighting).lines() == [
    "  Abe═╤═Bea",
    " ┏━━━━╃────╮",
    " 1    │    │",
    "Cal  Dot  Eve",
  ]
}

// A chart's characters, to be read as a person would read them.
data Sheet { lines: List<List<Char>> }

fn Sheet.at(self, x: Int, y: Int) -> Char { @lines.get(y)?.get(x) else ' ' }
fn Sheet.is_among(self, x: Int, y: Int, chars: Str) -> Bool { chars.char_list().has(@at(x, y)) }

const name_chars = "P0123456789*?()"

fn Sheet.name_at(self, x: Int, y: Int) -> Text {
  var start = x, name = ""
  while @is_among(start - 1, y, name_chars) { start -= 1 }
  while @is_among(start + name.size, y, name_chars) { name.push_char(@at(start + name.size, y)) }
  name.trim_suffix("*")
}

// The names that a line leads to, when it comes into this cell from above or from one side.
fn Sheet.follow(self, x: Int, y: Int, heading: Int) -> List<Text> {
  if heading == 0 and @is_among(x, y, name_chars) { return [@name_at(x, y)] }
  if heading != 0 and @at(x, y) == '│' { return @follow(x + heading, y, heading) }
  var names = List<Text>()
  if @is_among(x, y, "│╭╮├┤┬┼") { names += @follow(x, y + 1, 0) }
  if heading <= 0 and @is_among(x, y, "─╮╯┤┬┴┼") { names += @follow(x - 1, y, -1) }
  if heading >= 0 and @is_among(x, y, "─╭╰├┬┴┼") { names += @follow(x + 1, y, 1) }
  names
}

test "following the drawn lines gives back exactly the family" (seed: u32, columns: u8, lines: u8) {
  family = tangle(seed, 14)
  sheet = Sheet {
    lines: picture(family, Space { columns, lines }).lines().map(line => line.char_list()),
  }

  var drawn = Set<Text>(), recorded = Set<Text>()
  for y, line in sheet.lines {
    if not line.has('P') { continue }
    for x in 0..line.size {
      if not (sheet.is_among(x - 1, y, "═─") and sheet.is_among(x + 1, y, "═─")) { continue }
      couple = [sheet.name_at(x - 2, y), sheet.name_at(x + 2, y)]
      if line[x - 1] == '═' {
        drawn.extend([couple.join(" wed "), couple.reversed().join(" wed ")])
      }

      for child in sheet.follow(x, y + 1, 0).filter(_ => line[x] != '═') {
        for parent in couple { drawn.add("{parent} had {child}") }
      }
    }
  }

  names = family.people.map(person => {
    if person.is_placeholder { "({person.name}?)" } else { person.name }
  })

  for id, person in family.people {
    for parent in person.parents { recorded.add("{names[parent]} had {names[id]}") }
    if person.parents.size == 1 { recorded.add("? had {names[id]}") }
    for spouse in family.spouses_of(id) { recorded.add("{names[id]} wed {names[spouse]}") }
  }

  expect drawn == recorded
}

test "a count's second digit never covers a line that comes down from a couple" (seed: u32) {
  family = tangle(each(13, Int(seed)), 14)  // Few families have such a line, but 13 does.
  var lighting = Lighting {}
  for id, person in family.people {
    for parent in person.parents { lighting.hops[:birth(id, parent)] = Style {} }
  }

  drawn = [7, 77].map(count => {
    lighting.counts = Map.of(family.everyone().keys(), id => (id, count))
    picture(family, Space { columns: 78, lines: 0 }, lighting).chars
      .filter(char => { char is not ' ' | '━' | '7' })
  })

  expect drawn[1] == drawn[0]
}
