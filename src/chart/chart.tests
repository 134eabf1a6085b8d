import random
import ../family_text
import ../fixtures { id_of, tangle }

fn picture(family: Family, space: Space, lighting: Lighting = Lighting {}) -> Text {
  chart = Chart.new(family, family.everyone(), space)
  var frame = Frame.new((chart.width, chart.height))
  chart.paint(edit frame, 0, 0, lighting)
  frame.text()
}

test "a lit line is heavy, and may have a count" {
  family = family_text.parse("Abe + Bea: Cal, Dot, Eve")
  (bea, cal) = (id_of(family, "Bea"), id_of(family, "Cal"))
  lighting = Lighting {
    hops: Map.of_pairs([(Hop.birth(cal, bea), Style {})]),
    counts: Map.of_pairs([(cal, 1)]),
  }

  expect picture(family, Space { columns: 40, lines: 9 }, lighting).lines() == [
    "  Abe═╤═Bea",
    " ┏━━━━╃────╮",
    " 1    │    │",
    "Cal  Dot  Eve",
  ]
}

// A chart's characters, to be read as a person would read them.
data Sheet { lines: List<List<Char>> }

fn Sheet.at(self, x: Int, y: Int) -> Char { @lines.get(y)?.get(x) else ' ' }
fn Sheet.is_among(self, x: Int, y: Int, chars: Str) -> Bool { chars.char_list().has(@at(x, y)) }

const name_chars = "P0123456789*?()"

fn Sheet.word_at(self, x: Int, y: Int, chars: Str) -> Text {
  var start = x, word = ""
  while @is_among(start - 1, y, chars) { start -= 1 }
  while @is_among(start + word.size, y, chars) { word.push_char(@at(start + word.size, y)) }
  word
}

fn Sheet.name_at(self, x: Int, y: Int) -> Text { @word_at(x, y, name_chars).trim_suffix("*") }
fn Sheet.count_at(self, x: Int, y: Int) -> Text { @word_at(x, y, "0123456789") }

// The characters that have an arm on each side, whether light or heavy.
const arms_up = "╵╰┕╯┴┶┙┵┷│├┝┤┼┾┥┽┿╽┟┢┧╁╆┪╅╈╹┖┗┚┸┺┛┹┻╿┞┡┦╀╄┩╃╇┃┠┣┨╂╊┫╉╋"
const arms_down = "╷╭┍╮┬┮┑┭┯╻┎┏┒┰┲┓┱┳│├┝┤┼┾┥┽┿╽┟┢┧╁╆┪╅╈╿┞┡┦╀╄┩╃╇┃┠┣┨╂╊┫╉╋"
const arms_left = "╴─╼╸╾━╮┬┮┑┭┯┒┰┲┓┱┳╯┴┶┙┵┷┤┼┾┥┽┿┧╁╆┪╅╈┚┸┺┛┹┻┦╀╄┩╃╇┨╂╊┫╉╋"
const arms_right = "╶╺─╼╾━╭┍┬┮┭┯┎┏┰┲┱┳╰┕┴┶┵┷├┝┼┾┽┿┟┢╁╆╅╈┖┗┸┺┹┻┞┡╀╄╃╇┠┣╂╊╉╋"

fn Sheet.has_names(self, y: Int) -> Bool { @lines.get(y)?.has('P') == true }
fn Sheet.is_count(self, x: Int, y: Int) -> Bool { @at(x, y).is_digit() and not @has_names(y) }

// A name that a line leads to, and the digits that are on the way.
data End { name: Text, digits: Text = "" }

// Where a line leads, when it comes into this cell from above or from one side. A count joins all
// that points at it.
fn Sheet.follow(self, x: Int, y: Int, heading: Int) -> List<End> {
  if @has_names(y) {
    return if @is_among(x, y, name_chars) { [End { name: @name_at(x, y) }] } else { [] }
  }

  if heading != 0 and @is_among(x, y, "│┃") { return @follow(x + heading, y, heading) }
  is_count = @is_count(x, y)
  if not is_count and not @is_among(x, y, [arms_right, arms_up, arms_left][heading + 1]) {
    return []
  }

  var ends = List<End>()
  if is_count or @is_among(x, y, arms_down) { ends += @follow(x, y + 1, 0) }
  if is_count {
    for edit end in ends { end.digits = @count_at(x, y) + end.digits }
  }

  if heading <= 0 and (is_count or @is_among(x, y, arms_left)) { ends += @follow(x - 1, y, -1) }
  if heading >= 0 and (is_count or @is_among(x, y, arms_right)) { ends += @follow(x + 1, y, 1) }
  ends
}

// Each marriage and birth that the lines show, with any count above the child.
fn Sheet.facts(self) -> Set<Text> {
  var drawn = Set<Text>()
  for y, line in @lines {
    if not @has_names(y) { continue }
    for x in 0..line.size {
      if not (@is_among(x - 1, y, "═─") and @is_among(x + 1, y, "═─")) { continue }
      couple = [@name_at(x - 2, y), @name_at(x + 2, y)]
      if line[x - 1] == '═' {
        drawn.extend([couple.join(" wed "), couple.reversed().join(" wed ")])
      }

      for child in @follow(x, y + 1, 0).filter(_ => line[x] != '═') {
        for parent in couple { drawn.add("{parent} had {child.name} {child.digits}") }
      }
    }
  }

  drawn
}

fn recorded_facts(family: Family, counts: Map<Id, Int>) -> Set<Text> {
  var recorded = Set<Text>()
  names = family.people.map(person => {
    if person.is_placeholder { "({person.name}?)" } else { person.name }
  })

  for id, person in family.people {
    child = "{names[id]} {counts.get(id).map(count => "{count}") else ""}"
    for parent in person.parents { recorded.add("{names[parent]} had {child}") }
    if person.parents.size == 1 { recorded.add("? had {child}") }
    for spouse in family.spouses_of(id) { recorded.add("{names[id]} wed {names[spouse]}") }
  }

  recorded
}

test "following the drawn lines gives back exactly the family, and each count" (
  seed: u32,
  columns: u8,
  lines: u8,
) {
  family = tangle(seed, 14)
  share_lit = each(0.0, 0.5, 1.0)
  var rng = random.new(seed), lighting = Lighting {}
  for id, person in family.people {
    if not rng.chance(share_lit) { continue }
    lighting.hops[:birth(id, rng.choice(person.parents) else continue)] = Style {}
    if rng.chance(0.9) { lighting.counts[id] = rng.between(1, 20) }
  }

  // With no lines to spare, there are no stems above the names.
  drawn = picture(family, Space { columns, lines: each(0, Int(lines)) }, lighting)
  sheet = Sheet { lines: drawn.lines().map(line => line.char_list()) }
  expect sheet.facts() == recorded_facts(family, lighting.counts)
}

test "a count's second digit never covers a line that comes down from a couple" (seed: u32) {
  family = tangle(each(13, Int(seed)), 14)  // Few families have such a line, but 13 does.
  var lighting = Lighting {}
  for id, person in family.people {
    for parent in person.parents { lighting.hops[:birth(id, parent)] = Style {} }
  }

  drawn = [7, 77].map(count => {
    lighting.counts = Map.of(family.everyone().keys(), id => (id, count))
    picture(family, Space { columns: 78, lines: 0 }, lighting).chars
      .filter(char => { char is not ' ' | '━' | '7' })
  })

  expect drawn[1] == drawn[0]
}
