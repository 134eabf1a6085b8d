import ../family_text
import ../fixtures { from_gedcom, appearance, household_file, id_of, lookalikes, prices_file }
import ../gedcom

fn outline(text: Str, hidden: Str = "") -> Text {
  family = family_text.parse(text)
  shown = List.filled_by(family.size(), id => Id(id)).filter(id => family.name(id) != hidden)
  chart = Rows.of(family, Set.of(shown))
  lines = chart.rows.map(row => {
    row.blocks.map(block => block.map(id => "{chart.tags[id].label}").join("=")).join(" ")
  })

  lines.join(" / ")
}

test "each generation has a row, and someone who marries in joins their partner's" {
  expect outline("Al + Bea: Cy, Di\nCy + Eve: Flo") == "Al=Bea / Di Cy=Eve / Flo"
}

test "a parent sits between two partners, and is repeated for a third" {
  expect outline("Al + Bea\nAl: Cy") == "Bea=Al=? / Cy"
  expect outline("Al + Bea\nAl + Di\nAl + Eve") == "Bea=Al*=Di Al*=Eve"
}

test "someone who marries across generations is in both" {
  expect outline("Al + Bea: Cy, Di\nDi + Ed: Flo\nCy + Flo").count("*") == 2
}

test "a parent who's left off the chart isn't drawn as missing" {
  expect outline("Al + Bea: Cy", hidden: "Bea") == "Al Cy"
}

test "whatever a GEDCOM name is, its label says whether the person is identified" {
  given = each("", "?", "___", "Unknown", "N.N.", "Ivo", "(Ivo?)", "Ivo?")
  surname = each("", "/?/", "/Unknown/", "/Smith/", "/Featherstonehaugh-Cholmondeley/")
  name = each("{given} {surname}", "{surname} {given}")
  family = from_gedcom("0 @A@ INDI;1 NAME {name}")
  label = Rows.of(family, family.everyone()).tags[0].label.trim()
  if given.contains("Ivo") {
    expect label == if given.contains("?") { "Ivo?" } else { "Ivo" }
  } else {
    expect label.starts_with("(") and label.ends_with("?)")
  }
}

fn labels_for(file: Str, names: [Str]) -> List<Text> {
  family = gedcom.parse(file)
  labels_of(family, names.map(name => id_of(family, name))).values()
}

test "namesakes get their year or ID only when they're drawn together" {
  johns: [Str] = ["John Price b.1780", "John Price c.1805", "John Price @I4@"]
  expect labels_for(prices_file(), johns).join(",") == johns.join(",")
  expect labels_for(prices_file(), [johns[0], "Ann Price"]) == ["John", "Ann"]
  expect labels_for(prices_file("1805"), [johns[0], "John Price @I3@"])[1] == "John Price @I3@"
}

test "a long name is cut short, but never loses what tells it from another" {
  (haugh, stone) = ("John Montgomery Featherstonehaugh", "John Montgomery Featherstone")
  file = household_file([(haugh, "1780"), (stone, "1784"), (haugh, "1805")])
  expect labels_for(file, ["{haugh} b.1780", "{haugh} b.1805"])
    == ["John Montgomery Feather… b.1780", "John Montgomery Feather… b.1805"]
  expect labels_for(file, ["{haugh} b.1780", stone]) == [haugh, stone]
}

test "someone who's repeated doesn't look like a person with a star in their name" {
  expect outline("Al + Bea\nAl + Di\nAl + Al*") == "Bea=Al**=Di Al**=Al*"
}

test "no two identified people look alike, whoever is drawn" (seed: u32, hidden: List<u8>) {
  family = lookalikes(seed)
  shown = family.everyone().filter(id => not hidden.first_items(3).any(other => other % 10 == id))
  labels = Rows.of(family, shown).tags.filter_map(tag => {
    if family.people[try tag.person].is_placeholder { none } else { appearance(tag.label) }
  })

  expect Set.of(labels).size == labels.size
}
