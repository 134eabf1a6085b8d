import ../family_text
import ../gedcom

fn outline(text: Str, hidden: Str = "") -> Text {
  family = family_text.parse(text)
  shown = List.filled_by(family.size(), id => Id(id)).filter(id => family.name(id) != hidden)
  chart = Rows.of(family, Set.of(shown))
  lines = chart.rows.map(row => {
    row.blocks.map(block => block.map(id => "{chart.tags[id].label}").join("=")).join(" ")
  })

  lines.join(" / ")
}

test "each generation has a row, and someone who marries in joins their partner's" {
  expect outline("Al + Bea: Cy, Di\nCy + Eve: Flo") == "Al=Bea / Di Cy=Eve / Flo"
}

test "a parent sits between two partners, and is repeated for a third" {
  expect outline("Al + Bea\nAl: Cy") == "Bea=Al=? / Cy"
  expect outline("Al + Bea\nAl + Di\nAl + Eve") == "Bea=Al*=Di Al*=Eve"
}

test "someone who marries across generations is in both" {
  expect outline("Al + Bea: Cy, Di\nDi + Ed: Flo\nCy + Flo").count("*") == 2
}

test "a parent who's left off the chart isn't drawn as missing" {
  expect outline("Al + Bea: Cy", hidden: "Bea") == "Al Cy"
}

test "whatever a GEDCOM name is, its label says whether the person is identified" {
  given = each("", "?", "___", "Unknown", "N.N.", "Ivo", "(Ivo?)", "Ivo?")
  surname = each("", "/?/", "/Unknown/", "/Smith/", "/Featherstonehaugh-Cholmondeley/")
  name = each("{given} {surname}", "{surname} {given}")
  family = gedcom.parse("0 HEAD\n0 @A@ INDI\n1 NAME {name}\n0 TRLR")
  label = Rows.of(family, family.everyone()).tags[0].label.trim()
  if given.contains("Ivo") {
    expect label == if given.contains("?") { "Ivo?" } else { "Ivo" }
  } else {
    expect label.starts_with("(") and label.ends_with("?)")
  }
}
