import ./fixtures { appearance, household_file, lookalikes, prices_file }
import ./gedcom

fn names_in(file: Str) -> Text {
  people = gedcom.parse(file).people.sorted_by(person => person.gedcom_id else "")
  people.map(person => person.distinct_name()).join(", ")
}

test "a namesake gets a year, or an ID if that's missing or shared" {
  expect names_in(prices_file())
    == "John Price b.1780, Mary Rees, John Price c.1805, John Price @I4@, Ann Price"
  expect names_in(prices_file("1805"))
    == "John Price b.1780, Mary Rees, John Price @I3@, John Price @I4@, Ann Price"
}

test "someone unidentified is nobody's namesake" {
  expect names_in(household_file([("/Lee/", "1780"), ("/Lee/", "1784"), ("Lee", "1810")]))
    == "Lee, Lee, Lee"
}

test "a file's refusal tells namesakes apart" {
  file = prices_file().replace("1 CHIL @I4@", "0 @G@ FAM\n1 CHIL @I3@\n1 CHIL @I4@")
  said = names_in(file) catch problem { "{problem}" }
  expect said.contains("John Price c.1805 and John Price @I4@ are listed with no parents")
}

test "no two identified people are called alike" (seed: u32) {
  family = lookalikes(seed)
  identified = family.everyone().keys().filter(id => not family.people[id].is_placeholder)
  expect Set.of(identified.map(id => appearance(family.name(id)))).size == identified.size
}
