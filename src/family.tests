const mother = 0
const father = 1
const other_father = 2
const unidentified = 3

fn bond_of_children(first: [Id], second: [Id]) -> Bond? {
  var family = Family.new()
  for name in ["Mother", "Father", "Other father"] { _ = family.add(Person { name }) }
  _ = family.add(Person { name: "?", is_placeholder: true })
  a = family.add(Person { name: "A", parents: first })
  b = family.add(Person { name: "B", parents: second })
  family.bond(a, b)
}

test "recorded parents settle whether siblings are full or half" {
  expect bond_of_children([mother, father], [father, mother]) == :full
  expect bond_of_children([mother, father], [mother, other_father]) == :half
}

test "a missing or unidentified parent leaves it open" {
  expect bond_of_children([mother, father], [mother]) == :uncertain
  expect bond_of_children([mother], [mother, father]) == :uncertain
  expect bond_of_children([mother], [mother]) == :uncertain
  expect bond_of_children([mother, father], [mother, unidentified]) == :uncertain
}

test "people who share no recorded parent aren't siblings" {
  expect bond_of_children([], []) is none
  expect bond_of_children([mother], [father]) is none
}
