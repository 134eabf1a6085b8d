import ./fixtures { harbour, id_of, names_of }

fn link_between(from: Str, to: Str, up: Size, down: Size, bond: Bond) -> Link? {
  family = harbour()
  find_link(family, id_of(family, from), id_of(family, to), Kinship { up, down, bond })
}

test "a link has a line from each person, up to the ancestors that they share" {
  family = harbour()
  link = link_between("Kit", "Gus", 3, 2, :full) else panic("they're cousins once removed")
  expect link.near.map(id => "{family.name(id)}") == ["Kit", "Dora", "Ann"]
  expect link.far.map(id => "{family.name(id)}") == ["Gus", "Bob"]
  expect names_of(family, link.ancestors(family)) == "Edie Walt"
}

test "a count that's off by one finds nothing" {
  (up, down) = each((2, 2), (3, 3), (2, 3), (3, 1))
  expect link_between("Kit", "Gus", up, down, :full) is none
}

test "siblings aren't cousins, though they share grandparents" {
  expect link_between("Dora", "Eli", 1, 1, :full) is not none
  expect link_between("Dora", "Eli", 2, 2, each(Bond.full, Bond.half, Bond.uncertain)) is none
}

test "an ancestor is found from either end" {
  expect link_between("Pia", "Walt", 4, 0, :same_person) is not none
  expect link_between("Walt", "Pia", 0, 4, :same_person) is not none
  expect link_between("Walt", "Pia", 4, 0, :same_person) is none
}
