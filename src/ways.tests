import ./family_text
import ./fixtures { harbour, id_of, names_of, tangle }
import ./model

test "double cousins are related through both pairs of grandparents" {
  family = harbour()
  ways = ways_between(family, id_of(family, "Gus"), id_of(family, "Hope"), 6)
  expect ways.all(way => way.kinship == Kinship { up: 2, down: 2, bond: :full })
  expect ways.map(way => names_of(family, way.ancestors(family))) == ["Edie Walt", "Otto Vera"]
}

test "the ways between two people are those that the model finds" (seed: u32) {
  family = tangle(seed, 9)
  for from in 0..family.size() {
    for to in 0..family.size() {
      found = ways_between(family, from, to, 9).map(way => way.kinship)
      expected = model.relationships(family.people, from, to)
        .map(way => Kinship { up: way.up, down: way.down, bond: way.bond })
      for kinship in found + expected {
        expect found.count(other => other == kinship)
          == min(expected.count(other => other == kinship), 2)
      }
    }
  }
}

test "a trillion lines to the same ancestors don't slow the search" {
  var text = "A0 + B0: A1, B1, C1, D1\n"
  for n in 1..40 {
    text.add("A{n} + B{n}: A{n + 1}, B{n + 1}\nC{n} + D{n}: C{n + 1}, D{n + 1}\n")
  }

  family = family_text.parse(text)
  ways = ways_between(family, id_of(family, "A40"), id_of(family, "C40"), 50)
  expect ways.map(way => (way.kinship.up, way.kinship.down)) == [(40, 40), (40, 40)]
}
