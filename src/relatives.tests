import random
import ./family_text
import ./fixtures { harbour, id_of, names_of, tangle, villages }
import ./model

test "double cousins are related through both pairs of grandparents" {
  family = harbour()
  ways = ways_between(family, id_of(family, "Gus"), id_of(family, "Hope"), 6)
  expect ways.all(way => way.kinship == Kinship { up: 2, down: 2, bond: :full })
  expect ways.map(way => names_of(family, way.ancestors(family))) == ["Edie Walt", "Otto Vera"]
}

test "the ways between two people are those that the model finds" (seed: u32) {
  family = tangle(seed, 9)
  for from in 0..family.size() {
    for to in 0..family.size() {
      found = ways_between(family, from, to, 9).map(way => way.kinship)
      expected = model.relationships(family.people, from, to)
        .map(way => Kinship { up: way.up, down: way.down, bond: way.bond })
      for kinship in found + expected {
        expect found.count(other => other == kinship)
          == min(expected.count(other => other == kinship), 2)
      }
    }
  }
}

test "the people with a kinship are those that a search of everyone finds" (seed: u32) {
  family = tangle(seed, 12)
  from = Int(seed) % family.size()
  for up in 0..5 {
    for down in 0..5 {
      for kinship in kinships(up, down) {
        found =
          with_kinship(family, from, kinship, :anywhere, _ => true).map(link => link.relative())
        for to in 0..family.size() {
          expect found.has(to) == (find_link(family, from, to, kinship) is not none)
        }
      }
    }
  }
}

test "signposts change no distant link, so the same lines are lit" (seed: u32) {
  var rng = random.new(seed)
  family = each(tangle(seed, 60), villages(seed, 6, 10))
  from = rng.between(family.size() * 3 / 4, family.size() - 1)
  up = rng.between(0, max_unmarked_links + 1)
  lane: Lane = match rng.choice(family.parents_of(from)) {
    some(parent) if rng.chance(0.3) => :through(from, parent)
    else => :anywhere
  }

  for kinship in kinships(up, max_unmarked_links + 1 - up + rng.below(3)) {
    links = with_kinship(family, from, kinship, lane, _ => true).sorted_by(link => link.relative())
    expect links == family.everyone().filter_map(to => find_link(family, from, to, kinship, lane))
    expect twins_of(family, from, kinship, links) == links.filter_map(
      link => find_link(family, from, link.relative(), kinship, besides: link.tops())
    )
  }
}

test "a trillion lines to the same ancestors don't slow the search" {
  var text = "A0 + B0: A1, B1, C1, D1\n"
  for n in 1..40 {
    text.add("A{n} + B{n}: A{n + 1}, B{n + 1}\nC{n} + D{n}: C{n + 1}, D{n + 1}\n")
  }

  family = family_text.parse(text)
  ways = ways_between(family, id_of(family, "A40"), id_of(family, "C40"), 50)
  expect ways.map(way => (way.kinship.up, way.kinship.down)) == [(40, 40), (40, 40)]
}
