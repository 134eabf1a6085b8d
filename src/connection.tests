import random
import ./family_text
import ./fixtures { harbour, id_of, tangle, thicket, two_lines }
import ./model
import ./phrase

fn answer_for(family: Family, me: Str, them: Str) -> Text {
  found = between(family, id_of(family, me), id_of(family, them)) catch obstacle {
    return obstacle.name
  }

  match found {
    :by_blood(ways) => ways.map(way => "{terms.term_for(way.kinship, none)}").join(", ")
    :by_path(steps, _) => terms.chain_text(chain_of(family, steps))
  }
}

test "a path is named by its marriages and its longest stretches" {
  (them, answer) = each(
    ("Omar", "first cousin once removed's husband"),
    ("Otto", "uncle's wife's father"),
    ("Jim", "half-nephew's father"),
    ("Hal", "mother's husband"),
  )
  expect answer_for(harbour(), "Fay", them) == answer
}

test "blood is followed as far back as needed, up to 40 links" {
  family = family_text.parse(two_lines(21))
  expect answer_for(family, "A8", "B8") == "seventh cousin"
  expect answer_for(family, "A20", "B20") == "19th cousin"
  expect answer_for(family, "A20", "B21") == "too_far"
  expect answer_for(family, "A21", "Al") == "19x great-grandparent"
}

test "a spouse is given by blood within 40 links, and as a spouse beyond them" {
  family = family_text.parse(two_lines(21) + "A8 + B8\nA20 + B20\nA20 + B21\nA21 + B21")
  expect answer_for(family, "A8", "B8") == "seventh cousin"
  expect answer_for(family, "A20", "B20") == "19th cousin"
  expect answer_for(family, each("A20", "A21"), "B21") == "spouse"
}

test "a blood relative is too far only if the shortest path has over 40 links too" {
  family = family_text.parse(two_lines(41) + "A41 + B41\nB1: Cy")
  expect answer_for(family, "A41", "B2") == "spouse's 37x great-grandparent"
  expect answer_for(family, "A41", each("B1", "Cy", "Al")) == "too_far"
}

test "a path may have 40 links, and no more" {
  family = family_text.parse(List.filled_by(41, n => "S{n} + S{n + 1}").join("\n"))
  expect answer_for(family, "S0", "S40") == "spouse's ".repeat(39) + "spouse"
  expect answer_for(family, "S0", "S41") == "too_far"
}

test "two families have no path until they marry" {
  text = "Al + Bea: Cy\nDi + Ed: Flo"
  expect answer_for(family_text.parse(text), "Cy", "Flo") == "no_path"
  expect answer_for(family_text.parse(text + "\nCy + Flo"), "Cy", "Di") == "spouse's parent"
}

fn is_accepted(family: Family, me: Id, them: Id, chain: Chain) -> Bool {
  tracing.follow(family, me, phrase.parse(terms.chain_text(chain))).verdict(them) is :proved
}

// Those inside six generations, or else those that have the fewest links, if that's at most 40.
fn closest(all: [model.Relationship]) -> List<model.Relationship> {
  close = all.filter(way => way.up <= 6 and way.down <= 6)
  fewest = all.map(way => way.up + way.down).filter(links => links <= 40).min()
  if close.is_empty() { all.filter(way => way.up + way.down == fewest) } else { close }
}

fn check_connections(family: Family, me: Id) {
  distances = model.distances(family)
  for them in family.everyone().filter(id => id != me) {
    expected = closest(model.relationships(family.people, me, them))
    connection = between(family, me, them) catch obstacle {
      match obstacle {
        :no_path => expect not distances.has((me, them))
        :too_far => expect distances[(me, them)] > 40
      }

      continue
    }

    match connection {
      :by_blood(ways) => {
        found = ways.map(way => (Int(way.kinship.up), Int(way.kinship.down), way.kinship.bond))
        wanted = expected.map(way => (way.up, way.down, way.bond))
        for kind in found + wanted {
          expect min(found.count(way => way == kind), 2) == min(wanted.count(way => way == kind), 2)
        }

        for way in ways {
          expect is_accepted(family, me, them, [terms.term_for(way.kinship, family.sex(them))])
        }
      }
      :by_path(steps, _) => {
        expect expected.is_empty() and is_accepted(family, me, them, chain_of(family, steps))
        expect steps.sum(step => step.way.map(way => way.kinship.up + way.kinship.down) else 1)
          == distances[(me, them)]
        expect distances[(me, them)] <= 40

        // Two stretches meet only where the path turns from down to up.
        for at in 1..steps.size {
          if steps[at - 1].way is some(before) and steps[at].way is some(after) {
            expect before.kinship.down > 0 and after.kinship.up > 0
          }
        }
      }
    }
  }
}

test "anyone's connection is the model's, and is accepted when it's typed" (
  seed: u32,
  is_deep: Bool,
) {
  family = if is_deep { thicket(seed) } else { tangle(seed, 10) }
  check_connections(family, family.size() - 1 - Int(seed) % 10)
}

test "connections are the model's on either side of 40 links" (seed: u32) {
  var rng = random.new(seed)
  marriage = "A{rng.between(1, 23)} + B{rng.between(1, 23)}"
  family = family_text.parse(two_lines(23) + marriage)
  check_connections(family, id_of(family, "A{rng.between(18, 23)}"))
}
