import random
import ./family_text
import ./fixtures { id_of }
import ./gedcom

// Children whom a file lists together.
data Listing { parents: List<Text>, children: List<Text> }

const adults: List<Text> = ["Al", "Bea"]
const young: List<Text> = ["Cy", "Di", "Ed", "Flo"]

fn draw_listings(edit rng: random.Rng) -> List<Listing> {
  List.filled_by(rng.between(1, 4), _ => Listing {
    parents: if rng.chance(0.6) { [] } else { rng.sample(adults, rng.between(1, 2)) },
    children: rng.sample(young, rng.between(1, 3)),
  })
}

// Returns the file, and the number of the line that each listing starts on.
fn written(listings: [Listing], is_gedcom: Bool) -> (Text, List<Int>) {
  var lines = List<Text>(), starts = List<Int>()
  for at, listing in listings {
    starts.push(lines.size + 1)
    if is_gedcom {
      lines.push("0 @F{at}@ FAM")
      lines += listing.parents.map(
        name => "1 {if name == "Al" { "HUSB" } else { "WIFE" }} @{name}@"
      )
      lines += listing.children.map(name => "1 CHIL @{name}@")
    } else {
      couple = listing.parents + ["?", "?"]
      lines.push("{couple[0]} + {couple[1]}: {listing.children.join(", ")}")
    }
  }

  if is_gedcom {
    lines += (adults + young).map(name => "0 @{name}@ INDI\n1 NAME {name}") + ["0 TRLR"]
  }

  (lines.join("\n"), starts)
}

fn Listing.needs_a_parent(self, all: [Listing]) -> Bool {
  share_one = adults.any(adult => {
    @children.all(child => all.any(other => other.parents.has(adult) and other.children.has(child)))
  })

  @children.size > 1 and not share_one and all.any(other => {
    other.children.any(child => @children.has(child))
      and (other.parents.size > 0 or other.children.any(child => not @children.has(child)))
  })
}

test "children who are listed together are siblings, or their list is rightly refused" (seed: u32) {
  var rng = random.new(seed)
  listings = draw_listings(edit rng)
  is_gedcom = each(false, true)
  (text, starts) = written(listings, is_gedcom)
  family = (if is_gedcom {
    gedcom.parse(text)
  } else {
    family_text.parse(text)
  }) catch BadLine(bad) {
    refused = listings[starts.find(bad.number) else panic("no list starts on that line")]
    expect refused.needs_a_parent(listings)
    expect refused.children.count(name => bad.reason.contains(name)) == 2
    return
  }

  for listing in listings {
    ids = listing.children.map(name => id_of(family, name))
    expect ids.all(a => ids.all(b => family.bond(a, b) is not none))
    expect not listing.needs_a_parent(listings)
  }
}
