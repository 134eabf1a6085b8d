import random
import ./fixtures { tangle, villages }
import ./kinship { kinships }
import ./signposts { max_unmarked_links }

test "the people with a kinship are those that a search of everyone finds" (seed: u32) {
  family = tangle(seed, 12)
  from = Int(seed) % family.size()
  for up in 0..5 {
    for down in 0..5 {
      for kinship in kinships(up, down) {
        found =
          with_kinship(family, from, kinship, :anywhere, _ => true).map(link => link.relative())
        for to in 0..family.size() {
          expect found.has(to) == (find_link(family, from, to, kinship) is not none)
        }
      }
    }
  }
}

test "signposts change no distant link, so the same lines are lit" (seed: u32) {
  var rng = random.new(seed)
  family = each(tangle(seed, 60), villages(seed, 6, 10))
  from = rng.between(family.size() * 3 / 4, family.size() - 1)
  up = rng.between(0, max_unmarked_links + 1)
  lane: Lane = match rng.choice(family.parents_of(from)) {
    some(parent) if rng.chance(0.3) => :through(from, parent)
    else => :anywhere
  }

  for kinship in kinships(up, max_unmarked_links + 1 - up + rng.below(3)) {
    links = with_kinship(family, from, kinship, lane, _ => true).sorted_by(link => link.relative())
    expect links == family.everyone().filter_map(to => find_link(family, from, to, kinship, lane))
    expect twins_of(family, from, kinship, links) == links.filter_map(
      link => find_link(family, from, link.relative(), kinship, besides: link.tops())
    )
  }
}
