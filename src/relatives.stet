// Lists all the people who have one kinship, and all the kinships that two people have.
import ./family { Family, Id }
import ./kinship { Kinship, Lane, Link, find_link, kinships }

fn ancestors(family: Family, person: Id, generations: Size, lane: Lane = :anywhere) -> Set<Id> {
  var people = Set.of([person])
  for _ in 0..generations {
    var above = Set<Id>()
    for child in people {
      for parent in family.parents_of(child) {
        if lane.allows(child, parent) { above.add(parent) }
      }
    }

    people = above
  }

  people
}

fn descendants(family: Family, take people: Set<Id>, generations: Size) -> Set<Id> {
  for _ in 0..generations {
    var below = Set<Id>()
    for parent in people { below.extend(family.children_of(parent)) }
    people = below
  }

  people
}

// Everyone at the right distance, even if the way down runs into the way up.
fn candidates(family: Family, from: Id, kinship: Kinship, lane: Lane) -> Set<Id> {
  if kinship.bond is :same_person {
    return descendants(family, ancestors(family, from, kinship.up, lane), kinship.down)
  }

  var siblings = Set<Id>()
  for top in ancestors(family, from, kinship.up - 1, lane) {
    for other in descendants(family, ancestors(family, top, 1, lane), 1) {
      if family.bond(top, other) == kinship.bond { siblings.add(other) }
    }
  }

  descendants(family, siblings, kinship.down - 1)
}

// A link to each wanted person who has this kinship to `from`.
pub fn with_kinship(
  family: Family,
  from: Id,
  kinship: Kinship,
  lane: Lane,
  is_wanted: fn(Id) -> Bool,
) -> List<Link> {
  wanted = candidates(family, from, kinship, lane).keys().filter(is_wanted)
  wanted.filter_map(to => find_link(family, from, to, kinship, lane))
}

// The same kinship again through another pair of siblings, as double cousins have.
pub fn twin_of(family: Family, link: Link) -> Link? {
  find_link(family, link.near[0], link.relative(), link.kinship, besides: link.tops())
}

// The ways that two people are related through ancestors at most `generations` above them, closest
// first. A kinship is listed twice if it has a twin.
pub fn ways_between(family: Family, from: Id, to: Id, generations: Size) -> List<Link> {
  ours = List.filled_by(generations + 1, up => ancestors(family, from, up))
  theirs = List.filled_by(generations + 1, down => ancestors(family, to, down))
  var ways = List<Link>()
  for up in 0..=generations {
    for down in 0..=generations {
      if not ours[up].has_any(theirs[down]) { continue }
      for kinship in kinships(up, down) {
        link = find_link(family, from, to, kinship) else continue
        ways.push(link)
        if twin_of(family, link) is some(twin) { ways.push(twin) }
      }
    }
  }

  ways.sort_by(way => way.kinship.up + way.kinship.down)
  ways
}
