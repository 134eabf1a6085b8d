// Lists all the people who have one kinship, and all the kinships that two people have.
import ./family { Family, Id }
import ./kinship { Kinship, Link, find_link, kinships }

// Takes `steps` steps from each of `people`, and returns everyone that they end at.
fn walk(take people: Set<Id>, steps: Int, next: fn(Id) -> List<Id>) -> Set<Id> {
  for _ in 0..steps {
    var reached = Set<Id>()
    for person in people { reached.extend(next(person)) }
    people = reached
  }

  people
}

fn ancestors(family: Family, person: Id, generations: Int) -> Set<Id> {
  walk(Set.of([person]), generations, id => family.parents_of(id))
}

fn descendants(family: Family, take people: Set<Id>, generations: Int) -> Set<Id> {
  walk(people, generations, id => family.children_of(id))
}

// Everyone at the right distance, even if the way down runs into the way up.
fn candidates(family: Family, from: Id, kinship: Kinship) -> Set<Id> {
  if kinship.bond is :same_person {
    return descendants(family, ancestors(family, from, kinship.up), kinship.down)
  }

  var siblings = Set<Id>()
  for top in ancestors(family, from, kinship.up - 1) {
    for other in descendants(family, ancestors(family, top, 1), 1) {
      if family.bond(top, other) == kinship.bond { siblings.add(other) }
    }
  }

  descendants(family, siblings, kinship.down - 1)
}

// A link to each wanted person who has this kinship to `from`.
pub fn with_kinship(
  family: Family,
  from: Id,
  kinship: Kinship,
  is_wanted: fn(Id) -> Bool,
) -> List<Link> {
  wanted = candidates(family, from, kinship).keys().filter(is_wanted)
  wanted.filter_map(to => find_link(family, from, to, kinship))
}

// The same kinship again through another pair of siblings, as double cousins have.
pub fn twin_of(family: Family, link: Link) -> Link? {
  find_link(family, link.near[0], link.relative(), link.kinship, besides: link.tops())
}

// The ways that two people are related through ancestors at most `generations` above them, closest
// first. A kinship is listed twice if it has a twin.
pub fn ways_between(family: Family, from: Id, to: Id, generations: Size) -> List<Link> {
  ours = List.filled_by(generations + 1, up => ancestors(family, from, up))
  theirs = List.filled_by(generations + 1, down => ancestors(family, to, down))
  var ways = List<Link>()
  for up in 0..=generations {
    for down in 0..=generations {
      if not ours[up].has_any(theirs[down]) { continue }
      for kinship in kinships(up, down) {
        link = find_link(family, from, to, kinship) else continue
        ways.push(link)
        if twin_of(family, link) is some(twin) { ways.push(twin) }
      }
    }
  }

  ways.sort_by(way => way.kinship.up + way.kinship.down)
  ways
}
