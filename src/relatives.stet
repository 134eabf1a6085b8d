// Lists all the people who have one kinship, and all the kinships that two people have.
import bitset { BitSet }
import ./family { Bond, Family, Id }
import ./kinship { Kinship, Lane, Link, find_link, is_line, is_link, kinships }
import ./signposts { Marks, Signposts, add_marks, has_mark }

fn parents(family: Family, people: Set<Id>, lane: Lane) -> Set<Id> {
  claim every child: Id, parent: Id {
    if people.has(child) and family.is_parent(parent, child) and lane.allows(child, parent) {
      result.has(parent)
    }
  }

  var found = Set<Id>()
  for person in people {
    invariant every child: Id, parent: Id {
      if people.has(child) and family.is_parent(parent, child) and lane.allows(child, parent) {
        _rest.has(child) or found.has(parent)
      }
    }

    found.extend(family.parents_of(person).filter(parent => lane.allows(person, parent)))
  }

  found
}

fn children(family: Family, people: Set<Id>) -> Set<Id> {
  claim every child: Id, parent: Id {
    if people.has(parent) and family.is_parent(parent, child) { result.has(child) }
  }

  var found = Set<Id>()
  for person in people {
    invariant every child: Id, parent: Id {
      if people.has(parent) and family.is_parent(parent, child) {
        _rest.has(parent) or found.has(child)
      }
    }

    found.extend(family.children_of(person))
  }

  found
}

fn ancestors(family: Family, person: Id, generations: Size, lane: Lane = :anywhere) -> Set<Id> {
  claim every line: [Id], steps: Size {
    if generations <= steps and is_line(family, lane, line, person, steps) {
      result.has(line[generations])
    }
  }

  var people = Set.of([person])
  for done in 0..generations {
    invariant every line: [Id], steps: Size {
      if done <= steps and is_line(family, lane, line, person, steps) { people.has(line[done]) }
    }

    people = parents(family, people, lane)
  }

  people
}

fn descendants(family: Family, tops: Set<Id>, generations: Size) -> Set<Id> {
  claim every line: [Id], person: Id, lane: Lane {
    if is_line(family, lane, line, person, generations) and tops.has(line[generations]) {
      result.has(person)
    }
  }

  var people = copy tops
  for done in 0..generations {
    invariant every line: [Id], person: Id, lane: Lane {
      if is_line(family, lane, line, person, generations) and tops.has(line[generations]) {
        people.has(line[generations - done])
      }
    }

    people = children(family, people)
  }

  people
}

spec fn are_siblings(family: Family, a: Id, b: Id, bond: Bond, lane: Lane) -> Bool {
  a < family.people.size
    and b < family.people.size
    and family.bond(a, b) == bond
    and any parent in family.people[a].parents {
      family.is_parent(parent, b) and lane.allows(a, parent)
    }
}

fn siblings(family: Family, people: Set<Id>, bond: Bond, lane: Lane) -> Set<Id> {
  claim every a: Id, b: Id {
    if people.has(a) and are_siblings(family, a, b, bond, lane) { result.has(b) }
  }

  var found = Set<Id>()
  for person in people {
    invariant every a: Id, b: Id {
      if people.has(a) and are_siblings(family, a, b, bond, lane) { _rest.has(a) or found.has(b) }
    }

    others = children(family, parents(family, Set.of([person]), lane))
    prove every b: Id {
      if are_siblings(family, person, b, bond, lane) { others.has(b) }
    }

    found.extend(others.keys().filter(other => family.bond(person, other) == bond))
  }

  found
}

// Everyone at the right distance, even if the way down runs into the way up.
fn candidates(family: Family, from: Id, kinship: Kinship, lane: Lane) -> Set<Id> {
  claim every link: Link, to: Id {
    if link.kinship == kinship and is_link(family, link, from, to, lane) { result.has(to) }
  }

  if kinship.bond is :same_person {
    return descendants(family, ancestors(family, from, kinship.up, lane), kinship.down)
  }

  tops = ancestors(family, from, kinship.up - 1, lane)
  descendants(family, siblings(family, tops, kinship.bond, lane), kinship.down - 1)
}

// Marks each near top, and whoever may be at the top of the far line with them.
fn marked_tops(family: Family, tops: [Id], bond: Bond, lane: Lane) -> (Marks, Marks) {
  claim every mark, top in tops {
    every other: Id {
      if (bond is :same_person and other == top) or are_siblings(family, top, other, bond, lane) {
        has_mark(result.0, top, mark) and has_mark(result.1, other, mark)
      }
    }
  }

  var near: Marks = Map(), far: Marks = Map()
  for at, ours in tops {
    invariant every mark, top in tops[..at] {
      every other: Id {
        if (bond is :same_person and other == top) or are_siblings(family, top, other, bond, lane) {
          has_mark(near, top, mark) and has_mark(far, other, mark)
        }
      }
    }

    (alone, own_mark) = (Set.of([ours]), BitSet.of([at]))
    others = if bond is :same_person { alone } else { siblings(family, alone, bond, lane) }
    if not others.is_empty() { add_marks(edit near, [ours], own_mark) }
    add_marks(edit far, others.keys(), own_mark)
  }

  (near, far)
}

// Up to fifth cousins, two people have too few pairs of lines for signposts to pay.
const max_unmarked_links = 12

fn signposts_to(family: Family, from: Id, kinship: Kinship, lane: Lane) -> Signposts {
  claim every link: Link, to: Id {
    if link.kinship == kinship and is_link(family, link, from, to, lane) {
      result.lead_along(link.near, link.far)
    }
  }

  if kinship.up + kinship.down <= max_unmarked_links { return Signposts {} }
  (up, down) = (kinship.steps(kinship.up), kinship.steps(kinship.down))
  ours = ancestry(family, from, up, lane)
  tops = ours.get(up)?.keys() else return Signposts {}
  (near, far) = marked_tops(family, tops, kinship.bond, lane)
  signs = Signposts {
    near: signposts.handed_down(family, near, up, (steps, id) => ours[up - steps].has(id)),
    far: signposts.handed_down(family, far, down, (_, _) => true),
  }

  // The mark of a link's near top is handed down both of its lines.
  prove every link: Link, to: Id {
    if link.kinship == kinship and is_link(family, link, from, to, lane) {
      signs.lead_along(link.near, link.far)
    }
  } by {
    prove every at in 0..=up { is_above(family, lane, from, at, link.near[at]) } by {
      climbs(family, lane, link.near, from, at)
    }

    prove every at in 0..=up { ours[at].has(link.near[at]) }
    prove tops.has(link.near[up])
    spec mark = tops.find(link.near[up]) else 0
    prove has_mark(near, link.near[up], mark) and has_mark(far, link.far[down], mark)
    prove signposts.is_marked(signs.near, link.near, mark)
    prove signposts.is_marked(signs.far, link.far, mark)
  }

  signs
}

// A link to each wanted person who has this kinship to `from`.
pub fn with_kinship(
  family: Family,
  from: Id,
  kinship: Kinship,
  lane: Lane,
  is_wanted: fn(Id) -> Bool,
) -> List<Link> {
  claim every link in result {
    link.kinship == kinship and is_link(family, link, from, link.relative(), lane)
  }

  claim every link: Link, to: Id {
    if link.kinship == kinship and is_link(family, link, from, to, lane) and is_wanted(to) {
      any found in result { found.relative() == to }
    }
  }

  var links = List<Link>()
  people = candidates(family, from, kinship, lane)
  if not people.any(is_wanted) { return links }
  signs = signposts_to(family, from, kinship, lane)
  for candidate in people {
    invariant every link: Link, to: Id {
      if link.kinship == kinship and is_link(family, link, from, to, lane) and is_wanted(to) {
        _rest.has(to) or any found in links { found.relative() == to }
      }
    }

    if not is_wanted(candidate) { continue }
    links.push(find_link(family, from, candidate, kinship, lane, signs: signs) else continue)
  }

  links
}

// The same kinship again through another pair of siblings, as double cousins have.
pub spec fn are_twins(family: Family, one: Link, other: Link, from: Id, to: Id) -> Bool {
  is_link(family, one, from, to, :anywhere)
    and is_link(family, other, from, to, :anywhere)
    and one.kinship == other.kinship
    and one.tops() != other.tops()
}

pub fn twins_of(family: Family, from: Id, kinship: Kinship, links: [Link]) -> List<Link> {
  proved require every link in links {
    link.kinship == kinship and is_link(family, link, from, link.relative(), :anywhere)
  }

  claim every twin in result {
    any link in links { are_twins(family, link, twin, from, twin.relative()) }
  }

  claim every link in links {
    every twin: Link {
      if are_twins(family, link, twin, from, link.relative()) {
        any found in result { found.relative() == link.relative() }
      }
    }
  }

  if links.is_empty() { return [] }
  signs = signposts_to(family, from, kinship, :anywhere)
  links.filter_map(
    link => find_link(family, from, link.relative(), kinship, besides: link.tops(), signs: signs)
  )
}

spec fn is_above(family: Family, lane: Lane, person: Id, generations: Int, ancestor: Id) -> Bool {
  if generations <= 0 { return ancestor == person }
  any child: Id {
    is_above(family, lane, person, generations - 1, child)
      and family.is_parent(ancestor, child)
      and lane.allows(child, ancestor)
  }
}

// The person, their parents, their grandparents and so on, until there are no more.
pub fn ancestry(family: Family, person: Id, generations: Size, lane: Lane) -> List<Set<Id>> {
  claim every up: Size, id: Id {
    if up <= generations and is_above(family, lane, person, up, id) {
      up < result.size and result[up].has(id)
    }
  }

  var levels = List<Set<Id>>(), level = Set.of([person])
  while levels.size <= generations and not level.is_empty() {
    invariant every id: Id {
      if is_above(family, lane, person, levels.size, id) { level.has(id) }
    }

    levels.push(level)
    level = parents(family, level, lane)
  }

  prove every up: Size, id: Id {
    if level.is_empty() and up >= levels.size { not is_above(family, lane, person, up, id) }
  } by {
    has_no_gap(family, lane, person, levels.size, up)
  }

  levels
}

// The link's way is listed, or else two others of its kinship are.
pub spec fn accounts_for(ways: [Link], link: Link) -> Bool {
  (any way in ways { way.is_same_way(link) }) or any one in ways {
    any other in ways {
      one.kinship == link.kinship and other.kinship == link.kinship and not one.is_same_way(other)
    }
  }
}

// A link of this kinship, and another through a second pair of siblings, as double cousins have.
fn at_most_two(family: Family, from: Id, to: Id, kinship: Kinship, lane: Lane) -> List<Link> {
  claim every way in result {
    way.kinship == kinship and is_link(family, way, from, to, lane)
  }

  claim every link: Link {
    if link.kinship == kinship and is_link(family, link, from, to, lane) {
      accounts_for(result, link)
    }
  }

  link = find_link(family, from, to, kinship, lane) else return []
  twin = find_link(family, from, to, kinship, lane, besides: link.tops()) else return [link]
  [link, twin]
}

fn ways_at(family: Family, from: Id, to: Id, up: Size, down: Size, lane: Lane) -> List<Link> {
  claim every way in result { is_link(family, way, from, to, lane) }
  claim every link: Link {
    if link.kinship.up == up
        and link.kinship.down == down
        and is_link(family, link, from, to, lane) {
      accounts_for(result, link)
    }
  }

  kinships(up, down).flat_map(kinship => at_most_two(family, from, to, kinship, lane))
}

// Each pair of generation counts at which two ancestries have someone in common, closest first.
fn meeting_points(ours: [Set<Id>], theirs: [Set<Id>]) -> List<(Size, Size)> {
  claim every up: Size, down: Size {
    if up < ours.size and down < theirs.size and ours[up].has_any(theirs[down]) {
      result.has((up, down))
    }
  }

  var points = List<(Size, Size)>()
  for up in 0..ours.size {
    for down in 0..theirs.size {
      if ours[up].has_any(theirs[down]) { points.push((up, down)) }
    }
  }

  points.sorted_by(((up, down)) => up + down)
}

pub const all_generations: Size = 1 << 56

// The ways that two people are related through ancestors at most `generations` above them, closest
// first. No kinship is listed more than twice.
pub fn ways_between(
  family: Family,
  from: Id,
  to: Id,
  generations: Size,
  lane: Lane = :anywhere,
) -> List<Link> {
  claim every way in result { is_link(family, way, from, to, lane) }
  claim every link: Link {
    if max(link.kinship.up, link.kinship.down) <= generations
        and is_link(family, link, from, to, lane) {
      accounts_for(result, link)
    }
  }

  ours = ancestry(family, from, generations, lane)
  theirs = ancestry(family, to, generations, lane)
  points = meeting_points(ours, theirs)
  prove every link: Link {
    if max(link.kinship.up, link.kinship.down) <= generations
        and is_link(family, link, from, to, lane) {
      points.has((link.kinship.up, link.kinship.down))
    }
  } by {
    shares_an_ancestor(family, link, from, to, lane)
  }

  var ways = List<Link>()
  for at, (up, down) in points {
    invariant every link: Link {
      if points[..at].has((link.kinship.up, link.kinship.down))
          and is_link(family, link, from, to, lane) {
        accounts_for(ways, link)
      }
    }

    ways += ways_at(family, from, to, up, down, lane)
  }

  ways
}

// A link's counts are the generations from each person up to one ancestor.
proof fn shares_an_ancestor(family: Family, link: Link, from: Id, to: Id, lane: Lane) {
  require is_link(family, link, from, to, lane)
  claim any ancestor: Id {
    is_above(family, lane, from, link.kinship.up, ancestor)
      and is_above(family, lane, to, link.kinship.down, ancestor)
  }

  climbs(family, lane, link.near, from, link.near.size - 1)
  climbs(family, lane, link.far, to, link.far.size - 1)
}

proof fn climbs(family: Family, lane: Lane, line: [Id], person: Id, at: Size) {
  require is_line(family, lane, line, person, line.size - 1) and at < line.size
  claim is_above(family, lane, person, at, line[at])

  if at > 0 { climbs(family, lane, line, person, at - 1) }
}

// Above an empty generation, all are empty.
proof fn has_no_gap(family: Family, lane: Lane, person: Id, empty: Size, up: Size) {
  require empty <= up and every id: Id { not is_above(family, lane, person, empty, id) }
  claim every id: Id { not is_above(family, lane, person, up, id) }

  if up > empty { has_no_gap(family, lane, person, empty, up - 1) }
}
