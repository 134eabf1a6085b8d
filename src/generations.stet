// Walks from some people to their ancestors, descendants or siblings, a generation at a time.
import ./family { Bond, Family, Id }
import ./kinship { Lane, is_line }

pub const all_generations: Size = 1 << 56

fn parents(family: Family, people: Set<Id>, lane: Lane) -> Set<Id> {
  claim every child: Id, parent: Id {
    if people.has(child) and family.is_parent(parent, child) and lane.allows(child, parent) {
      result.has(parent)
    }
  }

  var found = Set<Id>()
  for person in people {
    invariant every child: Id, parent: Id {
      if people.has(child) and family.is_parent(parent, child) and lane.allows(child, parent) {
        _rest.has(child) or found.has(parent)
      }
    }

    found.extend(family.parents_of(person).filter(parent => lane.allows(person, parent)))
  }

  found
}

fn children(family: Family, people: Set<Id>) -> Set<Id> {
  claim every child: Id, parent: Id {
    if people.has(parent) and family.is_parent(parent, child) { result.has(child) }
  }

  var found = Set<Id>()
  for person in people {
    invariant every child: Id, parent: Id {
      if people.has(parent) and family.is_parent(parent, child) {
        _rest.has(parent) or found.has(child)
      }
    }

    found.extend(family.children_of(person))
  }

  found
}

pub spec fn is_above(
  family: Family,
  lane: Lane,
  person: Id,
  generations: Int,
  ancestor: Id,
) -> Bool {
  if generations <= 0 { return ancestor == person }
  any child: Id {
    is_above(family, lane, person, generations - 1, child)
      and family.is_parent(ancestor, child)
      and lane.allows(child, ancestor)
  }
}

// The person, their parents, their grandparents and so on, until there are no more.
pub fn ancestry(family: Family, person: Id, generations: Size, lane: Lane) -> List<Set<Id>> {
  claim every up: Size, id: Id {
    if up <= generations and is_above(family, lane, person, up, id) {
      up < result.size and result[up].has(id)
    }
  }

  // So it has everyone on any line up from the person.
  claim every line: [Id], steps: Size {
    if steps <= generations and is_line(family, lane, line, person, steps) {
      steps < result.size and result[steps].has(line[steps])
    }
  } by {
    climbs(family, lane, line, person, steps)
  }

  var levels: List<Set<Id>> = [Set.of([person])]
  while levels.size <= generations {
    invariant every up in 0..levels.size {
      every id: Id {
        if is_above(family, lane, person, up, id) { levels[up].has(id) }
      }
    }

    above = parents(family, levels[levels.size - 1], lane)
    if above.is_empty() {
      prove every up: Size, id: Id {
        if up >= levels.size { not is_above(family, lane, person, up, id) }
      } by {
        has_no_gap(family, lane, person, levels.size, up)
      }

      break
    }

    levels.push(above)
  }

  levels
}

pub fn descendants(family: Family, tops: Set<Id>, generations: Size) -> Set<Id> {
  claim every line: [Id], person: Id, lane: Lane {
    if is_line(family, lane, line, person, generations) and tops.has(line[generations]) {
      result.has(person)
    }
  }

  var people = copy tops
  for done in 0..generations {
    invariant every line: [Id], person: Id, lane: Lane {
      if is_line(family, lane, line, person, generations) and tops.has(line[generations]) {
        people.has(line[generations - done])
      }
    }

    people = children(family, people)
  }

  people
}

pub spec fn are_siblings(family: Family, a: Id, b: Id, bond: Bond, lane: Lane) -> Bool {
  a < family.people.size
    and b < family.people.size
    and family.bond(a, b) == bond
    and any parent in family.people[a].parents {
      family.is_parent(parent, b) and lane.allows(a, parent)
    }
}

pub fn siblings(family: Family, people: Set<Id>, bond: Bond, lane: Lane) -> Set<Id> {
  claim every a: Id, b: Id {
    if people.has(a) and are_siblings(family, a, b, bond, lane) { result.has(b) }
  }

  var found = Set<Id>()
  for person in people {
    invariant every a: Id, b: Id {
      if people.has(a) and are_siblings(family, a, b, bond, lane) { _rest.has(a) or found.has(b) }
    }

    others = children(family, parents(family, Set.of([person]), lane))
    prove every b: Id {
      if are_siblings(family, person, b, bond, lane) { others.has(b) }
    }

    found.extend(others.keys().filter(other => family.bond(person, other) == bond))
  }

  found
}

pub proof fn climbs(family: Family, lane: Lane, line: [Id], person: Id, at: Size) {
  require is_line(family, lane, line, person, line.size - 1) and at < line.size
  claim is_above(family, lane, person, at, line[at])

  if at > 0 { climbs(family, lane, line, person, at - 1) }
}

// Above an empty generation, all are empty.
proof fn has_no_gap(family: Family, lane: Lane, person: Id, empty: Size, up: Size) {
  require empty <= up and every id: Id { not is_above(family, lane, person, empty, id) }
  claim every id: Id { not is_above(family, lane, person, up, id) }

  if up > empty { has_no_gap(family, lane, person, empty, up - 1) }
}
