// Finds the paths from one person that have the fewest parent, child and spouse links.
import ./family { Family, Id }

pub spec fn are_linked(family: Family, a: Id, b: Id) -> Bool {
  family.is_parent(a, b) or family.is_parent(b, a) or family.are_married(a, b)
}

pub spec fn is_path(family: Family, path: [Id], from: Id, to: Id) -> Bool {
  path.first() == from
    and path.last() == to
    and every at in 1..path.size { are_linked(family, path[at - 1], path[at]) }
}

pub type Reach = ancestors | everyone

fn next_to(family: Family, id: Id, reach: Reach) -> List<Id> {
  claim every other in result { are_linked(family, other, id) }
  claim every other: Id {
    if reach is :everyone and are_linked(family, other, id) { result.has(other) }
  }

  match reach {
    :ancestors => family.parents_of(id)
    :everyone => family.parents_of(id) + family.children_of(id) + family.spouses_of(id)
  }
}

// How many links a shortest path to someone has, and who comes before them on it.
pub data Arrival { links: Size, previous: Id? }

pub type Spread = Map<Id, Arrival>

pub spec fn leads_back(family: Family, found: Spread, start: Id) -> Bool {
  every id, arrival in found {
    if arrival.previous is some(previous) { are_linked(family, id, previous) } else { id == start }
  }
}

spec fn has_neighbors(family: Family, found: Spread, id: Id) -> Bool {
  every other: Id {
    if are_linked(family, other, id) { found.has(other) }
  }
}

pub fn spread(family: Family, start: Id, reach: Reach) -> Spread {
  claim leads_back(family, result, start)

  // Nobody who has a path is missed, however long it is.
  claim every path: [Id], from: Id {
    if reach is :everyone and is_path(family, path, from, start) { result.has(from) }
  }

  var found: Spread = Map.of_pairs([(start, Arrival { links: 0, previous: none })])
  var queue: List<Id> = [start], done = 0
  while queue.get(done) is some(id) {
    invariant 0 <= done <= queue.size and found.has(start) and leads_back(family, found, start)
    invariant every seen, _ in found { queue.has(seen) }
    invariant if reach is :everyone {
      every at in 0..done { has_neighbors(family, found, queue[at]) }
    }

    arrival = Arrival { links: found[id].links + 1, previous: id }
    for other in next_to(family, id, reach) {
      if found.has(other) { continue }
      found[other] = arrival
      queue.push(other)
    }

    done += 1
  }

  // Everyone's neighbors have been found, so any path to the start lies among those found.
  prove every path: [Id], from: Id {
    if reach is :everyone and is_path(family, path, from, start) { found.has(from) }
  } by {
    stays_inside(family, found, path, from, start)
  }

  found
}

// Why nobody is missed: no path can leave a group that has all of its members' neighbors.
proof fn stays_inside(family: Family, found: Spread, path: [Id], from: Id, to: Id) {
  require is_path(family, path, from, to) and found.has(to)
  require every id, _ in found { has_neighbors(family, found, id) }
  claim found.has(from)

  if path.size > 1 { stays_inside(family, found, path[1..], path[1], to) }
}

// Everyone on a shortest path from this person back to the start, including both.
pub fn back_from(found: Spread, id: Id) -> List<Id> {
  claim every family: Family, start: Id {
    if leads_back(family, found, start) { is_path(family, result, id, start) }
  }

  var path: List<Id> = [id]
  while found[path[path.size - 1]].previous is some(previous) {
    invariant every family: Family, start: Id {
      if leads_back(family, found, start) { is_path(family, path, id, path[path.size - 1]) }
    }

    path.push(previous)
  }

  path
}
