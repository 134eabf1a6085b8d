// Finds the paths from one person that have the fewest parent, child and spouse links.
import ./family { Family, Id }

pub type Reach = ancestors | everyone

fn next_to(family: Family, id: Id, reach: Reach) -> List<Id> {
  match reach {
    :ancestors => family.parents_of(id)
    :everyone => family.parents_of(id) + family.children_of(id) + family.spouses_of(id)
  }
}

// How many links a shortest path to someone has, and who comes before them on it.
pub data Arrival { links: Size, previous: Id? }

pub type Spread = Map<Id, Arrival>

pub fn spread(family: Family, start: Id, reach: Reach) -> Spread {
  var found: Spread = Map.of_pairs([(start, Arrival { links: 0, previous: none })])
  var queue: List<Id> = [start], done = 0
  while queue.get(done) is some(id) {
    arrival = Arrival { links: found[id].links + 1, previous: id }
    for other in next_to(family, id, reach) {
      if found.has(other) { continue }
      found[other] = arrival
      queue.push(other)
    }

    done += 1
  }

  found
}

// Everyone on a shortest path from this person back to the start, including both.
pub fn back_from(found: Spread, id: Id) -> List<Id> {
  var path: List<Id> = [id]
  while found[path[path.size - 1]].previous is some(previous) { path.push(previous) }
  path
}
