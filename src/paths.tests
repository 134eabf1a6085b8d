import ./fixtures { tangle }
import ./model

test "a path is found just where the model has one, and is as short" (seed: u32) {
  family = tangle(seed, 12)
  distances = model.distances(family)
  for start in 0..family.size() {
    found = spread(family, start, :everyone)
    for id in 0..family.size() {
      expect found.get(id)?.links == distances.get((start, id))
      if not found.has(id) { continue }
      path = back_from(found, id)
      expect path.first() == id and path.last() == start and path.size == found[id].links + 1
      for at in 1..path.size { expect distances[(path[at - 1], path[at])] == 1 }
    }
  }
}
