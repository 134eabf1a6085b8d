// Charts as much of a family as there's room for, around the people who have to be seen.
import ../family { Family, Id }
import ./arrange
import ./chart { Chart, Space }
import ./rows { Rows }

// More than this would be hard to read on any screen.
const max_extras = 80

pub fn around(family: Family, core: Set<Id>, space: Space) -> Chart {
  bare = Chart.new(family, with_other_parents(family, core), space)
  room = Space { columns: max(space.columns, bare.width), lines: max(space.lines, bare.height) }
  nearest = nearest_first(family, core)
  var extras = nearest.size - core.size
  while extras > 0 {
    shown = with_other_parents(family, Set.of(nearest[..core.size + extras]))
    extras = extras * 3 / 4

    // Arranging is slow, and slowest for just those rows that are too long to fit.
    if arrange.narrowest_width(Rows.of(family, shown)) > room.columns { continue }
    chart = Chart.new(family, shown, space)
    if chart.fits(room) { return chart }
  }

  bare
}

pub fn covers(chart: Chart, family: Family, core: Set<Id>) -> Bool {
  chart.people.has_all(with_other_parents(family, core))
}

fn nearest_first(family: Family, core: Set<Id>) -> List<Id> {
  var order = core.keys(), done = 0
  while order.get(done) is some(id) {
    done += 1
    for other in family.parents_of(id) + family.children_of(id) + family.spouses_of(id) {
      if order.size == core.size + max_extras { return order }
      order.push_unique(other)
    }
  }

  order
}

// A child's line needs both parents, or half and full siblings would look alike. The result is
// sorted, so that the same people always get the same chart.
fn with_other_parents(family: Family, people: Set<Id>) -> Set<Id> {
  var all = people.keys()
  for id in people {
    if family.parents_of(id).any(parent => people.has(parent)) { all.extend(family.parents_of(id)) }
  }

  Set.of(all.sorted())
}
