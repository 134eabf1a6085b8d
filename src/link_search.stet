// Searches for the link that gives two people one kinship.
import ./family { Bond, Family, Id }
import ./kinship { Kinship, Lane, Link, are_apart, is_line, is_link }
import ./signposts { Signposts }

// Where each of the two lines has got to, and how many steps it has left.
data Climb { near: Id, near_steps: Size, far: Id, far_steps: Size }

// What the lines have to end at. `besides` rules out one pair of tops.
data Goal { bond: Bond, besides: (Id, Id)?, lane: Lane }

fn Goal.is_met(self, family: Family, a: Id, b: Id) -> Bool {
  require a < family.people.size and b < family.people.size

  family.bond(a, b) == @bond and @besides != (a, b) and @lane.connects(family, a, b)
}

// The part of `is_link` that's left for a search to find.
spec fn joins(family: Family, near: [Id], far: [Id], climb: Climb, goal: Goal) -> Bool {
  is_line(family, goal.lane, near, climb.near, climb.near_steps)
    and is_line(family, goal.lane, far, climb.far, climb.far_steps)
    and are_apart(near, far)
    and goal.is_met(family, near[near.size - 1], far[far.size - 1])
}

fn Climb.new(kinship: Kinship, from: Id, to: Id) -> Climb {
  (near_steps, far_steps) = (kinship.steps(kinship.up), kinship.steps(kinship.down))
  Climb { near: from, near_steps, far: to, far_steps }
}

pub fn find_link(
  family: Family,
  from: Id,
  to: Id,
  kinship: Kinship,
  lane: Lane = :anywhere,
  besides: (Id, Id)? = none,
  signs: Signposts = Signposts {},
) -> Link? {
  require from < family.people.size and to < family.people.size

  // A link that's found is real, and has exactly the generations that were asked for.
  claim if result is some(link) {
    link.kinship == kinship and is_link(family, link, from, to, lane) and besides != link.tops()
  }

  claim if result is some(link) {
    to_ancestor = if link.near.last() == link.far.last() { 0 } else { 1 }
    link.near.size - 1 + to_ancestor == kinship.up
      and link.far.size - 1 + to_ancestor == kinship.down
  }

  // No link is missed, however many others join the same two people, unless `signs` rule it out.
  claim every link: Link {
    if link.kinship == kinship
        and is_link(family, link, from, to, lane)
        and besides != link.tops()
        and signs.lead_along(link.near, link.far) {
      result is not none
    }
  }

  var dead_ends = Set<Climb>()
  (near, far) = try search(
    family,
    Climb.new(kinship, from, to),
    Goal { bond: kinship.bond, besides, lane },
    signs,
    edit dead_ends,
  )
  Link { near, far, kinship }
}

spec fn is_dead_end(family: Family, climb: Climb, goal: Goal, signs: Signposts) -> Bool {
  every near: [Id], far: [Id] {
    not (joins(family, near, far, climb, goal) and signs.lead_along(near, far))
  }
}

// The line that's further down the family's order always moves first. Then the lines can only cross
// by being on one person at the same time, so the search needn't remember how it got here. That
// keeps it polynomial where cousins have married and the number of lines is exponential.
fn search(
  family: Family,
  climb: Climb,
  goal: Goal,
  signs: Signposts,
  edit dead_ends: Set<Climb>,
) -> (List<Id>, List<Id>)? {
  require climb.near < family.people.size and climb.far < family.people.size
  proved require every tried in dead_ends { is_dead_end(family, tried, goal, signs) }
  claim every tried in dead_ends { is_dead_end(family, tried, goal, signs) }
  claim if result is none { is_dead_end(family, climb, goal, signs) }
  claim if result is some((near, far)) {
    joins(family, near, far, climb, goal)
      and (every id in near { id <= climb.near })
      and (every id in far { id <= climb.far })
  }

  if climb.near_steps == 0 and climb.far_steps == 0 {
    return if goal.is_met(family, climb.near, climb.far) {
      ([climb.near], [climb.far])
    } else {
      none
    }
  }

  if climb.near == climb.far or dead_ends.has(climb) { return none }
  if not signs.allow(climb.near, climb.near_steps, climb.far, climb.far_steps) { return none }
  if climb.far_steps == 0 or (climb.near_steps > 0 and climb.near > climb.far) {
    parents = family.parents_of(climb.near)
    for at, parent in parents {
      invariant every tried in parents[..at] {
        if goal.lane.allows(climb.near, tried) {
          is_dead_end(family, climb.with_near(tried), goal, signs)
        }
      }

      if not goal.lane.allows(climb.near, parent) { continue }
      if search(family, climb.with_near(parent), goal, signs, edit dead_ends) is some((near, far)) {
        return ([climb.near] + near, far)
      }
    }

    prove every near: [Id], far: [Id] {
      not (joins(family, near, far, climb, goal) and signs.lead_along(near, far))
    } by {
      near_step(family, near, far, climb, goal, signs)
    }
  } else {
    parents = family.parents_of(climb.far)
    for at, parent in parents {
      invariant every tried in parents[..at] {
        if goal.lane.allows(climb.far, tried) {
          is_dead_end(family, climb.with_far(tried), goal, signs)
        }
      }

      if not goal.lane.allows(climb.far, parent) { continue }
      if search(family, climb.with_far(parent), goal, signs, edit dead_ends) is some((near, far)) {
        return (near, [climb.far] + far)
      }
    }

    prove every near: [Id], far: [Id] {
      not (joins(family, near, far, climb, goal) and signs.lead_along(near, far))
    } by {
      far_step(family, near, far, climb, goal, signs)
    }
  }

  dead_ends.add(climb)
  none
}

fn Climb.with_near(self, parent: Id) -> Climb {
  require @near_steps > 0

  Climb { ..self, near: parent, near_steps: @near_steps - 1 }
}

fn Climb.with_far(self, parent: Id) -> Climb {
  require @far_steps > 0

  Climb { ..self, far: parent, far_steps: @far_steps - 1 }
}

// What's left of a link after one step is a link too.
proof fn near_step(
  family: Family,
  near: [Id],
  far: [Id],
  climb: Climb,
  goal: Goal,
  signs: Signposts,
) {
  require climb.near_steps > 0
  claim if joins(family, near, far, climb, goal) and signs.lead_along(near, far) {
    family.people[climb.near].parents.has(near[1])
      and goal.lane.allows(climb.near, near[1])
      and joins(family, near[1..], far, climb.with_near(near[1]), goal)
      and signs.lead_along(near[1..], far)
  }
}

proof fn far_step(
  family: Family,
  near: [Id],
  far: [Id],
  climb: Climb,
  goal: Goal,
  signs: Signposts,
) {
  require climb.far_steps > 0
  claim if joins(family, near, far, climb, goal) and signs.lead_along(near, far) {
    family.people[climb.far].parents.has(far[1])
      and goal.lane.allows(climb.far, far[1])
      and joins(family, near, far[1..], climb.with_far(far[1]), goal)
      and signs.lead_along(near, far[1..])
  }
}
