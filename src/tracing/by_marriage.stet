// Reaches spouses and step-relatives.
part of tracing

fn spouses(family: Family, from: Id) -> Reached {
  claim every to: Id, standard: Standard {
    reaches(result, to, standard) == family.are_married(from, to)
  }

  Map.of(
    family.spouses_of(from),
    id => (id, Route { hops: [:marriage(min(from, id), max(from, id))], is_loose: true }),
  )
}

// A step tie could be one by birth, through a parent who's unknown.
fn birth_doubt(family: Family, child: Id) -> Route {
  claim (result.doubt is none) == truth.knows_both_parents(family, child)

  if family.has_both_parents(child) { Route {} } else { Route { doubt: :step_or_birth(child) } }
}

// A parent's spouse could be the child's other parent, unless both of those are identified.
fn step_doubt(family: Family, child: Id, stepparent: Id) -> Route {
  route = birth_doubt(family, child)
  if not family.people[stepparent].is_placeholder { return route }
  route.then(Route { doubt: :unidentified_stepparent(stepparent) })
}

fn stepparents(family: Family, from: Id) -> Reached {
  claim every to: Id, standard: Standard {
    reaches(result, to, standard) == truth.is_stepparent(family, from, to, standard)
  }

  var reached: Reached = Map()
  partners = advance(family, parents(family, from), :spouse)
  for id, route in partners {
    invariant every to: Id, standard: Standard {
      reaches(reached, to, standard)
        == (not _rest.has(to) and truth.is_stepparent(family, from, to, standard))
    }

    if not family.parents_of(from).has(id) {
      offer(edit reached, id, route.then(step_doubt(family, from, id)))
    }
  }

  reached
}

fn stepchildren(family: Family, from: Id) -> Reached {
  claim every to: Id, standard: Standard {
    reaches(result, to, standard) == truth.is_stepparent(family, to, from, standard)
  }

  var reached: Reached = Map()
  theirs = children(family, spouses(family, from))
  for id, route in theirs {
    invariant every to: Id, standard: Standard {
      reaches(reached, to, standard)
        == (not _rest.has(to) and truth.is_stepparent(family, to, from, standard))
    }

    if not family.parents_of(id).has(from) {
      offer(edit reached, id, route.then(step_doubt(family, id, from)))
    }
  }

  reached
}

fn stepsiblings(family: Family, from: Id) -> Reached {
  claim every to: Id, standard: Standard {
    reaches(result, to, standard) == truth.is_stepsibling(family, from, to, standard)
  }

  var reached: Reached = Map()
  theirs = children(family, stepparents(family, from))
  for id, route in theirs {
    invariant every to: Id, standard: Standard {
      reaches(reached, to, standard)
        == (not _rest.has(to) and truth.is_stepsibling(family, from, to, standard))
    }

    if family.bond(from, id) is none {
      offer(edit reached, id, route.then(birth_doubt(family, id)))
    }
  }

  reached
}

fn parents(family: Family, from: Id) -> Reached {
  claim every to: Id, standard: Standard {
    reaches(result, to, standard) == family.is_parent(to, from)
  } by {
    truth.one_generation(family, to, from, standard)
  }

  by_blood(family, from, Blood { up: 1, down: 0 }, _ => true)
}

fn children(family: Family, starts: Reached) -> Reached {
  claim every to: Id, standard: Standard {
    reaches(result, to, standard) == any from: Id {
      reaches(starts, from, standard) and family.is_parent(from, to)
    }
  }

  prove every from: Id, to: Id, standard: Standard {
    truth.is_move(family, from, to, moves.by_blood(0, 1), standard) == family.is_parent(from, to)
  } by {
    truth.one_generation(family, from, to, standard)
  }

  advance(family, starts, moves.by_blood(0, 1))
}
