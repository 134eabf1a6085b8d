// Reaches the people that a blood term describes, with its half, maternal or double.
part of tracing

type Fit = yes | perhaps | no

table fit(said: Bond?, recorded: Bond) -> Fit {
  none        | _          => :yes
  _           | :uncertain => :perhaps
  some(:half) | :half      => :yes
  some(:full) | :full      => :yes
  _           | _          => :no
}

fn route_along(family: Family, link: Link, said: Bond?, lane: Lane = :anywhere) -> Route {
  require fit(said, link.kinship.bond) != :no

  // Half or full is only taken as proved where that's the link's own bond.
  claim (result.doubt is none)
    == (said is none or (said == link.kinship.bond and said != :uncertain))

  (ours, theirs) = link.tops()
  is_loose = said is none and link.kinship.bond is :half
  var route = Route { hops: hops_of(family, link, lane), is_loose }
  if fit(said, link.kinship.bond) is :perhaps { route.doubt = :half_or_full(ours, theirs) }
  route
}

// A route to the far end of each link.
fn along_links(family: Family, links: [Link], blood: Blood, lane: Lane) -> Reached {
  proved require every link in links { truth.fits(link.kinship, blood, :possible) }

  claim every to: Id, standard: Standard {
    reaches(result, to, standard) == any link in links {
      link.far[0] == to and truth.fits(link.kinship, blood, standard)
    }
  }

  var reached: Reached = Map()
  for next in links {
    offer(edit reached, next.relative(), route_along(family, next, blood.bond, lane))
  }

  reached
}

// This ignores `blood.side` and `blood.is_double`.
fn by_one_link(
  family: Family,
  from: Id,
  blood: Blood,
  lane: Lane,
  is_wanted: fn(Id) -> Bool,
) -> Reached {
  claim every to: Id, standard: Standard {
    if is_wanted(to) {
      reaches(result, to, standard) == truth.has_link(family, from, to, blood, lane, standard)
    }
  }

  var reached: Reached = Map()
  options = kinships(blood.up, blood.down)
  for at, kinship in options {
    invariant every to: Id, standard: Standard {
      if reaches(reached, to, standard) { truth.has_link(family, from, to, blood, lane, standard) }
    }

    invariant every link: Link, to: Id, standard: Standard {
      if is_link(family, link, from, to, lane)
          and truth.fits(link.kinship, blood, standard)
          and options[..at].has(link.kinship)
          and is_wanted(to) {
        reaches(reached, to, standard)
      }
    }

    if fit(blood.bond, kinship.bond) is :no { continue }
    links = relatives.with_kinship(family, from, kinship, lane, is_wanted)
    offer_all(edit reached, Route {}, along_links(family, links, blood, lane))
  }

  reached
}

// A maternal aunt's link starts at the mother. This ignores `blood.is_double`.
fn on_its_side(family: Family, from: Id, blood: Blood, is_wanted: fn(Id) -> Bool) -> Reached {
  claim every to: Id, standard: Standard {
    if is_wanted(to) {
      reaches(result, to, standard) == truth.has_link_on_side(family, from, to, blood, standard)
    }
  }

  if blood.side is none {
    return by_one_link(family, from, blood, :anywhere, is_wanted)
  }

  var reached: Reached = Map()
  parents = family.parents_of(from)
  for at, parent in parents {
    invariant every to: Id, standard: Standard {
      if is_wanted(to) {
        reaches(reached, to, standard) == any tried in parents[..at] {
          truth.has_sex(family, tried, blood.side, standard)
            and truth.has_link(family, from, to, blood, :through(from, tried), standard)
        }
      }
    }

    side = sex_doubt(family, parent, blood.side) else continue
    found = by_one_link(family, from, blood, :through(from, parent), is_wanted)
    offer_all(edit reached, side, found)
  }

  reached
}

// Everyone who has this kinship at least once, and everyone who has it at least twice.
fn once_and_twice(
  family: Family,
  from: Id,
  kinship: Kinship,
  blood: Blood,
  is_wanted: fn(Id) -> Bool,
) -> (Reached, Reached) {
  proved require truth.fits(kinship, blood, :possible)
  claim every to: Id, standard: Standard {
    if is_wanted(to) {
      reaches(result.0, to, standard)
        == (truth.fits(kinship, blood, standard) and any link: Link {
          link.kinship == kinship and is_link(family, link, from, to, :anywhere)
        })
    }
  }

  claim every to: Id, standard: Standard {
    if is_wanted(to) {
      reaches(result.1, to, standard)
        == (truth.fits(kinship, blood, standard) and any link: Link, twin: Link {
          link.kinship == kinship and relatives.are_twins(family, link, twin, from, to)
        })
    }
  }

  links = relatives.with_kinship(family, from, kinship, :anywhere, is_wanted)
  once = along_links(family, links, blood, :anywhere)
  twice = in_both(
    once,
    along_links(family, relatives.twins_of(family, from, kinship, links), blood, :anywhere),
  )
  (once, twice)
}

// The two links may differ in their bonds. This ignores `blood.side`.
fn by_two_links(family: Family, from: Id, blood: Blood, is_wanted: fn(Id) -> Bool) -> Reached {
  claim every to: Id, standard: Standard {
    if is_wanted(to) {
      reaches(result, to, standard) == truth.has_two_links(family, from, to, blood, standard)
    }
  }

  var earlier: Reached = Map(), reached: Reached = Map()
  options = kinships(blood.up, blood.down)
  for at, kinship in options {
    invariant every to: Id, standard: Standard {
      if is_wanted(to) {
        reaches(earlier, to, standard) == any link: Link {
          is_link(family, link, from, to, :anywhere)
            and truth.fits(link.kinship, blood, standard)
            and options[..at].has(link.kinship)
        }
      }
    }

    invariant every to: Id, standard: Standard {
      if is_wanted(to) and reaches(reached, to, standard) {
        truth.has_two_links(family, from, to, blood, standard)
      }
    }

    invariant every one: Link, other: Link, to: Id, standard: Standard {
      if is_wanted(to)
          and one.tops() != other.tops()
          and is_link(family, one, from, to, :anywhere)
          and truth.fits(one.kinship, blood, standard)
          and options[..at].has(one.kinship)
          and is_link(family, other, from, to, :anywhere)
          and truth.fits(other.kinship, blood, standard)
          and options[..at].has(other.kinship) {
        reaches(reached, to, standard)
      }
    }

    if fit(blood.bond, kinship.bond) is :no { continue }
    prove not options[..at].has(kinship)
    (once, twice) = once_and_twice(family, from, kinship, blood, is_wanted)
    mixed = in_both(earlier, once)
    prove every to: Id, standard: Standard {
      if is_wanted(to) and reaches(mixed, to, standard) {
        truth.has_two_links(family, from, to, blood, standard)
      }
    }

    prove every to: Id, standard: Standard {
      if is_wanted(to) and reaches(twice, to, standard) {
        truth.has_two_links(family, from, to, blood, standard)
      }
    }

    offer_all(edit reached, Route {}, mixed)
    offer_all(edit reached, Route {}, twice)
    offer_all(edit earlier, Route {}, once)
  }

  reached
}

fn by_blood(family: Family, from: Id, blood: Blood, is_wanted: fn(Id) -> Bool) -> Reached {
  claim every to: Id, standard: Standard {
    if is_wanted(to) {
      reaches(result, to, standard) == truth.is_blood(family, from, to, blood, standard)
    }
  }

  if not blood.is_double { return on_its_side(family, from, blood, is_wanted) }
  twice = by_two_links(family, from, blood, is_wanted)
  if blood.side is none {
    twice
  } else {
    in_both(on_its_side(family, from, blood, is_wanted), twice)
  }
}
