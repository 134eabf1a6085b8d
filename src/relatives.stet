// Lists all the people who have one kinship to someone.
import bitset { BitSet }
import ./family { Bond, Family, Id }
import ./generations { ancestors, ancestry, are_siblings, climbs, descendants, is_above, siblings }
import ./kinship { Kinship, Lane, Link, find_link, is_link }
import ./signposts { Marks, Signposts, add_marks, has_mark }

// Everyone at the right distance, even if the way down runs into the way up.
fn candidates(family: Family, from: Id, kinship: Kinship, lane: Lane) -> Set<Id> {
  claim every link: Link, to: Id {
    if link.kinship == kinship and is_link(family, link, from, to, lane) { result.has(to) }
  }

  if kinship.bond is :same_person {
    return descendants(family, ancestors(family, from, kinship.up, lane), kinship.down)
  }

  tops = ancestors(family, from, kinship.up - 1, lane)
  descendants(family, siblings(family, tops, kinship.bond, lane), kinship.down - 1)
}

// Marks each near top, and whoever may be at the top of the far line with them.
fn marked_tops(family: Family, tops: [Id], bond: Bond, lane: Lane) -> (Marks, Marks) {
  claim every mark, top in tops {
    every other: Id {
      if (bond is :same_person and other == top) or are_siblings(family, top, other, bond, lane) {
        has_mark(result.0, top, mark) and has_mark(result.1, other, mark)
      }
    }
  }

  var near: Marks = Map(), far: Marks = Map()
  for at, ours in tops {
    invariant every mark, top in tops[..at] {
      every other: Id {
        if (bond is :same_person and other == top) or are_siblings(family, top, other, bond, lane) {
          has_mark(near, top, mark) and has_mark(far, other, mark)
        }
      }
    }

    (alone, own_mark) = (Set.of([ours]), BitSet.of([at]))
    others = if bond is :same_person { alone } else { siblings(family, alone, bond, lane) }
    if not others.is_empty() { add_marks(edit near, [ours], own_mark) }
    add_marks(edit far, others.keys(), own_mark)
  }

  (near, far)
}

// Up to fifth cousins, two people have too few pairs of lines for signposts to pay.
const max_unmarked_links = 12

fn signposts_to(family: Family, from: Id, kinship: Kinship, lane: Lane) -> Signposts {
  claim every link: Link, to: Id {
    if link.kinship == kinship and is_link(family, link, from, to, lane) {
      result.lead_along(link.near, link.far)
    }
  }

  if kinship.up + kinship.down <= max_unmarked_links { return Signposts {} }
  (up, down) = (kinship.steps(kinship.up), kinship.steps(kinship.down))
  ours = ancestry(family, from, up, lane)
  tops = ours.get(up)?.keys() else return Signposts {}
  (near, far) = marked_tops(family, tops, kinship.bond, lane)
  signs = Signposts {
    near: signposts.handed_down(family, near, up, (steps, id) => ours[up - steps].has(id)),
    far: signposts.handed_down(family, far, down, (_, _) => true),
  }

  // The mark of a link's near top is handed down both of its lines.
  prove every link: Link, to: Id {
    if link.kinship == kinship and is_link(family, link, from, to, lane) {
      signs.lead_along(link.near, link.far)
    }
  } by {
    prove every at in 0..=up { is_above(family, lane, from, at, link.near[at]) } by {
      climbs(family, lane, link.near, from, at)
    }

    prove every at in 0..=up { ours[at].has(link.near[at]) }
    prove tops.has(link.near[up])
    spec mark = tops.find(link.near[up]) else 0
    prove has_mark(near, link.near[up], mark) and has_mark(far, link.far[down], mark)
    prove signposts.is_marked(signs.near, link.near, mark)
    prove signposts.is_marked(signs.far, link.far, mark)
  }

  signs
}

// A link to each wanted person who has this kinship to `from`.
pub fn with_kinship(
  family: Family,
  from: Id,
  kinship: Kinship,
  lane: Lane,
  is_wanted: fn(Id) -> Bool,
) -> List<Link> {
  claim every link in result {
    link.kinship == kinship and is_link(family, link, from, link.relative(), lane)
  }

  claim every link: Link, to: Id {
    if link.kinship == kinship and is_link(family, link, from, to, lane) and is_wanted(to) {
      any found in result { found.relative() == to }
    }
  }

  var links = List<Link>()
  people = candidates(family, from, kinship, lane)
  if not people.any(is_wanted) { return links }
  signs = signposts_to(family, from, kinship, lane)
  for candidate in people {
    invariant every link: Link, to: Id {
      if link.kinship == kinship and is_link(family, link, from, to, lane) and is_wanted(to) {
        _rest.has(to) or any found in links { found.relative() == to }
      }
    }

    if not is_wanted(candidate) { continue }
    links.push(find_link(family, from, candidate, kinship, lane, signs: signs) else continue)
  }

  links
}

// The same kinship again through another pair of siblings, as double cousins have.
pub spec fn are_twins(family: Family, one: Link, other: Link, from: Id, to: Id) -> Bool {
  is_link(family, one, from, to, :anywhere)
    and is_link(family, other, from, to, :anywhere)
    and one.kinship == other.kinship
    and one.tops() != other.tops()
}

pub fn twins_of(family: Family, from: Id, kinship: Kinship, links: [Link]) -> List<Link> {
  proved require every link in links {
    link.kinship == kinship and is_link(family, link, from, link.relative(), :anywhere)
  }

  claim every twin in result {
    any link in links { are_twins(family, link, twin, from, twin.relative()) }
  }

  claim every link in links {
    every twin: Link {
      if are_twins(family, link, twin, from, link.relative()) {
        any found in result { found.relative() == link.relative() }
      }
    }
  }

  if links.is_empty() { return [] }
  signs = signposts_to(family, from, kinship, :anywhere)
  links.filter_map(
    link => find_link(family, from, link.relative(), kinship, besides: link.tops(), signs: signs)
  )
}
