// Lists all the people who have one kinship to someone.
import ./family { Family, Id }
import ./generations { ancestry, descendants, siblings }
import ./kinship { Kinship, Lane, Link, is_link }
import ./link_search { find_link }
import ./signposts { signposts_to }

// Everyone at the right distance, even if the way down runs into the way up.
fn candidates(family: Family, from: Id, kinship: Kinship, lane: Lane) -> Set<Id> {
  claim every link: Link, to: Id {
    if link.kinship == kinship and is_link(family, link, from, to, lane) { result.has(to) }
  }

  steps = kinship.steps(kinship.up)
  levels = ancestry(family, from, steps, lane)
  tops = levels.get(steps) else return Set()
  if kinship.bond is :same_person { return descendants(family, tops, kinship.down) }
  descendants(family, siblings(family, tops, kinship.bond, lane), kinship.down - 1)
}

// A link to each wanted person who has this kinship to `from`.
pub fn with_kinship(
  family: Family,
  from: Id,
  kinship: Kinship,
  lane: Lane,
  is_wanted: fn(Id) -> Bool,
) -> List<Link> {
  claim every link in result {
    link.kinship == kinship and is_link(family, link, from, link.relative(), lane)
  }

  claim every link: Link, to: Id {
    if link.kinship == kinship and is_link(family, link, from, to, lane) and is_wanted(to) {
      any found in result { found.relative() == to }
    }
  }

  var links = List<Link>()
  people = candidates(family, from, kinship, lane)
  if not people.any(is_wanted) { return links }
  signs = signposts_to(family, from, kinship, lane)
  for candidate in people {
    invariant every link: Link, to: Id {
      if link.kinship == kinship and is_link(family, link, from, to, lane) and is_wanted(to) {
        _rest.has(to) or any found in links { found.relative() == to }
      }
    }

    if not is_wanted(candidate) { continue }
    links.push(find_link(family, from, candidate, kinship, lane, signs: signs) else continue)
  }

  links
}

// The same kinship again through another pair of siblings, as double cousins have.
pub spec fn are_twins(family: Family, one: Link, other: Link, from: Id, to: Id) -> Bool {
  is_link(family, one, from, to, :anywhere)
    and is_link(family, other, from, to, :anywhere)
    and one.kinship == other.kinship
    and one.tops() != other.tops()
}

pub fn twins_of(family: Family, from: Id, kinship: Kinship, links: [Link]) -> List<Link> {
  proved require every link in links {
    link.kinship == kinship and is_link(family, link, from, link.relative(), :anywhere)
  }

  claim every twin in result {
    any link in links { are_twins(family, link, twin, from, twin.relative()) }
  }

  claim every link in links {
    every twin: Link {
      if are_twins(family, link, twin, from, link.relative()) {
        any found in result { found.relative() == link.relative() }
      }
    }
  }

  if links.is_empty() { return [] }
  signs = signposts_to(family, from, kinship, :anywhere)
  links.filter_map(
    link => find_link(family, from, link.relative(), kinship, besides: link.tops(), signs: signs)
  )
}
