// Lists the ways that two people are related by blood.
import ./family { Family, Id }
import ./generations { ancestry, climbs, is_above }
import ./kinship { Kinship, Lane, Link, is_link, kinships }
import ./link_search { find_link }

// The link's way is listed, or else two others of its kinship are.
pub spec fn accounts_for(ways: [Link], link: Link) -> Bool {
  (any way in ways { way.is_same_way(link) }) or any one in ways {
    any other in ways {
      one.kinship == link.kinship and other.kinship == link.kinship and not one.is_same_way(other)
    }
  }
}

// A link of this kinship, and another through a second pair of siblings, as double cousins have.
fn at_most_two(family: Family, from: Id, to: Id, kinship: Kinship, lane: Lane) -> List<Link> {
  claim every way in result {
    way.kinship == kinship and is_link(family, way, from, to, lane)
  }

  claim every link: Link {
    if link.kinship == kinship and is_link(family, link, from, to, lane) {
      accounts_for(result, link)
    }
  }

  link = find_link(family, from, to, kinship, lane) else return []
  twin = find_link(family, from, to, kinship, lane, besides: link.tops()) else return [link]
  [link, twin]
}

fn ways_at(family: Family, from: Id, to: Id, up: Size, down: Size, lane: Lane) -> List<Link> {
  claim every way in result { is_link(family, way, from, to, lane) }
  claim every link: Link {
    if link.kinship.up == up
        and link.kinship.down == down
        and is_link(family, link, from, to, lane) {
      accounts_for(result, link)
    }
  }

  kinships(up, down).flat_map(kinship => at_most_two(family, from, to, kinship, lane))
}

// Each pair of generation counts at which two ancestries have someone in common, closest first.
fn meeting_points(ours: [Set<Id>], theirs: [Set<Id>]) -> List<(Size, Size)> {
  claim every up: Size, down: Size {
    if up < ours.size and down < theirs.size and ours[up].has_any(theirs[down]) {
      result.has((up, down))
    }
  }

  var points = List<(Size, Size)>()
  for up in 0..ours.size {
    for down in 0..theirs.size {
      if ours[up].has_any(theirs[down]) { points.push((up, down)) }
    }
  }

  points.sorted_by(((up, down)) => up + down)
}

// The ways that two people are related through ancestors at most `generations` above them, closest
// first. No kinship is listed more than twice.
pub fn ways_between(
  family: Family,
  from: Id,
  to: Id,
  generations: Size,
  lane: Lane = :anywhere,
) -> List<Link> {
  claim every way in result { is_link(family, way, from, to, lane) }
  claim every link: Link {
    if max(link.kinship.up, link.kinship.down) <= generations
        and is_link(family, link, from, to, lane) {
      accounts_for(result, link)
    }
  }

  ours = ancestry(family, from, generations, lane)
  theirs = ancestry(family, to, generations, lane)
  points = meeting_points(ours, theirs)
  prove every link: Link {
    if max(link.kinship.up, link.kinship.down) <= generations
        and is_link(family, link, from, to, lane) {
      points.has((link.kinship.up, link.kinship.down))
    }
  } by {
    shares_an_ancestor(family, link, from, to, lane)
  }

  var ways = List<Link>()
  for at, (up, down) in points {
    invariant every link: Link {
      if points[..at].has((link.kinship.up, link.kinship.down))
          and is_link(family, link, from, to, lane) {
        accounts_for(ways, link)
      }
    }

    ways += ways_at(family, from, to, up, down, lane)
  }

  ways
}

// A link's counts are the generations from each person up to one ancestor.
proof fn shares_an_ancestor(family: Family, link: Link, from: Id, to: Id, lane: Lane) {
  require is_link(family, link, from, to, lane)
  claim any ancestor: Id {
    is_above(family, lane, from, link.kinship.up, ancestor)
      and is_above(family, lane, to, link.kinship.down, ancestor)
  }

  climbs(family, lane, link.near, from, link.near.size - 1)
  climbs(family, lane, link.far, to, link.far.size - 1)
}
