// Tells the search for a link whether two lines can still end at tops that belong together. Without
// that, it may try each of one person's ancestors against each of the other's.
import bitset { BitSet }
import ./family { Bond, Family, Id }
import ./generations { ancestry, are_siblings, climbs, is_above, siblings }
import ./kinship { Kinship, Lane, Link, is_link }

// Each top of the near line has a mark, which is also on the far tops that go with it. Someone
// further down has the marks of all the tops that they can climb to.
pub type Marks = Map<Id, BitSet>

spec fn has_mark(marks: Marks, id: Id, mark: Size) -> Bool {
  marks.get(id) is some(theirs) and theirs.has(mark)
}

fn add_marks(edit marks: Marks, people: [Id], added: BitSet) {
  claim every other: Id, mark: Size {
    has_mark(marks, other, mark)
      == (has_mark(old marks, other, mark) or (people.has(other) and added.has(mark)))
  }

  for at, id in people {
    invariant every other: Id, mark: Size {
      has_mark(marks, other, mark)
        == (has_mark(old marks, other, mark) or (people[..at].has(other) and added.has(mark)))
    }

    marks.get_or_insert(id, BitSet.new()).add_all(added)
  }
}

// Each list has the marks at each number of steps below the tops. Empty lists rule nothing out.
pub data Signposts { near: List<Marks> = [], far: List<Marks> = [] }

pub fn Signposts.allow(self, near: Id, near_steps: Int, far: Id, far_steps: Int) -> Bool {
  near_marks = @near.get(near_steps) else return true
  far_marks = @far.get(far_steps) else return true
  near_marks.get(near) is some(ours) and far_marks.get(far) is some(theirs) and ours.has_any(theirs)
}

// Everyone on the line has this mark, as far as there are levels.
spec fn is_marked(levels: [Marks], line: [Id], mark: Size) -> Bool {
  every steps in 0..min(levels.size, line.size) {
    has_mark(levels[steps], line[line.size - 1 - steps], mark)
  }
}

// A search along these two lines is never turned back.
pub spec fn Signposts.lead_along(self, near: [Id], far: [Id]) -> Bool {
  @near.is_empty() or any mark: Size { is_marked(@near, near, mark) and is_marked(@far, far, mark) }
}

// Marks each near top, and whoever may be at the top of the far line with them.
fn marked_tops(family: Family, tops: [Id], bond: Bond, lane: Lane) -> (Marks, Marks) {
  claim every mark, top in tops {
    every other: Id {
      if (bond is :same_person and other == top) or are_siblings(family, top, other, bond, lane) {
        has_mark(result.0, top, mark) and has_mark(result.1, other, mark)
      }
    }
  }

  var near: Marks = Map(), far: Marks = Map()
  for at, ours in tops {
    invariant every mark, top in tops[..at] {
      every other: Id {
        if (bond is :same_person and other == top) or are_siblings(family, top, other, bond, lane) {
          has_mark(near, top, mark) and has_mark(far, other, mark)
        }
      }
    }

    (alone, own_mark) = (Set.of([ours]), BitSet.of([at]))
    others = if bond is :same_person { alone } else { siblings(family, alone, bond, lane) }
    if not others.is_empty() { add_marks(edit near, [ours], own_mark) }
    add_marks(edit far, others.keys(), own_mark)
  }

  (near, far)
}

fn to_children(family: Family, marks: Marks, is_kept: fn(Id) -> Bool) -> Marks {
  claim every parent: Id, child: Id, mark: Size {
    if has_mark(marks, parent, mark) and family.is_parent(parent, child) and is_kept(child) {
      has_mark(result, child, mark)
    }
  }

  var below: Marks = Map()
  for from, theirs in marks {
    invariant every parent: Id, child: Id, mark: Size {
      if has_mark(marks, parent, mark) and family.is_parent(parent, child) and is_kept(child) {
        _rest.has(parent) or has_mark(below, child, mark)
      }
    }

    add_marks(edit below, family.children_of(from).filter(is_kept), theirs)
  }

  below
}

// The marks of the tops, of their children and so on. `is_kept` takes someone's steps below the
// tops.
fn handed_down(
  family: Family,
  tops: Marks,
  steps: Size,
  is_kept: fn(Int, Id) -> Bool,
) -> List<Marks> {
  claim every line: [Id], mark: Size {
    if line.size == steps + 1 and has_mark(tops, line[steps], mark) and every at in 0..steps {
      family.is_parent(line[at + 1], line[at]) and is_kept(steps - at, line[at])
    } {
      is_marked(result, line, mark)
    }
  }

  var levels: List<Marks> = [tops]
  for done in 0..steps {
    invariant levels.size == done + 1
    invariant every line: [Id], mark: Size {
      if line.size == steps + 1 and has_mark(tops, line[steps], mark) and every at in 0..steps {
        family.is_parent(line[at + 1], line[at]) and is_kept(steps - at, line[at])
      } {
        is_marked(levels, line, mark)
      }
    }

    levels.push(to_children(family, levels[done], id => is_kept(done + 1, id)))
  }

  levels
}

// Up to fifth cousins, two people have too few pairs of lines for signposts to pay.
pub const max_unmarked_links = 12

// Signposts for every link of this kinship that starts at `from`.
pub fn signposts_to(family: Family, from: Id, kinship: Kinship, lane: Lane) -> Signposts {
  claim every link: Link, to: Id {
    if link.kinship == kinship and is_link(family, link, from, to, lane) {
      result.lead_along(link.near, link.far)
    }
  }

  if kinship.up + kinship.down <= max_unmarked_links { return Signposts {} }
  (up, down) = (kinship.steps(kinship.up), kinship.steps(kinship.down))
  ours = ancestry(family, from, up, lane)
  tops = ours.get(up)?.keys() else return Signposts {}
  (near, far) = marked_tops(family, tops, kinship.bond, lane)
  signs = Signposts {
    near: handed_down(family, near, up, (steps, id) => ours[up - steps].has(id)),
    far: handed_down(family, far, down, (_, _) => true),
  }

  // The mark of a link's near top is handed down both of its lines.
  prove every link: Link, to: Id {
    if link.kinship == kinship and is_link(family, link, from, to, lane) {
      signs.lead_along(link.near, link.far)
    }
  } by {
    prove every at in 0..=up { is_above(family, lane, from, at, link.near[at]) } by {
      climbs(family, lane, link.near, from, at)
    }

    prove every at in 0..=up { ours[at].has(link.near[at]) }
    prove tops.has(link.near[up])
    spec mark = tops.find(link.near[up]) else 0
    prove has_mark(near, link.near[up], mark) and has_mark(far, link.far[down], mark)
    prove is_marked(signs.near, link.near, mark)
    prove is_marked(signs.far, link.far, mark)
  }

  signs
}
