// Tells the search for a link whether two lines can still end at tops that belong together. Without
// that, it may try each of one person's ancestors against each of the other's.
import bitset { BitSet }
import ./family { Family, Id }

// Each top of the near line has a mark, which is also on the far tops that go with it. Someone
// further down has the marks of all the tops that they can climb to.
pub type Marks = Map<Id, BitSet>

pub spec fn has_mark(marks: Marks, id: Id, mark: Size) -> Bool {
  marks.get(id) is some(theirs) and theirs.has(mark)
}

pub fn add_marks(edit marks: Marks, people: [Id], added: BitSet) {
  claim every other: Id, mark: Size {
    has_mark(marks, other, mark)
      == (has_mark(old marks, other, mark) or (people.has(other) and added.has(mark)))
  }

  for at, id in people {
    invariant every other: Id, mark: Size {
      has_mark(marks, other, mark)
        == (has_mark(old marks, other, mark) or (people[..at].has(other) and added.has(mark)))
    }

    marks.get_or_insert(id, BitSet.new()).add_all(added)
  }
}

// Each list has the marks at each number of steps below the tops. Empty lists rule nothing out.
pub data Signposts { near: List<Marks> = [], far: List<Marks> = [] }

pub fn Signposts.allow(self, near: Id, near_steps: Int, far: Id, far_steps: Int) -> Bool {
  near_marks = @near.get(near_steps) else return true
  far_marks = @far.get(far_steps) else return true
  near_marks.get(near) is some(ours) and far_marks.get(far) is some(theirs) and ours.has_any(theirs)
}

// Everyone on the line has this mark, as far as there are levels.
pub spec fn is_marked(levels: [Marks], line: [Id], mark: Size) -> Bool {
  every steps in 0..min(levels.size, line.size) {
    has_mark(levels[steps], line[line.size - 1 - steps], mark)
  }
}

// A search along these two lines is never turned back.
pub spec fn Signposts.lead_along(self, near: [Id], far: [Id]) -> Bool {
  @near.is_empty() or any mark: Size { is_marked(@near, near, mark) and is_marked(@far, far, mark) }
}

fn to_children(family: Family, marks: Marks, is_kept: fn(Id) -> Bool) -> Marks {
  claim every parent: Id, child: Id, mark: Size {
    if has_mark(marks, parent, mark) and family.is_parent(parent, child) and is_kept(child) {
      has_mark(result, child, mark)
    }
  }

  var below: Marks = Map()
  for from, theirs in marks {
    invariant every parent: Id, child: Id, mark: Size {
      if has_mark(marks, parent, mark) and family.is_parent(parent, child) and is_kept(child) {
        _rest.has(parent) or has_mark(below, child, mark)
      }
    }

    add_marks(edit below, family.children_of(from).filter(is_kept), theirs)
  }

  below
}

// The marks of the tops, of their children and so on. `is_kept` takes someone's steps below the
// tops.
pub fn handed_down(
  family: Family,
  tops: Marks,
  steps: Size,
  is_kept: fn(Int, Id) -> Bool,
) -> List<Marks> {
  claim every line: [Id], mark: Size {
    if line.size == steps + 1 and has_mark(tops, line[steps], mark) and every at in 0..steps {
      family.is_parent(line[at + 1], line[at]) and is_kept(steps - at, line[at])
    } {
      is_marked(result, line, mark)
    }
  }

  var levels: List<Marks> = [tops]
  for done in 0..steps {
    invariant levels.size == done + 1
    invariant every line: [Id], mark: Size {
      if line.size == steps + 1 and has_mark(tops, line[steps], mark) and every at in 0..steps {
        family.is_parent(line[at + 1], line[at]) and is_kept(steps - at, line[at])
      } {
        is_marked(levels, line, mark)
      }
    }

    levels.push(to_children(family, levels[done], id => is_kept(done + 1, id)))
  }

  levels
}
