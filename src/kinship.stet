// Defines a blood relationship between two people, by counting generations.
import ./family { Bond, Family, Id }

// One person is `up` generations below an ancestor, and the other `down` generations below the same
// one. Sisters are 1 and 1, first cousins 2 and 2, and a grandmother is 2 and 0.
pub data Kinship { up: Size, down: Size, bond: Bond }
  where (bond is :same_person) == (up == 0 or down == 0)

// Every kinship that has these generation counts.
pub fn kinships(up: Size, down: Size) -> List<Kinship> {
  claim every kinship: Kinship {
    result.has(kinship) == (kinship.up == up and kinship.down == down)
  }

  if up == 0 or down == 0 { return [Kinship { up, down, bond: :same_person }] }
  [
    Kinship { up, down, bond: :full },
    Kinship { up, down, bond: :half },
    Kinship { up, down, bond: :uncertain },
  ]
}

// The evidence for a kinship: a line from each person up through a parent, a grandparent and so on.
// The lines end at two siblings, or meet if one person is the other's ancestor.
pub data Link { near: List<Id>, far: List<Id>, kinship: Kinship }
  where near.size > 0 and far.size > 0

pub fn Link.relative(self) -> Id { @far[0] }
pub fn Link.tops(self) -> (Id, Id) { (@near[@near.size - 1], @far[@far.size - 1]) }

// Lines that differ only below their tops make one way of being related.
pub fn Link.is_same_way(self, other: Link) -> Bool {
  @kinship == other.kinship and @tops() == other.tops()
}

pub fn Link.ancestors(self, family: Family) -> List<Id> {
  (a, b) = @tops()
  if a == b { [a] } else { family.shared_parents(a, b) }
}

// How many parents a line passes through. Siblings are a generation short of their ancestor.
pub fn Kinship.steps(self, generations: Size) -> Int {
  if @bond is :same_person { generations } else { generations - 1 }
}

// Which of the recorded births a link may go by.
pub type Lane =
  | anywhere
  | through(child: Id, parent: Id)  // It can't go to this child's other parent.
  | along(births: List<(Id, Id)>)   // Each is a child and a parent.

pub fn Lane.allows(self, child: Id, parent: Id) -> Bool {
  match self {
    :anywhere => true
    :through(from, to) => child != from or parent == to
    :along(births) => births.has((child, parent))
  }
}

// Whether the tops of two lines are one person, or can both go on to the same parent.
pub fn Lane.connects(self, family: Family, a: Id, b: Id) -> Bool {
  require a < family.people.size and b < family.people.size

  claim never panics
  claim if self is :anywhere { result == (family.bond(a, b) is not none) }

  a == b or family.parents_of(a).any(parent => {
    family.parents_of(b).has(parent) and @allows(a, parent) and @allows(b, parent)
  })
}

pub spec fn is_line(family: Family, lane: Lane, line: [Id], start: Id, steps: Int) -> Bool {
  steps >= 0
    and line.size == steps + 1
    and line[0] == start
    and (every id in line { id < family.people.size })
    and (every at in 1..line.size {
      family.people[line[at - 1]].parents.has(line[at]) and lane.allows(line[at - 1], line[at])
    })
}

// Two lines that crossed lower down would make sisters their own cousins.
pub spec fn are_apart(near: [Id], far: [Id]) -> Bool {
  every i in 0..near.size {
    every j in 0..far.size {
      near[i] != far[j] or (i == near.size - 1 and j == far.size - 1)
    }
  }
}

// The definition of a blood relationship, which the search and all that uses it are proved against.
pub spec fn is_link(family: Family, link: Link, from: Id, to: Id, lane: Lane) -> Bool {
  opaque

  claim if result {
    from < family.people.size
      and to < family.people.size
      and link.near.first() == from
      and link.far.first() == to
  }

  is_line(family, lane, link.near, from, link.kinship.steps(link.kinship.up))
    and is_line(family, lane, link.far, to, link.kinship.steps(link.kinship.down))
    and are_apart(link.near, link.far)
    and family.bond(link.tops().0, link.tops().1) == link.kinship.bond
    and lane.connects(family, link.tops().0, link.tops().1)
}
