// Who is recorded as whose parent or spouse, and what that proves about two siblings.

// A position in `Family.people`.
pub type Id = Size

pub type Sex = female | male

pub data Year { digits: Text, is_approximate: Bool }

pub Year is Shown {
  fn text(self) -> Text {
    if @is_approximate { "c.{@digits}" } else { "b.{@digits}" }
  }
}

pub data Person {
  name: Text,
  first_name: Text? = none,  // What a chart shortens the name to, if anything.
  born: Year? = none,
  gedcom_id: Text? = none,
  distinction: Text? = none,  // The year or ID that tells them from a namesake, if they have one.
  sex: Sex? = none,
  // The recorded birth parents. One who's left out is unknown.
  parents: List<Id> = [],
  // Stands for someone unidentified, who may well be the same person as another entry.
  is_placeholder: Bool = false,
}

pub fn Person.with_distinction(self, name: Str) -> Text {
  if @distinction is some(distinction) { "{name} {distinction}" } else { name }
}

// What a sentence calls them.
pub fn Person.distinct_name(self) -> Text { @with_distinction(@name) }

pub type Family {
  pub readonly people: List<Person> = [],
  children: List<List<Id>> = [],
  spouses: List<List<Id>> = [],
}
  // Parents come before their children, so nobody is their own ancestor.
  claim every id, person in @people {
    every parent in person.parents { parent < id }
  }
  claim every person in @people { is_at_most_a_pair(person.parents) }
  claim @children.size == @people.size and @spouses.size == @people.size
  // Someone's children are exactly the people who have them as a parent.
  claim every parent, children in @children {
    every child in children { child < @people.size and @people[child].parents.has(parent) }
  }
  claim every child, person in @people {
    every parent in person.parents { @children[parent].has(child) }
  }
  // A marriage is between two people, and each is the other's spouse.
  claim every id, spouses in @spouses {
    every spouse in spouses {
      spouse != id and spouse < @people.size and @spouses[spouse].has(id)
    }
  }

fn is_at_most_a_pair(ids: [Id]) -> Bool { ids.size < 2 or (ids.size == 2 and ids[0] != ids[1]) }

pub fn Family.new() -> Family { Family {} }

pub fn Family.add(edit self, take person: Person) -> Id {
  require every parent in person.parents { parent < @people.size }
  require is_at_most_a_pair(person.parents)

  claim result == old @people.size and @people == old @people + [person]
  claim @spouses[..result] == old @spouses and @spouses[result].is_empty()

  id = @people.size
  for parent in person.parents { @children[parent].push(id) }
  @children.push([])
  @spouses.push([])
  @people.push(person)
  id
}

pub fn Family.marry(edit self, a: Id, b: Id) {
  require a != b

  // These two are married, and no other marriage is made or lost.
  claim @people == old @people
  claim every id in 0..@people.size {
    every other: Id {
      @spouses[id].has(other)
        == ((old @spouses)[id].has(other) or (id == a and other == b) or (id == b and other == a))
    }
  }

  @spouses[a].push_unique(b)
  @spouses[b].push_unique(a)
}

pub fn Family.size(self) -> Size { @people.size }
pub fn Family.everyone(self) -> Set<Id> { Set.of(List.filled_by(@size(), id => Id(id))) }
pub fn Family.name(self, id: Id) -> Text { @people[id].distinct_name() }
pub fn Family.sex(self, id: Id) -> Sex? { @people[id].sex }
pub fn Family.parents_of(self, id: Id) -> [Id] { @people[id].parents }
pub fn Family.children_of(self, id: Id) -> [Id] { @children[id] }
pub fn Family.spouses_of(self, id: Id) -> [Id] { @spouses[id] }

pub spec fn Family.is_parent(self, parent: Id, child: Id) -> Bool {
  child < @people.size and @people[child].parents.has(parent)
}

pub spec fn Family.are_married(self, a: Id, b: Id) -> Bool {
  a < @spouses.size and @spouses[a].has(b)
}

pub fn Family.has_both_parents(self, id: Id) -> Bool {
  @parents_of(id).count(parent => not @people[parent].is_placeholder) == 2
}

pub fn Family.shared_parents(self, a: Id, b: Id) -> List<Id> {
  @parents_of(a).filter(parent => @parents_of(b).has(parent))
}

// How the people at the top of two lines of descent are joined.
pub type Bond =
  | same_person
  | full
  | half
  | uncertain  // They share a parent, and the records don't say whether they share the other.

pub fn Family.bond(self, a: Id, b: Id) -> Bond? {
  require a < @people.size and b < @people.size

  spec ours = @people[a].parents
  spec theirs = @people[b].parents
  claim (result == :same_person) == (a == b)
  claim (result is none) == (a != b and every parent in ours { not theirs.has(parent) })
  claim (result == :full)
    == (a != b and ours.size == 2 and every parent in ours { theirs.has(parent) })
  claim (result == :half)
    == ((any parent in ours { theirs.has(parent) })
      and (any parent in ours {
        not theirs.has(parent) and not @people[parent].is_placeholder
      })
      and (any parent in theirs { not ours.has(parent) and not @people[parent].is_placeholder }))

  // A missing parent proves nothing, either way.
  claim if ours.size < 2 or theirs.size < 2 { result != :half and result != :full }

  if a == b { return :same_person }
  match @parents_of(a).count(parent => @parents_of(b).has(parent)) {
    0 => none
    1 if @has_parent_apart_from(a, b) and @has_parent_apart_from(b, a) => :half
    1 => :uncertain
    else => :full
  }
}

// Whether `child` has an identified parent who isn't one of `other`'s.
fn Family.has_parent_apart_from(self, child: Id, other: Id) -> Bool {
  @parents_of(child).any(parent => {
    not @parents_of(other).has(parent) and not @people[parent].is_placeholder
  })
}
