// Collects what a file says, in any order, and turns it into a Family if it's a possible one.
import graph
import printf
import unicode
import ./family { Family, Person }

pub type Impossible = own_ancestor(Text) | own_partner(Text) | third_parent(Text)

pub Impossible is Shown {
  fn text(self) -> Text {
    match self {
      :own_ancestor(name) => "{name} would be their own ancestor"
      :own_partner(name) => "{name} would be their own partner"
      :third_parent(name) => "{name} would have more than two parents"
    }
  }
}

// A line that a file's format doesn't allow.
pub data BadLine { number: Int, reason: Text }

pub BadLine is Shown {
  fn text(self) -> Text { "line {@number}: {@reason}" }
}

pub fn is_word_for_unknown(word: Str) -> Bool {
  bare = unicode.trim_where(word, unicode.is_punctuation_or_symbol)
  unicode.lower(bare)[..] is "unknown" | "unk" | "nn" | "n.n"
}

// A position in `Records.people`, which a Family orders differently.
pub type Entry = Size

pub data Household { parents: List<Entry> = [], children: List<Entry> = [], is_married: Bool }

pub type Records { pub people: List<Person> = [], households: List<Household> = [] }

pub fn Records.new() -> Records { Records {} }

pub fn Records.add_person(edit self, take person: Person) -> Entry {
  person.name = printf.replace_control_chars(person.name)
  person.first_name = person.first_name.map(name => printf.replace_control_chars(name))
  @people.push(person)
  @people.size - 1
}

pub fn Records.add_household(edit self, take household: Household) {
  if household.parents is [a, b] and a == b { fail Impossible.own_partner(@people[a].name) }
  for child in household.children {
    edit person = @people[child]
    for parent in household.parents { person.parents.push_unique(parent) }
    if person.parents.size > 2 { fail Impossible.third_parent(person.name) }
  }

  @households.push(household)
}

// Siblings whose parents are both unknown still share one, so a placeholder joins them.
fn Records.join_orphans(edit self) {
  for household in copy @households {
    if household.children.size < 2 { continue }
    if household.children.all(child => @people[child].parents.is_empty()) {
      parent = @add_person(Person { name: "(unknown)", is_placeholder: true })
      for child in household.children { @people[child].parents.push_unique(parent) }
    }
  }
}

pub fn Records.into_family(take self) -> Family {
  @join_orphans()
  ancestry = graph.Graph.of_lists(@people.map(person => person.parents.map(parent => Int(parent))))
  parents_first = ancestry.reverse_toposort() catch cycle {
    fail Impossible.own_ancestor(@people[cycle.nodes[0]].name)
  }

  var family = Family.new(), ids = List.filled(@people.size, Size(0))
  for entry in parents_first {
    person = @people[entry]
    ids[entry] = family.add(Person { ..person, parents: person.parents.map(parent => ids[parent]) })
  }

  for household in @households {
    if household.is_married and household.parents is [a, b] { family.marry(ids[a], ids[b]) }
  }

  family
}
