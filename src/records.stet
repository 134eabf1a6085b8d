// Collects what a file says, in any order, and turns it into a Family if it's a possible one.
import graph
import printf
import unicode
import ./family { Family, Person }

pub type Impossible = own_ancestor(Text) | own_partner(Text) | third_parent(Text)

pub Impossible is Shown {
  fn text(self) -> Text {
    match self {
      :own_ancestor(name) => "{name} would be their own ancestor"
      :own_partner(name) => "{name} would be their own partner"
      :third_parent(name) => "{name} would have more than two parents"
    }
  }
}

// A line that a file's format doesn't allow.
pub data BadLine { number: Int, reason: Text }

pub BadLine is Shown {
  fn text(self) -> Text { "line {@number}: {@reason}" }
}

pub fn is_word_for_unknown(word: Str) -> Bool {
  bare = unicode.trim_where(word, unicode.is_punctuation_or_symbol)
  unicode.lower(bare)[..] is "unknown" | "unk" | "nn" | "n.n"
}

// A position in `Records.people`, which a Family orders differently.
pub type Entry = Size

pub data Household {
  parents: List<Entry> = [],
  children: List<Entry> = [],
  is_married: Bool,
  line_number: Int,
}

pub type Records { pub people: List<Person> = [], households: List<Household> = [] }

pub fn Records.new() -> Records { Records {} }

pub fn Records.add_person(edit self, take person: Person) -> Entry {
  person.name = printf.replace_control_chars(person.name)
  person.first_name = person.first_name.map(name => printf.replace_control_chars(name))
  person.gedcom_id = person.gedcom_id.map(id => printf.replace_control_chars(id))
  @people.push(person)
  @people.size - 1
}

pub fn Records.add_household(edit self, take household: Household) {
  if household.parents is [a, b] and a == b {
    fail Impossible.own_partner(@people[a].distinct_name())
  }

  for child in household.children {
    edit person = @people[child]
    for parent in household.parents { person.parents.push_unique(parent) }
    if person.parents.size > 2 { fail Impossible.third_parent(person.distinct_name()) }
  }

  @households.push(household)
}

fn Records.share_a_parent(self, children: [Entry]) -> Bool {
  @people[children[0]].parents.any(parent => {
    children.all(child => @people[child].parents.has(parent))
  })
}

// `child` has a tie outside the list, so which parent joins them to `other` would be a guess.
fn Records.needs_parent(self, list: Household, child: Entry, other: Entry) -> BadLine {
  (name, other_name) = (@people[child].distinct_name(), @people[other].distinct_name())
  BadLine {
    number: list.line_number,
    reason: "{name} and {other_name} are listed with no parents, but {name} has a parent or a sibling elsewhere, so record the parent that they share",
  }
}

// Each list of siblings who share no recorded parent. It fails if one has a parent all the same.
fn Records.orphans(self) -> List<Household> {
  lists = @households.filter(list => list.children.size > 1 and not @share_a_parent(list.children))
  for list in lists {
    child = list.children.first_where(entry => @people[entry].parents.size > 0) else continue
    other = list.children.min_by(
      entry => @people[entry].parents.count(parent => @people[child].parents.has(parent))
    ) else panic("a list has children")
    fail @needs_parent(list, child, other)
  }

  lists
}

// Two lists that overlap have to have the same children.
fn Records.check_overlap(self, list: Household, other: Household) {
  (ours, theirs) = (Set.of(list.children), Set.of(other.children))
  if ours.has_all(theirs) { return }
  shared_first = list.children.sorted_by(child => not theirs.has(child))
  fail @needs_parent(list, shared_first[0], shared_first[shared_first.size - 1])
}

// Siblings whose parents are both unknown still share one, so a placeholder joins them.
fn Records.join_orphans(edit self) {
  var joined_by = Map<Entry, Household>()
  for list in @orphans() {
    if list.children.flat_map(child => @people[child].parents) is [placeholder, ..] {
      @check_overlap(joined_by[placeholder], list)
      @check_overlap(list, joined_by[placeholder])
    } else {
      parent = @add_person(Person { name: "(unknown)", is_placeholder: true })
      for child in list.children { @people[child].parents.push(parent) }
      joined_by[parent] = list
    }
  }
}

pub fn Records.into_family(take self) -> Family {
  @join_orphans()
  ancestry = graph.Graph.of_lists(@people.map(person => person.parents.map(parent => Int(parent))))
  parents_first = ancestry.reverse_toposort() catch cycle {
    fail Impossible.own_ancestor(@people[cycle.nodes[0]].distinct_name())
  }

  var family = Family.new(), ids = List.filled(@people.size, Size(0))
  for entry in parents_first {
    person = @people[entry]
    ids[entry] = family.add(Person { ..person, parents: person.parents.map(parent => ids[parent]) })
  }

  for household in @households {
    if household.is_married and household.parents is [a, b] { family.marry(ids[a], ids[b]) }
  }

  family
}
