// A slow, plain account of kinship, which tries every line of ancestors. It reads only what was
// recorded, so that it shares no mistake with the code that it checks.
import ./family { Bond, Family, Id, Person, Sex }

pub data Relationship { up: Int, down: Int, bond: Bond, siblings: (Id, Id)? }

fn lines_from(people: [Person], id: Id) -> List<List<Id>> {
  var lines: List<List<Id>> = [[id]]
  for parent in people[id].parents {
    for line in lines_from(people, parent) { lines.push([id] + line) }
  }

  lines
}

fn bond_under(people: [Person], ancestor: Id, a: Id, b: Id) -> Bond {
  ours = people[a].parents.first_where(parent => parent != ancestor) else return :uncertain
  theirs = people[b].parents.first_where(parent => parent != ancestor) else return :uncertain
  if ours == theirs { return :full }
  if people[ours].is_placeholder or people[theirs].is_placeholder { :uncertain } else { :half }
}

pub fn relationships(people: [Person], from: Id, to: Id) -> List<Relationship> {
  var found = List<Relationship>()
  their_lines = lines_from(people, to)
  for ours in lines_from(people, from) {
    for theirs in their_lines {
      (up, down) = (ours.size - 1, theirs.size - 1)
      if ours[up] != theirs[down] or ours.count(id => theirs.has(id)) > 1 { continue }
      if up == 0 or down == 0 {
        found.push_unique(Relationship { up, down, bond: :same_person, siblings: none })
      } else {
        (a, b) = (ours[up - 1], theirs[down - 1])
        bond = bond_under(people, ours[up], a, b)
        found.push_unique(Relationship { up, down, bond, siblings: (a, b) })
      }
    }
  }

  found
}

// How many of `ways` surely fit a term, and how many might.
pub fn count_matches(ways: [Relationship], up: Int, down: Int, bond: Bond?) -> (Int, Int) {
  var sure = 0, possible = 0
  for counts in [(up, down), if up > 1 and down > 1 { (down, up) } else { (up, down) }] {
    alike = ways.filter(way => (way.up, way.down) == counts)
    sure = max(sure, alike.count(way => bond is none or bond == way.bond))
    possible =
      max(possible, alike.count(way => bond is none or bond == way.bond or way.bond is :uncertain))
  }

  (sure, possible)
}

pub type Step = parent | child | sibling | spouse

fn is_step(family: Family, from: Id, to: Id, step: Step) -> Bool {
  (ours, theirs) = (family.people[from].parents, family.people[to].parents)
  match step {
    :parent => ours.has(to)
    :child => theirs.has(from)
    :sibling => from != to and ours.any(parent => theirs.has(parent))
    :spouse => family.spouses_of(from).has(to)
  }
}

pub fn after_step(family: Family, starts: [Id], step: Step, sex: Sex?) -> List<Id> {
  List.filled_by(family.people.size, id => Id(id)).filter(to => {
    (sex is none or family.people[to].sex == sex)
      and starts.any(from => is_step(family, from, to, step))
  })
}

// Aunts, uncles, nieces and nephews are the only plain terms that a marriage confers.
pub fn is_by_marriage(family: Family, from: Id, to: Id, up: Int, down: Int) -> Bool {
  if up < down { return is_by_marriage(family, to, from, down, up) }
  up >= 2 and down == 1 and family.spouses_of(to).any(spouse => {
    relationships(family.people, from, spouse).any(way => (way.up, way.down) == (up, down))
  })
}
