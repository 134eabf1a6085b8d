// The identified people of a family, in order, to be searched by name, year or ID.
import unicode
import ./family { Family, Id, Person }
import ./namesakes

// The texts are in lower case, and each of their words has a space on both sides. That makes a
// search a few scans of short texts, which is fast enough to repeat at every key.
data Card { id: Id, name_words: Text, exact_words: Text }

fn Card.new(id: Id, person: Person) -> Card {
  var name_words = " ", exact_words = " "
  for word in namesakes.key(person.name).words() {
    (marks, bare) = unicode.split_prefix_where(word, unicode.is_punctuation_or_symbol)
    name_words.add(if marks.is_empty() { "{word} " } else { "{word} {bare} " })
  }

  if person.born is some(year) { exact_words.add("{year.digits} {year} ") }
  if person.gedcom_id is some(label) { exact_words.add("{namesakes.key(label)} ") }
  Card { id, name_words, exact_words }
}

pub type Directory { cards: List<Card> }

// Sorts by name and then year, with missing years last. After that, @I9@ comes before @I10@.
pub fn Directory.new(family: Family) -> Directory {
  var order = List<(Text, Bool, Text, Size, Text, Id)>()
  for id, person in family.people {
    if person.is_placeholder { continue }
    (year, label) = (person.born?.digits else "", person.gedcom_id else "")

    // With its accent split off, É sorts among the Es.
    name = unicode.nfd(namesakes.key(person.name))
    order.push((name, year.is_empty(), year, label.size, label, id))
  }

  order.sort()
  Directory { cards: order.map(entry => Card.new(entry.5, family.people[entry.5])) }
}

// Everyone for whom each typed word starts a word of their name, or is their year or their ID.
pub fn Directory.search(self, typed: Str) -> List<Id> {
  wanted = Set.of(namesakes.key(typed).words().map(word => (" {word}", " {word} ")))
  @cards.filter_map(card => {
    is_found = wanted.all(((start, whole)) => {
      card.name_words.contains(start) or card.exact_words.contains(whole)
    })

    if is_found { card.id } else { none }
  })
}

// A person's line in a list, with any year, ID and identified parents.
pub fn listing(family: Family, id: Id) -> Text {
  person = family.people[id]
  var line = copy person.name
  if person.born is some(year) { line.add(" {year}") }
  if person.gedcom_id is some(label) { line.add(" {label}") }
  parents = person.parents.filter(parent => not family.people[parent].is_placeholder)
  if parents.is_empty() { return line }
  "{line}, child of {parents.map(parent => family.name(parent)).join(" and ")}"
}
