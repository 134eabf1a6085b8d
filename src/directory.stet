// The identified people of a family, in order, to be searched by name, year or ID.
import unicode
import ./family { Family, Id, Person }
import ./namesakes

// The texts are in lower case, and each of their words has a space on both sides. That makes a
// search a few scans of short texts, which is fast enough to repeat at every key.
data Card { id: Id, name_words: Text, exact_words: Text }

// Puts a space wherever a search may start: at the beginning, after a hyphen, and after any
// punctuation at those places. Typed words get the same spaces, so smith-j still finds Smith-Jones.
fn with_starts_spaced(word: Str) -> Text {
  var spaced = "", is_at_start = true, is_before_letters = true
  for char in word.chars {
    is_mark = unicode.is_punctuation_or_symbol(char)
    if is_at_start or (is_before_letters and not is_mark) { spaced.push(' ') }
    spaced.push_char(char)
    is_at_start = is_hyphen(char)
    is_before_letters = is_at_start or (is_before_letters and is_mark)
  }

  spaced
}

fn is_hyphen(char: Char) -> Bool { char is '-' | '\u{2010}' | '\u{2011}' }

fn Card.new(id: Id, person: Person) -> Card {
  var name_words = "", exact_words = " "
  for word in namesakes.key(person.name).words() { name_words.add("{with_starts_spaced(word)} ") }
  if person.born is some(year) { exact_words.add("{year.digits} {year} ") }
  if person.gedcom_id is some(label) { exact_words.add("{namesakes.key(label)} ") }
  Card { id, name_words, exact_words }
}

pub type Directory { cards: List<Card> }

// Sorts by name and then year, with missing years last. After that, @I9@ comes before @I10@.
pub fn Directory.new(family: Family) -> Directory {
  var order = List<(Text, Bool, Text, Size, Text, Id)>()
  for id, person in family.people {
    if person.is_placeholder { continue }
    (year, label) = (person.born?.digits else "", person.gedcom_id else "")

    // With its accent split off, É sorts among the Es.
    name = unicode.nfd(namesakes.key(person.name))
    order.push((name, year.is_empty(), year, label.size, label, id))
  }

  order.sort()
  Directory { cards: order.map(entry => Card.new(entry.5, family.people[entry.5])) }
}

// Everyone for whom each typed word starts a word of their name, or is their year or their ID.
pub fn Directory.search(self, typed: Str) -> List<Id> {
  wanted = Set.of(namesakes.key(typed).words().map(word => (with_starts_spaced(word), " {word} ")))
  @cards.filter_map(card => {
    is_found = wanted.all(((start, whole)) => {
      card.name_words.contains(start) or card.exact_words.contains(whole)
    })

    if is_found { card.id } else { none }
  })
}

// A person's line in a list, with any year, ID and identified parents.
pub fn listing(family: Family, id: Id) -> Text {
  person = family.people[id]
  var line = copy person.name
  if person.born is some(year) { line.add(" {year}") }
  if person.gedcom_id is some(label) { line.add(" {label}") }
  parents = person.parents.filter(parent => not family.people[parent].is_placeholder)
  if parents.is_empty() { return line }
  "{line}, child of {parents.map(parent => family.name(parent)).join(" and ")}"
}
