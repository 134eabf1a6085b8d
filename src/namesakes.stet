// Says when two names are the same, and tells apart the identified people who share one.
import unicode
import ./family { Person }

// Drops the invisible characters, and leaves one plain space between words.
pub fn tidied(text: Str) -> Text {
  visible = unicode.split_where(text, char => unicode.category(char) is :format).join("")
  unicode.words(visible).join(" ")
}

// Names are the same if their keys are.
pub fn key(name: Str) -> Text { unicode.name_key(tidied(name)) }

pub fn tell_apart(edit people: List<Person>) {
  var by_name = Map<Text, List<Size>>()
  for at, person in people {
    if not person.is_placeholder { by_name.get_or_insert(key(person.name), []).push(at) }
  }

  for name, group in by_name {
    if group.size == 1 { continue }
    var births = Map<Text, Int>()
    for at in group { births.increment(people[at].born?.digits else continue) }
    for at in group {
      edit person = people[at]
      person.distinction = match person.born {
        // Some files have a year written into a name.
        some(year) if births[year.digits] == 1 and not by_name.has("{name} {year}") => "{year}"
        else => person.gedcom_id
      }
    }
  }
}
