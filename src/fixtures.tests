// Families for the tests of every module.
import ./family { Family, Id }
import ./family_text

const harbour_file: [u8] = embed "../families/harbour.txt"

pub fn harbour() -> Family { family_text.parse(harbour_file.utf8_lossy()) }

pub fn id_of(family: Family, name: Str) -> Id {
  family.people.find_where(person => person.name == name) else panic("nobody is called {name}")
}

pub fn names_of(family: Family, ids: [Id]) -> Text {
  ids.map(id => "{family.name(id)}").sorted().join(" ")
}
