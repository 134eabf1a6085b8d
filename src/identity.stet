// Finds the one person that --me names.
import ./directory { Directory }
import ./family { Family, Id }
import ./namesakes

const max_listed = 10

pub type Refusal =
  | no_file
  | no_match
  | several(count: Size, listings: List<Text>)
  | nothing_to_ask(name: Text)

pub Refusal is Shown {
  fn text(self) -> Text {
    match self {
      :no_file => "--me needs a FILE to find you in"
      :no_match => "--me matches nobody in the family"
      :nothing_to_ask(name) =>
        "there's nothing to ask {name}, who has no close, identified blood relatives"
      :several(count, listings) => {
        var text =
          "--me matches {count.with_commas()} people, so add more of the name, a year or an ID:"
        for listing in listings { text.add("\n  {listing}") }
        if count > listings.size {
          text.add("\n  and {(count - listings.size).with_commas()} more")
        }

        text
      }
    }
  }
}

pub fn find(family: Family, words: Str) -> Id {
  found = Directory.new(family).search(words)
  if found.first_where(id => is_exact(family, id, words)) is some(id) { return id }
  match found {
    [] => fail Refusal.no_match
    [only] => only
    else => {
      listings = found.first_items(max_listed).map(id => directory.listing(family, id))
      fail Refusal.several(found.size, listings)
    }
  }
}

// A text file has no years or IDs, so nothing else could tell John from John Jr.
fn is_exact(family: Family, id: Id, words: Str) -> Bool {
  person = family.people[id]
  person.gedcom_id is none and namesakes.key(person.name) == namesakes.key(words)
}
