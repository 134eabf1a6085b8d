import random
import ./fixtures { cluttered, household_file, id_of, lookalikes, prices_file }
import ./gedcom

fn found_in(file: Str, typed: Str) -> Text {
  family = gedcom.parse(file)
  Directory.new(family).search(typed).map(id => family.people[id].gedcom_id else "").join(" ")
}

test "each word starts a word of the name, or is the year or the ID" {
  (typed, found) = each(
    ("jo", "@I1@ @I3@ @I4@"),
    (" PRICE  j ", "@I1@ @I3@ @I4@"),
    ("Price 1805", "@I3@"),
    ("John Price c.1805", "@I3@"),
    ("@i3@", "@I3@"),
    ("ohn", ""),
    ("180", ""),
    ("@I3", ""),
    ("john rees", ""),
  )
  expect found_in(prices_file(), typed) == found
}

test "a nickname is found without its quotes, and an accented name in any case" {
  file = household_file([("John \"Jack\" /Price/", ""), ("Zoë", "")])
  expect found_in(file, "jack") == "@I1@" and found_in(file, "ZOE\u{308}") == "@I2@"
}

test "a word also starts after a hyphen" {
  file = household_file([
    ("Ann /Smith-Jones/", ""),
    ("Bo /Smith Jones/", ""),
    ("Mary-(May) /Lee-Rees-Price/", ""),
    ("Di /Fox\u{2010}Hill\u{2011}Wood/", ""),
  ])
  (typed, found) = each(
    (each("jones", "smith", "JONES smith"), "@I1@ @I2@"),
    (each("smith-", "smith-j", "ann smith-jones"), "@I1@"),
    (each("may", "(may", "mary-(m", "rees-p", "price"), "@I3@"),
    ("hill wood", "@I4@"),
    (each("ones", "-jones", "smithj", "jones-smith", "lee-price"), ""),
  )
  expect found_in(file, typed) == found
}

test "a piece of a name finds it just where a word starts" (choices: List<u8>) {
  pieces: [Str] = ["a", "b", "-", "(", " "]
  name = choices.first_items(10).map(choice => pieces[choice % pieces.size]).join("")
  var family = Family.new(), tails = List<Text>()
  _ = family.add(Person { name })
  for at in 0..name.size {
    if at > 0 and name[at - 1] is not ' ' | '-' { continue }
    tails.push(name[at..])
    tails.push(unicode.split_prefix_where(name[at..], char => char is '-' | '(').1)
  }

  everyone = Directory.new(family)
  for end in 1..=name.size {
    for start in 0..end {
      typed = name[start..end].replace(" ", "")
      expect everyone.search(typed).has(0) == tails.any(tail => tail.starts_with(typed))
    }
  }
}

test "someone unidentified is never found" {
  file = household_file([("Unknown /Lee/", "1780")])
  expect found_in(file, each("", "unknown", "lee", "1780", "@I1@")) == ""
}

test "people are sorted by name and then year, with missing years last" {
  file = household_file([
    ("Zoe", "1700"),
    ("Al", ""),
    ("Al", "1900"),
    ("al", "ABT 1800"),
    ("Émile", ""),
    ("Al Lee", "1600"),
  ])
  expect found_in(file, "") == "@I4@ @I3@ @I2@ @I6@ @I5@ @I1@"
}

test "a search finds those whom the plain rule does" (seed: u32, choices: List<u8>) {
  family = lookalikes(seed)
  options: [Str] = ["j", "John", "ohn", "PRICE", "feather", "1805", "1780", "18", "@I1@", "@I1"]
  typed = choices.first_items(2).map(choice => options[choice % options.size])
  expected = family.everyone().filter(id => {
    person = family.people[id]
    name = person.name.lower_ascii()
    not person.is_placeholder and typed.all(word => {
      unicode.words(name).any(part => part.trim_prefix("(").starts_with(word.lower_ascii()))
        or person.born?.digits == word
        or person.gedcom_id == word
    })
  })

  expect Set.of(Directory.new(family).search(typed.join(" "))) == expected
}

test "invisible characters and extra spaces never change who's found" (seed: u32) {
  var rng = random.new(seed)
  file = household_file([(cluttered(edit rng, "Zoë /Smith-Jones/"), "1780"), ("Zoë", "")])
  expect found_in(file, cluttered(edit rng, each("zoe\u{308} jones", "smith-j 1780"))) == "@I1@"
}

test "a listing has any year, ID and parents" {
  family = gedcom.parse(prices_file())
  expect listing(family, id_of(family, "Mary Rees")) == "Mary Rees b.1784 @I2@"
  expect listing(family, id_of(family, "John Price @I4@"))
    == "John Price @I4@, child of John Price b.1780 and Mary Rees"
}
