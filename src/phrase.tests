import random
import unicode
import ./kinship { Kinship, kinships }

fn read_as(typed: Str) -> Text {
  answer_text(parse(typed)) catch problem { problem.advice }
}

test "a cousin can be spelled in many ways" {
  typed = each(
    "second cousin once removed",
    "She's my 2nd Cousin, 1x removed.",
    "2C1R",
    "second-cousin one times removed",
  )
  expect parse(typed) == [[Term { role: :blood(Blood { up: 4, down: 3 }) }]]
}

test "so can a chain" {
  typed = each(
    "mother's brother's daughter",
    "my mum’s brother’s daughter",
    "mothers brothers daughter",
    "the daughter of my mother's brother",
    "daughter of a brother of my mom",
  )
  expect read_as(typed) == "mother's brother's daughter"
}

test "other terms read as their standard forms" {
  for (typed, standard) in [
    ("cousin", "first cousin"),
    ("cousin's second cousin", "first cousin's second cousin"),
    ("second half cousin", "half second cousin"),
    ("greatgrandma", "great-grandmother"),
    ("3rd great grandpa", "3x great-grandfather"),
    ("grandaunt", "great-aunt"),
    ("great-grandnephew", "great-great-nephew"),
    ("uncle or aunt", "aunt or uncle"),
    ("cousin on my dad's side", "paternal first cousin"),
    ("step mom's sister in law", "stepmother's sister-in-law"),
    ("aunt-in-law", "aunt by marriage"),
    ("halfsister and double cousin", "half-sister and double first cousin"),
  ] {
    expect read_as(typed) == standard
  }
}

test "what can't be read gets advice" {
  for (typed, advice) in [
    ("neice", "Did you mean “niece”?"),
    ("cosin", "Did you mean “cousin”?"),
    ("unkle", "Did you mean “uncle”?"),
    ("zebra", "I don't know “zebra”. Try"),
    ("ancestor", "more exact"),
    ("", "End with a relative"),
    ("mother's half", "End with a relative"),
    ("second aunt", "I expected a relative"),
    ("cousin removed", "how many times"),
    ("great cousin", "aren't great"),
    ("grandsister", "can't be great"),
    ("great mother", "great-grandmother?"),
    ("half mother", "are for siblings"),
    ("half stepsister", "don't go together"),
    ("maternal son", "descendants"),
    ("0th cousin", "Numbers go"),
    ("99999999999999999999th cousin", "Numbers go"),
  ] {
    expect read_as(typed).contains(advice)
  }
}

test "every name that the quiz gives reads back as the same relationship" {
  sex: Sex? = each(none, Sex.female, Sex.male)
  for up in 0..25 {
    for down in 0..25 {
      if up + down == 0 { continue }
      for kinship in kinships(up, down) {
        name = "{terms.term_for(kinship, sex)}"

        // A cousin's name gives neither their sex nor which of the two is further down.
        cousin = Kinship { ..kinship, up: max(up, down), down: min(up, down) }
        expected = if min(up, down) >= 2 {
          terms.term_for(cousin, none)
        } else {
          terms.term_for(kinship, sex)
        }

        expect parse(name) == [[expected]]
      }
    }
  }
}

test "whatever is read, its standard form reads the same" (choices: List<u8>, noise: Text) {
  _ = read_as(noise)
  vocabulary = words.vocabulary()
  typed = choices.first_items(4).map(choice => vocabulary[choice % vocabulary.size]).join(" ")
  answer = parse(typed) catch _ { return }
  expect parse(answer_text(answer)) == answer
}

test "two terms with a mark or a small word between them aren't taken for a chain" {
  expect read_as("half-sister & first cousin") == "half-sister and first cousin"
  typed = each("half-sister, first cousin", "aunt (mother's sister)", "my father is my uncle")
  expect read_as(typed).contains("Join two ways with “and”")
}

test "an answer that starts from the other person isn't taken for one that starts from me" {
  expect read_as(each("her niece", "her father is my uncle")).contains("Start from yourself")
}

test "a fraction isn't left out" { expect read_as("½ sister").starts_with("I don't know “½”") }

const some_terms: [Str] = [
  "mother",
  "half-sister",
  "great-uncle",
  "son",
  "first cousin",
  "second cousin once removed",
  "maternal aunt",
  "stepfather",
  "sister-in-law",
]

// The answer in its standard form, unless it can't be read.
fn understood(typed: Str) -> Text? {
  answer_text(parse(typed)) catch _ { none }
}

test "two terms make a chain only if they're joined as one" (seed: u32) {
  var rng = random.new(seed)
  [one, other] = rng.sample(some_terms, 2) else panic("two were asked for")
  for link in ["'s ", "’s ", "`s ", "s' ", " ", "-"] {
    if link == "s' " and one.ends_with("removed") { continue }
    expect understood("She's my {one}{link}{other}?") == "{one}'s {other}"
  }

  for mark in [
    ",", ";", "/", "+", "=", ".", "?", "(", "&", "—", " -", " is", " my", " a", " and her",
  ] {
    typed = "{one}{mark} {other}"
    expect understood(typed) is none or understood(typed) == "{one} and {other}"
  }
}

test "nothing but a mark or a space is ever left out of an answer" (char: Char) {
  if char.is_space() or unicode.is_punctuation_or_symbol(char) or Int(char) < 128 { return }
  expect understood("{char} sister") is none
}

test "my side of the family isn't taken for someone else's" {
  typed = each("grandfather's brother on my mother's side", "cousin on her father's side")
  expect read_as(typed).starts_with("Whose side?")
}

test "my side goes with a chain's first step, and her side with a later one" (seed: u32) {
  var rng = random.new(seed), steps = rng.sample(["aunt", "grandfather", "first cousin"], 3)
  steps.truncate(rng.between(1, 3))
  at = rng.below(steps.size)
  (whose, is_mine) = each(("my", true), ("the", true), ("her", false), ("his", false))
  var said = steps.map(step => "{step}"), meant = copy said
  said[at] += " on {whose} mother's side"
  meant[at] = "maternal {steps[at]}"
  expected: Text? = if is_mine == (at == 0) { meant.join("'s ") } else { none }
  expect understood(said.join("'s ")) == expected
  expect understood(said.reversed().join(" of the ")) == expected
  expect understood("son of my sister and {said.join("'s ")} and son of my aunt")
    == expected.map(chain => "sister's son and {chain} and aunt's son")
}

test "an in-law is too loose just if it follows a possessive, wherever that is" (seed: u32) {
  var rng = random.new(seed)
  owners: [Str] = [
    "son", "Mother", "half-sister", "great-uncle", "stepson", "2nd cousin", "son-in-law",
  ]
  owner = owners[rng.below(owners.size)]
  gaps: [Str] = [" ", "-", "  ", " - ", "\u{2011}"]
  spellings: [Str] = ["in-law", "in-laws", "in law", "in laws", "inlaw", "IN-LAWS"]
  in_law = "{gaps[rng.below(gaps.size)]}{spellings[rng.below(spellings.size)]}"
  for place in [
    "%", "She's my %?", "wife's %", "%'s son", "son of my %", "aunt and %", "% and aunt",
  ] {
    for possessive in ["'s", "’s", "'S", "s'", "s’"] {
      expect read_as(place.replace("%", "{owner}{possessive}{in_law}"))
        .contains("Name which in-law")
      expect understood(place.replace("%", "{owner}{possessive} mother{in_law}"))
        == (understood(place.replace("%", "{owner}'s mother-in-law")) else panic("it's a chain"))
    }

    for ending in ["", "s"] {
      expect understood(place.replace("%", "brother{ending}{in_law}"))
        == (understood(place.replace("%", "brother-in-law")) else panic("it's a term"))
    }
  }
}

test "a bare in-law's advice comes after a misspelling's, and before any other" {
  for (typed, advice) in [
    ("son's in-law's neice", "Did you mean “niece”?"),
    ("great cousin's in-law", "Name which in-law"),
    ("aunt, son's in-law", "Name which in-law"),
    ("son's, in law", "Name which in-law"),
    ("son's an in-law", "son-in-law"),
  ] {
    expect read_as(typed).contains(advice)
  }
}
