// Families and helpers for the tests of every module.
import random
import unicode
import ./app { App }
import ./family { Family, Id, Person, Sex }
import ./family_text
import ./gedcom

pub const harbour_file: [u8] = embed "../families/harbour.txt"

pub fn harbour() -> Family { family_text.parse(harbour_file.utf8_lossy()) }

// A whole GEDCOM file with these records. A semicolon stands for a line break.
pub fn gedcom_file(body: Str, line_break: Str = "\n") -> Text {
  "0 HEAD;{body};0 TRLR".replace(";", line_break)
}

pub fn from_gedcom(body: Str) -> Family { gedcom.parse(gedcom_file(body)) }

// Each person has a name and a birth date, and their IDs count from @I1@. The first two are
// married, and the rest are their children.
pub fn household_file(people: [(Str, Str)]) -> Text {
  var entries = "", household = "0 @F@ FAM"
  for at, (name, date) in people {
    entries.add("0 @I{at + 1}@ INDI;1 NAME {name};")
    if at < 2 { entries.add("1 SEX {["M", "F"][at]};") }
    if not date.is_empty() { entries.add("1 BIRT;2 DATE {date};") }
    household.add(";1 {["HUSB", "WIFE", "CHIL"][min(at, 2)]} @I{at + 1}@")
  }

  gedcom_file(entries + household)
}

pub fn prices_file(date_of_i4: Str = "") -> Text {
  household_file([
    ("John /Price/", "3 MAR 1780"),
    ("Mary /Rees/", "1784"),
    ("John /Price/", "ABT 1805"),
    ("John /Price/", date_of_i4),
    ("Ann /Price/", "1810"),
  ])
}

const alike_names: [Str] = [
  "John /Price/",
  "JOHN /PRICE/",
  "/John/ Price",
  "John\u{a0}Price",
  "John",
  "John* /Rees/",
  "John /Price/ b.1805",
  "(Jack) /Price/",
  "Zoë /Price/",
  "Zoe\u{308} /Price/",
  "Unknown /Price/",
  "John Montgomery /Featherstonehaugh/",
  "John Montgomery /Featherstone/",
]

// A household whose names and years are easily confused.
pub fn lookalike_people(seed: Int) -> List<(Str, Str)> {
  var rng = random.new(seed)
  dates: [Str] = ["", "1780", "1805", "ABT 1805", "BEF 1810"]
  List.filled_by(rng.between(2, 10), _ => {
    (alike_names[rng.below(alike_names.size)], dates[rng.below(dates.size)])
  })
}

pub fn lookalikes(seed: Int) -> Family { gedcom.parse(household_file(lookalike_people(seed))) }

fn any_in_category(edit rng: random.Rng, category: Str) -> Char {
  ranges = unicode.category_ranges(category) else panic("there's no category {category}")
  at = 2 * rng.below(ranges.size / 2)
  Char.of(u32(rng.between(ranges[at], ranges[at + 1]))) else panic("it's a character")
}

// The same line, with format characters anywhere, and more spaces of any kind beside its own and at
// its ends.
pub fn cluttered(edit rng: random.Rng, line: Str) -> Text {
  var text = ""
  for char in " {line} ".chars {
    for _ in 0..if char == ' ' { rng.between(1, 3) } else { 1 } {
      while rng.chance(0.2) { text.push_char(any_in_category(edit rng, "Cf")) }
      text.push_char(
        if char == ' ' and rng.chance(0.5) { any_in_category(edit rng, "Zs") } else { char }
      )
    }
  }

  text
}

// Texts that look the same on a screen have the same appearance.
pub fn appearance(text: Str) -> Text { unicode.nfkc(text).trim() }

pub fn id_of(family: Family, name: Str) -> Id {
  family.people.find_where(person => person.distinct_name() == name)
    else panic("nobody is called {name}")
}

pub fn names_of(family: Family, ids: [Id]) -> Text {
  ids.map(id => "{family.name(id)}").sorted().join(" ")
}

// Some of these come close to a word for unknown.
const given_names: [Str] = ["Ivo", "Nnamdi", "Unkel", "Ann", "Funk", "N", "Unknowne", "Zoë", "伟"]
const words_for_unknown: [Str] = ["Unknown", "Unk", "NN", "N.N."]

// A given name or a word for unknown, in any case, and with any of `marks` around it.
pub fn spelled_word(edit rng: random.Rng, is_unknown: Bool, marks: [Str]) -> Text {
  words = if is_unknown { words_for_unknown } else { given_names }
  letters = words[rng.below(words.size)].char_list().map(char => {
    if rng.chance(0.5) { "{char}".upper_ascii() } else { "{char}".lower_ascii() }
  })

  "{marks[rng.below(marks.size)]}{letters.join("")}{marks[rng.below(marks.size)]}"
}

// A small family in which anyone may have children with anyone, and much is unrecorded.
pub fn tangle(seed: Int, size: Int) -> Family {
  var rng = random.new(seed), family = Family.new()
  for id in 0..size {
    var person = Person { name: "P{id}", is_placeholder: rng.chance(0.1) }
    if rng.chance(0.9) { person.sex = rng.choice(Sex.all) }
    for _ in 0..2 {
      if id > 1 and rng.chance(0.8) {
        person.parents.push_unique(rng.between(max(id - 6, 0), id - 1))
      }
    }

    if person.parents is [a, b] and rng.chance(0.5) { family.marry(a, b) }
    _ = family.add(person)
    if id > 0 and rng.chance(0.15) { family.marry(id, rng.below(id)) }
  }

  family
}

// Six generations of `width` people, who marry among themselves and may have several partners.
pub fn hamlet(seed: Int, width: Int) -> Family {
  var rng = random.new(seed), family = Family.new()
  for id in 0..6 * width {
    var person = Person { name: "P{id}" }
    if id >= width {
      first = (id / width - 1) * width + rng.below(width - 1)
      person.parents = [first, first + 1]
    }

    _ = family.add(person)
  }

  family
}

// Two villages, whose only tie is that A0n0 and B0n0 are siblings. In each generation, people pair
// off at random, and a few children may have an unknown or outside parent. A5n3 is the fourth
// person of village A, five generations down.
pub fn villages(seed: Int, width: Int, generations: Int) -> Family {
  var rng = random.new(seed), lines: List<Text> = ["Al + Bea: A0n0, B0n0"]
  share_outside = [0.0, 0.02, 0.2][rng.below(3)]
  for side in ["A", "B"] {
    for generation in 1..generations {
      var parents = List.filled_by(width, n => "{side}{generation - 1}n{n}")
      rng.shuffle(edit parents[1..])
      for n in 0..width {
        child = "{side}{generation}n{n}"
        outsider = if rng.chance(0.5) { "?" } else { "Out{child}" }
        other = if rng.chance(share_outside) { outsider } else { parents[n - n % 2 + 1] }
        lines.push("{parents[n - n % 2]} + {other}: {child}")
      }
    }
  }

  // The order of the lines decides which of two people a search moves first.
  if rng.chance(0.5) { rng.shuffle(edit lines) }
  family_text.parse(lines.join("\n"))
}

// Twelve generations of three people, in lines that seldom meet.
pub fn thicket(seed: Int) -> Family {
  var rng = random.new(seed), family = Family.new()
  for id in 0..36 {
    var person = Person { name: "P{id}", sex: rng.choice(Sex.all) }
    if id >= 3 {
      if rng.chance(0.95) { person.parents.push(id - 3) }
      if rng.chance(if id < 12 { 0.5 } else { 0.08 }) {
        person.parents.push_unique(id - id % 3 - 3 + rng.below(3))
      }
    }

    _ = family.add(person)
    if id > 0 and rng.chance(0.05) { family.marry(id, rng.below(id)) }
  }

  family
}

// A text file's lines for a descent of only children, such as A2 to A8.
pub fn only_children(letter: Str, first: Int, last: Int) -> Text {
  List.filled_by(last - first, n => "{letter}{first + n}: {letter}{first + n + 1}\n").join("")
}

// A text file in which A1 and B1 are siblings, and each has a line of only children.
pub fn two_lines(generations: Int) -> Text {
  var text = "Al + Bea: A1, B1\n"
  for n in 1..generations { text.add("A{n}: A{n + 1}\nB{n}: B{n + 1}\n") }
  text
}

// All that a family says about parents, spouses and sexes, whatever order its people are in.
pub fn facts_of(family: Family) -> List<Text> {
  List
    .filled_by(family.size(), id => {
      (parents, spouses) =
        (names_of(family, family.parents_of(id)), names_of(family, family.spouses_of(id)))
      "{family.name(id)}, {family.sex(id)?.name else "?"}, born to {parents}, married to {spouses}"
    })
    .sorted()
}

// Takes the hint and the answer, and goes on from the question that's on the screen.
pub fn give_up(edit app: App) {
  for _ in 0..2 { app.ask_for_help() }
  app.enter()
}
