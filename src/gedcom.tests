import random
import ./family { Bond }
import ./fixtures {
  cluttered, facts_of, gedcom_file, household_file, id_of, lookalike_people, names_of, spelled_word,
  tangle,
}

fn file(body: Str) -> Family { parse(gedcom_file("1 CHAR UTF-8;{body}", "\r\n")) }

const people = "0 @A@ INDI;1 NAME Ann Mary /Lee/;1 SEX F;0 @B@ INDI;1 NAME Bob;0 @C@ INDI;1 NAME Cy;0 @D@ INDI;1 NAME Di"
const couple = "0 @F@ FAM;1 WIFE @A@;1 HUSB @B@;1 CHIL @C@"

fn bond_in(body: Str) -> Bond? {
  family = file(body)
  family.bond(id_of(family, "Cy"), id_of(family, "Di"))
}

fn refusal(body: Str) -> Text {
  _ = file(body) catch problem { return "{problem}" }
  "accepted"
}

test "names, sexes, marriages and children are read, in any order" {
  family = file("{couple};1 MARR;2 HUSB;3 AGE 30y;{people}")
  ann = id_of(family, "Ann Mary Lee")
  expect family.sex(ann) == :female and family.people[ann].first_name == "Ann"
  expect names_of(family, family.spouses_of(ann)) == "Bob"
  expect names_of(family, family.children_of(ann)) == "Cy"
  expect file("{people};{couple};1 NO MARR").spouses_of(ann).is_empty()
}

test "any family that's written out reads back the same, with any line endings" (seed: u32) {
  var rng = random.new(seed), entries = List<Text>()
  family = tangle(seed, 12)
  for id, person in family.people {
    sex = (person.sex?.name else "unknown")[..1].upper_ascii()
    entries.push("0 @{id}@ INDI;1 NAME P{id};1 SEX {sex}")
    parents = person.parents.map(parent => "{parent}") + ["VOID", "VOID"]
    unmarried = if rng.chance(0.5) { "_NMR" } else { "NO MARR" }
    entries.push(
      "0 @F{id}@ FAM;1 HUSB @{parents[0]}@;1 WIFE @{parents[1]}@;1 CHIL @{id}@;1 {unmarried}"
    )
    for spouse in family.spouses_of(id) {
      if spouse < id {
        entries.push("0 @M{id}_{spouse}@ FAM;1 HUSB @{id}@;1 WIFE @{spouse}@")
      }
    }
  }

  rng.shuffle(edit entries)
  text = gedcom_file(entries.join(";"), each("\n", "\r\n", "\r"))
  expect facts_of(parse(text)) == facts_of(family)
}

// Ann has Cy by Bob, and Di by a man of this name.
fn bond_if_father_is(name: Str) -> Bond? {
  bond_in("{people};{couple};0 @G@ FAM;1 WIFE @A@;1 HUSB @E@;1 CHIL @D@;0 @E@ INDI;1 NAME {name}")
}

test "a father who's entered as unknown doesn't prove half siblings" {
  expect bond_if_father_is("Ed") == :half
  expect bond_if_father_is(each("", "//", "Unknown /?/", "N.N.")) == :uncertain
}

// The % is where the given name goes.
const name_forms: [Str] = [
  "%",
  "% /Smith/",
  "%/Smith/",
  "% /Smith",
  "% /Smith/ Jr",
  "%/Smith/Jr",
  "% /Unknown/",
  "% //",
  "/Wang/ %",
  "/van der Berg/%",
  "/Ruiz/ /Vega/ %",
  "% Father",
  "%\u{a0}Father",
  "% Unknown /Lee/",
]

test "the given name alone says whether a father is identified" (seed: u32, is_unknown: Bool) {
  var rng = random.new(seed)
  for form in name_forms {
    given = spelled_word(edit rng, is_unknown, ["", "", "?", "(", ")", "[", ">", "--", ",", "“"])
    expect bond_if_father_is(form.replace("%", given))
      == if is_unknown { :uncertain } else { :half }
  }
}

test "a father whose given name is missing or only punctuation is unidentified" {
  for surname in ["/Smith/", "/Smith", "/van der Berg/", "/Ruiz/ /Vega/"] {
    expect bond_if_father_is(surname) == :uncertain
  }

  given = each("?", "(?)", "___", "--", "…")
  for form in name_forms {
    expect bond_if_father_is(form.replace("%", given)) == :uncertain
  }
}

test "children who share one unidentified entry share that parent" {
  father = "0 @E@ INDI;1 NAME {each("Unknown", "Unknown /Smith/", "/Smith/")}"
  expect bond_in("{people};{father};0 @F@ FAM;1 WIFE @A@;1 HUSB @E@;1 CHIL @C@;1 CHIL @D@") == :full
}

test "siblings with no parents are still siblings" {
  expect bond_in("{people};0 @F@ FAM;1 HUSB @VOID@;1 CHIL @C@;1 CHIL @D@") == :uncertain
}

test "a child who's adopted into a family with no parents may have a mother elsewhere" {
  adoption = each("1 FAMC @F@;2 PEDI adopted", "1 ADOP;2 FAMC @F@;3 ADOP HUSB")
  ed = "0 @E@ INDI;1 NAME Ed;{adoption};0 @G@ FAM;1 WIFE @A@;1 CHIL @E@"
  expect bond_in("{people};{ed};0 @F@ FAM;1 CHIL @C@;1 CHIL @D@;1 CHIL @E@") == :uncertain
}

test "only birth parents are counted" {
  expect bond_in("{people};{couple};1 CHIL @D@") == :full
  expect bond_in("{people};1 FAMC @F@;2 PEDI adopted;{couple};1 CHIL @D@") is none
  expect bond_in("{people};{couple};1 CHIL @D@;2 _FREL Step;2 _MREL Natural") == :uncertain
  adopted = "2 _FREL Adopted;2 _MREL Adopted"
  expect bond_in("{people};{couple};{adopted};1 CHIL @D@;{adopted}") is none
}

test "a child's own record can say that they weren't born to a parent" {
  (record, expected) = each(
    ("1 ADOP;2 FAMC @F@;3 ADOP BOTH", none),
    ("1 FAMC @F@;2 PEDI stepchild", none),
    ("1 FAMC @F@;2 STAT disproven", none),
    ("1 FAMC @F@;2 _FREL Step;2 _MREL birth", some(Bond.uncertain)),
  )
  expect bond_in("{people};{record};{couple};1 CHIL @D@") == expected
}

// Each way to say that Di wasn't born to Bob, to Ann or to either: the lines that go in her own
// record, and those that go in the family's.
fn ways_to_record(is_bobs: Bool, is_anns: Bool) -> List<(Text, Text)> {
  var ways = List<(Text, Text)>()
  for (birth, other) in [("Natural", "Step"), ("birth", "Adopted"), ("BIRTH", "FOSTER")] {
    ties =
      "2 _FREL {if is_bobs { birth } else { other }};2 _MREL {if is_anns { birth } else { other }}"
    ways += [("1 FAMC @F@;{ties}", ""), ("1 FAMC @F@", ties)]
  }

  if is_bobs and is_anns {
    return ways + [("1 FAMC @F@;2 PEDI birth;2 STAT proven", ""), ("1 ADOP;2 FAMC @X@", "")]
  }

  if is_bobs or is_anns {
    return ways + [("1 ADOP;2 FAMC @F@;3 ADOP {if is_bobs { "WIFE" } else { "HUSB" }}", "")]
  }

  for note in ["PEDI adopted", "PEDI FOSTER", "PEDI stepchild", "PEDI sealing", "STAT DISPROVEN"] {
    ways.push(("1 FAMC @F@;2 {note}", ""))
  }

  ways + [("1 ADOP Y;2 FAMC @F@", ""), ("1 ADOP;2 DATE 1950;2 FAMC @F@;3 ADOP BOTH", "")]
}

test "a child has just their birth parents, however the file tells them from the others" {
  (is_bobs, is_anns) = (each(false, true), each(false, true))
  (in_hers, in_theirs) = each(ways_to_record(is_bobs, is_anns))
  (father, mother) = (if is_bobs { "B" } else { "E" }, if is_anns { "A" } else { "G" })
  others = "0 @E@ INDI;1 NAME Ed;0 @G@ INDI;1 NAME Gwen"
  born = "0 @H@ FAM;1 HUSB @{father}@;1 WIFE @{mother}@;1 CHIL @D@"
  family = file("{people};{in_hers};{others};{couple};1 CHIL @D@;{in_theirs};{born}")
  expected = [if is_bobs { "Bob" } else { "Ed" }, if is_anns { "Ann Mary Lee" } else { "Gwen" }]
  expect names_of(family, family.parents_of(id_of(family, "Di"))) == expected.sorted().join(" ")

  // With no other family, the parents that she was born to here are kept.
  alone = file("{people};{in_hers};{couple};1 CHIL @D@;{in_theirs}")
  expect names_of(alone, alone.parents_of(id_of(alone, "Di")))
    == expected.filter(name => name is not "Ed" | "Gwen").sorted().join(" ")
}

test "a man's stepchildren are siblings if they were born to a wife who's left out" {
  ties = "2 _FREL Step;2 _MREL Natural"
  expect bond_in("{people};0 @F@ FAM;1 HUSB @B@;1 CHIL @C@;{ties};1 CHIL @D@;{ties}") == :uncertain
}

test "children who were born to one partner are siblings or refused, whoever is left out" {
  partners = each("", "1 HUSB @B@", "1 WIFE @A@", "1 HUSB @B@;1 WIFE @A@")
  ties: [(Str, Str)] = [
    ("birth", "Natural"),
    ("birth", "Step"),
    ("Step", "Natural"),
    ("Step", "Step"),
  ]
  (cys, dis) = (each(ties), each(ties))
  (in_hers, in_theirs) = each(("1 FAMC @F@;%", ""), ("", "%"))
  cy = "1 CHIL @C@;2 _FREL {cys.0};2 _MREL {cys.1}"
  body = "{people};{in_hers};0 @F@ FAM;{partners};{cy};1 CHIL @D@;{in_theirs}".replace(
    "%",
    "2 _FREL {dis.0};2 _MREL {dis.1}",
  )

  // How many of the two were born to each partner, and whether that partner is recorded.
  births = [
    ([cys.0, dis.0].count(tie => tie != "Step"), partners.contains("HUSB")),
    ([cys.1, dis.1].count(tie => tie != "Step"), partners.contains("WIFE")),
  ]
  if births.has((2, false)) and births.has((1, true)) {
    expect refusal(body).contains("record the parent that they share")
  } else {
    expect (bond_in(body) is not none) == births.any(birth => birth.0 == 2)
  }
}

test "a damaged file is refused with its line" {
  expect refusal("oops") == "line 3: expected a level number"
  expect refusal(couple) == "line 5: there's no person @B@"
  expect refusal("0 @A@ INDI;0 @A@ INDI") == "line 4: @A@ is defined twice"
  expect refusal("{people};{couple};1 CHIL @B@") == "Bob would be their own ancestor"
  expect refusal("{people};{couple};1 HUSB @D@") == "line 12: a family has room for one couple"
  expect refusal("{people};{couple};0 @G@ FAM;1 WIFE @D@;1 CHIL @C@")
    == "line 16: Cy would have more than two parents"
}

test "a file that's cut anywhere is refused, and a whole one loads however it ends" {
  body = each("{people};{couple}", "{couple};1 NOTE 0 TRLR;1 TRLR;{people}")
  whole = gedcom_file(body, each("\n", "\r\n", "\r"))
  for size in 0..whole.size {
    outcome = ("{parse(whole[..size]).size()} people") catch problem { "{problem}" }
    expect outcome.contains("TRLR") and outcome.contains("may be cut short")
  }

  for ending in ["", "\n", "\r", "\r\n", " \n\n \r\n"] {
    expect parse(whole + ending) == file(body)
  }
}

test "any lines are read or refused" (choices: List<u8>) {
  all = "{people};{couple};1 CHIL @A@;1 HUSB @C@;2 PEDI foster;1 FAMC @F@;0;0 INDI;7 @"
  pieces = all.split(';').list()
  _ = refusal(choices.map(choice => pieces[choice % pieces.size]).join(";"))
}

test "a year is the first four-digit number of the birth date" {
  (lines, year) = each(
    ("1 BIRT;2 DATE 3 MAR 1780", "b.1780"),
    ("1 BIRT;2 DATE {each("ABT", "CAL", "EST", "BEF", "AFT", "Abt.")} 1805", "c.1805"),
    ("1 BIRT;2 DATE BET 12 MAY 1805 AND 1810", "c.1805"),
    ("1 BIRT;2 DATE @#DJULIAN@ 11 FEB 1731/32", "b.1731"),
    ("1 BIRT;2 DATE INT 12345 1812 (ABT 1811)", "b.1812"),
    ("1 BIRT;2 PLAC Hay;1 BIRT;2 DATE 1812;1 BIRT;2 DATE 1813", "b.1812"),
    ("1 BIRT;2 DATE 3 MAR 987", "none"),
    ("1 BIRT;2 SOUR @S@;3 DATE 1999;1 DEAT;2 DATE 1850", "none"),
  )
  expect (file("0 @A@ INDI;1 NAME Al;{lines}").people[0].born.map(born => "{born}") else "none")
    == year
}

test "invisible characters and extra spaces never change who's a namesake, or unidentified" (
  seed: u32,
) {
  var rng = random.new(seed)
  plain = lookalike_people(seed) + [(each("", "/Smith/", "? /Smith/", "N.N.", "/Wang/ Wei"), "")]
  names = plain.map(person => cluttered(edit rng, person.0))
  written = List.filled_by(plain.size, at => (names[at][..], plain[at].1))
  expect parse(household_file(written)) == parse(household_file(plain))
}

fn in_any_case(edit rng: random.Rng, text: Str) -> Text {
  text.chars.map(char => if rng.chance(0.5) { "{char}".upper_ascii() } else { "{char}" }).join("")
}

// The % is where a status goes. Only those in the first list are about this couple's marriage.
const status_places: [Str] = [
  "1 _STAT %",
  "1 _MSTAT %",
  "1 MARR;2 TYPE %",
  "1 MARR Y;2 DATE 1950;2 TYPE Civil;2 TYPE %",
]

const other_places: [Str] = [
  "1 NOTE %",
  "1 MARR %",
  "1 DIV;2 TYPE %",
  "1 ENGA;2 TYPE %",
  "1 CHIL @D@;2 _STAT %",
  "1 MARR;2 SOUR;3 TYPE %",
]

const denials: [Str] = ["never married", "not married", "unmarried"]
const other_statuses: [Str] = ["", "married", "divorced", "n", "not married yet", "was unmarried"]

test "a couple is married unless any one line of their record says that they never were" (
  seed: u32,
  is_denied: Bool,
) {
  var rng = random.new(seed), lines: List<Text> = ["1 MARR Y", "1 DIV N", "1 ENGA Y", "1 NO DIV"]
  for place in status_places {
    for status in other_statuses {
      lines.push(place.replace("%", in_any_case(edit rng, status)))
    }
  }

  var ways: List<Text> = ["1 _NMR", "1 NO MARR", "1 MARR N", "1 MARR n"]
  for denial in denials {
    for place in other_places { lines.push(place.replace("%", denial)) }
    for place in status_places { ways.push(place.replace("%", in_any_case(edit rng, denial))) }
  }

  rng.shuffle(edit lines)
  lines.truncate(rng.below(6))
  if is_denied {
    lines.insert(rng.between(0, lines.size), ways[rng.below(ways.size)])
  }

  family = file("{people};{couple};{lines.join(";")}")
  expect names_of(family, family.spouses_of(id_of(family, "Bob")))
    == if is_denied { "" } else { "Ann Mary Lee" }
}
