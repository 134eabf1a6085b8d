import random
import ./fixtures {
  cluttered, facts_of, harbour, harbour_file, id_of, names_of, spelled_word, tangle,
}

fn refusal(text: Str) -> Text {
  _ = parse(text) catch problem { return "{problem}" }
  "accepted"
}

test "couples, children and sexes are read" {
  family = harbour()
  ann = id_of(family, "Ann")
  expect family.size() == 23 and family.sex(ann) == :female
  expect names_of(family, family.parents_of(ann)) == "Edie Walt"
  expect names_of(family, family.children_of(ann)) == "Dora Eli Fay"
  expect names_of(family, family.spouses_of(ann)) == "Hal Ivo"
  expect family.spouses_of(id_of(family, "Dora")).is_empty()
  expect names_of(family, family.parents_of(id_of(family, "Lena"))) == "Dora"
}

test "lines come in any order, and a name's case doesn't matter" {
  family = parse("Zoë: Cy\r\nAl + Bea: ZOË (F)")
  expect family.size() == 4 and family.sex(id_of(family, "Zoë")) == :female
  expect names_of(family, family.parents_of(id_of(family, "Zoë"))) == "Al Bea"
}

test "any family that's written out reads back the same" (seed: u32) {
  var rng = random.new(seed), lines = List<Text>()
  family = tangle(seed, 12)
  for id, person in family.people {
    lines.push(if person.sex is some(sex) { "P{id} ({sex.name[..1]})" } else { "P{id}" })
    couple = person.parents.map(parent => "P{parent}") + ["?", "?"]
    lines.push("{couple[0]} & {couple[1]}: P{id}")
    for spouse in family.spouses_of(id) {
      if spouse < id { lines.push("P{id} + P{spouse}") }
    }
  }

  rng.shuffle(edit lines)
  expect facts_of(parse(lines.join("\n"))) == facts_of(family)
}

test "two question marks aren't taken for two people, or for one" {
  family = parse(each("Ann + ?: Cy\nAnn + ?: Di", "Ann + ?: Cy, Di", "? + ?: Cy, Di"))
  expect family.bond(id_of(family, "Cy"), id_of(family, "Di")) == :uncertain
}

test "a list with no parents may be repeated, or be given a parent elsewhere" {
  family = parse("? + ?: Cy, Di\n" + each("? + ?: Cy, Di", "? + ?: Di, Cy", "Ann: Cy, Di"))
  expect family.size() == 3 and family.bond(id_of(family, "Cy"), id_of(family, "Di")) == :uncertain
}

test "a parent is refused just if the name begins with a word for unknown" (
  seed: u32,
  is_unknown: Bool,
) {
  var rng = random.new(seed), marks: List<Str> = ["", "", "[", ">", "--", ".", "“"]

  // No name may have these, but an unknown parent should still get the advice.
  if is_unknown { marks.extend(["(", ")", "?", ","]) }
  for line in ["Bea + %: Di", "% & Bea: Di, Ed", "%: Di", "? + %: Di"] {
    for rest in ["", " (m)", "(f)", " Father (m)", "\u{a0}Smith", " Unknown"] {
      name = spelled_word(edit rng, is_unknown, marks) + rest
      outcome = refusal("Al + Bea: Cy\n{line.replace("%", name)}")
      if is_unknown {
        expect outcome.starts_with("line 2: write ? for an unknown parent")
      } else {
        expect outcome == "accepted"
      }
    }
  }
}

test "someone who's nobody's parent may be called Unknown" {
  expect refusal(each("Al: Unknown", "Al + Unknown", "Al + Unknown: ")) == "accepted"
  expect refusal("Al: Unknown\nUnknown: Cy")
    == "line 2: write ? for an unknown parent, in place of Unknown"
}

test "an impossible family is refused" {
  expect refusal("Al: Al") == "Al would be their own ancestor"
  expect refusal("Al: Bo\nBo: Cy\nCy: Al").ends_with("would be their own ancestor")
  expect refusal("Al + al") == "line 1: Al would be their own partner"
  expect refusal("Al + Bea: Cy\n\nDi: Cy") == "line 3: Cy would have more than two parents"
}

test "a mistake is reported with its line" {
  expect refusal("Al + Bea + Cy") == "line 1: a line has room for one couple"
  expect refusal("Al: Bo,, Cy") == "line 1: a name is missing"
  expect refusal("Al (m)\nAl (f)") == "line 2: Al is marked both (f) and (m)"
  expect refusal("Al (x)") == "line 1: expected a name such as Ann or Ann (f), but found Al (x)"
}

test "a line's first # starts a comment, unless it's between other text and a digit" {
  before = each("", "  ", "\t", "Di", "Di: Ed (m)", "Al + Bea: John, Cy ")
  for code in 32..127 {
    for rest in ["", "1950", "wins", "ee #2", " family, Flo"] {
      text = "Al: Bo\n{before}#{Char(u8(code))}{rest}"
      if before.trim() != "" and "0123456789".has(u8(code)) {
        expect refusal(text).starts_with("line 2: # starts a comment")
      } else {
        expect parse(text) == parse("Al: Bo\n{before}")
      }
    }
  }
}

const pieces: [Str] = ["A", "B", "C", "D (f)", " + ", " & ", ": ", ", ", "\n", "?", "#", "é"]

test "any text is read or refused" (choices: List<u8>) {
  _ = refusal(choices.map(choice => pieces[choice % pieces.size]).join(""))
}

test "names that differ only in the kind or number of spaces are one person" {
  expect parse("Al: John Jr\nJohn\u{a0}Jr: Cy").size() == 3
  expect parse("Al: John Jr\nJohn  Jr: Cy").size() == 3
}

test "invisible characters and extra spaces never change a family, or a refusal" (seed: u32) {
  var rng = random.new(seed)
  plain = each(
    harbour_file.utf8_lossy(),
    "Al + Jo Ann Lee: Zoë\nAl + Jo Ann Lee: Di\nZoe\u{308} + ?: Cy\nDi + Ed: ",
    "Al + Unknown Mother: Cy",
    "Al: Bo, , Cy",
    "Al: John #1",
  )
  text = plain.lines().map(line => cluttered(edit rng, line)).join("\n")
  expect refusal(text) == refusal(plain)
  if refusal(plain) == "accepted" { expect parse(text) == parse(plain) }
}
