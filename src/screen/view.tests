import ../family { Family }
import ../family_text
import ../fixtures { from_gedcom, harbour, id_of, prices_file, two_lines }
import ../gedcom
import ../legends
import ./player { Player, answer_for, path_answer, player_as }

test "the trace moves on by itself, and then stops" {
  var player = Player.new(App.new(none, 1))
  _ = player.answer_rightly()
  for _ in 0..5 {
    player.session.advance(hop_time)
    _ = player.press("")
  }

  expect player.screen.app.lit?.is_moving() == false and player.session.next_timeout() is none
}

test "Tab gives a hint, and then the answer" {
  var player = Player.new(App.new(none, 1))
  expect player.press("\t").contains("Hint:")
  expect player.press("\t").lower_ascii().contains("grand")
    and player.screen.app.turn().mark == :missed
}

test "Esc clears what's typed before it quits" {
  var player = Player.new(App.new(none, 1))
  expect player.press("quokka").contains("quokka")
  expect not player.press("\x1b").contains("quokka") and not player.session.has_quit()
  _ = player.press("\x1b")
  expect player.session.has_quit()
}

test "a perfect round earns every star, and another can follow" {
  var player = Player.new(App.new(none, each(0..12)))
  total = player.screen.app.quiz.turns.size
  for _ in 0..total {
    expect player.answer_rightly().contains("✓ ")
    _ = player.press("\r")
  }

  expect player.press("").contains("You got {total} of {total}, and {total} at the first try")
  expect player.press("\r").contains("Close family · 1 of")
}

test "any keys can be pressed, on a screen of any size" (
  seed: u32,
  columns: u8,
  rows: u8,
  choices: List<u8>,
) {
  keys: [Str] = [
    "\t", "\r", "\t\t\r", "mother's ", "cousin", "half ", "y", "n", "c", "?", "\x1b[C", "\x1b[B",
    "\x7f", "/", "/\r",
  ]
  var player = Player.new(App.new(none, seed), (Int(columns), Int(rows) % 50))
  for choice in choices.first_items(20) { _ = player.press(keys[choice % keys.size]) }
}

test "one key settles a legend, and just one of the three is right" {
  seed = each(0..4)
  earned = Finding.all.map(finding => {
    var player = Player.new(App.new(none, seed))
    player.skip_to(:legends)
    expect player.press("{finding.key}").contains("generation")
    player.screen.app.turn().mark
  })

  expect earned.count(mark => mark == :unaided) == 1 and earned.count(mark => mark == :missed) == 2
}

test "? opens the guide, unless it ends an answer" {
  var player = Player.new(App.new(none, 1))
  page = player.press("?")
  expect page.contains("third cousin") and not page.contains("…")
  expect player.press("\x1b").contains("You are") and not player.session.has_quit()
  expect player.press("aunt?").contains("aunt?")
}

// The question is between Ann's daughters: Dora, by Hal Smith, and Fay, by a man of this name.
fn sisters_in_gedcom(father: Str) -> Player {
  family = from_gedcom("""
    0 @A@ INDI;1 NAME Ann;1 SEX F
    0 @H@ INDI;1 NAME Hal /Smith/;1 SEX M
    0 @U@ INDI;1 NAME {father};1 SEX M
    0 @D@ INDI;1 NAME Dora;1 SEX F
    0 @F@ INDI;1 NAME Fay;1 SEX F
    0 @1@ FAM;1 WIFE @A@;1 HUSB @H@;1 CHIL @D@
    0 @2@ FAM;1 WIFE @A@;1 HUSB @U@;1 CHIL @F@
    """)
  var player = Player.new(App.new(family, 1))
  player.skip_to(:halves)
  player
}

test "an unidentified father proves neither half nor full sisters, and costs no star" {
  var player = sisters_in_gedcom(
    each(
      "Unknown /Smith/",
      "? /Smith/",
      "/Smith/",
      "[unk] /Smith/",
      "Unknown Father",
      "\u{200b}Unknown /Smith/",
    )
  )
  expect player.press("half-sister\r").contains("The tree can't prove that")
  expect player.press("full sister\r").contains("The tree can't prove that")
  expect player.press("sister\r").contains("✓ Yes!") and player.screen.app.turn().mark == :unaided
}

test "the tree tells an unidentified father from a known one, and from a missing one" {
  (father, label) = each(("/Smith/", "(Smith?)"), ("? /Smith/", "(Smith?)"), ("/?/ Wei", "Wei"))
  var player = sisters_in_gedcom(father)
  screen = player.press("")
  expect screen.contains("Ann═╤═{label}") or screen.contains("{label}═╤═Ann")
}

test "a father with a given name proves half-sisters" {
  var player = sisters_in_gedcom(each("Ivo /Unknown/", "/Wang/ Wei", "Nnamdi /Obi/"))
  expect player.press("half-sister\r").contains("✓ Yes!")
}

test "in a text file, a named father proves half-sisters and a question mark doesn't" {
  (father, reply) = each(("?", "The tree can't prove that"), ("Nnamdi (m)", "✓ Yes!"))
  family = family_text.parse("Ann (f) + Hal (m): Dora (f)\nAnn + {father}: Fay (f)")
  var player = Player.new(App.new(family, 1))
  player.skip_to(:halves)
  expect player.press("half-sister\r").contains(reply)
}

test "an unidentified father isn't proved to be a stepfather, since he could be the other man" {
  var player = sisters_in_gedcom(each("Unknown", "Unknown /Smith/"))
  expect player.press("").contains("You are Dora. Who is Fay to you?")
  screen = player.press("stepfather's daughter\r")
  expect screen.contains("The tree can't prove that") and screen.contains("is unidentified")
  expect player.press("sister\r").contains("✓ Yes!") and player.screen.app.turn().mark == :unaided
}

test "namesakes are told apart in sentences, on the tree and in the list" {
  var player = player_as("Ann Price", gedcom.parse(prices_file()))
  round = player.press("")
  for mark in ["b.1780", "c.1805", "@I4@"] { expect round.contains("John Price {mark}") }
  expect player.press("\t\tfather\r").contains("Your father would be John Price b.1780.")
  expect player.press("/jo").lines()[3..7].map(line => "{line.cut(',').0.trim()}")
    == ["John Price b.1780 @I1@", "John Price c.1805 @I3@", "John Price @I4@", ""]
  expect player.press("\x1b[B\x1b[B\x1b[A\r")
    .contains("You are Ann Price. Who is John Price c.1805")
}

test "a path's hint names its people, and its answer adds the terms" {
  var player = player_as("Fay")
  hint = player.press("/omar\r\t")
  expect hint.contains("Hint: The path goes from you to Nell") and not hint.contains("cousin")
  answer = player.press("\t")
  expect answer.contains("first cousin once removed's husband") and answer.contains("husband: Omar")
}

test "a distant cousin can be asked about, unless we're too far apart to draw" {
  family = family_text.parse(two_lines(21))
  var near = player_as("A8", family), far = player_as("A20", family)
  expect near.press("/b8\r\t").contains("8 generations up to Al and Bea, and 8 down to B8.")
  expect near.press("seventh cousin\r").contains("✓ Yes!")
  expect far.press("/b21\r").contains("You and B21 are connected, but too far apart to draw.")
  expect far.press("\x7f0\r19th cousin\r").contains("✓ Yes!")
}

test "a 25th cousin is too far apart to draw, unless she's my wife" {
  var apart = player_as("A26", family_text.parse(two_lines(26)))
  expect apart.press("/b26\r").contains("You and B26 are connected, but too far apart to draw.")
  var married = player_as("A26", family_text.parse(two_lines(26) + "A26 + B26 (f)"))
  (keys, is_accepted) = each(("\t\t", false), ("wife\r", true), ("25th cousin\r", true))
  screen = married.press("/b26\r{keys}")
  expect screen.contains("By the shortest path: your wife.")
  expect screen.contains("✓ Yes!") == is_accepted
  expect married.press("/b14\r\t\t").contains("13th cousin 12 times removed:")
}

test "the everyday word follows the chain, whether I answer or give up, and isn't in the hint" {
  var player = player_as("Fay")
  hint = player.press("/hal\r\t")
  expect hint.contains("Hint:") and not hint.contains("step")
  expect not player.press(each("", "mother's husband")).contains("step")
  screen = player.press(if player.screen.app.typed.is_empty() { "\t" } else { "\r" })
  expect path_answer(screen) == "mother's husband, or stepfather."
  expect screen.contains("mother: Ann  ›  husband: Hal")
}

test "other chains get no everyday word" {
  (them, answer) = each(
    ("Sue", "uncle's wife."),
    ("Otto", "uncle's wife's father."),
    ("Jim", "half-nephew's father."),
  )
  expect answer_for(harbour(), "Fay", them) == answer
}

test "an in-law gets the word, unless the chain is longer" {
  text = """
    Al (m) + Bea (f): Cy (m), Di (f)
    Ed (m) + Flo (f): Gwen (f), Hugh (m)
    Cy + Gwen: Ida (f)
    Di + Jo (m)
    Ida + Ken (m)
    """
  (me, them, answer) = each(
    ("Cy", "Flo", "wife's mother, or mother-in-law."),
    ("Cy", "Hugh", "wife's brother, or brother-in-law."),
    ("Cy", "Jo", "sister's husband, or brother-in-law."),
    ("Cy", "Ken", "daughter's husband, or son-in-law."),
    ("Cy", "Gwen", "wife."),
    ("Di", "Flo", "brother's wife's mother."),
  )
  expect answer_for(family_text.parse(text), me, them) == answer
}

test "a step-relative gets the word, and a stepfather's other wife doesn't" {
  text = "Al (m) + Bea (f): Cy (m)\nEd (m) + Flo (f): Gwen (f)\nBea + Ed"
  (me, them, answer) = each(
    ("Cy", "Gwen", "mother's husband's daughter, or stepsister."),
    ("Cy", "Flo", "mother's husband's wife."),
    ("Ed", "Cy", "wife's son, or stepson."),
  )
  expect answer_for(family_text.parse(text), me, them) == answer
}

test "the word has the sex of the person I asked about, if that's recorded" {
  (mark, me, them, answer) = each(
    ("", "Cy", "Di", "spouse's parent, or parent-in-law."),
    (each("", "(f)"), "Di", "Cy", "child's spouse, or child-in-law."),
    ("(f)", "Cy", "Di", "spouse's mother, or mother-in-law."),
  )
  text = "Al + Bea: Cy\nDi {mark} + Ed: Flo\nCy + Flo"
  expect answer_for(family_text.parse(text), me, them) == answer
}

test "a half-sister's husband is a brother-in-law" {
  family = family_text.parse("Al (m) + Bea (f): Cy (m)\nAl + Flo (f): Di (f)\nDi + Jo (m)")
  expect answer_for(family, "Cy", "Jo") == "half-sister's husband, or brother-in-law."
}

test "a step word that the tree can't prove isn't taught, and is still no miss" {
  family = family_text.parse("Ann (f) + ?: Cy (m)\nAnn + Hal (m)\nHal + Flo (f): Di (f)")
  (me, them, word, answer) = each(
    ("Cy", "Hal", "stepfather", "mother's husband."),
    ("Hal", "Cy", "stepson", "wife's son."),
    ("Cy", "Di", "stepsister", "mother's husband's daughter."),
    ("Di", "Cy", "stepbrother", "father's wife's son."),
  )
  var player = player_as(me, family)
  expect player.press("/{them}\r{word}\r").contains("The tree can't prove that")
  expect not player.screen.app.turn().has_missed and path_answer(player.press("\t\t")) == answer
}

test "Esc clears, then returns to a round that has kept its named way" {
  var player = Player.new(App.new(harbour(), 1))
  player.skip_to(:two_ways)
  round = player.press("father's brother's daughter\r")
  _ = player.press("/pia\rniece")
  expect player.press("\x1b").contains("You are Gus. Who is Pia to you?")
  expect player.press("\x1b") == round and not player.session.has_quit()
  expect player.press("mother's sister's daughter\r").contains("★")
}

test "at the round's end, I'm whoever I was last, and the summary is the same afterwards" {
  var player = Player.new(App.new(harbour(), 1))
  player.skip_to(:two_ways)
  while player.screen.app.quiz.at + 1 < player.screen.app.quiz.turns.size {
    _ = player.press("\t\t\r")
  }

  last = player.screen.app.family.name(player.screen.app.turn().question.me)
  summary = player.press("\t\t\r")
  expect player.press("/omar\r").contains("You are {last}. Who is Omar to you?")
  expect player.press(each("\t\t\r", "\x1b")) == summary
}

test "the round's tree and explanation come back as they were panned and scrolled" {
  var player = Player.new(App.new(harbour(), 1), (30, 14))
  player.skip_to(:two_ways)
  top = player.press("\t\t")
  moved = player.press(each("\x1b[A", "\x1b[6~"))
  expect moved != top and player.press("/\x1b[B\x1b[6~pia\r\t\t\x1b[B\x1b[6~\r") == moved

  // These keys have nothing to scroll, in an empty list or under a short piece of advice.
  scrolls = each("\x1b[A\x1b[5~", "\x1b[B\x1b[6~").repeat(3)
  _ = player.press("/z{scrolls}\x7fbob\r1000 cousin\r{scrolls}\x1b")
  expect player.press("\x1b") == moved
}

test "a byte order mark between two joined files doesn't make half siblings" {
  var player = player_as("Cy", family_text.parse("Al + Bea: Cy\n\u{feff}Al + Bea: Di"))
  expect player.press("/di\r").count("Al") == 1
  expect player.press("half-sibling\r").contains("✗ That doesn't lead to Di.")
  expect player.press("full sibling\r").contains("✓ Yes!")
}

test "an invisible character after a name doesn't split a person" {
  mark = each("\u{200b}", "\u{200e}", "\u{ad}", "\u{2060}")
  var player = player_as("Di", family_text.parse("Al + Bea: Cy{mark}, Di\nCy + Ed: Flo"))
  expect player.press("/flo\rsibling's child\r").contains("✓ Yes! Flo is")
}

test "a doubled space in a name doesn't split a person" {
  var player = player_as("Cy", family_text.parse("Al + Bea: Cy, Jo  Ann\nJo Ann + Tom: Ed"))
  expect player.press("/jo").contains("1 person")
  expect player.press("\x7f\x7fed\rsibling's child\r").contains("✓ Yes! Ed is")
}

// Al and Bea have Cy. Their family's record ends with these lines.
fn couple_in_gedcom(lines: Str) -> Family {
  from_gedcom("""
    0 @A@ INDI;1 NAME Al;1 SEX M
    0 @B@ INDI;1 NAME Bea;1 SEX F
    0 @C@ INDI;1 NAME Cy
    0 @F@ FAM;1 HUSB @A@;1 WIFE @B@;1 CHIL @C@;{lines}
    """)
}

test "a partner whom I never married isn't my wife" {
  family = couple_in_gedcom(
    each(
      "1 _STAT Never Married",
      "1 _STAT NOT MARRIED",
      "1 _MSTAT unmarried",
      "1 MARR N",
      "1 MARR;2 TYPE Not married",
    )
  )
  var player = player_as("Al", family)
  expect player.press("/bea\rwife\r").contains("✗ That doesn't lead to Bea.")
  expect player.screen.app.turn().has_missed
  expect path_answer(player.press("\t\t")) == "child's mother."
}

test "any other status leaves her my wife" {
  lines = each("1 _STAT Married", "1 MARR Y", "1 DIV Y", "1 MARR;2 TYPE Civil")
  var player = player_as("Al", couple_in_gedcom(lines))
  expect player.press("/bea\rwife\r").contains("✓ Yes!")
}

test "my mother's partner is my stepfather only if they married" {
  ed = "0 @E@ INDI;1 NAME Ed;1 SEX M;0 @G@ FAM;1 HUSB @E@;1 WIFE @B@"
  var player = player_as("Cy", couple_in_gedcom("{ed};1 _STAT Never Married"))
  expect player.press("/ed\r").contains("The tree records no connection between you and Ed.")
  expect answer_for(couple_in_gedcom("{ed};1 _STAT Married"), "Cy", "Ed")
    == "mother's husband, or stepfather."
}

test "an in-law after a possessive gets advice, costs nothing, and stays to be mended" {
  (me, them, typed) = each(
    ("Walt", "Otto", each("son's in-law", "son's in-laws", "son’s in law")),
    ("Otto", "Bob", each("son's in-law", "son's-in-law")),
  )
  var player = player_as(me)
  expect player.press("/{them}\r{typed}\r").contains("Name which in-law")
  turn = player.screen.app.turn()
  expect not turn.has_missed and not turn.is_accepted and player.screen.app.typed == typed
}

test "an in-law who's named is accepted" {
  (me, them, typed) = each(
    ("Walt", "Otto", "son's father-in-law"),
    ("Otto", "Bob", each("son-in-law", "son in law", "sons-in-law")),
  )
  var player = player_as(me)
  expect player.press("/{them}\r{typed}\r").contains("✓ Yes! {them} is")
}

test "a step word in doubt gets no caveat, even if the file marks a step tie" {
  var player = player_as("Cy", couple_in_gedcom("2 _FREL Step;2 _MREL Natural"))
  screen = player.press("/al\r\t\t")
  expect path_answer(screen) == "mother's husband." and not screen.contains("step")
}

test "a plain aunt or niece covers only one of the two kinds by marriage" {
  (me, them, word, is_covered) = each(
    ("Fay", "Sue", "aunt", true),
    ("Sue", "Fay", "niece", true),
    ("Meg", "Ann", "aunt", false),
    ("Ann", "Meg", "niece", false),
  )
  ending = each("", " by marriage", "-in-law")
  var player = player_as(me)
  expect player.press("/{them}\r{word}{ending}\r").contains("✓ Yes!")
    == (is_covered or ending != "")
}
