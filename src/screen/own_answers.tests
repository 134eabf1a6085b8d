// The quiz's own answer to a question of mine, where that's a path, and its everyday word.
import ../family_text
import ../fixtures { from_gedcom, harbour }
import ./lights
import ./player { answer_for, path_answer, player_as }

test "a path's hint names its people, and its answer adds the terms" {
  var player = player_as("Fay")
  hint = player.press("/omar\r\t")
  expect hint.contains("Hint: The path goes from you to Nell") and not hint.contains("cousin")
  answer = player.press("\t")
  expect answer.contains("first cousin once removed's husband") and answer.contains("husband: Omar")
}

test "a path may go through an unidentified father, and has no generation counts" {
  family = from_gedcom("""
    0 @S@ INDI;1 NAME /Smith/;1 SEX M
    0 @B@ INDI;1 NAME Bea;1 SEX F
    0 @C@ INDI;1 NAME Cy
    0 @D@ INDI;1 NAME Di;1 SEX F
    0 @F@ FAM;1 HUSB @S@;1 WIFE @B@;1 CHIL @C@
    0 @G@ FAM;1 HUSB @S@;1 WIFE @D@
    """)
  var player = player_as("Cy", family)
  expect player.press("/di\r\t").contains("The path goes from you to Smith, then to Di.")
  expect lights.for_app(player.screen.app).counts.is_empty()
  expect path_answer(player.press("\t")) == "father's wife."
}

test "the everyday word follows the chain, whether I answer or give up, and isn't in the hint" {
  var player = player_as("Fay")
  hint = player.press("/hal\r\t")
  expect hint.contains("Hint:") and not hint.contains("step")
  expect not player.press(each("", "mother's husband")).contains("step")
  screen = player.press(if player.screen.app.typed.is_empty() { "\t" } else { "\r" })
  expect path_answer(screen) == "mother's husband, or stepfather."
  expect screen.contains("mother: Ann  ›  husband: Hal")
}

test "other chains get no everyday word" {
  (them, answer) = each(
    ("Sue", "uncle's wife."),
    ("Otto", "uncle's wife's father."),
    ("Jim", "half-nephew's father."),
  )
  expect answer_for(harbour(), "Fay", them) == answer
}

test "an in-law gets the word, unless the chain is longer" {
  text = """
    Al (m) + Bea (f): Cy (m), Di (f)
    Ed (m) + Flo (f): Gwen (f), Hugh (m)
    Cy + Gwen: Ida (f)
    Di + Jo (m)
    Ida + Ken (m)
    """
  (me, them, answer) = each(
    ("Cy", "Flo", "wife's mother, or mother-in-law."),
    ("Cy", "Hugh", "wife's brother, or brother-in-law."),
    ("Cy", "Jo", "sister's husband, or brother-in-law."),
    ("Cy", "Ken", "daughter's husband, or son-in-law."),
    ("Cy", "Gwen", "wife."),
    ("Di", "Flo", "brother's wife's mother."),
  )
  expect answer_for(family_text.parse(text), me, them) == answer
}

test "a half-sister's husband is a brother-in-law" {
  family = family_text.parse("Al (m) + Bea (f): Cy (m)\nAl + Flo (f): Di (f)\nDi + Jo (m)")
  expect answer_for(family, "Cy", "Jo") == "half-sister's husband, or brother-in-law."
}

test "the word has the sex of the person I asked about, if that's recorded" {
  (mark, me, them, answer) = each(
    ("", "Cy", "Di", "spouse's parent, or parent-in-law."),
    (each("", "(f)"), "Di", "Cy", "child's spouse, or child-in-law."),
    ("(f)", "Cy", "Di", "spouse's mother, or mother-in-law."),
  )
  text = "Al + Bea: Cy\nDi {mark} + Ed: Flo\nCy + Flo"
  expect answer_for(family_text.parse(text), me, them) == answer
}

test "a step-relative gets the word, and a stepfather's other wife doesn't" {
  text = "Al (m) + Bea (f): Cy (m)\nEd (m) + Flo (f): Gwen (f)\nBea + Ed"
  (me, them, answer) = each(
    ("Cy", "Gwen", "mother's husband's daughter, or stepsister."),
    ("Cy", "Flo", "mother's husband's wife."),
    ("Ed", "Cy", "wife's son, or stepson."),
  )
  expect answer_for(family_text.parse(text), me, them) == answer
}

test "a step word that the tree can't prove isn't taught, and is still no miss" {
  family = family_text.parse("Ann (f) + ?: Cy (m)\nAnn + Hal (m)\nHal + Flo (f): Di (f)")
  (me, them, word, answer) = each(
    ("Cy", "Hal", "stepfather", "mother's husband."),
    ("Hal", "Cy", "stepson", "wife's son."),
    ("Cy", "Di", "stepsister", "mother's husband's daughter."),
    ("Di", "Cy", "stepbrother", "father's wife's son."),
  )
  var player = player_as(me, family)
  expect player.press("/{them}\r{word}\r").contains("The tree can't prove that")
  expect not player.screen.app.turn().has_missed and path_answer(player.press("\t\t")) == answer
}
