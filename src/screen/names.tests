// How unidentified parents, namesakes and invisible characters in a file show in the quiz.
import ../app { App }
import ../family_text
import ../fixtures { from_gedcom, prices_file }
import ../gedcom
import ./player { Player, player_as }

// The question is between Ann's daughters: Dora, by Hal Smith, and Fay, by a man of this name.
fn sisters_in_gedcom(father: Str) -> Player {
  family = from_gedcom("""
    0 @A@ INDI;1 NAME Ann;1 SEX F
    0 @H@ INDI;1 NAME Hal /Smith/;1 SEX M
    0 @U@ INDI;1 NAME {father};1 SEX M
    0 @D@ INDI;1 NAME Dora;1 SEX F
    0 @F@ INDI;1 NAME Fay;1 SEX F
    0 @1@ FAM;1 WIFE @A@;1 HUSB @H@;1 CHIL @D@
    0 @2@ FAM;1 WIFE @A@;1 HUSB @U@;1 CHIL @F@
    """)
  var player = Player.new(App.new(family, 1))
  player.skip_to(:halves)
  player
}

test "an unidentified father proves neither half nor full sisters, and costs no star" {
  var player = sisters_in_gedcom(
    each(
      "Unknown /Smith/",
      "? /Smith/",
      "/Smith/",
      "[unk] /Smith/",
      "Unknown Father",
      "\u{200b}Unknown /Smith/",
    )
  )
  expect player.press("half-sister\r").contains("The tree can't prove that")
  expect player.press("full sister\r").contains("The tree can't prove that")
  expect player.press("sister\r").contains("✓ Yes!") and player.screen.app.turn().mark == :unaided
}

test "the tree tells an unidentified father from a known one, and from a missing one" {
  (father, label) = each(("/Smith/", "(Smith?)"), ("? /Smith/", "(Smith?)"), ("/?/ Wei", "Wei"))
  var player = sisters_in_gedcom(father)
  screen = player.press("")
  expect screen.contains("Ann═╤═{label}") or screen.contains("{label}═╤═Ann")
}

test "a father with a given name proves half-sisters" {
  var player = sisters_in_gedcom(each("Ivo /Unknown/", "/Wang/ Wei", "Nnamdi /Obi/"))
  expect player.press("half-sister\r").contains("✓ Yes!")
}

test "in a text file, a named father proves half-sisters and a question mark doesn't" {
  (father, reply) = each(("?", "The tree can't prove that"), ("Nnamdi (m)", "✓ Yes!"))
  family = family_text.parse("Ann (f) + Hal (m): Dora (f)\nAnn + {father}: Fay (f)")
  var player = Player.new(App.new(family, 1))
  player.skip_to(:halves)
  expect player.press("half-sister\r").contains(reply)
}

test "an unidentified father isn't proved to be a stepfather, since he could be the other man" {
  var player = sisters_in_gedcom(each("Unknown", "Unknown /Smith/"))
  expect player.press("").contains("You are Dora. Who is Fay to you?")
  screen = player.press("stepfather's daughter\r")
  expect screen.contains("The tree can't prove that") and screen.contains("is unidentified")
  expect player.press("sister\r").contains("✓ Yes!") and player.screen.app.turn().mark == :unaided
}

test "namesakes are told apart in sentences, on the tree and in the list" {
  var player = player_as("Ann Price", gedcom.parse(prices_file()))
  round = player.press("")
  for mark in ["b.1780", "c.1805", "@I4@"] { expect round.contains("John Price {mark}") }
  expect player.press("\t\tfather\r").contains("Your father would be John Price b.1780.")
  expect player.press("/jo").lines()[3..7].map(line => "{line.cut(',').0.trim()}")
    == ["John Price b.1780 @I1@", "John Price c.1805 @I3@", "John Price @I4@", ""]
  expect player.press("\x1b[B\x1b[B\x1b[A\r")
    .contains("You are Ann Price. Who is John Price c.1805")
}

test "a byte order mark between two joined files doesn't make half siblings" {
  var player = player_as("Cy", family_text.parse("Al + Bea: Cy\n\u{feff}Al + Bea: Di"))
  expect player.press("/di\r").count("Al") == 1
  expect player.press("half-sibling\r").contains("✗ That doesn't lead to Di.")
  expect player.press("full sibling\r").contains("✓ Yes!")
}

test "an invisible character after a name doesn't split a person" {
  mark = each("\u{200b}", "\u{200e}", "\u{ad}", "\u{2060}")
  var player = player_as("Di", family_text.parse("Al + Bea: Cy{mark}, Di\nCy + Ed: Flo"))
  expect player.press("/flo\rsibling's child\r").contains("✓ Yes! Flo is")
}

test "a doubled space in a name doesn't split a person" {
  var player = player_as("Cy", family_text.parse("Al + Bea: Cy, Jo  Ann\nJo Ann + Tom: Ed"))
  expect player.press("/jo").contains("1 person")
  expect player.press("\x7f\x7fed\rsibling's child\r").contains("✓ Yes! Ed is")
}
