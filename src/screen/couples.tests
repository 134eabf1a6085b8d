// How the marriages and birth ties in a GEDCOM file show in the quiz.
import ../family { Family }
import ../fixtures { from_gedcom }
import ./player { answer_for, path_answer, player_as }

// Cy's record comes last, so that more lines can be added to it.
const people = """
  0 @A@ INDI;1 NAME Al;1 SEX M
  0 @B@ INDI;1 NAME Bea;1 SEX F
  0 @C@ INDI;1 NAME Cy
  """

const couple = "0 @F@ FAM;1 HUSB @A@;1 WIFE @B@;1 CHIL @C@"

// Al and Bea have Cy. Their family's record ends with these lines.
fn couple_in_gedcom(lines: Str) -> Family { from_gedcom("{people};{couple};{lines}") }

test "a partner whom I never married isn't my wife" {
  family = couple_in_gedcom(
    each(
      "1 _STAT Never Married",
      "1 _STAT NOT MARRIED",
      "1 _MSTAT unmarried",
      "1 MARR N",
      "1 MARR;2 TYPE Not married",
    )
  )
  var player = player_as("Al", family)
  expect player.press("/bea\rwife\r").contains("✗ That doesn't lead to Bea.")
  expect player.screen.app.turn().has_missed
  expect path_answer(player.press("\t\t")) == "child's mother."
}

test "any other status leaves her my wife" {
  lines = each("1 _STAT Married", "1 MARR Y", "1 DIV Y", "1 MARR;2 TYPE Civil")
  var player = player_as("Al", couple_in_gedcom(lines))
  expect player.press("/bea\rwife\r").contains("✓ Yes!")
}

test "a couple with two records are married if either says so, in either order" {
  (denial, is_wife) = each(("", true), (";1 MARR N", false))
  (one, other) = ("{couple};1 _NMR", "0 @G@ FAM;1 HUSB @A@;1 WIFE @B@{denial}")
  var player = player_as("Al", from_gedcom("{people};" + each("{one};{other}", "{other};{one}")))
  expect player.press("/bea\rwife\r").contains("✓ Yes!") == is_wife
  expect player.screen.app.turn().has_missed == not is_wife
}

test "my mother's partner is my stepfather only if they married" {
  ed = "0 @E@ INDI;1 NAME Ed;1 SEX M;0 @G@ FAM;1 HUSB @E@;1 WIFE @B@"
  var player = player_as("Cy", couple_in_gedcom("{ed};1 _STAT Never Married"))
  expect player.press("/ed\r").contains("The tree records no connection between you and Ed.")
  expect answer_for(couple_in_gedcom("{ed};1 _STAT Married"), "Cy", "Ed")
    == "mother's husband, or stepfather."
}

test "a step word in doubt gets no caveat, even if the file marks a step tie" {
  var player = player_as("Cy", couple_in_gedcom("2 _FREL Step;2 _MREL Natural"))
  screen = player.press("/al\r\t\t")
  expect path_answer(screen) == "mother's husband." and not screen.contains("step")
}

test "a step tie in either record outweighs a birth in the other" {
  (in_cys, in_theirs) = each(("Step", "Natural"), ("Natural", "Step"))
  family = from_gedcom("{people};1 FAMC @F@;2 _FREL {in_cys};{couple};2 _FREL {in_theirs}")
  var player = player_as("Cy", family)
  expect player.press("/al\rfather\r").contains("✗ That doesn't lead to Al.")
  expect player.screen.app.turn().has_missed
  expect player.press("/bea\rmother\r").contains("✓ Yes! Bea is your mother.")
}
