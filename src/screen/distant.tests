// Relatives who are more than six generations from the ancestors that we share.
import ../family_text
import ../fixtures { only_children, two_lines }
import ./player { Player, player_as, unwrapped }

test "a distant cousin can be asked about, unless we're too far apart to draw" {
  family = family_text.parse(two_lines(21))
  var near = player_as("A8", family), far = player_as("A20", family)
  expect near.press("/b8\r\t").contains("8 generations up to Al and Bea, and 8 down to B8.")
  expect near.press("seventh cousin\r").contains("✓ Yes!")
  expect far.press("/b21\r").contains("You and B21 are connected, but too far apart to draw.")
  expect far.press("\x7f0\r19th cousin\r").contains("✓ Yes!")
}

test "a 25th cousin is too far apart to draw, unless she's my wife" {
  var apart = player_as("A26", family_text.parse(two_lines(26)))
  expect apart.press("/b26\r").contains("You and B26 are connected, but too far apart to draw.")
  var married = player_as("A26", family_text.parse(two_lines(26) + "A26 + B26 (f)"))
  (keys, is_accepted) = each(("\t\t", false), ("wife\r", true), ("25th cousin\r", true))
  screen = married.press("/b26\r{keys}")
  expect screen.contains("By the shortest path: your wife.")
  expect screen.contains("✓ Yes!") == is_accepted
  expect married.press("/b14\r\t\t").contains("13th cousin 12 times removed:")
}

// I'm A8, and have asked about B8. The lines of only children start in generation `first`.
fn asking_about_b8(top: Str, first: Int) -> Player {
  text = "{top}\n" + only_children("A", first, 8) + only_children("B", first, 8)
  var player = player_as("A8", family_text.parse(text))
  _ = player.press("/b8\r")
  player
}

const two_couples = "Al + Bea: Cy, Dan\nEd + Flo: Gwen, Hope\nCy + Gwen: A2"

test "a double seventh cousin is explained through both pairs of ancestors" {
  var player = asking_about_b8("{two_couples}\nDan + Hope: B2", 2)
  wrong = each("half seventh cousin", "double sixth cousin")
  expect player.press("{wrong}\r").contains("✗ That doesn't")
    and player.screen.app.turn().has_missed
  screen = unwrapped(player.press("double seventh cousin\r"))
  expect screen.contains("✓ Yes!") and screen.contains("8 generations up to Al and Bea")
  expect screen.contains("8 generations up to Ed and Flo")
}

test "a seventh cousin through one pair of siblings isn't a double one" {
  var player = asking_about_b8("{two_couples}\nDan + Ivy: B2", 2)
  expect player.press("double seventh cousin\r").contains("✗ That doesn't lead to B8.")
  expect player.screen.app.turn().has_missed
}

test "an unknown parent leaves a seventh cousin's half or full in doubt" {
  var player = asking_about_b8("Al + Bea: A1\nAl + ?: B1", 1)
  expect unwrapped(player.press("{each("half", "full")} seventh cousin\r"))
    .contains("A parent is unknown for B1, so A1 and B1 could be half or full siblings.")
  expect not player.screen.app.turn().is_accepted and not player.screen.app.turn().has_missed
  expect player.press("seventh cousin\r").contains("✓ Yes!")
}

test "a named parent proves a half seventh cousin" {
  var player = asking_about_b8("Al + Bea: A1\nAl + Cleo: B1", 1)
  expect player.press("half seventh cousin\r").contains("✓ Yes!")
}

test "a way within six generations leaves one further back unlisted, and still accepted" {
  text = "G + H: P, Q\nP: X\nX: a1\nQ: b1\na6 + b4: Me\n"
  family = family_text.parse(text + only_children("a", 1, 6) + only_children("b", 1, 4))
  var player = player_as("Me", family)
  (keys, is_accepted) = each(("\t\t", false), ("5x great-grandparent\r", true))
  screen = player.press("/x\r{keys}")
  expect screen.contains("First cousin 4 times removed:")
  expect not screen.contains("Also") and not screen.contains("By other lines")
  expect screen.contains("✓ Yes!") == is_accepted
}
