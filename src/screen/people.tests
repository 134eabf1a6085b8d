import ../family_text
import ./player { player_as }

test "/ asks my own question, and Enter then returns to the round" {
  var player = player_as("Fay")
  round = player.press("")
  expect round.contains("/ ask about anyone")
  asked = player.press("/ne\r")
  expect asked.contains("Your own question") and asked.contains("You are Fay. Who is Nell to you?")
  expect player.press("second cousin\r").contains("✗ That doesn't lead to Nell.")
  accepted = player.press("first cousin once removed\r")
  expect accepted.contains("✓ Yes!") and not accepted.contains("…")
  expect player.press("\r") == round and player.answer_rightly().contains("★")
}

test "/ works on a legend, and is only a character after some typing" {
  var player = player_as("Fay")
  expect player.press("aunt/").contains("aunt/")
  _ = player.press("\x1b")
  player.skip_to(:legends)
  expect player.press("/nyc").contains("Ask about nyc") and player.screen.app.turn().mark is none
}

test "the list leaves me out, and Enter does nothing while it's empty" {
  var player = player_as("Fay")
  round = player.press("")
  empty = player.press("/fay")
  expect empty.contains("Nobody matches.") and player.press("\r") == empty
  expect player.press("\x1b") == round and not player.session.has_quit()
}

test "the list finds either half of a hyphenated name" {
  var player = player_as("Cy", family_text.parse("Al + Bea: Cy, Ann Smith-Jones"))
  (typed, shown) =
    each((each("jones", "smith", "smith-j"), "Ann Smith-Jones"), ("ones", "Nobody matches."))
  expect player.press("/{typed}").contains(shown)
}

test "with no path the list stays open, and a marriage makes one" {
  text = "Al + Bea: Cy\nDi + Ed: Flo"
  var apart = player_as("Cy", family_text.parse(text))
  screen = apart.press("/flo\r")
  expect screen.contains("The tree records no connection between you and Flo.")
  expect screen.contains("Ask about flo") and not apart.press("\x7f").contains("no connection")
  var married = player_as("Cy", family_text.parse(text + "\nCy + Flo"))
  answer = married.press("/di\rparent-in-law\r")
  expect answer.contains("✓ Yes!") and answer.contains("your spouse's parent, or parent-in-law.")
}
