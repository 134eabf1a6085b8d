// How an answer that names an in-law, or a relative by marriage, is judged.
import ./player { player_as }

test "an in-law after a possessive gets advice, costs nothing, and stays to be mended" {
  (me, them, typed) = each(
    ("Walt", "Otto", each("son's in-law", "son's in-laws", "son’s in law")),
    ("Otto", "Bob", each("son's in-law", "son's-in-law")),
  )
  var player = player_as(me)
  expect player.press("/{them}\r{typed}\r").contains("Name which in-law")
  turn = player.screen.app.turn()
  expect not turn.has_missed and not turn.is_accepted and player.screen.app.typed == typed
}

test "an in-law who's named is accepted" {
  (me, them, typed) = each(
    ("Walt", "Otto", "son's father-in-law"),
    ("Otto", "Bob", each("son-in-law", "son in law", "sons-in-law")),
  )
  var player = player_as(me)
  expect player.press("/{them}\r{typed}\r").contains("✓ Yes! {them} is")
}

test "“by marriage” after a possessive is read as in-law" {
  var player = player_as("Otto")
  expect player.press("/bob\rson's by marriage\r").contains("✓ Yes! Bob is your son-in-law.")
}

test "a plain aunt or niece covers only one of the two kinds by marriage" {
  (me, them, word, is_covered) = each(
    ("Fay", "Sue", "aunt", true),
    ("Sue", "Fay", "niece", true),
    ("Meg", "Ann", "aunt", false),
    ("Ann", "Meg", "niece", false),
  )
  ending = each("", " by marriage", "-in-law")
  var player = player_as(me)
  expect player.press("/{them}\r{word}{ending}\r").contains("✓ Yes!")
    == (is_covered or ending != "")
}
