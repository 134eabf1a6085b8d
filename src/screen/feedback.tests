import ../family_text
import ../fixtures { harbour }
import ../legends { Finding }
import ./player { Player, player_as, unwrapped }

test "a wrong answer is traced, and the question stays open" {
  var player = Player.new(App.new(none, 1))
  screen = player.press("ninth cousin\r")
  expect screen.contains("✗ That doesn't lead to") and screen.contains("goes up 10 generations")
  expect player.answer_rightly().contains("✓ Yes!") and player.screen.app.turn().mark == :helped
}

test "a chain that stops at its first step shows where it stopped" {
  var player = Player.new(App.new(none, 7))
  expect player.press("").contains("You are Carl. Who is Rosa to you?")
  screen = player.press("mother's brother's daughter\r")
  expect player.screen.app.turn().has_missed
  expect screen.contains("mother: nobody") and not screen.contains("That term goes")
}

test "after the question, a chain that stops at once is still told apart from a term" {
  var player = Player.new(App.new(harbour(), 1))
  expect player.press("\t\t").contains("You are Fay.")
  expect player.press("son's son's daughter").contains("son: nobody")
  expect player.press("\r").contains("son: nobody")
  expect player.press("son").contains("That term goes 1 generation straight down.")
  expect player.press("\r").contains("That term goes 1 generation straight down.")
}

test "a chain whose last term is still dark isn't explained as one term" {
  var player = Player.new(App.new(none, 7))
  expect player.press("mother's ").contains("That term goes 1 generation straight up.")
  screen = player.press(each("brot", "brother"))
  expect screen.contains("mother: nobody") and not screen.contains("That term goes")
}

test "a backtick starts no preview, though Enter takes it for an apostrophe" {
  (typed, is_previewed) = each(("mother’s brother", true), ("mother`s brother", false))
  var player = player_as("Dora")
  expect player.press("/bob\r{typed}").contains("Your mother would be Ann.") == is_previewed
  expect (player.screen.app.lit is not none) == is_previewed
  expect player.press("\r").contains("✓ Yes!")
}

test "after one way of two, the quiz says which it was, and how to name the other" {
  (text, typed, told, advice) = each(
    (
      "Al + Bea: Cleo, Dot\nEd + Cleo: Fay\nEd + Dot: Gwen",
      "half sibling",
      "Half-sibling: It's 1 generation up to Ed,",
      "Can you name it?",
    ),
    (
      "Al: Cleo, Dot\nBo: Ed, Fred\nEd + Cleo: Fay\nFred + Dot: Gwen",
      "cousin",
      "First cousin: It's 2 generations up to",
      "It has the same term",
    ),
  )
  var player = Player.new(App.new(family_text.parse(text), 1))
  player.skip_to(:two_ways)
  screen = player.press("{typed}\r")
  expect screen.contains(told) and screen.contains("There's another way. {advice}")
}

test "missing a true legend doesn't seem to deny it" {
  var player = Player.new(App.new(none, 7))
  for _ in 1..12 { _ = player.press("\t\t\r") }
  question = unwrapped(player.press(""))
  expect question.contains("You are Ned.") and question.contains("Earl is your full brother.")
  (keys, heading) =
    each(("n", "✗ You missed this one."), ("\t\t", "✗ You missed this one."), ("y", "✓ Right!"))
  expect player.press(keys).contains("{heading} The tree proves the legend.")
}

table told(finding: Finding) -> Str {
  :confirmed => "The tree proves the legend."
  :mistaken  => "The legend doesn't hold up."
  :open      => "The records can't tell."
}

test "a legend's heading speaks of the learner, and the rest of the legend" {
  keys = each("y", "n", "c", "\ty", "\t\t")
  var player = Player.new(App.new(none, 1)), met = Set<Finding>()
  player.skip_to(:legends)
  loop {
    question = player.screen.app.turn().question
    :judge(_, said) = question.task else break
    truth = legends.finding(player.screen.app.family, question.me, question.them, said)
    heading = if keys.ends_with("{truth.key}") { "✓ Right!" } else { "✗ You missed this one." }
    expect player.press(keys).contains("{heading} {told(truth)}")
    met.add(truth)
    _ = player.press("\r")
  }

  expect met == Set.of(Finding.all)
}
