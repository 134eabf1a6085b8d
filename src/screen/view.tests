import ../family_text
import ../fixtures { harbour }
import ../gedcom
import ../legends
import ../terms

// A Session runs the view with no terminal.
data Player { screen: Screen, session: ui.Session }

fn Player.new(take app: App, size: (Int, Int) = (80, 24)) -> Player {
  Player { screen: Screen.new(app), session: ui.Session.new(size) }
}

// Returns the screen after these keys.
fn Player.press(edit self, keys: Str) -> Text {
  @session.send_keys(keys)
  @session.render((edit provider) => with ui.View = edit provider { @screen.show() }).text()
}

fn Player.both_ways(self) -> Text {
  names = @screen.app.turn().question.ways.map(way => "{terms.term_for(way.kinship, none)}")
  if names[0] == names[1] { "double {names[0]}" } else { "{names[0]} and {names[1]}" }
}

fn Player.answer_rightly(edit self) -> Text {
  question = @screen.app.turn().question
  if question.task is :judge(_, said) {
    return @press("{legends.finding(@screen.app.family, question.me, question.them, said).key}")
  }

  if question.task is :name_two { return @press(@both_ways() + "\r") }
  @press("{terms.term_for(question.ways[0].kinship, none)}\r")
}

test "a wrong answer is traced, and the question stays open" {
  var player = Player.new(App.new(none, 1))
  screen = player.press("ninth cousin\r")
  expect screen.contains("✗ That doesn't lead to") and screen.contains("goes up 10 generations")
  expect player.answer_rightly().contains("✓ Yes!") and player.screen.app.turn().mark == :helped
}

test "the trace moves on by itself, and then stops" {
  var player = Player.new(App.new(none, 1))
  _ = player.answer_rightly()
  for _ in 0..5 {
    player.session.advance(hop_time)
    _ = player.press("")
  }

  expect player.screen.app.lit?.is_moving() == false and player.session.next_timeout() is none
}

test "Tab gives a hint, and then the answer" {
  var player = Player.new(App.new(none, 1))
  expect player.press("\t").contains("Hint:")
  expect player.press("\t").lower_ascii().contains("grand")
    and player.screen.app.turn().mark == :missed
}

test "Esc clears what's typed before it quits" {
  var player = Player.new(App.new(none, 1))
  expect player.press("quokka").contains("quokka")
  expect not player.press("\x1b").contains("quokka") and not player.session.has_quit()
  _ = player.press("\x1b")
  expect player.session.has_quit()
}

test "a perfect round earns every star, and another can follow" {
  var player = Player.new(App.new(none, each(0..12)))
  total = player.screen.app.quiz.turns.size
  for _ in 0..total {
    expect player.answer_rightly().contains("✓ ")
    _ = player.press("\r")
  }

  expect player.press("").contains("You got {total} of {total}, and {total} at the first try")
  expect player.press("\r").contains("Close family · 1 of")
}

test "any keys can be pressed, on a screen of any size" (
  seed: u32,
  columns: u8,
  rows: u8,
  choices: List<u8>,
) {
  keys: [Str] = [
    "\t", "\r", "\t\t\r", "mother's ", "cousin", "half ", "y", "n", "c", "?", "\x1b[C", "\x1b[B",
    "\x7f",
  ]
  var player = Player.new(App.new(none, seed), (Int(columns), Int(rows) % 50))
  for choice in choices.first_items(20) { _ = player.press(keys[choice % keys.size]) }
}

fn Player.skip_to(edit self, chapter: Chapter) {
  while @screen.app.turn().question.chapter != chapter { _ = @press("\t\t\r") }
}

test "after one way of two, the quiz says which it was, and how to name the other" {
  (text, typed, told, advice) = each(
    (
      "Al + Bea: Cleo, Dot\nEd + Cleo: Fay\nEd + Dot: Gwen",
      "half sibling",
      "Half-sibling: It's 1 generation up to Ed,",
      "Can you name it?",
    ),
    (
      "Al: Cleo, Dot\nBo: Ed, Fred\nEd + Cleo: Fay\nFred + Dot: Gwen",
      "cousin",
      "First cousin: It's 2 generations up to",
      "It has the same term",
    ),
  )
  var player = Player.new(App.new(family_text.parse(text), 1))
  player.skip_to(:two_ways)
  screen = player.press("{typed}\r")
  expect screen.contains(told) and screen.contains("There's another way. {advice}")
}

test "one key settles a legend, and just one of the three is right" {
  seed = each(0..4)
  earned = Finding.all.map(finding => {
    var player = Player.new(App.new(none, seed))
    player.skip_to(:legends)
    expect player.press("{finding.key}").contains("generation")
    player.screen.app.turn().mark
  })

  expect earned.count(mark => mark == :unaided) == 1 and earned.count(mark => mark == :missed) == 2
}

test "missing a true legend doesn't seem to deny it" {
  var player = Player.new(App.new(none, 7))
  for _ in 1..12 { _ = player.press("\t\t\r") }
  question = player.press("").words().list().join(" ")
  expect question.contains("You are Ned.") and question.contains("Earl is your full brother.")
  (keys, heading) =
    each(("n", "✗ You missed this one."), ("\t\t", "✗ You missed this one."), ("y", "✓ Right!"))
  expect player.press(keys).contains("{heading} The tree proves the legend.")
}

table told(finding: Finding) -> Str {
  :confirmed => "The tree proves the legend."
  :mistaken  => "The legend doesn't hold up."
  :open      => "The records can't tell."
}

test "a legend's heading speaks of the learner, and the rest of the legend" {
  keys = each("y", "n", "c", "\ty", "\t\t")
  var player = Player.new(App.new(none, 1)), met = Set<Finding>()
  player.skip_to(:legends)
  loop {
    question = player.screen.app.turn().question
    :judge(_, said) = question.task else break
    truth = legends.finding(player.screen.app.family, question.me, question.them, said)
    heading = if keys.ends_with("{truth.key}") { "✓ Right!" } else { "✗ You missed this one." }
    expect player.press(keys).contains("{heading} {told(truth)}")
    met.add(truth)
    _ = player.press("\r")
  }

  expect met == Set.of(Finding.all)
}

test "an invented family is shown whole on a screen of 80 by 24" {
  var player = Player.new(App.new(none, each(0..20)))
  player.skip_to(each(Chapter.close_family, Chapter.legends))
  screen = player.press("")
  expect player.screen.app.family.people.all(person => screen.contains(person.name))
}

test "the arrows pan a tree that doesn't fit, and stop at its edge" {
  var player = Player.new(App.new(none, 1), (80, 14))
  top = player.press("\x1b[A".repeat(20))
  expect top.contains("to see more") and player.press("\x1b[B") != top
  expect player.press("\x1b[A") == top
}

test "? opens the guide, unless it ends an answer" {
  var player = Player.new(App.new(none, 1))
  page = player.press("?")
  expect page.contains("third cousin") and not page.contains("…")
  expect player.press("\x1b").contains("You are") and not player.session.has_quit()
  expect player.press("aunt?").contains("aunt?")
}

// The question is between Ann's daughters: Dora, by Hal Smith, and Fay, by a man of this name.
fn sisters_in_gedcom(father: Str) -> Player {
  file = """
    0 HEAD
    0 @A@ INDI;1 NAME Ann;1 SEX F
    0 @H@ INDI;1 NAME Hal /Smith/;1 SEX M
    0 @U@ INDI;1 NAME {father};1 SEX M
    0 @D@ INDI;1 NAME Dora;1 SEX F
    0 @F@ INDI;1 NAME Fay;1 SEX F
    0 @1@ FAM;1 WIFE @A@;1 HUSB @H@;1 CHIL @D@
    0 @2@ FAM;1 WIFE @A@;1 HUSB @U@;1 CHIL @F@
    0 TRLR
    """
  var player = Player.new(App.new(gedcom.parse(file.replace(";", "\n")), 1))
  player.skip_to(:halves)
  player
}

test "an unidentified father proves neither half nor full sisters, and costs no star" {
  var player = sisters_in_gedcom(
    each("Unknown /Smith/", "? /Smith/", "/Smith/", "[unk] /Smith/", "Unknown Father")
  )
  expect player.press("half-sister\r").contains("The tree can't prove that")
  expect player.press("full sister\r").contains("The tree can't prove that")
  expect player.press("sister\r").contains("✓ Yes!") and player.screen.app.turn().mark == :unaided
}

test "the tree tells an unidentified father from a known one, and from a missing one" {
  (father, label) = each(("/Smith/", "(Smith?)"), ("? /Smith/", "(Smith?)"), ("/?/ Wei", "Wei"))
  var player = sisters_in_gedcom(father)
  screen = player.press("")
  expect screen.contains("Ann═╤═{label}") or screen.contains("{label}═╤═Ann")
}

test "a father with a given name proves half-sisters" {
  var player = sisters_in_gedcom(each("Ivo /Unknown/", "/Wang/ Wei", "Nnamdi /Obi/"))
  expect player.press("half-sister\r").contains("✓ Yes!")
}

test "in a text file, a named father proves half-sisters and a question mark doesn't" {
  (father, reply) = each(("?", "The tree can't prove that"), ("Nnamdi (m)", "✓ Yes!"))
  family = family_text.parse("Ann (f) + Hal (m): Dora (f)\nAnn + {father}: Fay (f)")
  var player = Player.new(App.new(family, 1))
  player.skip_to(:halves)
  expect player.press("half-sister\r").contains(reply)
}

test "an unidentified father isn't proved to be a stepfather, since he could be the other man" {
  var player = sisters_in_gedcom(each("Unknown", "Unknown /Smith/"))
  expect player.press("").contains("You are Dora. Who is Fay to you?")
  screen = player.press("stepfather's daughter\r")
  expect screen.contains("The tree can't prove that") and screen.contains("is unidentified")
  expect player.press("sister\r").contains("✓ Yes!") and player.screen.app.turn().mark == :unaided
}

test "a chain that stops at its first step shows where it stopped" {
  var player = Player.new(App.new(none, 7))
  expect player.press("").contains("You are Carl. Who is Rosa to you?")
  screen = player.press("mother's brother's daughter\r")
  expect player.screen.app.turn().has_missed
  expect screen.contains("mother: nobody") and not screen.contains("That term goes")
}

test "after the question, a chain that stops at once is still told apart from a term" {
  var player = Player.new(App.new(harbour(), 1))
  expect player.press("\t\t").contains("You are Fay.")
  expect player.press("son's son's daughter").contains("son: nobody")
  expect player.press("\r").contains("son: nobody")
  expect player.press("son").contains("That term goes 1 generation straight down.")
  expect player.press("\r").contains("That term goes 1 generation straight down.")
}

test "a chain whose last term is still dark isn't explained as one term" {
  var player = Player.new(App.new(none, 7))
  expect player.press("mother's ").contains("That term goes 1 generation straight up.")
  screen = player.press(each("brot", "brother"))
  expect screen.contains("mother: nobody") and not screen.contains("That term goes")
}
