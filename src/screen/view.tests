// The keys, and the course of a round. The other .tests files here each have one subject.
import ../fixtures { harbour }
import ./player { Player }

const readme: [u8] = embed "../../README.md"

test "README.md's example runs as shown" {
  var player = Player.new(App.new(harbour(), 1))
  _ = player.press("mother's brother\r")
  while player.screen.app.lit?.is_moving() == true {
    player.session.advance(hop_time)
    _ = player.press("")
  }

  indented = player.press("").lines().map(line => "{"    {line}".trim_end()}").join("\n")
  expect readme.contains(indented)
  expect player.press("grandfather\r").contains("✓ Yes! Walt is your grandfather.")
}

test "Tab gives a hint, and then the answer" {
  var player = Player.new(App.new(none, 1))
  expect player.press("\t").contains("Hint:")
  expect player.press("\t").lower_ascii().contains("grand")
    and player.screen.app.turn().mark == :missed
}

test "Esc clears what's typed before it quits" {
  var player = Player.new(App.new(none, 1))
  expect player.press("quokka").contains("quokka")
  expect not player.press("\x1b").contains("quokka") and not player.session.has_quit()
  _ = player.press("\x1b")
  expect player.session.has_quit()
}

test "? opens the guide, unless it ends an answer" {
  var player = Player.new(App.new(none, 1))
  page = player.press("?")
  expect page.contains("third cousin") and not page.contains("…")
  expect player.press("\x1b").contains("You are") and not player.session.has_quit()
  expect player.press("aunt?").contains("aunt?")
}

test "one key settles a legend, and just one of the three is right" {
  seed = each(0..4)
  earned = Finding.all.map(finding => {
    var player = Player.new(App.new(none, seed))
    player.skip_to(:legends)
    expect player.press("{finding.key}").contains("generation")
    player.screen.app.turn().mark
  })

  expect earned.count(mark => mark == :unaided) == 1 and earned.count(mark => mark == :missed) == 2
}

test "any keys can be pressed, on a screen of any size" (
  seed: u32,
  columns: u8,
  rows: u8,
  choices: List<u8>,
) {
  keys: [Str] = [
    "\t", "\r", "\t\t\r", "mother's ", "cousin", "half ", "y", "n", "c", "?", "\x1b[C", "\x1b[B",
    "\x7f", "/", "/\r",
  ]
  var player = Player.new(App.new(none, seed), (Int(columns), Int(rows) % 50))
  for choice in choices.first_items(20) { _ = player.press(keys[choice % keys.size]) }
}

test "the trace moves on by itself, and then stops" {
  var player = Player.new(App.new(none, 1))
  _ = player.answer_rightly()
  for _ in 0..5 {
    player.session.advance(hop_time)
    _ = player.press("")
  }

  expect player.screen.app.lit?.is_moving() == false and player.session.next_timeout() is none
}

test "a perfect round earns every star, and another can follow" {
  var player = Player.new(App.new(none, each(0..12)))
  total = player.screen.app.quiz.turns.size
  for _ in 0..total {
    expect player.answer_rightly().contains("✓ ")
    _ = player.press("\r")
  }

  expect player.press("").contains("You got {total} of {total}, and {total} at the first try")
  expect player.press("\r").contains("Close family · 1 of")
}

test "Esc clears, then returns to a round that has kept its named way" {
  var player = Player.new(App.new(harbour(), 1))
  player.skip_to(:two_ways)
  round = player.press("father's brother's daughter\r")
  _ = player.press("/pia\rniece")
  expect player.press("\x1b").contains("You are Gus. Who is Pia to you?")
  expect player.press("\x1b") == round and not player.session.has_quit()
  expect player.press("mother's sister's daughter\r").contains("★")
}

test "at the round's end, I'm whoever I was last, and the summary is the same afterwards" {
  var player = Player.new(App.new(harbour(), 1))
  player.skip_to(:two_ways)
  while player.screen.app.quiz.at + 1 < player.screen.app.quiz.turns.size {
    _ = player.press("\t\t\r")
  }

  last = player.screen.app.family.name(player.screen.app.turn().question.me)
  summary = player.press("\t\t\r")
  expect player.press("/omar\r").contains("You are {last}. Who is Omar to you?")
  expect player.press(each("\t\t\r", "\x1b")) == summary
}

test "the round's tree and explanation come back as they were panned and scrolled" {
  var player = Player.new(App.new(harbour(), 1), (30, 14))
  player.skip_to(:two_ways)
  top = player.press("\t\t")
  moved = player.press(each("\x1b[A", "\x1b[6~"))
  expect moved != top and player.press("/\x1b[B\x1b[6~pia\r\t\t\x1b[B\x1b[6~\r") == moved

  // These keys have nothing to scroll, in an empty list or under a short piece of advice.
  scrolls = each("\x1b[A\x1b[5~", "\x1b[B\x1b[6~").repeat(3)
  _ = player.press("/z{scrolls}\x7fbob\r1000 cousin\r{scrolls}\x1b")
  expect player.press("\x1b") == moved
}
