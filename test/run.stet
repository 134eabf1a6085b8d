// Types into the built program, PROGRAM, on a terminal of its own, and checks what it draws.
import exec
import io
import net
import random
import tasks
import extra/tui

// Plays the program's output on `screen`, which is a terminal emulator, until that shows `text`.
fn wait_for(terminal: net.Conn, edit screen: tui.Pane, text: Str, limit: Duration = 60s) {
  while not screen.frame(0).text().contains(text) {
    output = tasks.limit_waits(limit, () => terminal.next()) catch _ { none }
    _ = screen.push(output else panic("it didn't show {text}, but {screen.frame(0).text()}"))
  }
}

// Each step has some keys, and what the screen shows within `limit` of them.
fn play(arguments: [Text], steps: [(Str, Str)], limit: Duration = 60s) {
  program = Env.get("PROGRAM") else panic("PROGRAM isn't set")
  options = exec.Start {
    input: :terminal,
    output: :terminal,
    rows: 24,
    columns: 80,
    input_permit: exec.any_input(),
  }

  started = exec.start(exec.any_program(program, arguments), options)
  :started(child) = started else panic("it didn't start")
  terminal = Exec.stream(child, :input) else panic("it has no terminal")
  var screen = tui.Pane.new(80, 24, 0)
  wait_for(terminal, edit screen, "Close family · 1 of")
  for (keys, shown) in steps {
    terminal.add(keys.bytes)
    wait_for(terminal, edit screen, shown, limit)
  }

  terminal.add("\x1b".bytes)

  // Read to the end, since it can't end while the terminal's buffer is full.
  while tasks.limit_waits(60s, () => terminal.next()) is not none {}
  if not exec.wait_for_end(child) is :exited(0) { panic("it didn't end cleanly") }
}

// Twenty generations of `width` people, who marry among themselves. If it's patchy, 2% of children
// have an unknown or outside second parent, and the first person of each generation is a child of
// the first of the one before.
fn village(width: Int, is_patchy: Bool = false) -> Text {
  var rng = random.new(1), text = ""
  for generation in 0..19 {
    for child in 0..width {
      first = if is_patchy and child == 0 { 0 } else { 2 * rng.below(width / 2) }
      var second = "G{generation}n{first + 1}"
      if is_patchy {
        match rng.below(100) {
          0 => second = "?"
          1 => second = "Out{generation}n{child}"
          else => {}
        }
      }

      text.add("G{generation}n{first} + {second}: G{generation + 1}n{child}\n")
    }
  }

  text
}

// Far11 is on a line of only children, and is G19n0's tenth cousin.
fn with_far_cousin(width: Int) -> Text {
  var text = "G8n0 + G8n1: Far1\n"
  for n in 1..11 { text.add("Far{n}: Far{n + 1}\n") }
  text + village(width, is_patchy: true)
}

// Each has 17 generations of 300 people, who pair off at random. A0n0 and B0n0 are the only tie,
// and the first person of each generation descends from the first of the one before.
fn two_villages() -> Text {
  var rng = random.new(1), text = "Al + Bea: A0n0, B0n0\n"
  for side in ["A", "B"] {
    for generation in 0..16 {
      var order = List.filled_by(300, n => n)
      rng.shuffle(edit order[1..])
      (parent, child) = ("{side}{generation}n", "{side}{generation + 1}n")
      for n in 0..300 by 2 {
        text.add("{parent}{order[n]} + {parent}{order[n + 1]}: {child}{n}, {child}{n + 1}\n")
      }
    }
  }

  text
}

fn name_distant_cousin(family: Str, me: Str, them: Str, answer: Str) {
  io.save("cousins.txt", family)
  play(
    ["cousins.txt", "--me", me],
    [
      ("/{them}\r", "Who is {them} to you?"),
      ("{answer}\r", "✓ Yes!"),
      ("\r", "Close family · 1 of"),
    ],
    limit: 10s,
  )
}

// The first question is always about an ancestor or a descendant, within three generations.
fn main() {
  play([], [("third cousin\r", "✗ That doesn't lead"), ("\t", "Hint:"), ("\t\r", "· 2 of")])
  io.save("village.txt", village(5000) + "G19n4000 + Newcomer\nHermit\nG19n1: Heir\nHeir + Suitor")
  play(
    ["village.txt"],
    [("3rd cousin's 3rd cousin's son's son's son's son\r", "✗ That doesn't lead")],
  )
  play(
    ["village.txt", "--me", "G19n1"],
    [
      ("/g19", "4,999 people"),
      ("n4000\r", "You are G19n1. Who is G19n4000 to you?"),
      ("\t\t", "each way makes"),
      ("/newcomer\r\t\t", "spouse: Newcomer"),
      ("/suitor\r\t\t", "your child's spouse, or child-in-law."),
      ("/hermit\r", "The tree records no connection between you and Hermit."),
      ("\x1b", "Your own question"),
      ("\r", "Close family · 1 of"),
    ],
  )

  name_distant_cousin(with_far_cousin(5000), "G19n0", "Far11", "tenth cousin")
  name_distant_cousin(with_far_cousin(500), "G19n0", "Far11", "12th cousin")
  name_distant_cousin(two_villages(), "A16n0", "B16n0", "16th cousin")
}
