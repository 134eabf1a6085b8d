// Types into the built program, PROGRAM, on a terminal of its own, and checks what it draws.
import exec
import io
import net
import random
import tasks
import extra/tui

// Plays the program's output on `screen`, which is a terminal emulator, until that shows `text`.
fn wait_for(terminal: net.Conn, edit screen: tui.Pane, text: Str) {
  while not screen.frame(0).text().contains(text) {
    output = tasks.limit_waits(60s, () => terminal.next()) catch _ { none }
    _ = screen.push(output else panic("it didn't show {text}, but {screen.frame(0).text()}"))
  }
}

// Each step has some keys, and what the screen shows after them.
fn play(arguments: [Text], steps: [(Str, Str)]) {
  program = Env.get("PROGRAM") else panic("PROGRAM isn't set")
  options = exec.Start {
    input: :terminal,
    output: :terminal,
    rows: 24,
    columns: 80,
    input_permit: exec.any_input(),
  }

  started = exec.start(exec.any_program(program, arguments), options)
  :started(child) = started else panic("it didn't start")
  terminal = Exec.stream(child, :input) else panic("it has no terminal")
  var screen = tui.Pane.new(80, 24, 0)
  wait_for(terminal, edit screen, "Close family · 1 of")
  for (keys, shown) in steps {
    terminal.add(keys.bytes)
    wait_for(terminal, edit screen, shown)
  }

  terminal.add("\x1b".bytes)

  // Read to the end, since it can't end while the terminal's buffer is full.
  while tasks.limit_waits(60s, () => terminal.next()) is not none {}
  if not exec.wait_for_end(child) is :exited(0) { panic("it didn't end cleanly") }
}

// Twenty generations of 5,000 people, who marry among themselves, and a few others.
fn village() -> Text {
  var rng = random.new(1), text = ""
  for generation in 0..19 {
    for child in 0..5000 {
      first = 2 * rng.below(2500)
      text.add("G{generation}n{first} + G{generation}n{first + 1}: G{generation + 1}n{child}\n")
    }
  }

  text + "G19n4000 + Newcomer\nHermit\nG19n1: Heir\nHeir + Suitor"
}

// The first question is always about an ancestor or a descendant, within three generations.
fn main() {
  play([], [("third cousin\r", "✗ That doesn't lead"), ("\t", "Hint:"), ("\t\r", "· 2 of")])
  io.save("village.txt", village())
  play(
    ["village.txt"],
    [("3rd cousin's 3rd cousin's son's son's son's son\r", "✗ That doesn't lead")],
  )
  play(
    ["village.txt", "--me", "G19n1"],
    [
      ("/g19", "4,999 people"),
      ("n4000\r", "You are G19n1. Who is G19n4000 to you?"),
      ("\t\t", "each way makes"),
      ("/newcomer\r\t\t", "spouse: Newcomer"),
      ("/suitor\r\t\t", "your child's spouse, or child-in-law."),
      ("/hermit\r", "The tree records no connection between you and Hermit."),
      ("\x1b", "Your own question"),
      ("\r", "Close family · 1 of"),
    ],
  )
}
