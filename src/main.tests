// These tests run the real main on a fake terminal. Time is simulated, so waiting takes no time.
import random
import sockets { FakeSignals }
import system { FakeDisk, FakeEnv, FakeLog, FakeStdin, FakeStdout }
import unix { FakeStderr, FakeTerminal }
import ./fixtures { cluttered, gedcom_file, harbour_file, household_file, prices_file }

with Env = FakeEnv.new(),
  Fs, Disk = FakeDisk.new(),
  Log = FakeLog.new(),
  Signals = FakeSignals.new(),
  Stderr = FakeStderr {},
  Stdin = FakeStdin { input: [], stays_open: true },
  Stdout, Console = FakeStdout.new(),
  Terminal = FakeTerminal.new()

test "Esc quits, and the terminal is put back" {
  // If the key were lost, the program would rightly keep running.
  run_as_written()
  Stdin.after(2s, "\x1b")
  expect main() == 0 and Terminal.mode is :normal
  expect Stdout.out.contains("Who Is She to Me")
}

test "Ctrl-C isn't a success" {
  run_as_written()
  Stdin.after(1s, "\x03")
  expect main() == 130
}

test "the terminal is put back after SIGTERM" {
  run_as_written()  // If the signal were lost, the program would rightly keep running.
  Signals.after(1s, :term)
  _ = main()
  expect Terminal.mode is :normal and Signals.exit_signal == :term
}

test "it says so if there's no terminal" {
  Terminal.attached = false
  expect main() == 1 and Log.lines.any(line => line.contains("can't use the terminal"))
}

// Runs main on a file with these contents, and presses Esc after a second.
fn run_on(contents: [u8], options: List<Text> = []) -> u8 {
  Env.arguments = ["ours"] + options
  Fs.files["ours"] = copy contents
  Stdin.after(1s, "\x1b")
  main()
}

fn is_refusal(code: u8) -> Bool { code == 1 and Stdout.out.is_empty() }

test "a family is loaded from the file that's named" {
  run_as_written()
  expect run_on("\u{feff}Wilhelmina: Bartholomew") == 0 and Stdout.out.contains("Wilhelmina")
}

test "a file that's missing or impossible is reported, and no screen is drawn" {
  (name, reason) =
    each(("loop.txt", "Al would be their own ancestor"), ("none.txt", "no such file"))
  Env.arguments = [name]
  Fs.files["loop.txt"] = copy "Al: Al".bytes
  expect is_refusal(main()) and Log.lines.any(line => line.contains(reason))
}

test "a text file that calls a parent unknown is refused, with what to write" {
  father = each("Unknown", "n.n.", "Unknown Father (m)")
  expect is_refusal(run_on("Ann (f) + Hal (m): Dora (f)\nAnn + {father}: Fay (f)"))
  expect Log.lines.any(line => line.contains("line 2") and line.contains("write ?"))
}

// What main says as it refuses a file.
fn refusal_of(contents: Str) -> Text {
  if is_refusal(run_on(contents)) { Log.lines.join("\n") } else { "accepted" }
}

test "siblings with no parents are refused if one has a parent or a sibling elsewhere" {
  people = "0 @A@ INDI;1 NAME Ann;0 @C@ INDI;1 NAME Cy;0 @D@ INDI;1 NAME Di"
  families = "0 @F@ FAM;1 WIFE @A@;1 CHIL @C@;0 @G@ FAM;1 CHIL @C@;1 CHIL @D@"
  (contents, start) = each(
    ("? + ?: Cy (m), Di (f)\nAnn (f): Cy", "line 1: Cy and Di"),
    ("Ann (f): Cy\n? + ?: Cy (m), Di (f)", "line 2: Cy and Di"),
    ("? + ?: Cy, Di\n? + ?: Di, Ed", "line 1: Di and Cy"),
    ("? + ?: Di, Ed\n? + ?: Cy, Di", "line 1: Di and Ed"),
    ("? + ?: Cy, Di, Ed\nAnn: Cy, Di", "line 1: Cy and Ed"),
    (gedcom_file("{people};{families}"), "line 11: Cy and Di"),
  )
  said = refusal_of(contents)
  expect said.contains(start) and said.contains("record the parent that they share")
}

test "a # that looks like part of a name is refused" {
  expect refusal_of("Al + Bea: John #1, Cy").contains("line 1: # starts a comment")
}

test "a GEDCOM file with no last line is refused" {
  whole = gedcom_file("0 @A@ INDI;1 NAME Ann;0 @C@ INDI;1 NAME Cy;0 @F@ FAM;1 WIFE @A@;1 CHIL @C@")
  expect refusal_of(whole.trim_suffix("0 TRLR"))
    .contains("no 0 TRLR line, so the file may be cut short")
}

// Who the first question is put to, or else what main says as it exits with 1.
fn run_as(words: Str, contents: [u8]) -> Text {
  run_as_written()
  code = run_on(contents, ["--me", words])
  if is_refusal(code) { return Stderr.bytes.utf8_lossy() }
  app = start(cli.read<Options>("who-is-she"))
  "{app.family.name(app.turn().question.me)}, exit {code}"
}

const johns = "Al (m) + Bea (f): John, John Jr\nCy + Di"

test "--me finds one person, and a text file's exact name wins" {
  (words, contents, name) = each(
    (each("Fay", "fay"), harbour_file.utf8_lossy(), "Fay"),
    (each("John", "JOHN"), "{johns}", "John"),
    ("John Price", "Al + Bea: John\u{a0}Price, John Price Jr", "John Price"),
    ("jr", "{johns}", "John Jr"),
    ("jones", "Al + Bea: Cy, Ann Smith-Jones", "Ann Smith-Jones"),
    ("Ann Jones", "Al + Bea: Ann Smith-Jones, Ann Jones", "Ann Jones"),
    (each("Price 1805", "@I3@"), prices_file(), "John Price c.1805"),
    ("Ann", prices_file(), "Ann Price"),
  )
  expect run_as(words, contents) == "{name}, exit 0"
}

test "an exact name wins, whatever invisible characters and spaces it has" (seed: u32) {
  var rng = random.new(seed)
  (written, typed) = (cluttered(edit rng, "John Price"), cluttered(edit rng, "John Price"))
  expect run_as(typed, "Al + Bea: John Price Jr, {written}") == "John Price, exit 0"
}

test "--me is refused with no file" {
  Env.arguments = ["--me", "Fay"]
  expect main() == 1 and Stderr.bytes.contains("--me needs a FILE")
}

test "--me is refused with no match, several, or nothing to ask" {
  (words, reason) = each(
    ("Zed", "matches nobody"),
    ("Jo", "\n  John, child of Al and Bea\n  John Jr, child of Al and Bea\n"),
    ("Cy", "there's nothing to ask Cy"),
  )
  expect run_as(words, johns).contains(reason)
}

test "several matches are counted, and listed with their years, IDs and parents" {
  expect run_as("john price", prices_file()).lines() == [
    "who-is-she: --me matches 3 people, so add more of the name, a year or an ID:",
    "  John Price b.1780 @I1@",
    "  John Price c.1805 @I3@, child of John Price b.1780 and Mary Rees",
    "  John Price @I4@, child of John Price b.1780 and Mary Rees",
  ]
}

test "ten matches are listed at most, and an exact name doesn't win in GEDCOM" {
  said = run_as("Al", household_file([("Al", "")] + List.filled(11, ("Al /Lee/", ""))))
  expect said.contains("matches 12 people")
  expect said.lines().size == 12 and said.ends_with("and 2 more\n")
}
