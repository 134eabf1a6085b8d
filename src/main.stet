// who-is-she [FILE] [--seed N] [--me WORDS]
import cli
import io
import screen_io { ScreenIo }
import system
import terminal
import extra/term_ui as ui
import ./app { App, NothingToAsk }
import ./family_text
import ./gedcom
import ./identity
import ./screen/view { Screen }

// A quiz on how the people in a family are related.
data Options {
  file: cli.File?,  // a family, as text or GEDCOM. Without it, one is invented
  seed: Int?,       // the same number gives the same family and questions
  me: Text?,        // who you are in FILE, by name, year or ID
}

Options is cli.Cli { file as "FILE", me as "--me WORDS" }

// How long the program has to finish after a signal such as SIGTERM.
const time_to_stop = 5s

fn start(options: Options) -> App {
  seed = options.seed else Random.below(1 << 32)
  if options.file is none and options.me is not none { fail identity.Refusal.no_file }
  file = options.file else return App.new(none, seed)
  contents = io.read_text(file.path())
  text = contents.trim_prefix("\u{feff}")
  family = if gedcom.is_gedcom(text) { gedcom.parse(text) } else { family_text.parse(text) }
  me = identity.find(family, options.me else return App.new(family, seed))
  name = family.name(me)
  App.new(family, seed, me) catch NothingToAsk(_) { fail identity.Refusal.nothing_to_ask(name) }
}

// Takes over the terminal, runs the view until it ends, and then puts the terminal back.
fn run_on_screen(take app: App) -> ui.Ending {
  var state = Screen.new(app)
  (ending, received) = terminal.full_screen(time_to_stop, screen => with ScreenIo = screen.io() {
    ui.run(
      edit state,
      ui.Options { uses_mouse: false },
      (edit draft, edit provider) => with ui.View = edit provider { draft.show() },
    )
  })

  // If a signal stopped the program, it exits by that signal once main has returned.
  if received is some(signal) { Signals.exit_with_signal(signal) }
  ending
}

fn main() -> u8 {
  options = cli.read<Options>("who-is-she") catch e { return cli.report(e) }
  var app = start(options) catch e {
    if e is identity.Refusal(refusal) {
      io.print_error("who-is-she: {refusal}")
      return 1
    }

    return io.report(1, "who-is-she: can't load the family: {system.unquoted_line("{e}")}")
  }

  ending = run_on_screen(app) catch e {
    return io.report(1, "who-is-she: can't use the terminal: {e}")
  }

  match ending {
    :quit => 0
    :interrupted => 130  // as a shell reports Ctrl-C
  }
}
