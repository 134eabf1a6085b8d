// What the screen shows, and what each key does.
import extra/term_ui as ui
import extra/tui { Run, Style }
import ../app { App }
import ../family { Sex }
import ../legends { Finding }
import ../questions { Chapter }
import ../quiz { Mark, Turn }
import ./feedback
import ./guide
import ./palette
import ./people { PeopleList }
import ./tree { TreeView }

const title = "Who Is She to Me"
const hop_time = 90ms

// This is fixed, so that a long question or explanation doesn't make the tree move.
const question_lines = 8

pub type Screen {
  pub readonly app: App,
  tree: TreeView,
  aside_tree: TreeView,  // With its own, the round's tree stays where it was panned.
  people: PeopleList? = none,
  is_guide_open: Bool = false,
}

pub fn Screen.new(take app: App) -> Screen {
  Screen { app, tree: TreeView.new(), aside_tree: TreeView.new() }
}

pub fn Screen.show(edit self) {
  is_away = @people is not none or @app.is_aside()
  if @people is none { @show_quiz_or_guide() } else { @show_people() }
  if is_away { keep_round_scroll(@app) }
}

fn Screen.show_people(edit self) {
  var is_picked = false
  ui.column(height: :fill, padding: (1, 0), () => {
    ui.label(title, style: palette.strong)
    if edit @people is some(people) { is_picked = people.show(edit @app) }
    key_line([("↑ ↓", "choose"), ("Enter", "pick"), ("Esc", "go back")])
  })

  if is_picked { @aside_tree = TreeView.new() }
  if is_picked or ui.is_pressed(:escape) { @people = none }
}

fn Screen.show_quiz_or_guide(edit self) {
  // After some typing, a question mark is only the end of a hesitant answer.
  ui.intercept_keys(event => {
    toggles = match event {
      :key(:char('?'), _) => @app.typed.is_empty()
      :key(:escape | :enter, _) => @is_guide_open
      else => false
    }

    if toggles { @is_guide_open = not @is_guide_open }
    toggles
  })

  if not @is_guide_open { return @show_quiz() }
  guide.show()
  ui.label("Esc goes back to the quiz", style: palette.muted)
}

fn Screen.show_quiz(edit self) {
  ui.intercept_keys(event => {
    opens_list = event is :key(:char('/'), _) and @app.typed.is_empty()
    if opens_list { @people = PeopleList.new(@app) }
    opens_list
  })

  edit app = @app
  ui.column(height: :fill, padding: (1, 0), () => {
    header(app)
    if app.is_at_summary() {
      @tree = TreeView.new()  // The next round may have another family.
      summary(edit app)
    } else {
      if app.is_aside() { @aside_tree.show(app) } else { @tree.show(app) }
      ui.column(height: :fixed(question_lines), () => question_area(edit app))
    }

    key_line(keys(app) + other_keys(app))
  })

  if ui.is_pressed(:escape) {
    if not app.typed.is_empty() {
      app.set_typed("")
    } else if app.is_aside() {
      app.return_to_round()
    } else {
      ui.quit()
    }
  }
}

table symbol(mark: Mark?) -> (Str, Style) {
  some(:unaided) => ("★", palette.trail)
  some(:helped)  => ("✓", palette.right)
  some(:missed)  => ("✗", palette.wrong)
  none           => ("·", palette.muted)
}

fn marks(turns: [Turn]) -> List<Run> {
  turns.map(turn => {
    (text, style) = symbol(turn.mark)
    Run { text, style }
  })
}

fn header(app: App) {
  ui.row(gap: 3, () => {
    ui.label(title, style: palette.strong)
    if app.is_aside() {
      ui.label(app.turn().question.chapter.title)
    } else if not app.quiz.is_over() {
      ui.label("{app.turn().question.chapter.title} · {app.quiz.at + 1} of {app.quiz.turns.size}")
    }

    ui.styled_text(marks(app.quiz.turns), wraps: false, align: :right, width: :fill)
  })
}

fn question_area(edit app: App) {
  question_line(app)
  if is_judging(app.turn()) { choice_line(edit app) } else { answer_line(edit app) }
  if app.is_at_summary() { return }
  scrolling(if app.is_aside() { "aside" } else { "{app.quiz.at}" }, () => feedback.show(app))
  if app.lit?.is_moving() == true and ui.every("trace", hop_time) { app.animate() }
  if ui.is_pressed(:tab) { app.ask_for_help() }
}

fn scrolling(name: Str, children: fn()) {
  ui.component(name, () => ui.scroll("feedback", takes_focus: false, children))
}

// A widget that isn't drawn forgets how far it was scrolled, so the round's stays on the screen
// with no height, around a blank that's taller than any explanation.
fn keep_round_scroll(app: App) {
  ui.column(height: :fixed(0), () => {
    scrolling("{app.quiz.at}", () => ui.column(height: :fixed(1000), () => {}))
  })
}

// `ui.key_help` would leave out Enter, since the input takes that key.
fn key_line(all: [(Text, Text)]) {
  var runs = List<Run>()
  for (key, action) in all {
    runs += [
      Run { text: key, style: palette.strong },
      Run { text: " {action}   ", style: palette.muted },
    ]
  }

  ui.styled_text(runs, wraps: false)
}

fn keys(app: App) -> List<(Text, Text)> {
  if app.is_at_summary() { return [("Enter", "play again")] }
  turn = app.turn()
  if turn.mark is not none {
    onward = if app.is_aside() { "go back" } else { "next" }
    return [("Enter", if app.typed.is_blank() { onward } else { "trace" }), ("Tab", "explain")]
  }

  [
    (if is_judging(turn) { "y n c" } else { "Enter" }, "answer"),
    ("Tab", if turn.has_hint { "show me" } else { "hint" }),
  ]
}

fn other_keys(app: App) -> List<(Text, Text)> {
  if not app.typed.is_empty() { return [("Esc", "clear")] }
  [
    ("/", "ask about anyone"),
    ("?", "guide"),
    ("Esc", if app.is_aside() { "go back" } else { "quit" }),
  ]
}

fn question_line(app: App) {
  question = app.turn().question
  me = Run { text: app.family.name(question.me), style: palette.me }
  them = Run { text: app.family.name(question.them), style: palette.them }
  (before, after) = match question.task {
    :name_one => ("Who is", "to you?")
    :name_two => ("Name two ways that", "is related to you.")
    :judge(source, said) => ("{source} that", "is your {said}. Is that so?")
  }

  ui.styled_text([
    Run { text: "You are " },
    me,
    Run { text: ". {before} " },
    them,
    Run { text: " {after}" },
  ])
}

fn is_judging(turn: Turn) -> Bool { turn.mark is none and turn.question.task is :judge(_, _) }

fn choice_line(edit app: App) {
  var runs = List<Run>()
  for finding in Finding.all {
    runs += [
      Run { text: "[{finding.key}]", style: palette.strong },
      Run { text: " {finding.label}   " },
    ]
    if ui.is_pressed(:char(finding.key)) { app.judge(finding) }
  }

  ui.styled_text(runs)
}

table opening(sex: Sex?) -> Str {
  some(:female) => "She is my"
  some(:male)   => "He is my"
  none          => "They are my"
}

fn answer_line(edit app: App) {
  is_open = app.turn().mark is none
  ui.row(gap: 1, () => {
    prompt = if is_open { opening(app.family.sex(app.turn().question.them)) } else { "Show me my" }
    ui.label(prompt, style: palette.strong)
    var typed = copy app.typed
    placeholder = if is_open { "" } else { "(try any term, or press Enter to go on)" }
    is_entered = ui.text_input("answer", edit typed, placeholder: placeholder)
    if typed != app.typed { app.set_typed(typed) }
    if is_entered { app.enter() }
  })
}

fn summary(edit app: App) {
  turns = app.quiz.turns
  ui.spacer()
  ui.overlay(:center, () => ui.panel("The end of the round", padding: (2, 1), () => {
    for chapter in Chapter.all {
      asked = turns.filter(turn => turn.question.chapter == chapter)
      if not asked.is_empty() {
        ui.styled_text([Run { text: chapter.title.pad_end(20) }] + marks(asked))
      }
    }

    ui.label("")
    right = turns.count(turn => turn.mark != :missed)
    stars = turns.count(turn => turn.mark == :unaided)
    ui.text(
      "You got {right} of {turns.size}, and {stars} at the first try with no hint.",
      style: palette.strong,
    )
  }))

  if ui.is_pressed(:enter) { app.play_again() }
}
