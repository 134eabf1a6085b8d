// The lines under the answer: a lesson, a hint, a verdict or an explanation.
import extra/term_ui as ui
import extra/tui { Run, Style }
import ../app { App, Lit }
import ../connection { Step, main_ways }
import ../explain { Narrator, capitalized }
import ../kinship { Link }
import ../phrase
import ../quiz { Turn }
import ../terms { Term }
import ./palette

pub fn show(app: App) {
  turn = app.turn()
  narrator = Narrator { family: app.family, me: turn.question.me }
  if app.advice is some(advice) { return ui.text(advice, style: palette.trail) }
  match app.lit {
    some(lit) if lit.origin is :judged and turn.question.task is :judge(_, _) =>
      legend_verdict(narrator, turn, lit)
    some(lit) if lit.origin is :judged => verdict(narrator, turn, lit)
    some(lit) if app.is_previewing_part() => trail_so_far(narrator, lit)
    some(lit) => meaning(narrator, lit, "›", palette.trail)
    none if turn.mark is not none => solution(narrator, turn)
    none if turn.has_hint => hint(narrator, turn)
    none if turn.is_accepted => ask_for_more(narrator, turn)
    none => ui.text(turn.question.chapter.lesson, style: palette.muted)
  }
}

fn headed(heading: Str, style: Style, text: Str) {
  ui.styled_text([Run { text: heading, style }, Run { text: " {text}" }])
}

fn meaning(narrator: Narrator, lit: Lit, heading: Str, style: Style) {
  headed(heading, style, narrator.meaning(lit.answer, lit.tracing))
  if narrator.working(lit.answer, lit.tracing) is some(working) {
    ui.text(working, style: palette.muted)
  }
}

// A first term's count of generations would be false of the longer answer that it begins.
fn trail_so_far(narrator: Narrator, lit: Lit) {
  headed("›", palette.trail, narrator.meaning(lit.answer, lit.tracing))
  ui.text(narrator.trail(lit.tracing), style: palette.muted)
}

fn verdict(narrator: Narrator, turn: Turn, lit: Lit) {
  them = narrator.family.name(turn.question.them)
  match lit.tracing.verdict(turn.question.them) {
    :proved => {
      headed("✓ Yes!", palette.right, "{them} is your {phrase.answer_text(lit.answer)}.")
      if turn.mark is none { ask_for_more(narrator, turn) } else { solution(narrator, turn) }
    }
    :doubtful(doubt) => headed("? The tree can't prove that.", palette.trail, narrator.doubt(doubt))
    :not_shown => meaning(narrator, lit, "✗ That doesn't lead to {them}.", palette.wrong)
  }
}

fn ask_for_more(narrator: Narrator, turn: Turn) {
  way = turn.ways_named.first()
    else return ui.text("Now name two lines that go straight up to a shared ancestor, and down.")
  headed("{capitalized(narrator.term(way))}:", palette.strong, narrator.counts(way))
  has_twin = turn.question.connection.ways().any(other => {
    not other.is_same_way(way) and narrator.term(other) == narrator.term(way)
  })

  advice = if has_twin {
    "It has the same term, so spell it out as a chain."
  } else {
    "Can you name it?"
  }

  headed("There's another way.", palette.trail, advice)
}

fn legend_verdict(narrator: Narrator, turn: Turn, lit: Lit) {
  finding = match lit.tracing.verdict(turn.question.them) {
    :proved => "The tree proves the legend."
    :doubtful(_) => "The records can't tell."
    :not_shown => "The legend doesn't hold up. {narrator.meaning(lit.answer, lit.tracing)}"
  }

  if turn.is_accepted {
    headed("✓ Right!", palette.right, finding)
  } else {
    headed("✗ You missed this one.", palette.wrong, finding)
  }

  solution(narrator, turn)
}

fn solution(narrator: Narrator, turn: Turn) {
  match turn.question.connection {
    :by_blood(ways) => blood_solution(narrator, ways)
    :by_path(steps, everyday) => path_solution(narrator, steps, everyday)
  }
}

fn path_solution(narrator: Narrator, steps: [Step], everyday: Term?) {
  var answer = terms.chain_text(connection.chain_of(narrator.family, steps))
  if everyday is some(term) { answer.add(", or {term}") }
  headed("By the shortest path:", palette.way(0), "your {answer}.")
  ui.text(narrator.steps(steps))
}

fn blood_solution(narrator: Narrator, ways: [Link]) {
  for index, way in main_ways(ways) {
    term = narrator.term(way)
    heading = if index == 0 {
      capitalized(term)
    } else if way.kinship == ways[0].kinship {
      "The same again, which makes it double"
    } else {
      "Also {term}"
    }

    headed("{heading}:", palette.way(index), narrator.reasons(way))
  }

  if ways.size > 2 {
    others = Set.of(ways[2..].map(way => narrator.term(way)))
    headed("By other lines:", palette.strong, "{others.keys().join(", ")}.")
  }
}

fn hint(narrator: Narrator, turn: Turn) {
  match turn.question.connection {
    :by_blood(ways) => for index, way in main_ways(ways) {
      headed("Hint:", palette.way(index), narrator.counts(way))
    }
    :by_path(steps, _) => headed("Hint:", palette.way(0), narrator.stops(steps))
  }

  if turn.question.task is :judge(_, _) { return }
  ui.text("Whatever you type now lights up before you press Enter.", style: palette.muted)
}
