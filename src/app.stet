// The state of a sitting: the round in play, what's being typed, and the answer that's lit.
import random
import ./family { Family, Id }
import ./invent
import ./legends { Finding }
import ./phrase { Answer, Reading }
import ./questions
import ./quiz { Quiz, Turn }
import ./tracing { Tracing }
import ./truth
import ./words

pub type Origin =
  | typing
  | judged
  | explored  // It was entered after the question was over.

// `progress` is how many hops of each route have been drawn so far.
pub data Lit { answer: Answer, tracing: Tracing, origin: Origin, progress: Size = 0 }

pub fn Lit.is_moving(self) -> Bool {
  @tracing.furthest().any((_, route) => route.hops.size > @progress)
}

// A question of the learner's own, and what the round had lit when it was left.
data Aside { turn: Turn, round_lit: Lit? }

pub type App {
  rng: random.Rng,
  is_invented: Bool,
  fixed_me: Id?,  // Who every question is put to, if that was chosen.
  pub readonly family: Frozen<Family>,
  pub readonly quiz: Quiz,
  aside: Aside? = none,
  pub readonly typed: Text = "",
  pub readonly lit: Lit? = none,
  pub readonly advice: Text? = none,
}
  // What's lit is never left over from another answer, question or family.
  claim if @lit is some(lit) { is_current(lit, @family, @quiz, @aside) }
  claim if @aside?.round_lit is some(lit) { is_current(lit, @family, @quiz, none) }
  // Nothing that's done in a question of one's own changes the round.
  claim every method except [editable_turn] {
    if old @aside is not none { @quiz == old @quiz }
  }

spec fn is_current(lit: Lit, family: Family, quiz: Quiz, aside: Aside?) -> Bool {
  if aside is some(own) {
    return lit.tracing.is_of(family, own.turn.question.me, lit.answer)
  }

  quiz.turns.get(quiz.at) is some(turn) and lit.tracing.is_of(family, turn.question.me, lit.answer)
}

pub data NothingToAsk {}

pub NothingToAsk is Shown {
  fn text(self) -> Text { "it has no blood relatives to ask about" }
}

pub fn App.new(take loaded: Family?, seed: Int, fixed_me: Id? = none) -> App {
  var rng = random.new(seed)
  is_invented = loaded is none
  family = loaded else invent.new_family(edit rng)
  quiz = Quiz.new(questions.choose(family, edit rng, fixed_me))
  if quiz.is_over() { fail NothingToAsk {} }
  App { rng, is_invented, fixed_me, family: Frozen.of(family), quiz }
}

// The question that's on the screen.
pub fn App.turn(self) -> read Turn { @editable_turn() }

fn App.editable_turn(self) -> edit Turn {
  if edit @aside is some(own) { own.turn } else { @quiz.turn() }
}

pub fn App.is_aside(self) -> Bool { @aside is not none }
pub fn App.is_at_summary(self) -> Bool { @aside is none and @quiz.is_over() }

// Who "you" are. At the round's end, that's who you were last.
pub fn App.me(self) -> Id {
  if @is_at_summary() { @quiz.turns[@quiz.turns.size - 1].question.me } else { @turn().question.me }
}

// It fails with an Obstacle, and changes nothing, if there's nothing to draw.
pub fn App.ask_about(edit self, them: Id) {
  claim @quiz == old @quiz
  claim if fails { identical(self, old self) }
  claim if succeeds { @turn().question.them == them and @turn().mark is none }

  // A question of one's own would give the round's answer away.
  if not @quiz.is_over() and @quiz.turn().mark is none and @quiz.turn().question.them == them {
    return @return_to_round()
  }

  turn = Turn.new(questions.about(@family, @me(), them))
  @return_to_round()
  round_lit = @lit.take()
  @clear()
  @aside = Aside { turn, round_lit }
}

pub fn App.return_to_round(edit self) {
  own = @aside.take() else return
  (@typed, @lit, @advice) = ("", own.round_lit, none)
}

pub fn App.play_again(edit self) {
  require not @is_aside()

  @clear()
  if @is_invented { @family = Frozen.of(invent.new_family(edit @rng)) }
  @quiz = Quiz.new(questions.choose(@family, edit @rng, @fixed_me))
}

// While a question is open, the last term stays dark until Enter, or it would give the verdict
// away. A hint lifts that.
fn App.previewed(self) -> Answer? {
  if (@turn().has_hint or @turn().mark is not none) and readable(@typed) is some(whole) {
    return whole
  }

  readable(try words.finished_steps(@typed))
}

// Whether more has been typed than is lit.
pub fn App.is_previewing_part(self) -> Bool {
  @lit is some(lit) and lit.origin is :typing and readable(@typed) != lit.answer
}

fn readable(typed: Str) -> Answer? {
  phrase.parse(typed) catch _ { none }
}

pub fn App.set_typed(edit self, typed: Str) {
  @typed = typed
  @advice = none
  answer = @previewed() else {
    if @lit?.origin == :typing { @lit = none }
    return
  }

  if @lit?.answer != answer { @trace_answer(answer, :typing) }
}

fn App.trace_answer(edit self, answer: Answer, origin: Origin) {
  @light(Lit { answer, tracing: tracing.follow(@family, @turn().question.me, answer), origin })
}

// A chain that grows carries on from where it had got to.
fn App.light(edit self, take next: Lit) {
  proved require is_current(next, @family, @quiz, @aside)

  if @lit is some(last)
      and last.origin is :typing
      and last.tracing.stages.size < next.tracing.stages.size {
    next.progress = last.progress
  }

  @lit = next
}

pub fn App.animate(edit self) {
  if edit @lit is some(lit) { lit.progress += 1 }
}

const name_just_one = "“And” joins two ways. For a couple, name just one, as in uncle's son."

// Couples aren't read, so an answer with one isn't held against the learner.
spec fn is_spared(family: Family, turn: Turn, said: Reading) -> Bool {
  said.has_couple
    and turn.mark is none
    and not truth.describes(family, turn.question.me, turn.question.them, said.answer, :possible)
}

fn App.would_miss(self, answer: Answer) -> Bool {
  question = @turn().question
  tracing.follow(@family, question.me, answer).verdict(question.them) is :not_shown
}

pub fn App.enter(edit self) {
  // The whole of what was typed is lit, unless it's spared, and is judged if the question is open.
  spec before = old @turn()
  claim if not (old @typed).is_blank() and phrase.reading(old @typed) returns said {
    (@lit?.answer == said.answer or is_spared(@family, before, said))
      and @turn().is_accepted
        == (before.is_accepted
          or (before.mark is none
            and truth.describes(
              @family, before.question.me, before.question.them, said.answer, :sure,
            )))
  }

  // It's a miss just when it's neither true nor in doubt and has no couple, and it never counts as
  // a hint.
  claim if not (old @typed).is_blank() and phrase.reading(old @typed) returns said {
    @turn().has_hint == before.has_hint
      and @turn().has_missed
        == (before.has_missed
          or (before.mark is none
            and not said.has_couple
            and not truth.describes(
              @family, before.question.me, before.question.them, said.answer, :possible,
            )))
  }

  // A couple that's spared gets advice, costs nothing, and stays to be mended.
  claim if not (old @typed).is_blank()
      and phrase.reading(old @typed) returns said
      and is_spared(@family, before, said) {
    @advice == name_just_one
      and @quiz.turns == old @quiz.turns
      and @turn() == before
      and @typed == old @typed
  }

  // What can't be read costs nothing.
  claim if phrase.reading(old @typed) fails _ {
    @quiz.turns == old @quiz.turns and ((old @typed).is_blank() or @turn() == before)
  }

  is_open = @turn().mark is none
  if @typed.is_blank() {
    if is_open { return }
    if @is_aside() { return @return_to_round() }
    @clear()
    return @quiz.advance()
  }

  Reading { answer, has_couple } = phrase.reading(@typed) catch unreadable {
    @advice = unreadable.advice
    return
  }

  if is_open and has_couple and @would_miss(answer) {
    @advice = name_just_one
    return
  }

  @typed = ""
  if is_open {
    traced = @editable_turn().answer(@family, answer)
    @light(Lit { answer, tracing: traced, origin: :judged })
  } else {
    @trace_answer(answer, :explored)
  }
}

pub fn App.ask_for_help(edit self) {
  if @turn().mark is none { @editable_turn().ask_for_help() }
  @return_to_question()
}

pub fn App.judge(edit self, chosen: Finding) {
  // The choice that was made is the one that's marked, against the legend that was told.
  spec question = old @turn().question
  claim question.task is :judge(_, said)
    and @turn().is_accepted == chosen.is_right(@family, question.me, question.them, said)

  @editable_turn().judge(@family, chosen)
  @return_to_question()
}

// Once a legend has been judged, it's traced like an answer.
fn App.return_to_question(edit self) {
  @clear()
  if @turn().mark is not none and @turn().question.task is :judge(_, said) {
    @trace_answer([[said]], :judged)
  }
}

fn App.clear(edit self) { (@typed, @lit, @advice) = ("", none, none) }
