// The rules of a round: what's accepted, and what earns a star.
import ./family { Family }
import ./kinship { Lane, Link }
import ./legends { Finding }
import ./questions { Question }
import ./relatives
import ./terms { Chain }
import ./tracing { Tracing }

pub type Mark = unaided | helped | missed

// One question, and how the learner is getting on with it. It's over once it has a mark.
pub type Turn {
  pub readonly question: Question,
  pub readonly has_missed: Bool = false,
  pub readonly has_hint: Bool = false,
  pub readonly is_accepted: Bool = false,
  // These needn't be among `question.ways`, which leaves some out.
  pub readonly ways_named: List<Link> = [],
  pub readonly mark: Mark? = none,
}
  claim if @mark == :unaided { @is_accepted and not @has_missed and not @has_hint }
  claim if @mark is some(mark) { (mark is :missed) == not @is_accepted }
  // A miss or a hint is never forgotten.
  claim every method {
    (@has_missed or not old @has_missed) and (@has_hint or not old @has_hint)
  }

pub fn Turn.new(take question: Question) -> Turn { Turn { question } }

pub fn Turn.answer(edit self, family: Family, answer: [Chain]) -> Tracing {
  require @mark is none

  // An answer is accepted just when the tracing that's shown proves it.
  claim @is_accepted
    == (old @is_accepted
      or (result.described.get(@question.them) is some(found) and found.doubt is none))

  // One that might be true is never held against the learner.
  claim @has_missed == (old @has_missed or not result.described.has(@question.them))

  traced = tracing.follow(family, @question.me, answer)
  match traced.verdict(@question.them) {
    :proved => {
      @is_accepted = true
      for lane in traced.lanes_to(@question.them, answer) {
        add_ways(edit @ways_named, family, @question, lane)
      }

      if @question.task is not :name_two or @ways_named.size >= 2 { @finish() }
    }
    :doubtful(_) => {}
    :not_shown => @has_missed = true
  }

  traced
}

fn add_ways(edit named: List<Link>, family: Family, question: Question, lane: Lane) {
  ways = relatives.ways_between(family, question.me, question.them, relatives.all_generations, lane)
  for way in ways {
    if not named.any(other => other.is_same_way(way)) { named.push(way) }
  }
}

// With only three choices, a legend gets one try.
pub fn Turn.judge(edit self, family: Family, chosen: Finding) {
  require @mark is none

  :judge(_, said) = @question.task else panic("only a legend is judged")
  @is_accepted = chosen == legends.finding(family, @question.me, @question.them, said)
  @finish()
}

// The first request gives a hint, and the second gives the answer away.
pub fn Turn.ask_for_help(edit self) {
  require @mark is none

  claim @has_hint

  if @has_hint { @finish() } else { @has_hint = true }
}

fn Turn.finish(edit self) {
  @mark = if not @is_accepted {
    :missed
  } else if @has_missed or @has_hint {
    :helped
  } else {
    :unaided
  }
}

pub type Quiz { pub turns: List<Turn>, pub readonly at: Size = 0 }

pub fn Quiz.new(questions: [Question]) -> Quiz {
  Quiz { turns: questions.map(question => Turn.new(question)) }
}

pub fn Quiz.is_over(self) -> Bool { @at >= @turns.size }
pub fn Quiz.turn(self) -> edit Turn { @turns[@at] }

pub fn Quiz.advance(edit self) {
  require @turn().mark is not none

  @at += 1
}
