// The rules of a round: what's accepted, and what earns a star.
import ./family { Family, Id }
import ./generations { all_generations }
import ./kinship { Lane, Link, is_link }
import ./legends { Finding }
import ./questions { Question }
import ./terms { Chain }
import ./tracing { Tracing, Trail }
import ./truth
import ./ways { ways_between }

pub type Mark = unaided | helped | missed

// One question, and how the learner is getting on with it. It's over once it has a mark.
pub type Turn {
  pub readonly question: Question,
  pub readonly has_missed: Bool = false,
  pub readonly has_hint: Bool = false,
  pub readonly is_accepted: Bool = false,
  // These needn't be among the question's own ways, which leave some out.
  pub readonly ways_named: List<Link> = [],
  // The chains of the true answers so far, where two ways are asked for.
  chains_said: List<Chain> = [],
  pub readonly mark: Mark? = none,
}
  claim if @mark == :unaided { @is_accepted and not @has_missed and not @has_hint }
  claim if @mark is some(mark) { (mark is :missed) == not @is_accepted }
  // A star for two ways takes two different ones.
  claim if @mark == :unaided and @question.task is :name_two { @ways_named.size >= 2 }
  claim are_different(@ways_named)
  claim every method { @question == old @question }
  // A miss or a hint is never forgotten.
  claim every method {
    (@has_missed or not old @has_missed) and (@has_hint or not old @has_hint)
  }

spec fn are_different(ways: [Link]) -> Bool {
  every later in 0..ways.size {
    every earlier in 0..later {
      ways[earlier].kinship != ways[later].kinship or ways[earlier].tops() != ways[later].tops()
    }
  }
}

pub fn Turn.new(take question: Question) -> Turn {
  claim result.question == question and result.mark is none and result.ways_named.is_empty()
  claim not (result.has_missed or result.has_hint or result.is_accepted)

  Turn { question }
}

pub fn Turn.answer(edit self, family: Family, answer: [Chain]) -> Tracing {
  require @mark is none

  spec me = old @question.me
  spec them = old @question.them
  spec is_true = truth.describes(family, me, them, answer, :sure)

  // The tracing is of this answer, from the person who's asked.
  claim result.is_of(family, me, answer)

  // An answer is accepted just when it's true, which is when the tracing that's shown proves it.
  claim @is_accepted == (old @is_accepted or is_true)
  claim is_true == (result.described.get(them) is some(found) and found.doubt is none)

  // One that might be true is never held against the learner.
  claim @has_missed == (old @has_missed or not truth.describes(family, me, them, answer, :possible))
  claim @has_hint == old @has_hint

  // A true answer ends the question once enough ways are named, and earns a star if it's unaided.
  claim (@mark is not none)
    == (is_true and (@question.task is not :name_two or @ways_named.size >= 2))
  claim if @mark is not none and not old @has_missed and not @has_hint { @mark == :unaided }

  // A way is only counted if it's real and lies along a true answer's trail. Each of those is
  // counted, until there are two.
  claim (old @ways_named).is_prefix_of(@ways_named)
  claim every way in @ways_named {
    (old @ways_named).has(way)
      or (is_true
        and any lane in result.lanes_to(them, answer) { is_link(family, way, me, them, lane) })
  }

  claim every lane in result.lanes_to(them, answer) {
    if is_true { has_counted(@ways_named, family, me, them, lane) }
  }

  var traced = tracing.follow(family, @question.me, answer)
  match traced.verdict(@question.them) {
    :proved => {
      if @question.task is :name_two {
        @choose_trails(family, answer, edit traced)
        @chains_said.extend(answer)
      }

      @is_accepted = true
      add_ways(
        edit @ways_named,
        family,
        @question.me,
        @question.them,
        traced.lanes_to(@question.them, answer),
      )
      if @question.task is not :name_two or @ways_named.size >= 2 { @finish() }
    }
    :doubtful(_) => {}
    :not_shown => @has_missed = true
  }

  traced
}

// A chain, its first trail that has any way, and whether it fits another way too.
data Choice { chain: Chain, first: Trail, has_other: Bool }

// Sends each new chain of a true answer along a way that isn't named yet, if it fits one. A repeat
// takes the trail that it took before, and so names nothing new.
fn Turn.choose_trails(self, family: Family, answer: [Chain], edit traced: Tracing) {
  proved require traced.is_of(family, @question.me, answer)
  claim traced.is_of(family, @question.me, answer)

  (me, them) = (@question.me, @question.them)
  var choices = Set.of(answer).filter_map(chain => {
    first = try traced.find_trail(family, me, them, chain, named: [])
    has_other = traced.find_trail(family, me, them, chain, first.ways) is not none
    Choice { chain, first, has_other }
  })

  // A chain that fits just one way has to get it, wherever it comes in the answer.
  choices.sort_by(choice => (choice.has_other, terms.chain_text(choice.chain)))
  var named = copy @ways_named
  for Choice { chain, first, .. } in choices {
    trail = if @chains_said.has(chain) {
      first
    } else {
      traced.find_trail(family, me, them, chain, named) else first
    }

    named.extend(trail.ways)
    traced.reroute(them, answer, chain, trail.hops)
  }
}

spec fn has_counted(named: [Link], family: Family, me: Id, them: Id, lane: Lane) -> Bool {
  named.size >= 2 or every link: Link {
    if is_link(family, link, me, them, lane) {
      any way in named { way.is_same_way(link) }
    }
  }
}

fn add_ways(edit named: List<Link>, family: Family, me: Id, them: Id, lanes: [Lane]) {
  proved require are_different(named)
  claim are_different(named) and (old named).is_prefix_of(named)
  claim every way in named {
    (old named).has(way) or any lane in lanes { is_link(family, way, me, them, lane) }
  }

  claim every lane in lanes { has_counted(named, family, me, them, lane) }

  for lane in lanes {
    add_new(edit named, ways_between(family, me, them, all_generations, lane))
  }
}

fn add_new(edit named: List<Link>, ways: [Link]) {
  proved require are_different(named)
  claim are_different(named) and (old named).is_prefix_of(named)
  claim every way in named { (old named).has(way) or ways.has(way) }
  claim every way in ways {
    any other in named { other.is_same_way(way) }
  }

  for next in ways {
    if not named.any(other => other.is_same_way(next)) { named.push(next) }
  }
}

// With only three choices, a legend gets one try.
pub fn Turn.judge(edit self, family: Family, chosen: Finding) {
  require @mark is none

  claim @question.task is :judge(_, term)
    and @is_accepted == chosen.is_right(family, @question.me, @question.them, term)
  claim @mark is not none and @has_hint == old @has_hint and @has_missed == old @has_missed
  claim if @is_accepted and not @has_missed and not @has_hint { @mark == :unaided }

  :judge(_, said) = @question.task else panic("only a legend is judged")
  @is_accepted = chosen == legends.finding(family, @question.me, @question.them, said)
  @finish()
}

// The first request gives a hint, and the second gives the answer away.
pub fn Turn.ask_for_help(edit self) {
  require @mark is none

  claim @has_hint and (@mark is not none) == old @has_hint
  claim @is_accepted == old @is_accepted
    and @has_missed == old @has_missed
    and @ways_named == old @ways_named

  if @has_hint { @finish() } else { @has_hint = true }
}

fn Turn.finish(edit self) {
  proved require @question.task is not :name_two or @ways_named.size >= 2 or @has_hint

  @mark = if not @is_accepted {
    :missed
  } else if @has_missed or @has_hint {
    :helped
  } else {
    :unaided
  }
}

pub type Quiz { pub turns: List<Turn>, pub readonly at: Size = 0 }

pub fn Quiz.new(questions: [Question]) -> Quiz {
  Quiz { turns: questions.map(question => Turn.new(question)) }
}

pub fn Quiz.is_over(self) -> Bool { @at >= @turns.size }
pub fn Quiz.turn(self) -> edit Turn { @turns[@at] }

pub fn Quiz.advance(edit self) {
  require @turn().mark is not none

  @at += 1
}
