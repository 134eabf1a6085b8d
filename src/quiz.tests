import random
import ./fixtures { harbour, id_of, tangle }
import ./invent
import ./phrase
import ./relatives

fn question_on(me: Str, them: Str) -> Question {
  family = harbour()
  (from, to) = (id_of(family, me), id_of(family, them))
  Question {
    chapter: :cousins,
    me: from,
    them: to,
    ways: relatives.ways_between(family, from, to, 6),
  }
}

fn mark_after(question: Question, inputs: [Str]) -> Mark? {
  var turn = Turn.new(question)
  for input in inputs {
    if input == "help" {
      turn.ask_for_help()
    } else {
      _ = turn.answer(harbour(), phrase.parse(input))
    }
  }

  turn.mark
}

test "a star takes a right answer with no miss and no hint" {
  question = question_on("Dora", "Hope")
  expect mark_after(question, [each("first cousin", "mother's brother's daughter")]) == :unaided
  expect mark_after(question, [each("second cousin", "help")]) is none
  expect mark_after(question, [each("second cousin", "help"), "first cousin"]) == :helped
  expect mark_after(question, ["help", "help"]) == :missed
}

test "half-sister isn't accepted or punished when a parent is missing" {
  question = question_on("Kit", "Lena")
  expect mark_after(question, ["half-sister"]) is none
  expect mark_after(question, ["half-sister", "sister"]) == :unaided
}

test "every answer that the quiz would give is accepted" (seed: u32, is_invented: Bool) {
  var rng = random.new(seed)
  family = if is_invented { invent.new_family(edit rng) } else { tangle(seed, 12) }
  for question in questions.choose(family, edit rng) {
    for way in question.ways {
      var turn = Turn.new(question)
      _ = turn.answer(
        family,
        phrase.parse("{terms.term_for(way.kinship, family.sex(question.them))}"),
      )
      expect turn.is_accepted
    }
  }
}
