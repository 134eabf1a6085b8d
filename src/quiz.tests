import random
import ./fixtures { harbour, id_of, tangle }
import ./invent
import ./phrase
import ./relatives

fn question_on(me: Str, them: Str) -> Question {
  family = harbour()
  (from, to) = (id_of(family, me), id_of(family, them))
  Question {
    chapter: :cousins,
    me: from,
    them: to,
    ways: relatives.ways_between(family, from, to, 6),
  }
}

fn mark_after(question: Question, inputs: [Str]) -> Mark? {
  var turn = Turn.new(question)
  for input in inputs {
    if input == "help" {
      turn.ask_for_help()
    } else {
      _ = turn.answer(harbour(), phrase.parse(input))
    }
  }

  turn.mark
}

test "a star takes a right answer with no miss and no hint" {
  question = question_on("Dora", "Hope")
  expect mark_after(question, [each("first cousin", "mother's brother's daughter")]) == :unaided
  expect mark_after(question, [each("second cousin", "help")]) is none
  expect mark_after(question, [each("second cousin", "help"), "first cousin"]) == :helped
  expect mark_after(question, ["help", "help"]) == :missed
}

test "half-sister isn't accepted or punished when a parent is missing" {
  question = question_on("Kit", "Lena")
  expect mark_after(question, ["half-sister"]) is none
  expect mark_after(question, ["half-sister", "sister"]) == :unaided
}

test "a chain through an unknown parent is a miss, and so is “cousin” for a second cousin" {
  expect mark_after(question_on("Kit", "Lena"), ["father's child", "sister"]) == :helped
  expect mark_after(question_on("Nell", "Kit"), ["cousin", "second cousin"]) == :helped
}

test "every answer that the quiz would give is accepted" (seed: u32, is_invented: Bool) {
  var rng = random.new(seed)
  family = if is_invented { invent.new_family(edit rng) } else { tangle(seed, 12) }
  for question in questions.choose(family, edit rng) {
    for way in question.ways {
      var turn = Turn.new(question)
      _ = turn.answer(
        family,
        phrase.parse("{terms.term_for(way.kinship, family.sex(question.them))}"),
      )
      expect turn.is_accepted
    }
  }
}

test "a question about two ways takes both, in either order or at once" {
  question = Question { ..question_on("Gus", "Hope"), task: :name_two }
  (one, other) = ("father's brother's daughter", "mother's mother's daughter's daughter")
  expect mark_after(question, [one, other]) == :unaided
  expect mark_after(question, ["maternal cousin", "paternal cousin"]) == :unaided
  expect mark_after(question, ["double first cousin"]) == :unaided
  expect mark_after(question, ["{one} and {other}"]) == :unaided
}

test "the same way twice, or a detour, is accepted but isn't a second way" {
  question = Question { ..question_on("Gus", "Hope"), task: :name_two }
  again = each("paternal cousin", "father's brother's wife's daughter")
  expect mark_after(question, ["father's brother's daughter", again]) is none
  expect mark_after(question, [again, "double cousin"]) == :unaided
  expect mark_after(question, [again, "help", "help"]) == :helped
}
