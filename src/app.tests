import random
import ./family_text
import ./fixtures { give_up, harbour, id_of, tangle }
import ./model { Kin }

// Its only question is about Ann and Bea, one way round or the other.
fn small_app() -> App { App.new(family_text.parse("Ann (f): Bea (f)"), 1) }

fn App.right_and_wrong(self) -> (Text, Text) {
  if @turn().question.me == 1 { ("mother", "daughter") } else { ("daughter", "mother") }
}

fn App.say(edit self, typed: Str) {
  @set_typed(typed)
  @enter()
}

test "only the finished links of a chain are lit, until there's a hint" {
  var app = small_app()
  app.set_typed("mother")
  expect app.lit is none
  app.set_typed("mother’s sister")
  expect app.lit?.answer == phrase.parse("mother")
  app.ask_for_help()
  app.set_typed("mother's sister")
  expect app.lit?.answer == phrase.parse("mother's sister")
  app.set_typed("")
  expect app.lit is none
}

test "a typo stays to be mended, and costs nothing" {
  var app = small_app()
  app.say("mohter")
  expect app.typed == "mohter" and app.advice is not none and not app.turn().has_missed
}

test "after an answer, other terms are explored freely, and a bare Enter moves on" {
  var app = small_app()
  (right, wrong) = app.right_and_wrong()
  app.say("")
  app.say(right)
  app.say(wrong)
  expect app.turn().mark == :unaided and app.lit?.origin == :explored
  app.say("")
  expect app.quiz.at == 1 and app.lit is none
}

test "playing again keeps a loaded family, and replaces an invented one" {
  var loaded = small_app(), invented = App.new(none, 1)
  before = invented.family
  loaded.play_again()
  invented.play_again()
  expect loaded.family == small_app().family and invented.family != before
}

test "a family with no parents in it is refused" {
  expect App.new(family_text.parse("Al + Bea"), 1) fails NothingToAsk {}
}

test "a preview with “of” or “and” is the start of the chain that's being typed" {
  var app = small_app()
  app.set_typed(each("daughter of my mother's brother", "half-sister and mother's brother"))
  expect app.lit?.answer == phrase.parse("mother")
}

test "at every key, a preview is the first steps of the chain that's being typed" (seed: u32) {
  var rng = random.new(seed), app = small_app()
  steps = rng.sample(["mother", "half-brother", "second cousin", "son", "great-aunt"], 4)
  owned = rng.between(2, 4)
  chain =
    steps[owned..].reversed().map(step => "{step} of my ").join("") + steps[..owned].join("'s ")
  typed = each("", "uncle and ", "Uncle & ", "son OF my aunt, and ") + chain
  meant = phrase.parse(chain)[0]
  for size in 0..=typed.size {
    app.set_typed(typed[..size])
    finished = typed[..size].count("'")
    expected: Answer? = if finished == 0 { none } else { [meant[..finished]] }
    expect app.lit?.answer == expected
  }
}

// Gives up on each question before this one.
fn harbour_at(seed: Int, number: Int) -> App {
  var app = App.new(harbour(), seed)
  for _ in 1..number { give_up(edit app) }
  app
}

const couple_advice = "“And” joins two ways. For a couple, name just one, as in uncle's son."

test "a couple's child gets advice, which costs nothing" {
  var app = harbour_at(1, 3)
  typed = each("aunt and uncle's son", "aunt & uncle's son", "son of my uncle and aunt")
  app.say(typed)
  expect app.advice == couple_advice and app.typed == typed
  app.say("first cousin")
  expect app.turn().mark == :unaided
}

test "“and” still joins two ways" {
  var wrong = harbour_at(1, 3), right = harbour_at(8, 2)
  wrong.say("brother and uncle's son")
  right.say("aunt and uncle's wife")
  expect wrong.turn().has_missed and right.turn().mark == :unaided
}

const couples: [(Str, Str)] = [
  ("mother", "father"),
  ("daughter", "son"),
  ("Sis", "brother"),
  ("aunt", "uncle"),
  ("niece", "nephew"),
  ("wife", "husband"),
  ("granny", "grandfather"),
  ("great-aunt", "granduncle"),
  ("half-sister", "half brother"),
  ("stepmother", "step-dad"),
  ("sister-in-law", "brother-in-law"),
]

test "a couple gets advice just where it would be a miss, and no other answer does" (seed: u32) {
  var rng = random.new(seed)
  start = App.new(tangle(seed, 10), seed) catch _ { return }
  (kin, question) = (Kin.new(start.family), start.turn().question)
  for at, (female, _) in couples {
    other = if rng.chance(0.6) { at } else { rng.below(couples.size) }
    is_male = rng.chance(0.8)
    var pair = [female, if is_male { couples[other].1 } else { couples[other].0 }]
    rng.shuffle(edit pair)
    for form in ["%", "%'s child", "child of my %", "parent's %'s spouse", "grandparent and %"] {
      typed = form.replace("%", pair.join(if rng.chance(0.5) { " and " } else { "&" }))
      is_false = phrase.parse(typed).any(chain => {
        kin.by_chain(question.me, chain)[question.them] == model.unsupported
      })

      var app = copy start
      app.say(typed)
      if is_false and other == at and is_male {
        expect app.advice == couple_advice and app.typed == typed and app.quiz == start.quiz
      } else {
        expect app.advice is none and app.turn().has_missed == is_false
      }
    }
  }
}

test "a couple's two terms stand on either side of the “and”" {
  var app = harbour_at(1, 3)
  (typed, is_couple) = each(
    ("my aunt's and my uncle's son", true),
    ("maternal aunt and uncle's son", true),
    ("maternal aunt and paternal uncle's son", false),
    ("aunt and son of my uncle", false),
    ("aunt of my son and uncle", false),
    ("aunt's uncle and son", false),
    ("sibling and brother's son", false),
  )
  app.say(typed)
  expect (app.advice == couple_advice) == is_couple and app.turn().has_missed == not is_couple
}

test "once the question is over, a couple is traced like any other answer" {
  var app = harbour_at(1, 3)
  app.say("first cousin")
  app.say("aunt and uncle's son")
  expect app.advice is none and app.lit?.origin == :explored
}

test "double cousins' two ways can be named from either side, but not by repeating one" {
  var app = harbour_at(1, 14)
  (answers, is_enough) = each(
    ("father's brother's daughter;first cousin", true),
    ("mother's sister's daughter;first cousin", true),
    ("first cousin and father's brother's daughter", true),
    ("father's brother's daughter and first cousin", true),
    ("first cousin;cousin;1C", false),
    ("first cousin and first cousin", false),
    ("mother's sister's daughter;maternal first cousin", false),
    ("first cousin;father's brother's daughter", false),
    ("first cousin;first cousin and father's brother's daughter", false),
    ("parent's sibling's child;the kid of my parent's sibling", false),
  )
  for typed in answers.split(';') { app.say(typed) }
  expect app.turn().is_accepted and not app.turn().has_missed
  expect app.turn().mark == if is_enough { quiz.Mark.unaided } else { none }
}

fn harbour_as(name: Str, seed: Int = 1) -> App { App.new(harbour(), seed, id_of(harbour(), name)) }

test "a fixed person is asked in every round" (seed: u32) {
  var app = harbour_as("Fay", seed)
  for _ in 0..2 {
    expect Set.of(app.quiz.turns.map(turn => app.family.name(turn.question.me))).keys() == ["Fay"]
    app.play_again()
  }
}

test "someone who married in is asked only about their child" {
  app = harbour_as("Omar", each(0..5))
  expect app.quiz.turns.map(turn => app.family.name(turn.question.them)) == ["Pia"]
}

fn App.pick(edit self, name: Str) { @ask_about(id_of(@family, name)) }

test "my own question is judged as usual, and leaves the round's star to be earned" {
  var app = harbour_as("Fay")
  app.pick("Nell")
  app.say("second cousin")
  expect app.turn().has_missed
  app.say("first cousin once removed")
  expect app.turn().is_accepted
  app.say("")
  expect app.quiz == harbour_as("Fay").quiz and not app.is_aside()
  app.say("grandparent")
  expect app.quiz.turns[0].mark == :unaided
}

test "a path's chain is accepted, and so is any other true answer" {
  var app = harbour_as("Fay")
  (name, typed) = each(
    ("Omar", "first cousin once removed's husband"),
    ("Otto", "uncle's wife's father"),
    ("Jim", "half-nephew's father"),
    ("Hal", "mother's husband"),
    ("Hal", "stepfather"),
  )
  app.pick(name)
  app.say(typed)
  expect app.turn().is_accepted
}

test "picking again replaces my question, and the round comes back with its miss still lit" {
  var app = harbour_at(1, 3)
  app.say("brother")
  lit = app.lit
  app.pick("Hal")
  app.say("father")
  app.pick("Pia")
  expect app.lit is none and app.family.name(app.turn().question.them) == "Pia"
  give_up(edit app)
  expect app.quiz.at == 2 and app.lit == lit and not app.turn().has_hint
  app.say("first cousin")
  expect app.turn().mark == :helped
}

test "picking the person in the round's question returns to it, while it's open" {
  var app = harbour_at(1, 3)
  if each(false, true) { app.pick("Pia") }
  app.pick("Gus")
  app.say("first cousin")
  expect app.quiz.turn().mark == :unaided
  app.pick("Gus")
  expect app.is_aside()
}

test "nothing that's done in my own questions changes the round" (seed: u32, choices: List<u8>) {
  var app = App.new(tangle(seed, 10), seed) catch _ { return }
  app.say("child")
  (quiz, lit) = (app.quiz, app.lit)
  for choice in choices.first_items(20) {
    them = (app.me() + 1 + choice % 9) % 10
    match if app.is_aside() { choice % 5 } else { 0 } {
      0 => app.ask_about(them) catch _ {}
      1 => app.ask_for_help()
      else => app.say(["", "parent", "sibling", "spouse's child"][choice % 4])
    }

    expect app.quiz == quiz and (app.is_aside() or app.lit == lit)
  }
}
