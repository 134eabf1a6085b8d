import random
import ./family { Id }
import ./family_text
import ./fixtures { harbour, id_of, tangle }
import ./invent
import ./model
import ./phrase
import ./terms { Noun }

fn question_on(me: Str, them: Str, family: Family = harbour()) -> Question {
  (from, to) = (id_of(family, me), id_of(family, them))
  Question {
    chapter: :cousins,
    me: from,
    them: to,
    connection: :by_blood(ways_between(family, from, to, 6)),
  }
}

fn mark_after(question: Question, inputs: [Str], family: Family = harbour()) -> Mark? {
  var turn = Turn.new(question)
  for input in inputs {
    if input == "help" { turn.ask_for_help() } else { _ = turn.answer(family, phrase.parse(input)) }
  }

  turn.mark
}

test "a star takes a right answer with no miss and no hint" {
  question = question_on("Dora", "Hope")
  expect mark_after(question, [each("first cousin", "mother's brother's daughter")]) == :unaided
  expect mark_after(question, [each("second cousin", "help")]) is none
  expect mark_after(question, [each("second cousin", "help"), "first cousin"]) == :helped
  expect mark_after(question, ["help", "help"]) == :missed
}

test "half-sister isn't accepted or punished when a parent is missing" {
  question = question_on("Kit", "Lena")
  expect mark_after(question, ["half-sister"]) is none
  expect mark_after(question, ["half-sister", "sister"]) == :unaided
}

test "a chain through an unknown parent is a miss, and so is “cousin” for a second cousin" {
  expect mark_after(question_on("Kit", "Lena"), ["father's child", "sister"]) == :helped
  expect mark_after(question_on("Nell", "Kit"), ["cousin", "second cousin"]) == :helped
}

test "every answer that the quiz would give is accepted" (seed: u32, is_invented: Bool) {
  var rng = random.new(seed)
  family = if is_invented { invent.new_family(edit rng) } else { tangle(seed, 12) }
  for question in questions.choose(family, edit rng) {
    for way in question.connection.ways() {
      var turn = Turn.new(question)
      _ = turn.answer(
        family,
        phrase.parse("{terms.term_for(way.kinship, family.sex(question.them))}"),
      )
      expect turn.is_accepted
    }
  }
}

test "a question about two ways takes both, in either order or at once" {
  question = Question { ..question_on("Gus", "Hope"), task: :name_two }
  (one, other) = ("father's brother's daughter", "mother's mother's daughter's daughter")
  expect mark_after(question, [one, other]) == :unaided
  expect mark_after(question, ["maternal cousin", "paternal cousin"]) == :unaided
  expect mark_after(question, ["double first cousin"]) == :unaided
  expect mark_after(question, ["{one} and {other}"]) == :unaided
}

test "the same way twice, or a detour, is accepted but isn't a second way" {
  question = Question { ..question_on("Gus", "Hope"), task: :name_two }
  again = each("paternal cousin", "father's brother's wife's daughter")
  expect mark_after(question, ["father's brother's daughter", again]) is none
  expect mark_after(question, [again, "double cousin"]) == :unaided
  expect mark_after(question, [again, "help", "help"]) == :helped
}

test "any two of three ways earn the star, though the explanation lists only two" {
  // Three of Me's grandparents each have a sibling who's a grandparent of Her.
  family = family_text.parse("""
    A: Al (m), Abe (m)
    B: Bea (f), Bess (f)
    C: Cy (m), Cal (m)
    Al + Bea: Dad (m)
    Cy: Mum (f)
    Abe + Bess: Pa (m)
    Cal: Ma (f)
    Dad + Mum: Me
    Pa + Ma: Her (f)
    """)
  ways: [Str] = [
    "father's father's brother's son's daughter",
    "father's mother's sister's son's daughter",
    "mother's father's brother's daughter's daughter",
  ]
  (one, other) = (each(ways), each(ways))
  question = Question { ..question_on("Me", "Her", family), task: :name_two }
  expect mark_after(question, [one, other], family)
    == if one == other { none } else { Mark.unaided }
}

test "two lines up to the same siblings are one way, and either line names it" {
  // Me's parents are first cousins, through Al. Her is Al's niece, and Dad's half-sister.
  family = family_text.parse("""
    Top: Al (m), Bea (f)
    Al: Cleo (f), Dot (f)
    Cleo + Ed (m): Dad (m)
    Dot: Mum (f)
    Dad + Mum: Me
    Bea + Ed: Her (f)
    """)
  question = Question { ..question_on("Me", "Her", family), task: :name_two }
  (by_dad, by_mum) =
    ("father's grandfather's sister's daughter", "mother's grandfather's sister's daughter")
  expect mark_after(question, ["aunt", each(by_dad, by_mum)], family) == :unaided
  expect mark_after(question, [by_dad, by_mum], family) is none
}

test "pieces of two joined chains don't add up to a way that neither names" {
  // Both chains go five generations up to Her, and they pass Ed at different points.
  family = family_text.parse("""
    Her (f): Al (m), Bo (m)
    Bo: Di (f)
    Al + Di: Ed (m)
    Ed: Dad (m), Flo (f)
    Flo: Mum (f)
    Dad + Mum: Me
    """)
  question = Question { ..question_on("Me", "Her", family), task: :name_two }
  typed =
    "father's father's mother's father's mother and mother's mother's father's father's mother"
  expect mark_after(question, [typed], family) is none
  expect mark_after(question, [typed, "great-great-grandmother"], family) == :unaided
}

// Spells two lines out as parents and children, unless other people on the way fit those words too.
fn spelled_out(family: Family, lines: model.Lines) -> Text? {
  path = lines.path()
  var words = List<Text>(), ends: List<Id> = [path[0]]
  for at in 1..path.size {
    (is_up, sex) = (at < lines.ours.size, family.sex(path[at]))
    words.push(if is_up { Noun.parent.word(sex) } else { Noun.child.word(sex) })
    ends = ends.flat_map(id => {
      next = if is_up { family.parents_of(id) } else { family.children_of(id) }
      next.filter(other => sex is none or family.sex(other) == sex)
    })
  }

  if ends.count(id => id == lines.theirs[0]) == 1 { words.join("'s ") } else { none }
}

test "two chains earn the star just when the model takes them for different ways" (seed: u32) {
  var rng = random.new(seed)
  family = tangle(seed, 10)
  me = 9
  for them in 0..me {
    spelled = model.lines_between(family.people, me, them).filter_map(lines => {
      (try spelled_out(family, lines), lines.relationship(family.people))
    })

    tried = rng.sample(spelled, min(spelled.size, 4))
    for (one, first_way) in tried {
      question = Question { ..question_on("P{me}", "P{them}", family), task: :name_two }
      for (other, second_way) in tried {
        expected: Mark? = if first_way == second_way { none } else { :unaided }
        expect mark_after(question, [one, other], family) == expected
        expect mark_after(question, ["{one} and {other}"], family) == expected
      }
    }
  }
}

test "a term names one way that it's true of, and its double names two" (seed: u32) {
  family = tangle(seed, 10)
  me = 9
  for them in 0..me {
    truths = model.relationships(family.people, me, them)
    for way in ways_between(family, me, them, 6) {
      question = Question { ..question_on("P{me}", "P{them}", family), task: :name_two }
      term = terms.term_for(way.kinship, none)
      var turn = Turn.new(question)
      _ = turn.answer(family, [[term]])
      expect turn.ways_named.map(named => (named.kinship.up, named.kinship.down))
        == [(way.kinship.up, way.kinship.down)]
      alike = truths.count(other => {
        (other.up, other.down, other.bond) == (way.kinship.up, way.kinship.down, way.kinship.bond)
      })

      if alike >= 2 {
        expect mark_after(question, ["double {term}"], family) == :unaided
      }
    }
  }
}

test "a plain term isn't taken for the half one that was just named" {
  // Cleo and Dot are half-sisters, and Ed and Fred could be half or full brothers.
  family = family_text.parse("""
    Al + Ava: Cleo
    Al + Amy: Dot
    Bo: Ed, Fred
    Ed + Cleo: Fay
    Fred + Dot: Gwen
    """)
  question = Question { ..question_on("Fay", "Gwen", family), task: :name_two }
  expect mark_after(question, ["half first cousin", "first cousin"], family) == :unaided
}

test "any two different terms that the quiz gives for a pair earn the star" (seed: u32) {
  family = tangle(seed, 12)
  for me in 8..12 {
    for them in 0..me {
      ways = ways_between(family, me, them, 4)
      names = Set.of(ways.map(way => "{terms.term_for(way.kinship, none)}")).keys()
      for at, one in names {
        question = Question {
          chapter: :two_ways,
          me,
          them,
          connection: :by_blood(ways),
          task: :name_two,
        }

        for other in names[..at] {
          expect mark_after(question, [one, other], family) == :unaided
        }
      }
    }
  }
}

test "where no sexes are recorded, a chain names the way that a term didn't" {
  family = family_text.parse("""
    Walt + Edie: Bob, Carl
    Otto + Vera: Sue, Tess
    Bob + Sue: Gus
    Carl + Tess: Hope
    """)
  question = Question { ..question_on("Hope", "Gus", family), task: :name_two }
  expect mark_after(question, ["first cousin", "parent's sibling's child"], family) == :unaided
}

// Cuts two lines into a chain of plain terms, some of which give a sex.
fn any_chain_for(family: Family, lines: model.Lines, edit rng: random.Rng) -> Chain {
  path = lines.path()
  var chain: Chain = [], blood = terms.Blood { up: 0, down: 0 }
  for at in 1..path.size {
    if at < lines.ours.size { blood.up += 1 } else { blood.down += 1 }
    if at < path.size - 1 and rng.chance(0.6) { continue }
    sex = if rng.chance(0.3) { family.sex(path[at]) } else { none }
    chain.push(terms.Term { role: :blood(blood), sex })
    blood = terms.Blood { up: 0, down: 0 }
  }

  phrase.parse(terms.chain_text(chain))[0]
}

// The ways that a chain spells out, and all those that lie along any of its trails.
data Fitting { spelled: List<model.Relationship>, along: List<model.Relationship> }

fn ways_fitting(family: Family, question: Question, chain: Chain) -> Fitting {
  all = model.lines_between(family.people, question.me, question.them)
  walks = model.walks(family, question.me, chain).filter(walk => walk.path.last() == question.them)
  var spelled = List<model.Relationship>(), along = List<model.Relationship>()
  for lines in all {
    (way, path, births) = (lines.relationship(family.people), lines.path(), lines.births())
    covering = walks.filter(walk => births.all(birth => walk.births.has(birth)))
    if covering.any(walk => walk.path == path) { spelled.push(way) }
    if not covering.is_empty() { along.push(way) }
  }

  if chain.size == 1 and spelled.any(way => way.bond != :half) {
    spelled.retain(way => way.bond != :half)
    along.retain(way => way.bond != :half)
  }

  Fitting { spelled, along }
}

fn as_modeled(way: Link) -> model.Relationship {
  siblings = if way.kinship.bond is :same_person { none } else { way.tops() }
  model.Relationship {
    up: way.kinship.up,
    down: way.kinship.down,
    bond: way.kinship.bond,
    siblings,
  }
}

fn is_lit(way: Link, traced: Tracing) -> Bool {
  births = model.Lines { ours: way.near, theirs: way.far }.births()
  births.all(((child, parent)) => traced.described[way.relative()].hops.has(:birth(child, parent)))
}

// For each of the youngest person's blood relatives, a question and two true chains.
fn draw_chains(family: Family, seed: Int) -> List<(Question, Chain, Chain)> {
  var rng = random.new(seed), drawn = List<(Question, Chain, Chain)>()
  me = family.size() - 1
  for them in 0..me {
    all = model.lines_between(family.people, me, them)
    one = any_chain_for(family, rng.choice(all) else continue, edit rng)
    other = any_chain_for(family, rng.choice(all) else continue, edit rng)
    drawn.push(
      (Question { ..question_on("P{me}", "P{them}", family), task: :name_two }, one, other)
    )
  }

  drawn
}

test "a new chain names and lights a new way if it fits one, and a repeat doesn't" (seed: u32) {
  family = tangle(seed, 10)
  for (question, one, other) in draw_chains(family, seed) {
    var turn = Turn.new(question)
    shown = turn.answer(family, [one])
    expect turn.ways_named.size > 0 and turn.ways_named.all(way => is_lit(way, shown))
    if turn.mark is not none { continue }
    first = turn.ways_named[0]
    expect turn.answer(family, [one]) == shown and turn.ways_named == [first]
    if other == one { continue }

    fitting = ways_fitting(family, question, other)
    traced = turn.answer(family, [other])
    expect turn.ways_named[0] == first
    expect turn.ways_named[1..].all(
      way => fitting.along.has(as_modeled(way)) and is_lit(way, traced)
    )
    if fitting.spelled.any(way => way != as_modeled(first)) { expect turn.mark == :unaided }
  }
}

test "joined chains name two ways if they fit two, whatever their order" (seed: u32) {
  family = tangle(seed, 10)
  for (question, one, other) in draw_chains(family, seed) {
    var turn = Turn.new(question), swapped = Turn.new(question)
    traced = turn.answer(family, [one, other])
    _ = swapped.answer(family, [other, one, other])
    expect Set.of(turn.ways_named.map(as_modeled)) == Set.of(swapped.ways_named.map(as_modeled))

    (ones, others) = (ways_fitting(family, question, one), ways_fitting(family, question, other))
    for way in turn.ways_named {
      expect [ones, others].any(fitting => fitting.along.has(as_modeled(way)))
        and is_lit(way, traced)
    }

    if one != other and ones.spelled.any(a => others.spelled.any(b => a != b)) {
      expect turn.mark == :unaided
    }
  }
}

test "a chain that fits both sides names either, even with a detour" {
  question = Question { ..question_on("Gus", "Hope"), task: :name_two }
  either = each(
    "full cousin",
    "parent's niece",
    "aunt or uncle's daughter",
    "grandmother's granddaughter",
    "mother's son's cousin",
    "cousin's mother's daughter",
    "wife's cousin by marriage",
    "wife's daughter's father's cousin",
    "daughter's first cousin once removed",
  )
  expect mark_after(question, [either, either]) is none
  expect mark_after(question, [each("maternal cousin", "paternal cousin"), either]) == :unaided
}

test "a chain can name the half way that a plain term passes over" {
  family = family_text.parse("""
    Al + Ava: Cleo
    Al + Amy: Dot
    Bo + Bea: Ed, Fred
    Ed + Cleo: Fay
    Fred + Dot: Gwen
    """)
  question = Question { ..question_on("Fay", "Gwen", family), task: :name_two }
  expect mark_after(question, ["full cousin", "cousin"], family) is none
  expect mark_after(question, ["full cousin and cousin"], family) is none
  expect mark_after(question, ["cousin", "parent's sibling's child"], family) == :unaided
  expect mark_after(question, ["double cousin"], family) == :unaided
}

test "a distant cousin's spouse is judged without trying each line to that cousin" {
  // In each generation, every couple has a child who marries into each of two other couples.
  var text = "G20n6 + Her\n"
  for generation in 0..20 {
    for child in 0..8 {
      first = (child + 1) / 2 % 4 * 2
      text.add("G{generation}n{first} + G{generation}n{first + 1}: G{generation + 1}n{child}\n")
    }
  }

  family = family_text.parse(text + "G19n0 + G19n1: Her")
  question = Question { ..question_on("G20n0", "Her", family), task: :name_two }
  var turn = Turn.new(question)
  _ = turn.answer(
    family,
    phrase.parse(each("18th cousin's spouse", "18th cousin's sibling's spouse")),
  )
  expect turn.is_accepted and turn.ways_named.is_empty()
}
