import ./family { Person }
import ./family_text
import ./fixtures { hamlet, tangle }
import ./invent
import ./model
import ./phrase
import ./terms

fn questions_on(text: Str) -> List<Question> {
  var rng = random.new(1)
  choose(family_text.parse(text), edit rng)
}

test "an invented family has every chapter in order, with the cousins that confuse people" (
  seed: u32,
) {
  var rng = random.new(seed)
  family = invent.new_family(edit rng)
  questions = choose(family, edit rng)
  var chapters = questions.map(question => question.chapter)
  chapters.dedup()
  expect chapters == Chapter.all.filter(chapter => chapter != :own)
  names = questions.flat_map(
    question => question.connection.ways().map(way => "{terms.term_for(way.kinship, none)}")
  )
  for name in ["second cousin", "first cousin once removed", "half-sibling"] {
    expect names.has(name)
  }
}

test "a small family gets only the questions that it has examples for" {
  expect questions_on("").is_empty() and questions_on("Al + Bea").is_empty()
  expect questions_on("Al: Bo").size == 1
  expect questions_on("Al: Bo, Cy\nBo: Di\nCy: Ed").any(question => question.chapter is :cousins)
}

test "an invented family has a legend with each finding" (seed: u32) {
  var rng = random.new(seed)
  family = invent.new_family(edit rng)
  findings = choose(family, edit rng).filter_map(question => {
    :judge(_, said) = question.task else return none
    legends.finding(family, question.me, question.them, said)
  })

  expect findings.size == 4 and Set.of(findings).size == 3
}

test "a question is about two identified people, who have two ways if it asks for them" (
  seed: u32,
) {
  var rng = random.new(seed)
  family = tangle(seed, 12)
  for question in choose(family, edit rng) {
    expect question.me != question.them
    expect not family.people[question.me].is_placeholder
      and not family.people[question.them].is_placeholder
    needed = if question.task is :name_two { 2 } else { 1 }
    expect question.connection.ways().size >= needed
    expect model.relationships(family.people, question.me, question.them).size >= needed
    expect question.connection.ways().map(way => way.kinship.up + way.kinship.down).is_sorted()
  }
}

test "the lines that are always drawn settle a legend as the whole family does" (seed: u32) {
  var rng = random.new(seed)
  family = hamlet(seed, 6)
  for question in choose(family, edit rng) {
    :judge(_, said) = question.task else continue
    drawn = question.connection.main_hops(family).flat_map(hop => hop.people().map(id => id))
    var seen = Family.new()
    for id, person in family.people {
      _ = seen.add(Person { ..person, parents: if drawn.has(id) { person.parents } else { [] } })
    }

    expect legends.finding(seen, question.me, question.them, said)
      == legends.finding(family, question.me, question.them, said)
  }
}

test "a fixed person is asked every question, about whichever cousins they have" (seed: u32) {
  var rng = random.new(seed)
  family = tangle(seed, 10)
  me = rng.below(10)
  questions = choose(family, edit rng, me)
  expect questions.all(question => question.me == me)
  has_cousin = family.everyone().any(them => {
    not family.people[them].is_placeholder
      and model.relationships(family.people, me, them)
        .any(way => 2 <= way.up <= 4 and 2 <= way.down <= 4 and way.bond != :half)
  })

  expect questions.any(question => question.chapter is :cousins) == has_cousin
}

// The words for a woman, for a man, and for someone whose sex isn't recorded.
table everyday_words(chain: Str) -> Str? {
  "spouse's parent"                        => "mother-in-law father-in-law parent-in-law"
  "child's spouse"                         => "daughter-in-law son-in-law child-in-law"
  "spouse's sibling" or "sibling's spouse" => "sister-in-law brother-in-law sibling-in-law"
  "parent's spouse"                        => "stepmother stepfather stepparent"
  "spouse's child"                         => "stepdaughter stepson stepchild"
  "parent's spouse's child"                => "stepsister stepbrother stepsibling"
  else                                     => none
}

fn listed_word(family: Family, question: Question) -> Text? {
  :by_path(steps, _) = question.connection else return none
  sexless = steps.map(step => Term { role: step.term(family).role })
  chain = terms.chain_text(sexless).replace("half-", "")
  column = family.sex(question.them).map(sex => Int(sex)) else 2
  (try everyday_words(chain)).words().get(column)
}

test "a path gets its listed word, unless that's a step word that the model doubts" (seed: u32) {
  family = tangle(seed, 10)
  kin = model.Kin.new(family)
  for me in family.everyone() {
    for them in family.everyone().filter(id => id != me) {
      question = about(family, me, them) catch _ { continue }
      given = if question.connection is :by_path(_, some(term)) { "{term}" } else { none }
      word = listed_word(family, question) else {
        expect given is none
        continue
      }

      support = kin.by_chain(me, phrase.parse(word)[0])[them]
      if support == model.certain {
        expect given == word
      } else {
        expect given is none and support == model.in_doubt and word.starts_with("step")
      }
    }
  }
}
