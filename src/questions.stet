// Chooses the pairs of people to ask about, from the easiest to the hardest.
import random
import ./connection { Connection, Obstacle, between, explained_generations }
import ./family { Bond, Family, Id }
import ./kinship { Kinship, Link, is_link }
import ./legends { Finding }
import ./paths
import ./relatives
import ./terms { Term }
import ./tracing { Hop }
import ./truth
import ./ways { ways_between }

pub table Chapter | title: Str          | lesson: Str {
  close_family    | "Close family"      | "Type a term, such as great-aunt, or a chain, such as mother's father's sister. A chain lights up as you go."
  cousins         | "Cousins"           | "First cousins share grandparents, and second cousins share great-grandparents. Cousins who are a generation apart are once removed."
  halves          | "Half or not?"      | "Relatives are half when their lines come from one ancestor's two different partners. A ? could be anyone, so it proves nothing."
  legends         | "Family legends"    | "Stories drift as they're retold. Count the generations, and look at both parents, before you believe one."
  two_ways        | "Related twice"     | "When two families marry more than once, their descendants are connected twice over. Name one way at a time, or join both with “and”."
  own             | "Your own question" | "Type a term, or a chain that may go through marriages. There's no mark for this one, and the round stays as you left it."
}

pub type Task = name_one | name_two | judge(source: Text, said: Term)

// `connection` is what `them` is to `me`. In a round, that's always by blood.
pub data Question {
  chapter: Chapter,
  me: Id,
  them: Id,
  connection: Connection,
  task: Task = :name_one,
}

// The learner's own question about anyone. It fails with an Obstacle if there's nothing to draw.
pub fn about(family: Family, me: Id, them: Id) -> Question {
  claim if succeeds {
    result.me == me and result.them == them and result.has_true_answer(family)
  }

  claim if fails Obstacle.no_path {
    every path: [Id] { not paths.is_path(family, path, me, them) }
  }

  Question { chapter: :own, me, them, connection: between(family, me, them) }
}

// A legend that held only by some other way might hang on people who aren't drawn.
fn Question.shows_evidence(self, family: Family, said: Term) -> Bool {
  traced = tracing.follow(family, @me, [[said]])
  route = traced.described.get(@them) else return true
  drawn = @connection.main_hops(family)
  route.hops.all(hop => drawn.has(hop))
}

spec fn Question.has_true_answer(self, family: Family) -> Bool {
  opaque
  @connection.is_true(family, @me, @them)
}

spec fn are_real(questions: [Question], family: Family) -> Bool {
  every question in questions { question.has_true_answer(family) }
}

// How many pairs are compared for each question.
const shortlist_size = 12

type Picker { rng: random.Rng, people: List<Id>, questions: List<Question> = [] }

// A question is left out if the family, or `fixed_me`, has no example for it.
pub fn choose(family: Family, edit rng: random.Rng, fixed_me: Id? = none) -> List<Question> {
  claim are_real(result, family)

  people = match fixed_me {
    // One relative is drawn for each entry, so it takes this many to fill a shortlist.
    some(me) => List.filled(shortlist_size, me)
    none => family.everyone().keys().filter(id => not family.people[id].is_placeholder)
  }

  var picker = Picker { rng: random.new(rng.next()), people }
  picker.ask(family, :close_family, either_way(:same_person, [(2, 0), (3, 0)]))
  if picker.questions.is_empty() {
    picker.ask(family, :close_family, either_way(:same_person, [(1, 0)]) + with_any_bond([(1, 1)]))
  }

  picker.ask_unless_half(family, :close_family, [(2, 1), (3, 1)])
  picker.ask_unless_half(family, :cousins, [(2, 2)])
  picker.ask_unless_half(family, :cousins, [(3, 3)])
  picker.ask_unless_half(family, :cousins, [(3, 2)])
  picker.ask_unless_half(family, :cousins, [(4, 2), (4, 3), (4, 4)])
  picker.ask(family, :halves, either_way(:half, [(1, 1)]))
  picker.ask(family, :halves, either_way(:uncertain, [(1, 1)]))
  picker.ask(family, :halves, either_way(:half, [(2, 1), (2, 2), (3, 2)]))
  picker.tell_legends(family)
  picker.ask_two_ways(family, [(1, 1), (2, 2)])
  picker.ask_two_ways(family, [(2, 1), (3, 2), (3, 3)])
  picker.questions
}

fn either_way(bond: Bond, counts: [(Size, Size)]) -> List<Kinship> {
  var all = List<Kinship>()
  for (up, down) in counts {
    all.push(Kinship { up, down, bond })
    all.push_unique(Kinship { up: down, down: up, bond })
  }

  all
}

fn with_any_bond(counts: [(Size, Size)]) -> List<Kinship> {
  [Bond.full, Bond.half, Bond.uncertain].flat_map(bond => either_way(bond, counts))
}

fn identified_relatives(family: Family, me: Id, kinship: Kinship) -> List<Id> {
  links = relatives.with_kinship(
    family,
    me,
    kinship,
    :anywhere,
    id => not family.people[id].is_placeholder,
  )
  links.map(link => link.relative())
}

fn Picker.ask(edit self, family: Family, chapter: Chapter, take options: List<Kinship>) {
  claim if are_real(old @questions, family) { are_real(@questions, family) }

  if @find(family, chapter, options) is some(question) { @questions.push(question) }
}

// A tree that follows only one parent of each child has cousins too.
fn Picker.ask_unless_half(edit self, family: Family, chapter: Chapter, counts: [(Size, Size)]) {
  claim if are_real(old @questions, family) { are_real(@questions, family) }

  asked = @questions.size
  @ask(family, chapter, either_way(:full, counts))
  if @questions.size == asked { @ask(family, chapter, either_way(:uncertain, counts)) }
}

fn Picker.was_asked(self, a: Id, b: Id) -> Bool {
  @questions.any(question => [(a, b), (b, a)].has((question.me, question.them)))
}

// Prefers a new pair, who have no other relationship to confuse the lesson.
fn Picker.find(
  edit self,
  family: Family,
  chapter: Chapter,
  take options: List<Kinship>,
) -> Question? {
  claim if result is some(question) { question.has_true_answer(family) }

  @rng.shuffle(edit @people)
  var shortlist = List<Question>()
  for me in @people {
    @rng.shuffle(edit options)
    for kinship in options {
      them = @rng.choice(identified_relatives(family, me, kinship)) else continue
      ways = ways_between(family, me, them, explained_generations)
      shortlist.push(Question { chapter, me, them, connection: :by_blood(ways) })
    }

    if shortlist.size >= shortlist_size { break }
  }

  shortlist.min_by(
    question => (@was_asked(question.me, question.them), question.connection.ways().size)
  )
}

// There's one with each finding and one more, so that the last can't be found by elimination.
fn Picker.tell_legends(edit self, family: Family) {
  claim if are_real(old @questions, family) { are_real(@questions, family) }

  var findings: List<Finding> = [:confirmed, :mistaken, :open, Finding.all[@rng.below(3)]]
  @rng.shuffle(edit findings)
  sources = @rng.sample(legends.sources, findings.size)
  for at, wanted in findings { @tell_legend(family, sources[at], wanted) }
}

fn Picker.tell_legend(edit self, family: Family, source: Str, wanted: Finding) {
  claim if are_real(old @questions, family) { are_real(@questions, family) }

  var subjects = with_any_bond([(1, 1), (2, 2)]) + either_way(:full, [(3, 2), (3, 3)])
  @rng.shuffle(edit subjects)
  for subject in subjects {
    question = @find(family, :legends, [subject]) else continue
    fitting = legends.retellings(family, question.connection.ways()[0]).filter(term => {
      legends.finding(family, question.me, question.them, term) == wanted
        and question.shows_evidence(family, term)
    })

    said = @rng.choice(fitting) else continue
    return @questions.push(Question { ..question, task: :judge(source, said) })
  }
}

// Looking at every pair would take too long in a large family with no such relatives.
const max_pairs_tried = 3000

fn Picker.ask_two_ways(edit self, family: Family, counts: [(Size, Size)]) {
  claim if are_real(old @questions, family) { are_real(@questions, family) }

  var options = with_any_bond(counts), tried = 0
  @rng.shuffle(edit options)
  @rng.shuffle(edit @people)
  for me in @people {
    for them in options.flat_map(kinship => identified_relatives(family, me, kinship)) {
      tried += 1
      if tried > max_pairs_tried { return }
      if ways_between(family, me, them, 4).size < 2 { continue }
      ways = ways_between(family, me, them, explained_generations)
      return @questions.push(Question {
        chapter: :two_ways,
        me,
        them,
        connection: :by_blood(ways),
        task: :name_two,
      })
    }
  }
}
