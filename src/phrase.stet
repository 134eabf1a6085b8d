// Reads an answer: a term, a chain of them, or several chains joined by "and".
import ./family { Bond, Sex }
import ./terms { Blood, Chain, Cousins, Noun, Role, Term }
import ./words { Word }

// An answer describes the people that every one of its chains reaches.
pub type Answer = List<Chain>

// `advice` is for the learner to read.
pub data Unreadable { advice: Text }

// This is far more generations than any records cover.
const max_number = 999

// `has_couple` says that an "and" may be meant as in "aunt and uncle's son". It's still read as
// joining two ways.
pub data Reading { answer: Answer, has_couple: Bool }

pub fn parse(typed: Str) -> Answer { reading(typed).answer }

pub fn reading(typed: Str) -> Reading {
  all = words.split(typed) catch problem { fail Unreadable { advice: advice_on(problem) } }
  var parser = Parser { words: all }
  var answer: Answer = [parser.chain()]
  while parser.skip("and") { answer.push(parser.chain()) }
  Reading { answer, has_couple: parser.has_couple }
}

pub fn answer_text(answer: [Chain]) -> Text { answer.map(terms.chain_text).join(" and ") }

fn advice_on(problem: words.Problem) -> Text {
  match problem {
    :unknown_word(word) => advice_on_word(word)
    :bare_in_law => "“In-law” is too loose. Name which in-law, as in son's father-in-law."
  }
}

fn advice_on_word(word: Str) -> Text {
  if word is "ancestor" | "descendant" | "relative" | "relation" {
    return "“{word}” doesn't count the generations. Can you be more exact?"
  }

  match words.likely_meant(word) {
    some(meant) => "I don't know “{word}”. Did you mean “{meant}”?"
    none => "I don't know “{word}”. Try a term like aunt, or a chain like father's sister."
  }
}

type Parser { words: List<Word>, at: Size = 0, last_term: Term? = none, has_couple: Bool = false }

fn Parser.sees(self, phrase: Str) -> Bool {
  for offset, word in phrase.words().list() {
    if @words.get(@at + offset)?.text != word { return false }
  }

  true
}

fn Parser.skip(edit self, phrase: Str) -> Bool {
  if not @sees(phrase) { return false }
  @at += phrase.words().count()
  true
}

// Reads a number and `word`, with or without "times" between them. If they aren't next, it reads
// nothing.
fn Parser.number_before(edit self, word: Str) -> Size? {
  digits = try @words.get(@at)?.text
  if not digits[0].is_digit() { return none }
  if not @skip("{digits} {word}") and not @skip("{digits} times {word}") { return none }
  if digits.to_int() is some(number) and 1 <= number <= max_number { return number }
  fail Unreadable { advice: "Numbers go from 1 to {max_number}." }
}

// "The daughter of my mother's brother" runs in the opposite order at each "of".
fn Parser.chain(edit self) -> Chain {
  var chain = @possessives()
  while @skip("of") { chain = @possessives() + chain }
  chain
}

fn Parser.possessives(edit self) -> Chain {
  next_link = @words[@at..].first_where(word => word.text[..] is "of" | "and")?.text
  var chain: Chain = [@term(starts_at_me: next_link != "of")]
  while @at < @words.size and not @sees("of") and not @sees("and") {
    is_apart = @words[@at].follows_pause
    chain.push(@term(starts_at_me: false))
    if is_apart {
      fail Unreadable { advice: "Join two ways with “and”, or make a chain, like aunt's son." }
    }
  }

  chain
}

data Qualifiers {
  bond: Bond? = none,
  side: Sex? = none,
  is_double: Bool = false,
  is_step: Bool = false,
  is_in_law: Bool = false,
  greats: Size = 0,
  is_grand: Bool = false,
}

fn Parser.read_prefixes(edit self, edit said: Qualifiers) {
  loop {
    if said.bond is none and @skip("half") {
      said.bond = :half
    } else if said.bond is none and @skip("full") {
      said.bond = :full
    } else if said.side is none and @skip("maternal") {
      said.side = :female
    } else if said.side is none and @skip("paternal") {
      said.side = :male
    } else if not said.is_double and @skip("double") {
      said.is_double = true
    } else if not said.is_step and @skip("step") {
      said.is_step = true
    } else if not said.is_grand and @skip("grand") {
      said.is_grand = true
    } else if @skip("great") {
      said.greats += 1
    } else {
      count = @number_before("great") else return
      said.greats += count
    }
  }
}

// A term's side is that of the person it starts from, who's "my" or "her".
fn Parser.read_suffixes(edit self, edit said: Qualifiers, starts_at_me: Bool) {
  said.is_in_law = @skip("in law") or @skip("by marriage")
  on = if starts_at_me { "on" } else { "on her" }
  for sex in Sex.all {
    if said.side is none and @skip("{on} {Noun.parent.word(sex)} side") { said.side = sex }
  }

  if @sees("on") {
    fail Unreadable { advice: "Whose side? Put yours first, as in maternal aunt's son." }
  }
}

fn Parser.term(edit self, starts_at_me: Bool) -> Term {
  follows_and = @words[..@at].last()?.text == "and"
  var said = Qualifiers {}
  @read_prefixes(edit said)
  (up, down, sex) = if @cousins(edit said) is some(cousins) {
    (far, near) = cousins.generations()
    (far, near, none)
  } else {
    @relative(said)
  }

  @read_suffixes(edit said, starts_at_me)
  term = Term { role: said.role(up, down), sex }
  if follows_and and @last_term is some(last) and are_couple(last, term) { @has_couple = true }
  @last_term = term
  term
}

// The female and male forms of one term. In "maternal aunt and uncle", the side goes with both.
fn are_couple(first: Term, second: Term) -> Bool {
  if first.sex is none or second.sex is none or first.sex == second.sex { return false }
  first.role == second.role
    or (first.role is :blood(blood) and second.role == :blood(Blood { ..blood, side: none }))
}

fn Parser.cousins(edit self, edit said: Qualifiers) -> Cousins? {
  var degree = if @skip("cousin") { 1 } else { @number_before("cousin") }
  if degree is none and said.bond is none {
    degree = try @number_before("half cousin")
    said.bond = :half
  }

  cousins = Cousins { degree: try degree, removal: @number_before("removed") else 0 }
  if @sees("removed") {
    fail Unreadable { advice: "Say how many times, as in first cousin once removed." }
  }

  if said.greats > 0 or said.is_grand {
    fail Unreadable { advice: "Cousins aren't great or grand. They're once or twice removed." }
  }

  cousins
}

// Returns the generations up and down, and the sex.
fn Parser.relative(edit self, said: Qualifiers) -> (Int, Int, Sex?) {
  (noun, sex) = @noun()
  further = said.greats + if said.is_grand { 1 } else { 0 }
  if further > 0 and noun.up == noun.down {
    fail Unreadable { advice: "A {noun.word(sex)} can't be great or grand, at least on a tree." }
  }

  if noun is :parent | :child and said.greats > 0 and not said.is_grand {
    fail Unreadable { advice: "Did you mean great-grand{noun.word(sex)}?" }
  }

  if noun.up > noun.down {
    (noun.up + further, noun.down, sex)
  } else {
    (noun.up, noun.down + further, sex)
  }
}

fn Parser.noun(edit self) -> (Noun, Sex?) {
  for noun in Noun.all {
    if @skip(noun.either)
        or @skip("{noun.female} or {noun.male}")
        or @skip("{noun.male} or {noun.female}") {
      return (noun, none)
    }

    for sex in Sex.all {
      if @skip(noun.word(sex)) { return (noun, sex) }
    }
  }

  if @sees("her") {
    fail Unreadable { advice: "Start from yourself, as in my sister's daughter." }
  }

  word = @words.get(@at)?.text
    else fail Unreadable { advice: "End with a relative, such as aunt or cousin." }
  fail Unreadable { advice: "I expected a relative, such as aunt or cousin, at “{word}”." }
}

fn Qualifiers.role(self, up: Size, down: Size) -> Role {
  blood = Blood { up, down, bond: @bond, side: @side, is_double: @is_double }
  is_spouse = up == 0 and down == 0
  if [blood != Blood { up, down }, is_spouse, @is_step, @is_in_law].count(is_said => is_said) > 1 {
    fail Unreadable {
      advice: "Those words don't go together. Try a chain, like wife's half-sister.",
    }
  }

  if is_spouse { return :spouse }
  if @is_step { return :step(up, down) }
  if @is_in_law { return :in_law(up, down) }
  if (up == 0 or down == 0) and (@bond is not none or @is_double) {
    fail Unreadable {
      advice: "Half, full and double are for siblings, cousins, aunts and the like.",
    }
  }

  if up == 0 and @side is not none {
    fail Unreadable { advice: "Your descendants aren't on your mother's or your father's side." }
  }

  :blood(blood)
}
