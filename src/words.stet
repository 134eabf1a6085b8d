// Splits what the learner typed into standard words, so that "Great-Granny's" becomes great, grand
// and mother. All of an answer's punctuation is handled here.
import unicode
import ./terms { Noun, ordinals }

const cardinals: [Str] = [
  "one", "two", "three", "four", "five", "six", "seven", "eight", "nine", "ten",
]

// These are often written with no space after them.
const prefixes: [Str] = ["great", "grand", "half", "step"]

const keywords: [Str] = [
  "cousin", "removed", "times", "full", "double", "maternal", "paternal", "in", "law", "by",
  "marriage", "on", "side", "of", "and", "or",
]

// These mean nothing by themselves, as in "she is my".
const small_words: [Str] = ["she", "he", "they", "is", "are", "a", "an", "the", "my", "your"]

// Only a real apostrophe finishes a step for the preview. Its look-alikes are slips, which are
// forgiven when a whole answer is read.
fn is_apostrophe(char: Char) -> Bool { char is '\'' | '’' }
fn looks_like_apostrophe(char: Char) -> Bool { is_apostrophe(char) or char is '‘' | '`' | '´' }

type Token =
  | word(Text)
  | possessive  // The apostrophe of son's or sons'.
  | mark        // Any other punctuation that's more than a space.
  | small_word

table synonym(word: Str) -> Str? {
  "mom" or "mum" or "ma" or "mama" or "mommy" or "mummy" => "mother"
  "dad" or "pa" or "papa" or "daddy"    => "father"
  "granny" or "gran" or "nan" or "nana" => "grand mother"
  "grandad"                             => "grand father"
  "grandaughter"                        => "grand daughter"
  "kid" or "children"                   => "child"
  "sis"                                 => "sister"
  "bro"                                 => "brother"
  "auntie" or "aunty"                   => "aunt"
  "pibling"                             => "aunt or uncle"
  "nibling"                             => "niece or nephew"
  "inlaw"                               => "in law"
  "once"                                => "1 times"
  "twice"                               => "2 times"
  "thrice"                              => "3 times"
  // Genealogists write 2C1R and 3x great.
  "c"                                   => "cousin"
  "r"                                   => "removed"
  "x"                                   => "times"
  "her" or "his" or "their"             => "her"
  // The endings of "mother's" and "2nd" add nothing.
  "s" or "st" or "nd" or "rd" or "th"   => ""
  else                                  => none
}

pub fn vocabulary() -> List<Text> {
  var all: List<Text> = []
  for noun in Noun.all {
    all.extend("{noun.female} {noun.male} {noun.either}".words().map(word => "{word}"))
  }

  for group in [prefixes, keywords, ordinals, cardinals] { all.extend(group.map(word => "{word}")) }
  all + ["once", "twice"]
}

fn words_in(text: Str) -> List<Token> { text.words().map(word => Token.word(word)) }

fn standard_form(word: Str) -> List<Token>? {
  if small_words.has(word) { return [:small_word] }
  if synonym(word) is some(meaning) { return words_in(meaning) }
  if (ordinals.find(word) else cardinals.find(word)) is some(index) {
    return [:word("{index + 1}")]
  }

  if word.bytes.all(byte => byte.is_digit()) or vocabulary().has(word) { return words_in(word) }
  none
}

pub type Problem =
  | unknown_word(Text)
  | bare_in_law  // A son's in-law could be any of his wife's family, and isn't a son-in-law.

// Adds the standard words for one that was typed, with each prefix as a word of its own.
fn add_word(edit tokens: List<Token>, word: Str) {
  var rest = word
  loop {
    if (standard_form(rest) else standard_form(rest.trim_suffix("s"))) is some(last) {
      return tokens.append(last)
    }

    prefix =
      prefixes.first_where(prefix => rest.starts_with(prefix)) else fail Problem.unknown_word(word)
    tokens.push(:word(prefix))
    rest = rest[prefix.size..]
  }
}

// What a character between two words stands for. It's none for one that's just a space, as a hyphen
// or an apostrophe inside a word is.
fn punctuation_at(chars: [Char], at: Size) -> Token? {
  (char, beside) = (chars[at], [chars.get(at - 1), chars.get(at + 1)])
  match char {
    '&' => :word("and")
    '-' => if beside.has(' ') { :mark } else { none }
    _ if looks_like_apostrophe(char) => if beside.has('s') { :possessive } else { none }
    else => if char.is_space() { none } else { :mark }
  }
}

fn is_between_words(char: Char) -> Bool {
  char.is_space() or unicode.is_punctuation_or_symbol(char)
}

// A number is a word of its own, as in 2C1R.
fn tokens_of(typed: Str) -> List<Token> {
  chars = unicode.lower(typed).char_list()
  var tokens = List<Token>(), word = ""
  for at, char in chars {
    if is_between_words(char) {
      if punctuation_at(chars, at) is some(token) { tokens.push(token) }
      continue
    }

    word.push_char(char)
    if chars.get(at + 1) is some(next)
        and not is_between_words(next)
        and next.is_digit() == char.is_digit() {
      continue
    }

    add_word(edit tokens, word)
    word.clear()
  }

  tokens
}

// Whether "in law" is what's owned, given all that follows a possessive. A mark may come before it,
// but a small word may not.
fn owns_in_law(rest: [Token]) -> Bool {
  at = rest.find_where(token => token is not :mark) else return false
  rest[at] is :word("in")
    and rest[at + 1..].first_where(token => token is :word(_)) is some(:word("law"))
}

// A pause means nothing inside a term, as in "cousin, once removed", but it keeps two terms apart.
pub data Word { text: Text, follows_pause: Bool }

pub fn split(typed: Str) -> List<Word> {
  tokens = tokens_of(typed)
  var found = List<Word>(), follows_pause = false
  for at, token in tokens {
    match token {
      :word(text) => {
        found.push(Word { text, follows_pause })
        follows_pause = false
      }
      :mark | :small_word => follows_pause = true
      :possessive => if owns_in_law(tokens[at + 1..]) { fail Problem.bare_in_law }
    }
  }

  found
}

// The part of an unfinished answer that's previewed. The chain that's being typed starts after the
// last "and" or "of", and each apostrophe ends a step. This cuts the text and not its tokens, since
// the rest may have half a word, and an apostrophe counts before its s is typed.
pub fn finished_steps(typed: Str) -> Text? {
  plain = typed.lower_ascii().replace("&", " and ")
  all = plain.words().list()
  link = all.find_last_where(word => word is "and" | "of") else -1
  chars = all[link + 1..].join(" ").char_list()
  Text.from_chars(chars[..try chars.find_last_where(is_apostrophe)])
}

// A word, and each way to drop one letter of it. Two words that are one slip apart share one.
fn shortenings(word: Str) -> Set<List<Char>> {
  letters = word.char_list()
  Set.of(List.filled_by(letters.size, at => letters[..at] + letters[at + 1..]) + [letters])
}

pub fn likely_meant(typo: Str) -> Text? {
  vocabulary().first_where(word => {
    (word.size - typo.char_count()).abs() <= 1 and shortenings(word).has_any(shortenings(typo))
  })
}
