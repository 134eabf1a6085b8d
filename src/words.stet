// Splits what the learner typed into standard words, so that "Great-Granny's" becomes great, grand
// and mother.
import unicode
import ./terms { Noun, ordinals }

const cardinals: [Str] = [
  "one", "two", "three", "four", "five", "six", "seven", "eight", "nine", "ten",
]

// These are often written with no space after them.
const prefixes: [Str] = ["great", "grand", "half", "step"]

const keywords: [Str] = [
  "cousin", "removed", "times", "full", "double", "maternal", "paternal", "in", "law", "by",
  "marriage", "on", "side", "of", "and", "or",
]

// Stands for a mark or a small word, until the next word is found.
const pause = ","

// Stands for the apostrophe of son's or sons'.
const possessive = "'"

table synonym(word: Str) -> Str? {
  "mom" or "mum" or "ma" or "mama" or "mommy" or "mummy" => "mother"
  "dad" or "pa" or "papa" or "daddy"    => "father"
  "granny" or "gran" or "nan" or "nana" => "grand mother"
  "grandad"                             => "grand father"
  "grandaughter"                        => "grand daughter"
  "kid" or "children"                   => "child"
  "sis"                                 => "sister"
  "bro"                                 => "brother"
  "auntie" or "aunty"                   => "aunt"
  "pibling"                             => "aunt or uncle"
  "nibling"                             => "niece or nephew"
  "inlaw"                               => "in law"
  "once"                                => "1 times"
  "twice"                               => "2 times"
  "thrice"                              => "3 times"
  // Genealogists write 2C1R and 3x great.
  "c"                                   => "cousin"
  "r"                                   => "removed"
  "x"                                   => "times"
  "her" or "his" or "their"             => "her"
  // The endings of "mother's" and "2nd" add nothing, and "she is my" is only a pause.
  "s" or "st" or "nd" or "rd" or "th"   => ""
  "she" or "he" or "they" or "is" or "are" or "a" or "an" or "the" => pause
  "my" or "your" or ","                 => pause
  else                                  => none
}

pub fn vocabulary() -> List<Text> {
  var all: List<Text> = []
  for noun in Noun.all {
    all.extend("{noun.female} {noun.male} {noun.either}".words().map(word => "{word}"))
  }

  for group in [prefixes, keywords, ordinals, cardinals] { all.extend(group.map(word => "{word}")) }
  all + ["once", "twice"]
}

fn standard_form(word: Str) -> Text? {
  if synonym(word) is some(meaning) { return meaning }
  if (ordinals.find(word) else cardinals.find(word)) is some(index) { return "{index + 1}" }
  if word.bytes.all(byte => byte.is_digit()) or vocabulary().has(word) { return word }
  none
}

fn without_prefixes(word: Str) -> Text? {
  var standard = "", rest = word
  loop {
    if (standard_form(rest) else standard_form(rest.trim_suffix("s"))) is some(last) {
      return standard + last
    }

    prefix = try prefixes.first_where(prefix => rest.starts_with(prefix))
    standard.add("{prefix} ")
    rest = rest[prefix.size..]
  }
}

// Puts spaces around each word, number, pause and possessive. A hyphen or any other apostrophe is
// just a space.
fn spaced(typed: Str) -> Text {
  var out = "", was_digit = false
  chars = unicode.lower(typed).replace(" -", pause).replace("- ", pause).char_list()
  for at, char in chars {
    if char.is_digit() != was_digit { out.push(' ') }
    match char {
      '&' => out.add(" and ")
      '-' => out.push(' ')
      '\'' | '’' | '‘' | '`' | '´' => {
        is_beside_s = chars.get(at - 1) == 's' or chars.get(at + 1) == 's'
        out.add(if is_beside_s { " {possessive} " } else { " " })
      }
      _ if unicode.is_punctuation_or_symbol(char) => out.add(" {pause} ")
      else => out.push_char(if char.is_space() { ' ' } else { char })
    }

    was_digit = char.is_digit()
  }

  out
}

// A pause means nothing inside a term, as in "cousin, once removed", but it keeps two terms apart.
pub data Word { text: Text, follows_pause: Bool, follows_possessive: Bool }

pub data UnknownWord { word: Text }

pub fn split(typed: Str) -> List<Word> {
  var found = List<Word>(), follows_pause = false, follows_possessive = false
  for word in spaced(typed).words() {
    if word == possessive {
      follows_possessive = true
      continue
    }

    standard = without_prefixes(word) else fail UnknownWord { word }
    for text in standard.words() {
      if text != pause { found.push(Word { text, follows_pause, follows_possessive }) }
      follows_pause = text == pause

      // A mark may come between a possessive and what's owned, but a small word may not.
      if word != pause { follows_possessive = false }
    }
  }

  found
}

// A word, and each way to drop one letter of it. Two words that are one slip apart share one.
fn shortenings(word: Str) -> Set<List<Char>> {
  letters = word.char_list()
  Set.of(List.filled_by(letters.size, at => letters[..at] + letters[at + 1..]) + [letters])
}

pub fn likely_meant(typo: Str) -> Text? {
  vocabulary().first_where(word => {
    (word.size - typo.char_count()).abs() <= 1 and shortenings(word).has_any(shortenings(typo))
  })
}
