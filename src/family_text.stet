// Reads a family that's written by hand, with a line for each couple:
//
//     Walter (m) + Edith (f): Ann (f), Bob (m)
import unicode
import ./family { Family, Person, Sex }
import ./namesakes
import ./records { BadLine, Entry, Household, Records }

type Reader { records: Records, by_name: Map<Text, Entry> = Map(), line_number: Int = 0 }

pub fn parse(text: Str) -> Family {
  var reader = Reader { records: Records.new() }
  for index, written in text.lines() {
    reader.line_number = index + 1

    // A name's invisible characters may also be beside a ?, an (f) or a #.
    line = namesakes.tidied(written)
    (content, comment) = line.cut('#')
    if content.is_blank() { continue }
    if comment?.get(0)?.is_digit() == true {
      fail reader.bad_line("# starts a comment, so leave it out of a name, or put a space after it")
    }

    reader.read_household(content)
  }

  reader.records.into_family()
}

fn Reader.bad_line(self, reason: Str) -> BadLine { BadLine { number: @line_number, reason } }

fn Reader.read_household(edit self, line: Str) {
  (couple, offspring) = line.cut(':')
  var household = Household { is_married: couple.contains("+"), line_number: @line_number }
  partners = couple.split_text(if household.is_married { "+" } else { "&" }).list()
  if partners.size > 2 { fail @bad_line("a line has room for one couple") }
  children = offspring else ""
  for partner in partners {
    if not children.is_blank() { @check_parent_is_known(partner) }
    if partner.trim() != "?" { household.parents.push(@read_person(partner)) }
  }

  if not children.is_blank() {
    for child in children.split(',') { household.children.push_unique(@read_person(child)) }
  }

  @records.add_household(household) catch problem { fail @bad_line("{problem}") }
}

// A name always means one person, so "Unknown" would join all the children that it's written for.
fn Reader.check_parent_is_known(self, mention: Str) {
  (name, _) = split_sex(unicode.trim(mention))
  if unicode.words(name) is [first, ..] and records.is_word_for_unknown(first) {
    fail @bad_line("write ? for an unknown parent, in place of {unicode.truncate(name, 40)}")
  }
}

const punctuation = ascii_set("+&:,()?")

fn Reader.read_person(edit self, mention: Str) -> Entry {
  (name, sex) = split_sex(unicode.trim(mention))
  if name.is_empty() { fail @bad_line("a name is missing") }
  if name.find_in(punctuation) is not none {
    fail @bad_line("expected a name such as Ann or Ann (f), but found {unicode.truncate(name, 40)}")
  }

  key = namesakes.key(name)
  entry = @by_name.get(key) else @records.add_person(Person { name })
  @by_name[key] = entry
  if sex is not none {
    if @records.people[entry].sex is some(known) and known != sex {
      fail @bad_line("{name} is marked both (f) and (m)")
    }

    @records.people[entry].sex = sex
  }

  entry
}

fn split_sex(mention: Str) -> (Str, Sex?) {
  (name, some(mark)) = mention.cut_last('(') else return (mention, none)
  match mark {
    "f)" | "F)" => (unicode.trim(name), :female)
    "m)" | "M)" => (unicode.trim(name), :male)
    else => (mention, none)
  }
}
