// Reads the people and families of a GEDCOM file, as genealogy programs export it.
import unicode
import ./family { Family, Person, Sex, Year }
import ./namesakes
import ./records { BadLine, Entry, Household, Records }

pub fn is_gedcom(text: Str) -> Bool { text.trim_start().starts_with("0 HEAD") }

data Line { number: Int, level: Int, label: Str, tag: Str, value: Str }

fn Line.is_bad(self, reason: Str) -> BadLine { BadLine { number: @number, reason } }

fn first_word(text: Str) -> (Str, Str) {
  (word, rest) = text.trim().cut(' ')
  (word, (rest else "").trim())
}

fn read_line(number: Int, text: Str) -> Line {
  (digits, rest) = first_word(text)
  level = digits.parse_digits(10) else fail BadLine { number, reason: "expected a level number" }
  (label, content) = if rest.starts_with("@") { first_word(rest) } else { ("", rest) }
  (tag, value) = first_word(content)
  Line { number, level, label, tag, value }
}

// A line, and all those that are nested under it.
data Node { line: Line, below: [Line] }

fn nodes(lines: [Line], tag: Str) -> List<Node> {
  var found = List<Node>(), start = 0
  while lines.get(start) is some(line) {
    rest = lines[start + 1..]
    size = rest.find_where(next => next.level <= line.level) else rest.size
    if line.tag == tag { found.push(Node { line, below: rest[..size] }) }
    start += 1 + size
  }

  found
}

fn Node.all(self, tag: Str) -> List<Node> { nodes(@below, tag) }
fn Node.value_of(self, tag: Str) -> Text { @all(tag).first()?.line.value else "" }

// A place in a family, and the tag that some programs use for a child's tie to whoever is in it.
table Partner | tag: Str | tie: Str {
  husband     | "HUSB"   | "_FREL"
  wife        | "WIFE"   | "_MREL"
}

type Reader {
  records: Records,
  by_label: Map<Text, Entry> = Map(),
  // Each child with a family's label, and a partner there that the child wasn't born to.
  fostered: Set<(Entry, Text, Partner)> = Set(),
  // The same for a partner that the child's record says they were born to.
  born: Set<(Entry, Text, Partner)> = Set(),
}

pub data CutShort {}

pub CutShort is Shown {
  fn text(self) -> Text { "there's no 0 TRLR line, so the file may be cut short" }
}

pub fn parse(text: Str) -> Family {
  var lines = List<Line>(), reader = Reader { records: Records.new() }
  for index, line in text.split(if text.trim_end().has('\n') { '\n' } else { '\r' }).list() {
    if not line.is_blank() { lines.push(read_line(index + 1, line)) }
  }

  if nodes(lines, "TRLR").is_empty() { fail CutShort {} }
  for node in nodes(lines, "INDI") { reader.read_person(node) }
  namesakes.tell_apart(edit reader.records.people)
  for node in nodes(lines, "FAM") { reader.read_family(node) }
  reader.records.into_family()
}

table sex_of(code: Str) -> Sex? {
  "F"  => :female
  "M"  => :male
  else => none
}

// Surnames go between slashes, and may come first, as in "/Wang/ Wei".
fn given_name(name: Str) -> Str? {
  parts = name.split('/').list()
  for at in 0..parts.size by 2 {
    if unicode.words(parts[at]) is [first, ..] { return first }
  }

  none
}

fn is_unidentified(name: Str) -> Bool {
  given = given_name(name) else return true
  given.chars.all(unicode.is_punctuation_or_symbol) or records.is_word_for_unknown(given)
}

const approximations: [Str] = ["ABT", "CAL", "EST", "BEF", "AFT", "BET"]

fn birth_year(person: Node) -> Year? {
  dates = person.all("BIRT").map(birth => birth.value_of("DATE").upper_ascii())
  date = try dates.first_where(date => not date.is_empty())
  numbers = unicode.split_where(date, char => not char.is_digit())
  Year {
    digits: try numbers.first_where(number => number.size == 4),
    is_approximate: approximations.any(word => date.starts_with(word)),
  }
}

fn is_not_by_birth(tie: Str) -> Bool {
  tie.lower_ascii()[..] is "adopted" | "foster" | "step" | "stepchild" | "sealing" | "guardian"
    | "disproven"
}

// `link` joins a child and a family, from either one's record.
fn rules_out_birth(link: Node, partner: Partner) -> Bool {
  ["PEDI", "STAT", partner.tie].any(tag => is_not_by_birth(link.value_of(tag)))
}

fn affirms_birth(link: Node, partner: Partner) -> Bool {
  link.value_of(partner.tie).lower_ascii()[..] is "birth" | "natural"
}

// An adoption is by both partners, unless it names one.
fn adopters(link: Node) -> List<Partner> {
  named = Partner.all.filter(partner => link.value_of("ADOP") == partner.tag)
  if named.is_empty() { Partner.all } else { named }
}

// A chart keeps these for people who are unidentified.
const brackets = ascii_set("()")

fn Reader.read_person(edit self, node: Node) {
  if @by_label.has(node.line.label) { fail node.line.is_bad("{node.line.label} is defined twice") }
  written = namesakes.tidied(node.value_of("NAME"))
  spaced = written.replace("/", " ")
  parts = spaced.words().list()
  entry = @records.add_person(Person {
    name: if parts.is_empty() { "(unknown)" } else { parts.join(" ") },
    first_name: given_name(written)?.trim_chars(brackets),
    born: birth_year(node),
    gedcom_id: node.line.label,
    sex: sex_of(node.value_of("SEX")),
    is_placeholder: is_unidentified(written),
  })

  @by_label[node.line.label] = entry
  for link in node.all("FAMC") {
    for partner in Partner.all {
      if rules_out_birth(link, partner) { @fostered.add((entry, link.line.value, partner)) }
      if affirms_birth(link, partner) { @born.add((entry, link.line.value, partner)) }
    }
  }

  for adoption in node.all("ADOP") {
    for link in adoption.all("FAMC") {
      for partner in adopters(link) { @fostered.add((entry, link.line.value, partner)) }
    }
  }
}

fn Reader.person_at(self, pointer: Node) -> Entry? {
  if pointer.line.value == "@VOID@" { return none }
  entry = @by_label.get(pointer.line.value)
    else fail pointer.line.is_bad("there's no person {pointer.line.value}")
  entry
}

fn says_never_married(family: Node) -> Bool {
  weddings = family.all("MARR")
  statuses =
    family.all("_STAT") + family.all("_MSTAT") + weddings.flat_map(wedding => wedding.all("TYPE"))
  not family.all("_NMR").is_empty()
    or family.all("NO").any(denial => denial.line.value == "MARR")
    or weddings.any(wedding => wedding.line.value is "N" | "n")
    or statuses.any(
      status => status.line.value.lower_ascii()[..] is "never married" | "not married" | "unmarried"
    )
}

fn Reader.read_family(edit self, node: Node) {
  var partners = List<(Entry, Partner)>()
  for place in Partner.all {
    for pointer in node.all(place.tag) { partners.push((@person_at(pointer) else continue, place)) }
  }

  if partners.size > 2 { fail node.line.is_bad("a family has room for one couple") }
  var children_by_parents = Map<List<Entry>, List<Entry>>()
  children_by_parents[partners.map(partner => partner.0)] = []
  missing = Partner.all.filter(place => partners.all(partner => partner.1 != place))
  var born_to_both = List<Entry>(), born_to_missing = Map<Partner, List<Entry>>()
  for pointer in node.all("CHIL") {
    child = @person_at(pointer) else continue
    unrelated = Partner.all.filter(place => {
      @fostered.has((child, node.line.label, place)) or rules_out_birth(pointer, place)
    })

    if unrelated.is_empty() {
      born_to_both.push(child)
    } else if missing.first_where(place => not unrelated.has(place)) is some(other)
        and (@born.has((child, node.line.label, other)) or affirms_birth(pointer, other)) {
      born_to_missing.get_or_insert(other, []).push(child)
    }

    parents = partners.filter(partner => not unrelated.has(partner.1))
    if parents.is_empty() and not unrelated.is_empty() { continue }
    children_by_parents.get_or_insert(parents.map(partner => partner.0), []).push_unique(child)
  }

  // A child of just the partner who's left out is still a sibling of the couple's own.
  if not born_to_missing.is_empty() { children_by_parents[[]] = [] }
  lists = children_by_parents.map((parents, children) => (parents, children)) + born_to_missing.map(
    (_, children) => (List<Entry>(), Set.of(copy born_to_both + children).keys())
  )

  is_married = not says_never_married(node)
  for (parents, children) in lists {
    household = Household { parents, children, is_married, line_number: node.line.number }
    @records.add_household(household) catch problem { fail node.line.is_bad("{problem}") }
  }
}
