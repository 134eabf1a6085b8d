// Reads the people and families of a GEDCOM file, as genealogy programs export it.
import unicode
import ./family { Family, Person, Sex, Year }
import ./namesakes
import ./records { BadLine, Entry, Household, Records }

pub fn is_gedcom(text: Str) -> Bool { text.trim_start().starts_with("0 HEAD") }

data Line { number: Int, level: Int, label: Str, tag: Str, value: Str }

fn Line.is_bad(self, reason: Str) -> BadLine { BadLine { number: @number, reason } }

fn first_word(text: Str) -> (Str, Str) {
  (word, rest) = text.trim().cut(' ')
  (word, (rest else "").trim())
}

fn read_line(number: Int, text: Str) -> Line {
  (digits, rest) = first_word(text)
  level = digits.parse_digits(10) else fail BadLine { number, reason: "expected a level number" }
  (label, content) = if rest.starts_with("@") { first_word(rest) } else { ("", rest) }
  (tag, value) = first_word(content)
  Line { number, level, label, tag, value }
}

// A line, and all those that are nested under it.
data Node { line: Line, below: [Line] }

fn nodes(lines: [Line], tag: Str) -> List<Node> {
  var found = List<Node>(), start = 0
  while lines.get(start) is some(line) {
    rest = lines[start + 1..]
    size = rest.find_where(next => next.level <= line.level) else rest.size
    if line.tag == tag { found.push(Node { line, below: rest[..size] }) }
    start += 1 + size
  }

  found
}

fn Node.all(self, tag: Str) -> List<Node> { nodes(@below, tag) }
fn Node.value_of(self, tag: Str) -> Text { @all(tag).first()?.line.value else "" }

// A place in a family, and the tag that some programs use for a child's tie to whoever is in it.
table Place | tag: Str | tie_tag: Str {
  husband   | "HUSB"   | "_FREL"
  wife      | "WIFE"   | "_MREL"
}

// What a file says of a child's tie to one partner. If it says two things, the later case wins.
type Tie = unstated | birth | not_birth

// A child's ties to the two places in one family, whether or not anyone is recorded in them.
data Ties { husband: Tie = :unstated, wife: Tie = :unstated }

fn Ties.to(self, place: Place) -> Tie {
  if place is :husband { @husband } else { @wife }
}

// The one place that a child is said to be born to, if the other is ruled out.
fn Ties.only_birth(self) -> Place? {
  match (@husband, @wife) {
    (:birth, :not_birth) => :husband
    (:not_birth, :birth) => :wife
    else => none
  }
}

fn stronger(one: Tie, other: Tie) -> Tie {
  if Int(one) > Int(other) { one } else { other }
}

fn Ties.add(edit self, other: Ties) {
  (@husband, @wife) = (stronger(@husband, other.husband), stronger(@wife, other.wife))
}

type Reader {
  records: Records,
  by_label: Map<Text, Entry> = Map(),
  // What a child's own record says of their ties, by the child and the family's label.
  own_ties: Map<(Entry, Text), Ties> = Map(),
}

pub data CutShort {}

pub CutShort is Shown {
  fn text(self) -> Text { "there's no 0 TRLR line, so the file may be cut short" }
}

pub fn parse(text: Str) -> Family {
  var lines = List<Line>(), reader = Reader { records: Records.new() }
  for index, line in text.split(if text.trim_end().has('\n') { '\n' } else { '\r' }).list() {
    if not line.is_blank() { lines.push(read_line(index + 1, line)) }
  }

  if nodes(lines, "TRLR").is_empty() { fail CutShort {} }
  for node in nodes(lines, "INDI") { reader.read_person(node) }
  namesakes.tell_apart(edit reader.records.people)
  for node in nodes(lines, "FAM") { reader.read_family(node) }
  reader.records.into_family()
}

table sex_of(code: Str) -> Sex? {
  "F"  => :female
  "M"  => :male
  else => none
}

// Surnames go between slashes, and may come first, as in "/Wang/ Wei".
fn given_name(name: Str) -> Str? {
  parts = name.split('/').list()
  for at in 0..parts.size by 2 {
    if unicode.words(parts[at]) is [first, ..] { return first }
  }

  none
}

fn is_unidentified(name: Str) -> Bool {
  given = given_name(name) else return true
  given.chars.all(unicode.is_punctuation_or_symbol) or records.is_word_for_unknown(given)
}

const approximations: [Str] = ["ABT", "CAL", "EST", "BEF", "AFT", "BET"]

fn birth_year(person: Node) -> Year? {
  dates = person.all("BIRT").map(birth => birth.value_of("DATE").upper_ascii())
  date = try dates.first_where(date => not date.is_empty())
  numbers = unicode.split_where(date, char => not char.is_digit())
  Year {
    digits: try numbers.first_where(number => number.size == 4),
    is_approximate: approximations.any(word => date.starts_with(word)),
  }
}

fn is_not_by_birth(tie: Str) -> Bool {
  tie.lower_ascii()[..] is "adopted" | "foster" | "step" | "stepchild" | "sealing" | "guardian"
    | "disproven"
}

fn stated_tie(link: Node, place: Place) -> Tie {
  if ["PEDI", "STAT", place.tie_tag].any(tag => is_not_by_birth(link.value_of(tag))) {
    return :not_birth
  }

  if link.value_of(place.tie_tag).lower_ascii()[..] is "birth" | "natural" { return :birth }
  :unstated
}

// `link` joins a child and a family, from either one's record.
fn stated_ties(link: Node) -> Ties {
  Ties { husband: stated_tie(link, :husband), wife: stated_tie(link, :wife) }
}

// An adoption is by both partners, unless it names one.
fn adoptive_ties(link: Node) -> Ties {
  match link.value_of("ADOP")[..] {
    "HUSB" => Ties { husband: :not_birth }
    "WIFE" => Ties { wife: :not_birth }
    else => Ties { husband: :not_birth, wife: :not_birth }
  }
}

// A chart keeps these for people who are unidentified.
const brackets = ascii_set("()")

fn Reader.read_person(edit self, node: Node) {
  if @by_label.has(node.line.label) { fail node.line.is_bad("{node.line.label} is defined twice") }
  written = namesakes.tidied(node.value_of("NAME"))
  spaced = written.replace("/", " ")
  parts = spaced.words().list()
  entry = @records.add_person(Person {
    name: if parts.is_empty() { "(unknown)" } else { parts.join(" ") },
    first_name: given_name(written)?.trim_chars(brackets),
    born: birth_year(node),
    gedcom_id: node.line.label,
    sex: sex_of(node.value_of("SEX")),
    is_placeholder: is_unidentified(written),
  })

  @by_label[node.line.label] = entry
  for link in node.all("FAMC") { @add_own_ties(entry, link, stated_ties(link)) }
  for adoption in node.all("ADOP") {
    for link in adoption.all("FAMC") { @add_own_ties(entry, link, adoptive_ties(link)) }
  }
}

fn Reader.add_own_ties(edit self, child: Entry, link: Node, ties: Ties) {
  if ties == Ties {} { return }
  @own_ties.get_or_insert((child, link.line.value), Ties {}).add(ties)
}

fn Reader.person_at(self, pointer: Node) -> Entry? {
  if pointer.line.value == "@VOID@" { return none }
  entry = @by_label.get(pointer.line.value)
    else fail pointer.line.is_bad("there's no person {pointer.line.value}")
  entry
}

fn says_never_married(family: Node) -> Bool {
  weddings = family.all("MARR")
  statuses =
    family.all("_STAT") + family.all("_MSTAT") + weddings.flat_map(wedding => wedding.all("TYPE"))
  not family.all("_NMR").is_empty()
    or family.all("NO").any(denial => denial.line.value == "MARR")
    or weddings.any(wedding => wedding.line.value is "N" | "n")
    or statuses.any(
      status => status.line.value.lower_ascii()[..] is "never married" | "not married" | "unmarried"
    )
}

data Partner { entry: Entry, place: Place }

fn Reader.partners_in(self, family: Node) -> List<Partner> {
  var partners = List<Partner>()
  for place in Place.all {
    for pointer in family.all(place.tag) {
      partners.push(Partner { entry: @person_at(pointer) else continue, place })
    }
  }

  if partners.size > 2 { fail family.line.is_bad("a family has room for one couple") }
  partners
}

// `ties` has what the family's record and the child's own both say.
data Child { entry: Entry, ties: Ties }

fn Reader.children_in(self, family: Node) -> List<Child> {
  var children = List<Child>()
  for pointer in family.all("CHIL") {
    entry = @person_at(pointer) else continue
    var ties = stated_ties(pointer)
    if @own_ties.get((entry, family.line.label)) is some(own) { ties.add(own) }
    children.push(Child { entry, ties })
  }

  children
}

fn Child.is_born_to(self, place: Place) -> Bool { @ties.to(place) is not :not_birth }

// The children who were born to each recorded partner, or to both. The partners come first even if
// they have no child together, since they may be married.
fn by_recorded_parents(partners: [Partner], children: [Child]) -> Map<List<Entry>, List<Entry>> {
  var lists = Map<List<Entry>, List<Entry>>()
  lists[partners.map(partner => partner.entry)] = []
  for child in children {
    parents = partners.filter(partner => child.is_born_to(partner.place))
    if parents.is_empty() { continue }
    lists.get_or_insert(parents.map(parent => parent.entry), []).push_unique(child.entry)
  }

  lists
}

// The lists of children who are siblings through a partner whom the family leaves out.
fn by_missing_parent(partners: [Partner], children: [Child]) -> List<List<Entry>> {
  var of_both = List<Entry>(), of_one = Map<Place, List<Entry>>()
  for child in children {
    if Place.all.all(place => child.is_born_to(place)) { of_both.push(child.entry) }
    place = child.ties.only_birth() else continue
    if partners.all(partner => partner.place != place) {
      of_one.get_or_insert(place, []).push(child.entry)
    }
  }

  // The couple's own children are siblings of a child of either, so they join each such list. They
  // get one to themselves only if no other has them, since lists with no parents are refused if
  // they partly overlap.
  if of_one.is_empty() and partners.is_empty() { return [Set.of(of_both).keys()] }
  of_one.map((_, theirs) => Set.of(copy of_both + theirs).keys())
}

fn Reader.read_family(edit self, node: Node) {
  partners = @partners_in(node)
  children = @children_in(node)
  var lists = by_recorded_parents(partners, children).map((parents, born) => (parents, born))
  for siblings in by_missing_parent(partners, children) { lists.push(([], siblings)) }
  is_married = not says_never_married(node)
  for (parents, siblings) in take lists {
    household = Household { parents, children: siblings, is_married, line_number: node.line.number }
    @records.add_household(household) catch problem { fail node.line.is_bad("{problem}") }
  }
}
