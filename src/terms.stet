// Kinship terms, and the standard English for each.
import ./family { Bond, Sex }
import ./kinship { Kinship }

// `up` and `down` count generations, as in a Kinship. What's left as none isn't being asserted, so
// a plain "sister" covers a half-sister too.
pub data Blood {
  up: Size,
  down: Size,
  bond: Bond? = none,
  side: Sex? = none,  // The sex of the parent that the line goes through.
  is_double: Bool = false,
}

pub type Role = blood(Blood) | spouse | in_law(up: Size, down: Size) | step(up: Size, down: Size)

pub data Term { role: Role, sex: Sex? = none }

// Each term starts from the people that the one before it reached: mother's brother's daughter.
pub type Chain = List<Term>

pub data Cousins { degree: Size, removal: Size } where degree >= 1

pub fn cousins_at(up: Size, down: Size) -> Cousins? {
  claim (result is none) == (up < 2 or down < 2)
  claim if result is some(cousins) { cousins.generations() == (max(up, down), min(up, down)) }

  // Cousins are removed only if they're in different generations.
  claim if result is some(cousins) { (cousins.removal == 0) == (up == down) }

  if up < 2 or down < 2 { return none }
  Cousins { degree: min(up, down) - 1, removal: (up - down).abs() }
}

// The generations from the shared ancestor to the further cousin, and to the nearer one.
pub fn Cousins.generations(self) -> (Int, Int) { (@degree + 1 + @removal, @degree + 1) }

// The most exact term that the records support.
pub fn term_for(kinship: Kinship, sex: Sex?) -> Term {
  claim result.role is :blood(blood)
    and (blood.up, blood.down) == (kinship.up, kinship.down)
    and (blood.bond == :half) == (kinship.bond == :half)

  bond: Bond? = if kinship.bond is :half { :half } else { none }
  Term { role: :blood(Blood { up: kinship.up, down: kinship.down, bond }), sex }
}

pub table Noun | up: Size | down: Size | female: Str | male: Str | either: Str {
  parent       | 1        | 0          | "mother"    | "father"  | "parent"
  child        | 0        | 1          | "daughter"  | "son"     | "child"
  sibling      | 1        | 1          | "sister"    | "brother" | "sibling"
  aunt         | 2        | 1          | "aunt"      | "uncle"   | "aunt or uncle"
  niece        | 1        | 2          | "niece"     | "nephew"  | "niece or nephew"
  spouse       | 0        | 0          | "wife"      | "husband" | "spouse"
}

pub fn Noun.word(self, sex: Sex?) -> Str {
  match sex {
    some(:female) => @female
    some(:male) => @male
    none => @either
  }
}

pub const ordinals: [Str] = [
  "first", "second", "third", "fourth", "fifth", "sixth", "seventh", "eighth", "ninth", "tenth",
]

pub fn ordinal(number: Size) -> Text {
  if ordinals.get(number - 1) is some(word) { return word }
  match number % 10 {
    _ if number % 100 is 11..=13 => "{number}th"
    1 => "{number}st"
    2 => "{number}nd"
    3 => "{number}rd"
    else => "{number}th"
  }
}

pub fn times(number: Size) -> Text {
  match number {
    1 => "once"
    2 => "twice"
    else => "{number} times"
  }
}

fn greats(count: Size) -> Text {
  if count <= 2 { "great-".repeat(count) } else { "{count}x great-" }
}

fn plain_name(up: Size, down: Size, sex: Sex?) -> Text {
  if cousins_at(up, down) is some(cousins) {
    name = "{ordinal(cousins.degree)} cousin"
    return if cousins.removal == 0 { name } else { "{name} {times(cousins.removal)} removed" }
  }

  match (up, down) {
    (0, 0) => "self"
    (1, 0) => Noun.parent.word(sex)
    (0, 1) => Noun.child.word(sex)
    (1, 1) => Noun.sibling.word(sex)
    (_, 0) => "{greats(up - 2)}grand{Noun.parent.word(sex)}"
    (0, _) => "{greats(down - 2)}grand{Noun.child.word(sex)}"
    (_, 1) => "{greats(up - 2)}{Noun.aunt.word(sex)}"
    else => "{greats(down - 2)}{Noun.niece.word(sex)}"
  }
}

fn Blood.name(self, sex: Sex?) -> Text {
  var name = ""
  if @side is some(side) {
    name.add(if side is :female { "maternal " } else { "paternal " })
  }

  if @is_double { name.add("double ") }
  if @bond == :full { name.add("full ") }
  if @bond == :half {
    name.add(if @up + @down <= 3 { "half-" } else { "half " })
  }

  name + plain_name(@up, @down, sex)
}

pub Term is Shown {
  fn text(self) -> Text {
    match @role {
      :blood(blood) => blood.name(@sex)
      :spouse => Noun.spouse.word(@sex)
      :in_law(up, down) if up <= 1 and down <= 1 => "{plain_name(up, down, @sex)}-in-law"
      :in_law(up, down) => "{plain_name(up, down, @sex)} by marriage"
      :step(up, down) if up <= 1 and down <= 1 => "step{plain_name(up, down, @sex)}"
      :step(up, down) => "step-{plain_name(up, down, @sex)}"
    }
  }
}

pub fn chain_text(chain: [Term]) -> Text { chain.map(term => "{term}").join("'s ") }

// The one word for a whole chain, such as stepfather for mother's husband. Whether the records
// prove that word is for the caller to find out.
pub fn everyday_term(chain: [Term]) -> Term? {
  var nouns = List<Noun>()
  for term in chain { nouns.push(try term.noun()) }
  role: Role = match nouns {
    [:spouse, :parent] => :in_law(1, 0)
    [:child, :spouse] => :in_law(0, 1)
    [:spouse, :sibling] | [:sibling, :spouse] => :in_law(1, 1)
    [:parent, :spouse] => :step(1, 0)
    [:spouse, :child] => :step(0, 1)
    [:parent, :spouse, :child] => :step(1, 1)
    else => return none
  }

  Term { role, sex: chain[chain.size - 1].sex }
}

fn Term.noun(self) -> Noun? {
  match @role {
    :spouse => :spouse
    :blood(Blood { up: 1, down: 0, .. }) => :parent
    :blood(Blood { up: 0, down: 1, .. }) => :child
    :blood(Blood { up: 1, down: 1, .. }) => :sibling
    else => none
  }
}
