// Puts tracings and relationships into words, for a learner who stands at one place on the tree.
import unicode
import ./connection { Obstacle, Step }
import ./family { Family, Id }
import ./kinship { Link }
import ./phrase
import ./terms { Chain, Term }
import ./tracing { Doubt, Reached, Tracing }

pub data Narrator { family: read Family, me: Id }

pub fn capitalized(text: Str) -> Text {
  first = unicode.first_graphemes(text, 1)
  unicode.upper(first) + text[first.size..]
}

fn Narrator.name(self, id: Id) -> Text {
  if id == @me { "you" } else { @family.name(id) }
}

fn Narrator.possessive(self, id: Id) -> Text {
  if id == @me { "your" } else { "{@family.name(id)}'s" }
}

const max_names = 6

fn listed(take items: List<Text>, conjunction: Str) -> Text {
  if items.size > max_names {
    others = "{(items.size - max_names + 1).with_commas()} others"
    items.truncate(max_names - 1)
    items.push(others)
  }

  last = items.pop() else return "nobody"
  if items.is_empty() { last } else { "{items.join(", ")} {conjunction} {last}" }
}

fn Narrator.people(self, reached: Reached) -> Text {
  names =
    reached.map((id, route) => if route.doubt is none { @name(id) } else { "perhaps {@name(id)}" })
  listed(names, "or")
}

// Says who an answer really describes.
pub fn Narrator.meaning(self, answer: [Chain], traced: Tracing) -> Text {
  said = phrase.answer_text(answer)
  if traced.described.is_empty() { return "The tree shows nobody who is your {said}." }
  "Your {said} would be {@people(traced.described)}."
}

// Says how it got there: by the people along a chain, or by what a single term counts.
pub fn Narrator.working(self, answer: [Chain], traced: Tracing) -> Text? {
  if answer is [[only]] { definition(only) } else { @trail(traced) }
}

// Names the people at each step of each chain, as far as it gets.
pub fn Narrator.trail(self, traced: Tracing) -> Text {
  var text = ""
  for index, stage in traced.stages {
    if index > 0 {
      text.add(if stage.chain.size == 1 { ";  and " } else { "  ›  " })
    }

    text.add("{stage.chain[stage.chain.size - 1]}: {@people(stage.reached)}")
  }

  text
}

fn generations(count: Int) -> Text { count.with_noun("generation", "generations") }

fn definition(term: Term) -> Text? {
  :blood(blood) = term.role else return none
  if blood.down == 0 { return "That term goes {generations(blood.up)} straight up." }
  if blood.up == 0 {
    return "That term goes {generations(blood.down)} straight down."
  }

  reverse = if min(blood.up, blood.down) >= 2 and blood.up != blood.down {
    ", or the reverse"
  } else {
    ""
  }

  "That term goes up {generations(blood.up)} and down {blood.down} on another branch{reverse}."
}

pub fn Narrator.doubt(self, doubt: Doubt) -> Text {
  capitalized(match doubt {
    :half_or_full(a, b) => {
      lacking = [a, b].filter(id => not @family.has_both_parents(id)).map(id => @name(id))
      "a parent is unknown for {listed(lacking, "and")}, so {@name(a)} and {@name(b)} could be half or full siblings."
    }
    :step_or_birth(child) =>
      "one of {@possessive(child)} parents is unknown, so the tie could be by birth."
    :unidentified_stepparent(id) => "{@name(id)} is unidentified, so the tie could be by birth."
    :unknown_sex(id) =>
      "{@possessive(id)} sex isn't recorded. Words like parent, sibling and child don't need it."
  })
}

pub fn Narrator.term(self, way: Link) -> Text {
  "{terms.term_for(way.kinship, @family.sex(way.relative()))}"
}

pub fn Narrator.counts(self, way: Link) -> Text {
  (up, down, them) = (way.kinship.up, way.kinship.down, @name(way.relative()))
  if down == 0 { return "{them} is {generations(up)} straight up from you." }
  if up == 0 {
    return "{them} is {generations(down)} straight down from you."
  }

  ancestors = listed(way.ancestors(@family).map(id => @name(id)), "and")
  "It's {generations(up)} up to {ancestors}, and {down} down to {them}."
}

// Says how a relationship's name follows from its generation counts.
pub fn Narrator.reasons(self, way: Link) -> Text {
  var text = @counts(way)
  if terms.cousins_at(way.kinship.up, way.kinship.down) is some(cousins) {
    (far, near) = cousins.generations()
    degree = terms.ordinal(cousins.degree)
    text += if far == near {
      " {near} each way makes {degree} cousins."
    } else {
      " The shorter count, {near}, makes {degree} cousins, and the gap of {far - near} makes it {terms.times(cousins.removal)} removed."
    }
  }

  (a, b) = way.tops()
  match way.kinship.bond {
    :half => {
      shared = way.ancestors(@family)
      others = (@family.parents_of(a) + @family.parents_of(b)).filter(id => not shared.has(id))
      text + " The other parents differ: {listed(others.map(id => @name(id)), "and")}."
    }
    :uncertain => text + " " + @doubt(:half_or_full(a, b))
    :full | :same_person => text
  }
}

// Names the people at the ends of a path's steps, and leaves their terms to the learner.
pub fn Narrator.stops(self, path: [Step]) -> Text {
  "The path goes from you to {path.map(step => @name(step.to)).join(", then to ")}."
}

pub fn Narrator.steps(self, path: [Step]) -> Text {
  path.map(step => "{step.term(@family)}: {@name(step.to)}").join("  ›  ")
}

pub fn Narrator.obstacle(self, obstacle: Obstacle, them: Id) -> Text {
  match obstacle {
    :no_path => "The tree records no connection between you and {@name(them)}."
    :too_far => "You and {@name(them)} are connected, but too far apart to draw."
  }
}
