// A slow, plain account of kinship, which tries every line of ancestors. It reads only what was
// recorded, so that it shares no mistake with the code that it checks.
import ./family { Bond, Family, Id, Person, Sex }
import ./terms { Blood, Term }

pub data Relationship { up: Int, down: Int, bond: Bond, siblings: (Id, Id)? }

fn lines_from(people: [Person], id: Id) -> List<List<Id>> {
  var lines: List<List<Id>> = [[id]]
  for parent in people[id].parents {
    for line in lines_from(people, parent) { lines.push([id] + line) }
  }

  lines
}

fn bond_under(people: [Person], ancestor: Id, a: Id, b: Id) -> Bond {
  ours = people[a].parents.first_where(parent => parent != ancestor) else return :uncertain
  theirs = people[b].parents.first_where(parent => parent != ancestor) else return :uncertain
  if ours == theirs { return :full }
  if people[ours].is_placeholder or people[theirs].is_placeholder { :uncertain } else { :half }
}

// A line from each of two people. They end at the same ancestor, and share nobody else.
pub data Lines { ours: List<Id>, theirs: List<Id> }

pub fn lines_between(people: [Person], from: Id, to: Id) -> List<Lines> {
  var found = List<Lines>()
  their_lines = lines_from(people, to)
  for ours in lines_from(people, from) {
    for theirs in their_lines {
      if ours.last() == theirs.last() and ours.count(id => theirs.has(id)) == 1 {
        found.push(Lines { ours, theirs })
      }
    }
  }

  found
}

pub fn Lines.relationship(self, people: [Person]) -> Relationship {
  (up, down) = (@ours.size - 1, @theirs.size - 1)
  if up == 0 or down == 0 {
    return Relationship { up, down, bond: :same_person, siblings: none }
  }

  (a, b) = (@ours[up - 1], @theirs[down - 1])
  Relationship { up, down, bond: bond_under(people, @ours[up], a, b), siblings: (a, b) }
}

pub fn relationships(people: [Person], from: Id, to: Id) -> List<Relationship> {
  var found = List<Relationship>()
  for lines in lines_between(people, from, to) { found.push_unique(lines.relationship(people)) }
  found
}

// How many of `ways` surely fit a term, and how many might.
pub fn count_matches(ways: [Relationship], up: Int, down: Int, bond: Bond?) -> (Int, Int) {
  var sure = 0, possible = 0
  for counts in [(up, down), if up > 1 and down > 1 { (down, up) } else { (up, down) }] {
    alike = ways.filter(way => (way.up, way.down) == counts)
    sure = max(sure, alike.count(way => bond is none or bond == way.bond))
    possible =
      max(possible, alike.count(way => bond is none or bond == way.bond or way.bond is :uncertain))
  }

  (sure, possible)
}

pub type Step = parent | child | sibling | spouse

fn is_step(family: Family, from: Id, to: Id, step: Step) -> Bool {
  (ours, theirs) = (family.people[from].parents, family.people[to].parents)
  match step {
    :parent => ours.has(to)
    :child => theirs.has(from)
    :sibling => from != to and ours.any(parent => theirs.has(parent))
    :spouse => family.spouses_of(from).has(to)
  }
}

pub fn after_step(family: Family, starts: [Id], step: Step, sex: Sex?) -> List<Id> {
  List.filled_by(family.people.size, id => Id(id)).filter(to => {
    (sex is none or family.people[to].sex == sex)
      and starts.any(from => is_step(family, from, to, step))
  })
}

// Aunts, uncles, nieces and nephews are the only plain terms that a marriage confers.
pub fn is_by_marriage(family: Family, from: Id, to: Id, up: Int, down: Int) -> Bool {
  if up < down { return is_by_marriage(family, to, from, down, up) }
  up >= 2 and down == 1 and family.spouses_of(to).any(spouse => {
    relationships(family.people, from, spouse).any(way => (way.up, way.down) == (up, down))
  })
}

// How well the records support a description. A chain is as good as its worst step, and a term as
// good as its best meaning.
pub type Support = Int
pub const unsupported = 0
pub const in_doubt = 1
pub const certain = 2

fn support(is_possible: Bool, is_sure: Bool = true) -> Support {
  if not is_possible { unsupported } else if is_sure { certain } else { in_doubt }
}

// A family, with the relationships between every two of its people worked out once.
pub type Kin { family: Family, ways: List<List<List<Relationship>>> }

pub fn Kin.new(family: Family) -> Kin {
  size = family.people.size
  ways =
    List.filled_by(size, from => List.filled_by(size, to => relationships(family.people, from, to)))
  Kin { family, ways }
}

// The best support for going by way of any one person.
fn Kin.by_way_of(self, first: fn(Id) -> Support, second: fn(Id) -> Support) -> Support {
  var best = unsupported
  for id in 0..@ways.size {
    there = first(id)
    if there > best { best = max(best, min(there, second(id))) }
  }

  best
}

fn Kin.of_sex(self, id: Id, sex: Sex?) -> Support {
  recorded = @family.people[id].sex
  if sex is none or recorded == sex { certain } else { support(recorded is none, is_sure: false) }
}

fn Kin.married(self, a: Id, b: Id) -> Support { support(@family.spouses_of(a).has(b)) }

fn Kin.related(self, from: Id, to: Id, up: Int, down: Int) -> Support {
  support(@ways[from][to].any(way => way.up == up and way.down == down))
}

fn bond_support(way: Relationship, blood: Blood) -> Support {
  if (way.up, way.down) != (blood.up, blood.down) { return unsupported }
  if blood.bond is none or blood.bond == way.bond { return certain }
  support(way.bond is :uncertain, is_sure: false)
}

fn Kin.by_birth(self, from: Id, to: Id, blood: Blood) -> Support {
  best_first = @ways[from][to].map(way => bond_support(way, blood)).sorted().reversed()
  enough_ways = best_first.get(if blood.is_double { 1 } else { 0 }) else unsupported
  if blood.side is none or enough_ways == unsupported { return enough_ways }
  on_that_side = lines_between(@family.people, from, to).map(lines => {
    fit = bond_support(lines.relationship(@family.people), blood)
    if fit == unsupported { fit } else { min(fit, @of_sex(lines.ours[1], blood.side)) }
  })

  min(enough_ways, on_that_side.max() else unsupported)
}

fn Kin.by_blood_term(self, from: Id, to: Id, blood: Blood) -> Support {
  can_marry_in = blood.bond is none and not blood.is_double
  otherwise = if blood.up > 1 and blood.down > 1 {
    @by_birth(from, to, Blood { ..blood, up: blood.down, down: blood.up })
  } else if can_marry_in and blood.up > 1 and blood.down == 1 {
    @by_way_of(id => @married(id, to), id => @by_birth(from, id, blood))
  } else if can_marry_in and blood.up == 1 and blood.down > 1 and blood.side is none {
    @spouses_relative(from, to, 1, blood.down)
  } else {
    unsupported
  }

  max(@by_birth(from, to, blood), otherwise)
}

// A spouse's descendants are step-relatives, and not in-laws.
fn Kin.spouses_relative(self, from: Id, to: Id, up: Int, down: Int) -> Support {
  if up == 0 { return unsupported }
  @by_way_of(id => @married(from, id), id => @related(id, to, up, down))
}

fn Kin.in_law(self, from: Id, to: Id, up: Int, down: Int) -> Support {
  either_way = max(@spouses_relative(from, to, up, down), @spouses_relative(to, from, down, up))
  if (up, down) != (1, 1) { return either_way }
  max(either_way, @by_way_of(id => @married(to, id), id => @spouses_relative(from, id, 1, 1)))
}

fn Kin.knows_parents(self, id: Id) -> Bool {
  people = @family.people
  people[id].parents is [a, b] and not people[a].is_placeholder and not people[b].is_placeholder
}

fn Kin.stepparent(self, child: Id, to: Id) -> Support {
  parents = @family.people[child].parents
  support(
    not parents.has(to) and @family.spouses_of(to).any(spouse => parents.has(spouse)),
    is_sure: @knows_parents(child) and not @family.people[to].is_placeholder,
  )
}

fn Kin.stepsiblings(self, a: Id, b: Id) -> Support {
  (ours, theirs) = (@family.people[a].parents, @family.people[b].parents)
  support(
    not ours.any(parent => theirs.has(parent))
      and ours.any(parent => @family.spouses_of(parent).any(spouse => theirs.has(spouse))),
    is_sure: @knows_parents(a) and @knows_parents(b),
  )
}

// The line up from `from` goes through a stepparent, in place of one of its parents.
fn Kin.stepparents_relative(self, from: Id, to: Id, up: Int, down: Int) -> Support {
  if up == 0 or (up == 1 and down > 0) { return unsupported }
  max(
    @by_way_of(id => @stepparent(from, id), id => @related(id, to, up - 1, down)),
    @by_way_of(id => @related(from, id, 1, 0), id => @stepparents_relative(id, to, up - 1, down)),
  )
}

fn Kin.step_relative(self, from: Id, to: Id, up: Int, down: Int) -> Support {
  either_way =
    max(@stepparents_relative(from, to, up, down), @stepparents_relative(to, from, down, up))
  if up == 0 or down == 0 { return either_way }
  below_stepsiblings = @by_way_of(
    a => @related(from, a, up - 1, 0),
    a => {
      @by_way_of(b => @related(to, b, down - 1, 0), b => @stepsiblings(a, b))
    },
  )

  max(either_way, below_stepsiblings)
}

// A cousin's name doesn't say which of the two is further from the ancestor.
fn either_removal(up: Int, down: Int, judge: fn(Int, Int) -> Support) -> Support {
  if up > 1 and down > 1 { max(judge(up, down), judge(down, up)) } else { judge(up, down) }
}

pub fn Kin.by_term(self, from: Id, to: Id, term: Term) -> Support {
  in_role = match term.role {
    :blood(blood) => @by_blood_term(from, to, blood)
    :spouse => @married(from, to)
    :in_law(up, down) => either_removal(up, down, (a, b) => @in_law(from, to, a, b))
    :step(up, down) => either_removal(up, down, (a, b) => @step_relative(from, to, a, b))
  }

  min(in_role, @of_sex(to, term.sex))
}

// The support for each person being at the end of the chain.
pub fn Kin.by_chain(self, from: Id, chain: [Term]) -> List<Support> {
  var reached = List.filled_by(@ways.size, id => support(id == from))
  for term in chain {
    reached =
      List.filled_by(@ways.size, to => @by_way_of(id => reached[id], id => @by_term(id, to, term)))
  }

  reached
}

// One way to follow a chain: everyone that it passes, and each child and parent that it joins.
pub data Walk { path: List<Id>, births: List<(Id, Id)> = [] }

pub fn Lines.path(self) -> List<Id> { @ours + @theirs.reversed()[1..] }

pub fn Lines.births(self) -> List<(Id, Id)> {
  [@ours, @theirs].flat_map(line => List.filled_by(line.size - 1, at => (line[at], line[at + 1])))
}

// Siblings are joined by each parent that they share.
fn walks_by_blood(people: [Person], from: Id, blood: Blood) -> List<Walk> {
  var found = List<Walk>()
  for to in 0..people.size {
    for lines in lines_between(people, from, to) {
      way = lines.relationship(people)
      if count_matches([way], blood.up, blood.down, none).0 == 0 { continue }
      var births = lines.births()
      if way.siblings is some((a, b)) {
        for parent in people[a].parents {
          if people[b].parents.has(parent) { births += [(a, parent), (b, parent)] }
        }
      }

      found.push(Walk { path: lines.path(), births })
    }
  }

  found
}

fn Walk.end(self) -> Id { @path[@path.size - 1] }

fn Walk.then(self, onward: [Walk]) -> List<Walk> {
  onward.map(next => Walk { path: copy @path + next.path[1..], births: copy @births + next.births })
}

fn walks_to_spouses(family: Family, from: Id) -> List<Walk> {
  family.spouses_of(from).map(spouse => Walk { path: [from, spouse] })
}

// Every way to follow a chain of plain terms.
pub fn walks(family: Family, from: Id, chain: [Term]) -> List<Walk> {
  term = chain.first() else return [Walk { path: [from] }]
  :blood(blood) = term.role else panic("the terms are plain")
  born = walks_by_blood(family.people, from, blood)
  married_in: List<Walk> = if blood.up > 1 and blood.down == 1 {
    born.flat_map(walk => walk.then(walks_to_spouses(family, walk.end())))
  } else if blood.up == 1 and blood.down > 1 {
    walks_to_spouses(family, from)
      .flat_map(walk => { walk.then(walks_by_blood(family.people, walk.end(), blood)) })
  } else {
    []
  }

  (born + married_in)
    .filter(walk => term.sex is none or term.sex == family.people[walk.end()].sex)
    .flat_map(walk => walk.then(walks(family, walk.end(), chain[1..])))
}

// The fewest parent, child and spouse links between each two people who have a path.
pub fn distances(family: Family) -> Map<(Id, Id), Size> {
  size = family.people.size
  var fewest = Map<(Id, Id), Size>()
  for from in 0..size {
    fewest[(from, from)] = 0
    for step in [Step.parent, Step.child, Step.spouse] {
      for to in after_step(family, [from], step, none) { fewest[(from, to)] = 1 }
    }
  }

  for middle in 0..size {
    for from in 0..size {
      for to in 0..size {
        links =
          (fewest.get((from, middle)) else continue) + (fewest.get((middle, to)) else continue)
        fewest[(from, to)] = min(links, fewest.get((from, to)) else links)
      }
    }
  }

  fewest
}
