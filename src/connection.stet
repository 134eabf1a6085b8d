// Finds the quiz's own answer for any two people: their ways by blood, or else a shortest path.
import ./family { Family, Id }
import ./kinship { Link, is_link }
import ./paths { Spread, is_path }
import ./terms { Chain, Term }
import ./tracing { Hop }
import ./truth
import ./ways { ways_between }

// How far back an explanation looks at first. Answers are followed however far they go.
pub const explained_generations = 6

// A longer way or path isn't drawn.
const max_links = 40

// One term's part of a path: a stretch by blood, or a marriage if it has no `way`.
pub data Step { from: Id, to: Id, way: Link? }

pub fn Step.term(self, family: Family) -> Term {
  way = @way else return Term { role: :spouse, sex: family.sex(@to) }
  terms.term_for(way.kinship, family.sex(@to))
}

pub fn Step.hops(self, family: Family) -> List<Hop> {
  way = @way else return [:marriage(min(@from, @to), max(@from, @to))]
  tracing.hops_of(family, way)
}

pub spec fn names(family: Family, chain: [Term], steps: [Step]) -> Bool {
  chain.size == steps.size and every at, step in steps {
    step.to < family.people.size and chain[at] == step.term(family)
  }
}

pub fn chain_of(family: Family, steps: [Step]) -> Chain {
  claim names(family, result, steps)

  steps.map(step => step.term(family))
}

pub spec fn Step.is_real(self, family: Family) -> Bool {
  way = @way else return family.are_married(@from, @to)
  is_link(family, way, @from, @to, :anywhere)
}

// Each step is real, and starts where the one before it ends.
pub spec fn are_steps(family: Family, steps: [Step], from: Id, to: Id) -> Bool {
  last = steps.last() else return from == to
  last.to == to
    and last.is_real(family)
    and are_steps(family, steps[..steps.size - 1], from, last.from)
}

// The ways of being related by blood, closest first.
pub type Ways = List<Link> where it.size > 0
pub type Steps = List<Step> where it.size > 0

// The quiz's own answer. `everyday` is a path in one word, such as stepfather.
pub type Connection = by_blood(ways: Ways) | by_path(steps: Steps, everyday: Term?)

pub spec fn Connection.is_true(self, family: Family, me: Id, them: Id) -> Bool {
  match self {
    :by_blood(ways) => every way in ways { is_link(family, way, me, them, :anywhere) }
    // The quiz never teaches a word that it wouldn't accept.
    :by_path(steps, everyday) => are_steps(family, steps, me, them)
      and if everyday is some(term) { truth.describes(family, me, them, [[term]], :sure) }
  }
}

// A path has none.
pub fn Connection.ways(self) -> [Link] {
  if self is :by_blood(ways) { ways } else { [] }
}

// The ways that are explained and drawn, however little room there is.
pub fn main_ways(ways: [Link]) -> [Link] { ways.first_items(2) }

// The lines of the tree that are always drawn.
pub fn Connection.main_hops(self, family: Family) -> List<Hop> {
  match self {
    :by_blood(ways) => main_ways(ways).flat_map(way => tracing.hops_of(family, way))
    :by_path(steps, _) => steps.flat_map(step => step.hops(family))
  }
}

pub type Obstacle = no_path | too_far

// It fails with an Obstacle if there's nothing to draw. Distances are only tested.
pub fn between(family: Family, me: Id, them: Id) -> Connection {
  require me != them
  claim if succeeds { result.is_true(family, me, them) }
  claim if fails Obstacle.no_path {
    every path: [Id] { not is_path(family, path, me, them) }
  }

  close = ways_between(family, me, them, explained_generations)
  if not close.is_empty() { return :by_blood(close) }
  by_distant_blood(family, me, them) else by_any_path(family, me, them)
}

// The ways that tie for the fewest links, if they can be drawn. Shortest lines to the nearest
// ancestors can't cross, so this needs no search over pairs of lines, which would be too slow this
// far back.
fn by_distant_blood(family: Family, me: Id, them: Id) -> Connection? {
  claim if result is some(found) { found.is_true(family, me, them) }

  (ours, theirs) = (paths.spread(family, me, :ancestors), paths.spread(family, them, :ancestors))
  shared = ours.filter_map((id, arrival) => (arrival.links + (try theirs.get(id)).links, id))
  (fewest, _) = try shared.min()
  if fewest > max_links { return none }
  var ways = List<Link>()
  for (links, ancestor) in shared {
    if links > fewest { continue }
    for near in lines_to(family, ours, ancestor) {
      for far in lines_to(family, theirs, ancestor) {
        way = way_along(family, me, them, [near, far])
        if not ways.any(other => other.is_same_way(way)) { ways.push(way) }
      }
    }
  }

  :by_blood(ways)
}

// A shortest line up to an ancestor, and another if there's one through a second child.
fn lines_to(family: Family, ancestors: Spread, top: Id) -> List<List<Id>> {
  links = ancestors[top].links
  if links == 0 { return [[top]] }
  children = family.children_of(top).filter(child => ancestors.get(child)?.links == links - 1)
  children.first_items(2).map(child => paths.back_from(ancestors, child).reversed() + [top])
}

// The way that's made by a line from each person, where the two first meet at their top.
fn way_along(family: Family, from: Id, to: Id, lines: [List<Id>]) -> Link {
  claim is_link(family, result, from, to, :anywhere)

  births = lines.flat_map(line => List.filled_by(line.size - 1, at => (line[at], line[at + 1])))
  ways_between(family, from, to, max_links, :along(births)).first()
    else panic("lines that meet make a way")
}

fn by_any_path(family: Family, me: Id, them: Id) -> Connection {
  claim if succeeds { result.is_true(family, me, them) }
  claim if fails Obstacle.no_path {
    every path: [Id] { not is_path(family, path, me, them) }
  }

  found = paths.spread(family, them, :everyone)
  arrival = found.get(me) else fail Obstacle.no_path
  if arrival.links > max_links { fail Obstacle.too_far }
  steps = steps_along(family, paths.back_from(found, me))
  everyday = proved_everyday_term(family, me, them, chain_of(family, steps))
  :by_path(steps, everyday)
}

// A true chain doesn't always prove its word. If my father is unknown, my mother's husband may be
// him.
fn proved_everyday_term(family: Family, me: Id, them: Id, chain: [Term]) -> Term? {
  claim if result is some(given) { truth.describes(family, me, them, [[given]], :sure) }

  // No word is held back if it's true.
  claim if terms.everyday_term(chain) is some(word)
      and truth.describes(family, me, them, [[word]], :sure) {
    result == word
  }

  term = try terms.everyday_term(chain)
  if tracing.follow(family, me, [[term]]).verdict(them) is :proved { term } else { none }
}

// Each step is as long a stretch as goes up and then down, or else a marriage.
fn steps_along(family: Family, path: [Id]) -> List<Step> {
  proved require path.size > 0 and is_path(family, path, path[0], path[path.size - 1])
  claim are_steps(family, result, path[0], path[path.size - 1])

  var steps = List<Step>(), start = 0
  while start + 1 < path.size {
    var top = start
    while top + 1 < path.size and family.parents_of(path[top]).has(path[top + 1]) { top += 1 }
    var end = top
    while end + 1 < path.size and family.parents_of(path[end + 1]).has(path[end]) { end += 1 }
    if end == start {
      steps.push(Step { from: path[start], to: path[start + 1], way: none })
      start += 1
    } else {
      (from, to) = (path[start], path[end])
      lines: List<List<Id>> = [copy path[start..=top], path[top..=end].reversed()]
      steps.push(Step { from, to, way: way_along(family, from, to, lines) })
      start = end
    }
  }

  steps
}
