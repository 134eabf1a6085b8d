// Follows an answer across the tree, to the people that it describes. The same tracing lights the
// tree and judges the answer, so the two can't disagree.
import ./family { Bond, Family, Id, Sex }
import ./kinship { Kinship, Lane, Link, is_link, kinships }
import ./moves { Move }
import ./relatives
import ./terms { Blood, Chain, Term }
import ./truth { Standard }

// One line on the tree. A marriage has the lower id first.
pub type Hop = birth(child: Id, parent: Id) | marriage(Id, Id)

pub fn Hop.people(self) -> [Id; 2] {
  match self {
    :birth(a, b) | :marriage(a, b) => [a, b]
  }
}

// A gap in the records, which stops them from either proving or ruling out a description.
pub type Doubt =
  | half_or_full(Id, Id)
  | step_or_birth(child: Id)
  | unidentified_stepparent(Id)
  | unknown_sex(Id)

pub data Route { hops: List<Hop> = [], doubt: Doubt? = none }

spec fn Route.meets(self, standard: Standard) -> Bool { @doubt is none or standard is :possible }

fn Route.then(self, next: Route) -> Route {
  claim (result.doubt is none) == (@doubt is none and next.doubt is none)

  Route { hops: @hops + next.hops, doubt: @doubt else next.doubt }
}

pub type Reached = Map<Id, Route>

pub spec fn reaches(reached: Reached, id: Id, standard: Standard) -> Bool {
  reached.get(id) is some(route) and route.meets(standard)
}

fn is_proved(reached: Reached, id: Id) -> Bool {
  reached.get(id) is some(route) and route.doubt is none
}

// One sure route is enough, whatever doubts there are about the others.
fn offer(edit reached: Reached, id: Id, take route: Route) {
  claim every to: Id, standard: Standard {
    reaches(reached, to, standard)
      == (reaches(old reached, to, standard) or (to == id and route.meets(standard)))
  }

  if not is_proved(reached, id) { reached[id] = route }
}

fn offer_all(edit reached: Reached, so_far: Route, onward: Reached) {
  claim every to: Id, standard: Standard {
    reaches(reached, to, standard)
      == (reaches(old reached, to, standard)
        or (so_far.meets(standard) and reaches(onward, to, standard)))
  }

  for id, route in onward {
    invariant every to: Id, standard: Standard {
      reaches(reached, to, standard)
        == (reaches(old reached, to, standard)
          or (so_far.meets(standard) and reaches(onward, to, standard) and not _rest.has(to)))
    }

    offer(edit reached, id, so_far.then(route))
  }
}

// Up from the first person, through the shared ancestors, and down to the second.
pub fn hops_of(family: Family, link: Link, lane: Lane = :anywhere) -> List<Hop> {
  var hops = List<Hop>()
  for at in 1..link.near.size { hops.push(:birth(link.near[at - 1], link.near[at])) }
  (ours, theirs) = link.tops()
  if ours != theirs {
    ancestors = link.ancestors(family).filter(ancestor => lane.allows(ours, ancestor))
    for sibling in [ours, theirs] {
      for ancestor in ancestors { hops.push(:birth(sibling, ancestor)) }
    }
  }

  for at in reverse 1..link.far.size { hops.push(:birth(link.far[at - 1], link.far[at])) }
  hops
}

fn Route.lane(self) -> Lane {
  :along(@hops.filter_map(hop => if hop is :birth(child, parent) { (child, parent) } else { none }))
}

type Fit = yes | perhaps | no

table fit(said: Bond?, recorded: Bond) -> Fit {
  none        | _          => :yes
  _           | :uncertain => :perhaps
  some(:half) | :half      => :yes
  some(:full) | :full      => :yes
  _           | _          => :no
}

fn route_along(family: Family, link: Link, said: Bond?, lane: Lane = :anywhere) -> Route {
  require fit(said, link.kinship.bond) != :no

  // Half or full is only taken as proved where that's the link's own bond.
  claim (result.doubt is none)
    == (said is none or (said == link.kinship.bond and said != :uncertain))

  (ours, theirs) = link.tops()
  var route = Route { hops: hops_of(family, link, lane) }
  if fit(said, link.kinship.bond) is :perhaps { route.doubt = :half_or_full(ours, theirs) }
  route
}

// A route to the far end of each link.
fn along_links(family: Family, links: [Link], blood: Blood, lane: Lane) -> Reached {
  proved require every link in links { truth.fits(link.kinship, blood, :possible) }

  claim every to: Id, standard: Standard {
    reaches(result, to, standard) == any link in links {
      link.far[0] == to and truth.fits(link.kinship, blood, standard)
    }
  }

  var reached: Reached = Map()
  for next in links {
    offer(edit reached, next.relative(), route_along(family, next, blood.bond, lane))
  }

  reached
}

// This ignores `blood.side` and `blood.is_double`.
fn by_one_link(
  family: Family,
  from: Id,
  blood: Blood,
  lane: Lane,
  is_wanted: fn(Id) -> Bool,
) -> Reached {
  claim every to: Id, standard: Standard {
    if is_wanted(to) {
      reaches(result, to, standard) == truth.has_link(family, from, to, blood, lane, standard)
    }
  }

  var reached: Reached = Map()
  options = kinships(blood.up, blood.down)
  for at, kinship in options {
    invariant every to: Id, standard: Standard {
      if reaches(reached, to, standard) { truth.has_link(family, from, to, blood, lane, standard) }
    }

    invariant every link: Link, to: Id, standard: Standard {
      if is_link(family, link, from, to, lane)
          and truth.fits(link.kinship, blood, standard)
          and options[..at].has(link.kinship)
          and is_wanted(to) {
        reaches(reached, to, standard)
      }
    }

    if fit(blood.bond, kinship.bond) is :no { continue }
    links = relatives.with_kinship(family, from, kinship, lane, is_wanted)
    offer_all(edit reached, Route {}, along_links(family, links, blood, lane))
  }

  reached
}

// A maternal aunt's link starts at the mother. This ignores `blood.is_double`.
fn on_its_side(family: Family, from: Id, blood: Blood, is_wanted: fn(Id) -> Bool) -> Reached {
  claim every to: Id, standard: Standard {
    if is_wanted(to) {
      reaches(result, to, standard) == truth.has_link_on_side(family, from, to, blood, standard)
    }
  }

  if blood.side is none {
    return by_one_link(family, from, blood, :anywhere, is_wanted)
  }

  var reached: Reached = Map()
  parents = family.parents_of(from)
  for at, parent in parents {
    invariant every to: Id, standard: Standard {
      if is_wanted(to) {
        reaches(reached, to, standard) == any tried in parents[..at] {
          truth.has_sex(family, tried, blood.side, standard)
            and truth.has_link(family, from, to, blood, :through(from, tried), standard)
        }
      }
    }

    side = sex_doubt(family, parent, blood.side) else continue
    found = by_one_link(family, from, blood, :through(from, parent), is_wanted)
    offer_all(edit reached, side, found)
  }

  reached
}

// Everyone who has this kinship at least once, and everyone who has it at least twice.
fn once_and_twice(
  family: Family,
  from: Id,
  kinship: Kinship,
  blood: Blood,
  is_wanted: fn(Id) -> Bool,
) -> (Reached, Reached) {
  proved require truth.fits(kinship, blood, :possible)
  claim every to: Id, standard: Standard {
    if is_wanted(to) {
      reaches(result.0, to, standard)
        == (truth.fits(kinship, blood, standard) and any link: Link {
          link.kinship == kinship and is_link(family, link, from, to, :anywhere)
        })
    }
  }

  claim every to: Id, standard: Standard {
    if is_wanted(to) {
      reaches(result.1, to, standard)
        == (truth.fits(kinship, blood, standard) and any link: Link, twin: Link {
          link.kinship == kinship and relatives.are_twins(family, link, twin, from, to)
        })
    }
  }

  links = relatives.with_kinship(family, from, kinship, :anywhere, is_wanted)
  once = along_links(family, links, blood, :anywhere)
  twice =
    in_both(once, along_links(family, relatives.twins_of(family, from, links), blood, :anywhere))
  (once, twice)
}

// The two links may differ in their bonds. This ignores `blood.side`.
fn by_two_links(family: Family, from: Id, blood: Blood, is_wanted: fn(Id) -> Bool) -> Reached {
  claim every to: Id, standard: Standard {
    if is_wanted(to) {
      reaches(result, to, standard) == truth.has_two_links(family, from, to, blood, standard)
    }
  }

  var earlier: Reached = Map(), reached: Reached = Map()
  options = kinships(blood.up, blood.down)
  for at, kinship in options {
    invariant every to: Id, standard: Standard {
      if is_wanted(to) {
        reaches(earlier, to, standard) == any link: Link {
          is_link(family, link, from, to, :anywhere)
            and truth.fits(link.kinship, blood, standard)
            and options[..at].has(link.kinship)
        }
      }
    }

    invariant every to: Id, standard: Standard {
      if is_wanted(to) and reaches(reached, to, standard) {
        truth.has_two_links(family, from, to, blood, standard)
      }
    }

    invariant every one: Link, other: Link, to: Id, standard: Standard {
      if is_wanted(to)
          and one.tops() != other.tops()
          and is_link(family, one, from, to, :anywhere)
          and truth.fits(one.kinship, blood, standard)
          and options[..at].has(one.kinship)
          and is_link(family, other, from, to, :anywhere)
          and truth.fits(other.kinship, blood, standard)
          and options[..at].has(other.kinship) {
        reaches(reached, to, standard)
      }
    }

    if fit(blood.bond, kinship.bond) is :no { continue }
    prove not options[..at].has(kinship)
    (once, twice) = once_and_twice(family, from, kinship, blood, is_wanted)
    mixed = in_both(earlier, once)
    prove every to: Id, standard: Standard {
      if is_wanted(to) and reaches(mixed, to, standard) {
        truth.has_two_links(family, from, to, blood, standard)
      }
    }

    prove every to: Id, standard: Standard {
      if is_wanted(to) and reaches(twice, to, standard) {
        truth.has_two_links(family, from, to, blood, standard)
      }
    }

    offer_all(edit reached, Route {}, mixed)
    offer_all(edit reached, Route {}, twice)
    offer_all(edit earlier, Route {}, once)
  }

  reached
}

fn by_blood(family: Family, from: Id, blood: Blood, is_wanted: fn(Id) -> Bool) -> Reached {
  claim every to: Id, standard: Standard {
    if is_wanted(to) {
      reaches(result, to, standard) == truth.is_blood(family, from, to, blood, standard)
    }
  }

  if not blood.is_double { return on_its_side(family, from, blood, is_wanted) }
  twice = by_two_links(family, from, blood, is_wanted)
  if blood.side is none {
    twice
  } else {
    in_both(on_its_side(family, from, blood, is_wanted), twice)
  }
}

// This is none for someone of the other sex.
fn sex_doubt(family: Family, id: Id, sex: Sex?) -> Route? {
  claim every standard: Standard {
    (result is some(route) and route.meets(standard)) == truth.has_sex(family, id, sex, standard)
  }

  if sex is none or family.sex(id) == sex { return Route {} }
  if family.sex(id) is none { Route { doubt: :unknown_sex(id) } } else { none }
}

fn of_sex(family: Family, take reached: Reached, sex: Sex?) -> Reached {
  claim every to: Id, standard: Standard {
    reaches(result, to, standard)
      == (reaches(reached, to, standard) and truth.has_sex(family, to, sex, standard))
  }

  if sex is none { return reached }
  var kept: Reached = Map()
  for id, route in reached {
    invariant every to: Id, standard: Standard {
      reaches(kept, to, standard)
        == (reaches(reached, to, standard)
          and not _rest.has(to)
          and truth.has_sex(family, to, sex, standard))
    }

    if sex_doubt(family, id, sex) is some(doubt) { offer(edit kept, id, route.then(doubt)) }
  }

  kept
}

fn spouses(family: Family, from: Id) -> Reached {
  claim every to: Id, standard: Standard {
    reaches(result, to, standard) == family.are_married(from, to)
  }

  Map.of(
    family.spouses_of(from),
    id => (id, Route { hops: [:marriage(min(from, id), max(from, id))] }),
  )
}

// A step tie could be one by birth, through a parent who's unknown.
fn birth_doubt(family: Family, child: Id) -> Route {
  claim (result.doubt is none) == truth.knows_both_parents(family, child)

  if family.has_both_parents(child) { Route {} } else { Route { doubt: :step_or_birth(child) } }
}

// A parent's spouse could be the child's other parent, unless both of those are identified.
fn step_doubt(family: Family, child: Id, stepparent: Id) -> Route {
  route = birth_doubt(family, child)
  if not family.people[stepparent].is_placeholder { return route }
  route.then(Route { doubt: :unidentified_stepparent(stepparent) })
}

fn stepparents(family: Family, from: Id) -> Reached {
  claim every to: Id, standard: Standard {
    reaches(result, to, standard) == truth.is_stepparent(family, from, to, standard)
  }

  var reached: Reached = Map()
  partners = advance(family, parents(family, from), :spouse)
  for id, route in partners {
    invariant every to: Id, standard: Standard {
      reaches(reached, to, standard)
        == (not _rest.has(to) and truth.is_stepparent(family, from, to, standard))
    }

    if not family.parents_of(from).has(id) {
      offer(edit reached, id, route.then(step_doubt(family, from, id)))
    }
  }

  reached
}

fn stepchildren(family: Family, from: Id) -> Reached {
  claim every to: Id, standard: Standard {
    reaches(result, to, standard) == truth.is_stepparent(family, to, from, standard)
  }

  var reached: Reached = Map()
  theirs = children(family, spouses(family, from))
  for id, route in theirs {
    invariant every to: Id, standard: Standard {
      reaches(reached, to, standard)
        == (not _rest.has(to) and truth.is_stepparent(family, to, from, standard))
    }

    if not family.parents_of(id).has(from) {
      offer(edit reached, id, route.then(step_doubt(family, id, from)))
    }
  }

  reached
}

fn stepsiblings(family: Family, from: Id) -> Reached {
  claim every to: Id, standard: Standard {
    reaches(result, to, standard) == truth.is_stepsibling(family, from, to, standard)
  }

  var reached: Reached = Map()
  theirs = children(family, stepparents(family, from))
  for id, route in theirs {
    invariant every to: Id, standard: Standard {
      reaches(reached, to, standard)
        == (not _rest.has(to) and truth.is_stepsibling(family, from, to, standard))
    }

    if family.bond(from, id) is none {
      offer(edit reached, id, route.then(birth_doubt(family, id)))
    }
  }

  reached
}

fn parents(family: Family, from: Id) -> Reached {
  claim every to: Id, standard: Standard {
    reaches(result, to, standard) == family.is_parent(to, from)
  } by {
    truth.one_generation(family, to, from, standard)
  }

  by_blood(family, from, Blood { up: 1, down: 0 }, _ => true)
}

fn children(family: Family, starts: Reached) -> Reached {
  claim every to: Id, standard: Standard {
    reaches(result, to, standard) == any from: Id {
      reaches(starts, from, standard) and family.is_parent(from, to)
    }
  }

  prove every from: Id, to: Id, standard: Standard {
    truth.is_move(family, from, to, moves.by_blood(0, 1), standard) == family.is_parent(from, to)
  } by {
    truth.one_generation(family, from, to, standard)
  }

  advance(family, starts, moves.by_blood(0, 1))
}

fn advance(family: Family, starts: Reached, move: Move) -> Reached {
  claim every to: Id, standard: Standard {
    reaches(result, to, standard) == any start: Id {
      reaches(starts, start, standard) and truth.is_move(family, start, to, move, standard)
    }
  }

  var reached: Reached = Map()
  for from, so_far in starts {
    invariant every to: Id, standard: Standard {
      reaches(reached, to, standard) == any start: Id {
        reaches(starts, start, standard)
          and not _rest.has(start)
          and truth.is_move(family, start, to, move, standard)
      }
    }

    found = match move {
      // Without skipping those already proved, a cousin's cousin takes minutes in a large family.
      :blood(blood) => by_blood(family, from, blood, id => not is_proved(reached, id))
      :spouse => spouses(family, from)
      :stepparent => stepparents(family, from)
      :stepchild => stepchildren(family, from)
      :stepsibling => stepsiblings(family, from)
    }

    offer_all(edit reached, so_far, found)
  }

  reached
}

fn start_at(id: Id) -> Reached {
  claim every to: Id, standard: Standard { reaches(result, to, standard) == (to == id) }

  Map.of_pairs([(id, Route {})])
}

fn make_moves(family: Family, starts: Reached, sequence: [Move]) -> Reached {
  claim every to: Id, standard: Standard {
    reaches(result, to, standard) == any start: Id {
      reaches(starts, start, standard) and truth.are_moves(family, start, to, sequence, standard)
    }
  }

  var reached = copy starts
  for at, move in sequence {
    invariant every to: Id, standard: Standard {
      reaches(reached, to, standard) == any start: Id {
        reaches(starts, start, standard)
          and truth.are_moves(family, start, to, sequence[..at], standard)
      }
    }

    reached = advance(family, reached, move)
  }

  reached
}

fn follow_term(family: Family, starts: Reached, term: Term) -> Reached {
  claim every to: Id, standard: Standard {
    reaches(result, to, standard) == any start: Id {
      reaches(starts, start, standard) and truth.is_term(family, start, to, term, standard)
    }
  }

  var reached: Reached = Map()
  meanings = moves.meanings(term.role)
  for at, meaning in meanings {
    invariant every to: Id, standard: Standard {
      reaches(reached, to, standard) == any start: Id {
        reaches(starts, start, standard)
          and any tried in meanings[..at] { truth.are_moves(family, start, to, tried, standard) }
      }
    }

    offer_all(edit reached, Route {}, make_moves(family, starts, meaning))
  }

  of_sex(family, reached, term.sex)
}

// Who has been reached after the first few terms of a chain.
pub data Stage { chain: Chain, reached: Reached }

pub data Tracing { stages: List<Stage> = [], described: Reached = Map() }

// Adds a stage for each term, up to the first that reaches nobody.
fn follow_chain(family: Family, me: Id, chain: [Term], edit stages: List<Stage>) -> Reached {
  proved require every stage in stages { ends_chain(family, me, stage.chain, stage.reached) }
  claim every stage in stages { ends_chain(family, me, stage.chain, stage.reached) }
  claim ends_chain(family, me, chain, result)

  var reached = start_at(me)
  for at, term in chain {
    reached = follow_term(family, reached, term)
    prove ends_chain(family, me, chain[..at + 1], reached)
    stages.push(Stage { chain: chain[..at + 1], reached })
    if reached.is_empty() {
      proof truth.stays_cold(family, me, chain, at + 1, :sure)
      proof truth.stays_cold(family, me, chain, at + 1, :possible)
      break
    }
  }

  reached
}

spec fn ends_chain(family: Family, me: Id, chain: [Term], reached: Reached) -> Bool {
  every to: Id, standard: Standard {
    reaches(reached, to, standard) == truth.is_chain(family, me, to, chain, standard)
  }
}

// It has everyone that the answer describes and nobody else, and so has each stage on the way.
pub spec fn Tracing.is_of(self, family: Family, me: Id, answer: [Chain]) -> Bool {
  opaque
  (every to: Id, standard: Standard {
    reaches(@described, to, standard) == truth.describes(family, me, to, answer, standard)
  }) and every stage in @stages { ends_chain(family, me, stage.chain, stage.reached) }
}

pub fn follow(family: Family, me: Id, answer: [Chain]) -> Tracing {
  claim result.is_of(family, me, answer)

  var tracing = Tracing {}
  for index, chain in answer {
    invariant tracing.is_of(family, me, answer[..index])

    reached = follow_chain(family, me, chain, edit tracing.stages)
    tracing.described = if index == 0 { reached } else { in_both(tracing.described, reached) }
  }

  tracing
}

fn in_both(first: Reached, second: Reached) -> Reached {
  claim every to: Id, standard: Standard {
    reaches(result, to, standard)
      == (reaches(first, to, standard) and reaches(second, to, standard))
  }

  Map.of_pairs(first.filter_map((id, route) => (id, route.then(try second.get(id)))))
}

pub type Verdict = proved | doubtful(Doubt) | not_shown

pub fn Tracing.verdict(self, id: Id) -> Verdict {
  route = @described.get(id) else return :not_shown
  if route.doubt is some(doubt) { :doubtful(doubt) } else { :proved }
}

// The births that each chain of the answer went by to reach someone. They're kept apart, since
// pieces of two chains could add up to a way that neither of them names.
pub fn Tracing.lanes_to(self, id: Id, answer: [Chain]) -> List<Lane> {
  @stages.filter_map(stage => if answer.has(stage.chain) {
    stage.reached.get(id)?.lane()
  } else {
    none
  })
}

// The people described or, if there are none, the last ones reached before the trail went cold.
pub fn Tracing.furthest(self) -> read Reached {
  if @described.is_empty()
      and @stages.last_where(stage => not stage.reached.is_empty()) is some(stage) {
    return stage.reached
  }

  @described
}
