// Follows an answer across the tree, to the people that it describes. The same tracing lights the
// tree and judges the answer, so the two can't disagree.
import ./family { Bond, Family, Id, Sex }
import ./generations { all_generations, ancestry }
import ./kinship { Kinship, Lane, Link, is_link, kinships }
import ./moves { Move }
import ./relatives
import ./terms { Blood, Chain, Term }
import ./truth { Standard }
import ./ways { ways_between }

part tracing/by_blood, tracing/by_marriage, tracing/by_way

// One line on the tree. A marriage has the lower id first.
pub type Hop = birth(child: Id, parent: Id) | marriage(Id, Id)

pub fn Hop.people(self) -> [Id; 2] {
  match self {
    :birth(a, b) | :marriage(a, b) => [a, b]
  }
}

// A gap in the records, which stops them from either proving or ruling out a description.
pub type Doubt =
  | half_or_full(Id, Id)
  | step_or_birth(child: Id)
  | unidentified_stepparent(Id)
  | unknown_sex(Id)

// A route is loose if it goes by a marriage, or by a half link where "half" wasn't said.
pub data Route { hops: List<Hop> = [], doubt: Doubt? = none, is_loose: Bool = false }

spec fn Route.meets(self, standard: Standard) -> Bool { @doubt is none or standard is :possible }

fn Route.then(self, next: Route) -> Route {
  claim (result.doubt is none) == (@doubt is none and next.doubt is none)

  Route {
    hops: @hops + next.hops,
    doubt: @doubt else next.doubt,
    is_loose: @is_loose or next.is_loose,
  }
}

pub type Reached = Map<Id, Route>

pub spec fn reaches(reached: Reached, id: Id, standard: Standard) -> Bool {
  reached.get(id) is some(route) and route.meets(standard)
}

fn is_proved(reached: Reached, id: Id) -> Bool {
  reached.get(id) is some(route) and route.doubt is none
}

// One sure route is enough, whatever doubts there are about the others. It's a loose one only if
// they all are, so that "cousin" and "half cousin" name different ways where there are both.
fn offer(edit reached: Reached, id: Id, take route: Route) {
  claim every to: Id, standard: Standard {
    reaches(reached, to, standard)
      == (reaches(old reached, to, standard) or (to == id and route.meets(standard)))
  }

  is_closer = route.doubt is none and not route.is_loose and reached.get(id)?.is_loose == true
  if is_closer or not is_proved(reached, id) { reached[id] = route }
}

fn offer_all(edit reached: Reached, so_far: Route, onward: Reached) {
  claim every to: Id, standard: Standard {
    reaches(reached, to, standard)
      == (reaches(old reached, to, standard)
        or (so_far.meets(standard) and reaches(onward, to, standard)))
  }

  for id, route in onward {
    invariant every to: Id, standard: Standard {
      reaches(reached, to, standard)
        == (reaches(old reached, to, standard)
          or (so_far.meets(standard) and reaches(onward, to, standard) and not _rest.has(to)))
    }

    offer(edit reached, id, so_far.then(route))
  }
}

// Up from the first person, through the shared ancestors, and down to the second.
pub fn hops_of(family: Family, link: Link, lane: Lane = :anywhere) -> List<Hop> {
  var hops = List<Hop>()
  for at in 1..link.near.size { hops.push(:birth(link.near[at - 1], link.near[at])) }
  (ours, theirs) = link.tops()
  if ours != theirs {
    ancestors = link.ancestors(family).filter(ancestor => lane.allows(ours, ancestor))
    for sibling in [ours, theirs] {
      for ancestor in ancestors { hops.push(:birth(sibling, ancestor)) }
    }
  }

  for at in reverse 1..link.far.size { hops.push(:birth(link.far[at - 1], link.far[at])) }
  hops
}

fn Route.lane(self) -> Lane {
  :along(@hops.filter_map(hop => if hop is :birth(child, parent) { (child, parent) } else { none }))
}

// This is none for someone of the other sex.
fn sex_doubt(family: Family, id: Id, sex: Sex?) -> Route? {
  claim every standard: Standard {
    (result is some(route) and route.meets(standard)) == truth.has_sex(family, id, sex, standard)
  }

  if sex is none or family.sex(id) == sex { return Route {} }
  if family.sex(id) is none { Route { doubt: :unknown_sex(id) } } else { none }
}

fn of_sex(family: Family, take reached: Reached, sex: Sex?) -> Reached {
  claim every to: Id, standard: Standard {
    reaches(result, to, standard)
      == (reaches(reached, to, standard) and truth.has_sex(family, to, sex, standard))
  }

  if sex is none { return reached }
  var kept: Reached = Map()
  for id, route in reached {
    invariant every to: Id, standard: Standard {
      reaches(kept, to, standard)
        == (reaches(reached, to, standard)
          and not _rest.has(to)
          and truth.has_sex(family, to, sex, standard))
    }

    if sex_doubt(family, id, sex) is some(doubt) { offer(edit kept, id, route.then(doubt)) }
  }

  kept
}

fn advance(family: Family, starts: Reached, move: Move) -> Reached {
  claim every to: Id, standard: Standard {
    reaches(result, to, standard) == any start: Id {
      reaches(starts, start, standard) and truth.is_move(family, start, to, move, standard)
    }
  }

  var reached: Reached = Map()
  for from, so_far in starts {
    invariant every to: Id, standard: Standard {
      reaches(reached, to, standard) == any start: Id {
        reaches(starts, start, standard)
          and not _rest.has(start)
          and truth.is_move(family, start, to, move, standard)
      }
    }

    found = match move {
      // Without skipping those already proved, a cousin's cousin takes minutes in a large family.
      :blood(blood) => by_blood(family, from, blood, id => not is_proved(reached, id))
      :spouse => spouses(family, from)
      :stepparent => stepparents(family, from)
      :stepchild => stepchildren(family, from)
      :stepsibling => stepsiblings(family, from)
    }

    offer_all(edit reached, so_far, found)
  }

  reached
}

fn start_at(id: Id) -> Reached {
  claim every to: Id, standard: Standard { reaches(result, to, standard) == (to == id) }

  Map.of_pairs([(id, Route {})])
}

fn make_moves(family: Family, starts: Reached, sequence: [Move]) -> Reached {
  claim every to: Id, standard: Standard {
    reaches(result, to, standard) == any start: Id {
      reaches(starts, start, standard) and truth.are_moves(family, start, to, sequence, standard)
    }
  }

  var reached = copy starts
  for at, move in sequence {
    invariant every to: Id, standard: Standard {
      reaches(reached, to, standard) == any start: Id {
        reaches(starts, start, standard)
          and truth.are_moves(family, start, to, sequence[..at], standard)
      }
    }

    reached = advance(family, reached, move)
  }

  reached
}

fn follow_term(family: Family, starts: Reached, term: Term) -> Reached {
  claim every to: Id, standard: Standard {
    reaches(result, to, standard) == any start: Id {
      reaches(starts, start, standard) and truth.is_term(family, start, to, term, standard)
    }
  }

  var reached: Reached = Map()
  meanings = moves.meanings(term.role)
  for at, meaning in meanings {
    invariant every to: Id, standard: Standard {
      reaches(reached, to, standard) == any start: Id {
        reaches(starts, start, standard)
          and any tried in meanings[..at] { truth.are_moves(family, start, to, tried, standard) }
      }
    }

    offer_all(edit reached, Route {}, make_moves(family, starts, meaning))
  }

  of_sex(family, reached, term.sex)
}

// Who has been reached after the first few terms of a chain.
pub data Stage { chain: Chain, reached: Reached }

pub data Tracing { stages: List<Stage> = [], described: Reached = Map() }

// Adds a stage for each term, up to the first that reaches nobody.
fn follow_chain(family: Family, me: Id, chain: [Term], edit stages: List<Stage>) -> Reached {
  proved require every stage in stages { ends_chain(family, me, stage.chain, stage.reached) }
  claim every stage in stages { ends_chain(family, me, stage.chain, stage.reached) }
  claim ends_chain(family, me, chain, result)

  var reached = start_at(me)
  for at, term in chain {
    reached = follow_term(family, reached, term)
    prove ends_chain(family, me, chain[..at + 1], reached)
    stages.push(Stage { chain: chain[..at + 1], reached })
    if reached.is_empty() {
      proof truth.stays_cold(family, me, chain, at + 1, :sure)
      proof truth.stays_cold(family, me, chain, at + 1, :possible)
      break
    }
  }

  reached
}

spec fn ends_chain(family: Family, me: Id, chain: [Term], reached: Reached) -> Bool {
  every to: Id, standard: Standard {
    reaches(reached, to, standard) == truth.is_chain(family, me, to, chain, standard)
  }
}

// It has everyone that the answer describes and nobody else, and so has each stage on the way.
pub spec fn Tracing.is_of(self, family: Family, me: Id, answer: [Chain]) -> Bool {
  opaque
  (every to: Id, standard: Standard {
    reaches(@described, to, standard) == truth.describes(family, me, to, answer, standard)
  }) and every stage in @stages { ends_chain(family, me, stage.chain, stage.reached) }
}

pub fn follow(family: Family, me: Id, answer: [Chain]) -> Tracing {
  claim result.is_of(family, me, answer)

  var tracing = Tracing {}
  for index, chain in answer {
    invariant tracing.is_of(family, me, answer[..index])

    reached = follow_chain(family, me, chain, edit tracing.stages)
    tracing.described = if index == 0 { reached } else { in_both(tracing.described, reached) }
  }

  tracing
}

fn in_both(first: Reached, second: Reached) -> Reached {
  claim every to: Id, standard: Standard {
    reaches(result, to, standard)
      == (reaches(first, to, standard) and reaches(second, to, standard))
  }

  Map.of_pairs(first.filter_map((id, route) => (id, route.then(try second.get(id)))))
}

pub type Verdict = proved | doubtful(Doubt) | not_shown

pub fn Tracing.verdict(self, id: Id) -> Verdict {
  route = @described.get(id) else return :not_shown
  if route.doubt is some(doubt) { :doubtful(doubt) } else { :proved }
}

// The births that each chain of the answer went by to reach someone. They're kept apart, since
// pieces of two chains could add up to a way that neither of them names.
pub fn Tracing.lanes_to(self, id: Id, answer: [Chain]) -> List<Lane> {
  @stages.filter_map(stage => if answer.has(stage.chain) {
    stage.reached.get(id)?.lane()
  } else {
    none
  })
}

// The people described or, if there are none, the last ones reached before the trail went cold.
pub fn Tracing.furthest(self) -> read Reached {
  if @described.is_empty()
      and @stages.last_where(stage => not stage.reached.is_empty()) is some(stage) {
    return stage.reached
  }

  @described
}
