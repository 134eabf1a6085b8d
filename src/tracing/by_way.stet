// A tracing keeps one trail to each person. This looks through a chain's other trails to one of
// them, for a way of being related that hasn't been named.
part of tracing

// `ways` are the blood relationships that lie along the hops.
pub data Trail { hops: List<Hop>, ways: List<Link> }

type Step = up | down | across

fn steps_of(move: Move) -> List<Step> {
  match move {
    :blood(blood) => List.filled(blood.up, Step.up) + List.filled(blood.down, Step.down)
    :spouse => [:across]
    :stepparent => [:up, :across]
    :stepchild => [:across, :down]
    :stepsibling => [:up, :across, :down]
  }
}

table Step.back(self) -> Step {
  :up     => :down
  :down   => :up
  :across => :across
}

fn neighbors(family: Family, id: Id, step: Step) -> [Id] {
  match step {
    :up => family.parents_of(id)
    :down => family.children_of(id)
    :across => family.spouses_of(id)
  }
}

// One move of a chain. After each number of its steps, only the people in `stops` can still lead to
// the chain's end. `next` has the positions of the legs that may follow.
data Leg { move: Move, steps: List<Step>, stops: List<Set<Id>>, next: List<Size> }

fn Leg.new(family: Family, move: Move, take ends: Set<Id>, take next: List<Size>) -> Leg {
  steps = steps_of(move)
  var stops: List<Set<Id>> = [ends]
  for at, step in reverse steps {
    if at == 0 and move is :blood(blood) and blood.side is not none {
      stops[0].retain(id => family.sex(id) == blood.side)
    }

    var before = Set<Id>()
    for id in stops[0] { before.extend(neighbors(family, id, step.back())) }
    stops.insert(0, before)
  }

  Leg { move, steps, stops, next }
}

// Works back from `them`. Returns every leg, and the positions of those that may come first.
fn legs_of(family: Family, chain: [Term], them: Id) -> (List<Leg>, List<Size>) {
  var legs = List<Leg>(), firsts = List<Size>(), starts = Set.of([them])
  for term in reverse chain {
    following = replace(edit firsts, [])
    ends = replace(edit starts, Set()).filter(id => term.sex is none or family.sex(id) == term.sex)
    for meaning in moves.meanings(term.role) {
      var next = copy following, people = copy ends
      for move in reverse meaning {
        leg = Leg.new(family, move, people, next)
        people = leg.stops[0]
        next = [legs.size]
        legs.push(leg)
      }

      firsts += next
      starts.add_all(people)
    }
  }

  (legs, firsts)
}

data Search {
  family: read Family,
  legs: List<Leg>,
  their_line: Set<Id>,  // The person at the chain's end, and all their ancestors.
  skips_half: Bool,
  named: [Link],
}

fn new_trail(family: Family, me: Id, them: Id, hops: [Hop], named: [Link]) -> Trail? {
  ways = ways_between(family, me, them, all_generations, Route { hops }.lane())
  if ways.all(way => named.any(other => other.is_same_way(way))) { return none }
  Trail { hops, ways }
}

// A trail's line is the people along it with any detours left out. It goes up from me, and then
// down toward them. This is the line after one more step.
fn Search.line_after(self, line: [Id], from: Id, step: Step, to: Id) -> List<Id> {
  if line.find(to) is some(at) { return line[..=at] }
  goes_on = line.last() == from and match step {
    :up => line.size == 1 or @family.parents_of(line[line.size - 2]).has(from)
    :down => @their_line.has(to)
    :across => false
  }

  if goes_on { line + [to] } else { line }
}

// Whether a move by blood can go on to `to`, with its two lines apart and their tops rightly
// bonded.
fn Search.allows(self, move: Move, path: [Id], to: Id) -> Bool {
  :blood(blood) = move else return true
  if path.has(to) { return false }
  if blood.up == 0 or path.size != blood.up + 1 { return true }
  bond = @family.bond(path[blood.up - 1], to)
  if blood.bond is none { not (@skips_half and bond == :half) } else { bond == blood.bond }
}

// The hops of a move that has gone by way of `path`, unless the records don't prove it.
fn hops_along(family: Family, move: Move, path: [Id]) -> List<Hop>? {
  if move is :blood(blood) and not blood.is_double {
    gap = min(min(blood.up, blood.down), 1)
    (near, far) = (path[..=blood.up - gap], path[blood.up + gap..].reversed())
    bond = try family.bond(path[blood.up - gap], path[blood.up + gap])
    link = Link { near, far, kinship: Kinship { up: blood.up, down: blood.down, bond } }
    lane: Lane = if blood.side is none { :anywhere } else { :through(path[0], path[1]) }
    return hops_of(family, link, lane)
  }

  reached = advance(family, start_at(path[0]), move)
  to = path[path.size - 1]
  if is_proved(reached, to) { reached[to].hops } else { none }
}

// How far a trail has got, and what its line is.
data Place { leg: Size, start: Id, steps: Size, here: Id, line: List<Id> = [] }

data Findings {
  trail: Trail? = none,
  // What `go_on` returned. Trails that meet at one place differ only in their detours.
  tried: Map<Place, Size?> = Map(),
  // From these, every trail left its line for good, so the other lines to them are skipped. A 15th
  // cousin's wife can have millions.
  strayed: Set<Place> = Set(),
}

// `path` has the people of the leg `at` so far, and `hops` the legs before it. Returns how much of
// `line` no trail came back to, or none if no trail got to the chain's end.
fn Search.go_on(
  self,
  at: Size,
  path: [Id],
  line: [Id],
  hops: [Hop],
  edit found: Findings,
) -> Size? {
  if found.trail is not none { return 0 }
  spot = Place { leg: at, start: path[0], steps: path.size - 1, here: path[path.size - 1] }
  is_on_line = line.last() == spot.here
  if is_on_line and found.strayed.has(spot) { return line.size }
  place = Place { ..spot, line: copy line }
  if found.tried.has(place) { return found.tried[place] }

  kept = @try_each(at, path, line, hops, edit found).min().map(size => min(size, line.size))
  if is_on_line and kept == line.size { found.strayed.add(spot) }
  found.tried[place] = kept
  kept
}

// Goes on by each step or leg that can come next.
fn Search.try_each(
  self,
  at: Size,
  path: [Id],
  line: [Id],
  hops: [Hop],
  edit found: Findings,
) -> List<Size> {
  leg = @legs[at]
  here = path[path.size - 1]
  if leg.steps.get(path.size - 1) is some(step) {
    return neighbors(@family, here, step)
      .filter(to => leg.stops[path.size].has(to) and @allows(leg.move, path, to))
      .filter_map(
        to => @go_on(at, path + [to], @line_after(line, here, step, to), hops, edit found)
      )
  }

  so_far = hops + (hops_along(@family, leg.move, path) else return [])
  if not leg.next.is_empty() {
    return leg.next.filter_map(next => @go_on(next, [here], line, so_far, edit found))
  }

  // Which way a trail names hangs on all of its line, if it ends on it.
  found.trail = new_trail(@family, line[0], here, so_far, @named)
  if line.last() == here { [0] } else { [line.size] }
}

// A trail to them that one of the answer's chains proves, and that has a way which isn't `named`.
// The one that was traced is preferred.
pub fn Tracing.find_trail(
  self,
  family: Family,
  me: Id,
  them: Id,
  chain: Chain,
  named: [Link],
) -> Trail? {
  traced = try @route_to(them, chain)
  if new_trail(family, me, them, traced.hops, named) is some(trail) { return trail }
  (legs, firsts) = legs_of(family, chain, them)
  var their_line = Set<Id>(), found = Findings {}
  for level in ancestry(family, them, all_generations, :anywhere) { their_line.add_all(level) }

  // A plain term names a half way only if it fits no other way by blood.
  skips_half = chain.size == 1 and not traced.is_loose
  search = Search { family, legs, their_line, skips_half, named }
  for first in firsts { _ = search.go_on(first, [me], [me], [], edit found) }
  found.trail
}

fn Tracing.route_to(self, id: Id, chain: Chain) -> read Route? {
  (try @stages.first_where(stage => stage.chain == chain)).reached.get(id)
}

fn set_hops(edit reached: Reached, id: Id, hops: [Hop]) {
  claim every to: Id, standard: Standard {
    reaches(reached, to, standard) == reaches(old reached, to, standard)
  }

  if edit reached.get(id) is some(route) { route.hops = hops }
}

// Has one of the answer's chains go by these hops to them. Nobody is gained or lost.
pub fn Tracing.reroute(edit self, them: Id, answer: [Chain], chain: Chain, hops: [Hop]) {
  claim every family: Family, me: Id {
    if (old self).is_of(family, me, answer) { @is_of(family, me, answer) }
  }

  for edit stage in @stages {
    if stage.chain == chain { set_hops(edit stage.reached, them, hops) }
  }

  joined =
    answer.flat_map(part => @route_to(them, part)?.hops else panic("each chain reaches them"))
  set_hops(edit @described, them, joined)
}
