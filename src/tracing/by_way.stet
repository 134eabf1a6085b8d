// A tracing keeps one trail to each person. This looks through a chain's other trails to one of
// them, for a way of being related that hasn't been named.
//
// A trail has a leg for each move of the chain, and a leg has steps that go up, down or across. A
// trail's bloodline is the people along it with any detours left out, so it goes up from me and
// then down toward them. A trail can stray from its bloodline, as at a marriage, and come back to
// it.
part of tracing

// `ways` are the blood relationships that lie along the hops.
pub data Trail { hops: List<Hop>, ways: List<Link> }

type Direction = up | down | across

fn steps_of(move: Move) -> List<Direction> {
  match move {
    :blood(blood) => List.filled(blood.up, Direction.up) + List.filled(blood.down, Direction.down)
    :spouse => [:across]
    :stepparent => [:up, :across]
    :stepchild => [:across, :down]
    :stepsibling => [:up, :across, :down]
  }
}

table Direction.back(self) -> Direction {
  :up     => :down
  :down   => :up
  :across => :across
}

fn neighbors(family: Family, id: Id, direction: Direction) -> [Id] {
  match direction {
    :up => family.parents_of(id)
    :down => family.children_of(id)
    :across => family.spouses_of(id)
  }
}

// One move of a chain. After each number of its steps, only the people in `stops` can still lead to
// the chain's end. `next` has the indexes of the legs that may follow.
data Leg { move: Move, steps: List<Direction>, stops: List<Set<Id>>, next: List<Size> }

fn Leg.new(family: Family, move: Move, take ends: Set<Id>, take next: List<Size>) -> Leg {
  steps = steps_of(move)
  var stops: List<Set<Id>> = [ends]
  for at, direction in reverse steps {
    if at == 0 and move is :blood(blood) and blood.side is not none {
      stops[0].retain(id => family.sex(id) == blood.side)
    }

    var before = Set<Id>()
    for id in stops[0] { before.extend(neighbors(family, id, direction.back())) }
    stops.insert(0, before)
  }

  Leg { move, steps, stops, next }
}

// Works back from `them`. Returns every leg, and the indexes of those that may come first.
fn legs_of(family: Family, chain: [Term], them: Id) -> (List<Leg>, List<Size>) {
  var legs = List<Leg>(), firsts = List<Size>(), starts = Set.of([them])
  for term in reverse chain {
    following = replace(edit firsts, [])
    ends = replace(edit starts, Set()).filter(id => term.sex is none or family.sex(id) == term.sex)
    for meaning in moves.meanings(term.role) {
      var next = copy following, people = copy ends
      for move in reverse meaning {
        leg = Leg.new(family, move, people, next)
        people = leg.stops[0]
        next = [legs.size]
        legs.push(leg)
      }

      firsts += next
      starts.add_all(people)
    }
  }

  (legs, firsts)
}

data Search {
  family: read Family,
  legs: List<Leg>,
  their_ancestry: Set<Id>,  // The person at the chain's end, and all their ancestors.
  skips_half: Bool,
  named: [Link],
}

fn new_trail(family: Family, me: Id, them: Id, hops: [Hop], named: [Link]) -> Trail? {
  ways = ways_between(family, me, them, all_generations, Route { hops }.lane())
  if ways.all(way => named.any(other => other.is_same_way(way))) { return none }
  Trail { hops, ways }
}

// A trail as far as it has got.
data Progress {
  leg: Size,     // The index of the leg that it's on.
  passed: [Id],  // The people of that leg so far, from the one that it starts at.
  hops: [Hop],   // Those of the legs before.
  bloodline: [Id],
}

fn Progress.here(self) -> Id { @passed[@passed.size - 1] }
fn Progress.is_on_bloodline(self) -> Bool { @bloodline.last() == @here() }

// The bloodline after one more step. Going back to someone on it makes a detour of all since then.
fn Search.bloodline_after(self, progress: Progress, direction: Direction, to: Id) -> List<Id> {
  bloodline = progress.bloodline
  if bloodline.find(to) is some(at) { return bloodline[..=at] }
  grows = progress.is_on_bloodline() and match direction {
    :up => bloodline.size == 1
      or @family.parents_of(bloodline[bloodline.size - 2]).has(progress.here())
    :down => @their_ancestry.has(to)
    :across => false
  }

  if grows { bloodline + [to] } else { bloodline }
}

// Whether a move by blood can go on to `to`, with its two lines apart and their tops rightly
// bonded.
fn Search.allows(self, move: Move, passed: [Id], to: Id) -> Bool {
  :blood(blood) = move else return true
  if passed.has(to) { return false }
  if blood.up == 0 or passed.size != blood.up + 1 { return true }
  bond = @family.bond(passed[blood.up - 1], to)
  if blood.bond is none { not (@skips_half and bond == :half) } else { bond == blood.bond }
}

// The hops of a move that has passed these people, unless the records don't prove it.
fn hops_along(family: Family, move: Move, passed: [Id]) -> List<Hop>? {
  if move is :blood(blood) and not blood.is_double {
    gap = min(min(blood.up, blood.down), 1)
    (near, far) = (passed[..=blood.up - gap], passed[blood.up + gap..].reversed())
    bond = try family.bond(passed[blood.up - gap], passed[blood.up + gap])
    link = Link { near, far, kinship: Kinship { up: blood.up, down: blood.down, bond } }
    lane: Lane = if blood.side is none { :anywhere } else { :through(passed[0], passed[1]) }
    return hops_of(family, link, lane)
  }

  reached = advance(family, start_at(passed[0]), move)
  to = passed[passed.size - 1]
  if is_proved(reached, to) { reached[to].hops } else { none }
}

// What came of all the trails that go on from some point.
type Outcome =
  | found(Trail)
  // One ended on its bloodline, with no new way. With another bloodline, it might have had one.
  | nothing_new
  // All that got to the chain's end had strayed, and none had cut the bloodline to fewer people
  // than `kept`.
  | strayed(kept: Size)
  | dead_end  // None got to the chain's end.

// Takes in the outcome of another branch. Of two different cases, the one that's listed first wins.
fn Outcome.add(edit self, take other: Outcome) {
  match (self, other) {
    (:strayed(ours), :strayed(theirs)) => self = :strayed(min(ours, theirs))
    (:found(_), _) | (:nothing_new, :strayed(_)) | (_, :dead_end) => {}
    else => self = other
  }
}

// Where a trail is in the chain and on the tree, whatever its bloodline.
data Position { leg: Size, start: Id, steps: Size, here: Id }

fn Progress.position(self) -> Position {
  Position { leg: @leg, start: @passed[0], steps: @passed.size - 1, here: @here() }
}

data Memory {
  // Trails that have the same position and bloodline differ only in their detours.
  outcomes: Map<(Position, List<Id>), Outcome> = Map(),
  // From these, every trail left its bloodline for good, so the other bloodlines to them are
  // skipped. A 15th cousin's wife can have millions.
  hopeless: Set<Position> = Set(),
}

// Tries every way to finish a trail, unless it's already known what would come of that.
fn Search.explore(self, progress: Progress, edit memory: Memory) -> Outcome {
  (position, size) = (progress.position(), progress.bloodline.size)
  if progress.is_on_bloodline() and memory.hopeless.has(position) { return :strayed(size) }
  key = (position, copy progress.bloodline)
  if memory.outcomes.get(key) is some(known) { return known }

  var outcome = match @legs[progress.leg].steps.get(position.steps) {
    some(direction) => @take_step(progress, direction, edit memory)
    none => @finish_leg(progress, edit memory)
  }

  if outcome is :found(_) { return outcome }
  if outcome is :strayed(kept) and kept >= size {
    outcome = :strayed(size)
    if progress.is_on_bloodline() { memory.hopeless.add(position) }
  }

  memory.outcomes[key] = outcome
  outcome
}

// Goes on to each person that the leg's next step can reach.
fn Search.take_step(
  self,
  progress: Progress,
  direction: Direction,
  edit memory: Memory,
) -> Outcome {
  leg = @legs[progress.leg]
  var outcome = Outcome.dead_end
  for to in neighbors(@family, progress.here(), direction) {
    if not leg.stops[progress.passed.size].has(to) { continue }
    if not @allows(leg.move, progress.passed, to) { continue }
    passed = progress.passed + [to]
    bloodline = @bloodline_after(progress, direction, to)
    outcome.add(@explore(Progress { ..progress, passed, bloodline }, edit memory))
    if outcome is :found(_) { break }
  }

  outcome
}

// Goes on to the legs that may follow. If there are none, the trail is whole.
fn Search.finish_leg(self, progress: Progress, edit memory: Memory) -> Outcome {
  Progress { passed, bloodline, .. } = progress
  leg = @legs[progress.leg]
  hops = progress.hops + (hops_along(@family, leg.move, passed) else return :dead_end)
  if not leg.next.is_empty() {
    return @start_legs(leg.next, progress.here(), hops, bloodline, edit memory)
  }

  if new_trail(@family, bloodline[0], progress.here(), hops, @named) is some(trail) {
    return :found(trail)
  }

  if progress.is_on_bloodline() { :nothing_new } else { :strayed(bloodline.size) }
}

fn Search.start_legs(
  self,
  legs: [Size],
  from: Id,
  hops: [Hop],
  bloodline: [Id],
  edit memory: Memory,
) -> Outcome {
  var outcome = Outcome.dead_end
  passed = [from]
  for leg in legs {
    outcome.add(@explore(Progress { leg, passed, hops, bloodline }, edit memory))
    if outcome is :found(_) { break }
  }

  outcome
}

// A trail to them that one of the answer's chains proves, and that has a way which isn't `named`.
// The one that was traced is preferred.
pub fn Tracing.find_trail(
  self,
  family: Family,
  me: Id,
  them: Id,
  chain: Chain,
  named: [Link],
) -> Trail? {
  traced = try @route_to(them, chain)
  if new_trail(family, me, them, traced.hops, named) is some(trail) { return trail }
  (legs, firsts) = legs_of(family, chain, them)
  var their_ancestry = Set<Id>(), memory = Memory {}
  for level in ancestry(family, them, all_generations, :anywhere) { their_ancestry.add_all(level) }

  // A plain term names a half way only if it fits no other way by blood.
  skips_half = chain.size == 1 and not traced.is_loose
  search = Search { family, legs, their_ancestry, skips_half, named }
  outcome = search.start_legs(firsts, me, [], [me], edit memory)
  if outcome is :found(trail) { trail } else { none }
}

fn Tracing.route_to(self, id: Id, chain: Chain) -> read Route? {
  (try @stages.first_where(stage => stage.chain == chain)).reached.get(id)
}

fn set_hops(edit reached: Reached, id: Id, hops: [Hop]) {
  claim every to: Id, standard: Standard {
    reaches(reached, to, standard) == reaches(old reached, to, standard)
  }

  if edit reached.get(id) is some(route) { route.hops = hops }
}

// Has one of the answer's chains go by these hops to them. Nobody is gained or lost.
pub fn Tracing.reroute(edit self, them: Id, answer: [Chain], chain: Chain, hops: [Hop]) {
  claim every family: Family, me: Id {
    if (old self).is_of(family, me, answer) { @is_of(family, me, answer) }
  }

  for edit stage in @stages {
    if stage.chain == chain { set_hops(edit stage.reached, them, hops) }
  }

  joined =
    answer.flat_map(part => @route_to(them, part)?.hops else panic("each chain reaches them"))
  set_hops(edit @described, them, joined)
}
