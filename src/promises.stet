// What the quiz promises a learner. The spec's three rules are put in terms of recorded parents
// alone, so they catch a mistake that tracing shares with its definitions in truth.stet.
import ./connection { Step }
import ./family { Bond, Family, Id }
import ./kinship { Kinship, Lane, Link, is_link }
import ./terms { Blood, Term }
import ./truth { Standard }

// Each person in the line is a recorded parent of the one before.
spec fn goes_up(family: Family, line: [Id], from: Id, generations: Int) -> Bool {
  line.first() == from
    and line.size == generations + 1
    and (every id in line { id < family.people.size })
    and every at in 1..line.size { family.is_parent(line[at], line[at - 1]) }
}

spec fn first_meet_at_top(ours: [Id], theirs: [Id]) -> Bool {
  every i, one in ours {
    every j, other in theirs {
      (one == other) == (i == ours.size - 1 and j == theirs.size - 1)
    }
  }
}

spec fn is_called(family: Family, me: Id, them: Id, blood: Blood, standard: Standard) -> Bool {
  truth.describes(family, me, them, [[Term { role: :blood(blood) }]], standard)
}

// Any two lines to a shared ancestor make the term for their generation counts a right answer.
pub proof fn every_relationship_is_accepted(
  family: Family,
  me: Id,
  them: Id,
  ours: [Id],
  theirs: [Id],
  up: Size,
  down: Size,
) {
  require goes_up(family, ours, me, up) and goes_up(family, theirs, them, down)
  require first_meet_at_top(ours, theirs)
  require max(up, down) < Size.max_items()  // No list is longer.
  claim is_called(family, me, them, Blood { up, down }, :sure)

  if up == 0 or down == 0 {
    link = Link { near: ours, far: theirs, kinship: Kinship { up, down, bond: :same_person } }
    prove is_link(family, link, me, them, :anywhere)
  } else {
    bond = family.bond(ours[up - 1], theirs[down - 1]) else :uncertain
    link = Link { near: ours[..up], far: theirs[..down], kinship: Kinship { up, down, bond } }
    prove is_link(family, link, me, them, :anywhere)
  }

  by_birth(family, me, them, Blood { up, down }, :sure)
}

// Two lines that have nobody in common, and lead to children of one ancestor.
spec fn are_cousins(family: Family, me: Id, them: Id, up: Int, down: Int) -> Bool {
  any ours: [Id], theirs: [Id], ancestor: Id {
    goes_up(family, ours, me, up - 1)
      and goes_up(family, theirs, them, down - 1)
      and (every id in ours { not theirs.has(id) })
      and family.is_parent(ancestor, ours[up - 1])
      and family.is_parent(ancestor, theirs[down - 1])
  }
}

// Nobody is called a cousin without two lines to a shared ancestor, of exactly those lengths.
pub proof fn cousins_are_counted_exactly(
  family: Family,
  me: Id,
  them: Id,
  blood: Blood,
  standard: Standard,
) {
  require blood.up >= 2 and blood.down >= 2 and is_called(family, me, them, blood, standard)
  claim are_cousins(family, me, them, blood.up, blood.down)
    or are_cousins(family, me, them, blood.down, blood.up)

  prove every link: Link, lane: Lane {
    if is_link(family, link, me, them, lane) and link.kinship.bond is not :same_person {
      are_cousins(family, me, them, link.kinship.up, link.kinship.down)
    }
  } by {
    reaches_an_ancestor(family, link, me, them, lane)
  }
}

// Half or full siblings each have two recorded parents, and those that differ are identified.
pub proof fn a_missing_parent_proves_nothing(family: Family, me: Id, them: Id, blood: Blood) {
  require blood.up == 1 and blood.down == 1 and blood.bond is not none
  require is_called(family, me, them, blood, :sure)
  claim family.people[me].parents.size == 2 and family.people[them].parents.size == 2
  claim every id, person in family.people {
    if person.is_placeholder { family.is_parent(id, me) == family.is_parent(id, them) }
  }

  prove family.bond(me, them) == :half or family.bond(me, them) == :full
}

// The term that the quiz gives for a way is one that it accepts.
pub proof fn its_own_answer_is_accepted(family: Family, me: Id, them: Id, way: Link) {
  require is_link(family, way, me, them, :anywhere)

  spec term = terms.term_for(way.kinship, family.sex(them))
  claim truth.describes(family, me, them, [[term]], :sure)

  if term.role is :blood(blood) { by_birth(family, me, them, blood, :sure) }
}

// So is the chain that it gives for a path.
pub proof fn its_own_chain_is_accepted(
  family: Family,
  me: Id,
  them: Id,
  steps: [Step],
  chain: [Term],
) {
  require connection.are_steps(family, steps, me, them) and connection.names(family, chain, steps)
  claim truth.is_chain(family, me, them, chain, :sure)
  claim truth.describes(family, me, them, [chain], :sure)

  if steps.last() is some(last) {
    before = steps.size - 1
    its_own_chain_is_accepted(family, me, last.from, steps[..before], chain[..before])
    if last.way is some(way) { its_own_answer_is_accepted(family, last.from, them, way) }

    prove truth.is_term(family, last.from, them, chain[before], :sure)
  }
}

// A blood term covers whoever is born to it. For siblings and cousins, it covers nobody else.
proof fn by_birth(family: Family, me: Id, them: Id, blood: Blood, standard: Standard) {
  spec mirrored = Blood { ..blood, up: blood.down, down: blood.up }
  claim if truth.is_blood(family, me, them, blood, standard) {
    is_called(family, me, them, blood, standard)
  }

  claim if is_called(family, me, them, blood, standard)
      and (blood.up == blood.down or min(blood.up, blood.down) >= 2) {
    truth.is_blood(family, me, them, blood, standard)
      or truth.is_blood(family, me, them, mirrored, standard)
  }

  truth.one_term(family, me, them, Term { role: :blood(blood) }, standard)
}

proof fn reaches_an_ancestor(family: Family, link: Link, me: Id, them: Id, lane: Lane) {
  require is_link(family, link, me, them, lane) and link.kinship.bond is not :same_person
  claim are_cousins(family, me, them, link.kinship.up, link.kinship.down)

  // The link's own lines are the two that are needed: one from me,
  prove goes_up(family, link.near, me, link.kinship.up - 1)

  // and one from them.
  prove goes_up(family, link.far, them, link.kinship.down - 1)
}
