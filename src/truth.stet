// Defines when an answer is true of two people. Nothing here runs: tracing is proved against it.
import ./family { Family, Id, Sex }
import ./kinship { Kinship, Lane, Link, is_link }
import ./moves { Move }
import ./terms { Blood, Chain, Term }

// What's `sure` is proved by the records. What's `possible` runs along recorded lines too, but may
// hang on a sex or a parent that they leave out.
pub type Standard = sure | possible

pub spec fn has_sex(family: Family, id: Id, sex: Sex?, standard: Standard) -> Bool {
  recorded = family.people.get(id)?.sex
  sex is none or recorded == sex or (recorded is none and standard is :possible)
}

// The generations have to be exact, and an uncertain bond never proves half or full.
pub spec fn fits(kinship: Kinship, blood: Blood, standard: Standard) -> Bool {
  kinship.up == blood.up
    and kinship.down == blood.down
    and (blood.bond is none or match kinship.bond {
      :half | :full => blood.bond == kinship.bond
      :uncertain => standard is :possible
      :same_person => false
    })
}

pub spec fn has_link(
  family: Family,
  from: Id,
  to: Id,
  blood: Blood,
  lane: Lane,
  standard: Standard,
) -> Bool {
  opaque
  any link: Link {
    is_link(family, link, from, to, lane) and fits(link.kinship, blood, standard)
  }
}

pub spec fn has_link_on_side(
  family: Family,
  from: Id,
  to: Id,
  blood: Blood,
  standard: Standard,
) -> Bool {
  opaque
  if blood.side is none {
    return has_link(family, from, to, blood, :anywhere, standard)
  }

  any parent: Id {
    family.is_parent(parent, from)
      and has_sex(family, parent, blood.side, standard)
      and has_link(family, from, to, blood, :through(from, parent), standard)
  }
}

pub spec fn has_two_links(
  family: Family,
  from: Id,
  to: Id,
  blood: Blood,
  standard: Standard,
) -> Bool {
  opaque
  any one: Link, other: Link {
    is_link(family, one, from, to, :anywhere)
      and fits(one.kinship, blood, standard)
      and is_link(family, other, from, to, :anywhere)
      and fits(other.kinship, blood, standard)
      and one.tops() != other.tops()
  }
}

pub spec fn is_blood(family: Family, from: Id, to: Id, blood: Blood, standard: Standard) -> Bool {
  has_link_on_side(family, from, to, blood, standard)
    and (not blood.is_double or has_two_links(family, from, to, blood, standard))
}

// A parent's spouse could be the other birth parent, unless all three are identified.
pub spec fn is_stepparent(family: Family, child: Id, to: Id, standard: Standard) -> Bool {
  (any parent: Id {
    family.is_parent(parent, child) and family.are_married(parent, to)
  })
    and not family.is_parent(to, child)
    and (standard is :possible or (knows_both_parents(family, child) and is_identified(family, to)))
}

pub spec fn is_stepsibling(family: Family, from: Id, to: Id, standard: Standard) -> Bool {
  (any parent: Id {
    is_stepparent(family, from, parent, standard) and family.is_parent(parent, to)
  })
    and not (any parent: Id {
      family.is_parent(parent, from) and family.is_parent(parent, to)
    })
    and (standard is :possible or knows_both_parents(family, to))
}

spec fn is_identified(family: Family, id: Id) -> Bool {
  family.people.get(id) is some(person) and not person.is_placeholder
}

pub spec fn knows_both_parents(family: Family, id: Id) -> Bool {
  family.people.get(id) is some(person)
    and person.parents is [a, b]
    and is_identified(family, a)
    and is_identified(family, b)
}

pub spec fn is_move(family: Family, from: Id, to: Id, move: Move, standard: Standard) -> Bool {
  opaque
  match move {
    :blood(blood) => is_blood(family, from, to, blood, standard)
    :spouse => family.are_married(from, to)
    :stepparent => is_stepparent(family, from, to, standard)
    :stepchild => is_stepparent(family, to, from, standard)
    :stepsibling => is_stepsibling(family, from, to, standard)
  }
}

pub spec fn are_moves(
  family: Family,
  from: Id,
  to: Id,
  sequence: [Move],
  standard: Standard,
) -> Bool {
  last = sequence.last() else return from == to
  any between: Id {
    are_moves(family, from, between, sequence[..sequence.size - 1], standard)
      and is_move(family, between, to, last, standard)
  }
}

// Tracing uses the same list of meanings, so that list is only tested.
pub spec fn is_term(family: Family, from: Id, to: Id, term: Term, standard: Standard) -> Bool {
  opaque
  has_sex(family, to, term.sex, standard)
    and any meaning in moves.meanings(term.role) { are_moves(family, from, to, meaning, standard) }
}

pub spec fn is_chain(family: Family, from: Id, to: Id, chain: [Term], standard: Standard) -> Bool {
  last = chain.last() else return from == to
  any between: Id {
    is_chain(family, from, between, chain[..chain.size - 1], standard)
      and is_term(family, between, to, last, standard)
  }
}

pub spec fn describes(
  family: Family,
  me: Id,
  them: Id,
  answer: [Chain],
  standard: Standard,
) -> Bool {
  opaque
  answer.size > 0 and every chain in answer { is_chain(family, me, them, chain, standard) }
}

pub proof fn one_term(family: Family, me: Id, them: Id, term: Term, standard: Standard) {
  claim describes(family, me, them, [[term]], standard) == is_term(family, me, them, term, standard)
}

// A chain that has reached nobody never reaches anyone.
pub proof fn stays_cold(family: Family, from: Id, chain: [Term], done: Int, standard: Standard) {
  require 0 <= done <= chain.size
  require every to: Id { not is_chain(family, from, to, chain[..done], standard) }
  claim every to: Id { not is_chain(family, from, to, chain, standard) }

  if done < chain.size {
    stays_cold(family, from, chain[..chain.size - 1], done, standard)
  }
}

// A link of one generation is a recorded birth.
pub proof fn one_generation(family: Family, parent: Id, child: Id, standard: Standard) {
  claim is_blood(family, child, parent, Blood { up: 1, down: 0 }, standard)
    == family.is_parent(parent, child)
  claim is_blood(family, parent, child, Blood { up: 0, down: 1 }, standard)
    == family.is_parent(parent, child)

  if family.is_parent(parent, child) {
    up = Link {
      near: [child, parent],
      far: [parent],
      kinship: Kinship { up: 1, down: 0, bond: :same_person },
    }

    down = Link {
      near: [parent],
      far: [child, parent],
      kinship: Kinship { up: 0, down: 1, bond: :same_person },
    }

    prove is_link(family, up, child, parent, :anywhere)
    prove is_link(family, down, parent, child, :anywhere)
  }
}
