// Defines when an answer is true of two people. Nothing here runs: tracing is proved against it.
import ./family { Family, Id, Sex }
import ./kinship { Kinship, Lane, Link, is_link }
import ./terms { Blood }

// What's `sure` is proved by the records. What's `possible` runs along recorded lines too, but may
// hang on a sex or a parent that they leave out.
pub type Standard = sure | possible

pub spec fn has_sex(family: Family, id: Id, sex: Sex?, standard: Standard) -> Bool {
  recorded = family.people.get(id)?.sex
  sex is none or recorded == sex or (recorded is none and standard is :possible)
}

// The generations have to be exact, and an uncertain bond never proves half or full.
pub spec fn fits(kinship: Kinship, blood: Blood, standard: Standard) -> Bool {
  kinship.up == blood.up
    and kinship.down == blood.down
    and (blood.bond is none or match kinship.bond {
      :half | :full => blood.bond == kinship.bond
      :uncertain => standard is :possible
      :same_person => false
    })
}

pub spec fn has_link(
  family: Family,
  from: Id,
  to: Id,
  blood: Blood,
  lane: Lane,
  standard: Standard,
) -> Bool {
  opaque
  any link: Link {
    is_link(family, link, from, to, lane) and fits(link.kinship, blood, standard)
  }
}

pub spec fn has_link_on_side(
  family: Family,
  from: Id,
  to: Id,
  blood: Blood,
  standard: Standard,
) -> Bool {
  opaque
  if blood.side is none {
    return has_link(family, from, to, blood, :anywhere, standard)
  }

  any parent: Id {
    family.is_parent(parent, from)
      and has_sex(family, parent, blood.side, standard)
      and has_link(family, from, to, blood, :through(from, parent), standard)
  }
}

pub spec fn has_two_links(
  family: Family,
  from: Id,
  to: Id,
  blood: Blood,
  standard: Standard,
) -> Bool {
  opaque
  any one: Link, other: Link {
    is_link(family, one, from, to, :anywhere)
      and fits(one.kinship, blood, standard)
      and is_link(family, other, from, to, :anywhere)
      and fits(other.kinship, blood, standard)
      and one.tops() != other.tops()
  }
}

pub spec fn is_blood(family: Family, from: Id, to: Id, blood: Blood, standard: Standard) -> Bool {
  has_link_on_side(family, from, to, blood, standard)
    and (not blood.is_double or has_two_links(family, from, to, blood, standard))
}
