// Makes up what a family might say about two relatives, and checks it against the tree.
import ./family { Family, Id }
import ./kinship { Link }
import ./terms { Blood, Term }
import ./tracing
import ./truth

pub table Finding | key: Char | label: Str {
  confirmed       | 'y'       | "the tree proves it"
  mistaken        | 'n'       | "it shows otherwise"
  open            | 'c'       | "can't tell"
}

pub spec fn Finding.is_right(self, family: Family, me: Id, them: Id, term: Term) -> Bool {
  is_sure = truth.is_term(family, me, them, term, :sure)
  is_possible = truth.is_term(family, me, them, term, :possible)
  match self {
    :confirmed => is_sure
    :open => is_possible and not is_sure
    :mistaken => not is_possible
  }
}

pub fn finding(family: Family, me: Id, them: Id, term: Term) -> Finding {
  claim every choice: Finding {
    (choice == result) == choice.is_right(family, me, them, term)
  }

  match tracing.follow(family, me, [[term]]).verdict(them) {
    :proved => :confirmed
    :doubtful(_) => :open
    :not_shown => :mistaken
  }
}

// The true term for `way`, and those that a story could drift into: a generation gained or lost on
// either line, or a guess at half or full.
pub fn retellings(family: Family, way: Link) -> List<Term> {
  (up, down) = (way.kinship.up, way.kinship.down)
  if way.kinship.bond is :same_person { return [] }
  var versions: List<Blood> = [Blood { up, down, bond: :half }]
  if up + down == 2 { versions.push(Blood { up, down, bond: :full }) }
  if min(up, down) >= 2 {
    (far, near) = (max(up, down), min(up, down))
    for longer in far - 1..=far + 1 {
      for shorter in max(near - 1, 2)..=min(near + 1, longer) {
        versions.push(Blood { up: longer, down: shorter })
      }
    }
  }

  sex = if min(up, down) >= 2 { none } else { family.sex(way.relative()) }
  versions.map(blood => Term { role: :blood(blood), sex })
}

pub const sources: [Str] = [
  "A note in the family Bible says",
  "The back of an old photograph says",
  "At every wedding, someone insists",
  "A letter from the attic says",
  "Family legend has it",
]
