// What each kinship term means, as moves on the tree. Many terms have several meanings.
import ./terms { Blood, Role }

pub type Move = blood(Blood) | spouse | stepparent | stepchild | stepsibling

type Meanings = List<List<Move>>

pub fn by_blood(up: Size, down: Size) -> Move { :blood(Blood { up, down }) }

pub fn meanings(role: Role) -> Meanings {
  match role {
    :blood(blood) => blood_meanings(blood)
    :spouse => [[:spouse]]
    :in_law(up, down) if is_removed_cousin(up, down) =>
      in_law_meanings(up, down) + in_law_meanings(down, up)
    :in_law(up, down) => in_law_meanings(up, down)
    :step(up, down) if is_removed_cousin(up, down) =>
      step_meanings(up, down) + step_meanings(down, up)
    :step(up, down) => step_meanings(up, down)
  }
}

// Any kind of cousin can be removed in either direction.
fn is_removed_cousin(up: Size, down: Size) -> Bool { min(up, down) >= 2 and up != down }

fn blood_meanings(blood: Blood) -> Meanings {
  var all: Meanings = [[:blood(blood)]]
  if is_removed_cousin(blood.up, blood.down) {
    all.push([:blood(Blood { ..blood, up: blood.down, down: blood.up })])
  }

  // In everyday English, an uncle's wife is an aunt, and his niece is hers too.
  if blood.bond is none and not blood.is_double {
    if blood.up >= 2 and blood.down == 1 { all.push([:blood(blood), :spouse]) }
    if blood.up == 1 and blood.down >= 2 and blood.side is none {
      all.push([:spouse, :blood(blood)])
    }
  }

  all
}

fn in_law_meanings(up: Size, down: Size) -> Meanings {
  relative = by_blood(up, down)
  var all: Meanings = []
  if up > 0 { all.push([:spouse, relative]) }
  if down > 0 { all.push([relative, :spouse]) }
  if up == 1 and down == 1 { all.push([:spouse, relative, :spouse]) }
  all
}

// Any one link of the blood relationship is replaced by a step link. So a step-grandmother is a
// parent's stepmother or a stepparent's mother.
fn step_meanings(up: Size, down: Size) -> Meanings {
  var all: Meanings = []
  sibling_link = min(min(up, down), 1)
  for before in 0..up - sibling_link {
    all.push([by_blood(before, 0), :stepparent, by_blood(up - before - 1, down)])
  }

  if sibling_link == 1 {
    all.push([by_blood(up - 1, 0), :stepsibling, by_blood(0, down - 1)])
  }

  for after in 0..down - sibling_link {
    all.push([by_blood(up, down - after - 1), :stepchild, by_blood(0, after)])
  }

  all
}
