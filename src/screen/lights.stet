// Decides which names and lines of the tree are lit.
import extra/tui { Style }
import ../app { App, Lit }
import ../chart/chart { Lighting }
import ../connection { Connection, main_ways }
import ../family { Family }
import ../kinship { Link }
import ../tracing { Hop }
import ./palette

pub fn for_app(app: App) -> Lighting {
  question = app.turn().question
  var lighting = Lighting {}
  if shows_truth(app) {
    light_connection(edit lighting, app.family, question.connection)
  } else if app.lit is some(lit) {
    for _, route in lit.tracing.furthest() {
      light_hops(edit lighting, route.hops.first_items(lit.progress), palette.trail)
    }
  }

  lighting.names[question.me] = palette.me
  lighting.names[question.them] = palette.them
  lit = app.lit else return lighting
  for id, route in lit.tracing.described {
    if route.hops.size > lit.progress { continue }
    is_in_question = id == question.me or id == question.them
    lighting.names[id] = match route.doubt {
      some(_) => Style { ..palette.in_doubt, reverse: is_in_question }
      none if id == question.them => palette.found
      none => palette.described
    }
  }

  lighting
}

// The true ways or path take over from the learner's trail once a right answer has been traced.
fn shows_truth(app: App) -> Bool {
  turn = app.turn()
  match app.lit {
    some(lit) => lit.origin is :judged and turn.mark is not none and not lit.is_moving()
    none => turn.has_hint or turn.mark is not none
  }
}

fn light_hops(edit lighting: Lighting, hops: [Hop], style: Style) {
  for hop in hops {
    lighting.hops[hop] = style
    for id in hop.people() { lighting.names[id] = style }
  }
}

fn light_connection(edit lighting: Lighting, family: Family, connection: Connection) {
  match connection {
    :by_blood(ways) => for index, way in reverse main_ways(ways) {
      light_way(edit lighting, family, way, palette.way(index))
    }
    :by_path(_, _) => light_hops(edit lighting, connection.main_hops(family), palette.way(0))
  }
}

fn light_way(edit lighting: Lighting, family: Family, way: Link, style: Style) {
  light_hops(edit lighting, tracing.hops_of(family, way), style)
  for at, id in way.near[..way.kinship.up] { lighting.counts[id] = at + 1 }
  for at, id in way.far[..way.kinship.down] { lighting.counts[id] = way.kinship.down - at }
}
