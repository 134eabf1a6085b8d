// A page to look at in the middle of a question: how cousins are counted, and what can be typed.
import unicode
import extra/term_ui as ui
import ../kinship { Kinship }
import ../terms
import ./palette

// The names come from the code that the quiz uses, so the table can't disagree with it.
fn cousin_table() -> Text {
  var rows: List<List<Text>> = [[""] + List.filled_by(4, column => "{column + 1} down")]
  for up in 1..=4 {
    rows.push(["{up} up"] + List.filled_by(4, column => short_name(up, column + 1)))
  }

  unicode.format_table(rows, [])
}

fn short_name(up: Size, down: Size) -> Text {
  cousins = terms.cousins_at(up, down)
    else return "{terms.term_for(Kinship { up, down, bond: :full }, :female)}"
  name = "{terms.ordinal(cousins.degree)} cousin"
  if cousins.removal == 0 { name } else { "{name} {cousins.removal}R" }
}

const examples: [(Str, Str)] = [
  ("A term", "half-sister, second cousin once removed, 2C1R, maternal aunt"),
  ("A chain", "mother's brother's daughter, the son of my cousin"),
  ("Two ways", "half-sister and first cousin, double first cousin"),
  ("Marriage", "wife, sister-in-law, stepfather"),
]

pub fn show() {
  ui.scroll("guide", () => {
    ui.label("")
    ui.text(
      "Count up from yourself to an ancestor you share, then down to her.",
      style: palette.strong,
    )
    ui.label("")
    for row, line in cousin_table().lines() {
      ui.label(line, style: if row == 0 { palette.trail } else { palette.plain })
    }

    ui.text(
      "1R is once removed, and 2R twice: the gap between the two counts.",
      style: palette.muted,
    )
    ui.label("")
    ui.label("What you can type", style: palette.strong)
    for (kind, typed) in examples { ui.label("{kind.pad_end(10)}{typed}") }
    ui.label("")
    ui.label("Reading the tree", style: palette.strong)
    ui.label("═╤═       a married couple, above their children")
    ui.label("─┬─       parents with no marriage on record")
    ui.label("─│─       two lines that cross without joining")
    ui.label(" ?        an unknown parent, who needn't be the same for each child")
    ui.label("(Lee?)    one parent who's unidentified, and could be someone else here")
  })
}
