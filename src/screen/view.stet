// What the screen shows, and what each key does.
import extra/term_ui as ui
import ../family { Family }

pub fn show(family: Family) {
  ui.panel("Who Is She to Me", height: :fill, () => ui.label("{family.size()} people"))
  if ui.is_pressed(:char('q'), help: "quit") { ui.quit() }
  ui.key_help()
}
