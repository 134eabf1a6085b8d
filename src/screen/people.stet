// The list in which the learner searches for someone to ask about.
import extra/term_ui as ui
import ../app { App }
import ../directory { Directory }
import ../explain { Narrator }
import ../family { Id }
import ./palette

// The screen's state is copied at each key, so what's large is frozen.
pub type PeopleList {
  directory: Frozen<Directory>,
  found: Frozen<List<Id>>,
  typed: Text = "",
  selected: Size = 0,
  notice: Text? = none,  // Why the selected person can't be asked about.
}

fn others(app: App, everyone: Directory, typed: Str) -> Frozen<List<Id>> {
  me = app.me()
  Frozen.of(everyone.search(typed).filter(id => id != me))
}

pub fn PeopleList.new(app: App) -> PeopleList {
  everyone = Frozen.of(Directory.new(app.family))
  PeopleList { directory: everyone, found: others(app, everyone, "") }
}

// Returns true once someone has been asked about.
pub fn PeopleList.show(edit self, edit app: App) -> Bool {
  is_entered = @search_line(app)
  ui.label(@count_text(), style: palette.muted)
  selected = ui.list("people", @found.size, @selected, takes_focus: false, at => {
    ui.text(directory.listing(app.family, @found[at]))
  })

  if selected != @selected { (@selected, @notice) = (selected, none) }
  if @notice is some(notice) { ui.text(notice, style: palette.trail) }
  is_entered and @pick(edit app)
}

// Returns true at Enter.
fn PeopleList.search_line(edit self, app: App) -> Bool {
  var typed = copy @typed, is_entered = false
  ui.row(gap: 1, () => {
    ui.label("Ask about", style: palette.strong)
    is_entered = ui.text_input("search", edit typed, placeholder: "(type a name, a year or an ID)")
  })

  if typed != @typed {
    @found = others(app, @directory, typed)
    (@typed, @selected, @notice) = (typed, 0, none)
  }

  is_entered
}

fn PeopleList.count_text(self) -> Text {
  match @found.size {
    0 => "Nobody matches."
    1 => "1 person"
    count => "{count.with_commas()} people"
  }
}

fn PeopleList.pick(edit self, edit app: App) -> Bool {
  them = @found.get(@selected) else return false
  app.ask_about(them) catch obstacle {
    @notice = Narrator { family: app.family, me: app.me() }.obstacle(obstacle, them)
    return false
  }

  true
}
