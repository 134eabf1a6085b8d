// Plays the quiz by its keys, for the tests that read the screen.
import extra/term_ui as ui
import ../app { App }
import ../family { Family }
import ../fixtures { harbour, id_of }
import ../legends
import ../questions { Chapter }
import ../terms
import ./view { Screen }

// A Session runs the view with no terminal.
pub data Player { screen: Screen, session: ui.Session }

pub fn Player.new(take app: App, size: (Int, Int) = (80, 24)) -> Player {
  Player { screen: Screen.new(app), session: ui.Session.new(size) }
}

pub fn player_as(name: Str, family: Family = harbour()) -> Player {
  Player.new(App.new(family, 1, id_of(family, name)))
}

// Returns the screen after these keys.
pub fn Player.press(edit self, keys: Str) -> Text {
  @session.send_keys(keys)
  @session.render((edit provider) => with ui.View = edit provider { @screen.show() }).text()
}

fn Player.both_ways(self) -> Text {
  names =
    @screen.app.turn().question.connection.ways().map(way => "{terms.term_for(way.kinship, none)}")
  if names[0] == names[1] { "double {names[0]}" } else { "{names[0]} and {names[1]}" }
}

pub fn Player.answer_rightly(edit self) -> Text {
  question = @screen.app.turn().question
  if question.task is :judge(_, said) {
    return @press("{legends.finding(@screen.app.family, question.me, question.them, said).key}")
  }

  if question.task is :name_two { return @press(@both_ways() + "\r") }
  @press("{terms.term_for(question.connection.ways()[0].kinship, none)}\r")
}

pub fn Player.skip_to(edit self, chapter: Chapter) {
  while @screen.app.turn().question.chapter != chapter { _ = @press("\t\t\r") }
}

pub fn path_answer(screen: Str) -> Text? {
  (_, after) = screen.cut_text("By the shortest path: your ")
  (try after).lines()[0].trim()
}

// The answer that's shown after giving up.
pub fn answer_for(family: Family, me: Str, them: Str) -> Text? {
  var player = player_as(me, family)
  path_answer(player.press("/{them}\r\t\t"))
}

// The screen's words with single spaces between them, so that a sentence is whole where it wraps.
pub fn unwrapped(screen: Str) -> Text { screen.words().list().join(" ") }
