import ../family_text
import ../fixtures { give_up, harbour, id_of, names_of }
import ../terms

fn after_answering(seed: Int, typed: Str) -> App {
  var app = App.new(none, seed)
  app.set_typed(typed)
  app.enter()
  while app.lit?.is_moving() == true { app.animate() }
  app
}

test "the underlined names are exactly those that the answer describes" (seed: u32) {
  app = after_answering(
    seed,
    each("cousin", "grandparent", "child's child", "half-sibling", "parent's child's spouse"),
  )
  underlined = for_app(app).names.filter_map((id, style) => if style.underline { id } else { none })
  expect Set.of(underlined)
    == Set.of(app.lit?.tracing.described.keys() else panic("it was answered"))
}

test "someone who's in doubt isn't lit as found" {
  var app = App.new(family_text.parse("Al: Bo, Cy"), 1)
  while app.turn().question.chapter != :halves { give_up(edit app) }
  app.set_typed("half sibling")
  app.enter()
  while app.lit?.is_moving() == true { app.animate() }
  expect for_app(app).names[app.turn().question.them] == Style { ..palette.in_doubt, reverse: true }
}

test "the trail is drawn a hop at a time" {
  var app = App.new(none, 1)
  question = app.turn().question
  app.set_typed("{terms.term_for(question.connection.ways()[0].kinship, none)}")
  app.enter()
  expect for_app(app).hops.is_empty() and for_app(app).names[question.them] == palette.them
  app.animate()
  expect not for_app(app).hops.is_empty() and for_app(app).names[question.them] == palette.them
  for _ in 0..2 { app.animate() }
  expect for_app(app).names[question.them] == palette.found
}

test "the true way is dark until a hint counts its generations" {
  var app = App.new(none, 1)
  kinship = app.turn().question.connection.ways()[0].kinship
  expect for_app(app).hops.is_empty()
  app.ask_for_help()
  expect for_app(app).counts.values().sorted()
    == List.filled_by(kinship.up + kinship.down, n => n + 1)
}

test "a path is dark until its hint or its answer" {
  family = harbour()
  (ann, hal) = (id_of(family, "Ann"), id_of(family, "Hal"))
  var app = App.new(family, 1, id_of(family, "Fay"))
  app.ask_about(hal)
  expect for_app(app).hops.is_empty()
  for _ in 0..2 {
    app.ask_for_help()
    expect names_of(family, for_app(app).names.keys()) == "Ann Fay Hal"
    expect for_app(app).hops.keys()
      == [Hop.birth(app.me(), ann), Hop.marriage(min(ann, hal), max(ann, hal))]
  }
}
