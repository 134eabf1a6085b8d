import ../fixtures { give_up, hamlet, thicket }
import ../invent { usual_space }

// The people that a legend of this round rests on, but who aren't drawn while it's being judged.
fn missing_evidence(take app: App) -> List<Id> {
  var missing = List<Id>()
  while not app.quiz.is_over() {
    question = app.turn().question
    if question.task is :judge(_, said)
        and tracing.follow(app.family, question.me, [[said]]).described.get(question.them)
          is some(route) {
      var tree = TreeView.new()
      tree.lay_out(app, usual_space)
      drawn = tree.for_question else panic("it was laid out")
      for hop in route.hops {
        missing.extend(hop.people().filter(id => not drawn.chart.people.has(id)))
      }
    }

    give_up(edit app)
  }

  missing
}

test "a legend isn't true by a third way that's off the chart" {
  expect missing_evidence(App.new(hamlet(each(29, 31), 20), 1)).is_empty()
}

test "the whole of my own question's path or way is drawn" (seed: u32) {
  var app = App.new(thicket(seed), 1, 35) catch _ { return }
  app.ask_about(Int(seed) % 35) catch _ { return }
  var tree = TreeView.new()
  tree.lay_out(app, usual_space)
  drawn = tree.for_question else panic("it was laid out")
  question = app.turn().question
  expect question.path.all(step => drawn.chart.people.has(step.to))
  for way in question.main_ways() + question.path.filter_map(step => step.way) {
    expect drawn.chart.people.has_all(Set.of(way.near + way.far + way.ancestors(app.family)))
  }
}
