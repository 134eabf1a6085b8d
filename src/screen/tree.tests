import random
import ../family { Person }
import ../invent { usual_space }

// Six generations of twenty people, who marry among themselves and may have several partners.
fn hamlet(seed: Int) -> Family {
  var rng = random.new(seed), family = Family.new()
  for id in 0..120 {
    var person = Person { name: "P{id}" }
    if id >= 20 {
      first = (id / 20 - 1) * 20 + rng.below(19)
      person.parents = [first, first + 1]
    }

    _ = family.add(person)
  }

  family
}

// The people that a legend of this round rests on, but who aren't drawn while it's being judged.
fn missing_evidence(take app: App, space: Space) -> List<Id> {
  var missing = List<Id>()
  while not app.quiz.is_over() {
    question = app.turn().question
    if question.task is :judge(_, said)
        and tracing.follow(app.family, question.me, [[said]]).described.get(question.them)
          is some(route) {
      var tree = TreeView.new()
      tree.lay_out(app, space)
      drawn = tree.for_question else panic("it was laid out")
      for hop in route.hops {
        missing.extend(hop.people().filter(id => not drawn.chart.people.has(id)))
      }
    }

    for _ in 0..2 { app.ask_for_help() }
    app.enter()
  }

  missing
}

test "a legend isn't true by a third way that's off the chart" {
  expect missing_evidence(App.new(hamlet(each(29, 31)), 1), usual_space).is_empty()
}
