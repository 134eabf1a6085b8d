import ../connection { main_ways }
import ../fixtures { give_up, hamlet, harbour, thicket }
import ../invent { usual_space }
import ../kinship { Link }
import ../questions { Chapter }
import ./player { Player, player_as }

// The people that a legend of this round rests on, but who aren't drawn while it's being judged.
fn missing_evidence(take app: App) -> List<Id> {
  var missing = List<Id>()
  while not app.quiz.is_over() {
    question = app.turn().question
    if question.task is :judge(_, said)
        and tracing.follow(app.family, question.me, [[said]]).described.get(question.them)
          is some(route) {
      var tree = TreeView.new()
      tree.lay_out(app, usual_space)
      drawn = tree.for_question else panic("it was laid out")
      for hop in route.hops {
        missing.extend(hop.people().filter(id => not drawn.chart.people.has(id)))
      }
    }

    give_up(edit app)
  }

  missing
}

test "a legend isn't true by a third way that's off the chart" {
  expect missing_evidence(App.new(hamlet(each(29, 31), 20), 1)).is_empty()
}

test "the whole of my own question's path or way is drawn" (seed: u32) {
  var app = App.new(thicket(seed), 1, 35) catch _ { return }
  app.ask_about(Int(seed) % 35) catch _ { return }
  var tree = TreeView.new()
  tree.lay_out(app, usual_space)
  drawn = tree.for_question else panic("it was laid out")
  ways: List<Link> = match app.turn().question.connection {
    :by_blood(all) => main_ways(all)
    :by_path(steps, _) => {
      expect steps.all(step => drawn.chart.people.has(step.to))
      steps.filter_map(step => step.way)
    }
  }

  for way in ways {
    expect drawn.chart.people.has_all(Set.of(way.near + way.far + way.ancestors(app.family)))
  }
}

test "an invented family is shown whole on a screen of 80 by 24" {
  var player = Player.new(App.new(none, each(0..20)))
  player.skip_to(each(Chapter.close_family, Chapter.legends))
  screen = player.press("")
  expect player.screen.app.family.people.all(person => screen.contains(person.name))
}

test "the arrows pan a tree that doesn't fit, and stop at its edge" {
  var player = Player.new(App.new(none, 1), (80, 14))
  top = player.press("\x1b[A".repeat(20))
  expect top.contains("to see more") and player.press("\x1b[B") != top
  expect player.press("\x1b[A") == top
}

// The first lines of the tree, from the column where they start.
fn top_of_tree(screen: Str, count: Size) -> List<Text> {
  lines = screen.lines()[2..2 + count]
  margin = lines.map(line => line.size - line.trim_start().size).min() else 0
  lines.map(line => line[margin..].trim_end())
}

test "Carl's count leaves his line crossing Otto and Vera's, and the whole tree on the screen" {
  var player = player_as("Gus")
  screen = player.press("/hope\r" + each("\t", "\t\t"))
  expect top_of_tree(screen, 6) == [
    "                        Edie═╤═Walt  Otto═╤═Vera",
    "                  ╭──────────╊━━━━━━━━━━1 ┃",
    "                  │          2     2━━━━┃━┻━━━━1",
    "           Hal═╤═Ann═╤═Ivo  Bob═╤═Sue  Carl═╤═Tess",
    "       ╭───────┴─╮   │          1           2",
    "Jim─┬─Dora─┬─?  Eli  Fay       Gus═╤═Meg   Hope",
  ]
  expect harbour().people.all(person => screen.contains(person.name))
}

test "in an invented family, Otto's count doesn't make him his wife's brother" {
  var player = Player.new(App.new(none, 3))
  screen = player.press("\t\t\r".repeat(3) + "\t")
  expect screen.contains("You are Ruth. Who is Tom to you?")
  expect top_of_tree(screen, 8) == [
    "          Ivan═╤═Olga  Zeke═╤═Edie",
    "               │3━━━━━━━━━━━╇━━━━━━━━━━━┓",
    "        ╭──────┴┃────╮      │           1",
    "       Yara═╤═Otto  Noah═╤═Vera  Dev═╤═June─┬─?",
    " ╭──────────2            │           │      2",
    "Pia  Max═╤═Tess═╤═Leo  Walt═╤═Hope  Yuri   Eve═╤═Hal",
    "    ╭────┤      ┗━━━━1      ├────╮           3━┹──╮",
    "   Ann  Ali═╤═Rosa  Ruth  Finn  Sue═╤═Jack  Tom  Dora",
  ]
}
