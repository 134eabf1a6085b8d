import ./family { Sex }
import ./fixtures { harbour, id_of }
import ./model
import ./ways { ways_between }

fn account(me: Str, typed: Str) -> (Text, Text?) {
  family = harbour()
  narrator = Narrator { family, me: id_of(family, me) }
  answer = phrase.parse(typed)
  traced = tracing.follow(family, narrator.me, answer)
  (narrator.meaning(answer, traced), narrator.working(answer, traced))
}

fn reasons(me: Str, them: Str) -> Text {
  family = harbour()
  narrator = Narrator { family, me: id_of(family, me) }
  narrator.reasons(ways_between(family, narrator.me, id_of(family, them), 6)[0])
}

test "a chain is told step by step, as far as it gets" {
  expect account("Dora", "mum's brother's daughter")
    == (
      "Your mother's brother's daughter would be Hope.",
      "mother: Ann  ›  brother: Bob or Carl  ›  daughter: Hope",
    )
  expect account("Dora", "father's brother's son")
    == (
      "The tree shows nobody who is your father's brother's son.",
      "father: Hal  ›  brother: nobody",
    )
}

test "chains that are joined by “and” aren't told as one trail" {
  expect account("Fay", "son's son and mother's daughter").1
    == "son: nobody;  and mother: Ann  ›  daughter: Dora or you"
}

type Steps = List<(model.Step, Sex?)> where 1 <= it.size <= 4

fn chain_of(steps: Steps) -> Chain {
  steps.map(((step, sex)) => Term { ..phrase.parse(step.name)[0][0], sex })
}

test "every chain of an answer is told, up to where the model's trail ends" (
  person: u8,
  first: Steps,
  others: List<Steps>,
) {
  family = harbour()
  me = person % family.size()
  chains: List<Steps> = [first] + others.first_items(2)
  typed = phrase.answer_text(chains.map(chain_of))
  (meaning, working) = account(family.name(me), typed)
  expect meaning.contains(typed)
  if chains is [[(step, _)]] {
    expect step is :spouse or working?.starts_with("That term goes") == true
    return
  }

  trails = (working else "").split_text(";  and ").list()
  expect trails.size == chains.size
  for index, steps in chains {
    var reached: List<Id> = [me], expected = List<(Text, Bool)>()
    for at, (step, sex) in steps {
      reached = model.after_step(family, reached, step, sex)
      expected.push(("{chain_of(steps)[at]}", reached.is_empty()))
      if reached.is_empty() { break }
    }

    told = trails[index].split_text("  ›  ")
    expect told.map(step => ("{step.cut(':').0}", step.ends_with(": nobody"))) == expected
  }
}

test "a term is told by what it counts" {
  expect account("Nell", "2nd cousin")
    == (
      "Your second cousin would be Kit or Lena.",
      "That term goes up 3 generations and down 3 on another branch.",
    )
  expect account("Kit", "half-sister").0 == "Your half-sister would be perhaps Lena."
}

test "a relationship is explained by its counts and its parents" {
  expect reasons("Kit", "Gus")
    == "It's 3 generations up to Walt and Edie, and 2 down to Gus. The shorter count, 2, makes first cousins, and the gap of 1 makes it once removed."
  expect reasons("Dora", "Fay").ends_with("The other parents differ: Hal and Ivo.")
  expect reasons("Kit", "Lena")
    .ends_with("A parent is unknown for Lena, so you and Lena could be half or full siblings.")
}

test "a removed cousin's count may be reversed, and an aunt's may not" {
  expect account("Kit", "1C1R").1
    == "That term goes up 3 generations and down 2 on another branch, or the reverse."
  expect account("Kit", "aunt").1 == "That term goes up 2 generations and down 1 on another branch."
}

test "a doubt says whose record has the gap" {
  family = harbour()
  (lena, kit) = (id_of(family, "Lena"), id_of(family, "Kit"))
  narrator = Narrator { family, me: kit }
  expect narrator.doubt(:step_or_birth(lena)).starts_with("One of Lena's parents is unknown")
  expect narrator.doubt(:unknown_sex(kit)).starts_with("Your sex isn't recorded.")
}

test "a long list is cut short" {
  expect listed(List.filled_by(8, n => "{n}"), "or") == "0, 1, 2, 3, 4 or 3 others"
}

test "a path is hinted by its people, and told by its terms too" {
  family = harbour()
  narrator = Narrator { family, me: id_of(family, "Fay") }
  :by_path(path, _) =
    connection.between(family, narrator.me, id_of(family, "Omar")) else panic("he married in")
  expect narrator.stops(path) == "The path goes from you to Nell, then to Omar."
  expect narrator.steps(path) == "first cousin once removed: Nell  ›  husband: Omar"
}
