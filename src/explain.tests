import ./fixtures { harbour, id_of }
import ./relatives

fn account(me: Str, typed: Str) -> (Text, Text?) {
  family = harbour()
  narrator = Narrator { family, me: id_of(family, me) }
  answer = phrase.parse(typed)
  traced = tracing.follow(family, narrator.me, answer)
  (narrator.meaning(answer, traced), narrator.working(traced))
}

fn reasons(me: Str, them: Str) -> Text {
  family = harbour()
  narrator = Narrator { family, me: id_of(family, me) }
  narrator.reasons(relatives.ways_between(family, narrator.me, id_of(family, them), 6)[0])
}

test "a chain is told step by step, as far as it gets" {
  expect account("Dora", "mum's brother's daughter")
    == (
      "Your mother's brother's daughter would be Hope.",
      "mother: Ann  ›  brother: Bob or Carl  ›  daughter: Hope",
    )
  expect account("Dora", "father's brother's son")
    == (
      "The tree shows nobody who is your father's brother's son.",
      "father: Hal  ›  brother: nobody",
    )
}

test "chains that are joined by “and” aren't told as one trail" {
  expect account("Fay", "son's son and mother's daughter").1
    == "son: nobody;  and mother: Ann  ›  daughter: Dora or you"
}

test "a term is told by what it counts" {
  expect account("Nell", "2nd cousin")
    == (
      "Your second cousin would be Kit or Lena.",
      "That term goes up 3 generations and down 3 on another branch.",
    )
  expect account("Kit", "half-sister").0 == "Your half-sister would be perhaps Lena."
}

test "a relationship is explained by its counts and its parents" {
  expect reasons("Kit", "Gus")
    == "It's 3 generations up to Walt and Edie, and 2 down to Gus. The shorter count, 2, makes first cousins, and the gap of 1 makes it once removed."
  expect reasons("Dora", "Fay").ends_with("The other parents differ: Hal and Ivo.")
  expect reasons("Kit", "Lena")
    .ends_with("A parent is unknown for Lena, so you and Lena could be half or full siblings.")
}

test "a long list is cut short" {
  expect listed(List.filled_by(8, n => "{n}"), "or") == "0, 1, 2, 3, 4 or 3 others"
}
