fn name(up: Size, down: Size, bond: Bond, sex: Sex? = :female) -> Text {
  "{term_for(Kinship { up, down, bond }, sex)}"
}

test "cousins are named by the shorter count and the difference" {
  expect name(2, 2, :full) == "first cousin"
  expect name(3, 3, :full) == "second cousin"
  expect name(3, 2, :full) == "first cousin once removed"
  expect name(2, 3, :full) == "first cousin once removed"
  expect name(3, 5, :half) == "half second cousin twice removed"
  expect name(13, 16, :full) == "12th cousin 3 times removed"
  expect name(23, 23, :full) == "22nd cousin"
}

test "ancestors, descendants and their siblings" {
  expect name(1, 0, :same_person) == "mother"
  expect name(3, 0, :same_person, :male) == "great-grandfather"
  expect name(0, 2, :same_person, none) == "grandchild"
  expect name(0, 5, :same_person) == "3x great-granddaughter"
  expect name(2, 1, :full, none) == "aunt or uncle"
  expect name(4, 1, :full) == "great-great-aunt"
  expect name(1, 3, :full, :male) == "great-nephew"
}

test "a sister is only called half when that's proved" {
  expect name(1, 1, :half) == "half-sister"
  expect name(1, 1, :uncertain) == "sister"
}
