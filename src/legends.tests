import ./fixtures { harbour, id_of }
import ./phrase

test "a legend is confirmed, mistaken or left open by a missing parent" {
  family = harbour()
  for (me, them, said, expected) in [
    ("Dora", "Fay", "half-sister", Finding.confirmed),
    ("Dora", "Fay", "full sister", Finding.mistaken),
    ("Dora", "Eli", "half-brother", Finding.mistaken),
    ("Kit", "Gus", "second cousin", Finding.mistaken),
    ("Kit", "Lena", "half-sister", Finding.open),
    ("Kit", "Lena", "full sister", Finding.open),
  ] {
    expect finding(family, id_of(family, me), id_of(family, them), phrase.parse(said)[0][0])
      == expected
  }
}
