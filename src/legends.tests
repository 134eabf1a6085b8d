import ./fixtures { harbour, id_of, tangle }
import ./model { Kin }
import ./phrase
import ./ways { ways_between }

test "a legend is confirmed, mistaken or left open by a missing parent" {
  family = harbour()
  for (me, them, said, expected) in [
    ("Dora", "Fay", "half-sister", Finding.confirmed),
    ("Dora", "Fay", "full sister", Finding.mistaken),
    ("Dora", "Eli", "half-brother", Finding.mistaken),
    ("Kit", "Gus", "second cousin", Finding.mistaken),
    ("Kit", "Lena", "half-sister", Finding.open),
    ("Kit", "Lena", "full sister", Finding.open),
  ] {
    expect finding(family, id_of(family, me), id_of(family, them), phrase.parse(said)[0][0])
      == expected
  }
}

test "every legend that could be told has the finding that the model gives it" (seed: u32) {
  family = tangle(seed, 10)
  kin = Kin.new(family)
  me = 5 + Int(seed) % 5
  for them in 0..family.size() {
    way = ways_between(family, me, them, 6).first() else continue
    for said in retellings(family, way) {
      // The learner judges the words on the screen.
      support = kin.by_term(me, them, phrase.parse("{said}")[0][0])
      found = finding(family, me, them, said)
      expect (found is :confirmed) == (support == model.certain)
      expect (found is :mistaken) == (support == model.unsupported)

      // Only half or full is ever left open, and never a sex.
      expect found is not :open or (said.role is :blood(blood) and blood.bond is not none)
    }
  }
}
