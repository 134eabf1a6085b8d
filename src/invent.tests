import ./family { Bond }
import ./ways { ways_between }

test "a seed always invents the same family" (seed: u32) {
  var first = random.new(seed), second = random.new(seed)
  expect new_family(edit first) == new_family(edit second)
}

test "every family has its own names, each kind of sibling and a double connection" (seed: u32) {
  var rng = random.new(seed)
  invented = new_family(edit rng)
  all = invented.everyone()
  expect Set.of(invented.people.map(person => person.name)).size == all.size
  for bond in Bond.all {
    expect all.any(a => all.any(b => invented.bond(a, b) == bond))
  }

  expect all.any(a => all.any(b => ways_between(invented, a, b, 2).size == 2))
}
