import ../family_text
import ../fixtures { harbour, id_of, names_of }

fn around_half_sisters(columns: Int, lines: Int) -> Chart {
  family = harbour()
  around(family, Set.of(["Dora", "Ann", "Fay"].map(name => id_of(family, name))), Space {
    columns,
    lines,
  })
}

test "a family is shown whole if it fits, and otherwise trimmed" {
  expect around_half_sisters(78, 13).people == harbour().everyone()
  trimmed = around_half_sisters(36, 9)
  expect trimmed.fits(Space { columns: 36, lines: 9 }) and 5 < trimmed.people.size < 23
}

test "with no room at all, the people in question keep both their parents" {
  expect names_of(harbour(), around_half_sisters(0, 0).people.keys()) == "Ann Dora Fay Hal Ivo"
}

test "two children of a man with 80 partners are charted in good time" {
  family = family_text.parse(List.filled_by(80, n => "Al + Wife{n}: Kid{n}").join("\n"))
  core = Set.of(["Al", "Kid0", "Kid1"].map(name => id_of(family, name)))
  space = Space { columns: 78, lines: 13 }
  expect around(family, core, space).fits(space)
}

test "a wide family is charted in good time, with as many people as an answer can light" {
  (partners, children) = each((100, 1), (10, 10), (1, 100))
  var lines = List<Text>()
  for partner in 0..partners {
    for child in 0..children {
      kid = "Kid{partner * children + child}"
      lines += ["Al + Wife{partner}: {kid}", "{kid} + {kid}'s spouse: Grand{kid}"]
    }
  }

  family = family_text.parse(lines.join("\n"))
  lit = List.filled_by(each(2, 20), n => ["Al", "Kid{n}", "GrandKid{n}"])
  core = Set.of(lit.flat_map(names => names.map(name => id_of(family, name))))
  expect covers(around(family, core, Space { columns: 78, lines: 13 }), family, core)
}
