import random
import ./family { Person }
import ./family_text
import ./fixtures { harbour, id_of, tangle, villages }
import ./model { Kin, Support }
import ./phrase

// The people who are lit, with a question mark after any who are in doubt.
fn lit(family: Family, me: Str, typed: Str) -> Text {
  described = follow(family, id_of(family, me), phrase.parse(typed)).described
  names =
    described.map((id, route) => "{family.name(id)}{if route.doubt is none { "" } else { "?" }}")
  names.sorted().join(" ")
}

test "terms and chains reach the people that they describe" {
  for (me, typed, expected) in [
    ("Dora", "first cousin", "Gus Hope"),
    ("Dora", "mother's brother's daughter", "Hope"),
    ("Dora", "mother's daughter", "Dora Fay"),
    ("Dora", "father's brother's daughter", ""),
    ("Dora", "mother's husband", "Hal Ivo"),
    ("Nell", "second cousin", "Kit Lena"),
    ("Kit", "first cousin once removed", "Gus Hope"),
    ("Hope", "first cousin once removed", "Kit Lena Nell"),
    ("Kit", "second cousin once removed", "Pia"),
    ("Gus", "grandmother", "Edie Vera"),
    ("Gus", "maternal grandmother", "Vera"),
    ("Gus", "double first cousin", "Hope"),
    ("Gus", "maternal cousin and father's niece", "Hope"),
    ("Dora", "sibling", "Eli Fay"),
    ("Dora", "full sibling", "Eli"),
    ("Dora", "maternal half-sister", "Fay"),
    ("Dora", "paternal half-sister", ""),
    ("Kit", "half-aunt", "Fay"),
  ] {
    expect lit(harbour(), me, typed) == expected
  }
}

test "a missing parent leaves half and full in doubt, all the way down" {
  family = family_text.parse("Ann + Bob: Cy (m)\nAnn: Di (f)\nCy: Ed\nDi: Flo (f)")
  bond = each("half", "full")
  expect lit(family, "Cy", "sister") == "Di" and lit(family, "Ed", "cousin") == "Flo"
  expect lit(family, "Cy", "{bond} sister") == "Di?"
  expect lit(family, "Cy", "{bond} sister's daughter") == "Flo?"
  expect lit(family, "Cy", "sister and {bond} sister") == "Di?"
  expect lit(family, "Ed", "{bond} cousin") == "Flo?"
}

test "an unrecorded sex proves neither word" {
  family = family_text.parse("Al: Sam")
  expect lit(family, "Al", each("son", "daughter")) == "Sam?"
    and lit(family, "Al", "child") == "Sam"
}

test "a closer relationship doesn't hide a further one" {
  family = family_text.parse("Al + Bea: Cleo, Dot\nEd + Cleo: Fay\nEd + Dot: Gwen (f)")
  expect lit(family, "Fay", each("half-sister", "first cousin")) == "Gwen"
}

test "every blood term is judged as the model judges it" (seed: u32) {
  family = tangle(seed, 11)
  me = 5 + Int(seed) % 6
  truths = List.filled_by(family.size(), to => model.relationships(family.people, me, to))
  bonds: [Bond?] = [none, Bond.half, Bond.full]
  for up in 0..5 {
    for down in 0..5 {
      for bond in bonds {
        for needed in 1..=2 {
          blood = Blood { up, down, bond, is_double: needed == 2 }
          tracing = follow(family, me, [[Term { role: :blood(blood) }]])
          for to, ways in truths {
            (sure, possible) = model.count_matches(ways, up, down, bond)
            by_marriage =
              bond is none and needed == 1 and model.is_by_marriage(family, me, to, up, down)
            expect (tracing.verdict(to) is :proved) == (sure >= needed or by_marriage)
            expect tracing.described.has(to) == (possible >= needed or by_marriage)
          }
        }
      }
    }
  }
}

test "every chain reaches the people that the model reaches" (
  seed: u32,
  steps: List<(model.Step, Sex?)>,
) {
  family = tangle(seed, 10)
  me = Int(seed) % family.size()
  var expected: List<Id> = [me], chain: Chain = []
  for (step, sex) in steps.first_items(4) {
    chain.push(Term { ..phrase.parse(step.name)[0][0], sex })
    expected = model.after_step(family, expected, step, sex)
    tracing = follow(family, me, [chain])
    for id in 0..family.size() { expect (tracing.verdict(id) is :proved) == expected.has(id) }
  }
}

test "in-laws and step-relatives are reached through a marriage" {
  for (me, typed, expected) in [
    ("Sue", "mother-in-law", "Edie"),
    ("Walt", "daughter-in-law", "Sue Tess"),
    ("Hal", "sister-in-law", "Sue Tess"),
    ("Bob", "brother-in-law", "Carl Hal Ivo"),
    ("Jim", "mother-in-law", ""),
    ("Dora", "aunt", "Sue Tess"),
    ("Dora", "full aunt", ""),
    ("Hal", "niece", "Hope"),
    ("Dora", "cousin by marriage", "Meg"),
    ("Dora", "stepfather", "Ivo"),
    ("Ivo", "stepchild", "Dora Eli"),
    ("Kit", "step-grandfather", "Ivo"),
    ("Ivo", "step-granddaughter", "Lena"),
    ("Dora", "stepsister", ""),
  ] {
    expect lit(harbour(), me, typed) == expected
  }
}

test "a cousin by marriage or a step-cousin can be removed in either direction" {
  expect lit(harbour(), "Kit", "first cousin once removed by marriage") == "Meg"
  expect lit(harbour(), "Hope", "first cousin once removed by marriage") == "Omar"
  expect lit(harbour(), "Meg", "first cousin once removed by marriage") == "Kit Lena"
  family = family_text.parse("Al + Bea: Cy, Di\nCy: Ed\nEd: Flo\nDi + Gil\nGil & Hana: Ian")
  expect lit(family, "Flo", "step first cousin once removed") == "Ian"
  expect lit(family, "Ian", "step first cousin once removed") == "Flo"
}

fn supports(family: Family, me: Id, answer: [Chain]) -> List<Support> {
  tracing = follow(family, me, answer)
  List.filled_by(family.size(), id => match tracing.verdict(id) {
    :proved => model.certain
    :doubtful(_) => model.in_doubt
    :not_shown => model.unsupported
  })
}

// The first of these terms that isn't traced as the model has it, and from whom.
fn first_mismatch(family: Family, typed: [Text]) -> Text? {
  kin = Kin.new(family)
  for term in typed {
    answer = phrase.parse(term)
    for me in 0..family.size() {
      if supports(family, me, answer) != kin.by_chain(me, answer[0]) {
        return "{family.name(me)}'s {term}"
      }
    }
  }

  none
}

const plain_terms: [Str] = [
  "mother",
  "grandparent",
  "great-grandparent",
  "son",
  "grandchild",
  "great-grandchild",
  "sibling",
  "aunt",
  "great-uncle",
  "niece",
  "great-nephew",
  "cousin",
  "second cousin",
  "cousin once removed",
  "cousin twice removed",
]

test "in-laws and step-relatives are those that the model finds" (seed: u32) {
  typed = plain_terms.flat_map(term => ["{term}-in-law", "step {term}"])
  expect first_mismatch(tangle(seed, 10), typed) is none
}

const terms_with_a_side: [Str] = [
  "parent",
  "grandparent",
  "sibling",
  "half sibling",
  "niece",
  "half niece",
  "full nephew",
  "aunt",
  "half uncle",
  "cousin",
  "half cousin",
  "double cousin",
  "cousin once removed",
  "cousin twice removed",
  "second cousin once removed",
]

test "maternal and paternal relatives are those that the model finds" (seed: u32) {
  typed = terms_with_a_side.flat_map(term => ["maternal {term}", "paternal {term}"])
  expect first_mismatch(tangle(seed, 10), typed) is none
}

test "half and maternal have to be true of the same line" {
  // Cy's half-brother has a child with Cy's sister, whose father is unknown.
  family = family_text.parse("Al (m) + Bea (f): Cy\nAl & Di: Ed\nBea: Flo\nEd + Flo: Gwen (f)")
  expect lit(family, "Cy", each("paternal half-niece", "maternal niece")) == "Gwen"
  expect lit(family, "Cy", "maternal half-niece") == "Gwen?"
}

test "a mother's relative isn't a maternal one if that line comes back through her child" {
  // Me's parents are first cousins, and Me marries a second cousin on Dad's other side.
  family = family_text.parse("""
    Top: Al, Bo
    Other: Cy, Di
    Al: Mum (f)
    Bo + Cy: Dad (m)
    Di: Ed
    Ed: Flo
    Mum + Dad: Me
    Me + Flo: Kid
    """)
  expect lit(family, "Me", "paternal second cousin once removed") == "Kid"
  expect lit(family, "Me", "maternal second cousin once removed") == ""
}

test "a maternal sibling's trail leaves out the father" {
  family = harbour()
  (dora, eli, ann) = (id_of(family, "Dora"), id_of(family, "Eli"), id_of(family, "Ann"))
  expect follow(family, dora, phrase.parse("maternal brother")).described[eli].hops
    == [Hop.birth(dora, ann), Hop.birth(eli, ann)]
}

const mixed_terms: [Str] = [
  "parent", "child", "spouse", "sibling", "mother", "son", "half sibling", "full sibling", "aunt",
  "cousin", "stepparent", "stepchild", "stepsibling", "sibling-in-law",
]

test "chains of any terms, joined by “and”, carry their doubts as the model does" (seed: u32) {
  var rng = random.new(seed)
  family = tangle(seed, 10)
  kin = Kin.new(family)
  for me in 0..family.size() {
    chains = List.filled_by(2, _ => rng.sample(mixed_terms, rng.between(1, 3)).join("'s "))
    answer = phrase.parse(chains.join(" and "))
    (first, second) = (kin.by_chain(me, answer[0]), kin.by_chain(me, answer[1]))
    expect supports(family, me, answer[..1]) == first
    expect supports(family, me, answer)
      == List.filled_by(family.size(), id => min(first[id], second[id]))
  }
}

fn is_recorded(family: Family, hop: Hop) -> Bool {
  match hop {
    :birth(child, parent) => family.people[child].parents.has(parent)
    :marriage(a, b) => a < b and family.spouses_of(a).has(b)
  }
}

fn is_real_gap(people: [Person], doubt: Doubt) -> Bool {
  match doubt {
    :half_or_full(a, b) => people[a].parents.count(parent => people[b].parents.has(parent)) == 1
      and [a, b].any(child => is_real_gap(people, :step_or_birth(child)))
    :step_or_birth(child) => people[child].parents.count(id => not people[id].is_placeholder) < 2
    :unidentified_stepparent(id) => people[id].is_placeholder
    :unknown_sex(id) => people[id].sex is none
  }
}

test "a trail grows from me along recorded lines, and its doubt is a real gap" (seed: u32) {
  var rng = random.new(seed)
  family = tangle(seed, 10)
  vocabulary = mixed_terms + [
    "maternal cousin", "paternal sibling", "double cousin", "step cousin", "second cousin",
    "grandchild",
  ]
  for me in 0..family.size() {
    for length in 1..=3 {
      typed = rng.sample(vocabulary, length).join(if rng.chance(0.8) { "'s " } else { " and " })
      for id, route in follow(family, me, phrase.parse(typed)).described {
        var drawn = Set.of([Id(me)])
        for hop in route.hops {
          expect is_recorded(family, hop) and hop.people().any(person => drawn.has(person))
          drawn.extend(hop.people())
        }

        expect drawn.has(id)
        if route.doubt is some(doubt) { expect is_real_gap(family.people, doubt) }
      }
    }
  }
}

test "a parent's spouse might be the parent who's missing" {
  family = family_text.parse("Al (m) & Bea: Cy\nAl: Di\nAl + Eve (f)\nEve & Fred: Gwen (f)")
  expect lit(family, "Cy", "stepmother") == "Eve" and lit(family, "Cy", "stepsister") == "Gwen"
  expect lit(family, "Di", "stepmother") == "Eve?" and lit(family, "Di", "stepsister") == "Gwen?"
  expect lit(family, "Gwen", "stepsibling") == "Cy Di?"
  expect lit(family, "Di", "mother") == ""
}

// The family as a poorer record has it, in which some children's parents are new, unidentified
// entries. The list says who each entry really is.
fn with_parents_disguised(truth: Family, seed: Int) -> (Family, List<Id>) {
  var rng = random.new(seed), recorded = Family.new(), really = List<Id>(), entries = List<Id>()
  for id, person in truth.people {
    var parents = person.parents.map(parent => entries[parent])
    for at, parent in person.parents {
      if rng.chance(0.7) { continue }
      parents[at] = recorded.add(Person { name: "?", sex: truth.sex(parent), is_placeholder: true })
      really.push(parent)
    }

    entries.push(recorded.add(Person { ..person, parents }))
    really.push(id)
  }

  for a, one in really {
    for b, other in really {
      if truth.spouses_of(one).has(other) { recorded.marry(a, b) }
    }
  }

  (recorded, really)
}

test "what's proved while parents are unidentified still holds once they're found" (seed: u32) {
  truth = tangle(seed, 7)
  (recorded, really) = with_parents_disguised(truth, seed)
  for typed in [
    "sibling",
    "half sibling",
    "full sibling",
    "maternal half sibling",
    "cousin",
    "half cousin",
    "double cousin",
    "half aunt",
    "niece",
    "sibling-in-law",
    "stepparent",
    "stepchild",
    "stepsibling",
    "step grandparent",
    "step grandchild",
    "step cousin",
  ] {
    answer = phrase.parse(typed)
    for me in 0..recorded.size() {
      in_truth = follow(truth, really[me], answer)
      for id, route in follow(recorded, me, answer).described {
        if route.doubt is none { expect in_truth.verdict(really[id]) == :proved }
      }
    }
  }
}

// A search that tries all pairs of ancestors runs out of the time that a test may take.
test "any distant relative in large villages is traced without a freeze" (seed: u32) {
  var rng = random.new(seed)
  family = villages(seed, 500, 17)
  (ours, theirs) = (rng.between(12, 16), rng.between(6, 16))
  (me, them) = (id_of(family, "A{ours}n0"), id_of(family, "B{theirs}n0"))
  across = Term { role: :blood(Blood { up: ours + 1, down: theirs + 1 }) }
  expect follow(family, me, [[across]]).verdict(them) is :proved
  within = Term { role: :blood(Blood { up: rng.between(7, ours), down: rng.between(0, ours) }) }
  expect follow(family, me, [[within]]).verdict(them) is :not_shown
}
