// Invents a family of five generations. Each has half siblings, siblings with a missing parent and
// relatives who are connected in two ways, in places that vary.
import random
import ./chart/chart { Chart, Space }
import ./family { Family, Id, Person, Sex }

// Short names, so that a generation fits on a line. No two are easily confused.
const women = "Ada Ann Bea Cleo Dora Edie Eve Fay Gwen Hope Ines Iris Joy June Kate Lena Liv Mei Nell Olga Pia Rosa Ruth Sue Tess Uma Vera Yara Zoe Asha"
const men = "Abe Ali Bob Carl Dev Earl Finn Gus Hal Hugo Ivan Jack Jim Kofi Leo Luis Max Ned Noah Omar Otto Paul Raj Rex Seth Tom Walt Yuri Zeke Bert"

// What a terminal of 80 by 24 has for the tree.
pub const usual_space = Space { columns: 78, lines: 13 }

pub fn new_family(edit rng: random.Rng) -> Family {
  loop {
    var author = Author.new(random.new(rng.next()))
    author.write_generations()
    chart = Chart.new(author.family, author.family.everyone(), usual_space)
    if chart.fits(usual_space) { return author.family }
  }
}

type Author { rng: random.Rng, family: Family, unused_names: [List<Text>; 2] }

fn Author.new(take rng: random.Rng) -> Author {
  var unused_names = [women.words().map(name => "{name}"), men.words().map(name => "{name}")]
  for edit names in unused_names { rng.shuffle(edit names) }
  Author { rng, family: Family.new(), unused_names }
}

fn Author.person(edit self, sex: Sex, parents: [Id]) -> Id {
  name = @unused_names[Int(sex)].pop() else panic("there are more names than people")
  @family.add(Person { name, sex, parents })
}

fn Author.children(edit self, parents: [Id], count: Int) -> List<Id> {
  List.filled_by(count, _ => {
    // Whichever sex has more names left is likelier, which keeps the family balanced.
    (girls, boys) = (@unused_names[0].size, @unused_names[1].size)
    @person(if @rng.between(-4, 4) < girls - boys { :female } else { :male }, parents)
  })
}

// Marries `heir` to someone new, and returns their children.
fn Author.wed(edit self, heir: Id, count: Int, in_laws: [Id] = []) -> List<Id> {
  spouse = @person(if @family.sex(heir) == :female { :male } else { :female }, in_laws)
  @family.marry(heir, spouse)
  @children([heir, spouse], count)
}

fn Author.founders(edit self) -> [Id; 2] {
  couple = [@person(:male, []), @person(:female, [])]
  @family.marry(couple[0], couple[1])
  couple
}

type Story =
  | one_marriage
  | two_marriages
  | missing_parent
  | married_two_siblings   // The children are half siblings, and first cousins too.
  | married_into([Id; 2])  // Where two siblings do, their children are double first cousins.

// Returns the heir's children.
fn Author.tell(edit self, heir: Id, story: Story) -> List<Id> {
  count = @rng.between(1, 2)
  match story {
    :one_marriage => @wed(heir, count)
    :two_marriages => @wed(heir, count) + @wed(heir, 1)
    :missing_parent => if count == 2 {
      @children([heir], 2)
    } else {
      @wed(heir, 1) + @children([heir], 1)
    }
    :married_two_siblings => {
      in_laws = @founders()
      @wed(heir, 1, in_laws) + @wed(heir, 1, in_laws)
    }
    :married_into(in_laws) => @wed(heir, count, in_laws)
  }
}

// Returns one child of each heir, to carry that branch on.
fn Author.next_heirs(edit self, heirs: [Id], take stories: List<Story>) -> List<Id> {
  @rng.shuffle(edit stories)
  List.filled_by(heirs.size, branch => {
    children = @tell(heirs[branch], stories[branch])
    children[@rng.below(children.size)]
  })
}

fn Author.write_generations(edit self) {
  var later: List<Story> = [:two_marriages, :missing_parent, :one_marriage]
  var earlier: List<Story> = [:married_two_siblings, :one_marriage, :one_marriage]
  founders = @founders()
  if @rng.chance(0.6) {
    in_laws = @founders()
    earlier = [:married_into(in_laws), :married_into(in_laws), :one_marriage]
  }

  swap(edit earlier[2], edit later[@rng.below(3)])
  children = @children(founders, 3)
  grandchildren = @next_heirs(children, earlier)
  second_cousins = @next_heirs(grandchildren, later)
  if @family.sex(second_cousins[0]) != @family.sex(second_cousins[1]) and @rng.chance(0.5) {
    @family.marry(second_cousins[0], second_cousins[1])
    _ = @children(second_cousins[..2], 1)
  } else {
    _ = @tell(second_cousins[0], :one_marriage)
  }

  _ = @tell(second_cousins[2], :one_marriage)
}
