// Sorts the people on a chart into a row for each generation, with partners side by side.
import unicode
import ../family { Family, Id }
import ../namesakes

// A name on the chart, or the ? of a missing parent. Someone gets a second tag if one can't be
// beside all of their partners, or if they belong to two generations at once.
pub data Tag { person: Id?, row: Size, label: Text = "?", x: Int = 0, width: Size = 1 }

pub fn Tag.center(self) -> Int { @x + (@width - 1) / 2 }

// A position in `Rows.tags`.
pub type TagId = Size

pub data Couple { partners: (TagId, TagId), children: List<TagId>, is_married: Bool }

// Tags that move together, since each is the partner of the next.
pub type Block = List<TagId>

pub data Row { blocks: List<Block> = [], couples: List<Couple> = [] }
pub data Rows { tags: List<Tag> = [], rows: List<Row> = [] }

data Household { parents: List<Id>, children: List<Id> }

// A child is only joined to their parents if all of them are shown, so that ? never hides anyone.
fn households(family: Family, shown: Set<Id>) -> List<Household> {
  var children = Map<List<Id>, List<Id>>()
  for id in shown {
    parents = family.parents_of(id).sorted()
    if not parents.is_empty() and parents.all(parent => shown.has(parent)) {
      children.get_or_insert(parents, []).push(id)
    }

    for spouse in family.spouses_of(id) {
      if id < spouse and shown.has(spouse) { _ = children.get_or_insert([id, spouse], []) }
    }
  }

  children.map((parents, offspring) => Household { parents, children: offspring })
}

// The row of each household's parents. Each connected group starts at row 0.
fn generations(all: [Household]) -> List<Size> {
  // Each person's households, and how many rows below the parents that they are in each.
  var places = Map<Id, List<(Size, Int)>>()
  for index, household in all {
    for id in household.parents { places.get_or_insert(id, []).push((index, 0)) }
    for id in household.children { places.get_or_insert(id, []).push((index, 1)) }
  }

  var row_of = Map<Size, Int>()
  for first in 0..all.size {
    if row_of.has(first) { continue }
    row_of[first] = 0
    var group: List<Size> = [first], done = 0, top = 0
    while group.get(done) is some(index) {
      done += 1
      top = min(top, row_of[index])
      for id in all[index].parents + all[index].children {
        row = row_of[index] + if all[index].parents.has(id) { 0 } else { 1 }
        for (other, below) in places[id] {
          if row_of.has(other) { continue }
          row_of[other] = row - below
          group.push(other)
        }
      }
    }

    for index in group { row_of[index] -= top }
  }

  List.filled_by(all.size, index => Size(row_of[index]))
}

pub fn Rows.of(family: Family, shown: Set<Id>) -> Rows {
  var chart = Rows { rows: [Row {}] }
  all = households(family, shown)
  for index, row in generations(all) { chart.add_household(family, all[index], row) }
  for id in shown {
    if not chart.tags.any(tag => tag.person == id) { _ = chart.tag_for(id, 0) }
  }

  chart.write_labels(family)
  chart
}

fn Rows.add_household(edit self, family: Family, household: Household, row: Size) {
  @rows.grow_to(row + if household.children.is_empty() { 1 } else { 2 }, Row {})
  left = @take_block_from(household.parents[0], row).reversed()
  right = @take_block_from(household.parents.get(1), row)
  @rows[row].blocks.push(left + right)
  couple = Couple {
    partners: (left[left.size - 1], right[0]),
    children: household.children.map(child => @tag_for(child, row + 1)),
    is_married: household.parents is [a, b] and family.spouses_of(a).has(b),
  }

  @rows[row].couples.push(couple)
}

// Removes a block that has `person` at an end, and turns it to start with them. If there's none,
// it makes one.
fn Rows.take_block_from(edit self, person: Id?, row: Size) -> Block {
  for at in 0..@rows[row].blocks.size {
    block = @rows[row].blocks[at]
    for turned in [block, block.reversed()] {
      if person is not none and @tags[turned[0]].person == person {
        _ = @rows[row].blocks.remove(at)
        return turned
      }
    }
  }

  @tags.push(Tag { person, row })
  [@tags.size - 1]
}

fn Rows.tag_for(edit self, person: Id, row: Size) -> TagId {
  if @tags.find_where(tag => tag.person == person and tag.row == row) is some(id) { return id }
  @tags.push(Tag { person, row })
  @rows[row].blocks.push([@tags.size - 1])
  @tags.size - 1
}

const max_label_width = 24

fn short_name(family: Family, id: Id, shown: [Id]) -> Str {
  first = family.people[id].first_name else return family.people[id].name
  if shown.count(other => family.people[other].first_name == first) == 1 {
    first
  } else {
    family.people[id].name
  }
}

// Someone who's unidentified mustn't look like a known person, or like the ? of a missing parent.
fn label_of(family: Family, id: Id, shown: [Id]) -> Text {
  if not family.people[id].is_placeholder {
    return unicode.truncate(short_name(family, id, shown), max_label_width)
  }

  name = unicode.trim_where(family.name(id), char => {
    char.is_space() or unicode.is_punctuation_or_symbol(char)
  })

  "({unicode.truncate(name, max_label_width - "(?)".size)}?)"
}

// No two identified people get the same label.
fn labels_of(family: Family, shown: [Id]) -> Map<Id, Text> {
  var labels = Map.of(shown, id => (id, label_of(family, id, shown)))
  identified = shown.filter(id => not family.people[id].is_placeholder)
  with_namesake = alike(identified, id => family.people[id].name)
  for id in with_namesake {
    person = family.people[id]
    labels[id] = person.with_distinction(unicode.truncate(person.name, max_label_width))
  }

  for id in alike(identified, id => labels[id]) {
    labels[id] = if with_namesake.has(id) { family.name(id) } else { family.people[id].name }
  }

  labels
}

// Those whose name is the same as another's.
fn alike(people: [Id], name_of: fn(Id) -> Text) -> List<Id> {
  groups = people.group_by(id => namesakes.key(name_of(id)))
  groups.values().filter(group => group.size > 1).flat_map(group => group)
}

fn Rows.write_labels(edit self, family: Family) {
  var appearances = Map<Id, Int>()
  for tag in @tags { appearances.increment(tag.person else continue) }
  var labels = labels_of(family, appearances.keys())
  for id, count in appearances {
    if count == 1 { continue }
    labels[id].push('*')

    // Someone else's name may end in a star of its own.
    if family.people[id].is_placeholder { continue }
    while labels.count((_, label) => label == labels[id]) > 1 { labels[id].push('*') }
  }

  for edit tag in @tags {
    id = tag.person else continue

    // With two columns, a child's line can always dodge another couple's.
    tag.label = unicode.pad_end(labels[id], 2)
    tag.width = unicode.display_width(tag.label)
  }
}
