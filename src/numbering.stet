// Puts people in the order of a family history: a generation at a time, from each top couple down.
import graph
import ./family { Tree }

// A branch is all who descend from one top couple, and those who married them.
pub data Entry { person: Int, branch: Int, generation: Int }

// `numbers` has each person's number, counting from 1, or 0 for someone who has none yet.
pub type Numbering { pub readonly entries: List<Entry>, pub readonly numbers: List<Int> }
  // Nobody is listed twice, and a person's number leads to that person.
  claim every at, entry in @entries {
    0 <= entry.person < @numbers.size and @numbers[entry.person] == at + 1
  }
  claim every person, number in @numbers {
    number == 0 or (1 <= number <= @entries.size and @entries[number - 1].person == person)
  }

// Whether everyone who had a number still has it.
spec fn keeps(before: [Int], after: [Int]) -> Bool {
  after.size == before.size
    and every person, number in before { number == 0 or after[person] == number }
}

fn Numbering.add(edit self, entry: Entry) {
  claim keeps(old @numbers, @numbers) and @numbers[entry.person] != 0

  if @numbers[entry.person] != 0 { return }
  @entries.push(entry)
  @numbers[entry.person] = @entries.size
}

// Spouses follow the person that they married, unless they have a place under their own parents.
fn Numbering.add_with_spouses(edit self, tree: Tree, entry: Entry) {
  claim keeps(old @numbers, @numbers) and @numbers[entry.person] != 0

  var next = @entries.size
  @add(entry)
  while next < @entries.size {
    for family in tree.people[@entries[next].person].families {
      for person in tree.families[family].parents {
        if tree.people[person].parents is none { @add(Entry { ..entry, person }) }
      }
    }

    next += 1
  }
}

fn Numbering.add_branch(edit self, tree: Tree, top: Int) {
  claim keeps(old @numbers, @numbers) and @numbers[top] != 0

  var next = @entries.size
  branch = (@entries.last()?.branch else 0) + 1
  @add_with_spouses(tree, Entry { person: top, branch, generation: 1 })
  while next < @entries.size {
    parent = @entries[next]
    for family in tree.people[parent.person].families {
      for person in tree.families[family].children {
        @add_with_spouses(tree, Entry { person, branch, generation: parent.generation + 1 })
      }
    }

    next += 1
  }
}

// For each group of spouses in which nobody has parents, the one with the most marriages.
fn tops(tree: Tree) -> List<Int> {
  var married = graph.UnionFind.new()
  for family in tree.families {
    if family.parents is [one, other] { _ = married.union(one, other) }
  }

  var groups = Map<Int, List<Int>>()
  for person in 0..tree.people.size { groups.get_or_insert(married.find(person), []).push(person) }
  groups.values()
    .filter(group => group.all(person => tree.people[person].parents is none))
    .filter_map(group => group.min_by(person => -tree.people[person].families.size))
}

pub fn number_people(tree: Tree) -> Numbering {
  // Everyone gets a number.
  claim result.numbers.size == tree.people.size
  claim every number in result.numbers { number != 0 }

  var numbering = Numbering { entries: [], numbers: List.filled(tree.people.size, 0) }
  for top in tops(tree) { numbering.add_branch(tree, top) }

  // Anyone who's left is drawn as their own ancestor, or descends from someone who is.
  for person in 0..tree.people.size { numbering.add_branch(tree, person) }
  numbering
}
