// What it means for a tree to be true to the charts. The claims of `family.recover` are in these
// terms, so nothing here may call the code that they judge.
import ./family { Family, Tree }
import ./lines { Line, Source }
import ./reading { Reading }

pub spec fn reaches(line: Line, person: Int, person_of_label: Map<Int, Int>) -> Bool {
  any label in line.children { person_of_label.get(label) == person }
}

pub spec fn hangs_from(line: Line, family: Int, family_of_source: Map<Source, Int>) -> Bool {
  any source in line.sources { family_of_source.get(source) == family }
}

// Whether any of the lines runs from a family to a person.
pub spec fn run(
  lines: [Line],
  family: Int,
  person: Int,
  people: Map<Int, Int>,
  families: Map<Source, Int>,
) -> Bool {
  any line in lines {
    hangs_from(line, family, families) and reaches(line, person, people)
  }
}

pub spec fn is_drawn_from(person: Int, family: Int, tree: Tree, chart: Reading) -> Bool {
  run(chart.descents, family, person, tree.person_of_label, tree.family_of_source)
}

// A child is only given to a family whose line reaches it, and only if no other family's does.
pub spec fn parents_are_drawn(tree: Tree, chart: Reading) -> Bool {
  every index, person in tree.people {
    if person.parents is some(family) {
      is_drawn_from(index, family, tree, chart) and every other: Int {
        other == family or not is_drawn_from(index, other, tree, chart)
      }
    }
  }
}

// If just one family's lines reach someone, they're given parents.
pub spec fn no_child_is_left_out(tree: Tree, chart: Reading) -> Bool {
  every index, person in tree.people {
    every family: Int {
      if person.parents is none and is_drawn_from(index, family, tree, chart) {
        any other: Int { other != family and is_drawn_from(index, other, tree, chart) }
      }
    }
  }
}

// Each family's children are just those who have it for their parents, and each is listed once.
pub spec fn children_agree(tree: Tree) -> Bool {
  (every index, person in tree.people {
    if person.parents is some(at) {
      tree.families.get(at) is some(family) and family.children.count_of(index) == 1
    }
  })
    and every at, family in tree.families {
      every child in family.children {
        tree.people.get(child) is some(person) and person.parents == at
      }
    }
}

pub spec fn is_childless(tree: Tree) -> Bool {
  (every person in tree.people { person.parents is none })
    and every family in tree.families { family.children.is_empty() }
}
