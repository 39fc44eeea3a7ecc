// What it means for a tree to be true to the charts. The claims of `family.recover` are in these
// terms, so nothing here may call the code that they judge.
import ./family { Family, Person, Tree }
import ./findings { Finding }
import ./grid { Grid }
import ./labels { Label, Labels }
import ./lines { Line, Source }
import ./marriages { Marriage }
import ./reading { Reading }
import ./stems { Stems }
import ./text/guesses
import ./text/marriage_dates

pub spec fn reaches(line: Line, person: Int, person_of_label: Map<Int, Int>) -> Bool {
  any label in line.children { person_of_label.get(label) == person }
}

pub spec fn hangs_from(line: Line, family: Int, family_of_source: Map<Source, Int>) -> Bool {
  any source in line.sources { family_of_source.get(source) == family }
}

// Whether any of the lines runs from a family to a person.
pub spec fn run(
  lines: [Line],
  family: Int,
  person: Int,
  people: Map<Int, Int>,
  families: Map<Source, Int>,
) -> Bool {
  any line in lines {
    hangs_from(line, family, families) and reaches(line, person, people)
  }
}

pub spec fn is_drawn_from(person: Int, family: Int, tree: Tree, chart: Reading) -> Bool {
  run(chart.descents, family, person, tree.person_of_label, tree.family_of_source)
}

// A child is only given to a family whose line reaches it, and only if no other family's does.
pub spec fn parents_are_drawn(tree: Tree, chart: Reading) -> Bool {
  every index, person in tree.people {
    if person.parents is some(family) {
      is_drawn_from(index, family, tree, chart) and every other: Int {
        other == family or not is_drawn_from(index, other, tree, chart)
      }
    }
  }
}

// If just one family's lines reach someone, they're given parents.
pub spec fn no_child_is_left_out(tree: Tree, chart: Reading) -> Bool {
  every index, person in tree.people {
    every family: Int {
      if person.parents is none and is_drawn_from(index, family, tree, chart) {
        any other: Int { other != family and is_drawn_from(index, other, tree, chart) }
      }
    }
  }
}

// Each family's children are just those who have it for their parents, and each is listed once.
pub spec fn children_agree(tree: Tree) -> Bool {
  (every index, person in tree.people {
    if person.parents is some(at) {
      tree.families.get(at) is some(family) and family.children.count_of(index) == 1
    }
  })
    and every at, family in tree.families {
      every child in family.children {
        tree.people.get(child) is some(person) and person.parents == at
      }
    }
}

pub spec fn is_childless(tree: Tree) -> Bool {
  (every person in tree.people { person.parents is none })
    and every family in tree.families { family.children.is_empty() }
}

// Whether a label is the name that a line hangs from, or a spouse at the sign that it hangs from.
pub spec fn is_label_of(label: Int, source: Source, labels: Labels, couples: [Marriage]) -> Bool {
  match source {
    :label(only) => label == only
    :marriage(index) => couples.get(index) is some(marriage)
      and any partner in marriage.partners { labels.of_piece.get(partner.piece) == label }
  }
}

pub spec fn are_parents_at(
  parents: [Int],
  source: Source,
  people: Map<Int, Int>,
  chart: Reading,
) -> Bool {
  (every label: Int {
    if is_label_of(label, source, chart.labels, chart.marriages) {
      people.get(label) is some(person) and parents.has(person)
    }
  })
    and every parent in parents {
      any label: Int {
        is_label_of(label, source, chart.labels, chart.marriages) and people.get(label) == parent
      }
    }
}

pub spec fn sources_have_families(lines: [Line], families: Map<Source, Int>) -> Bool {
  every line in lines {
    every source in line.sources { families.has(source) }
  }
}

// The parents in the family that a line hangs from are just the people at the top of that line.
pub spec fn couples_are_drawn(tree: Tree, chart: Reading) -> Bool {
  every source, index in tree.family_of_source {
    tree.families.get(index) is some(family)
      and are_parents_at(family.parents, source, tree.person_of_label, chart)
  }
}

pub spec fn marriages_have_families(couples: [Marriage], families: Map<Source, Int>) -> Bool {
  every index in 0..couples.size { families.has(:marriage(index)) }
}

// Each person's own families, which are the ones printed under them, are just those that they're a
// parent in.
pub spec fn parents_agree(tree: Tree) -> Bool {
  every index, person in tree.people {
    every at: Int {
      person.families.has(at)
        == (tree.families.get(at) is some(family) and family.parents.has(index))
    }
  }
}

pub spec fn has_trouble(findings: [Finding]) -> Bool {
  any finding in findings { finding.kind != :note }
}

// Whoever a line reaches has parents, unless a contradiction or an unclear place is reported.
pub spec fn doubts_are_reported(tree: Tree, chart: Reading) -> Bool {
  has_trouble(tree.findings) or every line in chart.descents {
    every label in line.children {
      tree.person_of_label.get(label) is some(index)
        and tree.people.get(index) is some(child)
        and child.parents is not none
    }
  }
}

// Whether a mark with this letter is typed in a label.
pub spec fn bears(label: Int, letter: Str, labels: Labels) -> Bool {
  labels.all.get(label) is some(found) and any mark in found.marks { mark.0 == letter }
}

// Whether a letter is typed in a label, or on a line that leads down to it or hangs from it.
pub spec fn is_marked(
  label: Int,
  letter: Str,
  lines: [Line],
  labels: Labels,
  couples: [Marriage],
) -> Bool {
  bears(label, letter, labels) or any line in lines {
    (any piece in line.stubs { labels.stubs.get(piece)?.letter == letter })
      and (line.children.has(label)
        or any source in line.sources { is_label_of(label, source, labels, couples) })
  }
}

// Whether the two labels of each pair are marked with the same letter.
pub spec fn share_marks(
  pairs: [(Int, Int)],
  lines: [Line],
  labels: Labels,
  couples: [Marriage],
) -> Bool {
  every pair in pairs {
    any letter: Text {
      is_marked(pair.0, letter, lines, labels, couples)
        and is_marked(pair.1, letter, lines, labels, couples)
    }
  }
}

// Whether no mark joins a label that's in a group to one that's outside it.
pub spec fn is_closed(group: Set<Int>, same_people: [(Int, Int)]) -> Bool {
  every pair in same_people { group.has(pair.0) == group.has(pair.1) }
}

// Two labels are only one person if a chain of marks leads from one to the other, which is to say
// that no closed group parts them.
pub spec fn only_marks_merge(people: Map<Int, Int>, chart: Reading) -> Bool {
  every group: Set<Int> {
    if is_closed(group, chart.same_people) {
      every one, person in people {
        every other, same in people { person != same or group.has(one) == group.has(other) }
      }
    }
  }
}

// Whether a label is a spouse, or is at either end of a line.
pub spec fn is_related(label: Int, chart: Reading) -> Bool {
  (any marriage in chart.marriages {
    any partner in marriage.partners { chart.labels.of_piece.get(partner.piece) == label }
  }) or any line in chart.descents { line.children.has(label) or line.sources.has(:label(label)) }
}

// Everyone who's related to anyone is a person, and is just one however often marks repeat them.
pub spec fn nobody_is_lost(people: Map<Int, Int>, chart: Reading) -> Bool {
  (every label in 0..chart.labels.all.size {
    if is_related(label, chart) { people.has(label) }
  })
    and every pair in chart.same_people {
      if 0 <= pair.0 < chart.labels.all.size and 0 <= pair.1 < chart.labels.all.size {
        people.has(pair.0) and people.get(pair.0) == people.get(pair.1)
      }
    }
}

// Each person comes from some labels, and has just the dates that were read in those, with the same
// wording, years and places.
pub spec fn dates_are_kept(tree: Tree, labels: [Label]) -> Bool {
  (every at, index in tree.person_of_label {
    labels.get(at) is some(label)
      and tree.people.get(index) is some(person)
      and every written in label.dates { person.dates.has(written) }
  })
    and every index, person in tree.people {
      (any _, owner in tree.person_of_label { owner == index }) and every written in person.dates {
        any at, owner in tree.person_of_label {
          owner == index and labels.get(at) is some(label) and label.dates.has(written)
        }
      }
    }
}

// Whether a piece is lower than a marriage's sign, and covers one of its columns.
pub spec fn is_under_sign(date: Int, marriage: Int, grid: Grid, couples: [Marriage]) -> Bool {
  couples.get(marriage) is some(couple)
    and grid.pieces.get(couple.sign) is some(sign)
    and grid.pieces.get(date) is some(piece)
    and piece.row > sign.row
    and piece.start < sign.end
    and sign.start < piece.end
}

pub spec fn are_under_signs(
  marriages_of_date: Map<Int, List<Int>>,
  grid: Grid,
  couples: [Marriage],
) -> Bool {
  every date, found in marriages_of_date {
    every marriage in found { is_under_sign(date, marriage, grid, couples) }
  }
}

pub spec fn is_spouse(piece: Int, couples: [Marriage]) -> Bool {
  any couple in couples {
    any partner in couple.partners { partner.piece == piece }
  }
}

// A marriage date is no part of anyone's label, unless it's also beside a sign, where a name goes.
pub spec fn dates_are_nobody(labels: Labels, stems: Stems, couples: [Marriage]) -> Bool {
  every label in labels.all {
    every piece in label.pieces {
      not stems.marriages_of_date.has(piece) or is_spouse(piece, couples)
    }
  }
}

// Whether a text is typed under the sign of one of a family's marriages, and no other sign's stem
// reaches it.
pub spec fn is_date_of(
  text: Str,
  family: Int,
  families: Map<Source, Int>,
  grid: Grid,
  chart: Reading,
) -> Bool {
  any date, found in chart.stems.marriages_of_date {
    found is [only]
      and families.get(:marriage(only)) == family
      and is_under_sign(date, only, grid, chart.marriages)
      and grid.pieces.get(date)?.shape is some(:words(typed))
      and typed == text
  }
}

// Each marriage date is as it was typed under that couple's own sign, and has no birth or death in
// it. Its year is the one that was read in that text.
pub spec fn marriage_dates_are_own(tree: Tree, grid: Grid, chart: Reading) -> Bool {
  every index, family in tree.families {
    every date in family.dates {
      is_date_of(date.text, index, tree.family_of_source, grid, chart)
        and (if guesses.mentions_birth_or_death(date.text) returns has_event { not has_event })
        and (if marriage_dates.read_marriage(date.text) returns found {
          date.written?.date == found
        })
    }
  }
}

// Whether a piece that's one couple's marriage date, with no birth or death in it, is on their
// family.
pub spec fn is_given(date: Int, tree: Tree, grid: Grid, chart: Reading) -> Bool {
  if chart.stems.marriages_of_date.get(date) is some([only])
      and grid.pieces.get(date)?.shape is some(:words(text)) {
    if guesses.mentions_birth_or_death(text) returns has_event {
      has_event
        or (tree.family_of_source.get(:marriage(only)) is some(index)
          and tree.families.get(index) is some(family)
          and any given in family.dates { given.text == text })
    }
  }
}

pub spec fn no_marriage_date_is_lost(tree: Tree, grid: Grid, chart: Reading) -> Bool {
  every date: Int { is_given(date, tree, grid, chart) }
}
