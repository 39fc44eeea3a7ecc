// Compares the timeline with a slow model, on generated families.
import ./dates { Date, Precision }
import ./family { Family, Person }
import ./findings { Place }

type Who = Int where 0 <= it <= 4
type Offset = Int where 0 <= it <= 12
type Step = Int where 0 <= it <= 3

data Birth { child: Who, parent: Who, spouse: Who? }
data Typed { person: Who, event: Event, offset: Offset, precision: Precision }

const size = 5
const place = Place { file: "a", line: 1, column: 1 }

// The limits are small, so that the generated years often land on them.
fn small_limits(low: Step, more: Step, life: Step) -> Limits {
  Limits {
    min_parent_age: 1 + low,
    max_parent_age: 1 + low + more,
    max_lifespan: 4 + life,
    about: 1,
  }
}

fn tree_of(births: [Birth], typed: [Typed]) -> Tree {
  var tree = Tree { people: List.filled(size, Person {}) }
  for birth in births.first_items(4) {
    var parents: List<Int> = [birth.parent]
    if birth.spouse is some(spouse) { parents.push_unique(spouse) }
    tree.families.push(Family { parents, is_marriage: true, place, children: [birth.child] })
  }

  for each in typed.first_items(5) {
    date = Date {
      event: each.event,
      typed: "",
      year: 1800 + each.offset,
      precision: each.precision,
    }

    tree.people[each.person].dates.push(WrittenDate { date, place })
  }

  tree
}

// The most that each year can be after each other one. Births are 0 to 4, deaths are 5 to 9, and
// 10 is the year 0.
type Model { most: List<List<Int?>> }

fn Model.at_most(edit self, later: Int, earlier: Int, years: Int) {
  @most[later][earlier] = min(@most[later][earlier] else years, years)
}

fn model_of(tree: Tree, limits: Limits, written: [PersonDate]) -> Model {
  var model = Model { most: List.filled(11, List<Int?>.filled(11, none)) }
  for person in 0..size {
    model.at_most(person, size + person, 0)
    model.at_most(size + person, person, limits.max_lifespan)
  }

  for family in tree.families {
    for parent in family.parents {
      model.at_most(family.children[0], parent, limits.max_parent_age)
      model.at_most(parent, family.children[0], -limits.min_parent_age)
      model.at_most(family.children[0], size + parent, 1)
      for spouse in family.parents { model.at_most(spouse, size + parent, 0) }
    }
  }

  for each in written {
    date = each.written.date
    year = each.person + if date.event == :death { size } else { 0 }
    margin = if date.precision == :about { limits.about } else { 0 }
    if date.precision != :after { model.at_most(year, 10, date.year + margin) }
    if date.precision != :before { model.at_most(10, year, margin - date.year) }
  }

  for via in 0..11 {
    for a in 0..11 {
      for b in 0..11 {
        if (model.most[a][via], model.most[via][b]) is (some(x), some(y)) {
          model.at_most(a, b, x + y)
        }
      }
    }
  }

  model
}

fn Model.is_possible(self) -> Bool {
  every year in 0..11 { (@most[year][year] else 0) >= 0 }
}

fn check_against_model(tree: Tree, limits: Limits) {
  found = work_out(tree, limits)
  narrowed = found.narrowed
  expect found.circles.is_empty() == model_of(tree, limits, []).is_possible()
  if not found.circles.is_empty() { return }

  // There's a clash just when the dates are impossible, and each pair is impossible by itself.
  expect narrowed.clashes.is_empty() == model_of(tree, limits, found.dates).is_possible()
  for clash in narrowed.clashes {
    pair = [found.dates[clash.first], found.dates[clash.second]]
    expect not model_of(tree, limits, pair).is_possible()
    var at = event_id(pair[0].person, pair[0].written.date.event)
    for index in clash.rules {
      expect found.links[index].rule.from == at
      at = found.links[index].rule.to
    }

    expect at == event_id(pair[1].person, pair[1].written.date.event)
  }

  // The ranges are as narrow as the other dates allow.
  var kept = List<PersonDate>()
  for index, date in found.dates {
    if not narrowed.is_disputed[index] { kept.push(date) }
  }

  model = model_of(tree, limits, kept)
  expect model.is_possible()
  for person in 0..size {
    for (event, year) in [(Event.birth, person), (Event.death, size + person)] {
      expect narrowed.latest[event_id(person, event)]?.year == model.most[year][10]
      expect narrowed.earliest[event_id(person, event)]?.year
        == model.most[10][year].map(most => -most)
    }
  }
}

test "any relationships agree with the model" (
  births: List<Birth>,
  typed: List<Typed>,
  low: Step,
  more: Step,
  life: Step,
) {
  check_against_model(tree_of(births, typed), small_limits(low, more, life))
}

test "three generations agree with the model" (
  typed: List<Typed>,
  low: Step,
  more: Step,
  life: Step,
) {
  births = [Birth { child: 2, parent: 0, spouse: 1 }, Birth { child: 4, parent: 2, spouse: 3 }]
  check_against_model(tree_of(births, typed), small_limits(low, more, life))
}

test "a circle of ancestors is found once, and the rest is still narrowed" {
  births = [(0, 1), (1, 0), (2, 1)].map(((child, parent)) => Birth { child, parent, spouse: none })
  typed = [Typed { person: 1, event: :birth, offset: 0, precision: :exact }]
  found = work_out(tree_of(births, typed), small_limits(1, 1, 1))
  expect found.circles.size == 1
  expect found.narrowed.earliest[event_id(0, :birth)] is none
  expect found.narrowed.earliest[event_id(2, :birth)]?.year == 1802
}
