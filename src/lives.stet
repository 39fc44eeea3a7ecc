// What it means for a family's true years to be possible, and for a written date to be right. The
// timeline's claims are in these terms, so nothing here may call the code that they judge.
import ./dates { Date, Event }
import ./family { Family, Person, Tree }
import ./labels { WrittenDate }
import ./timeline { Limits, OwnedDate, Timeline }
import ./bounds { Bound, Side }
import ./narrowing

// All the true years: the first person's birth, baptism, death and burial, the first family's
// marriage, and then the next of each. Any year will do for an event that never happened.
pub spec data Years { of: List<Int> }

pub spec fn year_count(tree: Tree) -> Int { 5 * max(tree.people.size, tree.families.size) }

// `owner` is a person, or for a marriage, a family.
pub spec fn position(owner: Int, event: Event) -> Int {
  5 * owner + match event {
    :birth => 0
    :baptism => 1
    :death => 2
    :burial => 3
    :marriage => 4
  }
}

pub spec fn Years.has(self, owner: Int, event: Event) -> Bool {
  0 <= position(owner, event) < @of.size
}

pub spec fn Years.year(self, owner: Int, event: Event) -> Int {
  @of.get(position(owner, event)) else 0
}

pub spec fn Years.born(self, person: Int) -> Int { @year(person, :birth) }
pub spec fn Years.died(self, person: Int) -> Int { @year(person, :death) }

pub spec fn Years.fit_life(self, person: Int, limits: Limits) -> Bool {
  @has(person, :death) and 0 <= @died(person) - @born(person) <= limits.max_lifespan
}

pub spec fn is_written(event: Event, person: Person) -> Bool {
  any written in person.dates { written.date.event == event }
}

pub spec fn Years.fit_baptism(self, index: Int, person: Person, limits: Limits) -> Bool {
  baptized = @year(index, :baptism)
  @born(index) <= baptized <= @died(index)
    and (is_written(:birth, person)
      or person.has_unread_birth
      or baptized - @born(index) <= limits.max_baptism_age)
}

pub spec fn Years.fit_burial(self, person: Int) -> Bool {
  @has(person, :burial) and 0 <= @year(person, :burial) - @died(person) <= 1
}

pub spec fn Years.fit_person(self, index: Int, person: Person, limits: Limits) -> Bool {
  @fit_life(index, limits)
    and (if is_written(:baptism, person) { @fit_baptism(index, person, limits) })
    and (if is_written(:burial, person) { @fit_burial(index) })
}

pub spec fn Years.fit_birth(self, parent: Int, child: Int, limits: Limits) -> Bool {
  @has(parent, :death)
    and @has(child, :birth)
    and limits.min_parent_age <= @born(child) - @born(parent) <= limits.max_parent_age
    and @died(parent) >= @born(child) - 1
}

pub spec fn Years.fit_spouse(self, person: Int, spouse: Int) -> Bool {
  @has(person, :birth) and @has(spouse, :death) and @born(person) <= @died(spouse)
}

pub spec fn Years.fit_parent(self, family: Family, parent: Int, limits: Limits) -> Bool {
  (every child in family.children { @fit_birth(parent, child, limits) })
    and every spouse in family.parents { spouse == parent or @fit_spouse(parent, spouse) }
}

// An undated marriage asks nothing more of the spouses.
pub spec fn Years.fit_marriage(self, index: Int, family: Family, limits: Limits) -> Bool {
  if any date in family.dates { date.written is not none } {
    every spouse in family.parents {
      @has(index, :marriage)
        and @has(spouse, :birth)
        and @has(spouse, :death)
        and @born(spouse) + limits.min_marriage_age <= @year(index, :marriage) <= @died(spouse)
    }
  }
}

pub spec fn Years.fit_family(self, index: Int, family: Family, limits: Limits) -> Bool {
  (every parent in family.parents { @fit_parent(family, parent, limits) })
    and @fit_marriage(index, family, limits)
}

pub spec fn Years.fit_lives(self, tree: Tree, limits: Limits) -> Bool {
  every index, person in tree.people { @fit_person(index, person, limits) }
}

// Whether these years are possible for the people and the families, whatever years were written.
pub spec fn Years.fit(self, tree: Tree, limits: Limits) -> Bool {
  @of.size == year_count(tree)
    and @fit_lives(tree, limits)
    and every index, family in tree.families { @fit_family(index, family, limits) }
}

// Someone who died in 1870 aged 68 was born in 1802 or 1801, whenever they were buried.
pub spec fn Years.fit_age(self, dated: OwnedDate) -> Bool {
  if dated.written.date.age is some(age) {
    born_by = @died(dated.owner) - age
    @born(dated.owner) == born_by or @born(dated.owner) == born_by - 1
  }
}

pub spec fn Years.fit_ages(self, dates: [OwnedDate]) -> Bool {
  every dated in dates { @fit_age(dated) }
}

// Whether a written date is right, with any age that's part of it.
pub spec fn Years.bear_out(self, dated: OwnedDate, limits: Limits) -> Bool {
  @fit_year(dated, limits) and @fit_age(dated)
}

pub spec fn Years.bear_out_all(self, facts: [Int], timeline: Timeline, limits: Limits) -> Bool {
  every fact in facts {
    timeline.dates.get(fact) is some(dated) and @bear_out(dated, limits)
  }
}

pub spec fn Years.fit_year(self, dated: OwnedDate, limits: Limits) -> Bool {
  date = dated.written.date
  year = @year(dated.owner, date.event)
  match date.precision {
    :exact => year == date.year
    :about => date.year - limits.about <= year <= date.year + limits.about
    :before => year <= date.year
    :after => year >= date.year
  }
}

// Whether couples have only marriage dates, and people have none.
pub spec fn has_dates_in_place(tree: Tree) -> Bool {
  (every person in tree.people { not is_written(:marriage, person) })
    and every family in tree.families {
      every date in family.dates {
        if date.written is some(written) { written.date.event == :marriage }
      }
    }
}

pub spec fn is_in_tree(dated: OwnedDate, tree: Tree) -> Bool {
  if dated.written.date.event == :marriage {
    tree.families.get(dated.owner) is some(family)
      and any date in family.dates { date.written == dated.written }
  } else {
    tree.people.get(dated.owner) is some(person) and person.dates.has(dated.written)
  }
}

pub spec fn lists(dates: [OwnedDate], owner: Int, written: WrittenDate) -> Bool {
  any each in dates { each.owner == owner and each.written == written }
}

// Whether the list has all the dates that were read for any person or couple, and no others.
pub spec fn are_dates_of(dates: [OwnedDate], tree: Tree) -> Bool {
  (every each in dates { is_in_tree(each, tree) })
    and (every index, person in tree.people {
      every written in person.dates { lists(dates, index, written) }
    })
    and every index, family in tree.families {
      every date in family.dates {
        if date.written is some(written) { lists(dates, index, written) }
      }
    }
}

pub spec fn has_age(fact: Int, dates: [OwnedDate]) -> Bool {
  dates.get(fact) is some(dated) and dated.written.date.age is not none
}

spec fn ends(timeline: Timeline, side: Side) -> [Bound?] {
  if side == :earliest { timeline.narrowed.earliest } else { timeline.narrowed.latest }
}

// Whether each end of each range names a date, and holds of these years if that date does, and
// any others that it names.
pub spec fn Years.are_inside_ranges(self, timeline: Timeline, limits: Limits) -> Bool {
  every side: Side {
    every event, found in ends(timeline, side) {
      if found is some(bound) {
        timeline.dates.get(bound.fact) is some(date)
          and @of.get(event) is some(year)
          and (every other in bound.others { has_age(other, timeline.dates) })
          and if @bear_out(date, limits) and @bear_out_all(bound.others, timeline, limits) {
            bounds.is_within(year, bound, side)
          }
      }
    }
  }
}

// Whether each end of each range is its stated number of years from a date, and names only
// dates that are in no contradiction. A rough date is taken at its own earliest or latest.
pub spec fn are_ranges_cited(timeline: Timeline, limits: Limits) -> Bool {
  every side: Side {
    every found in ends(timeline, side) {
      if found is some(bound) {
        timeline.dates.get(bound.fact) is some(dated)
          and bound.year == taken_as(dated.written.date, side, limits) + bound.offset
          and not is_contradicted(bound.fact, timeline)
          and every other in bound.others { not is_contradicted(other, timeline) }
      }
    }
  }
}

spec fn is_contradicted(fact: Int, timeline: Timeline) -> Bool {
  (any clash in timeline.narrowed.clashes { clash.has(fact) }) or any circle in timeline.circles {
    any link in circle { link.rule.part_of == fact }
  }
}

spec fn taken_as(date: Date, side: Side, limits: Limits) -> Int {
  margin = if date.precision == :about { limits.about } else { 0 }
  if side == :earliest { date.year - margin } else { date.year + margin }
}

pub spec fn Years.deny_each_clash(self, timeline: Timeline, limits: Limits) -> Bool {
  every clash in timeline.narrowed.clashes {
    timeline.dates.get(clash.first) is some(one)
      and timeline.dates.get(clash.second) is some(other)
      and (every third in clash.others { has_age(third, timeline.dates) })
      and not (@bear_out(one, limits)
        and @bear_out(other, limits)
        and @bear_out_all(clash.others, timeline, limits))
  }
}

// The years at one end of everyone's ranges. These years only stand in where that end is open.
pub spec fn Years.moved_to_end(self, timeline: Timeline, side: Side) -> Years {
  Years { of: narrowing.years_at_end(ends(timeline, side), side, @of) }
}

// Whether these years are possible, and bear out every date that isn't in a clash.
pub spec fn Years.fit_undisputed(self, tree: Tree, timeline: Timeline, limits: Limits) -> Bool {
  @fit(tree, limits) and every fact, date in timeline.dates {
    @bear_out(date, limits) or any clash in timeline.narrowed.clashes { clash.has(fact) }
  }
}
