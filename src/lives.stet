// What it means for a family's true years to be possible, and for a written date to be right. The
// timeline's claims are in these terms, so nothing here may call the code that they judge.
import ./dates { Date }
import ./family { Family, Tree }
import ./timeline { Limits, PersonDate, Timeline }
import ./bounds { Bound, Side }
import ./narrowing

// Everyone's true years: the first person's birth, then their death, then the next person's birth.
pub spec data Years { of: List<Int> }

pub spec fn Years.has_birth(self, person: Int) -> Bool { 0 <= 2 * person < @of.size }
pub spec fn Years.has_death(self, person: Int) -> Bool { 0 <= 2 * person + 1 < @of.size }
pub spec fn Years.born(self, person: Int) -> Int { @of.get(2 * person) else 0 }
pub spec fn Years.died(self, person: Int) -> Int { @of.get(2 * person + 1) else 0 }

pub spec fn Years.fit_life(self, person: Int, limits: Limits) -> Bool {
  @has_death(person) and 0 <= @died(person) - @born(person) <= limits.max_lifespan
}

pub spec fn Years.fit_birth(self, parent: Int, child: Int, limits: Limits) -> Bool {
  @has_death(parent)
    and @has_birth(child)
    and limits.min_parent_age <= @born(child) - @born(parent) <= limits.max_parent_age
    and @died(parent) >= @born(child) - 1
}

pub spec fn Years.fit_spouse(self, person: Int, spouse: Int) -> Bool {
  @has_birth(person) and @has_death(spouse) and @born(person) <= @died(spouse)
}

pub spec fn Years.fit_parent(self, family: Family, parent: Int, limits: Limits) -> Bool {
  (every child in family.children { @fit_birth(parent, child, limits) })
    and every spouse in family.parents { spouse == parent or @fit_spouse(parent, spouse) }
}

pub spec fn Years.fit_family(self, family: Family, limits: Limits) -> Bool {
  every parent in family.parents { @fit_parent(family, parent, limits) }
}

pub spec fn Years.fit_lives(self, tree: Tree, limits: Limits) -> Bool {
  every person in 0..tree.people.size { @fit_life(person, limits) }
}

// Whether these years are possible for the people and the families, whatever dates were written.
pub spec fn Years.fit(self, tree: Tree, limits: Limits) -> Bool {
  @of.size == 2 * tree.people.size
    and @fit_lives(tree, limits)
    and every family in tree.families { @fit_family(family, limits) }
}

// Whether a written date is right.
pub spec fn Years.bear_out(self, dated: PersonDate, limits: Limits) -> Bool {
  date = dated.written.date
  year = if date.event == :birth { @born(dated.person) } else { @died(dated.person) }
  match date.precision {
    :exact => year == date.year
    :about => date.year - limits.about <= year <= date.year + limits.about
    :before => year <= date.year
    :after => year >= date.year
  }
}

// Whether the list has all the dates that were written for anyone, and no others.
pub spec fn are_dates_of(dates: [PersonDate], tree: Tree) -> Bool {
  (every each in dates {
    tree.people.get(each.person) is some(owner) and owner.dates.has(each.written)
  })
    and every person, owner in tree.people {
      every written in owner.dates {
        any each in dates { each.person == person and each.written == written }
      }
    }
}

spec fn ends(timeline: Timeline, side: Side) -> [Bound?] {
  if side == :earliest { timeline.narrowed.earliest } else { timeline.narrowed.latest }
}

// Whether each end of each range names a date, and holds of these years if that date does.
pub spec fn Years.are_inside_ranges(self, timeline: Timeline, limits: Limits) -> Bool {
  every side: Side {
    every event, found in ends(timeline, side) {
      if found is some(bound) {
        timeline.dates.get(bound.fact) is some(date)
          and @of.get(event) is some(year)
          and if @bear_out(date, limits) { bounds.is_within(year, bound, side) }
      }
    }
  }
}

// Whether each end of each range is its stated number of years from a date that's in no clash. A
// rough date is taken at its own earliest or latest.
pub spec fn are_ranges_cited(timeline: Timeline, limits: Limits) -> Bool {
  every side: Side {
    every found in ends(timeline, side) {
      if found is some(bound) {
        timeline.dates.get(bound.fact) is some(dated)
          and bound.year == taken_as(dated.written.date, side, limits) + bound.offset
          and every clash in timeline.narrowed.clashes {
            clash.first != bound.fact and clash.second != bound.fact
          }
      }
    }
  }
}

spec fn taken_as(date: Date, side: Side, limits: Limits) -> Int {
  margin = if date.precision == :about { limits.about } else { 0 }
  if side == :earliest { date.year - margin } else { date.year + margin }
}

pub spec fn Years.deny_each_clash(self, timeline: Timeline, limits: Limits) -> Bool {
  every clash in timeline.narrowed.clashes {
    timeline.dates.get(clash.first) is some(one)
      and timeline.dates.get(clash.second) is some(other)
      and not (@bear_out(one, limits) and @bear_out(other, limits))
  }
}

// The years at one end of everyone's ranges. These years only stand in where that end is open.
pub spec fn Years.moved_to_end(self, timeline: Timeline, side: Side) -> Years {
  Years { of: narrowing.years_at_end(ends(timeline, side), side, @of) }
}

// Whether these years are possible, and bear out every date that isn't in a clash.
pub spec fn Years.fit_undisputed(self, tree: Tree, timeline: Timeline, limits: Limits) -> Bool {
  @fit(tree, limits) and every fact, date in timeline.dates {
    @bear_out(date, limits)
      or any clash in timeline.narrowed.clashes { clash.first == fact or clash.second == fact }
  }
}
