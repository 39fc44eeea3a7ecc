// Turns a family tree and the age limits into rules about the years of its events.
import graph
import ./bounds { Fact, Rule }
import ./dates { Event, Year, YearsOld }
import ./family { Family, Person, Tree }
import ./lives { Years }
import ./labels { WrittenDate }
import ./narrowing { Narrowed }

pub type Age = Int where 1 <= it <= 9999

// An age is one year minus another, whatever the months.
pub data Limits {
  min_parent_age: Age,
  max_parent_age: Age,
  max_lifespan: Age,
  max_baptism_age: Year,
  min_marriage_age: Age,
  about: Year,
}

// Each owner has an id for every kind of event, whether or not it has such an event.
const events_per_owner = Event.all.size

// An event's owner is a person, or for a marriage, a family. A baptism, a burial or a marriage that
// has no date is linked to nothing.
pub fn event_id(owner: Int, event: Event) -> Int { events_per_owner * owner + Int(event) }
pub fn owner_of(id: Int) -> Int { id / events_per_owner }

// Why a rule holds, where `from` and `to` are the owners of the events that it links.
pub type Reason =
  | born_first             // `from` was born before dying
  | lifespan               // `from` didn't live too long
  | old_enough             // `from` was old enough to have `to`
  | young_enough           // `to` was young enough to have `from`
  | parent_alive           // `to` lived long enough to have `from`
  | spouse_alive           // `to` lived long enough to marry `from`
  | born_before_baptism    // `from` was born before being baptized
  | baptized_alive         // `from` was baptized before dying
  | baptized_young         // `from` wasn't baptized too long after being born
  | died_before_burial     // `from` died before being buried
  | buried_soon            // `from` wasn't buried too long after dying
  | old_enough_to_marry    // `from` was old enough at the marriage of family `to`
  | married_alive          // `to` was alive at the marriage of family `from`
  | reached_age(YearsOld)  // `from` was at least this old when they died
  | within_age(YearsOld)   // and no older, though their birthday may have been still to come

// Whether a reason comes from a relationship, and not from one person's own life.
fn Reason.is_of_relatives(self) -> Bool {
  self is :old_enough | :young_enough | :parent_alive | :spouse_alive | :old_enough_to_marry
    | :married_alive
}

pub data Link { reason: Reason, rule: Rule }

fn link(reason: Reason, from: Int, to: Int, limits: Limits) -> Link {
  (first, second, gap): (Event, Event, Int) = match reason {
    :born_first => (:birth, :death, 0)
    :lifespan => (:death, :birth, -limits.max_lifespan)
    :old_enough => (:birth, :birth, limits.min_parent_age)
    :young_enough => (:birth, :birth, -limits.max_parent_age)
    :parent_alive => (:birth, :death, -1)  // A father can die in the year before a birth.
    :spouse_alive => (:birth, :death, 0)
    :born_before_baptism => (:birth, :baptism, 0)
    :baptized_alive => (:baptism, :death, 0)
    :baptized_young => (:baptism, :birth, -limits.max_baptism_age)
    :died_before_burial => (:death, :burial, 0)
    :buried_soon => (:burial, :death, -1)
    :old_enough_to_marry => (:birth, :marriage, limits.min_marriage_age)
    :married_alive => (:marriage, :death, 0)
    :reached_age(age) => (:birth, :death, age)
    :within_age(age) => (:death, :birth, -age - 1)
  }

  Link { reason, rule: Rule { from: event_id(from, first), to: event_id(to, second), gap } }
}

spec fn keep(years: Years, links: [Link]) -> Bool {
  every each in links { bounds.keeps(years.of, each.rule) }
}

fn life_links(index: Int, person: Person, limits: Limits) -> List<Link> {
  claim every years: Years {
    keep(years, result) == years.fit_person(index, person, limits)
  }

  var links: List<Link> = [
    link(:born_first, index, index, limits),
    link(:lifespan, index, index, limits),
  ]
  if person.has_date_of(:baptism) {
    links.push(link(:born_before_baptism, index, index, limits))
    links.push(link(:baptized_alive, index, index, limits))

    // Adults were baptized too, which a written birth can show, even if it couldn't be read.
    if not person.has_date_of(:birth) and not person.has_unread_birth {
      links.push(link(:baptized_young, index, index, limits))
    }
  }

  if person.has_date_of(:burial) {
    links.push(link(:died_before_burial, index, index, limits))
    links.push(link(:buried_soon, index, index, limits))
  }

  links
}

fn child_links(parent: Int, child: Int, limits: Limits) -> List<Link> {
  claim every years: Years {
    keep(years, result) == years.fit_birth(parent, child, limits)
  }

  [
    link(:old_enough, parent, child, limits),
    link(:young_enough, child, parent, limits),
    link(:parent_alive, child, parent, limits),
  ]
}

fn parent_links(family: Family, parent: Int, limits: Limits) -> List<Link> {
  claim every years: Years {
    keep(years, result) == years.fit_parent(family, parent, limits)
  }

  family.children.flat_map(child => child_links(parent, child, limits))
    + family.parents
      .filter(spouse => spouse != parent)
      .map(spouse => link(:spouse_alive, parent, spouse, limits))
}

fn marriage_links(index: Int, family: Family, limits: Limits) -> List<Link> {
  claim every years: Years {
    keep(years, result) == years.fit_marriage(index, family, limits)
  }

  if family.dates.all(date => date.written is none) { return [] }
  family.parents.map(spouse => link(:old_enough_to_marry, spouse, index, limits))
    + family.parents.map(spouse => link(:married_alive, index, spouse, limits))
}

fn links_in(tree: Tree, limits: Limits) -> List<Link> {
  // The links ask just what the family and the limits do: no more, and no less.
  claim every years: Years {
    years.fit(tree, limits) == (years.of.size == lives.year_count(tree) and keep(years, result))
  }

  claim every each in result { each.rule.part_of is none }

  var links = List<Link>()
  for index, person in tree.people { links.append(life_links(index, person, limits)) }

  for index, family in tree.families {
    for at, parent in family.parents {
      invariant every years: Years {
        keep(years, links)
          == (years.fit_lives(tree, limits)
            and (every done in 0..index { years.fit_family(done, tree.families[done], limits) })
            and every done in 0..at { years.fit_parent(family, family.parents[done], limits) })
      }

      links.append(parent_links(family, parent, limits))
    }

    links.append(marriage_links(index, family, limits))
  }

  links
}

// The links that are part of one date, whose position is `fact`.
fn age_links(fact: Int, dated: OwnedDate, limits: Limits) -> List<Link> {
  claim every each in result {
    each.rule.part_of == fact and dated.written.date.age is not none
  }

  claim every years: Years {
    if years.has(dated.owner, :marriage) { keep(years, result) == years.fit_age(dated) }
  }

  OwnedDate { owner, written } = dated
  age = written.date.age else return []
  var low = link(:reached_age(age), owner, owner, limits)
  var high = link(:within_age(age), owner, owner, limits)
  (low.rule.part_of, high.rule.part_of) = (fact, fact)
  [low, high]
}

// Whether the years keep the links that are part of one date.
spec fn keep_own(years: Years, links: [Link], fact: Int) -> Bool {
  every each in links {
    each.rule.part_of != fact or bounds.keeps(years.of, each.rule)
  }
}

fn links_of_ages(dates: [OwnedDate], limits: Limits) -> List<Link> {
  claim every each in result {
    each.rule.part_of is some(fact) and lives.has_age(fact, dates)
  }

  claim every years: Years {
    every fact, dated in dates {
      if years.has(dated.owner, :marriage) { keep_own(years, result, fact) == years.fit_age(dated) }
    }
  }

  claim every years: Years {
    if every dated in dates { years.has(dated.owner, :marriage) and years.fit_age(dated) } {
      keep(years, result)
    }
  }

  var links = List<Link>()
  for fact, dated in dates {
    invariant every each in links {
      each.rule.part_of is some(done) and done < fact and lives.has_age(done, dates)
    }

    links.append(age_links(fact, dated, limits))
  }

  links
}

// Finds links that lead from an event back to a later year for itself, as they do when someone is
// drawn as their own ancestor.
fn find_circle(event_count: Int, links: [Link]) -> List<Link>? {
  network = graph.Network.from_edges(event_count, links.map(each => (each.rule.from, each.rule.to)))
    else panic("every link is between two people's events")
  costs = links.map(each => i32(-each.rule.gap))
  _ = network.bellman_ford(List.filled_by(event_count, event => event), costs) catch circle {
    return circle.edges.map(edge => links[edge])
  }

  none
}

// A link to or from a marriage is between its spouses.
fn people_linked(link: Link, tree: Tree) -> (Int, Int) {
  (from, to) = (owner_of(link.rule.from), owner_of(link.rule.to))
  (one, other) = match link.reason {
    :old_enough_to_marry => (from, tree.families[to].spouse_of(from) else from)
    :married_alive => (to, tree.families[from].spouse_of(to) else to)
    else => (from, to)
  }

  (min(one, other), max(one, other))
}

pub data OwnedDate { owner: Int, written: WrittenDate }

// The rules and facts that `narrowed` refers to are `links` and `dates`. Each of the `circles` is
// impossible whatever the dates, and its ages, or else its relationships, aren't in `links`.
pub data Timeline {
  limits: Limits,
  dates: List<OwnedDate>,
  links: List<Link>,
  circles: List<List<Link>>,
  narrowed: Narrowed,
}

// The dates whose ages are among these links.
pub fn aged_dates(links: [Link]) -> Set<Int> { Set.of(links.filter_map(each => each.rule.part_of)) }

fn dates_in_circles(circles: [List<Link>]) -> Set<Int> {
  claim every circle in circles {
    every each in circle {
      if each.rule.part_of is some(fact) { result.has(fact) }
    }
  }

  claim if circles.is_empty() { result.is_empty() }

  var facts = Set<Int>()
  for circle in circles { facts.add_all(aged_dates(circle)) }
  facts
}

// Takes the ages of each circle out of the links, or its relationships if it has no age, and
// returns the circles.
fn remove_circles(edit links: List<Link>, event_count: Int, tree: Tree) -> List<List<Link>> {
  claim every each in links { (old links).has(each) }
  claim if result.is_empty() { links == old links }

  var circles = List<List<Link>>()
  while find_circle(event_count, links) is some(circle) {
    aged = aged_dates(circle)
    if aged.is_empty() {
      related = Set.of(circle.map(each => people_linked(each, tree)))
      links.retain(
        each => not each.reason.is_of_relatives() or not related.has(people_linked(each, tree))
      )
    } else {
      links.retain(each => not (each.rule.part_of is some(fact) and aged.has(fact)))
    }

    circles.push(circle)
  }

  circles
}

fn dates_in(tree: Tree) -> List<OwnedDate> {
  proved require lives.has_dates_in_place(tree)
  claim lives.are_dates_of(result, tree)

  var all = List<OwnedDate>()
  for index, person in tree.people {
    all.append(person.dates.map(written => OwnedDate { owner: index, written }))
  }

  for index, family in tree.families {
    all.append(family.dates.filter_map(date => OwnedDate {
      owner: index,
      written: try date.written,
    }))
  }

  all
}

fn fact_of(date: OwnedDate, limits: Limits) -> Fact {
  claim every years: Years {
    if years.has(date.owner, date.written.date.event) {
      bounds.agrees(years.of, result) == years.fit_year(date, limits)
    }
  }

  claim result.event == lives.position(date.owner, date.written.date.event)

  Fact {
    event: event_id(date.owner, date.written.date.event),
    span: date.written.date.span(limits.about),
    is_preferred: date.written.date.event.is_birth_or_death(),
    has_rules: date.written.date.age is not none,
  }
}

pub fn work_out(tree: Tree, limits: Limits) -> Timeline {
  require every person in tree.people { not person.has_date_of(:marriage) }
  require every family in tree.families {
    every date in family.dates {
      if date.written is some(written) { written.date.event == :marriage }
    }
  }

  // The dates that are used and cited are just those that were written, each for its own person or
  // couple.
  claim lives.are_dates_of(result.dates, tree) and result.limits == limits

  // Each end of a range names a date, and any others whose ages it uses. If those dates and the
  // limits are right, so is that end.
  claim lives.are_ranges_cited(result, limits)
  claim every of: [Int] {
    if Years { of }.fit(tree, limits) { Years { of }.are_inside_ranges(result, limits) }
  }

  // Dates that are said to clash can't all be right.
  claim every of: [Int] {
    if Years { of }.fit(tree, limits) { Years { of }.deny_each_clash(result, limits) }
  }

  // No contradiction is missed, and no range could be narrower. If the relationships and the ages
  // are possible, the earliest years of the ranges fit the family and every date that's in no
  // clash, and so do the latest.
  claim every of: [Int] {
    if result.circles.is_empty()
        and Years { of }.fit(tree, limits)
        and Years { of }.fit_ages(result.dates) {
      Years { of }.moved_to_end(result, :earliest).fit_undisputed(tree, result, limits)
        and Years { of }.moved_to_end(result, :latest).fit_undisputed(tree, result, limits)
    }
  }

  event_count = events_per_owner * max(tree.people.size, tree.families.size)
  all = dates_in(tree)
  (related, aged) = (links_in(tree, limits), links_of_ages(all, limits))
  var links = related + aged
  circles = remove_circles(edit links, event_count, tree)
  facts = all.map(each => fact_of(each, limits))
  rules = links.map(each => each.rule)
  narrowed = narrowing.narrow(event_count, rules, facts, dates_in_circles(circles))
  prove every years: Years { keep(years, links) == bounds.obeys(years.of, rules) }
  prove every years: Years {
    if years.fit(tree, limits) {
      bounds.are_possible(years.of, rules) and every fact, dated in all {
        if years.bear_out(dated, limits) { bounds.is_right(years.of, fact, rules, facts) }
      }
    }
  }

  prove every years: Years {
    if circles.is_empty() and years.fit(tree, limits) and years.fit_ages(all) {
      bounds.obeys(years.of, rules)
    }
  }

  prove every years: Years {
    if circles.is_empty()
        and years.of.size == event_count
        and narrowing.keeps_undisputed(years.of, rules, narrowed.is_disputed) {
      years.fit(tree, limits)
        and every fact, dated in all { narrowed.is_disputed[fact] or years.fit_age(dated) }
    }
  }

  Timeline { limits, dates: all, links, circles, narrowed }
}
