// Spreads what's known of some events' years to the others. It knows nothing about families.
import ./dates { Span }

// Event `to` is at least `gap` years after event `from`. A gap can be negative. A rule that's
// `part_of` a fact only holds if that fact is right.
pub data Rule { from: Int, to: Int, gap: Int, part_of: Int? = none }

// An event's year is in this span. If two facts give the same bound, a preferred one is named. But
// one that `has_rules` is named at its own event, so that its rules needn't bring in another fact.
pub data Fact { event: Int, span: Span, is_preferred: Bool = false, has_rules: Bool = false }

pub table Side | opposite: Side {
  earliest     | :latest
  latest       | :earliest
}

pub fn Side.of(self, span: Span) -> Int? {
  if self == :earliest { span.earliest } else { span.latest }
}

// Whether `year` is a tighter bound than `other`.
pub fn Side.is_tighter(self, year: Int, other: Int) -> Bool {
  if self == :earliest { year > other } else { year < other }
}

// A rule as it applies to one side: a bound on event `from`, plus `years`, is a bound on `to`.
pub data Step { from: Int, to: Int, years: Int }

pub fn Side.step(self, rule: Rule) -> Step {
  if self == :earliest {
    Step { from: rule.from, to: rule.to, years: rule.gap }
  } else {
    Step { from: rule.to, to: rule.from, years: -rule.gap }
  }
}

// `year` is `offset` years after the same side of `fact`. `rule` is the last that led here, and
// `others` has any other facts whose rules were on the way.
pub data Bound { year: Int, fact: Int, offset: Int, rule: Int?, others: List<Int> = [] }

// The other facts that this bound rests on, once it's passed along a rule.
pub fn Bound.others_after(self, rule: Rule) -> List<Int> {
  var others = copy @others
  if rule.part_of is some(other) and other != @fact { others.push_unique(other) }
  others
}

// `years` has a year for each event.
pub spec fn keeps(years: [Int], rule: Rule) -> Bool {
  0 <= rule.from < years.size
    and 0 <= rule.to < years.size
    and years[rule.to] - years[rule.from] >= rule.gap
}

pub spec fn obeys(years: [Int], rules: [Rule]) -> Bool {
  every rule in rules { keeps(years, rule) }
}

pub spec fn agrees(years: [Int], fact: Fact) -> Bool {
  0 <= fact.event < years.size
    and (if fact.span.earliest is some(year) { years[fact.event] >= year })
    and (if fact.span.latest is some(year) { years[fact.event] <= year })
}

// Whether the years keep the rules that are no fact's.
pub spec fn are_possible(years: [Int], rules: [Rule]) -> Bool {
  every rule in rules { rule.part_of is not none or keeps(years, rule) }
}

// Whether a fact is right, with its rules.
pub spec fn is_right(years: [Int], fact: Int, rules: [Rule], facts: [Fact]) -> Bool {
  0 <= fact < facts.size
    and agrees(years, facts[fact])
    and every rule in rules { rule.part_of != fact or keeps(years, rule) }
}

pub spec fn are_right(years: [Int], named: [Int], rules: [Rule], facts: [Fact]) -> Bool {
  every fact in named { is_right(years, fact, rules, facts) }
}

// Whether each of these facts has a rule.
pub spec fn have_rules(named: [Int], rules: [Rule]) -> Bool {
  every fact in named {
    any rule in rules { rule.part_of == fact }
  }
}

// Whether a bound names a fact, and is its stated number of years from it.
pub spec fn is_cited(bound: Bound, side: Side, facts: [Fact]) -> Bool {
  0 <= bound.fact < facts.size
    and side.of(facts[bound.fact].span) is some(year)
    and bound.year == year + bound.offset
}

pub spec fn is_within(year: Int, bound: Bound, side: Side) -> Bool {
  if side == :earliest { year >= bound.year } else { year <= bound.year }
}

// Whether the facts that a bound names are enough to make it true of these years.
pub spec fn follows(
  years: [Int],
  event: Int,
  bound: Bound,
  side: Side,
  rules: [Rule],
  facts: [Fact],
) -> Bool {
  if 0 <= event < years.size
      and is_right(years, bound.fact, rules, facts)
      and are_right(years, bound.others, rules, facts) {
    is_within(years[event], bound, side)
  }
}

pub spec fn are_sound(bounds: [Bound?], side: Side, rules: [Rule], facts: [Fact]) -> Bool {
  every event, found in bounds {
    if found is some(bound) {
      is_cited(bound, side, facts) and have_rules(bound.others, rules) and every years: [Int] {
        if are_possible(years, rules) { follows(years, event, bound, side, rules, facts) }
      }
    }
  }
}

// Whether an event has a bound that's at least as tight as `year`.
pub spec fn is_held_to(bounds: [Bound?], event: Int, side: Side, year: Int) -> Bool {
  bounds.get(event) is some(some(bound))
    and (if side == :earliest { bound.year >= year } else { bound.year <= year })
}

// The event that a rule takes one side's bound from, the one that it limits, and the years between.
pub spec fn source(rule: Rule, side: Side) -> Int {
  if side == :earliest { rule.from } else { rule.to }
}

pub spec fn target(rule: Rule, side: Side) -> Int {
  if side == :earliest { rule.to } else { rule.from }
}

pub spec fn distance(rule: Rule, side: Side) -> Int {
  if side == :earliest { rule.gap } else { -rule.gap }
}

spec fn is_passed_on(bounds: [Bound?], side: Side, rule: Rule, is_fixed: [Bool]) -> Bool {
  if bounds.get(source(rule, side)) is some(some(bound))
      and is_fixed.get(target(rule, side)) != true {
    is_held_to(bounds, target(rule, side), side, bound.year + distance(rule, side))
  }
}

spec fn use_facts(bounds: [Bound?], side: Side, facts: [Fact]) -> Bool {
  every fact in facts {
    if side.of(fact.span) is some(year) { is_held_to(bounds, fact.event, side, year) }
  }
}

// Whether no fact and no rule could tighten any of the bounds.
pub spec fn are_complete(
  bounds: [Bound?],
  side: Side,
  rules: [Rule],
  facts: [Fact],
  is_fixed: [Bool],
) -> Bool {
  use_facts(bounds, side, facts)
    and every rule in rules { is_passed_on(bounds, side, rule, is_fixed) }
}

// Whether each bound that names a rule could have come by it.
pub spec fn are_traced(bounds: [Bound?], side: Side, rules: [Rule]) -> Bool {
  every event, found in bounds {
    if found is some(bound) and bound.rule is some(index) {
      rules.get(index) is some(rule)
        and target(rule, side) == event
        and is_held_to(bounds, source(rule, side), side, bound.year - distance(rule, side))
    }
  }
}

// Of two bounds with the same year, the higher is kept.
fn rank(bound: Bound, facts: [Fact]) -> Int {
  fact = facts[bound.fact]
  if fact.has_rules and bound.rule is none { 2 } else if fact.is_preferred { 1 } else { 0 }
}

// Returns whether the bound was tighter than the one that it had, or as tight and preferred to it.
fn tighten(edit known: Bound?, side: Side, take bound: Bound, facts: [Fact]) -> Bool {
  if known is some(old_bound) and not side.is_tighter(bound.year, old_bound.year) {
    wins_tie = bound.year == old_bound.year and rank(bound, facts) > rank(old_bound, facts)
    if not wins_tie { return false }
  }

  known = bound
  true
}

// Returns one side's tightest bound for each event. An event that `is_fixed` takes no bound from
// the rules. The rules mustn't contradict each other, or this wouldn't end.
pub fn spread(side: Side, rules: [Rule], facts: [Fact], is_fixed: [Bool]) -> List<Bound?> {
  claim result.size == is_fixed.size

  // Each bound names a fact. Whatever the true years are, if they're possible and the facts that it
  // names are right, they're within the bound.
  claim are_sound(result, side, rules, facts)

  // No bound is left out, or left looser than it could be.
  claim are_complete(result, side, rules, facts, is_fixed)
  claim are_traced(result, side, rules)

  var leaving = List.filled(is_fixed.size, List<Int>())
  for index, rule in rules {
    invariant every done in 0..index {
      leaving.get(source(rules[done], side)) is some(listed) and listed.has(done)
    }

    invariant every event, listed in leaving {
      every each in listed { rules.get(each) is some(r) and source(r, side) == event }
    }

    leaving[side.step(rule).from].push(index)
  }

  var bounds = List<Bound?>.filled(is_fixed.size, none)
  for index, fact in facts {
    invariant use_facts(bounds, side, facts[..index])

    year = side.of(fact.span) else continue
    bound = Bound { year, fact: index, offset: 0, rule: none }
    _ = tighten(edit bounds[fact.event], side, bound, facts)
  }

  var waiting = Deque<Int>(), is_waiting = List.filled(bounds.size, true)
  for event in 0..bounds.size {
    invariant every done in 0..event { waiting.items().has(done) }

    waiting.push_back(event)
  }

  while waiting.pop_front() is some(event) {
    invariant every other in 0..is_waiting.size {
      if is_waiting[other] { waiting.items().has(other) }
    }

    invariant every rule in rules {
      is_waiting.get(source(rule, side)) == true or is_passed_on(bounds, side, rule, is_fixed)
    }

    is_waiting[event] = false
    for at, index in leaving[event] {
      invariant use_facts(bounds, side, facts)

      invariant every other, rule in rules {
        is_waiting.get(source(rule, side)) == true
          or leaving[event][at..].has(other)
          or is_passed_on(bounds, side, rule, is_fixed)
      }

      step = side.step(rules[index])
      from = bounds[step.from] else break
      if is_fixed[step.to] { continue }
      bound = Bound {
        year: from.year + step.years,
        fact: from.fact,
        offset: from.offset + step.years,
        rule: index,
        others: from.others_after(rules[index]),
      }

      if tighten(edit bounds[step.to], side, bound, facts) and not is_waiting[step.to] {
        is_waiting[step.to] = true
        waiting.push_back(step.to)
      }
    }
  }

  bounds
}
