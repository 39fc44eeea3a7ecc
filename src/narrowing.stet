// Finds the facts that contradict each other, and narrows every event's year from the rest.
import ./bounds {
  Bound, Fact, Rule, Side, agrees, are_possible, are_right, are_sound, are_traced, is_right, obeys,
}
import ./dates { Span }

// Following `rules` from the earliest year of fact `first` leads past the latest year of fact
// `second`. With no rules, they're facts about the same event. `others` has any other facts that
// those rules are part of.
pub data Clash { first: Int, second: Int, rules: List<Int>, others: List<Int> = [] }

pub spec fn Clash.has(self, fact: Int) -> Bool {
  @first == fact or @second == fact or @others.has(fact)
}

// The bounds are by event, and `is_disputed` is by fact.
pub data Narrowed {
  earliest: List<Bound?>,
  latest: List<Bound?>,
  clashes: List<Clash>,
  is_disputed: List<Bool>,
}

// The rules that led to an event's bound, from the event back to the fact.
fn trail(side: Side, rules: [Rule], found: [Bound?], event: Int) -> List<Int> {
  var passed = List<Int>(), at = event
  while found[at]?.rule is some(rule) {
    passed.push(rule)
    at = side.step(rules[rule]).from
  }

  passed
}

fn clash_of(side: Side, source: Int, target: Int, backward_rules: [Int], passed: [Int]) -> Clash {
  others = passed.filter(fact => fact != target)
  match side {
    :earliest => Clash { first: source, second: target, rules: backward_rules.reversed(), others }
    :latest => Clash { first: target, second: source, rules: backward_rules, others }
  }
}

// Whether a clash is of facts that can't all be right, whatever the true years are.
pub spec fn is_real(clash: Clash, rules: [Rule], facts: [Fact]) -> Bool {
  0 <= clash.first < facts.size
    and 0 <= clash.second < facts.size
    and bounds.have_rules(clash.others, rules)
    and every years: [Int] {
      if are_possible(years, rules) and are_right(years, clash.others, rules, facts) {
        not (is_right(years, clash.first, rules, facts)
          and is_right(years, clash.second, rules, facts))
      }
    }
}

spec fn are_real(clashes: [Clash], rules: [Rule], facts: [Fact]) -> Bool {
  every clash in clashes { is_real(clash, rules, facts) }
}

// Whether no bound is past the far end of a fact about its own event.
spec fn overrun_nothing(found: [Bound?], side: Side, facts: [Fact]) -> Bool {
  every fact in facts {
    if side.opposite.of(fact.span) is some(year) {
      found.get(fact.event) is some(known)
        and (if known is some(bound) { bounds.is_within(year, bound, side) })
    }
  }
}

// Finds the facts that one side's bounds overrun.
fn overruns(side: Side, rules: [Rule], facts: [Fact], found: [Bound?]) -> List<Clash> {
  proved require are_sound(found, side, rules, facts) and are_traced(found, side, rules)
  claim are_real(result, rules, facts)
  claim if result.is_empty() { overrun_nothing(found, side, facts) }

  var limits = List.filled(found.size, List<(Int, Int)>())
  for index, fact in facts {
    invariant every event, listed in limits {
      every limit in listed {
        facts.get(limit.0) is some(f) and f.event == event and side.opposite.of(f.span) == limit.1
      }
    }

    invariant every done in 0..index {
      if side.opposite.of(facts[done].span) is some(year) {
        limits.get(facts[done].event) is some(listed) and listed.has((done, year))
      }
    }

    if side.opposite.of(fact.span) is some(year) { limits[fact.event].push((index, year)) }
  }

  var clashes = List<Clash>()
  for event, event_limits in limits {
    invariant if clashes.is_empty() {
      every done in 0..event {
        if found[done] is some(b) and b.rule is none {
          every limit in limits[done] { bounds.is_within(limit.1, b, side) }
        }
      }
    }

    bound = found[event] else continue
    for (fact, year) in event_limits {
      if bound.rule is none and side.is_tighter(bound.year, year) {
        clashes.push(clash_of(side, bound.fact, fact, [], bound.others))
      }
    }
  }

  for index, rule in rules {
    invariant if clashes.is_empty() {
      every done, known in found {
        if known is some(b) and (b.rule else -1) < index {
          every limit in limits[done] { bounds.is_within(limit.1, b, side) }
        }
      }
    }

    step = side.step(rule)
    bound = found[step.from] else continue
    for at, (fact, year) in limits[step.to] {
      invariant if clashes.is_empty() {
        every limit in limits[step.to][..at] {
          not side.is_tighter(bound.year + step.years, limit.1)
        }
      }

      if side.is_tighter(bound.year + step.years, year) {
        passed = [index] + trail(side, rules, found, step.from)
        clashes.push(clash_of(side, bound.fact, fact, passed, bound.others_after(rule)))
      }
    }
  }

  clashes
}

// Here bounds stop at each event that has a fact to test, so a mistyped year only clashes with its
// nearest dated relatives.
fn local_overruns(side: Side, event_count: Int, rules: [Rule], facts: [Fact]) -> List<Clash> {
  claim are_real(result, rules, facts)

  var is_fixed = List.filled(event_count, false)
  for fact in facts {
    if side.opposite.of(fact.span) is not none { is_fixed[fact.event] = true }
  }

  overruns(side, rules, facts, bounds.spread(side, rules, facts, is_fixed))
}

// Keeps the shortest clash of each pair of facts. One that takes more facts waits until none takes
// fewer, since setting those aside may settle it.
fn one_for_each_pair(all: [Clash]) -> List<Clash> {
  claim every clash in result { all.has(clash) }

  var clashes = List<Clash>(), pairs = Set<(Int, Int)>()
  fewest = all.map(clash => clash.others.size).min()
  for clash in all.sorted_by(each => each.rules.size) {
    if clash.others.size == fewest and pairs.add((clash.first, clash.second)) {
      clashes.push(clash)
    }
  }

  clashes
}

// A disputed fact keeps its position, and says nothing.
fn trusted(facts: [Fact], is_disputed: [Bool]) -> List<Fact> {
  List.filled_by(facts.size, index => {
    if is_disputed[index] {
      Fact { ..facts[index], span: Span { earliest: none, latest: none } }
    } else {
      facts[index]
    }
  })
}

// Any years keep this rule, which only says that the first event is no earlier than itself.
const idle_rule = Rule { from: 0, to: 0, gap: 0 }

// Bounds and clashes name rules by their positions, so a disputed fact's rules can't be removed.
// Each is swapped for one that says nothing.
fn trusted_rules(rules: [Rule], is_disputed: [Bool]) -> List<Rule> {
  rules.map(rule => if rule.part_of is some(fact) and is_disputed[fact] { idle_rule } else { rule })
}

// Whatever is true of the rules and the facts is true of those that are trusted.
spec fn asks_no_more(kept: [Rule], remaining: [Fact], rules: [Rule], facts: [Fact]) -> Bool {
  remaining.size == facts.size and every years: [Int] {
    if years.size > 0 and are_possible(years, rules) {
      are_possible(years, kept) and every fact: Int {
        if is_right(years, fact, rules, facts) { is_right(years, fact, kept, remaining) }
      }
    }
  }
}

spec fn rests_on_undisputed(found: [Bound?], is_disputed: [Bool]) -> Bool {
  every known in found {
    if known is some(bound) {
      is_disputed.get(bound.fact) == false
        and every other in bound.others { is_disputed.get(other) == false }
    }
  }
}

spec fn are_marked(clashes: [Clash], is_disputed: [Bool]) -> Bool {
  every clash in clashes {
    is_disputed.get(clash.first) == true
      and is_disputed.get(clash.second) == true
      and every other in clash.others { is_disputed.get(other) == true }
  }
}

pub spec fn are_explained(is_disputed: [Bool], clashes: [Clash], set_aside: Set<Int>) -> Bool {
  every fact, disputed in is_disputed {
    if disputed and not set_aside.has(fact) {
      any clash in clashes { clash.has(fact) }
    }
  }
}

// Each event's year at one end of its range. Where that end is open, it's the event's year in
// `possible`, moved further out than any Int could be.
pub spec fn years_at_end(found: [Bound?], side: Side, possible: [Int]) -> [Int] {
  claim result.size == found.size

  range_list(0, found.size).map(event => {
    if found[event] is some(bound) {
      bound.year
    } else {
      (possible.get(event) else 0) + if side == :earliest { -(1 << 66) } else { 1 << 66 }
    }
  })
}

pub spec fn keeps_undisputed(years: [Int], rules: [Rule], is_disputed: [Bool]) -> Bool {
  every rule in rules {
    (rule.part_of is some(fact) and is_disputed.get(fact) == true) or bounds.keeps(years, rule)
  }
}

// Whether, if any years obey the rules, the ends of the ranges keep every rule and agree with every
// fact that isn't disputed.
pub spec fn are_reached(
  found: [Bound?],
  side: Side,
  rules: [Rule],
  facts: [Fact],
  is_disputed: [Bool],
) -> Bool {
  every possible: [Int] {
    if possible.size == found.size and obeys(possible, rules) {
      keeps_undisputed(years_at_end(found, side, possible), rules, is_disputed)
        and every index, fact in facts {
          is_disputed.get(index) == true or is_met(years_at_end(found, side, possible), fact)
        }
    }
  }
}

// A fact about an event that doesn't exist says nothing.
pub spec fn is_met(years: [Int], fact: Fact) -> Bool {
  if 0 <= fact.event < years.size { agrees(years, fact) }
}

proof fn ends_are_reached(
  found: [Bound?],
  side: Side,
  rules: [Rule],
  facts: [Fact],
  is_fixed: [Bool],
) {
  require bounds.are_complete(found, side, rules, facts, is_fixed) and not is_fixed.has(true)
  require overrun_nothing(found, side, facts)
  claim every possible: [Int] {
    if possible.size == found.size and obeys(possible, rules) {
      obeys(years_at_end(found, side, possible), rules)
        and every fact in facts { is_met(years_at_end(found, side, possible), fact) }
    }
  }
}

// Nobody can tell which of two clashing facts is wrong, so both are set aside. That can uncover
// more clashes, between the facts on either side of them. The rules mustn't contradict each other.
// The facts in `set_aside` are disputed from the start.
pub fn narrow(
  event_count: Int,
  rules: [Rule],
  facts: [Fact],
  set_aside: Set<Int> = Set(),
) -> Narrowed {
  // Each bound names facts, and holds whenever those facts and the rules that are no fact's do.
  claim are_sound(result.earliest, :earliest, rules, facts)
  claim are_sound(result.latest, :latest, rules, facts)

  // All the facts of a clash are disputed, and no bound comes from a disputed fact.
  claim are_marked(result.clashes, result.is_disputed)
  claim every fact, disputed in result.is_disputed { disputed or not set_aside.has(fact) }
  claim rests_on_undisputed(result.earliest, result.is_disputed)
  claim rests_on_undisputed(result.latest, result.is_disputed)

  // Each clash is real, and a fact is only disputed if it's in one or was set aside.
  claim are_real(result.clashes, rules, facts)
  claim result.is_disputed.size == facts.size
  claim are_explained(result.is_disputed, result.clashes, set_aside)

  // No clash is missed, and no range could be narrower.
  claim result.earliest.size == event_count and result.latest.size == event_count
  claim are_reached(result.earliest, :earliest, rules, facts, result.is_disputed)
  claim are_reached(result.latest, :latest, rules, facts, result.is_disputed)

  var clashes = List<Clash>(), is_disputed = List.filled_by(facts.size, fact => set_aside.has(fact))
  loop {
    invariant are_real(clashes, rules, facts)
    invariant are_explained(is_disputed, clashes, set_aside)
    invariant are_marked(clashes, is_disputed)

    remaining = trusted(facts, is_disputed)
    kept = trusted_rules(rules, is_disputed)
    prove asks_no_more(kept, remaining, rules, facts)
    var found = local_overruns(:earliest, event_count, kept, remaining)
      + local_overruns(:latest, event_count, kept, remaining)
    if found.is_empty() {
      is_fixed = List.filled(event_count, false)
      earliest = bounds.spread(:earliest, kept, remaining, is_fixed)
      latest = bounds.spread(:latest, kept, remaining, is_fixed)
      found =
        overruns(:earliest, kept, remaining, earliest) + overruns(:latest, kept, remaining, latest)
      if found.is_empty() {
        // Nothing could tighten these bounds, and they overrun nothing, so they're years that fit.
        proof ends_are_reached(earliest, :earliest, kept, remaining, is_fixed)

        // So are these.
        proof ends_are_reached(latest, :latest, kept, remaining, is_fixed)
        return Narrowed { earliest, latest, clashes, is_disputed }
      }
    }

    for clash in one_for_each_pair(found) {
      is_disputed[clash.first] = true
      is_disputed[clash.second] = true
      for other in clash.others { is_disputed[other] = true }
      clashes.push(clash)
    }
  }
}
