// Finds the facts that contradict each other, and narrows every event's year from the rest.
import ./bounds { Bound, Fact, Rule, Side, are_sound }
import ./dates { Span }

// Following `rules` from the earliest year of fact `first` leads past the latest year of fact
// `second`. With no rules, they're facts about the same event.
pub data Clash { first: Int, second: Int, rules: List<Int> }

// The bounds are by event, and `is_disputed` is by fact.
pub data Narrowed {
  earliest: List<Bound?>,
  latest: List<Bound?>,
  clashes: List<Clash>,
  is_disputed: List<Bool>,
}

// The rules that led to an event's bound, from the event back to the fact.
fn trail(side: Side, rules: [Rule], found: [Bound?], event: Int) -> List<Int> {
  var passed = List<Int>(), at = event
  while found[at]?.rule is some(rule) {
    passed.push(rule)
    at = side.step(rules[rule]).from
  }

  passed
}

fn clash_of(side: Side, source: Int, target: Int, backward_rules: [Int]) -> Clash {
  match side {
    :earliest => Clash { first: source, second: target, rules: backward_rules.reversed() }
    :latest => Clash { first: target, second: source, rules: backward_rules }
  }
}

// Finds the facts that one side's bounds overrun. With `is_local`, bounds stop at each event that
// has a fact to test, so a mistyped year only clashes with its nearest dated relatives.
fn overruns(
  side: Side,
  event_count: Int,
  rules: [Rule],
  facts: [Fact],
  is_local: Bool,
) -> List<Clash> {
  var limits = List.filled(event_count, List<(Int, Int)>())
  for index, fact in facts {
    if side.opposite.of(fact.span) is some(year) { limits[fact.event].push((index, year)) }
  }

  found = bounds.spread(side, rules, facts, limits.map(each => is_local and not each.is_empty()))
  var clashes = List<Clash>()
  for event, event_limits in limits {
    bound = found[event] else continue
    for (fact, year) in event_limits {
      if bound.rule is none and side.is_tighter(bound.year, year) {
        clashes.push(clash_of(side, bound.fact, fact, []))
      }
    }
  }

  for index, rule in rules {
    step = side.step(rule)
    bound = found[step.from] else continue
    for (fact, year) in limits[step.to] {
      if side.is_tighter(bound.year + step.years, year) {
        clashes.push(
          clash_of(side, bound.fact, fact, [index] + trail(side, rules, found, step.from))
        )
      }
    }
  }

  clashes
}

// Returns one clash for each pair of facts, and only looks further if there are no local ones.
fn find_clashes(event_count: Int, rules: [Rule], facts: [Fact]) -> List<Clash> {
  var clashes = List<Clash>(), pairs = Set<(Int, Int)>()
  for is_local in [true, false] {
    all = Side.all.flat_map(side => overruns(side, event_count, rules, facts, is_local))
    for clash in all.sorted_by(each => each.rules.size) {
      if pairs.add((clash.first, clash.second)) { clashes.push(clash) }
    }

    if not clashes.is_empty() { break }
  }

  clashes
}

// A disputed fact keeps its position, and says nothing.
fn trusted(facts: [Fact], is_disputed: [Bool]) -> List<Fact> {
  List.filled_by(facts.size, index => {
    if is_disputed[index] {
      Fact { ..facts[index], span: Span { earliest: none, latest: none } }
    } else {
      facts[index]
    }
  })
}

spec fn are_marked(clashes: [Clash], is_disputed: [Bool]) -> Bool {
  every clash in clashes {
    is_disputed.get(clash.first) == true and is_disputed.get(clash.second) == true
  }
}

// Nobody can tell which of two clashing facts is wrong, so both are set aside. That can uncover
// more clashes, between the facts on either side of them. The rules mustn't contradict each other.
pub fn narrow(event_count: Int, rules: [Rule], facts: [Fact]) -> Narrowed {
  // Each bound names a fact, and holds whenever that fact and the rules do.
  claim are_sound(result.earliest, :earliest, rules, facts)
  claim are_sound(result.latest, :latest, rules, facts)

  // Both facts of a clash are disputed, and no bound comes from a disputed fact.
  claim are_marked(result.clashes, result.is_disputed)

  claim every found in result.earliest {
    if found is some(bound) { not result.is_disputed[bound.fact] }
  }

  claim every found in result.latest {
    if found is some(bound) { not result.is_disputed[bound.fact] }
  }

  var clashes = List<Clash>(), is_disputed = List.filled(facts.size, false)
  loop {
    found = find_clashes(event_count, rules, trusted(facts, is_disputed))
    if found.is_empty() { break }
    for clash in found {
      is_disputed[clash.first] = true
      is_disputed[clash.second] = true
      clashes.push(clash)
    }
  }

  (remaining, is_fixed) = (trusted(facts, is_disputed), List.filled(event_count, false))
  Narrowed {
    earliest: bounds.spread(:earliest, rules, remaining, is_fixed),
    latest: bounds.spread(:latest, rules, remaining, is_fixed),
    clashes,
    is_disputed,
  }
}
