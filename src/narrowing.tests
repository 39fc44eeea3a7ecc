// Each of four events is 10 to 20 years after the one before.
const chain: List<Rule> = [0, 1, 2].flat_map(
  event => [
    Rule { from: event, to: event + 1, gap: 10 },
    Rule { from: event + 1, to: event, gap: -20 },
  ].map(rule => rule)
)

fn between(event: Int, earliest: Int, latest: Int) -> Fact {
  Fact { event, span: Span { earliest, latest } }
}

fn exactly(event: Int, year: Int) -> Fact { between(event, year, year) }

test "a year on the limit is allowed, and one past it clashes" {
  expect narrow(4, chain, [exactly(0, 1800), exactly(2, each(1820, 1840))]).clashes == []
  expect narrow(4, chain, [exactly(0, 1800), exactly(2, 1819)]).clashes
    == [Clash { first: 0, second: 1, rules: [0, 2] }]
  expect narrow(4, chain, [exactly(0, 1800), exactly(2, 1841)]).clashes
    == [Clash { first: 1, second: 0, rules: [3, 1] }]
}

test "a mistyped year only puts its neighbors in dispute, and the other facts are still used" {
  narrowed = narrow(4, chain, [exactly(0, 1900), exactly(1, 1815), exactly(2, 1830)])
  expect narrowed.is_disputed == [true, true, false]
  expect narrowed.earliest[0]?.year == 1790 and narrowed.latest[0]?.year == 1810
}

test "two facts about one event can clash" {
  expect narrow(4, chain, [exactly(1, 1800), exactly(1, 1801)]).clashes
    == [Clash { first: 1, second: 0, rules: [] }]
}

test "rough years that each fit the next can still clash from end to end" {
  facts = [exactly(0, 1800), between(1, 1805, 1815), exactly(2, 1816)]
  expect narrow(4, chain, facts).clashes == [Clash { first: 0, second: 2, rules: [0, 2] }]
}

test "setting facts aside can uncover another clash" {
  facts = [exactly(0, 1800), exactly(1, 1810), exactly(2, 1910), exactly(3, 1920)]
  expect narrow(4, chain, facts).clashes.map(clash => (clash.first, clash.second))
    == [(2, 1), (3, 0)]
}

// Fact 0 says that event 1 is in this span, and is just 15 years after event 0.
fn fifteen_later(earliest: Int, latest: Int, more: [Fact]) -> Narrowed {
  own = [
    Rule { from: 0, to: 1, gap: 15, part_of: 0 },
    Rule { from: 1, to: 0, gap: -15, part_of: 0 },
  ]
  narrow(4, chain + own, [Fact { ..between(1, earliest, latest), has_rules: true }] + more)
}

test "a rule that's part of a fact is set aside with it" {
  narrowed = fifteen_later(1815, 1815, [exactly(2, 1900), exactly(3, 1915)])
  expect narrowed.is_disputed == [true, true, false]
  expect narrowed.earliest[0]?.year == 1855 and narrowed.latest[0]?.year == 1885
}

test "a bound that passes along another fact's rule names that fact too" {
  narrowed = fifteen_later(1810, 1820, [exactly(0, 1800)])
  expect narrowed.latest[2] == Bound { year: 1835, fact: 1, offset: 35, rule: 3, others: [0] }
}

test "a fact that's enough by itself is named alone, even if another is preferred" {
  narrowed = fifteen_later(1815, 1815, [Fact { ..exactly(1, 1815), is_preferred: true }])
  expect narrowed.earliest[0] == Bound { year: 1800, fact: 0, offset: -15, rule: 7 }
}

test "a clash takes in a third fact only if no two are enough" {
  expect fifteen_later(1810, 1820, [exactly(0, 1800), exactly(2, 1820)]).clashes
    == [Clash { first: 1, second: 2, rules: [6, 2], others: [0] }]
  expect fifteen_later(1815, 1815, [exactly(0, 1802), exactly(1, 1815)]).clashes
    == [Clash { first: 1, second: 0, rules: [6] }]
}
