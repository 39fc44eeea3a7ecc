// Each of four events is 10 to 20 years after the one before.
const chain: List<Rule> = [0, 1, 2].flat_map(
  event => [
    Rule { from: event, to: event + 1, gap: 10 },
    Rule { from: event + 1, to: event, gap: -20 },
  ].map(rule => rule)
)

fn between(event: Int, earliest: Int, latest: Int) -> Fact {
  Fact { event, span: Span { earliest, latest } }
}

fn exactly(event: Int, year: Int) -> Fact { between(event, year, year) }

test "a year on the limit is allowed, and one past it clashes" {
  expect narrow(4, chain, [exactly(0, 1800), exactly(2, each(1820, 1840))]).clashes == []
  expect narrow(4, chain, [exactly(0, 1800), exactly(2, 1819)]).clashes
    == [Clash { first: 0, second: 1, rules: [0, 2] }]
  expect narrow(4, chain, [exactly(0, 1800), exactly(2, 1841)]).clashes
    == [Clash { first: 1, second: 0, rules: [3, 1] }]
}

test "a mistyped year only puts its neighbors in dispute, and the other facts are still used" {
  narrowed = narrow(4, chain, [exactly(0, 1900), exactly(1, 1815), exactly(2, 1830)])
  expect narrowed.is_disputed == [true, true, false]
  expect narrowed.earliest[0]?.year == 1790 and narrowed.latest[0]?.year == 1810
}

test "two facts about one event can clash" {
  expect narrow(4, chain, [exactly(1, 1800), exactly(1, 1801)]).clashes
    == [Clash { first: 1, second: 0, rules: [] }]
}

test "rough years that each fit the next can still clash from end to end" {
  facts = [exactly(0, 1800), between(1, 1805, 1815), exactly(2, 1816)]
  expect narrow(4, chain, facts).clashes == [Clash { first: 0, second: 2, rules: [0, 2] }]
}

test "setting facts aside can uncover another clash" {
  facts = [exactly(0, 1800), exactly(1, 1810), exactly(2, 1910), exactly(3, 1920)]
  expect narrow(4, chain, facts).clashes.map(clash => (clash.first, clash.second))
    == [(2, 1), (3, 0)]
}
