// Event 1 is 10 to 20 years after event 0, and event 2 is at least 5 years after event 1.
const chain: List<Rule> = [
  Rule { from: 0, to: 1, gap: 10 },
  Rule { from: 1, to: 0, gap: -20 },
  Rule { from: 1, to: 2, gap: 5 },
]

fn exactly(event: Int, year: Int) -> Fact {
  Fact { event, span: Span { earliest: year, latest: year } }
}

fn years(bounds: [Bound?]) -> List<Int?> { bounds.map(bound => bound?.year) }

test "a year spreads both ways along the rules" {
  free = [false; 3]
  expect years(spread(:earliest, chain, [exactly(0, 1800)], free)) == [1800, 1810, 1815]
  expect years(spread(:latest, chain, [exactly(0, 1800)], free)) == [1800, 1820, none]
  expect years(spread(:latest, chain, [exactly(2, 1800)], free)) == [1785, 1795, 1800]
}

test "the tightest fact is the one that's named" {
  bounds = spread(:latest, chain, [exactly(0, 1800), exactly(2, 1820)], [false; 3])
  expect bounds[1] == Bound { year: 1815, fact: 1, offset: -5, rule: 2 }
}

test "nothing spreads into a fixed event" {
  expect years(spread(:earliest, chain, [exactly(0, 1800)], [false, true, false]))
    == [1800, none, none]
}

test "of two facts that give the same bound, a preferred one is named, however far away it is" {
  var facts = [exactly(1, 1810), Fact { ..exactly(0, 1800), is_preferred: true }]
  if each(false, true) { facts.reverse() }
  expect spread(:earliest, chain, facts, [false; 3])[2] is some(bound)
    and facts[bound.fact].is_preferred
    and bound.offset == 15
  expect spread(:latest, chain, facts, [false; 3])[1] is some(tighter)
    and not facts[tighter.fact].is_preferred
}
