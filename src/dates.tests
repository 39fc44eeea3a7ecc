import ./text/parser

test "a date allows the years that its wording does" {
  spans = ["1800", "c. 1800", "bef. 1800", "aft. 1800"]
    .flat_map(text => parser.parse(text) else [])
    .map(date => date.span(3))
  expect spans == [
    Span { earliest: 1800, latest: 1800 },
    Span { earliest: 1797, latest: 1803 },
    Span { earliest: none, latest: 1800 },
    Span { earliest: 1800, latest: none },
  ]
}
