import ./helpers { grid_of }

fn couples(text: Str) -> Text {
  chart = grid_of(text)
  var found = List<Finding>()
  shown = find(chart, edit found).all.map(marriage => {
    names = marriage.partners.map(partner => {
      name = marriage_numbers.split(chart.words(partner.piece) else "").name
      if partner.number is some(number) { "{name}#{number}" } else { name }
    })

    names.join("+")
      + if marriage.date_under_sign is some(id) { " {chart.words(id) else ""}" } else { "" }
  })

  (shown + found.map(finding => "{finding.kind.name} {finding.place}")).join(", ")
}

test couples {
  "John = Mary   Tom     = Sue"         => "John+Mary, Tom+Sue"
  "Mary = John = Ann"                   => "Mary+John, John+Ann"
  "Tom = Mary = John = Ann"             => "Tom+Mary, Mary+John, John+Ann"
  "Mary (1) = John = (2) Ann"           => "Mary#1+John, John+Ann#2"
  "(1) Mary = John = Ann (2)"           => "Mary#1+John, John+Ann#2"
  "Mary  (1)  = John =2 Ann"            => "Mary#1+John, John+Ann#2"
  "Mary = (1) John (2) = Ann"           => "Mary+John#1, John#2+Ann"
  "John (2) = (1) Mary"                 => "John#2+Mary#1"
  "John = (2) Mary = (2) Bob"           => "John+Mary#2, Mary#2+Bob#2"
  "John = (1) Mary = (2) Ann"           => "John+Mary#1, John+Ann#2, note a:1:17"
  "Ann (2) = Mary (1) = John"           => "Ann#2+John, Mary#1+John, note a:1:9"
  "Sue (1) = John = (2) Mary = (3) Ann" => "Sue#1+John, John+Mary#2, John+Ann#3, note a:1:27"
  "Al = (1) Bo = (2) Di = (1) Ed"       => "Al+Bo#1, Al+Di#2, Di+Ed#1, note a:1:13"
  "Al = Bo (1) = Di (2) = Ed"           => "Al+Bo#1, Al+Di#2, Di+Ed, note a:1:13"
  "Al = (1) Bo = (2) Di (1) = (3) Ed"   => "Al+Bo#1, Al+Di#2, Di#1+Ed#3, note a:1:13"
  "Al = (2) Bo = (3) Di = (1) Ed"       => "Al+Bo#2, Al+Di#3, Al+Ed#1, note a:1:13"
  "Al = (2) Bo = (1) Di = (1) Ed"       => "Al+Bo#2, Bo#2+Di#1, Di#1+Ed#1"
  "Al = (1) Bo = (2) Di = (1) Ed = Jo"  => "Al+Bo#1, Al+Di#2, Di#2+Jo, Ed#1+Jo, note a:1:13, note a:1:22"
  "Bob (2) = (1) Ann (2) = John"        => "Bob#2+Ann#1, Ann#2+John"
  "John = Mary\n  m. 1825"              => "John+Mary m. 1825"
  "John = | Mary"                       => "John, unclear a:1:6"
  "=== The Ashbys ===\n=========="      => ""
}
