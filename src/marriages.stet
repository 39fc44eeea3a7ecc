// Finds the names that each equals sign joins.
import ./dates
import ./findings { Finding }
import ./grid { Grid }

// `number` is the 2 in "= (2) Ann".
pub data Partner { piece: Int, number: Int? }

// `remark` is a marriage date directly under the sign, where it can be worded loosely, as in
// "m. at Leeds, Easter 1825".
pub data Marriage { sign: Int, partners: List<Partner>, remark: Int? }

pub data Numbered { leading: Int?, name: Text, trailing: Int? }

// Takes the marriage numbers off a text such as "(1) Mary", "Mary (1)" or, from "=1 Mary", "1
// Mary". In "3 May 1790" the number is a day.
pub fn split_numbers(text: Str) -> Numbered {
  var numbered = Numbered { leading: none, name: text, trailing: none }
  for number in 1..=9 {
    if text.starts_with("{number} ") and dates.split_before_place(text) is not none { continue }
    if (text.strip_prefix("({number})") else text.strip_prefix("{number} ")) is some(rest) {
      numbered = Numbered { leading: number, name: rest.trim(), trailing: none }
    }
  }

  for number in 1..=9 {
    if numbered.name.strip_suffix("({number})") is some(rest) {
      return Numbered { leading: numbered.leading, name: rest.trim(), trailing: number }
    }
  }

  numbered
}

// The number in a piece that has nothing else in it.
pub fn lone_number(grid: Grid, id: Int) -> Int? {
  numbered = split_numbers("{try grid.words(id)} ")
  if numbered.name.is_empty() { numbered.leading } else { none }
}

// The name on one side of a sign. `step` is -1 for left, and 1 for right.
fn partner_beside(grid: Grid, sign: Int, step: Int) -> Partner? {
  var piece = try grid.beside(sign, step)
  apart = lone_number(grid, piece)
  if apart is not none { piece = try grid.beside(piece, step) }
  numbered = split_numbers(try grid.words(piece))
  if dates.is_marriage(numbered.name) { return none }
  (near, far) = if step > 0 {
    (numbered.leading, numbered.trailing)
  } else {
    (numbered.trailing, numbered.leading)
  }

  Partner { piece, number: apart else near else far }
}

fn remark_under(grid: Grid, sign: Int) -> Int? {
  grid.below(sign).first_where(id => {
    text = (grid.words(id) else return false).lower_ascii().trim_prefix("(").text()
    dates.mentions_year(text) and ["m.", "m ", "married"].any(word => text.starts_with(word))
  })
}

// Marriages in a row, where each shares a name with the next, as in "Mary = John = Ann".
type Chain { marriages: List<Marriage> }

// The number on the name between two marriages, or at an end of the chain.
fn Chain.number(self, name: Int) -> Int? {
  on_left = if name > 0 { @marriages[name - 1].partners[1].number } else { none }
  on_left else @marriages.get(name)?.partners[0].number
}

// In "John = (1) Mary = (2) Ann", the numbered names that end the chain all married John, the name
// before them. `step` says which end to look at. Returns the first sign that this moves.
fn Chain.fan_out(edit self, step: Int) -> Int? {
  var hub = if step > 0 { @marriages.size } else { 0 }, numbers = List<Int>()
  while @number(hub) is some(number) {
    hub -= step
    if numbers.has(number) or not 0 <= hub <= @marriages.size { return none }
    numbers.push(number)
  }

  if numbers.size < 2 { return none }
  (nearest, side) = if step > 0 { (hub, 0) } else { (hub - 1, 1) }
  piece = @marriages[nearest].partners[side].piece
  for distance, number in numbers.reversed() {
    edit partners = @marriages[nearest + distance * step].partners
    partners[side] = Partner { piece, number: none }
    partners[1 - side].number = number
  }

  @marriages[nearest + step].sign
}

pub fn Partner.is_close_to(self, sign: Int, grid: Grid) -> Bool { grid.gap(@piece, sign) < 2 }

fn lacks_name(grid: Grid, marriage: Marriage) -> Finding {
  message = if marriage.partners.is_empty() {
    "This equals sign has no name beside it. Type both spouses in its row."
  } else {
    "This equals sign has a name on only one side. Type ? for an unknown spouse."
  }

  Finding { kind: :unclear, place: grid.place(marriage.sign), message }
}

// The signs in `confined` only join those who are close to them.
pub fn find(
  grid: Grid,
  edit findings: List<Finding>,
  confined: Set<Int> = Set(),
) -> List<Marriage> {
  var chains = List<Chain>(), marriages = List<Marriage>()
  for sign, piece in grid.pieces {
    if piece.shape is not :equals { continue }
    partners = [-1, 1]
      .filter_map(step => partner_beside(grid, sign, step))
      .filter(partner => not confined.has(sign) or partner.is_close_to(sign, grid))
    marriage = Marriage { sign, partners, remark: remark_under(grid, sign) }
    if partners is [left, _] {
      if chains.last()?.marriages.last()?.partners[1].piece != left.piece {
        chains.push(Chain { marriages: [] })
      }

      chains[chains.size - 1].marriages.push(marriage)
    } else if piece.end - piece.start < 3 or confined.has(sign) {  // A longer one decorates a title.
      findings.push(lacks_name(grid, marriage))
      if not partners.is_empty() { marriages.push(marriage) }
    }
  }

  for edit chain in chains {
    for step in [1, -1] {
      sign = chain.fan_out(step) else continue
      message = "The numbered spouses in this row were all read as marrying the unnumbered person."
      findings.push(Finding { kind: :note, place: grid.place(sign), message })
    }

    // Numbers don't carry a confined sign any further.
    for edit marriage in chain.marriages {
      sign = marriage.sign
      if not confined.has(sign) { continue }
      marriage.partners.retain(partner => partner.is_close_to(sign, grid))
      if marriage.partners.size < 2 { findings.push(lacks_name(grid, marriage)) }
    }

    marriages.extend(chain.marriages)
  }

  marriages.sorted_by(marriage => marriage.sign)
}
