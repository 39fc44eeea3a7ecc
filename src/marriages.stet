// Finds the names that each equals sign joins.
import ./findings { Finding }
import ./grid { Grid }
import ./kinship
import ./text/marriage_dates
import ./text/marriage_numbers

// Where a name's number is, as seen from a sign.
pub type Placing =
  | facing        // on the sign's side of the name
  | behind        // on the other side, if there's one at all
  | at_next_sign  // by itself, between the name and another sign

// `number` is the 2 in "= (2) Ann". `lone_numbers` has the pieces beside the name that are only a
// number, whether or not `number` came from one.
pub data Partner { piece: Int, number: Int?, placing: Placing, lone_numbers: List<Int> }

// `date_under_sign` is the piece of a marriage date that's directly under the sign, where it can be
// worded loosely.
pub data Marriage { sign: Int, partners: List<Partner>, date_under_sign: Int? }

// The labels of the spouses, from left to right.
pub fn Marriage.spouse_labels(self, label_of_piece: Map<Int, Int>) -> List<Int> {
  @partners.map(partner => label_of_piece[partner.piece])
}

// All the marriages on the charts, in the order of their signs, and the pieces that they take up.
pub type Marriages {
  pub readonly all: List<Marriage>,
  pub readonly signs: Set<Int>,
  pub readonly spouses: Set<Int>,
  pub readonly lone_numbers: Set<Int>,  // those that go with a spouse in their row
}
  claim every piece in @spouses { kinship.is_spouse(piece, @all) }

// `beside_signs` has all the names that were found beside a sign, even if it didn't join them.
fn Marriages.new(take all: List<Marriage>, beside_signs: [Partner]) -> Marriages {
  signs = Set.of(all.map(marriage => marriage.sign))
  spouses = Set.of(all.flat_map(marriage => marriage.partners.map(partner => partner.piece)))
  var lone_numbers = Set<Int>()
  for partner in beside_signs {
    if spouses.has(partner.piece) { lone_numbers.extend(partner.lone_numbers) }
  }

  Marriages { all, signs, spouses, lone_numbers }
}

// The number in a piece that has nothing else in it.
pub fn lone_number(grid: Grid, id: Int) -> marriage_numbers.Lone? {
  lone = try marriage_numbers.lone(try grid.words(id))
  if lone.form == :before_marks { none } else { lone }
}

// The piece that's a bracketed number, two spaces after a name.
fn number_after(grid: Grid, name: Int) -> Int? {
  next = try grid.beside(name, 1)
  if grid.gap(name, next) == 2 and lone_number(grid, next)?.form == :bracketed {
    next
  } else {
    none
  }
}

// The name on one side of a sign. `step` is -1 for left, and 1 for right.
fn partner_beside(grid: Grid, sign: Int, step: Int) -> Partner? {
  nearest = try grid.beside(sign, step)
  between = lone_number(grid, nearest)?.number
  piece = if between is none { nearest } else { try grid.beside(nearest, step) }
  numbered = marriage_numbers.split(try grid.words(piece))
  if marriage_dates.is_marriage(numbered.name) { return none }

  after = number_after(grid, piece)
  var lone_numbers = List<Int>()
  if between is not none { lone_numbers.push(nearest) }
  if after is some(id) { lone_numbers.push(id) }

  (near, far) = if step > 0 {
    (numbered.leading, numbered.trailing)
  } else {
    (numbered.trailing, numbered.leading)
  }

  (number, placing): (Int?, Placing) = if (between else near) is some(facing) {
    (facing, :facing)
  } else if step > 0 and far is none and after is some(id) {
    is_at_sign = grid.beside(id, 1) is some(next) and grid.is_sign(next)
    (lone_number(grid, id)?.number, if is_at_sign { :at_next_sign } else { :behind })
  } else {
    (far, :behind)
  }

  Partner { piece, number, placing, lone_numbers }
}

fn date_under(grid: Grid, sign: Int) -> Int? {
  grid.below(sign)
    .first_where(id => grid.words(id) is some(text) and marriage_dates.is_loose_marriage(text))
}

// Marriages in a row, where each shares a name with the next, as in "Mary = John = Ann".
type Chain { marriages: List<Marriage> }

// A name's part in the marriage on one side of it. The names of a chain count from 0.
fn Chain.partner(self, name: Int, step: Int) -> Partner? {
  if step > 0 { @marriages.get(name)?.partners[0] } else { @marriages.get(name - 1)?.partners[1] }
}

// A name's number. If it has two, it's the one on the side that `step` gives.
fn Chain.number(self, name: Int, step: Int) -> Int? {
  @partner(name, step)?.number else @partner(name, -step)?.number
}

fn Chain.is_numbered_on_both_sides(self, name: Int) -> Bool {
  [-1, 1].all(step => @partner(name, step)?.placing == :facing)
}

// In "John = (1) Mary = (2) Ann", both married John, the `hub`. `numbers` has those of his spouses,
// on the side that `step` gives.
type Fan { hub: Int, step: Int, numbers: List<Int> }

// The numbers have to count up, unless they end the chain and are all different.
fn Chain.fan(self, hub: Int, step: Int) -> Fan? {
  if @number(hub, step) is not none { return none }
  var numbers = List<Int>(), last = hub
  while not @is_numbered_on_both_sides(last) and @number(last + step, -step) is some(number) {
    numbers.push(number)
    last += step
  }

  if @partner(last, step) is not none or Set.of(numbers).size < numbers.size {
    var count = 1
    while count < numbers.size and numbers[count] > numbers[count - 1] { count += 1 }
    numbers.truncate(count)
  }

  if numbers.size < 2 { none } else { Fan { hub, step, numbers } }
}

// The position in the chain of the marriage that has so many names between it and the hub.
fn Fan.marriage(self, passed: Int) -> Int {
  if @step > 0 { @hub + passed } else { @hub - 1 - passed }
}

// Which of that marriage's partners is on the hub's side.
fn Fan.inner(self) -> Int {
  if @step > 0 { 0 } else { 1 }
}

// Marries the spouses of each fan to its hub. Returns the first sign that each fan moves.
fn Chain.fan_out(edit self) -> List<Int> {
  var fans = List<Fan>()
  for step in [1, -1] {
    for hub in 0..=@marriages.size { fans.push(@fan(hub, step) else continue) }
  }

  // The last spouse's number is the hub's, and says nothing of their next marriage.
  for fan in fans {
    if @is_numbered_on_both_sides(fan.hub + fan.step * fan.numbers.size) { continue }
    edit next = @marriages.get(fan.marriage(fan.numbers.size)) else continue
    next.partners[fan.inner()].number = none
  }

  for fan in fans {
    hub = copy @marriages[fan.marriage(0)].partners[fan.inner()]
    for passed, number in fan.numbers {
      edit partners = @marriages[fan.marriage(passed)].partners
      partners[fan.inner()] = hub
      partners[1 - fan.inner()].number = number
    }
  }

  fans.map(fan => @marriages[fan.marriage(1)].sign)
}

pub fn Partner.is_close_to(self, sign: Int, grid: Grid) -> Bool { grid.gap(@piece, sign) < 2 }

fn lacks_name(grid: Grid, marriage: Marriage) -> Finding {
  message = if marriage.partners.is_empty() {
    "This equals sign has no name beside it. Type both spouses in its row."
  } else {
    "This equals sign has a name on only one side. Type ? for an unknown spouse."
  }

  Finding { kind: :unclear, place: grid.place(marriage.sign), message }
}

// The signs in `confined` only join those who are close to them.
pub fn find(grid: Grid, edit findings: List<Finding>, confined: Set<Int> = Set()) -> Marriages {
  var chains = List<Chain>(), marriages = List<Marriage>(), beside_signs = List<Partner>()
  for sign, piece in grid.pieces {
    if piece.shape is not :equals { continue }
    var partners = [-1, 1].filter_map(step => partner_beside(grid, sign, step))
    beside_signs.extend(partners)
    if confined.has(sign) { partners.retain(partner => partner.is_close_to(sign, grid)) }
    marriage = Marriage { sign, partners, date_under_sign: date_under(grid, sign) }
    if partners is [left, _] {
      if chains.last()?.marriages.last()?.partners[1].piece != left.piece {
        chains.push(Chain { marriages: [] })
      }

      chains[chains.size - 1].marriages.push(marriage)
    } else if piece.end - piece.start < 3 or confined.has(sign) {  // A longer one decorates a title.
      findings.push(lacks_name(grid, marriage))
      if not partners.is_empty() { marriages.push(marriage) }
    }
  }

  for edit chain in chains {
    for sign in chain.fan_out() {
      message = "The numbered spouses in this row were all read as marrying the unnumbered person."
      findings.push(Finding { kind: :note, place: grid.place(sign), message })
    }

    // Numbers don't carry a confined sign any further.
    for edit marriage in chain.marriages {
      sign = marriage.sign
      if not confined.has(sign) { continue }
      marriage.partners.retain(partner => partner.is_close_to(sign, grid))
      if marriage.partners.size < 2 { findings.push(lacks_name(grid, marriage)) }
    }

    marriages.extend(chain.marriages)
  }

  Marriages.new(marriages.sorted_by(marriage => marriage.sign), beside_signs)
}
