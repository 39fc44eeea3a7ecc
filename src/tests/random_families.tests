// Draws random families as charts, and checks what's read back from them.
import random
import ../family { Tree }
import ../grid { Sheet }
import ../helpers { any_caption, printed, tree_of_sheets }

// Everyone is called John or Mary, and is told apart by the year under the name. `parents` has the
// years of each person's parents, and `signs` and `marriage_dates` go by a couple's years.
type Typist {
  rng: random.Rng,
  sheets: List<List<List<u8>>> = [],
  parents: Map<Int, List<Int>> = Map(),
  signs: Map<List<Int>, Spot> = Map(),
  marriage_dates: Map<List<Int>, Text> = Map(),
  marks: Int = 0,
}

type Spot { sheet: Int, row: Int, column: Int }

fn Spot.moved(self, down: Int, right: Int) -> Spot {
  Spot { sheet: @sheet, row: @row + down, column: @column + right }
}

fn Typist.put(edit self, at: Spot, text: Str) {
  edit rows = @sheets[at.sheet]
  if rows.size <= at.row { rows.grow_to(at.row + 1, []) }
  edit row = rows[at.row]
  for offset, byte in text.bytes {
    if row.size <= at.column + offset { row.grow_to(at.column + offset + 1, ' ') }

    // Where two lines cross, either one may show.
    is_crossing = row[at.column + offset] != ' ' and byte != '+'
    if not (is_crossing and @rng.chance(0.5)) { row[at.column + offset] = byte }
  }
}

fn Typist.new_sheet(edit self) -> Spot {
  @sheets.push([])
  Spot { sheet: @sheets.size - 1, row: 0, column: 0 }
}

// The first marks are plain letters, and the very first could be taken for parts of a date.
fn Typist.new_mark(edit self) -> Text {
  (round, letter) = (@marks / 26, Char("BDMCAEFGHIJKLNOPQRSTUVWXYZ"[@marks % 26]))
  @marks += 1
  if round == 0 { "({letter})" } else { "({letter}{round})" }
}

fn Typist.new_person(edit self, parents: [Int]) -> Int {
  year = 1000 + @parents.size
  @parents[year] = parents.sorted()
  year
}

fn Typist.label(edit self, at: Spot, year: Int) {
  @put(at, if year % 3 == 0 { "Mary" } else { "John" })
  @put(at.moved(1, 0), "{year}")
}

// Draws a line down from `top` to a bar in `bar_row`, and from there to children who begin at `at`.
// Returns the first free column.
fn Typist.children(
  edit self,
  top: Spot,
  bar_row: Int,
  at: Spot,
  parents: [Int],
  depth: Int,
) -> Int {
  var columns: List<Int> = [top.column], free = at.column
  for row in top.row..bar_row { @put(Spot { ..top, row }, "|") }
  for _ in 0..@rng.between(1, 3) {
    child = @new_person(parents)
    (column, end) = @person(Spot { ..at, column: free }, child, depth - 1)
    for row in bar_row + 1..at.row { @put(Spot { ..at, row, column }, "|") }
    columns.push(column)
    free = end
  }

  columns.sort()
  for column in columns[0]..=columns[columns.size - 1] {
    @put(Spot { ..at, row: bar_row, column }, if columns.has(column) { "+" } else { "-" })
  }

  free
}

// Draws someone with up to two spouses, and their descendants. Either couple's children may come
// first, so they're often under the other couple. Returns a column of the name, and the first free
// column.
fn Typist.person(edit self, at: Spot, year: Int, depth: Int) -> (Int, Int) {
  if depth > 0 and @rng.chance(0.2) {
    (mark, other) = (@new_mark(), @new_sheet())
    @label(at, year)
    @put(at.moved(2, 0), mark)
    (column, _) = @person_here(other.moved(1, 0), year, depth)
    @put(Spot { ..other, column: column - 1 }, mark)
    return (at.column + 1, at.column + 7)
  }

  @person_here(at, year, depth)
}

fn Typist.person_here(edit self, at: Spot, year: Int, depth: Int) -> (Int, Int) {
  spouses = if depth > 0 { @rng.below(3) } else { 0 }
  own = if spouses == 2 { 7 } else { 0 }
  @label(at.moved(0, own), year)
  var sides = List.filled_by(spouses, side => side), free = at.column
  @rng.shuffle(edit sides)
  for turn, side in sides {
    spouse = @new_person([])
    @label(at.moved(0, if spouses == 2 { 14 * side } else { 7 }), spouse)
    sign = at.moved(0, 5 + 7 * side)
    @put(sign, "=")
    @signs[[year, spouse].sorted()] = sign
    if @rng.chance(0.3) {
      (mark, other) = (@new_mark(), @new_sheet())
      @put(sign.moved(1, 0), "|")
      @put(sign.moved(2, -1), mark)
      @put(other.moved(0, 4), mark)
      _ = @children(other.moved(1, 5), 2, other.moved(4, 0), [year, spouse], depth)
    } else {
      first = Spot { ..at, row: at.row + 8, column: free }
      free = @children(sign.moved(1, 0), at.row + 4 + 2 * turn, first, [year, spouse], depth)
    }
  }

  (at.column + own + 1, max(free, at.column + 7 * (spouses + 1)))
}

const worded_dates: List<Text> = ["m. #", "m #", "M.#", "(m. #)", "married May #", "m. # at Ely"]

const bare_dates: List<Text> = [
  "#", "(#)", "[#]", "c. #", "#?", "May #", "3 May #", "3/5/#", "# Ely", "#, Ely", "# at Ely",
  "(#) Ely",
]

// Types a date that no other couple has over the upright at `at`, if there's room for it.
fn Typist.marriage_date(edit self, at: Spot, couple: [Int], wordings: [Text]) {
  wording = wordings[@rng.below(wordings.size)]
  text = wording.replace("#", "{couple[1]}")
  start = at.column - @rng.below(min(text.size, at.column + 1))

  // Each name reaches five columns from the sign, and a bare date that covers one is a birth.
  covers_name = start <= at.column - 5 or start + text.size > at.column + 5
  if covers_name and bare_dates.has(wording) { return }
  edit row = @sheets[at.sheet][at.row]
  if any column in start - 2..start + text.size + 2 {
    column != at.column and (row.get(column) else ' ') != ' '
  } {
    return
  }

  if row.size < start + text.size { row.grow_to(start + text.size, ' ') }
  for offset, byte in text.bytes { row[start + offset] = byte }
  @marriage_dates[couple] = text
}

// Opens a new row under each row of couples, and types marriage dates in it. It may come before
// their years, or after them and over an upright, a mark or a bar.
fn Typist.add_marriage_dates(edit self, wordings: [Text]) {
  rows = @signs.entry_list()
    .sorted_by(sign => -sign.value.row)
    .group_by(sign => (sign.value.sheet, sign.value.row))
  for (sheet, sign_row), signs in rows {
    row = sign_row + @rng.between(1, 4)
    below = @sheets[sheet].get(row) else continue
    uprights =
      @sheets[sheet][row - 1].map(byte => if byte is '|' | '=' { u8('|') } else { u8(' ') })

    // A person's own mark has to stay directly under their year.
    if any column in 0..below.size { below[column] == '(' and uprights.get(column + 1) != '|' } {
      continue
    }

    @sheets[sheet].insert(row, uprights)
    for sign in signs {
      if uprights.get(sign.value.column) == '|' {
        @marriage_date(Spot { ..sign.value, row }, sign.key, wordings)
      }
    }

    if @sheets[sheet][row] == uprights { _ = @sheets[sheet].remove(row) }  // No date had room.
  }
}

fn random_family(seed: u32) -> Typist {
  var typist = Typist { rng: random.new(seed) }
  (start, top) = (typist.new_sheet(), typist.new_person([]))
  _ = typist.person_here(start, top, 3)
  typist
}

fn Typist.read_back(edit self) -> Tree {
  var sheets = @sheets.map(rows => {
    Sheet { file: "a", text: rows.map(row => row.utf8_lossy()).join("\n") }
  })

  @rng.shuffle(edit sheets)
  tree_of_sheets(sheets)
}

fn parents_years(tree: Tree, person: family.Person) -> List<Int> {
  parents = tree.families[person.parents else return []].parents
  parents.map(parent => Int(tree.people[parent].dates[0].date.year)).sorted()
}

fn Typist.check_read_back(edit self) {
  tree = @read_back()
  expect tree.findings.all(finding => finding.kind == :note)
  expect tree.people.size == @parents.size
  for person in tree.people {
    expect parents_years(tree, person) == @parents[person.dates[0].date.year]
  }

  for couple in tree.families {
    years = couple.parents.map(parent => Int(tree.people[parent].dates[0].date.year)).sorted()
    expect couple.dates.map(date => date.text).join("; ") == (@marriage_dates.get(years) else "")
  }

  // These years contradict each other all over, and every one still comes out as it was written.
  history = printed(tree)
  for year, _ in @parents { expect history.count("   Born {year}") == 1 }
}

test "a random family is read back from its charts, in any order" (seed: u32) {
  var typist = random_family(seed)
  typist.check_read_back()
}

test "marriage dates go to their own couples, and change nothing else" (seed: u32) {
  var typist = random_family(seed)
  typist.add_marriage_dates(worded_dates)
  typist.check_read_back()
}

test "bare marriage dates go to their own couples, alone or among worded ones" (
  seed: u32,
  is_mixed: Bool,
) {
  var typist = random_family(seed)
  typist.add_marriage_dates(if is_mixed { bare_dates + worded_dates } else { bare_dates })
  typist.check_read_back()
}

// Pastes the sheets side by side on one, each a few rows up or down, so that anything can come to
// be beside anything else.
fn Typist.paste_together(edit self) {
  var pasted = List<List<u8>>(), width = 0
  @rng.shuffle(edit @sheets)
  for rows in @sheets {
    (top, left) = (@rng.below(4), width)
    if pasted.size < top + rows.size { pasted.grow_to(top + rows.size, []) }
    for at, row in rows {
      pasted[top + at].grow_to(left, ' ')
      pasted[top + at].extend(row)
      width = max(width, left + row.size + 2)
    }
  }

  @sheets = [pasted]
}

test "nothing that's beside a marriage date changes how it's read" (seed: u32, is_bare: Bool) {
  var typist = random_family(seed)
  typist.add_marriage_dates(if is_bare { bare_dates } else { worded_dates })
  typist.paste_together()
  typist.check_read_back()
}

fn Typist.byte_at(self, at: Spot) -> u8 { @sheets[at.sheet].get(at.row)?.get(at.column) else ' ' }

// Rubs out one stroke of a line, or one mark, and returns where it was.
fn Typist.rub_out(edit self) -> Spot? {
  var spots = List<Spot>()
  for sheet, rows in @sheets {
    for row, bytes in rows {
      for column, byte in bytes {
        if byte is '|' | '+' | '-' | '(' { spots.push(Spot { sheet, row, column }) }
      }
    }
  }

  at = try @rng.choice(spots)
  edit row = @sheets[at.sheet][at.row]
  size = if row[at.column] == '(' { row[at.column..].find_or_end(')') + 1 } else { 1 }
  for column in at.column..at.column + size { row[column] = ' ' }
  at
}

test "a gap gives nobody the wrong parents, and a line that it cuts is reported" (seed: u32) {
  var typist = random_family(seed)
  _ = typist.rub_out()
  typist.check_no_wrong_parents()
}

fn Typist.check_no_wrong_parents(edit self) {
  tree = @read_back()
  is_reported = tree.findings.any(finding => finding.kind == :unclear)
  for person in tree.people {
    parents = parents_years(tree, person)
    expect parents == @parents[person.dates[0].date.year] or (parents.is_empty() and is_reported)
  }
}

// Draws a line through these corners, which are each a row and a column.
fn Typist.zigzag(edit self, corners: [(Int, Int)]) {
  for at in 1..corners.size {
    (from, to) = (corners[at - 1], corners[at])
    for row in from.0 + 1..to.0 { @put(Spot { sheet: 0, row, column: to.1 }, "|") }
    for column in min(from.1, to.1) + 1..max(from.1, to.1) {
      @put(Spot { sheet: 0, row: to.0, column }, "-")
    }

    if at < corners.size - 1 { @put(Spot { sheet: 0, row: to.0, column: to.1 }, "+") }
  }
}

// Three couples' lines cross each other on the way to their children, often with no room between
// one crossing or corner and the next.
fn tangle(seed: u32) -> Typist {
  var typist = Typist { rng: random.new(seed) }
  sheet = typist.new_sheet()
  var uppers = [2, 3, 4, 5], lowers = [6, 7, 8, 9], middles = [20, 21, 22, 23], ends = [1, 18, 25]
  typist.rng.shuffle(edit uppers)
  typist.rng.shuffle(edit lowers)
  typist.rng.shuffle(edit middles)
  typist.rng.shuffle(edit ends)
  for at in 0..3 {
    couple = [typist.new_person([]), typist.new_person([])]
    sign = 5 + 14 * at
    typist.label(sheet.moved(0, sign - 5), couple[0])
    typist.put(sheet.moved(0, sign), "=")
    typist.label(sheet.moved(0, sign + 2), couple[1])
    typist.label(sheet.moved(11, ends[at]), typist.new_person(couple))
    typist.zigzag([
      (0, sign),
      (uppers[at], sign),
      (uppers[at], middles[at]),
      (lowers[at], middles[at]),
      (lowers[at], ends[at]),
      (11, ends[at]),
    ])
  }

  typist
}

test "crowded lines give nobody the wrong parents" (seed: u32) {
  var typist = tangle(seed)
  typist.check_no_wrong_parents()
}

// Here a gap can leave a crossing just like a junction, so only the report is certain.
test "a gap in crowded lines is reported if it changes anyone's parents" (seed: u32) {
  var typist = tangle(seed)
  gap = typist.rub_out() else panic("there are strokes")

  // That leaves a faultless chart, of a couple with no children over another couple's bar.
  if gap.row == 1 and typist.byte_at(gap.moved(1, 0)) == '-' { return }
  tree = typist.read_back()
  expect tree.findings.any(finding => finding.kind == :unclear)
    or tree.people.all(
      person => parents_years(tree, person) == typist.parents[person.dates[0].date.year]
    )
}

// Types a stroke that isn't known in place of one that is, and returns whether it had room to stand
// apart from any words.
fn Typist.mistype_stroke(edit self) -> Bool {
  at = @rub_out() else return false
  has_room = [-2, -1, 1, 2].all(right => @byte_at(at.moved(0, right)) is ' ' | '|' | '+' | '-')
  @sheets[at.sheet][at.row][at.column] = ":/\\v"[@rng.below(4)]
  has_room
}

test "a stroke that isn't known is reported, and makes no name and no wrong parents" (seed: u32) {
  var typist = if each(true, false) { random_family(seed) } else { tangle(seed) }
  if not typist.mistype_stroke() { return }
  tree = typist.read_back()
  expect tree.people.all(person => person.name is "John" | "Mary" and person.remarks.is_empty())
  expect tree.findings.any(finding => finding.kind == :unclear)
  typist.check_no_wrong_parents()
}

test "an unknown stroke under the corner of a crowded line makes no wrong parents" {
  var typist = tangle(10005)
  expect typist.mistype_stroke()
  typist.check_no_wrong_parents()
}

test "a random family is read back with any caption on each mark that ends a row" (seed: u32) {
  var typist = random_family(seed), rng = random.new(seed)
  for edit rows in typist.sheets {
    for at in 0..rows.size {
      text = " {any_caption(edit rng)}"
      is_clear = [at - 1, at + 1].all(near => (rows.get(near)?.size else 0) <= rows[at].size + 1)
      if rows[at].last() == ')' and is_clear { rows[at].extend(text) }
    }
  }

  typist.check_read_back()
  expect typist.read_back().people.all(person => person.name is "John" | "Mary")
}
