// Follows the columns under each equals sign, to find whose each marriage date is.
import ./grid { Grid }
import ./kinship
import ./marriages { Marriage }
import ./open_labels { OpenLabels }
import ./stubs
import ./text/locations
import ./text/marks
import ./text/marriage_dates
import ./text/unfinished_dates

// The rows under a marriage's sign, as far as each holds the couple's upright or their own words.
type Stem { marriage: Int, uprights: List<Int> = [], dates: List<Int> = [] }

pub type Stems {
  // By piece, the marriages whose stems reach a marriage date. A stray date has none.
  pub readonly marriages_of_date: Map<Int, List<Int>> = Map(),
  // By piece, the marriage of each upright that's between its sign and its date.
  pub readonly marriage_of_upright: Map<Int, Int> = Map(),
  // The bare marriage dates that an upright ends at. Each is a child after all, if what's under it
  // turns out to be someone else's line.
  pub readonly tentative: List<Int> = [],
  // The unknown strokes that a stem ends at, where its upright should be.
  pub readonly unknown_strokes: Set<Int> = Set(),
  people: Set<Int>,              // pieces that stand for someone, even if they're just a date
  dated_rows: Set<Int> = Set(),  // where a stem reaches a marriage date
  crossed: Set<Int> = Set(),     // the marriage dates that another line comes down on
  open: List<Stem> = [],         // those that reach `row`
  row: Int = -1,
  next_marriage: Int = 0,
}

pub fn Stems.new(take people: Set<Int>) -> Stems { Stems { people } }

pub fn Stems.add_stray(edit self, date: Int) { @marriages_of_date[date] = [] }

// The pieces above the columns `start..end` of a row, past any rows that couples' marriage dates
// take up. Such a row parts everyone's name from their dates, and not only that couple's.
pub fn Stems.above(self, grid: Grid, row: Int, start: Int, end: Int) -> List<Int> {
  var upper = row - 1
  while @dated_rows.has(upper) and grid.within(upper, start, end).all(id => @reaches(id)) {
    upper -= 1
  }

  grid.within(upper, start, end)
}

// The marriage whose line may go on from any column of a date, since no other line meets that date.
pub fn Stems.sole_marriage(self, date: Int) -> Int? {
  if @marriages_of_date.get(date) is some([only]) and not @crossed.has(date) { only } else { none }
}

// The marriage whose line goes straight through a date, from its sign to the columns `start..end`.
pub fn Stems.marriage_through(
  self,
  grid: Grid,
  couples: [Marriage],
  date: Int,
  start: Int,
  end: Int,
) -> Int? {
  over = (try @marriages_of_date.get(date)).filter(marriage => {
    sign = grid.pieces[couples[marriage].sign]
    sign.start < end and start < sign.end
  })

  if over is [only] { only } else { none }
}

// The marriage whose date a lone mark hangs from. Only the mark's own columns count, since its
// caption may run on under another couple's date.
pub fn Stems.marriage_over_mark(self, grid: Grid, couples: [Marriage], id: Int) -> Int? {
  row = grid.pieces[id].row - 1
  if not @dated_rows.has(row) { return none }
  mark = try stubs.lone_mark(grid, id)
  [date] = grid.within(row, mark.start, mark.end) else return none
  straight = @marriage_through(grid, couples, date, mark.start, mark.end)
  if grid.is_beside_line(id) { straight } else { straight else @sole_marriage(date) }
}

pub fn Stems.reaches(self, date: Int) -> Bool { @marriages_of_date.get(date) is some([_, ..]) }

fn under_sign(grid: Grid, marriage: Marriage, row: Int) -> List<Int> {
  grid.within(row, grid.pieces[marriage.sign].start, grid.pieces[marriage.sign].end)
}

fn is_upright(grid: Grid, id: Int) -> Bool {
  grid.stroke(id) is some(stroke) and stroke.up == :reaches and stroke.down == :reaches
}

// Whether a stroke, known or not, or a lone mark is directly under a piece.
fn Stems.has_line_under(self, grid: Grid, id: Int) -> Bool {
  grid.below(id).any(lower => {
    if grid.stroke(lower) is some(stroke) { return stroke.up != :closed }
    if grid.is_unknown_stroke(lower) { return true }
    mark = stubs.lone_mark(grid, lower) else return false
    not @people.has(lower) and grid.within(grid.pieces[id].row, mark.start, mark.end).has(id)
  })
}

// Whether a bare date that a stem reaches is about one person, and isn't the couple's.
fn Stems.is_personal(
  self,
  grid: Grid,
  labels: OpenLabels,
  stem: Stem,
  sign: Int,
  date: Int,
) -> Bool {
  // Under an upright it's in no spouse's label, so it doesn't matter how far its place runs on.
  typed = grid.words(date) else ""
  covering = if grid.hangs(date) { locations.bare_before_place(typed) else typed } else { typed }
  (start, end) = grid.columns_of(date, covering)
  covers_name = grid.within(grid.pieces[sign].row, start, end).any(name => {
    labels.of_piece.get(name) is some(label) and labels.all[label].is_within(grid, start, end)
  })

  is_second = stem.dates.any(upper => @marriages_of_date[upper].size == 1)
  is_child = grid.hangs(date) and not @has_line_under(grid, date)

  // A date can be parted from its word by two spaces, as in "b.  3 May 1790", or be under it.
  var before = grid.above(date)
  if grid.beside(date, -1) is some(left) { before.push(left) }
  has_word = before.any(
    id => unfinished_dates.ends_in_unfinished_event(marks.split(grid.words(id) else "").rest)
  )
  covers_name or is_second or is_child or has_word or @people.has(date)
}

// The bare dates in a row that are marriage dates. Two stems that reach one have to agree on it.
fn Stems.bare_dates(
  self,
  grid: Grid,
  labels: OpenLabels,
  couples: [Marriage],
  row: Int,
) -> Set<Int> {
  var bare = Set<Int>(), personal = Set<Int>()
  for stem in @open {
    marriage = couples[stem.marriage]
    for id in under_sign(grid, marriage, row) {
      if locations.bare_before_place(grid.words(id) else continue) is none { continue }
      _ = bare.add(id)
      if @is_personal(grid, labels, stem, marriage.sign, id) { _ = personal.add(id) }
    }
  }

  bare.difference(personal)
}

// Whether a row holds something of the couple's, and nothing of anyone else's under their sign.
fn Stems.passes(self, grid: Grid, labels: OpenLabels, marriage: Marriage, row: Int) -> Bool {
  spouses = marriage.spouse_labels(labels.of_piece)
  pieces = under_sign(grid, marriage, row)
  if pieces.is_empty() {
    return spouses.any(spouse => {
      labels.all[spouse].label.pieces.last() is some(last) and grid.pieces[last].row == row
    })
  }

  pieces.all(id => {
    if labels.of_piece.get(id) is some(label) { return spouses.has(label) }
    if @marriages_of_date.has(id) { return @reaches(id) }
    is_upright(grid, id) or (grid.words(id) is not none and not labels.stubs.has(id))
  })
}

spec fn is_above(stem: Stem, row: Int, grid: Grid, couples: [Marriage]) -> Bool {
  couples.get(stem.marriage) is some(couple)
    and grid.pieces.get(couple.sign) is some(sign)
    and sign.row < row
}

// Whether each stem, and each date so far, is under its own sign.
pub spec fn Stems.is_sound(self, grid: Grid, couples: [Marriage]) -> Bool {
  kinship.are_under_signs(@marriages_of_date, grid, couples)
    and every stem in @open { is_above(stem, @row, grid, couples) }
}

pub spec fn Stems.lowest_row(self) -> Int { @row }

// Extends the stems to a row, and finds the marriage dates that they reach there. It has to be
// called for each row that has pieces, when `labels` has just the rows above it.
pub fn Stems.descend(edit self, grid: Grid, labels: OpenLabels, couples: [Marriage], row: Int) {
  proved require @is_sound(grid, couples) and row >= @lowest_row()
  claim @is_sound(grid, couples) and @lowest_row() == row

  // Only the dates in a new row are added.
  claim every date, _ in @marriages_of_date {
    (old @marriages_of_date).has(date) or (row != old @row and grid.pieces.get(date)?.row == row)
  }

  if row == @row { return }
  @row = row
  var open = replace(edit @open, [])
  open.retain(stem => @passes(grid, labels, couples[stem.marriage], row - 1))
  @open = open
  while couples.get(@next_marriage) is some(marriage) and grid.pieces[marriage.sign].row < row {
    invariant every stem in @open { is_above(stem, row, grid, couples) }

    if grid.pieces[marriage.sign].row == row - 1 { @open.push(Stem { marriage: @next_marriage }) }
    @next_marriage += 1
  }

  bare = @bare_dates(grid, labels, couples, row)
  @tentative.extend(bare.filter(date => grid.hangs(date)).keys())
  for edit stem in @open {
    invariant kinship.are_under_signs(@marriages_of_date, grid, couples)
    invariant every date, _ in @marriages_of_date {
      (old @marriages_of_date).has(date) or grid.pieces.get(date)?.row == row
    }

    marriage = couples[stem.marriage]
    for id in under_sign(grid, marriage, row) {
      invariant kinship.are_under_signs(@marriages_of_date, grid, couples)
      invariant every date, _ in @marriages_of_date {
        (old @marriages_of_date).has(date) or grid.pieces.get(date)?.row == row
      }

      if is_upright(grid, id) {
        stem.uprights.push(id)
      } else if grid.is_unknown_stroke(id) {
        _ = @unknown_strokes.add(id)
      } else if marriage.date_under_sign == id
          or bare.has(id)
          or marriage_dates.is_marriage(grid.words(id) else continue) {
        @marriages_of_date.get_or_insert(id, []).push(stem.marriage)
        stem.dates.push(id)
        _ = @dated_rows.add(row)
        for upright in stem.uprights { @marriage_of_upright[upright] = stem.marriage }
        stem.uprights.clear()
        is_crossed = grid.above(id).any(upper => {
          grid.stroke(upper)?.comes_down() == true and not @marriage_of_upright.has(upper)
        })

        if is_crossed { _ = @crossed.add(id) }
      }
    }
  }
}
