// Reads a label a piece at a time, as its name, its dates and its remarks.
//
// A piece can change what the one before it meant. "d." is a remark until "1870" follows it, and
// "d. 1831 aged 3" is a death until "months" does. So such words are held back, and go into the
// label once it's known what they are.
import ./findings { Finding, Place }
import ./grid { Grid }
import ./labels { Label, Labels, WrittenDate, unread_dates }
import ./stubs { Stub }
import ./text/guesses
import ./text/locations
import ./text/marriage_dates
import ./text/names
import ./text/parser
import ./text/prose
import ./text/tokens
import ./text/undated_events
import ./text/unfinished_dates

// One piece's words, without any marks or marriage numbers.
pub data Row { piece: Int, words: Text, place: Place }

// The words of a piece that are in the name.
type NameRow { piece: Int, words: Text }

// Words that are a row of the name or a remark, unless the next piece finishes a date in them.
type Held = name(NameRow) | remark(Text)

// A label that more pieces may be added to. `label` has all that's settled, apart from the name.
pub type OpenLabel {
  pub readonly label: Label,
  name_rows: List<NameRow> = [],
  is_name_cut: Bool = false,  // whether the end of the name went to a date in the next piece
  held: Held? = none,
  aged_rows: List<List<WrittenDate>> = [],  // the latest dates, as far back as each ends in an age
  last_words: Text = "",                    // the words that the next piece follows
  is_last_remark: Bool = false,             // whether the last piece has a remark and nothing else
  earlier_remarks: Set<Int> = Set(),        // the earlier pieces that do
}

// The labels in the rows that have been gathered so far. `of_piece` and `stubs` are by piece.
pub data OpenLabels {
  all: List<OpenLabel> = [],
  of_piece: Map<Int, Int> = Map(),
  stubs: Map<Int, Stub>,
}

pub fn OpenLabel.new(take doubts: List<Finding>) -> OpenLabel {
  claim result.label.pieces.is_empty()

  OpenLabel { label: Label { doubts } }
}

pub fn OpenLabels.close(take self) -> Labels {
  claim result.all.size == old @all.size
  claim every at, label in result.all { label.pieces == (old @all)[at].label.pieces }

  var closed = List<Label>()
  for open in take @all { closed.push(open.close()) }
  Labels { all: closed, of_piece: @of_piece, stubs: @stubs }
}

fn OpenLabel.close(take self) -> Label {
  claim result.pieces == old @label.pieces

  @settle_held()
  @settle_aged_rows()
  name = @name_rows.map(row => row.words[..]).join(" ")
  @label.name = if @is_name_cut { name } else { name.trim() }
  @label.name_pieces = @name_rows.map(row => row.piece)
  take @label
}

// Whether `start..end` has every column of the name so far, or of what's typed in place of one.
pub fn OpenLabel.is_within(self, grid: Grid, start: Int, end: Int) -> Bool {
  var columns = @name_rows.map(row => grid.columns_of(row.piece, row.words))
  if @held is some(:name(row)) { columns.push(grid.columns_of(row.piece, row.words)) }
  if columns.is_empty() and @label.pieces.first() is some(top) {
    columns.push((grid.pieces[top].start, grid.pieces[top].end))
  }

  columns.all(((first, last)) => start <= first and last <= end)
}

// `letters` are the row's marks, and `above` has the pieces that it's under.
pub fn OpenLabel.add(edit self, take row: Row, letters: [Text], above: [Int]) {
  claim @label.pieces == old @label.pieces + [(old row).piece]

  @label.marks.append(letters.map(letter => (letter, row.piece)))
  if row.words.is_empty() { return @add_piece(row.piece) }

  before = replace(edit @last_words, "")
  whole_date = @finish_date(before, row.words)
  @settle_held()
  if unfinished_dates.ends_short_age(row.words) { @refuse_age(before) }
  @add_piece(row.piece)
  if whole_date is some(words) {
    @read_row(Row { ..row, words }, is_under_remark: false)
  } else {
    @read_row(row, @is_under_remark(before, above))
  }
}

fn OpenLabel.add_piece(edit self, piece: Int) {
  claim @label.pieces == old @label.pieces + [piece]

  if @is_last_remark and @label.pieces.last() is some(last) { _ = @earlier_remarks.add(last) }
  @is_last_remark = false
  @label.pieces.push(piece)
}

// If the words finish a date that was begun before them, returns the whole date. Only what came
// before that date is then still held.
fn OpenLabel.finish_date(edit self, before: Str, words: Str) -> Text? {
  if unfinished_dates.ends_open_life(before, words) { return "-{words}" }

  // An initial can be all of a name's first row, but not of a later one.
  could_be_initial = (try @held) is :name(_) and @name_rows.is_empty()
  (kept, begun) = if unfinished_dates.lacks_year(before) and not could_be_initial {
    ("".text(), before.text())
  } else {
    tokens.cut_at_date_word(before)
  }

  if not unfinished_dates.runs_on(begun, words) { return none }
  match try @held.take() {
    :name(row) => {
      if not kept.is_empty() { @held = :name(NameRow { piece: row.piece, words: kept }) }
      @is_name_cut = true
    }
    :remark(_) => if kept.is_empty() { @is_last_remark = false } else { @held = :remark(kept) }
  }

  "{begun} {words}"
}

fn OpenLabel.hold(edit self, take words: Held) {
  @settle_held()
  @held = words
}

fn OpenLabel.settle_held(edit self) {
  match take (@held.take() else return) {
    :name(row) => @name_rows.push(row)
    :remark(text) => @label.remarks.push(text)
  }
}

fn OpenLabel.settle_aged_rows(edit self) {
  for row in take replace(edit @aged_rows, []) { @label.dates.append(row) }
}

// The words before ended in a number of months or days. If that's the age of the latest dates, it
// isn't in years, so those dates can't be read.
fn OpenLabel.refuse_age(edit self, before: Str) {
  aged = copy (@aged_rows.last()?.last() else return)
  if not before.ends_with(aged.date.age_as_typed()) { return }
  _ = @aged_rows.pop()
  text = before.trim_prefix(@name_rows.last()?.words else "").trim_prefix(",").trim().text()
  @label.remarks.push(text)
  @doubt_dates(text, aged.place, is_bare_birth: true)
}

// Whether a bare date here would be a remark's, or some other event's, and so isn't a birth.
fn OpenLabel.is_under_remark(self, before: Str, above: [Int]) -> Bool {
  has_remark_above = above.any(upper => @earlier_remarks.has(upper))
  (has_remark_above and not unfinished_dates.awaits_birth_year(before))
    or unfinished_dates.begins_non_birth_after_year(before)
}

// Reads any events with no year as remarks, and then the rest of a row.
fn OpenLabel.read_row(edit self, row: Row, is_under_remark: Bool) {
  undated = undated_events.find(row.words) else return @read_words(row, is_under_remark)
  if undated.rest.is_empty() {
    @add_remark(row.words)
  } else if @name_rows.is_empty()
      or @is_continued_by(undated.rest)
      or parser.split_before_place(undated.rest) is not none {
    @read_words(Row { ..row, words: undated.rest }, is_under_remark)
    for mention in undated.mentions { @hold_remark(mention.words) }
  } else {
    return @read_words(row, is_under_remark)  // The events are part of a longer remark.
  }

  // The year may yet come in the next piece, unless it's said to be unknown.
  if @last_words.has('?') { @end_words() }
}

// Reads words as dates, as a row of the name or as a remark.
fn OpenLabel.read_words(edit self, row: Row, is_under_remark: Bool) {
  text = row.words[..]
  @last_words = text

  // Under "emigrated", a bare date is when that happened, even if its year is in the next row.
  if is_under_remark
      and (locations.is_bare_with_any_place(text) or unfinished_dates.is_day_and_month(text)) {
    @add_date_of_remark(row)
  } else if @dates_in(text) is some(split) {
    if @is_at_top() and not names.split_after_name(text).dates.is_empty() {
      message = "\"{text}\" was read as a date. If it begins with a name, type b. before the year."
      @label.doubts.push(Finding { kind: :note, place: row.place, message })
    }

    @add_dates(split, row.place)
  } else if guesses.looks_like_dates(text) {
    is_awaited =
      @label.remarks.last() is some(last) and unfinished_dates.ends_in_unfinished_non_birth(last)
    @doubt_dates(text, row.place, is_bare_birth: not is_under_remark and not is_awaited)
    @add_remark(text)
  } else if (@name_rows.is_empty() or @is_continued_by(text))
      and not marriage_dates.is_marriage(text) {
    @add_name_row(row)
  } else {
    if @has_lost_dates(text) { @doubt_dates(text, row.place, is_bare_birth: false) }
    @add_remark(text)
  }
}

fn OpenLabel.is_at_top(self) -> Bool { @label.pieces.size == 1 }

// The dates that a text is, unless it's in the place of a name and could be one.
fn OpenLabel.dates_in(self, text: Str) -> parser.Split? {
  is_unknown_name = @name_rows.is_empty() and text == "?"
  is_month_name = @is_at_top() and names.is_month_then_life(text)
  if is_unknown_name or is_month_name { none } else { parser.split_before_place(text) }
}

fn OpenLabel.could_be_continued_by(self, text: Str) -> Bool {
  @label.dates.is_empty()
    and @aged_rows.is_empty()
    and @label.remarks.is_empty()
    and prose.is_capitalized(text)
}

// Whether a text is the next row of the name.
fn OpenLabel.is_continued_by(self, text: Str) -> Bool {
  @could_be_continued_by(text) and not tokens.mentions_year(text)
}

// Whether a remark may have the person's own dates in it. "Ashby 1798" may be a surname and a
// birth, but it looks just like "Emigrated 1850".
fn OpenLabel.has_lost_dates(self, remark: Str) -> Bool {
  (@could_be_continued_by(remark) and not names.split_after_name(remark).dates.is_empty())
    or guesses.mentions_birth_or_death(remark)
    or guesses.mentions_rite(remark)
}

fn OpenLabel.add_name_row(edit self, row: Row) {
  var split = names.split_after_name(row.words)
  if names.has_doubtful_initial(row.words, split) { split = parser.Split { name: row.words } }
  if tokens.mentions_year(split.name) { @doubt_dates(row.words, row.place, is_bare_birth: true) }
  @is_name_cut = false
  name = NameRow { piece: row.piece, words: split.name }
  if name.words != row.words {
    @name_rows.push(name)
    @add_dates(split, row.place)
  } else if @label.remarks.last() == name.words {
    // Where a name repeats the remark before it, a date in the next piece goes on from the remark.
    @name_rows.push(name)
    @held = @label.remarks.pop().map(remark => Held.remark(remark))
  } else {
    @hold(:name(name))
  }
}

fn OpenLabel.add_dates(edit self, split: parser.Split, place: Place) {
  last = split.dates.last() else return
  @aged_rows.push(split.dates.map(date => WrittenDate { date, place }))
  if last.age is none { @settle_aged_rows() }
  if not split.place.is_empty() and last.location == "" { @label.remarks.push(split.place) }
}

// For a piece that has a remark and nothing else.
fn OpenLabel.add_remark(edit self, text: Str) {
  @is_last_remark = true
  @hold_remark(text)
}

fn OpenLabel.hold_remark(edit self, text: Str) {
  @hold(:remark(text))
  @last_words = text
}

// Says that the next piece can't go on from this one.
fn OpenLabel.end_words(edit self) {
  @settle_held()
  @last_words = ""
}

fn OpenLabel.add_date_of_remark(edit self, row: Row) {
  @add_remark(row.words)
  @end_words()
  if tokens.mentions_year(row.words) {
    @label.has_unused_year = true
    @doubt_dates(row.words, row.place, is_bare_birth: false)
  }
}

fn OpenLabel.doubt_dates(edit self, text: Str, place: Place, is_bare_birth: Bool) {
  @label.doubts.push(unread_dates(text, place))
  if guesses.mentions_birth(text, is_bare_birth) { @label.has_unread_birth = true }
}
