// Joins dates to the name that's two spaces before them, and an age to its date, so that they're
// read as with one space.
import ./gathering { Draft }
import ./grid { Grid }
import ./stubs
import ./text/guesses
import ./text/marks
import ./text/marriage_numbers
import ./text/names
import ./text/parser
import ./text/prose
import ./text/tokens
import ./text/undated_events
import ./text/unfinished_dates

// The words that are exactly two spaces after a piece.
fn words_after(grid: Grid, id: Int) -> Str? {
  next = try grid.beside(id, 1)
  if grid.pieces[next].start == grid.pieces[id].end + 2 { grid.words(next) } else { none }
}

// In "? - 1870" the question mark is a birth, and not a name.
fn is_unknown_name_first(text: Str) -> Bool {
  text == "?" or (text.starts_with("? ") and parser.split_before_place(text) is none)
}

// A later row of a name is kept as a remark if it has dates in it, as "Ashby b. 1798" has.
fn begins_with_name(text: Str) -> Bool {
  is_unknown_name_first(text)
    or (prose.is_capitalized(text)
      and not guesses.is_dates(text)
      and not marks.starts_with_caption(text))
}

// "June (1802-1870)" and "? 1802" look like dates, but they begin with a name.
fn is_only_dates(text: Str) -> Bool {
  (guesses.is_dates(text) or undated_events.is_undated_event(text) or guesses.is_divorce(text))
    and not names.is_month_then_life(text)
    and not is_unknown_name_first(text)
}

// Whether a piece is a bracketed marriage number, perhaps with marks after it.
fn is_number(grid: Grid, id: Int) -> Bool {
  marriage_numbers.lone(grid.words(id) else return false)?.form is some(:bracketed | :before_marks)
}

// The pieces of dates that follow a name, two spaces apart, as far as the first that it `stops_at`.
// A marriage number can come first, and is joined if it has dates or a mark after it.
fn dates_after(grid: Grid, name: Int, stops_at: fn(Int) -> Bool) -> List<Int> {
  var count = 0, id = name, begun = tokens.cut_at_date_word(grid.words(name) else "").1
  while words_after(grid, id) is some(typed) and not stops_at(id + 1) {
    id += 1
    words = marriage_numbers.split(typed).name
    if id == name + 1 and is_number(grid, id) {
      if not words.is_empty() { count = 1 }
      continue
    }

    goes_on = unfinished_dates.lacks_year(begun) and (words == "?" or not begins_with_name(words))
    text = if goes_on { "{begun} {words}" } else { words }
    is_open = unfinished_dates.lacks_year(text)
    if is_only_dates(text) { count = id - name } else if not is_open { break }

    // Only a date's first piece is carried on, which says what kind it is.
    if not (goes_on and is_open) { begun = text }
  }

  List.filled_by(count, at => name + 1 + at)
}

// Whether a piece could be a name, and has something other than a mark two spaces after it.
fn could_lead(grid: Grid, id: Int) -> Bool {
  if marks.letter_at(words_after(grid, id) else return false) is not none { return false }
  text = marriage_numbers.split(grid.words(id) else return false).name
  (gathering.could_be_name(grid, id) or is_unknown_name_first(text))
    and not unfinished_dates.lacks_year(text)
    and not is_only_dates(text)
}

fn count_ages(typed: Str) -> Int {
  words = marriage_numbers.split(marks.split(typed).rest).name
  text = undated_events.find(words)?.rest else words
  split = parser.split_before_place(text) else names.split_after_name(text)
  split.dates.count(date => date.age is not none)
}

// The pieces, two spaces apart, that give an age to the date in the piece before them.
fn age_after(grid: Grid, id: Int) -> List<Int> {
  (some(own), some(next)) = (grid.words(id), words_after(grid, id)) else return []
  last_word = own.cut_last(' ').1 else ""
  if not parser.starts_with_age_word(next) and not parser.starts_with_age_word(last_word) {
    return []
  }

  // The date may have been begun in the piece before, or in the row above.
  var before = grid.above(id)
  if grid.beside(id, -1) is some(left) { before.push(left) }
  begun = before
    .filter_map(piece => grid.words(piece))
    .filter(words => unfinished_dates.ends_in_unfinished_event(words) or words.ends_with("-"))
  dated = ([""] + begun).map(words => "{words} {own}".trim().text())
  var age = ""
  for count in 1..=2 {
    age += " {words_after(grid, id + count - 1) else break}"
    if dated.any(date => count_ages(date + age) > count_ages(date)) {
      return List.filled_by(count, at => id + 1 + at)
    }
  }

  []
}

// Whether a piece is under someone other than `own`. A heading or a lone mark is nobody, unless
// it's a spouse or a child.
fn is_under_another(grid: Grid, draft: Draft, id: Int, own: Int) -> Bool {
  piece = grid.pieces[id]
  draft.stems.above(grid, piece.row, piece.start, piece.end).any(upper => {
    label = draft.labels.of_piece.get(upper) else return false
    top = draft.labels.all[label].pieces[0]
    is_nobody =
      gathering.is_heading(grid, draft.stems, upper) or stubs.lone_mark(grid, upper) is not none
    label != own and (draft.marriages.spouses.has(top) or grid.hangs(top) or not is_nobody)
  })
}

fn is_taken(grid: Grid, draft: Draft, id: Int, own: Int) -> Bool {
  is_under_another(grid, draft, id, own) or grid.hangs(id) or draft.stems.marriages_of_date.has(id)
}

// The dates that follow a label's name. Any dates end a name, so the rows below them are remarks.
fn dates_of(grid: Grid, draft: Draft, own: Int) -> List<Int> {
  label = draft.labels.all[own]
  for piece in label.pieces {
    text = grid.words(piece) else ""
    is_in_name = piece == label.pieces[0] or label.name_pieces.has(piece)
    if not is_in_name and not begins_with_name(text) { break }
    if could_lead(grid, piece) {
      found = dates_after(grid, piece, id => is_taken(grid, draft, id, own))
      is_spouse =
        draft.marriages.spouses.has(piece) or found.any(id => draft.marriages.spouses.has(id))
      if found is [first, ..] and (is_spouse or not is_number(grid, first)) { return found }
    }

    if not is_in_name or tokens.mentions_year(marks.split(text).rest) { break }
  }

  []
}

// Whether any dates could be joined to a name. This is much quicker than making a draft.
pub fn has_dates_apart(grid: Grid) -> Bool {
  any id in 0..grid.pieces.size {
    could_lead(grid, id) and not dates_after(grid, id, _ => false).is_empty()
  }
}

// Joins dates to the name before them, unless the draft shows that they're someone else's.
pub fn join_dates(grid: Grid, draft: Draft) -> Grid {
  var joined = Set<Int>()
  for index, label in draft.labels.all {
    if not joined.has(label.pieces[0]) { joined.extend(dates_of(grid, draft, index)) }
  }

  grid.joined(joined)
}

// The pieces of each age that's two spaces from its date.
pub fn ages_apart(grid: Grid) -> List<List<Int>> {
  var ages = List<List<Int>>()
  for id in 0..grid.pieces.size {
    age = age_after(grid, id)
    if not age.is_empty() { ages.push(age) }
  }

  ages
}

// Joins each of those ages to its date, unless the draft shows that it's someone else's.
pub fn join_ages(grid: Grid, draft: Draft, ages: [List<Int>]) -> Grid {
  var joined = Set<Int>()
  for age in ages {
    own = draft.labels.of_piece.get(age[0] - 1) else -1
    if not age.any(id => is_taken(grid, draft, id, own)) { joined.extend(age) }
  }

  grid.joined(joined)
}
