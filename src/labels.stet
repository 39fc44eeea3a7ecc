// A label is a name, with the dates and remarks that are under it. This reads one a row at a time.
import ./dates
import ./findings { Finding, Place }
import ./grid { Grid }
import ./stubs { Stub }
import ./text/guesses
import ./text/locations
import ./text/marriage_dates
import ./text/names
import ./text/parser
import ./text/prose
import ./text/tokens
import ./text/undated_events
import ./text/unfinished_dates

pub data WrittenDate { date: dates.Date, place: Place }

// One appearance of a person on a chart, or else a title or some other stray text.
pub data Label {
  pieces: List<Int> = [],  // from the top down
  name: Text = "",
  name_parts: List<(Int, Text)> = [],  // each row's piece, with its words that are in the name
  dates: List<WrittenDate> = [],
  remarks: List<Text> = [],
  remark_pieces: Set<Int> = Set(),  // the pieces that have a remark and nothing else
  last_words: Text = "",            // those of the last piece, with any date that it went on from
  marks: List<(Text, Int)> = [],    // each letter, with its piece
  has_unused_year: Bool = false,    // whether a bare date was kept as a remark, being under one
  has_unread_birth: Bool = false,   // whether a birth was reported as unreadable
  // These only matter if the label turns out to be a person.
  doubts: List<Finding> = [],
}

// `of_piece` and `stubs` are by piece.
pub data Labels {
  all: List<Label> = [],
  of_piece: Map<Int, Int> = Map(),
  stubs: Map<Int, stubs.Stub>,
}

pub fn Label.name_piece(self) -> Int? { (try @name_parts.first()).0 }

// Whether there's a date in a lower row than `place`, even one that's kept as a remark.
pub fn Label.has_dates_under(self, place: Place) -> Bool {
  @dates.any(written => written.place.line > place.line) or @has_unused_year
}

// Whether `start..end` has every column of the name, or of whatever is typed in place of one.
pub fn Label.is_within(self, grid: Grid, start: Int, end: Int) -> Bool {
  columns = if @name_parts.is_empty() {
    @pieces.first_items(1).map(piece => (grid.pieces[piece].start, grid.pieces[piece].end))
  } else {
    @name_parts.map(((piece, words)) => grid.columns_of(piece, words))
  }

  columns.all(((first, last)) => start <= first and last <= end)
}

// Returns a piece's words, after any that the last piece ended with if they're one date, as "d."
// and "1870" are. Those are then taken out of the name or the remarks.
fn Label.rejoin(edit self, words: Str) -> Text {
  claim @pieces == old @pieces

  last = @pieces.last() else return words
  before = replace(edit @last_words, "")
  is_open_life = before.ends_with("-") and parser.parse(before) is some([_])
  if is_open_life and (parser.is_bare(words) or parser.is_aged_date("-{words}")) {
    return "-{words}"
  }

  is_remark_open = @remarks.last() == before
  if not is_remark_open and @name_parts.last()?.1 != before { return words }

  // An initial can be all of a name's first row, but not of a later one.
  is_whole = unfinished_dates.lacks_year(before) and (is_remark_open or @name_parts.size > 1)
  (kept, begun) = if is_whole { ("".text(), before) } else { tokens.cut_at_date_word(before) }
  if not unfinished_dates.runs_on(begun, words) { return words }
  if is_remark_open {
    _ = @remarks.pop()
    if kept.is_empty() { _ = @remark_pieces.swap_remove(last) } else { @remarks.push(kept) }
  } else if @name_parts.pop() is some((piece, _)) {
    if not kept.is_empty() { @name_parts.push((piece, kept)) }
    @name = @name_parts.map(part => part.1).join(" ")
  }

  "{begun} {words}"
}

fn Label.add_remark(edit self, piece: Int, text: Str) {
  @remarks.push(text)
  _ = @remark_pieces.add(piece)
}

// Takes back the last piece's dates if they end in an age, as when "aged 3" is over "months".
fn Label.unread_age(edit self) {
  claim @pieces == old @pieces

  last = copy (@dates.last() else return)
  if last.date.age is none or not @last_words.ends_with(last.date.age_as_typed()) { return }
  text = @last_words.trim_prefix(@name_parts.last()?.1 else "").trim_prefix(",").trim().text()
  @dates.retain(written => written.place != last.place)
  @remarks.push(text)
  @doubt_dates(text, last.place, is_bare_birth: true)
}

// `above` has the pieces that the words are under.
pub fn Label.add_row(edit self, piece: Int, words: Str, place: Place, above: [Int]) {
  claim @pieces == old @pieces + [piece]

  if words.is_empty() { return @pieces.push(piece) }
  if unfinished_dates.ends_short_age(words) { @unread_age() }
  has_remark_above = above.any(upper => @remark_pieces.has(upper))
    and not unfinished_dates.awaits_birth_year(@last_words)
  is_awaited = unfinished_dates.begins_non_birth_after_year(@last_words)
  text = @rejoin(words)
  is_under_remark = (has_remark_above or is_awaited) and text == words
  @pieces.push(piece)
  undated = undated_events.find(text) else return @add_words(piece, text, place, is_under_remark)
  if undated.rest.is_empty() {
    @add_remark(piece, text)
  } else if @name_parts.is_empty()
      or @is_continued_by(undated.rest)
      or parser.split_before_place(undated.rest) is not none {
    @add_words(piece, undated.rest, place, is_under_remark)
    @remarks.append(undated.mentions.map(mention => mention.words))
  } else {
    return @add_words(piece, text, place, is_under_remark)  // It's part of a longer remark.
  }

  // The year may yet come in the next piece, unless it's said to be unknown.
  last = @remarks[@remarks.size - 1]
  @last_words = if last.has('?') { "" } else { last }
}

fn Label.could_be_continued_by(self, text: Str) -> Bool {
  @dates.is_empty() and @remarks.is_empty() and prose.is_capitalized(text)
}

// Whether a text is the next row of the name.
fn Label.is_continued_by(self, text: Str) -> Bool {
  @could_be_continued_by(text) and not tokens.mentions_year(text)
}

// Reads words as dates, as a row of the name or as a remark.
fn Label.add_words(edit self, piece: Int, text: Str, place: Place, is_under_remark: Bool) {
  claim @pieces == old @pieces

  @last_words = text

  // Under "emigrated", a bare date is when that happened, even if its year is in the next row.
  if is_under_remark
      and (locations.is_bare_with_any_place(text) or unfinished_dates.is_day_and_month(text)) {
    @add_remark(piece, text)
    @last_words = ""
    if tokens.mentions_year(text) {
      @has_unused_year = true
      @doubt_dates(text, place, is_bare_birth: false)
    }

    return
  }

  is_unknown_name = @name_parts.is_empty() and text == "?"
  is_month_name = @pieces.size == 1 and names.is_month_then_life(text)
  if not is_unknown_name and not is_month_name and parser.split_before_place(text) is some(split) {
    if @pieces.size == 1 and not names.split_after_name(text).dates.is_empty() {
      message = "\"{text}\" was read as a date. If it begins with a name, type b. before the year."
      @doubts.push(Finding { kind: :note, place, message })
    }

    return @add_dates(split, place)
  }

  is_unread = guesses.looks_like_dates(text)
  could_continue_name = @could_be_continued_by(text)
  if is_unread {
    is_awaited =
      @remarks.last() is some(last) and unfinished_dates.ends_in_unfinished_non_birth(last)
    @add_remark(piece, text)
    @doubt_dates(text, place, is_bare_birth: not is_under_remark and not is_awaited)
  } else if (@name_parts.is_empty() or @is_continued_by(text))
      and not marriage_dates.is_marriage(text) {
    var split = names.split_after_name(text)
    if names.has_doubtful_initial(text, split) { split = parser.Split { name: text } }
    @name = "{@name} {split.name}".trim()
    @name_parts.push((piece, split.name))
    @add_dates(split, place)
    if tokens.mentions_year(split.name) { @doubt_dates(text, place, is_bare_birth: true) }
  } else {
    @add_remark(piece, text)

    // "Ashby 1798" may be a surname and a birth, but it looks just like "Emigrated 1850".
    ends_name = could_continue_name and not names.split_after_name(text).dates.is_empty()
    if ends_name or guesses.mentions_birth_or_death(text) or guesses.mentions_rite(text) {
      @doubt_dates(text, place, is_bare_birth: false)
    }
  }
}

fn Label.add_dates(edit self, split: parser.Split, place: Place) {
  @dates.append(split.dates.map(date => WrittenDate { date, place }))
  if not split.place.is_empty() and split.dates.last()?.location == "" {
    @remarks.push(split.place)
  }
}

pub fn unread_dates(text: Str, place: Place) -> Finding {
  message = "The dates in \"{text}\" couldn't be read, so they weren't used."
  Finding { kind: :unclear, place, message }
}

fn Label.doubt_dates(edit self, text: Str, place: Place, is_bare_birth: Bool) {
  @doubts.push(unread_dates(text, place))
  if guesses.mentions_birth(text, is_bare_birth) { @has_unread_birth = true }
}
