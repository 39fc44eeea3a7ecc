// Gathers the words on a chart into labels, from the top down. Text belongs to the label that it's
// directly under, unless it's something else, such as a caption or a couple's marriage date.
import ./findings { Finding, Kind }
import ./grid { Grid }
import ./kinship
import ./labels { Labels }
import ./marriages { Marriages }
import ./open_labels { OpenLabel, OpenLabels, Row }
import ./shared_dates { Share }
import ./stems { Stems }
import ./stubs { Stub }
import ./text/captions
import ./text/guesses
import ./text/locations
import ./text/marks
import ./text/marriage_dates
import ./text/marriage_numbers
import ./text/parser
import ./text/tokens
import ./text/undated_events
import ./text/unfinished_dates

// All the words on the charts, as they're read before any line is followed.
pub data Draft { marriages: Marriages, labels: Labels, stems: Stems, findings: List<Finding> }

// What a piece of words turns out to be.
type Role =
  | passed_over                // a lone number, a stub or a caption
  | couples_date               // a marriage date that a stem has reached
  | stub_under_date(Stub)      // a mark that hangs from such a date
  | stray_date                 // a marriage date that's nobody's
  | shared(List<Share>)        // neighbors' dates that have run together
  | unused(Kind, under: Text)  // it's reported as being under this
  | row(label: Int?)           // a row of this label, or else the first of a new one

type Gatherer {
  grid: read Grid,
  marriages: read Marriages,
  labels: OpenLabels,
  stems: Stems,
  findings: List<Finding>,
}

// The first test that a piece meets decides its role. The comments say where the order matters.
fn Gatherer.role_of(self, id: Int, typed: Str) -> Role {
  claim if result is :row(_) | :shared(_) {
    @marriages.spouses.has(id) or not @stems.marriages_of_date.has(id)
  }

  // A spouse is a person, however their text looks, so this comes before all the others.
  if @marriages.spouses.has(id) { return :row(sole(@labels_over(id))) }

  // These are nobody's rows, even if they're directly under a name. A mark that was taken for the
  // top of a line can still turn out to hang from a marriage date.
  if marriages.lone_number(@grid, id) is not none { return :passed_over }
  if @stems.marriages_of_date.has(id) { return :couples_date }
  if @stub_under_date(id) is some(stub) { return :stub_under_date(stub) }
  if @labels.stubs.has(id) or captions.is_caption(typed, :anywhere) { return :passed_over }

  // A marriage date under two names is nobody's, so it comes before the dates that are shared out.
  uppers = @labels_over(id)
  if uppers.size != 1 and marriage_dates.is_marriage(typed) { return :stray_date }
  if uppers.size > 1 and not could_be_name(@grid, id) {
    shares = shared_dates.share_out(@grid, @stems, @labels.of_piece, id)
      else return :unused(:unclear, "more than one name")
    return :shared(shares)
  }

  // What's left would be a row, but for these doubts.
  if @is_cut_off(id, typed, uppers) {
    :unused(:unclear, "a different name from the word before it")
  } else if uppers.size > 1 and guesses.is_remark(typed) {
    :unused(:note, "more than one name")
  } else if uppers.is_empty() and @is_under_sign(id) and guesses.is_remark(typed) {
    :unused(:note, "an equals sign and no name")
  } else {
    :row(sole(uppers))
  }
}

fn sole(labels: [Int]) -> Int? {
  if labels is [only] { only } else { none }
}

fn Gatherer.is_under_sign(self, id: Int) -> Bool {
  @grid.above(id).any(upper => @marriages.signs.has(upper))
}

// A mark that hangs from a marriage date is at the bottom of the couple's line.
fn Gatherer.stub_under_date(self, id: Int) -> Stub? {
  if @stems.marriage_over_mark(@grid, @marriages.all, id) is none { return none }
  Stub { letter: (try stubs.lone_mark(@grid, id)).letter, position: :bottom }
}

// Whether a piece could be someone's name, as opposed to dates.
pub fn could_be_name(grid: Grid, id: Int) -> Bool {
  grid.words(id) is some(text) and not guesses.looks_like_dates(marriage_numbers.split(text).name)
}

fn is_marriage_date(grid: Grid, stems: Stems, id: Int) -> Bool {
  stems.marriages_of_date.has(id)
    or (grid.words(id) is some(text) and marriage_dates.is_marriage(text))
}

// Text that lies over an equals sign or over several names is a heading, and not part of a name.
pub fn is_heading(grid: Grid, stems: Stems, id: Int) -> Bool {
  below = grid.below(id)
  below.any(lower => grid.is_sign(lower))
    or below.count(lower => {
      could_be_name(grid, lower)
        and not is_marriage_date(grid, stems, lower)
        and not unfinished_dates.lacks_year(grid.words(lower) else "")
    }) > 1
}

// The pieces above a piece, past any rows that couples' marriage dates take up.
fn Gatherer.above_past_dates(self, id: Int) -> List<Int> {
  piece = @grid.pieces[id]
  @stems.above(@grid, piece.row, piece.start, piece.end)
}

// Dates and remarks look past a couple's marriage date for their label, but a name doesn't.
fn Gatherer.looks_past_dates(self, id: Int) -> Bool {
  text = @grid.words(id) else return false
  not @marriages.spouses.has(id)
    and (guesses.is_dates(text)
      or guesses.starts_like_remark(text)
      or undated_events.is_undated_event(text))
}

// The labels directly above a piece that it may be part of.
fn Gatherer.labels_over(self, id: Int) -> List<Int> {
  var uppers = @grid.above(id)
  past_dates = @above_past_dates(id)
  if past_dates != uppers and @looks_past_dates(id) { uppers = past_dates }

  if could_be_name(@grid, id) {
    // Under both a label and a line, a name is a new child. A `+` isn't enough to show that, since
    // it could be the corner of a bar that a long name's next row runs on under.
    if uppers.any(upper => @grid.stroke(upper)?.points_down() == true) { return [] }
    uppers.retain(upper => not is_heading(@grid, @stems, upper))
  }

  var found = uppers.filter_map(upper => @labels.of_piece.get(upper))
  found.dedup()

  // One spouse under another is someone else.
  if @marriages.spouses.has(id) {
    found.retain(
      label => not @labels.all[label].label.pieces.any(part => @marriages.spouses.has(part))
    )
  }

  found
}

// Whether a date follows a word such as "d." that isn't in its label, and may be meant for it.
fn Gatherer.is_cut_off(self, id: Int, text: Str, uppers: [Int]) -> Bool {
  left = @grid.beside(id, -1) else return false
  label = @labels.of_piece.get(left) else return false
  word = @grid.words(left) else return false
  is_near = @grid.gap(left, id) <= 2 or @labels.all[label].label.pieces.size == 1
  is_near
    and not uppers.has(label)
    and tokens.is_date_word(word.cut(' ').0)
    and unfinished_dates.lacks_year(word)
    and (locations.is_bare_with_any_place(text) or parser.is_aged_date("{word} {text}"))
}

// Whether the labels have only pieces before `end`, and no marriage date that isn't a spouse too.
spec fn Gatherer.are_personal(self, end: Int) -> Bool {
  every open in @labels.all {
    every piece in open.label.pieces {
      0 <= piece < end
        and (@marriages.spouses.has(piece) or not @stems.marriages_of_date.has(piece))
    }
  }
}

fn Gatherer.add(edit self, id: Int, typed: Str) {
  proved require id >= 0 and @are_personal(id) and @stems.is_sound(@grid, @marriages.all)
  claim @are_personal(id + 1) and @stems.is_sound(@grid, @marriages.all)
  claim @stems.lowest_row() == (old @stems).lowest_row()

  match @role_of(id, typed) {
    :passed_over => {}
    :couples_date => @check_couples_date(id, typed)
    :stub_under_date(stub) => @labels.stubs[id] = stub
    :stray_date => {
      @stems.add_stray(id)
      @report_unused(:unclear, id, typed, "neither a couple's equals sign nor one name")
    }
    :shared(shares) => for share in shares {
      row = Row { piece: id, words: share.words, place: share.place }
      @labels.all[share.label].add(row, [], @above_past_dates(id))
    }
    :unused(kind, under) => @report_unused(kind, id, typed, under)
    :row(label) => @add_row(label else @add_label(id, typed), id, typed)
  }
}

fn Gatherer.report_unused(edit self, kind: Kind, id: Int, typed: Str, under: Str) {
  message = "\"{typed}\" is under {under}, so it wasn't used."
  @findings.push(Finding { kind, place: @grid.place(id), message })
}

fn Gatherer.check_couples_date(edit self, id: Int, typed: Str) {
  if @stems.marriages_of_date[id].size > 1 {
    @report_unused(:unclear, id, typed, "more than one equals sign")
  } else if guesses.mentions_birth_or_death(typed) {
    @report_unused(:unclear, id, typed, "an equals sign but has a birth or a death in it")
  }
}

// Adds an empty label for a piece to begin, and returns it.
fn Gatherer.add_label(edit self, id: Int, typed: Str) -> Int {
  claim every end: Int {
    if (old self).are_personal(end) { @are_personal(end) }
  }

  var doubts = List<Finding>()
  if @is_under_sign(id) and not @marriages.spouses.has(id) {
    message = "\"{typed}\" is directly under an equals sign. A child needs a line."
    doubts.push(Finding { kind: :unclear, place: @grid.place(id), message })
  }

  @labels.all.push(OpenLabel.new(doubts))
  @labels.all.size - 1
}

// A row's marks, and a spouse's numbers, are no part of its words.
fn Gatherer.add_row(edit self, label: Int, id: Int, typed: Str) {
  proved require id >= 0 and @are_personal(id)
  proved require @marriages.spouses.has(id) or not @stems.marriages_of_date.has(id)
  claim @are_personal(id + 1)

  marked = marks.split(typed)
  words = if @marriages.spouses.has(id) {
    marriage_numbers.split(marked.rest).name
  } else {
    marked.rest
  }

  row = Row { piece: id, words, place: @grid.place(id) }
  @labels.all[label].add(row, marked.letters, @above_past_dates(id))
  @labels.of_piece[id] = label
}

// The stems are followed in step with the labels, since each depends on the other's rows above.
// `earlier` has the findings so far, and `children` has the bare dates that are known to be
// children with no name.
pub fn gather(
  grid: Grid,
  take found: Marriages,
  take earlier: List<Finding>,
  children: Set<Int>,
) -> Draft {
  claim kinship.are_under_signs(result.stems.marriages_of_date, grid, result.marriages.all)
  claim kinship.dates_are_nobody(result.labels, result.stems, result.marriages.all)

  var gatherer = Gatherer {
    grid,
    marriages: found,
    labels: OpenLabels { stubs: stubs.find(grid, found.spouses) },
    stems: Stems.new(found.spouses.union(children)),
    findings: earlier,
  }

  for id, piece in grid.pieces {
    invariant gatherer.grid == grid and gatherer.marriages == found
    invariant gatherer.stems.lowest_row() == if id == 0 { -1 } else { grid.pieces[id - 1].row }
    invariant gatherer.are_personal(id)

    gatherer.stems.descend(grid, gatherer.labels, found.all, piece.row)
    if piece.shape is :words(typed) { gatherer.add(id, typed) }
  }

  Gatherer { labels, stems, findings, .. } = take gatherer
  Draft { marriages: found, labels: labels.close(), stems, findings }
}
