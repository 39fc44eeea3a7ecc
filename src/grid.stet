// Cuts typed sheets into pieces: stretches of words, equals signs, and the strokes of lines.
import unicode
import ./findings { Place }
import ./text/parser

pub data Sheet { file: Text, text: Text }
pub type TabWidth = Int where 1 <= it <= 100

// What a stroke does on one of its sides. A `|` reaches up and down, and accepts a line that runs
// into it from the side. A `+` may turn any way.
pub type Arm = closed | accepts | turns | reaches

pub table Stroke | up: Arm  | down: Arm | left: Arm | right: Arm {
  upright        | :reaches | :reaches  | :accepts  | :accepts
  dash           | :accepts | :accepts  | :reaches  | :reaches
  underscore     | :accepts | :accepts  | :reaches  | :reaches
  plus           | :turns   | :turns    | :turns    | :turns
  cross          | :reaches | :reaches  | :reaches  | :reaches
  top_left       | :closed  | :reaches  | :closed   | :reaches
  top_right      | :closed  | :reaches  | :reaches  | :closed
  bottom_left    | :reaches | :closed   | :closed   | :reaches
  bottom_right   | :reaches | :closed   | :reaches  | :closed
  tee_down       | :closed  | :reaches  | :reaches  | :reaches
  tee_up         | :reaches | :closed   | :reaches  | :reaches
  tee_right      | :reaches | :reaches  | :closed   | :reaches
  tee_left       | :reaches | :reaches  | :reaches  | :closed
}

// Whether a line can come down from this stroke, onto whatever is under it.
pub fn Stroke.comes_down(self) -> Bool { @down is :reaches | :turns }

// Whether it certainly does. A `+` comes down only by turning, and may just be part of a bar that
// passes over the text.
pub fn Stroke.points_down(self) -> Bool { @down == :reaches }

// Characters that are never anything but part of a line.
table drawn_stroke(char: Char) -> Stroke? {
  '|' or '¦' or '│' or '↓' => :upright
  '─' or '→' or '←'        => :dash
  '┼'                      => :cross
  '┌' or '╭'               => :top_left
  '┐' or '╮'               => :top_right
  '└' or '╰'               => :bottom_left
  '┘' or '╯'               => :bottom_right
  '┬'                      => :tee_down
  '┴'                      => :tee_up
  '├'                      => :tee_right
  '┤'                      => :tee_left
  else                     => none
}

// Characters that are part of a line in some places, and punctuation in others.
table typed_stroke(char: Char) -> Stroke? {
  '-' or '–' or '—' or '<' or '>'  => :dash
  '_'                              => :underscore
  '+' or '.' or ',' or '\'' or '`' => :plus
  '!'                              => :upright
  else                             => none
}

fn is_unknown_char(char: Char) -> Bool { char is ':' | '/' | '\\' | 'v' | '║'..='╬' }

// Whether text is no name, but is drawn with characters that can't be followed. A short piece of
// line that touches them is taken for punctuation, so it's in the text too, as in "+:".
fn is_unknown_stroke(text: Str) -> Bool {
  text.chars.all(char => is_unknown_char(char) or char is ' ' | '+' | '-' | '_')
    and text.chars.any(is_unknown_char)
    and not text.contains("vv")
}

pub type Shape = words(Text) | equals | stroke(Stroke) | unknown_stroke(Text)

// A piece covers the columns `start..end` of its row. A stroke covers one.
pub data Piece { row: Int, start: Int, end: Int, shape: Shape }

type Row { file: Text, line: Int, page: Int, first_piece: Int, end_piece: Int }

// All the sheets, one below another with an empty row between them. Pieces are in reading order,
// and a piece's id is its position in that order.
pub type Grid { pub readonly pieces: List<Piece>, rows: List<Row> }
  claim are_in_order(@pieces)
  claim are_rows_of(@rows, @pieces)

// Whether each piece has a width, and is below or to the right of all those before it.
pub spec fn are_in_order(pieces: [Piece]) -> Bool {
  every id, piece in pieces {
    piece.start < piece.end and every earlier in 0..id {
      pieces[earlier].row < piece.row
        or (pieces[earlier].row == piece.row and pieces[earlier].end <= piece.start)
    }
  }
}

spec fn are_rows_of(rows: [Row], pieces: [Piece]) -> Bool {
  (every piece in pieces { 0 <= piece.row < rows.size }) and every index, row in rows {
    0 <= row.first_piece <= row.end_piece <= pieces.size and every id, piece in pieces {
      (piece.row == index) == (row.first_piece <= id < row.end_piece)
    }
  }
}

// Whether a piece is in a row, and covers any of the columns `start..end`.
pub spec fn Piece.covers(self, row: Int, start: Int, end: Int) -> Bool {
  @row == row and @start < end and start < @end
}

pub fn Grid.place(self, id: Int) -> Place {
  piece = @pieces[id]
  Place { file: @rows[piece.row].file, line: @rows[piece.row].line, column: piece.start + 1 }
}

pub fn Grid.page(self, id: Int) -> Int { @rows[@pieces[id].row].page }

// A key that sorts pieces from left to right, a page at a time.
pub fn Grid.across_pages(self, id: Int) -> (Int, Int) { (@page(id), @pieces[id].start) }

// The pieces of a row that cover any of the columns `start..end`.
pub fn Grid.within(self, row: Int, start: Int, end: Int) -> List<Int> {
  claim every id: Int {
    result.has(id) == (@pieces.get(id) is some(piece) and piece.covers(row, start, end))
  }

  bounds = @rows.get(row) else return []
  pieces = @pieces[bounds.first_piece..bounds.end_piece]
  first = pieces.partition_point(piece => piece.end <= start)
  last = pieces.partition_point(piece => piece.start < end)
  ids = List.filled_by(last - first, index => bounds.first_piece + first + index)
  prove every id in bounds.first_piece + first..bounds.first_piece + last {
    ids[id - bounds.first_piece - first] == id
  }

  ids
}

pub fn Grid.above(self, id: Int) -> List<Int> {
  @within(@pieces[id].row - 1, @pieces[id].start, @pieces[id].end)
}

pub fn Grid.below(self, id: Int) -> List<Int> {
  @within(@pieces[id].row + 1, @pieces[id].start, @pieces[id].end)
}

// The pieces that touch one, even at a corner, and the piece itself.
pub fn Grid.around(self, id: Int) -> List<Int> {
  piece = @pieces[id]
  [-1, 0, 1].flat_map(down => @within(piece.row + down, piece.start - 1, piece.end + 1))
}

// The next piece in the same row, however far away. `step` is -1 for left, and 1 for right.
pub fn Grid.beside(self, id: Int, step: Int) -> Int? {
  if @pieces.get(id + step)?.row == @pieces[id].row { id + step } else { none }
}

// The columns between two pieces of one row.
pub fn Grid.gap(self, one: Int, other: Int) -> Int {
  @pieces[max(one, other)].start - @pieces[min(one, other)].end
}

pub fn Grid.words(self, id: Int) -> Str? {
  if @pieces[id].shape is :words(text) { text } else { none }
}

// The columns of some of a piece's words, or of the whole piece if they aren't together in it.
pub fn Grid.columns_of(self, id: Int, part: Str) -> (Int, Int) {
  piece = @pieces[id]
  (before, some(_)) = (@words(id) else "").cut_text(part) else return (piece.start, piece.end)
  start = piece.start + unicode.display_width(before)
  (start, start + unicode.display_width(part))
}

pub fn Grid.stroke(self, id: Int) -> Stroke? {
  if @pieces[id].shape is :stroke(stroke) { stroke } else { none }
}

pub fn Grid.is_sign(self, id: Int) -> Bool { @pieces[id].shape is :equals }

pub fn Grid.is_unknown_stroke(self, id: Int) -> Bool { @pieces[id].shape is :unknown_stroke(_) }

// Whether a line comes down on a piece.
pub fn Grid.hangs(self, id: Int) -> Bool {
  @above(id).any(upper => @stroke(upper)?.comes_down() == true)
}

// The stroke that runs into a piece from one side, with at most one space between them.
pub fn Grid.stroke_beside(self, id: Int, step: Int) -> Int? {
  next = try @beside(id, step)
  stroke = try @stroke(next)
  gap = @gap(id, next)
  arm = if step > 0 { stroke.left } else { stroke.right }
  if (arm == :reaches and gap <= 1) or (arm == :turns and gap == 0) { next } else { none }
}

pub fn Grid.is_beside_line(self, id: Int) -> Bool {
  [-1, 1].any(step => @stroke_beside(id, step) is not none)
}

// The same grid, with each of these pieces of words added to the words before it, after one space.
pub fn Grid.joined(self, ids: Set<Int>) -> Grid {
  var pieces = List<Piece>(), rows = List<Row>()
  for index, row in @rows {
    invariant rows.size == index and are_in_order(pieces) and are_rows_of(rows, pieces)

    first_piece = pieces.size
    pieces.append(@joined_row(index, ids))
    rows.push(Row { ..row, first_piece, end_piece: pieces.size })
  }

  Grid { pieces, rows }
}

fn Grid.joined_row(self, index: Int, ids: Set<Int>) -> List<Piece> {
  claim are_in_order(result) and every piece in result { piece.row == index }

  var pieces = List<Piece>()
  for id in @rows[index].first_piece..@rows[index].end_piece {
    piece = @pieces[id]
    if ids.has(id) and edit pieces.last() is some(last) {
      (:words(before), :words(words)) =
        (last.shape, piece.shape) else panic("only words are joined")
      last.shape = :words("{before} {words}")
      last.end = piece.end
    } else {
      pieces.push(piece)
    }
  }

  pieces
}

// A row as it was typed, with a cell for each column. `offsets` says where each cell begins in
// `text`, and ends with the size of `text`. A wide character is in two cells.
type TypedRow {
  file: Text,
  line: Int,
  text: Text = "",
  cells: List<Char> = [],
  offsets: List<Int> = [],
}

fn typed_row(file: Str, line: Int, typed: Str, tab_width: TabWidth) -> TypedRow {
  var row = TypedRow { file, line }
  for char in typed.chars {
    if char.is_space() or unicode.category(char).label == "Zs" {
      for _ in 0..(if char == '\t' { tab_width - row.cells.size % tab_width } else { 1 }) {
        row.add(' ')
      }
    } else if not unicode.is_default_ignorable(char) {
      row.add(if char.is_unsafe_to_print() { '\u{fffd}' } else { char })
    }
  }

  row.offsets.push(row.text.size)
  row
}

fn TypedRow.add(edit self, char: Char) {
  for _ in 0..unicode.char_width(char) {
    @cells.push(char)
    @offsets.push(@text.size)
  }

  @text.push_char(char)
}

fn TypedRow.at(self, column: Int) -> Char { @cells.get(column) else ' ' }

// Where the run of cells that pass `is_in_run` ends.
fn TypedRow.run_end(self, start: Int, is_in_run: fn(Char) -> Bool) -> Int {
  start + (@cells[start..].find_where(char => not is_in_run(char)) else @cells.size - start)
}

fn is_equals(char: Char) -> Bool { char is '=' | '═' | '╤' | '╦' }

fn is_writing(char: Char) -> Bool {
  char != ' ' and not is_equals(char) and drawn_stroke(char) is none and typed_stroke(char) is none
}

fn could_join_dashes(char: Char) -> Bool { drawn_stroke(char) is not none or char is '+' | '!' }

// Whether a cell is the cross in "+ 1870": it's before a date, and no line or sign could meet it.
fn is_death_cross(rows: [TypedRow], index: Int, column: Int) -> Bool {
  row = rows[index]
  row.at(column) == '+'
    and row.at(column - 1) == ' '
    and row.at(column + 1) == ' '
    and [index - 1, index + 1].all(near => {
      char = rows.get(near)?.at(column) else ' '
      not is_equals(char) and not could_join_dashes(char)
    })
    and parser.starts_with_date(row.text[row.offsets[column + 1]..].trim_start().cut_text("  ").0)
}

// Whether the punctuation in `start..end` is part of a line. It isn't in "Mary-Ann", in
// "1802 - 1870", or where dashes that meet no line stand for a name, as in "Mary ____".
fn is_line(rows: [TypedRow], index: Int, start: Int, end: Int) -> Bool {
  row = rows[index]
  run = row.cells[start..end]
  (left, right) = (row.at(start - 1), row.at(end))
  length = run.count(char => char is '-' | '–' | '—' | '_' | '+' | '!')
  if length == 0 or is_death_cross(rows, index, start) { return false }
  if is_writing(left) or is_writing(right) {
    if length == 1 or (length == 2 and (left.is_digit() or right.is_digit())) { return false }
  }

  if run.any(could_join_dashes) { return true }
  if drawn_stroke(left) is not none or drawn_stroke(right) is not none { return true }
  if length == 1 and (is_writing(row.at(start - 2)) or is_writing(row.at(end + 1))) { return false }
  [index - 1, index + 1].any(near => {
    other = rows.get(near) else return false
    any column in start - 1..end + 1 { could_join_dashes(other.at(column)) }
  })
}

type Cell = blank | writing | equals | stroke(Stroke)

fn classify(rows: [TypedRow], index: Int) -> List<Cell> {
  row = rows[index]
  var cells = List<Cell>()
  while row.cells.get(cells.size) is some(char) {
    start = cells.size
    is_inside_sign =
      char is '+' | '|' and is_equals(row.at(start - 1)) and is_equals(row.at(start + 1))
    if is_equals(char) or is_inside_sign {
      cells.push(:equals)
    } else if drawn_stroke(char) is some(stroke) {
      cells.push(:stroke(stroke))
    } else if typed_stroke(char) is not none {
      end = row.run_end(start, next => typed_stroke(next) is not none)
      if is_line(rows, index, start, end) {
        for stroke in row.cells[start..end].filter_map(typed_stroke) { cells.push(:stroke(stroke)) }
      } else {
        cells.grow_to(end, :writing)
      }
    } else {
      cells.push(if char == ' ' { :blank } else { :writing })
    }
  }

  cells
}

// Words with one space between them are one piece.
fn pieces_of(rows: [TypedRow], index: Int) -> List<Piece> {
  claim are_in_order(result) and every piece in result { piece.row == index }

  row = rows[index]
  cells = classify(rows, index)
  var pieces = List<Piece>(), start = 0
  while cells.get(start) is some(cell) {
    var end = start + 1
    match cell {
      :blank => {}
      :stroke(stroke) => pieces.push(Piece { row: index, start, end, shape: :stroke(stroke) })
      :equals => {
        while cells.get(end) == :equals { end += 1 }
        pieces.push(Piece { row: index, start, end, shape: :equals })
      }
      :writing => {
        while cells.get(end) == :writing
            or (cells.get(end) == :blank and cells.get(end + 1) == :writing) {
          end += 1
        }

        text = row.text[row.offsets[start]..row.offsets[end]]
        shape: Shape = if is_unknown_stroke(text) { :unknown_stroke(text) } else { :words(text) }
        pieces.push(Piece { row: index, start, end, shape })
      }
    }

    start = end
  }

  pieces
}

// A form feed begins a new page, which no line can run onto.
pub fn scan(sheets: [Sheet], tab_width: TabWidth = 8) -> Grid {
  var typed = List<TypedRow>(), page_starts = List<Int>()
  for sheet in sheets {
    for index, line in sheet.text.replace("\r\n", "\n").replace("\r", "\n").lines() {
      for page, part in line.split('\u{c}').list() {
        if page > 0 or index == 0 {
          page_starts.push(typed.size)
          typed.push(typed_row(sheet.file, index + 1, "", tab_width))
        }

        typed.push(typed_row(sheet.file, index + 1, part, tab_width))
      }
    }
  }

  var pieces = List<Piece>(), rows = List<Row>()
  for index, row in typed {
    invariant rows.size == index and are_in_order(pieces) and are_rows_of(rows, pieces)

    first_piece = pieces.size
    pieces.append(pieces_of(typed, index))
    page = page_starts.partition_point(start => start <= index)
    rows.push(Row { file: row.file, line: row.line, page, first_piece, end_piece: pieces.size })
  }

  Grid { pieces, rows }
}
