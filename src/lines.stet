// Follows the strokes of each line, to find what it hangs from and which names it reaches.
import graph
import ./gathering { Draft }
import ./grid { Arm, Grid, Stroke }
import ./labels { Labels }
import ./marriages { Marriage }
import ./stems { Stems }
import ./unknown_strokes
import ./text/guesses

// What a line hangs from: the equals sign of a marriage, or the label of one parent.
pub type Source = marriage(Int) | label(Int)

pub data Line {
  pieces: List<Int> = [],  // strokes and stubs
  stubs: List<Int> = [],
  sources: List<Source> = [],
  children: List<Int> = [],    // labels
  loose_ends: List<Int> = [],  // strokes
  sideways: List<Int> = [],    // the labels whose names it runs into from the side
  // Each end of a bar that's over a name, with that label. It's loose unless a mark leads there.
  overhangs: List<(Int, Int)> = [],
  // The marriages whose dates it runs directly under. It may just be passing below them.
  dates_over: List<Int> = [],
  // Whether a part that's missing might have led up to a couple.
  is_cut: Bool = false,
  // Whether it has a stub or an unknown stroke that couldn't be followed.
  is_unfinished: Bool = false,
}

pub fn Line.absorb(edit self, other: Line) {
  @pieces.extend(other.pieces)
  @stubs.extend(other.stubs)
  @sources.extend(other.sources)
  @children.extend(other.children)
  @loose_ends.extend(other.loose_ends)
  @sideways.extend(other.sideways)
  @overhangs.extend(other.overhangs)
  @dates_over.extend(other.dates_over)
  @is_cut = @is_cut or other.is_cut
  @is_unfinished = @is_unfinished or other.is_unfinished
}

// Each crossing has the two lines that meet there without a `+`. They may or may not be joined.
pub data Drawing { lines: List<Line>, crossings: List<(Int, Int)> }

table are_linked(one: Arm, other: Arm) -> Bool {
  :closed  | _        => false
  _        | :closed  => false
  :reaches | _        => true
  _        | :reaches => true
  :turns   | :turns   => true
  _        | _        => false
}

fn arm_of(stroke: Stroke, down: Int, right: Int) -> Arm {
  match (down, right) {
    (1, _) => stroke.down
    (-1, _) => stroke.up
    (_, 1) => stroke.right
    else => stroke.left
  }
}

fn is_level(stroke: Stroke) -> Bool { stroke is :dash | :underscore }

type Tracer {
  grid: read Grid,
  labels: read Labels,
  stems: read Stems,
  marriages: [Marriage],
  marriage_at: Map<Int, Int>,       // by the piece of its sign
  unknown_at: Map<Int, List<Int>>,  // by stroke, the unknown strokes that it meets
}

fn Tracer.new(grid: Grid, draft: Draft) -> Tracer {
  var marriage_at = Map<Int, Int>(), unknown_at = Map<Int, List<Int>>()
  for index, marriage in draft.marriages.all { marriage_at[marriage.sign] = index }
  for id in 0..grid.pieces.size {
    if not grid.is_unknown_stroke(id) { continue }
    for stroke in unknown_strokes.strokes_meeting(grid, id) {
      unknown_at.get_or_insert(stroke, []).push(id)
    }
  }

  Tracer {
    grid,
    labels: draft.labels,
    stems: draft.stems,
    marriages: draft.marriages.all,
    marriage_at,
    unknown_at,
  }
}

// The piece that covers the cell so many rows down and columns right of a stroke.
fn Tracer.near(self, id: Int, down: Int, right: Int) -> Int? {
  piece = @grid.pieces[id]
  @grid.within(piece.row + down, piece.start + right, piece.end + right).first()
}

// The stroke or the stub that a stroke is linked to, one cell away.
fn Tracer.link(self, id: Int, down: Int, right: Int) -> Int? {
  from = try @grid.stroke(id)
  if right != 0 and @grid.beside(id, right) is some(next) and @labels.stubs.has(next) {
    return if @grid.stroke_beside(next, -right) == id { next } else { none }
  }

  next = try @near(id, down, right)
  to = if @labels.stubs.get(next) is some(stub) {
    if stub.position == :top { Stroke.upright } else { Stroke.plus }
  } else {
    try @grid.stroke(next)
  }

  if are_linked(arm_of(from, down, right), arm_of(to, -down, -right)) { next } else { none }
}

// An underscore lies on the baseline, so its end touches the top of a `|` diagonally below it.
fn Tracer.underscores_over(self, id: Int) -> List<Int> {
  if @grid.stroke(id) != :upright or @near(id, -1, 0) is not none { return [] }
  [-1, 1]
    .filter_map(right => @near(id, -1, right))
    .filter(upper => @grid.stroke(upper) == :underscore)
}

// The marriage whose sign is straight above a stroke, with nothing between them but the couple's
// own dates, or all that leads down to their marriage date.
fn Tracer.marriage_over(self, id: Int) -> Int? {
  var up = -1, passed = List<Int>()
  while @near(id, up, 0) is some(piece) and @grid.words(piece) is not none {
    if @labels.of_piece.get(piece) is some(label) { passed.push(label) }
    if @stems.marriages_of_date.has(piece) { break }
    up -= 1
  }

  top = try @near(id, up, 0)
  column = @grid.pieces[id].start
  marriage = try (@marriage_at.get(top)
    else @stems.marriage_through(@grid, @marriages, top, column, column + 1))
  spouses = @marriages[marriage].spouse_labels(@labels.of_piece)
  if passed.all(label => spouses.has(label)) { marriage } else { none }
}

// The marriage whose date is directly above a stroke, in any of the date's columns.
fn Tracer.date_over(self, id: Int, stroke: Stroke) -> Int? {
  if stroke.up == :closed { none } else { @stems.sole_marriage(try @near(id, -1, 0)) }
}

// Only a stroke that points up hangs from a name. A corner or a dash may just be passing below it.
fn Tracer.source_of(self, id: Int, stroke: Stroke) -> Source? {
  if stroke.up == :closed { return none }
  if (@stems.marriage_of_upright.get(id) else @marriage_over(id)) is some(marriage) {
    return :marriage(marriage)
  }

  if stroke.up != :reaches { return none }
  label = try @labels.of_piece.get(try @near(id, -1, 0))
  if @is_typed_across(label, id) { none } else { :label(label) }
}

// Whether the label over a stroke is only in the way of a line that comes down the same column. It
// isn't if that line comes down on its name.
fn Tracer.is_typed_across(self, label: Int, id: Int) -> Bool {
  var up = -1
  while @near(id, up - 1, 0) is some(piece) and @labels.of_piece.get(piece) == label { up -= 1 }
  upper = @near(id, up - 1, 0) else return false
  (name, top) = (@labels.all[label].name[..], @labels.all[label].pieces[0])
  words = if name.is_empty() { @grid.words(top) else "" } else { name }
  @grid.stroke(upper)?.points_down() == true
    and (@near(id, up, 0) != top or guesses.is_remark(words))
}

// A line reaches a child by coming down on the top of the child's label.
fn Tracer.child_of(self, id: Int, stroke: Stroke) -> Int? {
  if not stroke.comes_down() { return none }
  piece = try @near(id, 1, 0)
  label = try @labels.of_piece.get(piece)
  if @labels.all[label].pieces[0] == piece { label } else { none }
}

// Whether a level line stops here, and goes on after a gap of a column or two.
fn Tracer.is_broken_at(self, id: Int) -> Bool {
  [-1, 1].any(step => {
    next = @grid.beside(id, step) else return false
    distance = (@grid.pieces[next].start - @grid.pieces[id].start).abs()
    2 <= distance <= 3 and @grid.stroke(next) is some(stroke) and is_level(stroke)
  })
}

// The labels whose names a level line runs into from the side.
fn Tracer.names_beside(self, id: Int) -> List<Int> {
  [-1, 1].filter_map(step => {
    piece = try @grid.beside(id, step)
    label = try @labels.of_piece.get(piece)
    is_name = @labels.all[label].name_piece() == piece
    if is_name and @grid.stroke_beside(piece, -step) == id { label } else { none }
  })
}

fn Tracer.has_unknown(self, id: Int, down: Int) -> Bool {
  @unknown_at.has(id) and @near(id, down, 0) is some(piece) and @grid.is_unknown_stroke(piece)
}

// All that one stroke touches.
type Contacts {
  id: Int,
  stroke: Stroke,
  up: Int?,
  down: Int?,
  sides: List<Int>,
  source: Source?,
  child: Int?,
  leads_to_date: Bool,     // whether it's an upright over its couple's marriage date
  date_over: Int?,         // a marriage
  is_under_unknown: Bool,  // whether an unknown stroke is directly above it
  is_over_unknown: Bool,
}

fn Tracer.contacts(self, id: Int) -> Contacts? {
  stroke = try @grid.stroke(id)
  var contacts = Contacts {
    id,
    stroke,
    up: @link(id, -1, 0),
    down: @link(id, 1, 0),
    sides: [-1, 1].filter_map(right => @link(id, 0, right)) + @underscores_over(id),
    source: @source_of(id, stroke),
    child: @child_of(id, stroke),
    leads_to_date: @stems.marriage_of_upright.has(id),
    date_over: @date_over(id, stroke),
    is_under_unknown: @has_unknown(id, -1),
    is_over_unknown: @has_unknown(id, 1),
  }

  if contacts.source is none and contacts.date_over is some(marriage) and contacts.points_up() {
    contacts.source = :marriage(marriage)
  }

  contacts
}

// An unknown stroke isn't followed, but it counts here, or it would make a junction of a crossing.
fn Contacts.goes_up(self) -> Bool { @up is not none or @source is not none or @is_under_unknown }

fn Contacts.goes_down(self) -> Bool {
  @down is not none or @child is not none or @leads_to_date or @is_over_unknown
}

// Whether the upright and the level parts of this cell could belong to two lines. That's so where
// they cross without a `+`, and where a dash runs directly under an equals sign.
fn Contacts.is_crossing(self) -> Bool {
  if is_level(@stroke) and @source is not none { return true }
  @stroke != :plus and @sides.size == 2 and @goes_up() and @goes_down()
}

// A level line may overhang its last child, but any other stroke has to lead somewhere, and not
// only along its row.
fn Contacts.is_loose(self) -> Bool {
  uprights = [@goes_up(), @goes_down()].count(goes => goes)
  not is_level(@stroke) and (uprights == 0 or uprights + @sides.size < 2)
}

// Whether a stroke needs something above it. One that's typed as part of a bar doesn't.
fn Contacts.points_up(self) -> Bool {
  @is_loose() or (@stroke != :upright and @stroke.up == :reaches)
}

// The name that a level line just ends over, with at most one blank row between, if no stroke comes
// down on that name.
fn Tracer.name_under_end(self, contacts: Contacts) -> Int? {
  id = contacts.id
  if not is_level(contacts.stroke) or contacts.sides.size == 2 { return none }
  if contacts.goes_up() or contacts.goes_down() or @unknown_at.has(id) { return none }
  turns_down = [-1, 1].any(right => {
    @near(id, 1, right) is some(lower) and @underscores_over(lower).has(id)
  })

  piece = try (@near(id, 1, 0) else @near(id, 2, 0))
  index = try @labels.of_piece.get(piece)
  label = @labels.all[index]
  is_name = piece == label.pieces[0] or label.name_pieces.has(piece)
  is_missed = is_name and not turns_down and not @grid.hangs(label.pieces[0])
  if is_missed and @grid.page(piece) == @grid.page(id) { index } else { none }
}

// The strokes that this one stops just short of: a `+` that a level line would reach with one more
// dash, or whatever a loose end would come down on. Each comes with the stroke itself.
fn Tracer.gaps_at(self, contacts: Contacts) -> List<Int> {
  id = contacts.id
  past = if is_level(contacts.stroke) {
    [-1, 1]
      .filter(step => @near(id, 0, step) is none)
      .filter_map(step => @near(id, 0, 2 * step))
      .filter(piece => @grid.stroke(piece) == :plus)
  } else if contacts.is_loose() and @near(id, 1, 0) is none {
    [(1, -1), (1, 1), (2, 0)]
      .filter_map(((down, right)) => @near(id, down, right))
      .filter(piece => @grid.stroke(piece) is not none)
  } else {
    []
  }

  if past.is_empty() { past } else { past + [id] }
}

const directions: List<(Int, Int)> = [(-1, 0), (1, 0), (0, -1), (0, 1)]

// The stroke that points at a cell from one direction, past any lines that run across its way. The
// cell is `at` so many rows down and columns right of the stroke `id`.
fn Tracer.pointing_at(self, id: Int, at: (Int, Int), direction: (Int, Int)) -> Int? {
  (down, right) = direction
  var distance = 1
  loop {
    other = try @near(id, at.0 + down * distance, at.1 + right * distance)
    if @grid.is_unknown_stroke(other) { return other }
    facing = arm_of(try @grid.stroke(other), -down, -right)
    if facing != :accepts {
      return if facing == :closed { none } else { other }
    }

    distance += 1
  }
}

// What would have given a stroke an arm on one side, but for a gap of one cell or a lack of room.
fn Tracer.short_of(self, contacts: Contacts, side: (Int, Int)) -> Int? {
  id = contacts.id
  if @near(id, side.0, side.1) is not none { return @pointing_at(id, (0, 0), side) }
  if side.0 < 0 and contacts.stroke.up == :reaches and @near(id, -2, 0) is some(sign) {
    if @marriage_at.has(sign) { return sign }
  }

  directions
    .filter(direction => direction != (-side.0, -side.1))
    .filter_map(direction => @pointing_at(id, side, direction))
    .first()
}

// An arm that a crossing has lost, with the piece that stops short of it.
type LostArm { is_upright: Bool, short: Int }

// Lines that meet without a `+` are joined, unless each arm that's missing was on its way. Then
// they may be what's left of a crossing.
fn Tracer.lost_arms(self, contacts: Contacts) -> List<LostArm> {
  if contacts.stroke is not :upright | :dash | :underscore | :cross { return [] }
  if contacts.sides.is_empty() or not (contacts.goes_up() or contacts.goes_down()) { return [] }
  var lost = List<LostArm>()
  for side in directions {
    has_arm = match side {
      (-1, _) => contacts.goes_up()
      (1, _) => contacts.goes_down()
      (_, right) => @link(contacts.id, 0, right) is not none
    }

    if has_arm { continue }
    short = @short_of(contacts, side) else return []
    lost.push(LostArm { is_upright: side.0 != 0, short })
  }

  lost
}

// Each piece is two nodes, so that one line can go up and down through it, and another across.
fn upright_node(id: Int) -> Int { 2 * id }
fn level_node(id: Int) -> Int { 2 * id + 1 }

// Joins the nodes of the strokes and stubs that are linked, and the two nodes of each piece that
// isn't a crossing.
fn Tracer.join_nodes(self, strokes: [Contacts]) -> graph.UnionFind {
  var nodes = graph.UnionFind.new()
  for contacts in strokes {
    id = contacts.id
    for near in [contacts.up, contacts.down] {
      if near is some(other) { _ = nodes.union(upright_node(id), upright_node(other)) }
    }

    for side in contacts.sides { _ = nodes.union(level_node(id), level_node(side)) }
    if not contacts.is_crossing() and @lost_arms(contacts).is_empty() {
      _ = nodes.union(upright_node(id), level_node(id))
    }
  }

  for id, _ in @labels.stubs { _ = nodes.union(upright_node(id), level_node(id)) }
  nodes
}

// Makes a line of each set of joined nodes, and records what that line meets.
type Assembler {
  tracer: read Tracer,
  nodes: graph.UnionFind,
  drawing: Drawing = Drawing { lines: [], crossings: [] },
  line_of_root: Map<Int, Int> = Map(),
  junctions: List<(Int, Int)> = [],  // each line with a label that's under a `+` where it hangs
  by_gaps: List<Int> = [],           // the strokes on either side of a gap
}

// Returns the line that a node is in, and adds it if it's new.
fn Assembler.line_at(edit self, node: Int) -> Int {
  index = @line_of_root.get_or_insert(@nodes.find(node), @drawing.lines.size)
  if index == @drawing.lines.size { @drawing.lines.push(Line {}) }
  index
}

fn Assembler.add_stroke(edit self, contacts: Contacts) {
  id = contacts.id
  upright = @line_at(upright_node(id))
  level = @line_at(level_node(id))
  if upright != level { @drawing.crossings.push((upright, level)) }
  if contacts.source is some(source) { @drawing.lines[upright].sources.push(source) }
  if contacts.child is some(child) {
    if upright != level { @drawing.lines[upright].pieces.push(id) }  // It may be the only stroke.
    if contacts.stroke == :plus and contacts.goes_up() {
      @junctions.push((upright, child))
    } else {
      @drawing.lines[upright].children.push(child)
    }
  }

  for arm in @tracer.lost_arms(contacts) {
    @drawing.lines[if arm.is_upright { upright } else { level }].is_cut = true
    @drawing.lines[level].loose_ends.push_unique(id)
    if @tracer.grid.stroke(arm.short) is not none { @by_gaps.push(arm.short) }
  }

  // An upright that only leads to a marriage date isn't a line to children.
  if contacts.leads_to_date and contacts.sides.is_empty() and contacts.child is none { return }
  @tracer.extend(edit @drawing.lines[level], contacts)
  @by_gaps.extend(@tracer.gaps_at(contacts))
}

// Adds a stroke to a line, with what it passes and whether the line stops there.
fn Tracer.extend(self, edit line: Line, contacts: Contacts) {
  id = contacts.id
  line.pieces.push(id)
  if contacts.date_over is some(marriage) { line.dates_over.push(marriage) }
  if is_level(contacts.stroke) { line.sideways.extend(@names_beside(id)) }
  is_broken = is_level(contacts.stroke) and @is_broken_at(id)
  if is_broken or contacts.is_loose() {
    line.loose_ends.push(id)
    if is_broken or not contacts.goes_up() { line.is_cut = true }
  } else if @name_under_end(contacts) is some(label) {
    line.overhangs.push((id, label))
  }
}

// A bar beside a gap may belong to the line across the gap, and not to one that it crosses.
fn Assembler.mark_gaps(edit self) {
  for id in take replace(edit @by_gaps, []) {
    line = @line_at(level_node(id))
    @drawing.lines[line].is_cut = true
  }
}

// A line stops at an unknown stroke, and might have gone on from there. That stroke has been
// reported, so the line has no loose end to report there.
fn Assembler.mark_unknown_strokes(edit self) {
  for id, met in @tracer.unknown_at {
    is_cut = @tracer.may_lead_up(id, met)
    for node in [upright_node(id), level_node(id)] {
      index = @line_at(node)
      edit line = @drawing.lines[index]
      line.is_unfinished = true
      if is_cut { line.is_cut = true }
    }
  }

  for edit line in @drawing.lines { line.loose_ends.retain(id => not @tracer.unknown_at.has(id)) }
}

// Whether a line may have gone up from a stroke, by one of the unknown strokes that it `met`. A `+`
// directly under another line's bar may have lost its way up in a crowded crossing.
fn Tracer.may_lead_up(self, id: Int, met: [Int]) -> Bool {
  met.any(unknown => @grid.pieces[unknown].row <= @grid.pieces[id].row)
    or (@link(id, -1, 0) is none and @grid.above(id).any(upper => @grid.stroke(upper) is not none))
}

// The `+` where a bar hangs may just happen to be over a name that the bar reaches anyway, so these
// children come after the others, and only if they're new.
fn Assembler.add_children_of_junctions(edit self) {
  for (line, child) in @junctions { @drawing.lines[line].children.push_unique(child) }
}

fn Assembler.add_stub(edit self, id: Int, owner: Int?) {
  index = @line_at(level_node(id))
  edit line = @drawing.lines[index]
  line.pieces.push(id)
  if owner is some(label) {
    line.sources.push(:label(label))
  } else {
    line.stubs.push(id)
    line.sources.append(@tracer.marriages_over_stub(id).map(marriage => Source.marriage(marriage)))
  }
}

// The marriages whose signs or dates a stub is directly under.
fn Tracer.marriages_over_stub(self, id: Int) -> List<Int> {
  var found = @grid.above(id).filter_map(upper => @marriage_at.get(upper))
  if @stems.marriage_over_mark(@grid, @marriages, id) is some(marriage) { found.push(marriage) }
  found
}

pub fn trace_lines(grid: Grid, draft: Draft) -> Drawing {
  tracer = Tracer.new(grid, draft)
  var strokes = List<Contacts>()
  for id in 0..grid.pieces.size { strokes.push(tracer.contacts(id) else continue) }

  var assembler = Assembler { tracer, nodes: tracer.join_nodes(strokes) }
  for contacts in strokes { assembler.add_stroke(contacts) }
  assembler.mark_gaps()
  assembler.mark_unknown_strokes()
  assembler.add_children_of_junctions()
  for id, stub in draft.labels.stubs { assembler.add_stub(id, stub.owner) }
  assembler.drawing
}
