// Pairs up continuation marks. A pair continues a line, or says that two labels are one person.
import graph
import unicode
import ./findings { Finding, Kind, Place }
import ./grid { Grid }
import ./kinship
import ./labels { Label, Labels }
import ./lines { Drawing, Line, Source }
import ./marriages { Marriages }
import ./stubs

// What a mark is on: someone's label, the end of a line, or nothing that it could continue.
type Anchor = label(Int) | stub(line: Int, position: stubs.Position) | nothing

// One place where a letter is typed.
type End { piece: Int, anchor: Anchor }

// `same_people` has pairs of labels.
pub data Continued { drawing: Drawing, same_people: List<(Int, Int)> }

// "Thomas" agrees with "THOMAS Ashby". That's needed for two labels to be one, and never enough.
pub fn names_agree(one: Str, other: Str) -> Bool {
  if one.is_empty() or other.is_empty() { return true }
  (a, b) = (unicode.name_key(one) + " ", unicode.name_key(other) + " ")
  a.starts_with(b) or b.starts_with(a)
}

fn is_known(name: Str) -> Bool { name is not "" | "?" }

fn birth_year(label: Label) -> Int? {
  date = try label.dates.first_where(written => written.date.event == :birth)?.date
  if date.precision is :exact | :about { date.year } else { none }
}

// The label that the mark at the top of a line is directly under, leaving out any caption.
fn label_over_stub(grid: Grid, labels: Labels, id: Int) -> Int? {
  if labels.stubs[id].position != :top { return none }
  mark = try stubs.lone_mark(grid, id)
  uppers = grid.within(grid.pieces[id].row - 1, mark.start, mark.end)
  if uppers.filter_map(upper => labels.of_piece.get(upper)) is [only] { only } else { none }
}

// A mark between a label and a line is that label's if its partner is on a name that agrees. With
// any other partner, the label could be a title.
pub fn adopt_stubs(grid: Grid, edit labels: Labels) {
  claim labels.all.size == old labels.all.size
  claim every at, label in labels.all { label.pieces == (old labels.all)[at].pieces }

  // By letter, each piece that it's typed in, with the label that it's on or under.
  var uses = Map<Text, List<(Int, Int?)>>()
  for id, stub in labels.stubs {
    uses.get_or_insert(stub.letter, []).push((id, label_over_stub(grid, labels, id)))
  }

  for index, label in labels.all {
    for (letter, id) in label.marks { uses.get_or_insert(letter, []).push((id, index)) }
  }

  for letter, found in uses {
    [(first, some(one)), (second, some(other))] = found else continue
    names = [one, other].map(label => labels.all[label].name)
    if names.has("") or not names_agree(names[0], names[1]) { continue }
    for (id, label) in [(first, one), (second, other)] {
      edit stub = labels.stubs.get(id) else continue
      stub.owner = label
      labels.all[label].marks.push((letter, id))
    }
  }
}

type Joiner {
  grid: read Grid,
  labels: read Labels,
  marriages: read Marriages,
  lines: List<Line>,
  joined: graph.UnionFind = graph.UnionFind.new(),
  same_people: List<(Int, Int)> = [],
  findings: List<Finding> = [],
  drawn: ProofOnly<List<Line>>,  // `lines`, before any mark was followed
}

spec fn Joiner.is_end_of(self, end: End, letter: Str) -> Bool {
  match end.anchor {
    :label(label) => kinship.bears(label, letter, @labels)
    :stub(index, _) => @drawn.get(index) is some(line)
      and line.stubs.has(end.piece)
      and @labels.stubs.get(end.piece)?.letter == letter
    :nothing => true
  }
}

// A line can only be rubbed out, or gain a child who bears the letter of one of its stubs.
spec fn Joiner.is_as_drawn(self) -> Bool {
  @lines.size == @drawn.size and every index, line in @lines {
    (line.sources.is_empty() and line.stubs.is_empty())
      or (line.sources == @drawn[index].sources
        and line.stubs == @drawn[index].stubs
        and every child in line.children {
          @drawn[index].children.has(child) or any piece in line.stubs {
            @labels.stubs.get(piece) is some(stub) and kinship.bears(child, stub.letter, @labels)
          }
        })
  }
}

spec fn Joiner.is_marked(self, label: Int, letter: Str) -> Bool {
  kinship.is_marked(label, letter, @drawn, @labels, @marriages.all)
}

spec fn Joiner.is_sound(self) -> Bool {
  @is_as_drawn() and kinship.share_marks(@same_people, @drawn, @labels, @marriages.all)
}

fn Joiner.report(edit self, kind: Kind, ends: [End], message: Str) {
  in_order = ends.sorted_by(end => end.piece)
  details = in_order[1..].map(end => "The mark is also at {@grid.place(end.piece)}")
  @findings.push(Finding { kind, place: @grid.place(in_order[0].piece), message, details })
}

fn Joiner.refuse(edit self, ends: [End], message: Str) {
  claim if (old self).is_as_drawn() { @is_as_drawn() }

  @report(:unclear, ends, message)
  for end in ends {
    :stub(line, position) = end.anchor else continue
    @lines[line].is_unfinished = true
    if position != :bottom { @lines[line].is_cut = true }
  }
}

// The one label that a mark is on, or that its line leads down to and nowhere else.
fn Joiner.name_at(self, end: End) -> Int? {
  claim every letter: Text {
    if @is_as_drawn() and @is_end_of(end, letter) and result is some(label) {
      @is_marked(label, letter)
    }
  }

  match end.anchor {
    :label(label) => label
    :stub(index, _) => {
      line = @lines[index]
      if line.sources.is_empty() and line.stubs.size == 1 and line.children is [only] {
        only
      } else {
        none
      }
    }
    :nothing => none
  }
}

// The labels of those whom a stub hangs from, if its line has no other children.
fn Joiner.parents_at(self, end: End) -> List<Int> {
  claim every letter: Text {
    if @is_as_drawn() and @is_end_of(end, letter) {
      every label in result { @is_marked(label, letter) }
    }
  }

  :stub(index, _) = end.anchor else return []
  line = @lines[index]
  if line.stubs.size > 1 or not line.children.is_empty() { return [] }
  line.sources.flat_map(source => match source {
    :marriage(marriage) => @marriages.all[marriage].spouse_labels(@labels.of_piece)
    :label(label) => List.filled(1, label)
  })
}

// A stub that hangs from one Thomas and leads to another may repeat him, or lead to his son.
// Returns both labels.
fn Joiner.namesakes(self, upper: End, lower: End) -> (Int, Int)? {
  child = try @name_at(lower)
  parent = try @parents_at(upper).first_where(label => {
    (one, other) = (@labels.all[label].name, @labels.all[child].name)
    is_known(one) and is_known(other) and names_agree(one, other)
  })

  (parent, child)
}

fn Joiner.join_people(edit self, ends: [End], one: Int, other: Int) {
  claim if (old self).is_as_drawn() { @is_as_drawn() }
  claim @same_people == old @same_people + [(one, other)]

  @same_people.push((one, other))
  for end in ends {
    if end.anchor is :stub(line, _) { @lines[line] = Line {} }  // It only pointed at the person.
  }
}

// `upper` comes first if it's a stub that hangs from something, and `lower` is last if it's a
// label.
fn Joiner.join_pair(edit self, letter: Str, upper: End, lower: End) {
  proved require @is_sound() and @is_end_of(upper, letter) and @is_end_of(lower, letter)
  claim @is_sound()

  ends = [upper, lower]
  if @namesakes(upper, lower) is some((parent, child)) {
    births = [parent, child].filter_map(label => birth_year(@labels.all[label]))
    if births is [one, other] {
      if one == other { return @join_people(ends, parent, child) }
    } else {
      name = @labels.all[child].name
      @report(
        :note,
        ends,
        "Mark ({letter}) was read as leading from {name} to a child of the same "
          + "name. If they're one person, type the mark beside both names in place of the line.",
      )
    }
  }

  match (upper.anchor, lower.anchor) {
    (:nothing, _) | (_, :nothing) =>
      @refuse(ends, "One of the marks ({letter}) is on neither a line nor a name.")
    (:stub(one, _), :stub(other, _)) => _ = @joined.union(one, other)
    (:stub(line, :side | :bottom), :label(child)) => @lines[line].children.push(child)
    else => {
      if (@name_at(upper), @name_at(lower)) is (some(one), some(other))
          and names_agree(@labels.all[one].name, @labels.all[other].name) {
        @join_people(ends, one, other)
      } else {
        @refuse(
          ends,
          "Mark ({letter}) is on a name, but doesn't lead to that name alone, so it wasn't followed.",
        )
      }
    }
  }
}

// Every mark, by its letter.
fn Joiner.ends(self) -> Map<Text, List<End>> {
  proved require @lines == @drawn
  claim every letter, ends in result {
    every end in ends { @is_end_of(end, letter) }
  }

  var all = List<(Text, End)>()
  for index, line in @lines {
    for piece in line.stubs {
      stub = @labels.stubs[piece]
      is_adrift = line.pieces.size == 1 and line.sources.is_empty()
      anchor: Anchor = if is_adrift { :nothing } else { :stub(index, stub.position) }
      all.push((stub.letter, End { piece, anchor }))
    }
  }

  for index, label in @labels.all {
    invariant every found in all { @is_end_of(found.1, found.0) }

    for (letter, piece) in label.marks {
      is_adrift = label.name_piece() is none and not @marriages.spouses.has(piece)
      all.push((letter, End { piece, anchor: if is_adrift { :nothing } else { :label(index) } }))
    }
  }

  var ends = Map<Text, List<End>>()
  for (letter, end) in all {
    invariant every key, found in ends {
      every each in found { @is_end_of(each, key) }
    }

    ends.get_or_insert(letter, []).push(end)
  }

  ends
}

fn height(end: End) -> Int {
  match end.anchor {
    :stub(_, :bottom) => 0
    :stub(_, :side) => 1
    :stub(_, :top) => 2
    :label(_) | :nothing => 3
  }
}

// A letter has to be typed exactly twice. With more, there's no telling which two belong together.
pub fn join(
  grid: Grid,
  labels: Labels,
  marriages: Marriages,
  drawing: Drawing,
  edit findings: List<Finding>,
) -> Continued {
  claim kinship.share_marks(result.same_people, drawing.lines, labels, marriages.all)

  var joiner = Joiner {
    grid,
    labels,
    marriages,
    lines: drawing.lines,
    drawn: proof_only(drawing.lines),
  }

  for letter, ends in joiner.ends() {
    match ends.sorted_by(height) {
      [upper, lower] => joiner.join_pair(letter, upper, lower)
      [_] => joiner.refuse(ends, "Mark ({letter}) isn't continued anywhere. Is a sheet missing?")
      else =>
        joiner.refuse(ends, "Mark ({letter}) is typed more than twice, so it wasn't followed.")
    }
  }

  findings.extend(joiner.findings)
  roots = joiner.joined.labels(joiner.lines.size)
  var lines = List.filled(joiner.lines.size, Line {})
  for index, line in joiner.lines { lines[roots[index]].absorb(line) }
  crossings = drawing.crossings.map(((a, b)) => (Int(roots[a]), Int(roots[b])))
  Continued { drawing: Drawing { lines, crossings }, same_people: joiner.same_people }
}
