import ./helpers { grid_of }

// Shows words in brackets, and each stroke as a #.
fn shapes(text: Str) -> Text {
  grid_of(text).pieces
    .map(piece => match piece.shape {
      :words(words) => "[{words}]"
      :equals => "="
      :stroke(_) => "#"
      :unknown_stroke(drawn) => "<{drawn}>"
    })
    .join("")
}

test shapes {
  "John Ashby = Mary Hale  Tom" => "[John Ashby]=[Mary Hale][Tom]"
  "Al==Bo =+= Cy ═╤═ Di"        => "[Al]=[Bo]=[Cy]=[Di]"
  "Mary-Ann O'Neil, Jr."        => "[Mary-Ann O'Neil, Jr.]"
  "1802 - 1870 | 1802-  -1870"  => "[1802 - 1870]#[1802-][-1870]"
  "1802--1870  +1870  1802-|"   => "[1802--1870][+1870][1802-]#"
  "+-+  |-|  !  └─┐"            => "##########"
  "+--(A)  (B)-+"               => "###[(A)][(B)]##"
  "Mary ____ = ---"             => "[Mary ____]=[---]"
  "___\n | "                    => "####"
  ".--.\n|  |"                  => "######"
  "/ \\  v  ╔═╗  Viv  Al / Bo"  => "</ \\><v><╔>=<╗>[Viv][Al / Bo]"
  "Al\u{1b}[2J"                 => "[Al\u{fffd}[2J]"
}

fn places(text: Str) -> Text {
  grid = grid_of(text)
  List.filled_by(grid.pieces.size, id => "{grid.place(id)}").join(" ")
}

test places {
  "ab\tc\t\td"             => "a:1:1 a:1:9 a:1:25"
  "Zoe\u{308} |"           => "a:1:1 a:1:5"
  "山田 |"                 => "a:1:1 a:1:6"
  "\u{feff}a\u{a0}\u{a0}b" => "a:1:1 a:1:4"
  "a\r\nb\rc\n\u{c}d"      => "a:1:1 a:2:1 a:3:1 a:4:1"
}

test "pieces are found by their columns" {
  grid = grid_of("John = Mary\n   | |")
  expect grid.below(0) == [3] and grid.below(1) == [4] and grid.below(2) == []
  expect grid.above(4) == [1] and grid.above(0) == []
  expect grid.beside(1, 1) == 2 and grid.beside(2, 1) is none and grid.beside(0, -1) is none
}

test "nothing touches across a page break or between files" {
  expect grid_of("|\u{c}|").below(0) == []
  expect scan([Sheet { file: "a", text: "|" }, Sheet { file: "b", text: "|" }]).below(0) == []
}

test "any text can be scanned" (text: Text) {
  expect grid_of(text).pieces.all(piece => piece.start < piece.end)
}
