import ./helpers { grid_of }
import ./reading

// Shows each line as its sources and its children, with the places of its loose ends.
fn lines_in(text: Str) -> Text {
  chart = grid_of(text)
  draft = reading.draft_words(chart)
  (marriages, names) = (draft.marriages, draft.labels)
  shown = trace_lines(chart, draft).lines.map(line => {
    sources = line.sources.map(source => match source {
      :marriage(index) =>
        marriages.all[index].partners.map(p => chart.words(p.piece) else "").join("=")
      :label(index) => names.all[index].name
    })

    children = line.children.map(child => names.all[child].name)
    (sources + [">"] + children + line.loose_ends.map(id => "{chart.place(id)}")).join(" ")
  })

  shown.join("; ")
}

test "lines can be typed with pluses, underscores or box characters" {
  chart = each(
    """
       Al = Bo
          |
      +---+---+
      Cy      Di
      """,
    """
       Al = Bo
       ___|___
      |       |
      Cy      Di
      """,
    """
       Al ╤ Bo
      ┌───┴───┐
      Cy      Di
      """,
    """
        Al = Bo
           |
      -----------
       |       |
       Cy      Di
      """,
  )
  expect lines_in(chart) == "Al=Bo > Cy Di"
}

test "a line passes by names that it doesn't come down on" {
  chart = """
    Al = Bo    Cy = Di
       |       1800
       +--------+
       | Ed     |
       |        Flo
       Gus
    """
  expect lines_in(chart) == "Al=Bo > Flo Gus"
}

test "box corners that face away from each other aren't joined" {
  chart = """
    Al = Bo  Cy = Di
    ┌──┴┬───┐┌──┘
    Ed  Fy  │Gus
           Hu
    """
  expect lines_in(chart) == "Al=Bo > Ed Fy Hu; Cy=Di > Gus"
}

test "a line from an equals sign goes on through the couple's dates" {
  expect lines_in("Al = Bo\n m. 1825\n   |\n   Cy") == "Al=Bo > Cy"
  expect lines_in("Al =      Bo\n1800-70\n   |\n   Cy") == "Al=Bo > Cy"
  expect lines_in("Al = Bo\n   Cy\n   |\n   Di") == "Cy > Di"
}

test "a line from under a name comes from that person alone" {
  expect lines_in("Al = Bo\n     |\n     Cy") == "Bo > Cy"
}

test "lines that cross are kept apart" {
  chart = """
    Al = Bo  Cy = Di
       |        |
       +--------|----+
                Ed   Flo
    """
  expect lines_in(chart) == "Al=Bo > Flo; Cy=Di > Ed"
}

test "a line that misses by a column has a loose end" {
  expect lines_in("Al = Bo\n   |\n    Cy") == "Al=Bo > a:2:4"
  expect lines_in("Al = Bo\n    |\n    Cy") == "> Cy a:2:5"
  expect lines_in("Al = Bo\n   +-- --+\n         Cy") == "Al=Bo > a:2:6; > Cy a:2:8"
}
