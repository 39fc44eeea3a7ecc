// The command: reads the charts, and prints the family history.
import cli
import io
import printf
import system
import time
import ./dates { Year }
import ./family
import ./grid { Sheet, TabWidth }
import ./history
import ./timeline { Age, Limits }

// Reads typed drop line charts, and writes a numbered family history with any contradictions.
data Options {
  charts: List<cli.File>,      // the sheets, in any order; without any, standard input is read
  min_parent_age: Age = 14,    // the youngest that a parent can be at a birth
  max_parent_age: Age = 70,    // the oldest that a parent can be at a birth
  max_lifespan: Age = 110,     // the longest that anyone lives
  max_baptism_age: Year = 5,   // the oldest at baptism, for anyone with no birth written
  min_marriage_age: Age = 12,  // the youngest that a spouse can be at a dated marriage
  about: Year = 5,             // how many years a date such as "c. 1800" can be off
  this_year: Year?,            // for telling who may be living; by default, the clock's
  tab_width: TabWidth = 8,     // the columns from one tab stop to the next
}
  where min_parent_age <= max_parent_age and min_parent_age <= max_lifespan,
    "--min-parent-age is above --max-parent-age or --max-lifespan",
    min_marriage_age <= max_lifespan, "--min-marriage-age is above --max-lifespan"

Options is cli.Cli { charts as "CHART" }

type Unreadable { message: Text }

fn read_sheet(chart: cli.File?) -> Sheet {
  file = printf.replace_control_chars(chart?.text() else "stdin")
  contents = io.reader_or_stdin(chart?.path()).read_all() catch e {
    fail Unreadable { message: "{e}" }
  }

  // UTF-16 with no byte-order mark can pass for UTF-8, apart from its zero bytes.
  if contents.utf8() is some(text) and not contents.has(0) { return Sheet { file, text } }
  fail Unreadable { message: "\"{file}\": not plain text; save it as text in UTF-8" }
}

fn read_sheets(charts: [cli.File]) -> List<Sheet> {
  if charts.is_empty() { return [read_sheet(none)] }
  charts.map(chart => read_sheet(chart))
}

fn main() -> u8 {
  options = cli.read<Options>("families") catch e { return cli.report(e) }
  sheets = read_sheets(options.charts) catch e {
    return io.report(2, "families: {system.unquoted_line(e.message)}")
  }

  tree = family.recover(grid.scan(sheets, options.tab_width))
  years = timeline.work_out(tree, Limits {
    min_parent_age: options.min_parent_age,
    max_parent_age: options.max_parent_age,
    max_lifespan: options.max_lifespan,
    max_baptism_age: options.max_baptism_age,
    min_marriage_age: options.min_marriage_age,
    about: options.about,
  })

  this_year = options.this_year else time.date(Clock.now()).year
  io.with_stdout(add => add(history.write(tree, years, this_year))) catch e {
    return io.report(3, "families: the history is incomplete: {e}")
  }

  is_unclear = tree.people.is_empty() or tree.findings.any(finding => finding.kind != :note)
  if is_unclear or not years.circles.is_empty() or not years.narrowed.clashes.is_empty() {
    1
  } else {
    0
  }
}
