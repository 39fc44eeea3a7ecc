// What the program has to tell its user about particular places on the charts.

// Lines and columns count from 1, and a column is where the character shows on the page.
pub data Place { file: Text, line: Int, column: Int }

pub Place is Shown {
  fn text(self) -> Text { "{@file}:{@line}:{@column}" }
}

pub table Kind  | heading: Str {
  contradiction | "CONTRADICTIONS"
  unclear       | "UNCLEAR PLACES"
  note          | "NOTES"
}

pub data Finding { kind: Kind, place: Place, message: Text, details: List<Text> = [] }
