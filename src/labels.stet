// A label is a name, with the dates, remarks and marks that are typed with it.
import ./dates { Date }
import ./findings { Finding, Place }
import ./stubs { Stub }

pub data WrittenDate { date: Date, place: Place }

// One appearance of a person on a chart, or else a title or some other stray text.
pub data Label {
  pieces: List<Int> = [],  // from the top down
  name: Text = "",
  name_pieces: List<Int> = [],  // those that have some of the name
  dates: List<WrittenDate> = [],
  remarks: List<Text> = [],
  marks: List<(Text, Int)> = [],   // each letter, with its piece
  has_unused_year: Bool = false,   // whether a bare date was kept as a remark, being under one
  has_unread_birth: Bool = false,  // whether a birth was reported as unreadable
  // These only matter if the label turns out to be a person.
  doubts: List<Finding> = [],
}

// `of_piece` and `stubs` are by piece.
pub data Labels { all: List<Label>, of_piece: Map<Int, Int>, stubs: Map<Int, Stub> }

pub fn Label.name_piece(self) -> Int? { try @name_pieces.first() }

// Whether there's a date in a lower row than `place`, even one that's kept as a remark.
pub fn Label.has_dates_under(self, place: Place) -> Bool {
  @dates.any(written => written.place.line > place.line) or @has_unused_year
}

pub fn unread_dates(text: Str, place: Place) -> Finding {
  message = "The dates in \"{text}\" couldn't be read, so they weren't used."
  Finding { kind: :unclear, place, message }
}
