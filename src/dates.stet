// A written date, and the years that it allows.

pub type Year = Int where 0 <= it <= 9999

// One person's events are in the order of a life. A marriage is a couple's.
pub table Event | noun: Str  | verb: Str {
  birth         | "birth"    | "Born"
  baptism       | "baptism"  | "Baptized"
  death         | "death"    | "Died"
  burial        | "burial"   | "Buried"
  marriage      | "marriage" | "Married"
}

pub fn Event.is_birth_or_death(self) -> Bool { self is :birth | :death }

pub type Precision = exact | about | before | after

// No limits allow this age, so it stands for every greater one too.
pub const impossible_age = 10_001

pub type YearsOld = Int where 0 <= it <= impossible_age

// `typed` is the date as it was typed, with any age but without a "b." or a "d." in front of it.
// `location` is any place that goes with it, as in " at Ely" or ", Ely". That of a birth or a death
// is a remark instead. Only a death or a burial has an `age`.
pub data Date {
  event: Event,
  typed: Text,
  year: Year,
  precision: Precision,
  location: Text = "",
  age: YearsOld? = none,
}

// The date as it was typed, with its year if that was cut short, as in "1802-70".
pub Date is Shown {
  fn text(self) -> Text {
    if @typed.contains("{@year}") { @typed } else { "{@typed} (that is, {@year})" }
  }
}

// The number that a date with an age ends in.
pub fn Date.age_as_typed(self) -> Str {
  @typed[(@typed.bytes.find_last_where(byte => not byte.is_digit()) else -1) + 1..]
}

// The years that a date allows, including both ends. A missing end is open.
pub data Span { earliest: Int?, latest: Int? }

// `margin` is how far off a year with "about" may be. Someone who was born "before March 1800" may
// have been born in 1800, so "before" and "after" include their own year.
pub fn Date.span(self, margin: Year) -> Span {
  match @precision {
    :exact => Span { earliest: @year, latest: @year }
    :about => Span { earliest: @year - margin, latest: @year + margin }
    :before => Span { earliest: none, latest: @year }
    :after => Span { earliest: @year, latest: none }
  }
}
