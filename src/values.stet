// The types that a column can have.
must only panic explicitly

import time

pub type Kind = text | int | decimal | date | bool

// Returns the one spelling that all equal values share, so that 007 and +7 are the same key.
// Returns none if the cell isn't of this kind.
pub fn Kind.normalize(self, cell: Str) -> Text? {
  match self {
    :text => copy cell
    :int => "{try cell.to_int()}"
    :decimal => normalize_decimal(cell)
    :date => if time.Date.parse(cell) is none { none } else { copy cell }
    :bool => if cell.lower_ascii() is "true" | "false" { cell.lower_ascii() } else { none }
  }
}

// This works on the digits, so no size or precision is too great.
fn normalize_decimal(cell: Str) -> Text? {
  (whole, after_point) = (cell.strip_prefix("-") else cell.trim_prefix("+")).cut('.')
  fraction = after_point else "0"
  if not is_digits(whole) or not is_digits(fraction) { return none }

  // The point keeps the zeros that matter, as in "100." and ".05".
  digits: Text = "{whole}.{fraction}".trim_chars("0")
  if cell.starts_with("-") and digits != "." { "-{digits}" } else { digits }
}

fn is_digits(text: Str) -> Bool { not text.is_empty() and text.bytes.all(c => c.is_digit()) }
