// The types that a column can have.
must only panic explicitly

import time

pub type Kind = text | int | decimal | date | bool

// Returns the one spelling that all equal values share, so that 007 and +7 are the same key.
// Returns none if the cell isn't of this kind.
pub fn Kind.normalize(self, cell: Str) -> Text? {
  claim result?.bytes == @normal_form(cell)

  match self {
    :text => copy cell
    :int => "{try cell.to_int()}"
    :decimal => normalize_decimal(cell)
    :date => if time.Date.parse(cell) is none { none } else { copy cell }
    :bool => if cell.lower_ascii() is "true" | "false" { cell.lower_ascii() } else { none }
  }
}

// This works on the digits, so no size or precision is too great.
fn normalize_decimal(cell: Str) -> Text? {
  claim result?.bytes == normal_decimal(cell)

  (whole, after_point) = (cell.strip_prefix("-") else cell.trim_prefix("+")).cut('.')
  fraction = after_point else "0"
  if not is_digits(whole) or not is_digits(fraction) { return none }

  // The point keeps the zeros that matter, as in "100." and ".05".
  digits: Text = "{whole}.{fraction}".trim_chars("0")
  if cell.starts_with("-") and digits != "." { "-{digits}" } else { digits }
}

pub fn is_digits(bytes: [u8]) -> Bool { not bytes.is_empty() and bytes.all(c => c.is_digit()) }

// ## For claims

// What `normalize` gives. A rule about stored rows can't call code, which might not return.
pub spec fn Kind.normal_form(self, cell: [u8]) -> [u8]? {
  opaque

  claim if is_utf8(cell) and result is some(normal) { is_utf8(normal) }
  claim if not cell.has(0) and result is some(normal) { not normal.has(0) }
  claim if cell.size > 0 and result is some(normal) { normal.size > 0 }

  match self {
    :text => cell
    :int => if parsed_int(cell) is some(n) and -(1 << 63) <= n < 1 << 63 {
      signed_decimal(n)
    } else {
      none
    }
    :decimal => normal_decimal(cell)
    :date => if time.parsed_date(cell) is none { none } else { cell }
    :bool => if spells(cell, "true") {
      "true".bytes
    } else if spells(cell, "false") {
      "false".bytes
    } else {
      none
    }
  }
}

spec fn spells(cell: [u8], word: [u8]) -> Bool { cell.map(c => c.lower_ascii()) == word }

spec fn normal_decimal(cell: [u8]) -> [u8]? {
  unsigned = if cell.first() is some('-' | '+') { cell[1..] } else { cell }
  point = unsigned.find_where(c => c == '.') else unsigned.size
  whole = unsigned[..point]
  fraction = if point < unsigned.size { unsigned[point + 1..] } else { ['0'] }
  if not are_digits(whole) or not are_digits(fraction) { return none }

  digits = (whole + ['.'] + fraction).trim_chars("0")
  if cell.first() == '-' and digits != ['.'] { ['-'] + digits } else { digits }
}

pub spec fn are_digits(bytes: [u8]) -> Bool {
  bytes.size > 0 and every c in bytes { '0' <= c <= '9' }
}
