// How a customer says that their file is written, and rewriting its cells in the standard form.
must only panic explicitly

part options_spec

import ./values { Kind, are_digits }

pub type DateOrder = dmy | mdy

// Without an option, only the standard form is taken.
pub data Options { dates: DateOrder? = none }

// Returns the spelling that all equal values share, however each is written. Returns none if the
// cell isn't of this kind.
pub fn Options.normalize(self, kind: Kind, cell: Str) -> Text? {
  claim result?.bytes == @normal_form(kind, cell)

  if @rewrite(kind, cell) is some(standard) {
    kind.normalize(standard)
  } else {
    kind.normalize(cell)
  }
}

// Returns a cell in the standard form, or none if it isn't written as an option describes.
fn Options.rewrite(self, kind: Kind, cell: Str) -> Text? {
  match kind {
    :date => (try @dates).rewrite(cell)
    :text | :int | :decimal | :bool => none
  }
}

// Whether it's a real date is left to its kind.
fn DateOrder.rewrite(self, cell: Str) -> Text? {
  claim result?.bytes == @standard_form(cell)

  separator = try cell.get(cell.size - 5)
  if separator is not '.' | '/' | '-' { return none }

  year = cell.bytes[cell.size - 4..]
  (first, second) = cell.bytes[..cell.size - 5].cut(separator)
  (day, month) = match self {
    :dmy => (first, try second)
    :mdy => (try second, first)
  }

  if not year.all(c => c.is_digit()) { return none }
  concat([year, "-", try two_digits(month), "-", try two_digits(day)]).into_text()
}

fn two_digits(digits: [u8]) -> [u8; 2]? {
  if not digits.all(c => c.is_digit()) { return none }
  match digits {
    [ones] => ['0', ones]
    [tens, ones] => [tens, ones]
    else => none
  }
}
