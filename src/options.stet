// How a customer says that their file is written, and rewriting its cells in the standard form.
must only panic explicitly

part options_spec

import ./encoding { Encoding }
import ./values { Kind, are_digits, is_digits }

pub type DateOrder = dmy | mdy

pub table NumberMarks | sample: Str | group: u8 | decimal: u8 {
  decimal_point       | "1,234.5"   | ','       | '.'
  decimal_comma       | "1.234,5"   | '.'       | ','
}

// Without an option, only the standard form is taken.
pub data Options {
  encoding: Encoding = :utf8,
  dates: DateOrder? = none,
  numbers: NumberMarks? = none,
}

// Returns the spelling that all equal values share, however each is written. Returns none if the
// cell isn't of this kind.
pub fn Options.normalize(self, kind: Kind, cell: Str) -> Text? {
  claim result?.bytes == @normal_form(kind, cell)

  // This saves copying a cell that no option applies to.
  if not @applies_to(kind) { return kind.normalize(cell) }
  kind.normalize(try @standardize(kind, cell))
}

fn Options.applies_to(self, kind: Kind) -> Bool {
  match kind {
    :date => @dates is not none
    :int | :decimal => @numbers is not none
    :text | :bool => false
  }
}

// Returns a cell as a file with no options would have it. If it isn't of this kind, the result is
// none, or isn't of this kind either.
pub fn Options.standardize(self, kind: Kind, cell: Str) -> Text? {
  claim result?.bytes == @standard_form(kind, cell)

  match kind {
    :date if @dates is some(order) => order.rewrite(cell) else copy cell
    :int | :decimal if @numbers is some(marks) => marks.rewrite(cell)
    else => copy cell
  }
}

// ## Dates

// Whether it's a real date is left to its kind.
fn DateOrder.rewrite(self, cell: Str) -> Text? {
  claim result?.bytes == @standard_form(cell)

  separator = try cell.get(cell.size - 5)
  if separator is not '.' | '/' | '-' { return none }

  year = cell.bytes[cell.size - 4..]
  (first, second) = cell.bytes[..cell.size - 5].cut(separator)
  (day, month) = match self {
    :dmy => (first, try second)
    :mdy => (try second, first)
  }

  if not is_digits(year) { return none }
  concat([year, "-", try two_digits(month), "-", try two_digits(day)]).into_text()
}

fn two_digits(digits: [u8]) -> [u8; 2]? {
  if not is_digits(digits) { return none }
  match digits {
    [ones] => ['0', ones]
    [tens, ones] => [tens, ones]
    else => none
  }
}

// ## Numbers

// Takes out the group marks, if they're in the right places, and makes the decimal mark a point.
fn NumberMarks.rewrite(self, cell: Str) -> Text? {
  claim result?.bytes == @standard_form(cell)

  sign = cell.bytes[..if cell.get(0) is some('-' | '+') { 1 } else { 0 }]
  (whole, after_mark) = cell.bytes[sign.size..].cut(@decimal)
  if not is_digits(whole) and not is_grouped(whole, @group) { return none }

  var standard = sign + whole.filter(c => c != @group)
  if after_mark is some(fraction) {
    if not is_digits(fraction) { return none }
    standard.push('.')
    standard.extend(fraction)
  }

  standard.into_text()
}

// Counted from the end, every fourth byte is a mark.
fn is_grouped(whole: [u8], mark: u8) -> Bool {
  claim result == has_groups(whole, mark)

  if whole.size % 4 == 0 or whole[0] == '0' { return false }
  for at, c in whole {
    is_right = if (whole.size - at) % 4 == 0 { c == mark } else { c.is_digit() }
    if not is_right { return false }
  }

  true
}
