// What each option means, as a function of a cell's bytes. None of this is built into the program.
part of options

pub spec fn Options.normal_form(self, kind: Kind, cell: [u8]) -> [u8]? {
  opaque

  claim if is_utf8(cell) and result is some(normal) { is_utf8(normal) }
  claim if not cell.has(0) and result is some(normal) { not normal.has(0) }
  claim if cell.size > 0 and result is some(normal) { normal.size > 0 }

  kind.normal_form(try @standard_form(kind, cell))
}

pub spec fn Options.standard_form(self, kind: Kind, cell: [u8]) -> [u8]? {
  if kind is :date and @dates is some(order) { return order.standard_form(cell) else cell }
  if kind is :int | :decimal and @numbers is some(marks) { return marks.standard_form(cell) }
  cell
}

pub proof fn value_has_standard_form(options: Options, kind: Kind, cell: [u8]) {
  claim if options.normal_form(kind, cell) is some(value) {
    options.standard_form(kind, cell) is some(standard)
      and Options {}.normal_form(kind, standard) == value
  }
}

// Two numbers of one or two digits and one of four, with the same separator both times.
spec fn DateOrder.standard_form(self, cell: [u8]) -> [u8]? {
  opaque

  claim if result is some(date) { is_printable(date) }

  if not 8 <= cell.size <= 10 { return none }
  (one, other) = (if cell[1].is_digit() { 2 } else { 1 }, cell.size - 5)
  if cell[one] is not '.' | '/' | '-' or cell[other] != cell[one] or not 2 <= other - one <= 3 {
    return none
  }

  (first, second, year) = (cell[..one], cell[one + 1..other], cell[other + 1..])
  if not (are_digits(first) and are_digits(second) and are_digits(year)) { return none }

  (day, month) = if self is :dmy { (first, second) } else { (second, first) }
  year + ['-'] + padded(month) + ['-'] + padded(day)
}

spec fn padded(digits: [u8]) -> [u8] {
  if digits.size == 1 { ['0'] + digits } else { digits }
}

// A sign if any, a whole part with all of its group marks or none, and a fraction if any.
spec fn NumberMarks.standard_form(self, cell: [u8]) -> [u8]? {
  opaque

  claim if result is some(number) { is_printable(number) }

  // **Digits.** A number keeps its sign and its digits, in their order.
  claim if result is some(number) { without_marks(number) == without_marks(cell) }

  start = if cell.first() is some('-' | '+') { 1 } else { 0 }
  end = start + (cell[start..].find(@decimal) else cell.size - start)
  whole = cell[start..end]
  if not are_digits(whole) and not has_groups(whole, @group) { return none }

  plain = cell[..start] + whole.filter(c => c != @group)
  prove without_marks(plain) == without_marks(cell[..end])
  if end == cell.size { return plain }

  fraction = cell[end + 1..]
  prove cell == cell[..end] + [@decimal] + fraction
  if are_digits(fraction) { plain + ['.'] + fraction } else { none }
}

spec fn has_groups(whole: [u8], mark: u8) -> Bool {
  whole.size % 4 != 0 and whole[0] != '0' and every at, c in whole {
    if (whole.size - at) % 4 == 0 { c == mark } else { '0' <= c <= '9' }
  }
}

spec fn without_marks(number: [u8]) -> [u8] { number.filter(c => c != '.' and c != ',') }

spec fn is_printable(bytes: [u8]) -> Bool {
  bytes.size > 0 and every c in bytes { ' ' <= c <= '~' }
}
