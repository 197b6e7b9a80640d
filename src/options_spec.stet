// What each option means, as a function of a cell's bytes. None of this is built into the program.
part of options

pub spec fn Options.normal_form(self, kind: Kind, cell: [u8]) -> [u8]? {
  opaque

  claim if is_utf8(cell) and result is some(normal) { is_utf8(normal) }
  claim if not cell.has(0) and result is some(normal) { not normal.has(0) }
  claim if cell.size > 0 and result is some(normal) { normal.size > 0 }

  kind.normal_form(@standard_form(kind, cell))
}

pub spec fn Options.standard_form(self, kind: Kind, cell: [u8]) -> [u8] {
  if kind is :date and @dates is some(order) { order.standard_form(cell) else cell } else { cell }
}

// Two numbers of one or two digits and one of four, with the same separator both times.
spec fn DateOrder.standard_form(self, cell: [u8]) -> [u8]? {
  opaque

  claim if result is some(date) { is_printable(date) }

  if not 8 <= cell.size <= 10 { return none }
  (one, other) = (if cell[1].is_digit() { 2 } else { 1 }, cell.size - 5)
  if cell[one] is not '.' | '/' | '-' or cell[other] != cell[one] or not 2 <= other - one <= 3 {
    return none
  }

  (first, second, year) = (cell[..one], cell[one + 1..other], cell[other + 1..])
  if not (are_digits(first) and are_digits(second) and are_digits(year)) { return none }

  (day, month) = if self is :dmy { (first, second) } else { (second, first) }
  year + ['-'] + padded(month) + ['-'] + padded(day)
}

spec fn padded(digits: [u8]) -> [u8] {
  if digits.size == 1 { ['0'] + digits } else { digits }
}

spec fn is_printable(bytes: [u8]) -> Bool {
  bytes.size > 0 and every c in bytes { ' ' <= c <= '~' }
}
