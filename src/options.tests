// ## Dates

const day_first = Options { dates: :dmy }
const month_first = Options { dates: :mdy }

expect day_first.normalize(:date, "03/04/2027") == "2027-04-03"
expect month_first.normalize(:date, "03/04/2027") == "2027-03-04"
expect day_first.normalize(:text, "03/04/2027") == "03/04/2027"
expect Options {}.normalize(:date, "03/04/2027") is none

test "a day and a month are taken exactly when they make a real date, however they're written" {
  (year, february) = each(("2027", 28), ("2028", 29), ("1900", 28), ("0004", 29))
  (mark, day_width, month_width) = (each(".", "/", "-"), each(1, 2), each(1, 2))
  lengths = [0, 31, february, 31, 30, 31, 30, 31, 31, 30, 31, 30, 31, 0]
  for month, length in lengths {
    for day in 0..=32 {
      standard = "{year}-{month.zero_pad(2)}-{day.zero_pad(2)}"
      expected: Text? = if 1 <= day <= length { copy standard } else { none }
      (dd, mm) = (day.zero_pad(day_width), month.zero_pad(month_width))
      expect day_first.normalize(:date, "{dd}{mark}{mm}{mark}{year}") == expected
      expect month_first.normalize(:date, "{mm}{mark}{dd}{mark}{year}") == expected
      expect day_first.normalize(:date, standard) == expected
      expect month_first.normalize(:date, standard) == expected
    }
  }
}

test "no other way of writing a date is taken" {
  options = each(day_first, month_first)
  for cell in [
    "3/4/27",
    "3/4/02027",
    "3/4-2027",
    "3,4,2027",
    "003/4/2027",
    "3/004/2027",
    "/4/2027",
    "3//2027",
    "3/2027",
    "1/3/4/2027",
    "+3/4/2027",
    "3/4/+027",
    " 3/4/2027",
    "3/4/2027 ",
    "é/4/2027",
    "3/4/20é",
    "2027-3-4",
    "2027/03/04",
    "",
  ] {
    expect options.normalize(:date, cell) is none
  }
}

// ## Numbers

const american = Options { numbers: :decimal_point }
const german = Options { numbers: :decimal_comma }

fn with_marks_swapped(number: Str) -> Text {
  number.replace(",", "_").replace(".", ",").replace("_", ".")
}

expect american.standardize(:decimal, "+12,345,678.90") == "+12345678.90"
expect german.standardize(:decimal, "-007,10") == "-007.10"
expect german.normalize(:int, "1.500") == "1500"
expect german.normalize(:int, each("1,0", "1.000,0", "9.223.372.036.854.775.808")) is none
expect american.normalize(:int, "1.500") is none
expect german.normalize(:text, "1.500") == "1.500"
expect german.normalize(:date, "1.2.2027") is none
expect day_first.normalize(:int, "1,000") is none

test "a number has the same value with its group marks as without" (drawn: Int, cents: u8) {
  number = each(drawn, Int.min_value(), Int.max_value())
  for (kind, fraction) in [(Kind.int, ""), (Kind.decimal, ".{cents}")] {
    value = kind.normalize("{number}{fraction}") else panic("it's of that kind")
    for cell in ["{number}{fraction}", "{number.with_commas()}{fraction}"] {
      expect american.normalize(kind, cell) == value
      expect german.normalize(kind, with_marks_swapped(cell)) == value
    }
  }
}

// The rule in the ticket's words, for a number like 1,234.5.
fn is_american(cell: Str) -> Bool {
  unsigned = cell.strip_prefix("-") else cell.trim_prefix("+")
  (whole, fraction) = unsigned.cut('.')
  groups = whole.split(',').list()
  (fraction else "0").parse_digits(10) is not none
    and groups.all(group => group.parse_digits(10) is not none)
    and (groups.size == 1
      or (groups[0].size <= 3
        and not groups[0].starts_with("0")
        and groups[1..].all(group => group.size == 3)))
}

test "a number is taken exactly when its marks are in the right places" {
  pieces = ["0", "1", "234", ",", ".", "-"]
  var cells: List<Text> = [""]
  for _ in 0..6 {
    cells = cells.flat_map(start => pieces.map(piece => start + piece))
    for cell in cells {
      expect (american.normalize(:decimal, cell) is not none) == is_american(cell)
      expect german.normalize(:decimal, with_marks_swapped(cell))
        == american.normalize(:decimal, cell)
    }
  }
}

expect american.normalize(:decimal, each("1 234", "1,23é", "é,234", "1,234e3", "+-1,234")) is none
