// ## Dates

const day_first = Options { dates: :dmy }
const month_first = Options { dates: :mdy }

expect day_first.normalize(:date, "03/04/2027") == "2027-04-03"
expect month_first.normalize(:date, "03/04/2027") == "2027-03-04"
expect day_first.normalize(:text, "03/04/2027") == "03/04/2027"
expect Options {}.normalize(:date, "03/04/2027") is none

test "a day and a month are taken exactly when they make a real date, however they're written" {
  (year, february) = each(("2027", 28), ("2028", 29), ("1900", 28), ("0004", 29))
  (mark, day_width, month_width) = (each(".", "/", "-"), each(1, 2), each(1, 2))
  lengths = [0, 31, february, 31, 30, 31, 30, 31, 31, 30, 31, 30, 31, 0]
  for month, length in lengths {
    for day in 0..=32 {
      standard = "{year}-{month.zero_pad(2)}-{day.zero_pad(2)}"
      expected: Text? = if 1 <= day <= length { copy standard } else { none }
      (dd, mm) = (day.zero_pad(day_width), month.zero_pad(month_width))
      expect day_first.normalize(:date, "{dd}{mark}{mm}{mark}{year}") == expected
      expect month_first.normalize(:date, "{mm}{mark}{dd}{mark}{year}") == expected
      expect day_first.normalize(:date, standard) == expected
      expect month_first.normalize(:date, standard) == expected
    }
  }
}

test "no other way of writing a date is taken" {
  options = each(day_first, month_first)
  for cell in [
    "3/4/27",
    "3/4/02027",
    "3/4-2027",
    "3,4,2027",
    "003/4/2027",
    "3/004/2027",
    "/4/2027",
    "3//2027",
    "3/2027",
    "1/3/4/2027",
    "+3/4/2027",
    "3/4/+027",
    " 3/4/2027",
    "3/4/2027 ",
    "é/4/2027",
    "3/4/20é",
    "2027-3-4",
    "2027/03/04",
    "",
  ] {
    expect options.normalize(:date, cell) is none
  }
}
