test "each kind takes its own values" {
  expect Kind.int.normalize(each("0", "-5", "+5", "-9223372036854775808")) is not none
  expect Kind.decimal.normalize(each("1", "-0.50", "+123456789012345678901234.5")) is not none
  expect Kind.date.normalize("2024-02-29") is not none
  expect Kind.bool.normalize(each("true", "FALSE")) is not none
}

expect Kind.int.normalize(each("", " 1", "1.0", "1_0", "1e3", "-", "9223372036854775808")) is none
expect Kind.decimal.normalize(each("", ".5", "5.", "1,5", "1.2.3", "-+1", "++1", "NaN")) is none
expect Kind.date.normalize(each("2023-02-29", "2024-13-01", "2024-1-1", "01/02/2024")) is none
expect Kind.bool.normalize(each("1", "yes", "true ")) is none

expect Kind.int.normalize("+007") == Kind.int.normalize("7")
expect Kind.int.normalize("-0") == Kind.int.normalize("0")
expect Kind.bool.normalize("True") == Kind.bool.normalize("TRUE")
expect Kind.text.normalize("Ann") != Kind.text.normalize(each("ann", "Ann "))

test "two decimals are spelled alike exactly when they're equal" {
  var spellings = List<(Text, Int)>()
  for sign in ["", "+", "-"] {
    for whole in ["0", "00", "1", "01", "10"] {
      for (fraction, cents) in [("", 0), (".0", 0), (".1", 10), (".10", 10), (".01", 1)] {
        size = 100 * (whole.to_int() else panic("it's digits")) + cents
        spelling = Kind.decimal.normalize("{sign}{whole}{fraction}") else panic("it's a decimal")
        spellings.push((spelling, if sign == "-" { -size } else { size }))
      }
    }
  }

  for (a, a_value) in spellings {
    for (b, b_value) in spellings { expect (a == b) == (a_value == b_value) }
  }
}
