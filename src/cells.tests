import csv

expect read("a,b\n", ',', :utf8) == ["a", "b"]
expect read("a,b\r\n", ';', :utf8) == ["a,b"]
expect read("\n", ',', :utf8) == [""]
expect read(` a ,,"",`, ',', :utf8) == [" a ", "", "", ""]
expect read("\"a,\"\"b\"\"\r\nc\",é\r\n", ',', :utf8) == ["a,\"b\"\r\nc", "é"]

expect read(`5" nail,x`, ',', :utf8) fails :bad_quoting
expect read(`"a"b,x`, ',', :utf8) fails :bad_quoting
expect read(each("a\rb\n", "a\nb\n"), ',', :utf8) fails :bad_quoting
expect read("a,\"b\n", ',', :utf8) fails :unclosed_quote
expect read(`"a""`, ',', :utf8) fails :unclosed_quote
expect read("a\u{0}", ',', :utf8) fails :not_utf8
expect read([0xc3, ',', 0xa9], ',', :utf8) fails :not_utf8

expect read([0xc3, ',', '"', 0x80, '"'], ',', :windows1252) == ["Ã", "€"]
expect read(['a', ',', each(u8(0), 0x81)], ',', :windows1252) fails :bad_encoding

test "bad bytes rank among a row's problems alike in either encoding" {
  (encoding, reason) =
    each((Encoding.utf8, Unreadable.not_utf8), (Encoding.windows1252, Unreadable.bad_encoding))
  expect read([0x81, ',', 'a', '"'], ',', encoding) fails found and found == reason
  expect read([0x81, '"'], ',', encoding) fails :bad_quoting
  expect read(['"', 0x81], ',', encoding) fails :unclosed_quote
}

test "a row may be as large as the limit, and no larger" {
  expect read("a".repeat(max_row_size - 1) + "\n", ',', :utf8).size == 1
  expect read("a".repeat(max_row_size) + "\n", ',', :utf8) fails :too_long
}

type Piece = Int where 0 <= it < 7

fn text_of_pieces(cell: [Piece]) -> Text {
  cell.map(piece => ["a", "é", ",", "\"", "\n", "\r", " "][piece]).join("")
}

test "a row that the csv library wrote reads back the same" (first: [Piece], rest: [List<Piece>]) {
  row = ([copy first] + rest).map(cell => text_of_pieces(cell))
  var text = ""
  csv.add_exact_row(edit text, row, ',', each(csv.LineEnding.all))
  expect read(text, ',', :utf8) == row
}

expect write(["a", "", " b;\t|", "\u{feff}é", ""]) == "a,, b;\t|,\u{feff}é,"
expect write(["a,b", `"`, "\r", "\n"]) == "\"a,b\",\"\"\"\",\"\r\",\"\n\""
expect write([""]) == ""

test "a row is written as the csv library writes it" (first: [Piece], rest: [List<Piece>]) {
  // The library quotes a row's only cell if it's empty.
  row = ([copy first, []] + rest).map(cell => text_of_pieces(cell))
  var text = ""
  csv.add_exact_row(edit text, row, ',', :lf)
  expect write(row) + "\n" == text.bytes
}
