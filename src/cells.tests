import csv

expect read("a,b\n", ',') == ["a", "b"]
expect read("a,b\r\n", ';') == ["a,b"]
expect read("\n", ',') == [""]
expect read(` a ,,"",`, ',') == [" a ", "", "", ""]
expect read("\"a,\"\"b\"\"\r\nc\",é\r\n", ',') == ["a,\"b\"\r\nc", "é"]

expect read(`5" nail,x`, ',') fails :bad_quoting
expect read(`"a"b,x`, ',') fails :bad_quoting
expect read(each("a\rb\n", "a\nb\n"), ',') fails :bad_quoting
expect read("a,\"b\n", ',') fails :unclosed_quote
expect read(`"a""`, ',') fails :unclosed_quote
expect read("a\u{0}", ',') fails :not_utf8
expect read([0xc3, ',', 0xa9], ',') fails :not_utf8

test "a row may be as large as the limit, and no larger" {
  expect read("a".repeat(max_row_size - 1) + "\n", ',').size == 1
  expect read("a".repeat(max_row_size) + "\n", ',') fails :too_long
}

type Piece = Int where 0 <= it < 7

test "a row that the csv library wrote reads back the same" (first: [Piece], rest: [List<Piece>]) {
  row = ([copy first] + rest).map(
    cell => cell.map(piece => ["a", "é", ",", "\"", "\n", "\r", " "][piece]).join("")
  )
  var text = ""
  csv.add_exact_row(edit text, row, ',', each(csv.LineEnding.all))
  expect read(text, ',') == row
}
