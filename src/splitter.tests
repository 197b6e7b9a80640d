import csv

fn split(chunks: [List<u8>]) -> List<Raw> {
  var splitter = Splitter(','), rows = List<Raw>()
  for chunk in chunks { rows.append(splitter.feed(chunk).rows) }
  rows + splitter.finish()
}

fn rows_of(file: Str) -> List<Text> { split([copy file.bytes]).map(row => row.utf8_lossy()) }

expect rows_of("") == []
expect rows_of("a\r\n\nb") == ["a\r\n", "\n", "b"]
expect rows_of("1,\"a\n\"\"\nb\",\"\n\"\n2\n") == ["1,\"a\n\"\"\nb\",\"\n\"\n", "2\n"]

test "a byte order mark is dropped only from the start of the file" {
  expect rows_of("\u{feff}") == []
  expect rows_of("\u{feff}\"a\nb\"\n\u{feff}c") == ["\"a\nb\"\n", "\u{feff}c"]
}

test "a stray quote spoils only its own row" {
  expect rows_of("1,5\" nail\n2,b\n") == ["1,5\" nail\n", "2,b\n"]
  expect rows_of("1,\"a\n2,b\n3,c") == ["1,\"a\n", "2,b\n", "3,c"]
  expect rows_of("1,\"a\n2,\"\"\n3,\"c\nd\"\n") == ["1,\"a\n", "2,\"\"\n", "3,\"c\nd\"\n"]
}

test "a row may have as many lines as the limit, and no more" {
  expect rows_of("\"" + "\n".repeat(max_row_lines - 1) + "\"").size == 1
  expect rows_of("\"" + "\n".repeat(max_row_lines) + "\"").size == max_row_lines + 1
}

test "a row of several lines may be as large as the limit, and no larger" {
  expect rows_of("\"\n" + "a".repeat(max_row_size - 4) + "\"\n").size == 1
  expect rows_of("\"\n" + "a".repeat(max_row_size - 3) + "\"\n").size == 2
}

fn has_long_row(file: Str) -> Bool {
  var splitter = Splitter(',')
  _ = splitter.feed(file)
  _ = splitter.finish()
  splitter.has_long_row
}

test "a quote that's open past the limits is a stray one, unless it closes in the end" {
  long = "a".repeat(max_row_size + 99)
  start = each("1,\"" + "\n".repeat(max_row_lines), "1,\"{long}\n", "{long},\"\n")
  expect has_long_row(start + each("b\"", "\"\"\nb\",c\n2,d\n", "{long}\"\n"))
  expect not has_long_row(start + each("", "2,b\n3,\"\"\n", "2,\"b\nc\"\n3,5\"\n"))
}

test "a line that's too long is cut short, and is still one row that's too long" {
  rows = rows_of(each("", "\u{feff}", "\"") + "a".repeat(max_row_size + 99) + "\nb\n")
  expect rows.size == 2 and max_row_size < rows[0].size < max_row_size + 9 and rows[1] == "b\n"
}

type Piece = Int where 0 <= it < 7

fn text_of(pieces: [Piece]) -> Text {
  pieces.map(piece => ["\"", "\n", ",", "a", "é", "\r", "\u{feff}"][piece]).join("")
}

test "the rows are the file, wherever it's cut" (pieces: [Piece]) {
  file = text_of(pieces).into_bytes()
  whole = split([file])
  expect whole.join([]) == (file.strip_prefix("\u{feff}") else file)
  expect split(file.map(byte => [byte])) == whole
  for cut in 0..=file.size { expect split([copy file[..cut], copy file[cut..]]) == whole }
}

test "a file that the csv library wrote has the same rows" (table_rows: [([Piece], [Piece])]) {
  written = table_rows.map(((left, right)) => {
    var row = ""
    csv.add_exact_row(edit row, [text_of(left), text_of(right)], ',')
    row
  })

  expect rows_of(written.join("")) == written
}

type FewPieces = List<Piece> where it.size <= 12
type OneOfThree = Int where 0 <= it < 3

// Two files differ in a run of letters, which is so long in the second that no more than `kept` of
// its line's later bytes are kept.
test "a quote means the same however long its line is" (
  opening: OneOfThree,
  before: FewPieces,
  cell_start: OneOfThree,
  after: FewPieces,
  kept: Piece,
) {
  set_time_limit(120s)
  start = ["", "\u{feff}", "1,\"a\n"][opening] + text_of(before) + ["", ",", ",\""][cell_start]
  rest = text_of(after) + each("", "\r", "\r\nb\"\n2,b\n")
  used = start.size - (start.find_last('\n').map(at => at + 1) else 0)
  run = "z".repeat(
    max_line_size + 1 - used - min(kept, rest.find('\n').map(at => at + 1) else rest.size)
  )

  short_rows = rows_of("{start}z{rest}")
  at = short_rows.find_where(row => row.has('z')) else panic("every byte is in a row")
  is_one_line = not short_rows[at].trim_suffix("\n").has('\n')
  expect has_long_row(start + run + rest) == not is_one_line
  if is_one_line {
    long_rows = rows_of(start + run + rest)
    expect long_rows[..at] == short_rows[..at] and long_rows[at + 1..] == short_rows[at + 1..]
  }
}
