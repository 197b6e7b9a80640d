fn parse_line(line: [u8]) -> Request { parse(line, size => List.filled(size, u8(0))) }

test "a layout is read from its words" {
  :on_import("a.csv", :begin(parsed, allowance)) = parse_line(
    "BEGIN a.csv tab header 7 id:int,Born%20on:date? id Born%20on+id"
  ) else panic("it's a BEGIN")
  expect allowance == 7 and parsed.delimiter == :tab and parsed.has_header
  expect parsed.keys == [[0], [1, 0]]
  expect parsed.columns == [
    Column { name: "id", kind: :int, is_optional: false },
    Column { name: "Born on", kind: :date, is_optional: true },
  ]
}

test "a malformed line is told which part is wrong" {
  for (line, part) in [
    ("", "command"),
    ("STATUS", "command"),
    ("STATUS a b", "command"),
    ("STATUS a/b", "name"),
    ("CHUNK a 0 1048577 0", "size"),
    ("CHUNK a 0 1 100000000", "checksum"),
    ("END a 1 xyz", "checksum"),
    ("EXPORT a", "command"),
    ("EXPORT a -1", "number"),
    ("EXPORT a 0 -1", "number"),
    ("ROWS a 0 1 2", "command"),
    ("SERIAL a 1", "command"),
    ("ALLOW a/b 1", "name"),
    ("ALLOW a +1", "number"),
    ("ALLOW a 99999999999999999999", "number"),
    ("BEGIN a", "command"),
    ("BEGIN a dates=dmy header 0 id:int", "command"),
    ("BEGIN a dates=ymd comma header 0 id:int", "option"),
    ("BEGIN a dates= comma header 0 id:int", "option"),
    ("BEGIN a dates=dmy dates=dmy comma header 0 id:int", "option"),
    ("BEGIN a numbers=1.234 comma header 0 id:int", "option"),
    ("BEGIN a numbers=1,234.5 dates=dmy numbers=1.234,5 comma header 0 id:int", "option"),
    ("BEGIN a encoding=utf8 comma header 0 id:int", "option"),
    ("BEGIN a encoding=windows1252 encoding=windows1252 comma header 0 id:int", "option"),
    ("BEGIN a colour=red comma header 0 id:int", "option"),
    ("BEGIN a colon header 0 id:int", "delimiter"),
    ("BEGIN a comma yes 0 id:int", "header"),
    ("BEGIN a comma header -1 id:int", "number"),
    ("BEGIN a comma header 99999999999999999999 id:int", "number"),
    ("BEGIN a comma header 0 id", "columns"),
    ("BEGIN a comma header 0 :int", "columns"),
    ("BEGIN a comma header 0 id:int??", "columns"),
    ("BEGIN a comma header 0 id:float", "columns"),
    ("BEGIN a comma header 0 id:int,%69d:text", "columns"),
    ("BEGIN a comma header 0 id:int name", "keys"),
    ("BEGIN a comma header 0 id:int id+", "keys"),
    ("BEGIN a comma header 0 id:int id+id", "keys"),
    ("BEGIN a comma header 0 id:int id id id id id id id id id", "keys"),
  ] {
    expect parse_line(line) fails e and e.name == part
  }
}

test "no line makes the parser panic" (line: List<u8>) {
  _ = parse_line(line) catch _ { return }
}
