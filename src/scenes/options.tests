// How a file's dates, numbers and characters are written.
import server/scenarios { write_bytes }
import ../main {
  ask, begin, chunk, cut_power, end, expect_export, file_with, fix, nothing_yet, rows_from, send,
  send_whole, status, upload, with_options, with_server,
}

with scenarios

// ## Naming the options

test "a column or a key whose name looks like an option isn't one" {
  with_server(() => {
    expect ask("BEGIN parts comma header 0 dates=dmy:int dates=dmy") == nothing_yet
    _ = send_whole("dates=dmy\n1\n1\n")
    expect ask("ERRORS parts 0") == "OK 1\n3 1 duplicate dates%3Ddmy 2\n1\n"
  })
}

test "a repeated BEGIN has to have the same options, in any order" {
  with_server(() => {
    rest = "comma header 0 a:int"
    begun = "OK receiving bytes=0 crc=00000000 accepted=0 rejected=0 dates=dmy numbers=1.234,5\n"
    expect ask("BEGIN t numbers=1.234,5 dates=dmy {rest}") == begun
    expect ask("BEGIN t dates=dmy numbers=1.234,5 {rest}") == begun
    for options in ["numbers=1.234,5 dates=mdy", "numbers=1,234.5 dates=dmy", "dates=dmy", ""] {
      expect ask("BEGIN t {options} {rest}") == "ERR exists\n"
    }

    expect ask("LIST") == "OK 1\nt {begun[3..]}"
    malformed = each("dates=ymd", "dates=dmy dates=dmy", "colour=red")
    reply = write_bytes("ann", "BEGIN t {malformed} {rest}\n", 1s)
    expect reply.bytes() == "ERR malformed option\n" and reply.is_closed()
  })
}

// ## Dates and numbers

test "dates are read in the order that was named, even after a power failure" {
  with_server(() => {
    file = "14.3.2026\n3/14/2026\n2026-03-14\n"
    begin("dates=dmy comma no_header 0 day:date day")
    cut_power()
    expect send_whole(file) == with_options(status("receiving", file, 1, 2), "dates=dmy")
    expect ask("ERRORS parts 0")
      == "OK 2\n2 9 wrong_type day\n3/14/2026\n3 10 duplicate day 1\n2026-03-14\n"
  })
}

test "an American file's dates and numbers are checked" {
  with_server(() => {
    lines: List<Text> = [
      `3/4/2027,"12,345,678.90"`,
      "2027-03-05,",
      "12-31-2027,+007.10",
      "31/12/2027,1",
      "2/29/2027,1",
      "3/4/27,1",
      "3/4-2027,1",
      `3/4/2027,"1,5"`,
    ]
    expect upload(
      "numbers=1,234.5 dates=mdy comma no_header 9 day:date,sum:decimal?",
      file_with(lines),
    ) == "OK correcting bytes=116 crc=266e15f0 accepted=3 rejected=5 dates=mdy numbers=1,234.5\n"
    expect ask("ERRORS parts 0")
      == "OK 5\n"
        + rows_from(4, lines[3..7], "wrong_type day")
        + rows_from(8, lines[7..], "wrong_type sum")
    _ = ask("COMMIT parts")
    expect_export(1, ["2027-03-04,12345678.90", "2027-03-05,", "2027-12-31,+007.10"])
  })
}

test "a German number's points have to mark groups" {
  with_server(() => {
    lines: List<Text> = [
      "1.500", "1234,5", "1.5", "0.500", "1234.567", "12.34.567", "1,234.5", ",5",
    ]
    _ = upload("numbers=1.234,5 pipe no_header 9 n:decimal", file_with(lines))
    expect ask("ERRORS parts 0") == "OK 6\n" + rows_from(3, lines[2..], "wrong_type n")
    _ = ask("COMMIT parts")
    expect_export(1, ["1500", "1234.5"])
  })
}

test "keys compare by value however they're written, in replacements too" {
  with_server(() => {
    file = file_with(["1.2.2027;1.000", "01/02/2027;1000,00", "2027-02-01;1,000"])
    options = "dates=dmy numbers=1.234,5"
    _ = upload("{options} semicolon no_header 0 day:date,n:decimal day+n", file)
    expect ask("ERRORS parts 0") == "OK 1\n2 18 duplicate day+n 1\n01/02/2027;1000,00\n"
    expect ask("COMMIT parts") == "ERR over_allowance\n"
    expect ask("EXPORT parts 0") == "ERR not_committed\n"
    expect fix(2, "1-2-2027;1") == "ERR invalid duplicate day+n 3\n"
    expect fix(2, "2.1.2027;1.000") == with_options(status("correcting", file, 3, 0), options)
    expect ask("COMMIT parts") == with_options(status("committed", file, 3, 0), options)
    expect_export(1, ["2027-02-01,1000", "2027-01-02,1000", "2027-02-01,1.000"])
  })
}

// ## Windows-1252

// These tests' only character that isn't in Latin-1 is the euro sign.
fn in_windows1252(text: Str) -> List<u8> {
  text.char_list().map(char => if char == '€' { u8(0x80) } else { u8(Int(char)) })
}

fn ask_for_bytes(line: Str) -> List<u8> { copy write_bytes("ann", "{line}\n", 10s).bytes() }

const german_options = "encoding=windows1252 dates=dmy numbers=1.234,5"

const german_lines: List<Text> = [
  "id;Straße;day;sum",
  "1;Zoë, 5 €;31.01.2027;1.234,50",
  `1.000;"a;b";1.2.2027;-0,5`,
]

test "a German file is read the same whole, or a byte at a time with a power failure" {
  with_server(() => {
    file = in_windows1252(file_with(german_lines))
    begin("{german_options} semicolon header 0 id:int,Stra%C3%9Fe:text,day:date,sum:decimal id")
    if each(true, false) {
      _ = send_whole(file)
    } else {
      for at in 0..file.size {
        if at == 27 { cut_power() }
        expect send("ann", chunk(file, at, at + 1)).starts_with("OK")
      }
    }

    expect ask(end(file))
      == "OK correcting bytes=75 crc=56971fe9 accepted=2 rejected=0 {german_options}\n"
    _ = ask("COMMIT parts")
    expect ask_for_bytes("ROWS parts 0")
      == in_windows1252("OK 2\n2 30\n{german_lines[1]}\n3 25\n{german_lines[2]}\n")
    expect ask("EXPORT parts 0")
      == "OK 2\n2 34\n1,\"Zoë, 5 €\",2027-01-31,1234.50\n3 24\n1000,a;b,2027-02-01,-0.5\n"
  })
}

test "a byte order mark is skipped, and doesn't make a Windows-1252 file UTF-8" {
  with_server(() => {
    begin("encoding=windows1252 comma header 0 Stra%C3%9Fe:int")
    expect send_whole("\u{feff}Straße\n") == "ERR header\n"
    _ = send_whole(concat(["\u{feff}", in_windows1252("Straße\nx\n")]))
    expect ask("ERRORS parts 0") == "OK 1\n2 1 wrong_type Stra%C3%9Fe\nx\n"
  })
}

test "a key's limit counts its value in UTF-8" {
  with_server(() => {
    lines: List<Text> = ["ë\u{81}", "é".repeat(512), "é".repeat(513), "Ã©"]
    _ = upload(
      "encoding=windows1252 comma no_header 1 name:text name",
      in_windows1252(file_with(lines)),
    )
    expect ask_for_bytes("ERRORS parts 0")
      == in_windows1252("OK 2\n1 2 bad_encoding\n{lines[0]}\n3 513 key_too_long name\n{lines[2]}\n")
    expect fix(1, [0x9d]) == "ERR invalid bad_encoding\n"
    expect fix(1, "é") == "ERR invalid duplicate name 4\n"
    expect fix(1, in_windows1252("Zoë")).starts_with("OK")
    _ = ask("COMMIT parts")
    expect ask_for_bytes("ROWS parts 0")
      == in_windows1252("OK 3\n1 3\nZoë\n2 512\n{lines[1]}\n4 2\nÃ©\n")
    expect ask("EXPORT parts 0") == "OK 3\n1 4\nZoë\n2 1024\n{lines[1]}\n4 4\nÃ©\n"
  })
}

test "a row's limit counts its bytes as they were sent" {
  with_server(() => {
    lines = ["€".repeat(262_143), "€".repeat(262_144)]
    reply =
      upload("encoding=windows1252 comma no_header 1 name:text", in_windows1252(file_with(lines)))
    expect reply.ends_with(" accepted=1 rejected=1 encoding=windows1252\n")
    expect ask("ERRORS parts 0").starts_with("OK 1\n2 262144 too_long\n")
    _ = ask("COMMIT parts")
    expect ask("EXPORT parts 0") == "OK 1\n1 786429\n{lines[0]}\n"
  })
}
