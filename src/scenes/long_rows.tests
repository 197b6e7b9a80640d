// Stray quotes, rows of several lines that are over the limits, and lines that are too long.
import tasks
import server/scenarios
import ../main {
  ask, begin, chunk, connect, cut_power, end, file_with, nothing_yet, reconnect, send, send_whole,
  status, upload, with_server,
}

with scenarios

const with_header = "comma header 5 id:int,name:text id"
const without_header = "comma no_header 5 id:int,name:text id"

const filler: Text = "a".repeat(100_000)

// Row 2 has two lines. Row 3 is a long row of three, which ends at byte 300,023.
const wide_parts: Text = "id,name\n1,\"a\nb\"\n2,\"{filler}\n{filler}\n{filler}\"\n3,b\nx,bad\n"
const wide_parts_status = "OK receiving bytes=300023 crc=01b00874 accepted=1 rejected=3\n"

// A file of 20,000 lines, whose line N is `N,part N` unless another is given.
fn parts_with(others: [(Int, Text)]) -> Text {
  lines = Map.of_pairs(others)
  List.filled_by(20_000, at => "{lines.get(at + 1) else "{at + 1},part {at + 1}"}\n").join("")
}

// Lines 2 to 15,000 are a long row.
fn long_parts() -> Text {
  parts_with([(2, "2,\"nut"), (15_000, "15000,bolt 5\""), (16_000, "x,bad")])
}

const long_parts_status = "OK receiving bytes=232783 crc=e46907f4 accepted=14998 rejected=2\n"

// Returns the first refusal, or else the last status.
fn send_in_chunks(file: [u8], size: Size) -> Text {
  var reply = "", from: Size = 0
  while from < file.size and not reply.starts_with("ERR") {
    to = min(from + size, file.size)
    reply = send("ann", chunk(file, from, to))
    from = to
  }

  reply
}

// ## Long rows

test "a stray quote that a later one closes within the limits makes one row of the lines between" {
  with_server(() => {
    file = parts_with([(2, "2,\"nut"), (5_000, "5000,bolt 5\"")])
    expect upload(without_header, file)
      == "OK correcting bytes=317784 crc=2a04bc76 accepted=15002 rejected=0\n"
  })
}

test "the lines inside a row that's over the limits are never published as rows" {
  with_server(() => {
    line = "7,{"b".repeat(30_000)}\n"
    file = "id,name\n1,nut\n2,\"a\n{line.repeat(10)}c\"\n"
    begin("comma header 2 id:int,name:text")
    _ = send_whole(file)
    cut_power()
    expect ask(end(file)) == "ERR long_row 3\n"
    expect send_whole(file + "3,pin\n") == "ERR long_row 3\n"
    expect ask("COMMIT parts") == "ERR not_ended\n"
    expect ask("ERRORS parts 0").starts_with("OK 2\n3 4 unclosed_quote\n")
  })
}

test "a file stops at the end of its long row, whatever the size of its chunks" {
  set_time_limit(120s)
  with_server(() => {
    begin(without_header)
    expect send_in_chunks(long_parts(), each(317_772, 65_536, 1_000)) == "ERR long_row 2\n"
    expect ask("STATUS parts") == long_parts_status
    expect ask("ERRORS parts 0")
      == "OK 2\n2 6 unclosed_quote\n2,\"nut\n15000 13 bad_quoting\n15000,bolt 5\"\n"
  })
}

test "a chunk may end with a long row, and the refusal that follows outlasts a power failure" {
  with_server(() => {
    file = long_parts()
    begin(without_header)
    expect send("ann", chunk(file, 0, 232_783)) == long_parts_status
    cut_power()
    expect send("ann", chunk(file, 232_783, 232_784)) == "ERR long_row 2\n"
    expect ask("END parts 232783 e46907f4") == "ERR long_row 2\n"
    expect ask("COMMIT parts") == "ERR not_ended\n"
    expect ask("ROWS parts 0") == "ERR not_committed\n"
    expect ask("STATUS parts") == long_parts_status
  })
}

test "a row of 10,001 lines is a long row, and one of 10,000 isn't" {
  with_server(() => {
    begin(without_header)
    inner_lines = each(9_999, 9_998)
    file = "1,\"a\n" + "a\n".repeat(inner_lines) + "\"\n2,b\nx,bad\n"
    reply = send_whole(file)
    if inner_lines == 9_999 {
      expect reply == "ERR long_row 1\n"
      expect ask("STATUS parts")
        == "OK receiving bytes=20005 crc=54468975 accepted=0 rejected=10001\n"
    } else {
      expect ask(end(file)) == "OK correcting bytes=20013 crc=f5b61c04 accepted=2 rejected=1\n"
      expect ask("ERRORS parts 0") == "OK 1\n3 5 wrong_type id\nx,bad\n"
    }
  })
}

test "a long row is numbered as its first line is in the errors" {
  with_server(() => {
    begin(with_header)
    expect send_whole(wide_parts) == "ERR long_row 3\n"
    expect ask("STATUS parts") == wide_parts_status
    expect ask("ERRORS parts 0").replace(filler, "A")
      == "OK 3\n3 100003 unclosed_quote\n2,\"A\n4 100000 cell_count 1\nA\n5 100001 bad_quoting\nA\"\n"
  })
}

test "END finds a last long row that has no line ending, and changes nothing" {
  with_server(() => {
    file = wide_parts.bytes[..300_022]
    unfinished = "OK receiving bytes=300022 crc=6413026d accepted=1 rejected=0\n"
    begin(with_header)
    expect send_whole(file) == unfinished
    for _ in 0..2 { expect ask(end(file)) == "ERR long_row 3\n" }
    expect ask("STATUS parts") == unfinished
    expect ask("ERRORS parts 0") == "OK 0\n"
  })
}

test "a long row doesn't hide a damaged chunk, a gap, a repeat or a wrong size" {
  with_server(() => {
    var damaged = chunk(wide_parts, 0, wide_parts.size)
    damaged[damaged.size - 3] ^= 1
    begin(with_header)
    expect send("ann", damaged) == "ERR checksum\n"
    expect ask("STATUS parts") == nothing_yet

    for _ in 0..2 { expect send_whole(wide_parts) == "ERR long_row 3\n" }
    expect send("ann", damaged) == "ERR checksum\n"
    expect send("ann", chunk(wide_parts, 300_024, wide_parts.size)) == "ERR gap\n"
    for (from, to) in [(0, 10), (300_000, 300_023), (300_023, 300_023)] {
      expect send("ann", chunk(wide_parts, from, to)) == wide_parts_status
    }

    expect ask(end(wide_parts)) == "ERR size\n"
    expect ask("END parts 300023 0") == "ERR checksum\n"
  })
}

test "a long row in place of the header is a wrong header, unless only END can find it" {
  with_server(() => {
    row = "id,\"" + "\n".repeat(10_000) + "\""
    begin(with_header)
    expect send_whole(row + "\n1,nut\n") == "ERR header\n"
    expect send_whole(row) == status("receiving", row, 0, 0)
    expect ask(end(row)) == "ERR long_row 1\n"
  })
}

test "a stray quote that was open past the limits doesn't shift a later long row's number" {
  with_server(() => {
    lines = "{filler}\n".repeat(3)
    begin(without_header)
    expect send_whole("1,\"a\n{lines}5,\"a\n{lines}\"\n10,b\n") == "ERR long_row 5\n"
  })
}

test "an ALLOW doesn't let a file with a long row be published" {
  with_server(() => {
    begin(with_header)
    expect send_whole(wide_parts) == "ERR long_row 3\n"
    expect ask("ALLOW parts 99") == wide_parts_status
    expect ask(end(wide_parts.bytes[..300_023])) == "ERR long_row 3\n"
    expect ask("COMMIT parts") == "ERR not_ended\n"
  })
}

// ## Quotes in a line that's too long

const notes = "comma no_header 9 id:int,note:text"
const too_many: Text = "x".repeat(300_000)

// Each error's number and reason. No row in these files begins with a number and a space.
fn reasons() -> List<Text> {
  ask("ERRORS parts 0").lines()[1..].filter_map(line => match line.words().list()[..] {
    [number, _, reason] if number.to_int() is not none => some("{number} {reason}")
    else => none
  })
}

test "a stray quote late in a line that's too long spoils just that line" {
  with_server(() => {
    file = file_with(["1,{too_many} 5\" nail", "2,ok", "3,pipe 12\"", "4,ok"])
    begin(notes)
    if each(true, false) {
      _ = send_in_chunks(file.bytes[..4 * 70_001], 70_001)
      cut_power()
      _ = send("ann", chunk(file, 4 * 70_001, file.size))
    } else {
      _ = send_whole(file)
    }

    expect ask(end(file)) == "OK correcting bytes=300032 crc=8a077b0d accepted=2 rejected=2\n"
    expect reasons() == ["1 too_long", "3 bad_quoting"]
  })
}

test "a quoted cell that's broken late in a line that's too long opens no row" {
  with_server(() => {
    file = file_with(["1,\"{too_many} 5\" nail\"", "2,ok", "3,\"", "ok\"", "4,ok"])
    expect upload(notes, file) == "OK correcting bytes=300031 crc=10beb4ac accepted=3 rejected=1\n"
    expect reasons() == ["1 too_long"]
  })
}

test "a line that's too long can show that an earlier quote was a stray one" {
  with_server(() => {
    file = file_with(["1,\"a", "{too_many} 5\" nail\"", "3,ok", "4,pipe 12\""])
    expect upload(notes, file) == "OK correcting bytes=300031 crc=d8df10d6 accepted=1 rejected=3\n"
    expect reasons() == ["1 unclosed_quote", "2 too_long", "4 bad_quoting"]
  })
}

test "a cell that opens late in a line that's too long still makes a long row" {
  with_server(() => {
    begin(notes)
    expect send_whole(file_with(["1,{too_many},\"a", "b\"", "2,ok"])) == "ERR long_row 1\n"
    expect ask("STATUS parts") == "OK receiving bytes=300009 crc=b8580f4b accepted=0 rejected=2\n"
  })
}

// ## Faults and races

test "whatever fails, a file stops at its long row, and the refusal has its number" {
  set_time_limit(120s)
  with_server(() => {
    begin(with_header)
    before = send("ann", chunk(wide_parts, 0, 300_000))
    reply = simulate(() => send("ann", chunk(wide_parts, 300_000, wide_parts.size)))
    reconnect()
    found = ask("STATUS parts")
    expect found == wide_parts_status or (found == before and not reply.contains("long_row"))
    expect send("ann", chunk(wide_parts, 300_000, wide_parts.size)) == "ERR long_row 3\n"
    expect ask("STATUS parts") == wide_parts_status
  })
}

test "when chunks that go past a long row are sent at once, each gets the same refusal" {
  set_time_limit(120s)
  with_server(() => {
    begin(with_header)
    _ = send("ann", chunk(wide_parts, 0, 300_000))
    for client in 0..3 { connect("client-{client}") }
    replies = simulate(
      only: [],
      () => tasks.map_index(
        3,
        i => send("client-{i}", chunk(wide_parts, 300_000, 300_023 + 4 * i)),
      ),
    )
    expect replies == [wide_parts_status, "ERR long_row 3\n", "ERR long_row 3\n"]
    expect ask("STATUS parts") == wide_parts_status
  })
}
