// These tests run the real main on a simulated network, disk and clock.
import crc
import tasks
import server/scenarios { becomes_true, checkpoint, close, power_loss, start, write_bytes }

with scenarios

// ## The server and its connections

const tokens = "TOKENS=ann:token-of-ann-0123456789,bob:token-of-bob-0123456789,"
  + "anna:token-of-anna-0123456789"

pub fn with_server(scene: fn()) { with_flags([], scene) }

pub fn with_flags(flags: [Text], scene: fn()) {
  settings: List<Text> = ["--listen", "127.0.0.1:8090", tokens]
  scenarios.run(main, settings: settings + flags, () => {
    connect("ann")
    scene()
  })
}

// Returns the reply, which is empty if there wasn't one.
pub fn send(connection: Str, bytes: [u8]) -> Text {
  write_bytes(connection, bytes, 10s).bytes().utf8_lossy()
}

pub fn ask(line: Str, connection: Str = "ann") -> Text { send(connection, "{line}\n") }

pub fn connect(connection: Str, customer: Str = "ann") {
  expect ask("AUTH token-of-{customer}-0123456789", connection) == "OK\n"
}

pub fn reconnect() {
  close("ann")
  connect("ann")
}

pub fn cut_power() {
  power_loss()
  start([])
  reconnect()
}

pub fn after_delay(delay: Duration, connection: Str, bytes: [u8]) -> Text {
  _ = tasks.sleep(delay)
  send(connection, bytes)
}

// ## Requests and replies
// These are about the import `parts`, and use Ann's connection unless they're given another.

pub fn checksum(bytes: [u8]) -> Text { crc.crc32(0, bytes).hex(8) }

pub fn status(phase: Str, read: [u8], accepted: Int, rejected: Int) -> Text {
  "OK {phase} bytes={read.size} crc={checksum(read)} accepted={accepted} rejected={rejected}\n"
}

pub const nothing_yet = "OK receiving bytes=0 crc=00000000 accepted=0 rejected=0\n"

// The status of an import that has these options.
pub fn with_options(plain_status: Str, options: Str) -> Text {
  "{plain_status.trim_end()} {options}".trim_end() + "\n"
}

pub fn chunk(file: [u8], from: Size, to: Size) -> List<u8> {
  concat(["CHUNK parts {from} {to - from} {checksum(file[..to])}\n", file[from..to]])
}

pub fn end(file: [u8]) -> Text { "END parts {file.size} {checksum(file)}" }

// Begins the import `parts`, and expects its first status. `terms` is all that follows the name.
pub fn begin(terms: Str, connection: Str = "ann") {
  options = ["encoding=", "dates=", "numbers="].filter_map(
    kind => terms.words().first_where(word => word.starts_with(kind))
  )
  expect ask("BEGIN parts {terms}", connection) == with_options(nothing_yet, options.join(" "))
}

pub fn send_whole(file: [u8]) -> Text { send("ann", chunk(file, 0, file.size)) }

// Begins the import, sends the file in one chunk, and returns the reply to its END.
pub fn upload(terms: Str, file: [u8]) -> Text {
  begin(terms)
  _ = send_whole(file)
  ask(end(file))
}

pub fn fix(number: Int, row: [u8], connection: Str = "ann") -> Text {
  send(connection, concat(["FIX parts {number} {row.size} {checksum(row)}\n", row]))
}

// A page's rows all have this reason, if any, and are numbered from `first` on.
pub fn rows_from(first: Int, rows: [Text], reason: Str = "") -> Text {
  lines = List.filled_by(
    rows.size,
    at => "{first + at} {rows[at].size} {reason}".trim_end() + "\n{rows[at]}\n",
  )
  lines.join("")
}

pub fn expect_export(first: Int, rows: [Text]) {
  expect ask("EXPORT parts 0") == "OK {rows.size}\n" + rows_from(first, rows)
}

// No reply shows the allowance, but a repeated BEGIN is refused with any other.
pub fn has_allowance(allowance: Int) -> Bool {
  ask("BEGIN parts comma header {allowance} id:int,name:text id").starts_with("OK")
}

// ## Files

pub const parts_terms = "comma header 1 id:int,name:text"
pub const keyed_terms = parts_terms + " id"

pub fn file_with(lines: [Text]) -> Text { lines.map(line => "{line}\n").join("") }

// Row 2 has two lines and an é at bytes 13 and 14, row 3 is bad, and row 4 has no line ending.
pub const parts: [u8] = "id,name\r\n1,\"cé\r\nb\"\r\nx,nut\r\n3,bolt"

pub fn finish_parts() {
  _ = send_whole(parts)
  expect ask(end(parts)) == status("correcting", parts, 2, 1)
  expect ask("ERRORS parts 0") == "OK 1\n3 5 wrong_type id\nx,nut\n"
  expect ask("COMMIT parts") == status("committed", parts, 2, 1)
  expect ask("ROWS parts 0") == "OK 2\n2 10\n1,\"cé\r\nb\"\n4 6\n3,bolt\n"
}

// Rows 3 and 4 are rejected.
pub const two_bad = "id,name\n1,nut\nx,bolt\n1,pin\n"

pub fn upload_two_bad() {
  expect upload(keyed_terms, two_bad) == status("correcting", two_bad, 1, 2)
}

// Its three parts store no rows, since they're all in one quoted cell.
pub fn long_chunk() -> List<u8> {
  file = "id,name\n1,\"" + "\n".repeat(9_000)
  chunk(file, 0, file.size)
}

// ## Importing a file

test "errors are listed with their row numbers while the file is still arriving" {
  with_server(() => {
    begin("pipe no_header 0 id:int,Part%20name:text")
    _ = send_whole("1|\n2|\"a\nb\"\n\n4|\"d\n5|\"e\"\n6|f\"\n7")
    expect ask("ERRORS parts 0") == """
      OK 4
      1 2 empty Part%20name
      1|
      3 0 cell_count 1

      4 4 unclosed_quote
      4|"d
      6 4 bad_quoting
      6|f"

      """
    expect ask("ERRORS parts 4") == "OK 1\n6 4 bad_quoting\n6|f\"\n"
    expect ask("ERRORS parts 6") == "OK 0\n"
  })
}

test "errors come a thousand at a time" {
  with_server(() => {
    begin(parts_terms)
    _ = send_whole("id,name\n" + "x\n".repeat(1_001))
    first_page = ask("ERRORS parts 0")
    expect first_page.starts_with("OK 1000\n2 1 cell_count 1\nx\n")
    expect ask("ERRORS parts 1001") == "OK 1\n1002 1 cell_count 1\nx\n"
  })
}

test "a long column name doesn't make a page of errors huge" {
  with_server(() => {
    begin("comma no_header 0 {"!".repeat(60_000)}:int")
    _ = send_whole("x\n".repeat(40))
    page = ask("ERRORS parts 0")
    expect page.starts_with("OK ") and page.ends_with("\nx\n")
    expect page.size < 3 << 20
  })
}

test "a dropped import's name starts afresh, and its rows are swept away" {
  with_server(() => {
    upload_two_bad()
    since = checkpoint()
    expect ask("DROP parts") == "OK\n"
    expect ask("DROP parts") == "ERR missing\n"
    cut_power()
    upload_two_bad()
    expect becomes_true(10s, () => since.was_logged("a dropped import has been removed"))
    expect fix(3, "1,bolt") == "ERR invalid duplicate id 2\n"
  })
}

// ## Faults
// Each of these runs many times, with a crash, a power failure, a full disk or a failed sync at
// each write inside `simulate`.

test "whatever fails, a confirmed DROP is kept, and an import is either whole or gone" {
  with_server(() => {
    upload_two_bad()
    reply = simulate(() => ask("DROP parts"))
    reconnect()
    if ask("STATUS parts") == "ERR missing\n" {
      upload_two_bad()
    } else {
      expect reply != "OK\n" and ask("STATUS parts") == status("correcting", two_bad, 1, 2)
    }

    expect ask("ERRORS parts 0") == "OK 2\n3 6 wrong_type id\nx,bolt\n4 5 duplicate id 2\n1,pin\n"
  })
}

test "the rest of a dropped import's chunk doesn't go to a new import of the same name" {
  with_server(() => {
    begin(parts_terms)
    for client in ["uploader", "dropper"] { connect(client) }

    // The DROP and the BEGIN arrive while the first part is being saved.
    scenarios.set_disk_fault(:slow(100ms))
    replies = tasks.all(
      () => send("uploader", long_chunk()),
      () => after_delay(20ms, "dropper", "DROP parts\n"),
      () => after_delay(40ms, "ann", "BEGIN parts {parts_terms}\n"),
    )
    expect replies == ("ERR missing\n", "OK\n", nothing_yet)
    expect ask("STATUS parts") == nothing_yet
  })
}

test "no request that came before a DROP touches the import that takes its name" {
  set_time_limit(120s)
  with_server(() => {
    begin(parts_terms)
    for client in ["early", "dropper"] { connect(client) }
    request =
      each(long_chunk(), chunk(parts, 0, 20), concat([end(""), "\n"]), concat(["COMMIT parts\n"]))
    delay = each(10ms, 60ms, 110ms, 160ms, 210ms, 310ms)
    scenarios.set_disk_fault(:slow(100ms))
    (_, dropped, begun) = tasks.all(
      () => send("early", request),
      () => after_delay(delay, "dropper", "DROP parts\n"),
      () => after_delay(delay + 10ms, "ann", "BEGIN parts comma no_header 0 other:text\n"),
    )
    expect dropped == "OK\n" and begun == nothing_yet and ask("STATUS parts") == nothing_yet
  })
}

// ## Options

test "a table with no options is exported too, with just the quotes that it needs" {
  with_server(() => {
    file = file_with([
      "\"x\"\t\"\"\tTRUE\t007",
      "a,b\t\"say \"\"hi\"\"\"\tfalse\t-1",
      "y\tz\ttrue\t1,000",
    ])
    expect upload("tab no_header 1 a:text,b:text?,c:bool,d:int", file)
      == "OK correcting bytes=57 crc=4ee528c0 accepted=2 rejected=1\n"
    expect ask("ERRORS parts 0") == "OK 1\n3 14 wrong_type d\ny\tz\ttrue\t1,000\n"
    _ = ask("COMMIT parts")
    expect_export(1, ["x,,TRUE,007", `"a,b","say ""hi""",false,-1`])
  })
}

test "an export comes a thousand rows at a time, and an empty row stays empty" {
  with_server(() => {
    _ = upload("numbers=1.234,5 pipe no_header 1 n:int?", "1.000\n".repeat(1_000) + "x\n\"\"\n")
    _ = ask("COMMIT parts")
    expect_export(1, List.filled(1_000, copy "1000"))
    expect ask("EXPORT parts 1000") == "OK 1\n1002 0\n\n"
    expect ask("EXPORT parts 1002") == "OK 0\n"
  })
}

// ## Listing one import

fn publish_one_bad() {
  _ = upload("comma no_header 1 n:int", "1\nx\n")
  expect ask("COMMIT parts").starts_with("OK")
}

test "a page that's asked for by serial is never of a later import, even of the same file" {
  with_server(() => {
    listing = "{each("ERRORS", "ROWS", "EXPORT")} parts 0"
    publish_one_bad()
    page = ask(listing)
    expect ask("SERIAL parts") == "OK 1\n"
    cut_power()
    expect page.starts_with("OK 1\n") and ask("{listing} 1") == page

    expect ask("DROP parts") == "OK\n"
    cut_power()
    expect ask("SERIAL parts") == "ERR missing\n" and ask("{listing} 1") == "ERR missing\n"
    begin("comma no_header 1 n:int")
    expect ask("{listing} 1") == "ERR missing\n"
    publish_one_bad()
    expect ask("{listing} 1") == "ERR missing\n"
    expect ask("SERIAL parts") == "OK 2\n" and ask("{listing} 2") == page and ask(listing) == page
  })
}

test "a page that races with a DROP and a BEGIN is of the old import, or is missing" {
  with_server(() => {
    publish_one_bad()
    connect("other")
    (page, _) = simulate(
      only: [],
      () => tasks.all(
        () => ask("ERRORS parts 0 1"),
        () => ask("DROP parts\nBEGIN parts {parts_terms}", "other"),
      ),
    )
    expect page == "OK 1\n2 1 wrong_type n\nx\n" or page == "ERR missing\n"
  })
}
