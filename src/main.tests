// The helpers for the tests in scenes/, which run the real main on a simulated network, disk and
// clock. A test whose title begins with "whatever fails" runs many times, with a crash, a power
// failure, a full disk or a failed sync at each write inside `simulate`.
import crc
import tasks
import server/scenarios { close, power_loss, start, write_bytes }

with scenarios

// ## The server and its connections

const tokens = "TOKENS=ann:token-of-ann-0123456789,bob:token-of-bob-0123456789,"
  + "anna:token-of-anna-0123456789"

pub fn with_server(scene: fn()) { with_flags([], scene) }

pub fn with_flags(flags: [Text], scene: fn()) {
  settings: List<Text> = ["--listen", "127.0.0.1:8090", tokens]
  scenarios.run(main, settings: settings + flags, () => {
    connect("ann")
    scene()
  })
}

// Returns the reply, which is empty if there wasn't one.
pub fn send(connection: Str, bytes: [u8]) -> Text {
  write_bytes(connection, bytes, 10s).bytes().utf8_lossy()
}

pub fn ask(line: Str, connection: Str = "ann") -> Text { send(connection, "{line}\n") }

pub fn connect(connection: Str, customer: Str = "ann") {
  expect ask("AUTH token-of-{customer}-0123456789", connection) == "OK\n"
}

pub fn reconnect() {
  close("ann")
  connect("ann")
}

pub fn cut_power() {
  power_loss()
  start([])
  reconnect()
}

pub fn after_delay(delay: Duration, connection: Str, bytes: [u8]) -> Text {
  _ = tasks.sleep(delay)
  send(connection, bytes)
}

// ## Requests and replies
// These are about the import `parts`, and use Ann's connection unless they're given another.

pub fn checksum(bytes: [u8]) -> Text { crc.crc32(0, bytes).hex(8) }

pub fn status(phase: Str, read: [u8], accepted: Int, rejected: Int) -> Text {
  "OK {phase} bytes={read.size} crc={checksum(read)} accepted={accepted} rejected={rejected}\n"
}

pub const nothing_yet = "OK receiving bytes=0 crc=00000000 accepted=0 rejected=0\n"

// The status of an import that has these options.
pub fn with_options(plain_status: Str, options: Str) -> Text {
  "{plain_status.trim_end()} {options}".trim_end() + "\n"
}

pub fn chunk(file: [u8], from: Size, to: Size) -> List<u8> {
  concat(["CHUNK parts {from} {to - from} {checksum(file[..to])}\n", file[from..to]])
}

pub fn end(file: [u8]) -> Text { "END parts {file.size} {checksum(file)}" }

// Begins the import `parts`, and expects its first status. `terms` is all that follows the name.
pub fn begin(terms: Str, connection: Str = "ann") {
  options = ["encoding=", "dates=", "numbers="].filter_map(
    kind => terms.words().first_where(word => word.starts_with(kind))
  )
  expect ask("BEGIN parts {terms}", connection) == with_options(nothing_yet, options.join(" "))
}

pub fn send_whole(file: [u8]) -> Text { send("ann", chunk(file, 0, file.size)) }

// Begins the import, sends the file in one chunk, and returns the reply to its END.
pub fn upload(terms: Str, file: [u8]) -> Text {
  begin(terms)
  _ = send_whole(file)
  ask(end(file))
}

pub fn fix(number: Int, row: [u8], connection: Str = "ann") -> Text {
  send(connection, concat(["FIX parts {number} {row.size} {checksum(row)}\n", row]))
}

// A page's rows all have this reason, if any, and are numbered from `first` on.
pub fn rows_from(first: Int, rows: [Text], reason: Str = "") -> Text {
  lines = List.filled_by(
    rows.size,
    at => "{first + at} {rows[at].size} {reason}".trim_end() + "\n{rows[at]}\n",
  )
  lines.join("")
}

pub fn expect_export(first: Int, rows: [Text]) {
  expect ask("EXPORT parts 0") == "OK {rows.size}\n" + rows_from(first, rows)
}

// No reply shows the allowance, but a repeated BEGIN is refused with any other.
pub fn has_allowance(allowance: Int) -> Bool {
  ask("BEGIN parts comma header {allowance} id:int,name:text id").starts_with("OK")
}

// ## Files

pub const parts_terms = "comma header 1 id:int,name:text"
pub const keyed_terms = parts_terms + " id"

pub fn file_with(lines: [Text]) -> Text { lines.map(line => "{line}\n").join("") }

// Row 2 has two lines and an é at bytes 13 and 14, row 3 is bad, and row 4 has no line ending.
pub const parts: [u8] = "id,name\r\n1,\"cé\r\nb\"\r\nx,nut\r\n3,bolt"

pub fn finish_parts() {
  _ = send_whole(parts)
  expect ask(end(parts)) == status("correcting", parts, 2, 1)
  expect ask("ERRORS parts 0") == "OK 1\n3 5 wrong_type id\nx,nut\n"
  expect ask("COMMIT parts") == status("committed", parts, 2, 1)
  expect ask("ROWS parts 0") == "OK 2\n2 10\n1,\"cé\r\nb\"\n4 6\n3,bolt\n"
}

// Rows 3 and 4 are rejected.
pub const two_bad = "id,name\n1,nut\nx,bolt\n1,pin\n"

pub fn upload_two_bad() {
  expect upload(keyed_terms, two_bad) == status("correcting", two_bad, 1, 2)
}

// Its three parts store no rows, since they're all in one quoted cell.
pub fn long_chunk() -> List<u8> {
  file = "id,name\n1,\"" + "\n".repeat(9_000)
  chunk(file, 0, file.size)
}
