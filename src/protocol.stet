// Parses requests and writes replies. README.md lists them.
import ./imports { Chunk, Import, Serial }
import ./layout { Column, Delimiter, Layout, Problem, UniqueKey }
import ./options { DateOrder, NumberMarks, Options }
import ./refusal { Refusal }
import ./state { InvalidReplacement, Name, Page, Replacement }
import ./values { Kind }

pub const max_chunk_size = 1 << 20
const max_title_size = 64

pub type Request = list | on_import(title: Text, command: Command)

pub type Command =
  | begin(layout: Layout, allowance: Size)
  | status
  | serial
  | chunk(Chunk)
  | end(size: Size, checksum: u32)
  | errors(after: Size, serial: Serial?)
  | fix(Replacement)
  | allow(allowance: Size)
  | commit
  | rows(after: Size, serial: Serial?)
  | export(after: Size, serial: Serial?)
  | drop

// The part of a line that couldn't be understood.
pub type Malformed =
  | command
  | name
  | number
  | size
  | checksum
  | option
  | delimiter
  | header
  | columns
  | keys

// ## Requests

pub fn parse_token(line: [u8]) -> Text? { copy try (try line.utf8()).strip_prefix("AUTH ") }

// `read_payload` returns that many of the bytes that follow the line.
pub fn parse<E>(line: [u8], read_payload: fn(Size) -> List<u8> fails E) -> Request {
  words = (line.utf8() else fail Malformed.command).words().list()
  command: Command = match words[..] {
    ["LIST"] => return :list
    ["BEGIN", _, ..] => parse_begin(words[2..])
    ["STATUS", _] => :status
    ["SERIAL", _] => :serial
    ["CHUNK", _, offset, size, checksum] => :chunk(Chunk {
      offset: parse_number(offset),
      checksum: parse_checksum(checksum),
      bytes: read_payload(parse_payload_size(size)),
    })
    ["END", _, size, checksum] => :end(parse_number(size), parse_checksum(checksum))
    ["ERRORS", _, after, ..] => :errors(parse_number(after), parse_serial(words[3..]))
    ["FIX", _, number, size, checksum] => :fix(Replacement {
      number: parse_number(number),
      checksum: parse_checksum(checksum),
      row: read_payload(parse_payload_size(size)),
    })
    ["ALLOW", _, allowance] => :allow(parse_number(allowance))
    ["COMMIT", _] => :commit
    ["ROWS", _, after, ..] => :rows(parse_number(after), parse_serial(words[3..]))
    ["EXPORT", _, after, ..] => :export(parse_number(after), parse_serial(words[3..]))
    ["DROP", _] => :drop
    else => fail Malformed.command
  }

  :on_import(parse_title(words[1]), command)
}

fn parse_title(word: Str) -> Text {
  is_plain = word.bytes.all(c => c.is_letter() or c.is_digit() or c is '-' | '_' | '.')
  if not is_plain or word.size > max_title_size { fail Malformed.name }
  word
}

fn parse_number(word: Str) -> Size {
  Size.of(word.parse_digits(10) else fail Malformed.number) else fail Malformed.number
}

fn parse_serial(last_words: [Str]) -> Serial? {
  match last_words {
    [] => none
    [serial] => parse_number(serial)
    else => fail Malformed.command
  }
}

fn parse_payload_size(word: Str) -> Size {
  size = parse_number(word)
  if size > max_chunk_size { fail Malformed.size }
  size
}

fn parse_checksum(word: Str) -> u32 {
  u32.of(word.parse_digits(16) else fail Malformed.checksum) else fail Malformed.checksum
}

// The options end at the first word without "=", since a column's name may have one too.
fn parse_begin(words: [Str]) -> Command {
  count = words.find_where(word => not word.has('=')) else words.size
  options = parse_options(words[..count])
  rest = words[count..]
  [delimiter, header, allowance, columns, ..] = rest else fail Malformed.command
  :begin(parse_layout(options, delimiter, header, columns, rest[4..]), parse_number(allowance))
}

fn parse_options(words: [Str]) -> Options {
  var options = Options {}
  for word in words {
    match word.cut('=') {
      ("encoding", some("windows1252")) if options.encoding is :utf8 =>
        options.encoding = :windows1252
      ("dates", some(name)) if options.dates is none =>
        options.dates = DateOrder.from_name(name) else fail Malformed.option
      ("numbers", some(sample)) if options.numbers is none => options.numbers =
        NumberMarks.all.first_where(marks => marks.sample == sample) else fail Malformed.option
      else => fail Malformed.option
    }
  }

  options
}

fn parse_layout(
  options: Options,
  delimiter: Str,
  header: Str,
  column_list: Str,
  keys: [Str],
) -> Layout {
  columns = parse_columns(column_list)
  if keys.size > layout.max_keys { fail Malformed.keys }
  Layout {
    delimiter: Delimiter.from_name(delimiter) else fail Malformed.delimiter,
    has_header: match header {
      "header" => true
      "no_header" => false
      else => fail Malformed.header
    },
    keys: keys.map(key => parse_key(key, columns) else fail Malformed.keys),
    columns,
    options,
  }
}

fn parse_columns(word: Str) -> List<Column> {
  var columns = List<Column>(), names = Set<Text>()
  for part in word.split(',') {
    column = parse_column(part) else fail Malformed.columns
    if columns.size == layout.max_columns or not names.add(column.name) { fail Malformed.columns }
    columns.push(column)
  }

  columns
}

// Reads a column such as `id:int` or `Date%20of%20birth:date?`.
fn parse_column(word: Str) -> Column? {
  (name, rest) = word.cut(':')
  kind = try rest
  if name.is_empty() { return none }
  Column {
    name: try name.percent_decode(),
    kind: try Kind.from_name(kind.trim_suffix("?")),
    is_optional: kind.ends_with("?"),
  }
}

// Reads a key such as `id` or `name+born`.
fn parse_key(word: Str, columns: [Column]) -> UniqueKey? {
  var positions = List<Size>()
  for part in word.split('+') {
    name = try part.percent_decode()
    position = try columns.find_where(column => column.name == name)
    if positions.has(position) { return none }
    positions.push(position)
  }

  positions
}

// ## Replies

fn status_of(job: Import) -> Text {
  "{job.phase.name} bytes={job.received} crc={job.checksum.hex(8)} "
    + "accepted={job.accepted} rejected={job.rejected}{options_of(job.layout.options)}"
}

// Each has a space before it.
fn options_of(options: Options) -> Text {
  var words = ""
  if options.encoding is not :utf8 { words.add(" encoding={options.encoding.name}") }
  if options.dates is some(order) { words.add(" dates={order.name}") }
  if options.numbers is some(marks) { words.add(" numbers={marks.sample}") }
  words
}

pub fn status_reply(job: Import) -> List<u8> { concat(["OK {status_of(job)}\n"]) }

pub fn serial_reply(job: Import) -> List<u8> { concat(["OK {job.serial}\n"]) }

pub fn list_reply(jobs: [(Name, Import)]) -> List<u8> {
  lines = jobs.map((((_, title), job)) => "{title} {status_of(job)}\n")
  concat(["OK {jobs.size}\n", lines.join("")])
}

// A row's text may hold any bytes, so its size comes first.
pub fn page_reply(page: Page) -> List<u8> {
  var reply = concat(["OK {page.rows.size}\n"])
  for row in page.rows {
    reply.extend("{row.number} {row.text.size}")
    if row.problem is some(problem) { reply.extend(" {describe(problem, page.layout)}") }
    reply.extend(concat(["\n", row.text, "\n"]))
  }

  reply
}

pub fn refusal_reply(reason: Refusal) -> List<u8> {
  detail = if reason is :long_row(some(number)) { " {number}" } else { "" }
  concat(["ERR {reason.name}{detail}\n"])
}

pub fn invalid_reply(invalid: InvalidReplacement) -> List<u8> {
  concat(["ERR invalid {describe(invalid.problem, invalid.layout)}\n"])
}

fn describe(problem: Problem, shape: Layout) -> Text {
  match problem {
    :unreadable(reason) => reason.name
    :cell_count(found) => "cell_count {found}"
    :empty(column) => "empty {column_name(shape, column)}"
    :wrong_type(column) => "wrong_type {column_name(shape, column)}"
    :key_too_long(key) => "key_too_long {key_name(shape, key)}"
    :duplicate(key, owner) => "duplicate {key_name(shape, key)} {owner}"
  }
}

fn column_name(shape: Layout, column: Size) -> Text { shape.columns[column].name.percent_encode() }

fn key_name(shape: Layout, key: Size) -> Text {
  shape.keys[key].map(column => column_name(shape, column)).join("+")
}
