import bytes { read_row, write_row }
import csv
import ./layout { Column, Delimiter, UniqueKey }
import ./options { Options }
import ./protocol

const first: Name = ("ann", "first")
const second: Name = ("ann", "second")

// A unique int, and an optional text.
fn parts_layout() -> Layout {
  Layout {
    delimiter: :comma,
    has_header: false,
    columns: [
      Column { name: "id", kind: :int, is_optional: false },
      Column { name: "name", kind: :text, is_optional: true },
    ],
    keys: [[0]],
  }
}

fn chunk_of(file: [u8], from: Size, to: Size) -> Chunk {
  Chunk { offset: from, bytes: file[from..to], checksum: crc.crc32(0, file[..to]) }
}

type Step = Int where 0 <= it < 12

// Sends a chunk for each step, then the rest of the file, and ends it. A step's chunk repeats
// `back` bytes and adds `forward` more. As in the server, a long one is read in several changes.
fn upload(edit state: State, file: [u8], steps: [(Size, Size)] = []) {
  for (back, forward) in steps + [(0, file.size)] {
    at = state.find(first).received
    chunk = chunk_of(file, max(at - back, 0), min(at + forward, file.size))
    while state.add_chunk(first, chunk).received < chunk.end() {}
  }

  _ = state.end_file(first, file.size, crc.crc32(0, file))
}

fn small_steps(drawn: [(Step, Step)]) -> List<(Size, Size)> {
  drawn.map(((back, forward)) => (Size(back), Size(forward)))
}

// The steps that end a chunk at each of these places in a file.
fn steps_to(cuts: [Size]) -> List<(Size, Size)> {
  places = (cuts + [0]).sorted()
  List.filled_by(cuts.size, at => (0, places[at + 1] - places[at]))
}

// Reads every page of the only import's rows.
fn listed(stored: Rows) -> List<Listed> {
  var rows = List<Listed>()
  loop {
    page = rows_after(stored, ImportId(1), rows.last()?.number else 0, rows_per_page)
    if page.is_empty() { return rows }
    rows.append(page)
  }
}

// ## Sweeps, headers and pages

test "a sweep removes all that a dropped import stored, and nothing else" {
  var state = State {}
  file = "1,a\n2,b\n3,c\nx\ny\n4"
  for name in [first, second] {
    _ = state.begin(name, parts_layout(), 0)
    _ = state.add_chunk(name, chunk_of(file, 0, file.size))
  }

  id = state.find(first).id
  state.drop(first, Moment.epoch())
  limit = each(1..5)
  while state.dropped.has(id) { state.sweep(id, limit) }

  kept = state.find(second).id
  expect state.splitters.all().keys() == [kept]
  expect state.accepted.all().keys() == [(kept, 1), (kept, 2), (kept, 3)]
  expect state.rejected.all().keys() == [(kept, 4), (kept, 5)]
  expect state.owners.all().keys().map(key => key.0) == [kept, kept, kept]
}

test "a header that never ends is refused before the file does" {
  var state = State {}
  file = "id,name\r" + "1,nut\r".repeat(50_000)
  _ = state.begin(first, Layout { ..parts_layout(), has_header: true }, 0)
  expect state.add_chunk(first, chunk_of(file, 0, cells.max_row_size)).awaits_header
  expect state.add_chunk(first, chunk_of(file, cells.max_row_size, file.size)) fails Refusal(
    :header
  )
}

test "a page ends with the row that reaches its limit in bytes, and the next goes on from there" {
  var state = State {}
  quarter = "a".repeat(bytes_per_page / 4 - 3)
  file = "1,{quarter}\nx\n2,{quarter}\n3,{quarter}\n4,{quarter}\n5,\n6,\nx\n7,"
  _ = state.begin(first, parts_layout(), 2)
  upload(edit state, file)
  _ = state.commit(first)

  // The first four accepted rows are four bytes short of the limit.
  expect state.published(first, 0).rows.map(row => row.number) == [1, 3, 4, 5, 6, 7]
  expect state.published(first, 7).rows.map(row => row.number) == [9]
  expect state.published(first, 9).rows == []
}

type Magnitude = Int where 0 <= it <= 4
type NameSizes = List<Magnitude> where 1 <= it.size <= 3

// The last cell of each row, of which the others are all 1.
type Flaw = repeated | empty | wrong_type | huge

test "whatever an import's names and errors are, each page is small and none is left out" (
  name_sizes: NameSizes,
  flaws: [Flaw],
) {
  set_time_limit(120s)

  // Each "!" takes three bytes in a reply.
  names = List.filled_by(name_sizes.size, at => "!".repeat(10.pow(name_sizes[at])) + "{at}")
  columns = names.map(name => Column { name, kind: :int, is_optional: false })
  key = List.filled_by(names.size, at => Size(at))
  start = "1,".repeat(names.size - 1)
  file = start
    + "1\n"
    + flaws.first_items(3)
      .map(flaw => match flaw {
        :repeated => "{start}1\n".repeat(200)
        :empty => "{start}\n".repeat(200)
        :wrong_type => "{start}x\n".repeat(200)
        :huge => "{start}{"x".repeat(250_000)}\n".repeat(2)
      })
      .join("")

  var state = State {}
  _ = state.begin(first, Layout { delimiter: :comma, has_header: false, columns, keys: [key] }, 0)
  job = state.add_chunk(first, chunk_of(file, 0, file.size))

  var last = 1
  while last <= job.rejected {
    page = state.errors(first, last)
    expect protocol.page_reply(page).size < 3 << 20
    expect not page.rows.is_empty()
    for row in page.rows {
      last += 1
      expect row.number == last
    }
  }

  expect last == file.count("\n")
}

// ## A model

// Files are built from rows whose verdicts are known, so the model needs no parser.
type Id = Int where 0 <= it < 5

type Sample =
  | plain(Id)
  | two_lines(Id)
  | padded(Id)
  | wrong_type
  | blank
  | bad_bytes(Id)
  | stray_quote(Id)

fn Sample.bytes(self) -> List<u8> {
  match self {
    :plain(id) => concat(["{id},é"])
    :two_lines(id) => concat(["{id},\"€,\"\"\r\nb\""])
    :padded(id) => concat(["+0{id},"])
    :wrong_type => concat(["x,y"])
    :blank => []
    :bad_bytes(id) => concat(["{id},", [0xe2, 0x82]])
    :stray_quote(id) => concat(["{id},\"a"])
  }
}

// What may come before a file's rows, and whether the last of them has a line ending.
data Framing { has_mark: Bool, has_header: Bool, has_last_ending: Bool }

fn Framing.start(self) -> List<u8> {
  concat([
    if @has_mark { "\u{feff}" } else { "" },
    if @has_header { "id,\"name\"\r\n" } else { "" },
  ])
}

fn Framing.first_number(self) -> Size {
  if @has_header { 2 } else { 1 }
}

fn Framing.begun(self, allowance: Size) -> State {
  var state = State {}
  _ = state.begin(first, Layout { ..parts_layout(), has_header: @has_header }, allowance)
  state
}

fn Framing.ending(self, has_cr: Bool, may_omit: Bool) -> Text {
  if may_omit and not @has_last_ending { "" } else if has_cr { "\r\n" } else { "\n" }
}

type Model {
  first_number: Size,
  rows: List<(Sample, Problem?)> = [],
  owners: Map<Int, Size> = Map(),
}

fn Model.judge(edit self, number: Size, sample: Sample) -> Problem? {
  match sample {
    :plain(id) | :two_lines(id) | :padded(id) => {
      owner = @owners.get_or_insert(id, number)
      if owner == number { none } else { :duplicate(0, owner) }
    }
    :wrong_type => :wrong_type(0)
    :blank => :cell_count(1)
    :bad_bytes(_) => :unreadable(:not_utf8)
    :stray_quote(_) => :unreadable(:unclosed_quote)
  }
}

fn Model.listed(self, is_accepted: Bool) -> List<Listed> {
  all = List.filled_by(@rows.size, at => Listed {
    number: @first_number + at,
    text: @rows[at].0.bytes(),
    problem: @rows[at].1,
  })

  all.filter(row => (row.problem is none) == is_accepted)
}

// As the store does, this discards a change that fails.
fn try_replacing(edit state: State, number: Size, row: Raw) -> Bool {
  var draft = copy state
  _ = draft.replace_row(first, Replacement { number, row, checksum: crc.crc32(0, row) }) catch _ {
    return false
  }

  state = draft
  true
}

test "an import agrees with the model, however its file is cut" (
  samples: [(Sample, Bool)],
  steps: [(Step, Step)],
  replacements: [(Step, Sample)],
  first_allowance: Step,
  later_allowances: [Step],
  framing: Framing,
) {
  var state = framing.begun(first_allowance), file = framing.start()
  var model = Model { first_number: framing.first_number() }
  for at, (sample, has_cr) in samples {
    // Without its line ending, a blank row wouldn't be there at all.
    ending = framing.ending(has_cr, may_omit: at == samples.size - 1 and sample is not :blank)
    file.extend(concat([sample.bytes(), ending]))
    problem = model.judge(model.first_number + at, sample)
    model.rows.push((sample, problem))
  }

  upload(edit state, file, small_steps(steps))
  for allowance in later_allowances { _ = state.allow(first, allowance) }
  expect state.errors(first, 0).rows == model.listed(is_accepted: false)

  for (number, sample) in replacements {
    is_done = match model.rows.get(number - model.first_number) {
      none => false
      some((known, none)) => known == sample
      some((_, some(_))) => model.judge(number, sample) is none
    }

    if is_done { model.rows[number - model.first_number] = (sample, none) }
    expect try_replacing(edit state, number, sample.bytes()) == is_done
  }

  (accepted, rejected) = (model.listed(is_accepted: true), model.listed(is_accepted: false))
  expect state.errors(first, 0).rows == rejected
  expect state.find(first).accepted == accepted.size and state.find(first).rejected == rejected.size
  if rejected.size > (later_allowances.last() else first_allowance) {
    expect state.commit(first) fails Refusal(:over_allowance)
    expect state.published(first, 0) fails Refusal(:not_committed)
  } else {
    _ = state.commit(first)
    expect state.published(first, 0).rows == accepted
  }
}

test "even a file of noise gives the same rows and errors however it's cut" (
  noise: [Step],
  steps: [(Step, Step)],
  framing: Framing,
) {
  file = framing.start() + noise.map(at => "12,,\"\"\n\n\ré+".bytes[at])
  var whole = framing.begun(0), cut = framing.begun(0)
  upload(edit whole, file)
  upload(edit cut, file, small_steps(steps))
  expect cut.find(first) == whole.find(first)
  expect cut.accepted.all().to_list() == whole.accepted.all().to_list()
  expect cut.rejected.all().to_list() == whole.rejected.all().to_list()
}

test "a header is taken or refused alike, wherever it's cut" {
  (start, is_header) = each(
    ("id,name\n", true),
    ("\u{feff}\"id\",name\r\n", true),
    ("\u{feff}\u{feff}id,name\n", false),
    ("\nid,name\n", false),
    ("id,\"name\n", false),
    ("id,name,\n", false),
  )
  file = start + "1,nut"
  var state = Framing { has_mark: false, has_header: true, has_last_ending: false }.begun(0)
  cuts = [Size(each(0..=file.size))]
  if is_header {
    upload(edit state, file, steps_to(cuts))
    expect listed(state.accepted) == [Listed { number: 2, text: "1,nut" }]
  } else {
    expect upload(edit state, file, steps_to(cuts)) fails Refusal(:header)
  }
}

// ## Rows at their limits

fn expect_same_import(one: State, other: State) {
  expect one.find(first) == other.find(first)
  expect listed(one.accepted) == listed(other.accepted)
  expect listed(one.rejected) == listed(other.rejected)
}

fn expect_has_taken(state: State, bytes: [u8]) {
  job = state.find(first)
  expect job.phase == :receiving
  expect job.received == bytes.size and job.checksum == crc.crc32(0, bytes)
}

// How far a row is over a limit. It goes past the size of a byte order mark, which doesn't count.
type Excess = Int where -1 <= it <= 5

type Extreme = longest_line(Excess) | longest_two_lines(Excess) | most_lines(is_over: Bool) | stray

type Extremes = List<(Extreme, Bool)> where 1 <= it.size <= 3

fn Extreme.is_refused(self) -> Bool {
  self is :most_lines(true) or (self is :longest_two_lines(excess) and excess > 0)
}

// Its text, which has `ending` between its lines, and its problem if it isn't refused.
fn Extreme.row(self, id: Int, ending: Str, last_ending: Str) -> (Text, Problem?) {
  opening = "{id},\"a"
  match self {
    :longest_line(excess) => {
      text = "{id},".pad_end(cells.max_row_size + excess - last_ending.size, 'a')
      (text, if excess > 0 { :unreadable(:too_long) } else { none })
    }
    :longest_two_lines(excess) => {
      rest = "\"".pad_start(
        cells.max_row_size + excess - opening.size - ending.size - last_ending.size,
        'b',
      )
      (opening + ending + rest, none)
    }
    :most_lines(is_over) => {
      breaks = if is_over { splitter.max_row_lines } else { splitter.max_row_lines - 1 }
      (opening + ending.repeat(breaks) + "b\"", none)
    }
    :stray => (opening, :unreadable(:unclosed_quote))
  }
}

// Each chunk ends within a few bytes of where a row starts, or of where it reaches the limit.
fn check_extremes(extremes: [(Extreme, Bool)], framing: Framing, offsets: [Excess]) {
  var file = framing.start(), expected = List<Listed>(), cuts = List<Size>(), ends = List<Size>()
  for id, (extreme, has_cr) in extremes {
    for offset in offsets {
      cuts.extend([max(file.size - offset, 0), file.size + cells.max_row_size + offset])
    }

    ending = framing.ending(has_cr, may_omit: false)
    last_ending = framing.ending(has_cr, may_omit: id == extremes.size - 1)
    (text, problem) = extreme.row(id, ending, last_ending)
    file.extend(text + last_ending)
    ends.push(file.size)
    expected.push(Listed { number: framing.first_number() + id, text: text.bytes, problem })
  }

  var whole = framing.begun(0), cut = framing.begun(0)
  if extremes.find_where(((extreme, _)) => extreme.is_refused()) is some(long) {
    refusal = Refusal.long_row(expected[long].number)
    expect upload(edit whole, file) fails Refusal(reason) and reason == refusal
    expect upload(edit cut, file, steps_to(cuts)) fails Refusal(reason) and reason == refusal
    expect_has_taken(whole, file[..ends[long]])
    expect_same_import(cut, whole)
    return check_extremes(
      extremes.filter(((extreme, _)) => not extreme.is_refused()),
      framing,
      offsets,
    )
  }

  upload(edit whole, file)
  upload(edit cut, file, steps_to(cuts))
  expect_same_import(cut, whole)
  (accepted, rejected) = (listed(cut.accepted), listed(cut.rejected))
  expect accepted == expected.filter(row => row.problem is none)

  // A row that's too long is cut short, but not to less than the limit.
  errors = expected.filter(row => row.problem is not none)
  expect rejected.size == errors.size
  for at, row in rejected {
    expect row.number == errors[at].number and row.problem == errors[at].problem
    expect errors[at].text.starts_with(row.text)
    expect row.text.size >= min(errors[at].text.size, cells.max_row_size)
  }
}

type Offsets = List<Excess> where it.size <= 3

test "rows at their limits get the right verdicts, however the file is cut" (
  extremes: Extremes,
  framing: Framing,
  offsets: Offsets,
) {
  set_time_limit(120s)
  check_extremes(extremes, framing, offsets)
}

test "a byte order mark doesn't count toward the first row's size" {
  set_time_limit(120s)
  extreme = each(Extreme.longest_line(each(0, 1, 4)), Extreme.longest_two_lines(each(0, 1)))
  framing = Framing { has_mark: true, has_header: false, has_last_ending: true }
  check_extremes([(extreme, true), (:stray, false)], framing, [1, 3])
}

// ## Well-formed files of any size

type Piece = word | quote | comma | line_break | long_word | many_lines

fn Piece.text(self) -> Text {
  match self {
    :word => "é"
    :quote => "\""
    :comma => ","
    :line_break => "\na,b\r\n"
    :long_word => "a".repeat(cells.max_row_size)
    :many_lines => "\n".repeat(splitter.max_row_lines)
  }
}

type Cell = List<Piece> where it.size <= 4
type Sheet = List<(Cell, Cell)> where 1 <= it.size <= 3

fn row_of(left: Cell, right: Cell) -> Text {
  var row = ""
  texts = [left, right].map(cell => cell.map(piece => piece.text()).join(""))
  csv.add_exact_row(edit row, texts, ',')
  row
}

// The csv library says what the rows are, so this shares nothing with the splitter.
test "a well-formed file's rows are counted one for one, or else it stops at a long row" (
  sheet: Sheet,
  cut: Step,
  has_last_ending: Bool,
) {
  set_time_limit(120s)
  var written = sheet.map(((left, right)) => row_of(left, right))
  if not has_last_ending {
    written[written.size - 1] = written[written.size - 1].trim_end()
  }

  file = written.join("")
  first_long = written.find_where(row => {
    lines = row.trim_end().count("\n") + 1
    lines > 1 and (lines > splitter.max_row_lines or row.size > cells.max_row_size)
  })

  var state = State {}
  columns = ["a", "b"].map(name => Column { name, kind: :text, is_optional: true })
  _ = state.begin(first, Layout { delimiter: :comma, has_header: false, columns }, 0)
  upload(edit state, file, steps_to([file.size * cut / 12])) catch Refusal(reason) {
    long = first_long else panic("only a long row refuses a well-formed file")
    expect reason == :long_row(long + 1)
    expect_has_taken(state, written[..long + 1].join(""))
    return
  }

  stored = (listed(state.accepted) + listed(state.rejected)).sorted_by(row => row.number)
  expect stored.size == written.size
  for at, row in stored {
    if written[at].size > cells.max_row_size {
      expect row.problem == :unreadable(:too_long) and written[at].bytes.starts_with(row.text)
    } else {
      expect row.problem is none and row.text == written[at].trim_end().bytes
    }
  }
}

// ## Options and the standard form

// A row's values, and how a spreadsheet happens to show them. There are few, so keys often clash.
data Shown {
  day: Int where 1 <= it <= 2,
  month: Int where 1 <= it <= 2,
  millions: Int where -1 <= it <= 1,
  note: List<Step>,
  date_mark: Int where 0 <= it <= 3,  // The last one is for the standard form.
  is_padded: Bool,
  is_grouped: Bool,
}

fn Shown.note_text(self) -> Text {
  @note
    .map(at => ["1.000", "1.2.2027", "é", "€", ",", ";", "\t", "|", "\"", "\r", "\n", " "][at])
    .join("")
}

fn Shown.standard_cells(self) -> List<Text> {
  sum = "{@millions * 1_000_000}{if @is_padded { ".50" } else { ".5" }}"
  ["2027-0{@month}-0{@day}", sum, @note_text()]
}

fn Shown.sent_cells(self, options: Options) -> List<Text> {
  var sent = @standard_cells()
  if options.dates is some(order) and ["/", ".", "-"].get(@date_mark) is some(mark) {
    parts = if order is :dmy { [@day, @month, 2027] } else { [@month, @day, 2027] }
    sent[0] = parts.map(number => number.zero_pad(if @is_padded { 2 } else { 1 })).join(mark)
  }

  if options.numbers is some(marks) {
    (group, decimal) = if marks is :decimal_point { (",", ".") } else { (".", ",") }
    sent[1] = sent[1].replace(".", decimal)
    if @is_grouped { sent[1] = sent[1].replace("000000", "{group}000{group}000") }
  }

  sent
}

fn csv_line(row: [Text], delimiter: Delimiter) -> Text {
  var line = ""
  match delimiter {
    :comma => csv.add_exact_row(edit line, row, ',', :lf)
    :semicolon => csv.add_exact_row(edit line, row, ';', :lf)
    :tab => csv.add_exact_row(edit line, row, '\t', :lf)
    :pipe => csv.add_exact_row(edit line, row, '|', :lf)
  }

  line
}

test "the same values have the same duplicates and the same export, however they're written" (
  sheet: [Shown],
  options: Options,
  delimiter: Delimiter,
  steps: [(Step, Step)],
) {
  var file = List<u8>(), expected = List<Listed>(), keys = Set<(Int, Int, Int)>()
  for at, shown in sheet {
    file.extend(csv_line(shown.sent_cells(options), delimiter))
    if keys.add((shown.day, shown.month, shown.millions)) {
      line = csv_line(shown.standard_cells(), :comma)
      expected.push(Listed { number: at + 1, text: line.bytes[..line.size - 1] })
    }
  }

  if options.encoding is :windows1252 { file = file.replace("é", [0xe9]).replace("€", [0x80]) }
  columns: List<Column> = [
    Column { name: "day", kind: :date, is_optional: false },
    Column { name: "sum", kind: :decimal, is_optional: false },
    Column { name: "note", kind: :text, is_optional: true },
  ]

  var state = State {}
  _ = state.begin(
    first,
    Layout { delimiter, has_header: false, columns, keys: [[0, 1]], options },
    sheet.size,
  )
  upload(edit state, file, small_steps(steps))
  _ = state.commit(first)
  expect state.published(first, 0).standardize().rows == expected
  expect listed(state.rejected).all(row => row.problem is some(:duplicate(_, _)))
}

// ## Long keys

type KeySize = Int where 0 <= it < 8

// Two values of one size differ in a single letter, at their start or at their end.
fn key_text(size: KeySize, is_marked_first: Bool, is_marked_last: Bool) -> Text {
  letters = "a".repeat([2, 45, 64, 65, 256, 257, 1_023, 1_024][size] - 2)
  "{if is_marked_first { "b" } else { "a" }}{letters}{if is_marked_last { "b" } else { "a" }}"
}

type KeyPosition = Int where 0 <= it < layout.max_keys

test "a key of any length and position is a duplicate just when its value is the same" (
  drawn: [(KeySize, Bool, Bool)],
  key: KeyPosition,
) {
  // The keys before it are on the first column, which is empty.
  columns = ["none", "a"].map(name => Column { name, kind: :text, is_optional: true })
  keys: List<UniqueKey> = List.filled_by(key + 1, at => [if at < key { 0 } else { 1 }])
  texts = drawn.map(((size, at_start, at_end)) => key_text(size, at_start, at_end))
  var state = State {}, expected = List<Listed>()
  for at, text in texts {
    if texts[..at].find(text) is some(owner) {
      expected.push(Listed {
        number: at + 1,
        text: ",{text}".bytes,
        problem: :duplicate(key, owner + 1),
      })
    }
  }

  _ = state.begin(first, Layout { delimiter: :comma, has_header: false, columns, keys }, 0)
  upload(edit state, texts.map(text => ",{text}\n").join(""))
  expect listed(state.rejected) == expected
}

// ## Imports that an earlier build saved

// A Layout as it was saved before it had options.
data EarlierLayout {
  delimiter: Delimiter,
  has_header: Bool,
  columns: List<Column>,
  keys: List<UniqueKey> = [],
}

test "a layout that was saved before there were options has none" {
  Layout { delimiter, has_header, columns, keys, .. } = parts_layout()
  var saved = List<u8>()
  write_row(EarlierLayout { delimiter, has_header, columns, keys }, edit saved)
  expect read_row<Layout>(saved) == parts_layout()
}

test "a value that was saved whole still has its owner after the upgrade" (
  size: KeySize,
  key: KeyPosition,
) {
  text = key_text(size, true, false)
  shape = Layout { ..parts_layout(), keys: List.filled(layout.max_keys, [1]) }
  wanted = shape.check("1,{text}")[key]
  expect from_whole_value((ImportId(1), key, text)) == (ImportId(1), key, wanted.text)
}

// A Splitter as it was saved before it counted a long row's lines.
data EarlierSplitter {
  delimiter: u8 = ',',
  is_on_first_line: Bool = false,
  line: Raw = [],
  held: List<Raw> = [],
  held_size: Size = 0,
  has_lost_odd_quotes: Bool = false,
  is_past_limits: Bool = false,
  has_split_row: Bool = false,
}

const earlier_rows = "1,a\n2,b\n"

// It has counted two rows. The rest of what it received is only in its splitter.
fn saved_earlier(earlier: EarlierSplitter) -> State {
  var state = State {}, saved = List<u8>()
  _ = state.begin(first, parts_layout(), 0)
  job = state.add_chunk(first, chunk_of(earlier_rows, 0, earlier_rows.size))
  write_row(earlier, edit saved)
  state.splitters.put(job.id, read_row<Splitter>(saved) else panic("it can still be read"))
  state
}

test "an import that was past a row's limits is refused without a number, and not a wrong one" {
  var state = saved_earlier(EarlierSplitter { is_past_limits: true })
  file = earlier_rows + "a\nb\"\n5,e\n"
  expect upload(edit state, file) fails Refusal(:long_row(none))
  expect_has_taken(state, earlier_rows + "a\nb\"\n")
  expect state.find(first).accepted == 2 and state.find(first).rejected == 2
}

test "an import that went past one long row isn't given the number of the next" {
  var state = saved_earlier(EarlierSplitter {
    has_split_row: true,
    held: ["3,\"a\n"],
    held_size: 5,
    line: "a".repeat(cells.max_row_size - 1).into_bytes() + "\"",
  })

  before = state.find(first)
  expect upload(edit state, earlier_rows + each("", "\n")) fails Refusal(:long_row(none))
  expect state.find(first) == before
}

// The line's cell opens before the upgrade or after it, and is past what's kept either way.
test "a long row is still found if an earlier build filled its first line" {
  (has_lost_odd_quotes, rest) = each((true, "a\n"), (false, "\"a\n"))
  line = "3,".pad_end(splitter.max_line_size + 1, 'a').into_bytes()
  var state = saved_earlier(EarlierSplitter { line, has_lost_odd_quotes })
  file = earlier_rows + rest + "b\"\n5,e\n"
  expect upload(edit state, file) fails Refusal(:long_row(3))
}

test "a row that passes the limits after the upgrade has its number" {
  long_end = "a".repeat(cells.max_row_size) + "\"\n"
  (earlier, rest) = each(
    (EarlierSplitter { held: ["3,\"a\n"], held_size: 5 }, long_end),
    (EarlierSplitter { is_past_limits: true }, "3,\"a\n" + long_end),
  )
  var state = saved_earlier(earlier)
  expect upload(edit state, earlier_rows + rest) fails Refusal(:long_row(3))
}
