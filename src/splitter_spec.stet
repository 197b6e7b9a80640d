// What a Splitter does, as a function of the bytes alone, and what follows from that. None of this
// is built into the program.
part of splitter

// A Splitter, along with the rows that it has returned.
spec data View {
  delimiter: u8,
  is_on_first_line: Bool,
  line: List<u8>,
  held: List<List<u8>>,
  held_size: Int,
  line_scan: LineScan? = none,
  has_lost_odd_quotes: Bool = false,
  is_past_limits: Bool = false,
  has_long_row: Bool = false,
  long_row_lines: Int? = none,
  rows: List<List<u8>>,
}

spec fn Splitter.view(self, rows: [Raw]) -> View {
  View {
    delimiter: @delimiter,
    is_on_first_line: @is_on_first_line,
    line: @line,
    held: @held,
    held_size: @held_size,
    line_scan: @line_scan,
    has_lost_odd_quotes: @has_lost_odd_quotes,
    is_past_limits: @is_past_limits,
    has_long_row: @has_long_row,
    long_row_lines: if @long_row_lines is some(count) { count } else { none },
    rows,
  }
}

spec fn View.after(self, bytes: [u8]) -> View {
  last = bytes.last() else return self
  @after(bytes[..bytes.size - 1]).after_byte(last)
}

spec fn View.after_byte(self, byte: u8) -> View {
  if byte == '\n' { @grown(byte).end_line() } else { @grown(byte) }
}

spec fn View.grown(self, byte: u8) -> View {
  if @line.size <= max_line_size {
    line = @line + [byte]
    if line.size <= max_line_size { return View { ..self, line } }
    return View { ..self, line, line_scan: scanned(@unmarked(line), @delimiter) }
  }

  if @line_scan is some(so_far) {
    return View { ..self, line_scan: so_far.after(byte, @delimiter) }
  }

  View { ..self, has_lost_odd_quotes: @has_lost_odd_quotes != (byte == '"') }
}

spec fn scanned(line: [u8], delimiter: u8) -> LineScan { LineScan {}.past(line, delimiter) }

// All of the bytes, or else those up to the end of the first long row.
spec fn View.part_to_read(self, bytes: [u8]) -> [u8] {
  claim result.is_prefix_of(bytes)
  claim result == bytes or @after(result).has_long_row
  claim if @has_long_row { result.size == 0 }

  if bytes.size == 0 { return [] }
  earlier = @part_to_read(bytes[..bytes.size - 1])
  if @after(earlier).has_long_row { earlier } else { bytes }
}

spec fn View.all_rows(self) -> List<List<u8>> { @end_line().released().rows }

spec fn without_mark(bytes: [u8]) -> [u8] {
  if bytes.size >= 3 and bytes[..3] == [0xef, 0xbb, 0xbf] { bytes[3..] } else { bytes }
}

spec fn View.unmarked(self, line: [u8]) -> [u8] {
  if @is_on_first_line { without_mark(line) } else { line }
}

spec fn View.end_line(self) -> View {
  line = @unmarked(@line)
  next = View { ..self, is_on_first_line: false, line: [] }
  added = if line.size == 0 { next } else { next.add_line(line) }
  View { ..added, line_scan: none, has_lost_odd_quotes: false }
}

spec fn View.add_line(self, line: [u8]) -> View {
  if @held.size == 0 and not @is_past_limits { return @begin_row(line) }

  if @mode_after(:quoted, line) is :broken {
    return View { ..@released(), is_past_limits: false, long_row_lines: none }.begin_row(line)
  }

  @add_to_row(line, is_last: @mode_after(:quoted, line) is not :quoted)
}

spec fn View.begin_row(self, line: [u8]) -> View {
  if @mode_after(:cell_start, line) is :quoted { return @add_to_row(line, is_last: false) }
  View { ..self, rows: @rows + [line] }
}

spec fn View.mode_after(self, start: Mode, line: [u8]) -> Mode {
  if @line_scan is some(whole) { return whole.mode_after(start) }

  mode = cells.mode_at_end(start, line, @delimiter)
  if mode is :broken or not @has_lost_odd_quotes { return mode }
  if mode is :quoted { :after_quote } else { :quoted }
}

spec fn View.add_to_row(self, line: [u8], is_last: Bool) -> View {
  if @is_past_limits or not @fits(line) {
    return View {
      ..@released(),
      is_past_limits: not is_last,
      has_long_row: @has_long_row or is_last,
      long_row_lines: @long_row_lines_with_next(),
      rows: @rows + @held + [line],
    }
  }

  if not is_last { return @holding(line) }
  View { ..self, held: [], held_size: 0, rows: @rows + [(@held + [line]).join([])] }
}

spec fn View.long_row_lines_with_next(self) -> Int? {
  if @is_past_limits { (try @long_row_lines) + 1 } else { @held.size + 1 }
}

spec fn View.fits(self, line: [u8]) -> Bool {
  @held.size < max_row_lines and @held_size + line.size <= max_row_size
}

spec fn View.holding(self, line: [u8]) -> View {
  View { ..self, held: @held + [line], held_size: @held_size + line.size }
}

spec fn View.released(self) -> View { View { ..self, held: [], held_size: 0, rows: @rows + @held } }

// ## A line at a time is the same as a byte at a time

spec fn View.grown_by(self, bytes: [u8]) -> View {
  last = bytes.last() else return self
  @grown_by(bytes[..bytes.size - 1]).grown(last)
}

spec fn View.with_scan(self, scan: LineScan?) -> View {
  View { ..self, line_scan: scan, has_lost_odd_quotes: false }
}

spec fn LineScan.past(self, bytes: [u8], delimiter: u8) -> LineScan {
  last = bytes.last() else return self
  @past(bytes[..bytes.size - 1], delimiter).after(last, delimiter)
}

// `piece` is the rest of a line, or a part of that.
proof fn piece_is_read(start: View, earlier: [u8], piece: [u8]) {
  spec view = start.after(earlier)

  require start.part_to_read(earlier) == earlier and not view.has_long_row
  require every at in 0..piece.size - 1 { piece[at] != '\n' }

  claim start.part_to_read(earlier + piece) == earlier + piece
  claim start.after(earlier + piece)
    == if piece.last() == '\n' { view.grown_by(piece).end_line() } else { view.grown_by(piece) }
  claim not view.grown_by(piece).has_long_row

  if piece.size > 0 { piece_is_read(start, earlier, piece[..piece.size - 1]) }
}

proof fn rows_wait_for_line_end(view: View, rows: [List<u8>], bytes: [u8]) {
  claim View { ..view, rows }.grown_by(bytes) == View { ..view.grown_by(bytes), rows }

  if bytes.size > 0 { rows_wait_for_line_end(view, rows, bytes[..bytes.size - 1]) }
}

proof fn line_fits(view: View, bytes: [u8]) {
  claim if view.line.size + bytes.size <= max_line_size {
    view.grown_by(bytes) == View { ..view, line: view.line + bytes }
  }

  if bytes.size > 0 { line_fits(view, bytes[..bytes.size - 1]) }
}

proof fn line_overflows(view: View, bytes: [u8]) {
  require view.line.size + bytes.size > max_line_size

  spec room = max(max_line_size + 1 - view.line.size, 0)
  spec line = view.line + bytes[..room]
  spec scan = if room > 0 {
    some(scanned(view.unmarked(line), view.delimiter))
  } else {
    view.line_scan
  }

  claim view.grown_by(bytes) == match scan {
    some(so_far) => View { ..view, line, line_scan: so_far.past(bytes[room..], view.delimiter) }
    none => View {
      ..view,
      has_lost_odd_quotes: view.has_lost_odd_quotes != (bytes.count_of('"') % 2 == 1),
    }
  }

  if bytes.size > room {
    line_overflows(view, bytes[..bytes.size - 1])
  } else if bytes.size > 0 {
    line_fits(view, bytes[..bytes.size - 1])
  }
}

// ## Where the file is cut makes no difference

// Feeding two chunks reads as far, returns the same rows, and leaves the same Splitter, as feeding
// them joined. The proofs about a `File` cover only a Splitter that has read one from its start.
// This covers any, such as one that an earlier build saved.
pub fn cut_makes_no_difference(start: Splitter, bytes: [u8], cut: Size) -> Bool {
  require cut <= bytes.size
  claim result

  var whole = copy start, in_two = copy start
  all = whole.feed(bytes)
  first = in_two.feed(bytes[..cut])
  spec midway = in_two
  later = in_two.feed(bytes[cut..])

  proof parts_add_up(start.view([]), bytes[..cut], bytes[cut..])
  proof earlier_rows_move_no_stop(midway.view([]), first.rows, bytes[cut..])
  proof after_both(start.view([]), bytes[..first.size], bytes[cut..][..later.size])
  proof earlier_rows_are_kept(midway.view([]), first.rows, bytes[cut..][..later.size])
  whole == in_two and all.size == first.size + later.size and all.rows == first.rows + later.rows
}

proof fn after_both(view: View, first: [u8], second: [u8]) {
  claim view.after(first + second) == view.after(first).after(second)

  if second.size > 0 { after_both(view, first, second[..second.size - 1]) }
}

proof fn parts_add_up(view: View, first: [u8], second: [u8]) {
  spec read = view.part_to_read(first)
  claim view.part_to_read(first + second) == read + view.after(read).part_to_read(second)

  if second.size > 0 {
    earlier = second[..second.size - 1]
    parts_add_up(view, first, earlier)
    after_both(view, read, view.after(read).part_to_read(earlier))
  }
}

proof fn part_is_read_whole(view: View, bytes: [u8]) {
  claim view.part_to_read(view.part_to_read(bytes)) == view.part_to_read(bytes)

  if bytes.size > 0 { part_is_read_whole(view, bytes[..bytes.size - 1]) }
}

spec fn View.behind(self, earlier: [List<u8>]) -> View { View { ..self, rows: earlier + @rows } }

proof fn earlier_rows_are_kept(view: View, earlier: [List<u8>], bytes: [u8]) {
  claim view.behind(earlier).after(bytes) == view.after(bytes).behind(earlier)

  if bytes.size > 0 {
    earlier_rows_are_kept(view, earlier, bytes[..bytes.size - 1])
  }
}

proof fn earlier_rows_move_no_stop(view: View, earlier: [List<u8>], bytes: [u8]) {
  claim view.behind(earlier).part_to_read(bytes) == view.part_to_read(bytes)

  if bytes.size > 0 {
    earlier_rows_move_no_stop(view, earlier, bytes[..bytes.size - 1])
    earlier_rows_are_kept(view, earlier, view.part_to_read(bytes[..bytes.size - 1]))
  }
}

// ## A file's rows

// All or the start of a file. What follows from it is defined without any mention of chunks.
pub spec data File { delimiter: u8, bytes: List<u8> }

pub spec fn File.plus(self, more: [u8]) -> File { File { ..self, bytes: @bytes + more } }

spec fn File.start(self) -> View {
  View { delimiter: @delimiter, is_on_first_line: true, line: [], held: [], held_size: 0, rows: [] }
}

spec fn File.view(self) -> View { @start().after(@bytes) }

// As much of it as an import takes, which is nothing after the end of its first long row.
pub spec fn File.taken(self) -> File {
  opaque
  File { ..self, bytes: @start().part_to_read(@bytes) }
}

// The rows that no later byte can change.
pub spec fn File.ended_rows(self) -> List<List<u8>> {
  opaque
  @view().rows
}

// Its rows, if it ends here.
pub spec fn File.rows(self) -> List<List<u8>> {
  opaque
  @view().all_rows()
}

// If it ends here, it has a row of several lines that's over the limits.
pub spec fn File.has_long_row(self) -> Bool {
  opaque
  @view().end_line().has_long_row
}

// The number of the first line of its long row, if it ends with one. A header is row 1.
pub spec fn File.long_row_number(self) -> Int? {
  opaque
  ended = if @view().has_long_row { @view() } else { @view().end_line() }
  ended.rows.size - (try ended.long_row_lines) + 1
}

// It holds just the file's half-read row, and hasn't read past a long row.
pub spec fn Splitter.has_read(self, file: File) -> Bool {
  opaque
  @view([]).behind(file.ended_rows()) == file.view() and file.taken() == file
}

proof fn reading_goes_on(file: File, reader: Splitter, bytes: [u8]) {
  spec read = reader.view([]).part_to_read(bytes)
  claim if reader.has_read(file) {
    file.plus(bytes).taken() == file.plus(read)
      and file.plus(read).taken() == file.plus(read)
      and file.plus(read).view() == reader.view([]).after(read).behind(file.ended_rows())
  }

  parts_add_up(file.start(), file.bytes, bytes)
  part_is_read_whole(file.start(), file.bytes + bytes)
  earlier_rows_move_no_stop(reader.view([]), file.ended_rows(), bytes)
  earlier_rows_are_kept(reader.view([]), file.ended_rows(), read)
  after_both(file.start(), file.bytes, read)
}

// A Splitter that has come to a long row, or to the end of a file, has read just what's taken of
// it.
pub proof fn reading_stops(reader: Splitter, start: File, rest: [u8]) {
  require reader.has_read(start) and (reader.has_long_row or rest.size == 0)
  claim start.plus(rest).taken() == start

  reading_goes_on(start, reader, rest)
}

// ## A line's length makes no difference to its quotes

// What's kept of the line ends in the same mode as all of it, whether it begins a row or not.
spec fn View.reads_as(self, whole: [u8]) -> Bool {
  [Mode.cell_start, Mode.quoted].all(start => {
    @mode_after(start, @unmarked(@line)) == cells.mode_at_end(start, @unmarked(whole), @delimiter)
  })
}

// **Quotes.** That holds of any line of any file, whether a line feed ends it or the file's end.
pub proof fn quotes_are_read_in_whole_lines(earlier: File, line: [u8]) {
  require earlier.bytes.last() is none | some('\n'), not line.has('\n')
  claim earlier.plus(line).view().reads_as(line)
  claim earlier.plus(line).view().grown('\n').reads_as(line + ['\n'])

  start = earlier.view()
  after_both(earlier.start(), earlier.bytes, line)
  line_is_followed(start, line)
  byte_is_followed(start.after(line), line, '\n')
  scan_reads_line(start.unmarked(line), start.delimiter)
  scan_reads_line(start.unmarked(line + ['\n']), start.delimiter)
}

// It has kept this line so far, or else has scanned all of it.
spec fn View.follows(self, line: [u8]) -> Bool {
  not @has_lost_odd_quotes
    and if line.size <= max_line_size {
      @line == line and @line_scan is none
    } else {
      @line.size > max_line_size and @line_scan == scanned(@unmarked(line), @delimiter)
    }
}

proof fn byte_is_followed(view: View, line: [u8], byte: u8) {
  require view.follows(line)
  claim view.grown(byte).follows(line + [byte])
}

proof fn line_is_followed(start: View, line: [u8]) {
  require start.follows([]), not line.has('\n')
  claim start.after(line).follows(line)
  claim start.after(line).delimiter == start.delimiter
    and start.after(line).is_on_first_line == start.is_on_first_line

  if line.size > 0 { line_is_followed(start, line[..line.size - 1]) }
}

proof fn scan_reads_line(line: [u8], delimiter: u8) {
  require every at in 0..line.size - 1 { line[at] != '\n' }
  claim scanned(line, delimiter).as_first.has_read(:cell_start, line, delimiter)
  claim scanned(line, delimiter).in_cell.has_read(:quoted, line, delimiter)

  if line.size > 0 { scan_reads_line(line[..line.size - 1], delimiter) }
}

// ## A long row's number

// A long row always has a number, which is that of one of the file's rows, and not of the last.
pub proof fn long_row_is_numbered(file: File) {
  require file.taken() == file and file.has_long_row()
  claim file.long_row_number() is some(number) and 1 <= number < file.rows().size

  lines_are_counted(file.start(), file.bytes)
  end_line_counts(file.view())
}

spec fn View.counts_lines(self) -> Bool {
  if @is_past_limits or @has_long_row {
    @long_row_lines is some(count) and (if @has_long_row { 2 } else { 1 }) <= count <= @rows.size
  }
}

proof fn lines_are_counted(start: View, bytes: [u8]) {
  require start.counts_lines()
  claim start.after(start.part_to_read(bytes)).counts_lines()

  if bytes.size > 0 { lines_are_counted(start, bytes[..bytes.size - 1]) }
}

proof fn end_line_counts(view: View) {
  claim if view.counts_lines() and not view.has_long_row { view.end_line().counts_lines() }
}

// ## No byte is lost or repeated

spec fn joined(rows: [List<u8>]) -> [u8] { rows.flat_map(row => row) }

spec fn View.bytes(self) -> [u8] { joined(@rows) + joined(@held) + @line }

spec fn View.has_too_long_row(self) -> Bool {
  any row in @rows { row.size > max_row_size }
}

// A file's rows, one after another, are exactly the file, without its byte order mark. That
// leaves out a file with a row over the limit, which is cut short.
pub proof fn rows_cover_the_file(file: File) {
  claim (any row in file.rows() { row.size > max_row_size })
    or joined(file.rows()) == without_mark(file.bytes)

  accounts_for_all(File { ..file, bytes: [] }.view(), file.bytes)
  end_line_accounts(file.view(), file.bytes)
}

spec fn View.accounts_for(self, file: [u8]) -> Bool {
  @has_too_long_row()
    or @line.size > max_line_size
    or if @is_on_first_line {
      @rows.size == 0 and @held.size == 0 and @line == file
    } else {
      @bytes() == without_mark(file) and file.has('\n')
    }
}

proof fn accounts_for_all(start: View, file: [u8]) {
  require start.is_on_first_line
    and start.line.size == 0
    and start.held.size == 0
    and start.rows.size == 0
  require start.held_size == 0
  claim start.after(file).accounts_for(file)
  claim start.after(file).held_size >= 0

  if file.last() is some(last) {
    earlier = file[..file.size - 1]
    accounts_for_all(start, earlier)
    byte_accounts(start.after(earlier), earlier, last)
  }
}

proof fn byte_accounts(view: View, file: [u8], byte: u8) {
  require view.accounts_for(file) and view.held_size >= 0
  claim view.after_byte(byte).accounts_for(file + [byte])
  claim view.after_byte(byte).held_size >= 0

  end_line_accounts(view.grown(byte), file + [byte])
}

proof fn end_line_accounts(view: View, file: [u8]) {
  require view.accounts_for(file) and view.held_size >= 0
  claim view.end_line().has_too_long_row() or view.end_line().bytes() == without_mark(file)
  claim view.end_line().held_size >= 0

  add_line_accounts(View { ..view, is_on_first_line: false, line: [] }, view.unmarked(view.line))
}

proof fn add_line_accounts(view: View, line: [u8]) {
  require view.line.size == 0 and view.held_size >= 0
  claim view.add_line(line).bytes() == view.bytes() + line
  claim if view.has_too_long_row() or line.size > max_row_size {
    view.add_line(line).has_too_long_row()
  }

  join_is_joined(view.held + [line])
}

proof fn join_is_joined(rows: [List<u8>]) { claim rows.join([]) == joined(rows) }
