// Cuts a file into rows as its bytes arrive. It works on whole lines and never decodes anything, so
// a chunk may end anywhere: inside quotes, inside a character, or between CR and LF.
//
// A row goes on past a line's end while a quoted cell is open. If its quotes then turn out to be
// broken, or it outgrows the limits, the opening quote is taken for a stray one, and each line
// becomes a row of its own. That way one bad row can't swallow the good ones after it.
//
// If the quote of a row that outgrew the limits does close in the end, that's a long row. Its lines
// have been returned by then, so all that can be done is to stop there, and set `has_long_row`.
part splitter_spec

import server/store
import ./cells { Mode, Scan, max_row_size }
import ./refusal { Refusal }

pub const max_row_lines = 10_000

const byte_order_mark = "\u{feff}"

// The margin keeps a long first line over the limit once its byte order mark is gone.
pub const max_line_size = max_row_size + byte_order_mark.size

// A row or a line as it is in the file, with its line ending. One that's over `max_row_size` is cut
// short, but stays over it.
pub type Raw = List<u8>

// The quotes of a line that's too long to keep. Only its end shows whether it goes on with an open
// cell or begins a row, so it's read both ways.
data LineScan { as_first: Scan = Scan(:cell_start), in_cell: Scan = Scan(:quoted) }

fn LineScan.after(self, byte: u8, delimiter: u8) -> LineScan {
  LineScan { as_first: @as_first.after(byte, delimiter), in_cell: @in_cell.after(byte, delimiter) }
}

fn LineScan.mode_after(self, start: Mode) -> Mode {
  if start is :quoted { @in_cell.if_line_ends } else { @as_first.if_line_ends }
}

pub type Splitter {
  delimiter: u8,
  is_on_first_line: Bool = true,
  line: Raw = [],        // The line that hasn't ended yet.
  held: List<Raw> = [],  // The lines before it, if they left a quoted cell open.
  held_size: Size = 0,
  line_scan: LineScan? = none,  // From when `line` is full.

  // An earlier build only counted the quotes that didn't fit in `line`. So that goes on to the end
  // of a line that it filled, which has no `line_scan`.
  has_lost_odd_quotes: Bool = false,

  is_past_limits: Bool = false,  // A cell is still open, but its row was too large to hold.
  pub readonly has_long_row: Bool = false,  // It has come to the end of one.

  // How many lines of the row that's past the limits have been returned. It's none if there's no
  // such row, or if it passed them under a build that didn't count.
  long_row_lines: Size? = none,
}

pub Splitter is store.Row {
  line_scan as "long_line"
  has_long_row as "has_split_row"
  long_row_lines as "split_lines"
}

pub fn Splitter.new(delimiter: u8) -> Splitter {
  claim result.has_read(File { delimiter, bytes: [] })
    and File { delimiter, bytes: [] }.ended_rows() == []

  Splitter { delimiter }
}

// How many bytes were read, and the rows that they complete.
pub data Fed { size: Size, rows: List<Raw> }

// Reads the file's next bytes, but none after the end of a long row.
pub fn Splitter.feed(edit self, bytes: [u8]) -> Fed {
  claim result.size == (old self).view([]).part_to_read(bytes).size
  claim @view(result.rows) == (old self).view([]).after(bytes[..result.size])
  claim if not old @has_long_row and not bytes.is_empty() { result.size > 0 }
  claim every file: File {
    if (old self).has_read(file) {
      grown = file.plus(bytes[..result.size])
      grown == file.plus(bytes).taken()
        and @has_read(grown)
        and grown.ended_rows() == file.ended_rows() + result.rows
    }
  } by {
    reading_goes_on(file, old self, bytes)
  }

  var rows = List<Raw>(), is_in_lost_run = false
  for at, byte in bytes {
    invariant @view(rows) == (old self).view([]).after(bytes[..at])
    invariant (old self).view([]).part_to_read(bytes[..at]) == bytes[..at]
    invariant if is_in_lost_run {
      not @has_long_row
        and @line.size > max_line_size
        and @line_scan is some(so_far)
        and so_far.is_in_run()
    }

    // This only saves time, in a line that's mostly text and far too long.
    if is_in_lost_run and cells.is_ordinary(byte, @delimiter) { continue }
    if @has_long_row { return Fed { size: at, rows } }

    if @line.size <= max_line_size {
      @line.push(byte)
      if @line.size > max_line_size { @line_scan = @scan_line() }
    } else if @line_scan is some(so_far) {
      @line_scan = so_far.after(byte, @delimiter)
      is_in_lost_run = cells.is_ordinary(byte, @delimiter)
    } else if byte == '"' {
      @has_lost_odd_quotes = not @has_lost_odd_quotes
    }

    if byte == '\n' { @end_line(edit rows) }
  }

  Fed { size: bytes.size, rows }
}

// Returns the rows that the end of the file completes.
pub fn Splitter.finish(edit self) -> List<Raw> {
  claim result == (old self).view([]).all_rows()
  claim every file: File {
    if (old self).has_read(file) {
      file.rows() == file.ended_rows() + result and @has_long_row == file.has_long_row()
    }
  }

  var rows = List<Raw>()
  @end_line(edit rows)
  @release_held(edit rows)
  rows
}

// Fails if it has come to a long row, whose last line is then the last of the rows that it
// returned.
pub fn Splitter.check_no_long_row(self, rows_returned: Int) fails Refusal {
  if @has_long_row {
    fail Refusal.long_row(@long_row_lines.map(count => rows_returned - count + 1))
  }
}

fn Splitter.mark_size(self) -> Size {
  if @is_on_first_line and @line.starts_with(byte_order_mark) { byte_order_mark.size } else { 0 }
}

fn Splitter.scan_line(self) -> LineScan {
  claim result == scanned(@view([]).unmarked(@line), @delimiter)

  var so_far = LineScan {}
  for byte in @line[@mark_size()..] { so_far = so_far.after(byte, @delimiter) }
  so_far
}

fn Splitter.end_line(edit self, edit rows: List<Raw>) {
  claim @view(rows) == (old self).view(old rows).end_line()

  if @is_on_first_line { @line.remove_range(0, @mark_size()) }
  line = replace(edit @line, [])
  @is_on_first_line = false
  if not line.is_empty() { @add_line(line, edit rows) }
  @line_scan = none
  @has_lost_odd_quotes = false
}

fn Splitter.add_line(edit self, take line: Raw, edit rows: List<Raw>) {
  claim @view(rows) == (old self).view(old rows).add_line(old line)

  if not @held.is_empty() or @is_past_limits {
    mode = @mode_after(:quoted, line)
    if mode is not :broken {
      return @add_to_row(line, is_last: mode is not :quoted, edit rows)
    }

    @release_held(edit rows)
    @is_past_limits = false
    @long_row_lines = none
  }

  if @mode_after(:cell_start, line) is :quoted {
    @add_to_row(line, is_last: false, edit rows)
  } else {
    rows.push(line)
  }
}

// `start` is `:cell_start` or `:quoted`.
fn Splitter.mode_after(self, start: Mode, line: [u8]) -> Mode {
  if @line_scan is some(whole) { return whole.mode_after(start) }

  mode = cells.mode_after(start, line, @delimiter)
  if mode is :broken or not @has_lost_odd_quotes { return mode }
  if mode is :quoted { :after_quote } else { :quoted }
}

// Takes one line of a row that has several.
fn Splitter.add_to_row(edit self, take line: Raw, is_last: Bool, edit rows: List<Raw>) {
  claim @view(rows) == (old self).view(old rows).add_to_row(old line, is_last)

  if not @is_past_limits and @has_room_for(line) {
    @hold(line)
    if is_last { rows.push(@take_held().join([])) }
  } else {
    @long_row_lines = if @is_past_limits {
      @long_row_lines.map(count => count + 1)
    } else {
      @held.size + 1
    }

    @release_held(edit rows)
    rows.push(line)
    @is_past_limits = not is_last
    if is_last { @has_long_row = true }
  }
}

fn Splitter.has_room_for(self, line: [u8]) -> Bool {
  @held.size < max_row_lines and @held_size + line.size <= max_row_size
}

fn Splitter.hold(edit self, take line: Raw) {
  @held_size += line.size
  @held.push(line)
}

fn Splitter.take_held(edit self) -> List<Raw> {
  @held_size = 0
  replace(edit @held, [])
}

// Only the first held line can leave a cell open when it's read by itself, since the others have an
// even number of quotes. So none of them has to be read again.
fn Splitter.release_held(edit self, edit rows: List<Raw>) { rows.append(@take_held()) }
