// Cuts a file into rows as its bytes arrive. It works on whole lines and never decodes anything, so
// a chunk may end anywhere: inside quotes, inside a character, or between CR and LF.
//
// A row goes on past a line's end while a quoted cell is open. If its quotes then turn out to be
// broken, or it outgrows the limits, the opening quote is taken for a stray one, and each line
// becomes a row of its own. That way one bad row can't swallow the good ones after it.
//
// If the quote of a row that outgrew the limits does close in the end, that's a long row. Its lines
// have been returned by then, so all that can be done is to stop there, and set `has_long_row`.
part line_scan, splitter_spec

import server/store
import ./cells { Mode, Scan, max_row_size }
import ./refusal { Refusal }

pub const max_row_lines = 10_000

const byte_order_mark = "\u{feff}"

// The margin keeps a long first line over the limit once its byte order mark is gone.
pub const max_line_size = max_row_size + byte_order_mark.size

// A row or a line as it is in the file, with its line ending. One that's over `max_row_size` is cut
// short, but stays over it.
pub type Raw = List<u8>

pub type Splitter {
  delimiter: u8,
  is_on_first_line: Bool = true,
  line: Raw = [],        // The line that hasn't ended yet.
  held: List<Raw> = [],  // The lines before it, if they left a quoted cell open.
  held_size: Size = 0,

  // The quotes of a line that's too long for `line`. Only line_scan.stet uses these.
  line_scan: LineScan? = none,
  has_lost_odd_quotes: Bool = false,

  is_past_limits: Bool = false,  // A cell is still open, but its row was too large to hold.
  pub readonly has_long_row: Bool = false,  // It has come to the end of one.

  // How many lines of the row that's past the limits have been returned. It's none if there's no
  // such row, or if it passed them under a build that didn't count.
  long_row_lines: Size? = none,
}

// These fields are saved under their first names.
pub Splitter is store.Row {
  line_scan as "long_line"
  has_long_row as "has_split_row"
  long_row_lines as "split_lines"
}

pub fn Splitter.new(delimiter: u8) -> Splitter {
  claim result.has_read(File { delimiter, bytes: [] })
    and File { delimiter, bytes: [] }.ended_rows() == []

  Splitter { delimiter }
}

// How many bytes were read, and the rows that they complete.
pub data Fed { size: Size, rows: List<Raw> }

// Reads the file's next bytes, but none after the end of a long row.
pub fn Splitter.feed(edit self, bytes: [u8]) -> Fed {
  claim result.size == (old self).view([]).part_to_read(bytes).size
  claim @view(result.rows) == (old self).view([]).after(bytes[..result.size])
  claim if not old @has_long_row and not bytes.is_empty() { result.size > 0 }
  claim every file: File {
    if (old self).has_read(file) {
      grown = file.plus(bytes[..result.size])
      grown == file.plus(bytes).taken()
        and @has_read(grown)
        and grown.ended_rows() == file.ended_rows() + result.rows
    }
  } by {
    reading_goes_on(file, old self, bytes)
  }

  var rows = List<Raw>(), size: Size = 0
  while size < bytes.size and not @has_long_row {
    invariant size <= bytes.size and @view(rows) == (old self).view([]).after(bytes[..size])
    invariant (old self).view([]).part_to_read(bytes[..size]) == bytes[..size]

    piece = through_line_end(bytes[size..])
    proof piece_is_read((old self).view([]), bytes[..size], piece)
    proof rows_wait_for_line_end(@view([]), rows, piece)
    @extend_line(piece)
    if piece.last() == '\n' { @end_line(edit rows) }
    size += piece.size
  }

  proof parts_add_up((old self).view([]), bytes[..size], bytes[size..])
  Fed { size, rows }
}

// Returns the rows that the end of the file completes.
pub fn Splitter.finish(edit self) -> List<Raw> {
  claim result == (old self).view([]).all_rows()
  claim every file: File {
    if (old self).has_read(file) {
      file.rows() == file.ended_rows() + result and @has_long_row == file.has_long_row()
    }
  }

  var rows = List<Raw>()
  @end_line(edit rows)
  @release_held(edit rows)
  rows
}

// Fails if it has come to a long row, whose last line is then the last of the rows that it
// returned.
pub fn Splitter.check_no_long_row(self, rows_returned: Int) fails Refusal {
  if @has_long_row {
    fail Refusal.long_row(@long_row_lines.map(count => rows_returned - count + 1))
  }
}

// ## Reading a line

fn Splitter.mark_size(self) -> Size {
  if @is_on_first_line and @line.starts_with(byte_order_mark) { byte_order_mark.size } else { 0 }
}

// All of the bytes, if no line ends in them.
fn through_line_end(bytes: [u8]) -> [u8] {
  if bytes.find('\n') is some(at) { bytes[..at + 1] } else { bytes }
}

fn Splitter.extend_line(edit self, bytes: [u8]) {
  claim @view([]) == (old self).view([]).grown_by(bytes)

  if @line.size + bytes.size <= max_line_size { @line.extend(bytes) } else { @overflow_line(bytes) }
}

fn Splitter.end_line(edit self, edit rows: List<Raw>) {
  claim @view(rows) == (old self).view(old rows).end_line()

  if @is_on_first_line { @line.remove_range(0, @mark_size()) }
  scan = @take_scan()
  line = replace(edit @line, [])
  @is_on_first_line = false
  if not line.is_empty() { @add_line(line, scan, edit rows) }
}

// ## Joining lines into rows

fn Splitter.add_line(edit self, take line: Raw, scan: LineScan?, edit rows: List<Raw>) {
  claim @view(rows).with_scan(scan) == (old self).view(old rows).with_scan(scan).add_line(old line)
  claim @line_scan == old @line_scan and @has_lost_odd_quotes == old @has_lost_odd_quotes

  if not @held.is_empty() or @is_past_limits {
    mode = @mode_after(:quoted, line, scan)
    if mode is not :broken {
      return @add_to_row(line, is_last: mode is not :quoted, edit rows)
    }

    @release_held(edit rows)
    @is_past_limits = false
    @long_row_lines = none
  }

  if @mode_after(:cell_start, line, scan) is :quoted {
    @add_to_row(line, is_last: false, edit rows)
  } else {
    rows.push(line)
  }
}

fn Splitter.mode_after(self, start: Mode, line: [u8], scan: LineScan?) -> Mode {
  scan?.mode_after(start) else cells.mode_after(start, line, @delimiter)
}

// Takes one line of a row that has several.
fn Splitter.add_to_row(edit self, take line: Raw, is_last: Bool, edit rows: List<Raw>) {
  claim @view(rows) == (old self).view(old rows).add_to_row(old line, is_last)

  if not @is_past_limits and @has_room_for(line) {
    @hold(line)
    if is_last { rows.push(@take_held().join([])) }
  } else {
    @long_row_lines = if @is_past_limits {
      @long_row_lines.map(count => count + 1)
    } else {
      @held.size + 1
    }

    @release_held(edit rows)
    rows.push(line)
    @is_past_limits = not is_last
    if is_last { @has_long_row = true }
  }
}

fn Splitter.has_room_for(self, line: [u8]) -> Bool {
  @held.size < max_row_lines and @held_size + line.size <= max_row_size
}

fn Splitter.hold(edit self, take line: Raw) {
  @held_size += line.size
  @held.push(line)
}

fn Splitter.take_held(edit self) -> List<Raw> {
  @held_size = 0
  replace(edit @held, [])
}

// Only the first held line can leave a cell open when it's read by itself, since the others have an
// even number of quotes. So none of them has to be read again.
fn Splitter.release_held(edit self, edit rows: List<Raw>) { rows.append(@take_held()) }
