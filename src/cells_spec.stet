// What reading and writing a row give, as functions of bytes. None of this is built into the
// program.
part of cells

spec fn without_last(bytes: [u8], byte: u8) -> [u8] {
  if bytes.last() == byte { bytes[..bytes.size - 1] } else { bytes }
}

pub spec fn content_of(row: [u8]) -> [u8] { without_last(without_last(row, '\n'), '\r') }

spec fn mode_past(start: Mode, bytes: [u8], delimiter: u8) -> Mode {
  last = bytes.last() else return start
  next_mode(mode_past(start, bytes[..bytes.size - 1], delimiter), symbol_of(last, delimiter))
}

pub spec fn mode_at_end(start: Mode, line: [u8], delimiter: u8) -> Mode {
  mode_past(start, content_of(line), delimiter)
}

pub spec fn Scan.has_read(self, start: Mode, bytes: [u8], delimiter: u8) -> Bool {
  @if_line_ends == mode_at_end(start, bytes, delimiter)
    and if bytes.last() != '\n' { @if_line_goes_on == mode_past(start, bytes, delimiter) }
}

spec data Reading { mode: Mode = :cell_start, cells: List<List<u8>> = [], cell: List<u8> = [] }

// The cells in a row's text, which is the row without its line ending.
pub spec fn cells_of(text: [u8], delimiter: u8, encoding: Encoding) -> [List<u8>] fails Unreadable {
  opaque

  claim if succeeds { 1 <= result.size <= text.size + 1 }
  claim if succeeds {
    every cell in result {
      is_text(cell) and cell.size <= encoding.max_text_size(text.size)
    }
  }

  reading = read_past(text, delimiter, encoding)
  if reading.mode is :quoted { fail :unclosed_quote }
  reading.end_cell(encoding).cells
}

spec fn read_past(text: [u8], delimiter: u8, encoding: Encoding) -> Reading fails Unreadable {
  claim if succeeds {
    result.cells.size <= text.size and result.cell.size <= text.size
  }

  claim if succeeds {
    every cell in result.cells {
      is_text(cell) and cell.size <= encoding.max_text_size(text.size)
    }
  }

  byte = text.last() else return Reading {}
  before = read_past(text[..text.size - 1], delimiter, encoding)
  mode = next_mode(before.mode, symbol_of(byte, delimiter))
  if mode is :broken { fail :bad_quoting }
  if mode is :cell_start { return before.end_cell(encoding) }
  is_cells_own = mode is :plain or (mode is :quoted and before.mode is not :cell_start)
  Reading { ..before, mode, cell: if is_cells_own { before.cell + [byte] } else { before.cell } }
}

spec fn Reading.end_cell(self, encoding: Encoding) -> Reading fails Unreadable {
  text = encoding.text_of(@cell) else fail reason_for_bad_bytes(encoding)
  Reading { cells: @cells + [text] }
}

proof fn failure_is_final(text: [u8], count: Int, delimiter: u8, encoding: Encoding) {
  require 0 <= count <= text.size
  claim if read_past(text[..count], delimiter, encoding) fails reason {
    read_past(text, delimiter, encoding) fails reason
  }

  if count < text.size {
    failure_is_final(text[..text.size - 1], count, delimiter, encoding)
  }
}

// ## Writing

pub spec fn row_of(cells: [List<u8>]) -> [u8] {
  last = cells.last() else return []
  if cells.size == 1 {
    written(last)
  } else {
    row_of(cells[..cells.size - 1]) + [','] + written(last)
  }
}

spec fn needs_quotes(cell: [u8]) -> Bool {
  any byte in cell { byte is ',' | '"' | '\r' | '\n' }
}

spec fn written(cell: [u8]) -> [u8] {
  if needs_quotes(cell) { ['"'] + with_quotes_doubled(cell) + ['"'] } else { cell }
}

spec fn with_quotes_doubled(cell: [u8]) -> [u8] {
  last = cell.last() else return []
  with_quotes_doubled(cell[..cell.size - 1]) + if last == '"' { ['"', '"'] } else { [last] }
}

// A row's text has lost its line ending already, so reading it again takes nothing more off.
pub proof fn readable_text_has_no_ending(text: [u8], delimiter: u8, encoding: Encoding) {
  require delimiter is not '\r' | '\n'
  claim if cells_of(text, delimiter, encoding) succeeds { content_of(text) == text }
}

// **Round trip.** A row that was written reads back as the same cells.
pub proof fn row_reads_back(cells: [List<u8>]) {
  require cells.size > 0, every cell in cells { is_text(cell) }
  claim cells_of(row_of(cells), ',', :utf8) returns found and found == cells

  row_is_read(cells)
}

// The reader has these whole cells, and then this one, which a comma would end.
spec fn has_read(text: [u8], cells: [List<u8>], cell: [u8]) -> Bool {
  read_past(text, ',', :utf8) returns reading
    and reading.cells == cells
    and reading.cell == cell
    and reading.mode is :cell_start | :plain | :after_quote
}

spec fn is_before_cell(text: [u8], cells: [List<u8>]) -> Bool {
  read_past(text, ',', :utf8) returns reading and reading == Reading { cells }
}

proof fn row_is_read(cells: [List<u8>]) {
  require cells.size > 0, every cell in cells { is_text(cell) }
  claim has_read(row_of(cells), cells[..cells.size - 1], cells[cells.size - 1])

  (earlier, last) = (cells[..cells.size - 1], cells[cells.size - 1])
  if earlier.size == 0 {
    cell_is_read([], earlier, last)
  } else {
    row_is_read(earlier)

    // The comma ends the cell before it, so the last one is read as a first one would be.
    cell_is_read(row_of(earlier) + [','], earlier, last)
  }
}

proof fn cell_is_read(start: [u8], cells: [List<u8>], cell: [u8]) {
  require is_before_cell(start, cells)
  claim has_read(start + written(cell), cells, cell)

  if needs_quotes(cell) {
    quoted_cell_is_read(start, cells, cell)
  } else {
    plain_cell_is_read(start, cells, cell)
  }
}

proof fn plain_cell_is_read(start: [u8], cells: [List<u8>], cell: [u8]) {
  require is_before_cell(start, cells), not needs_quotes(cell)
  claim read_past(start + cell, ',', :utf8) returns reading
    and reading == Reading { mode: if cell.size == 0 { :cell_start } else { :plain }, cells, cell }

  if cell.size > 0 { plain_cell_is_read(start, cells, cell[..cell.size - 1]) }
}

proof fn quoted_cell_is_read(start: [u8], cells: [List<u8>], cell: [u8]) {
  require is_before_cell(start, cells)
  claim read_past(start + ['"'] + with_quotes_doubled(cell), ',', :utf8) returns reading
    and reading == Reading { mode: :quoted, cells, cell }

  if cell.size > 0 { quoted_cell_is_read(start, cells, cell[..cell.size - 1]) }
}
