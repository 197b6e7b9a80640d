// The quoting rules of RFC 4180, and reading and writing one whole row's cells by them.
must only panic explicitly

part cells_spec

import ./encoding { Encoding, is_text }

// With its line ending. Rows of a megabyte make the store's reads take hundreds of megabytes.
pub const max_row_size = 256 << 10

// Where a reader is within a row.
pub type Mode =
  | cell_start
  | plain        // In a cell that has no quotes.
  | quoted       // Between a cell's quotes.
  | after_quote  // Just past a quote that closes the cell, unless another one follows.
  | broken       // Past a quote or a line break that can't be where it is.

type Symbol = quote | delimiter | line_break | other

table next_mode(mode: Mode, symbol: Symbol) -> Mode {
  :broken                     | _          => :broken
  :quoted                     | :quote     => :after_quote
  :quoted                     | _          => :quoted
  _                           | :delimiter => :cell_start
  :cell_start or :after_quote | :quote     => :quoted
  :cell_start or :plain       | :other     => :plain
  _                           | _          => :broken
}

fn symbol_of(byte: u8, delimiter: u8) -> Symbol {
  if byte == delimiter { return :delimiter }
  match byte {
    '"' => :quote
    '\r' | '\n' => :line_break
    else => :other
  }
}

// A run of these leaves a reader where the first of them does.
pub fn is_ordinary(byte: u8, delimiter: u8) -> Bool { symbol_of(byte, delimiter) is :other }

pub fn without_line_ending(row: [u8]) -> [u8] {
  claim result == content_of(row)

  content = row.strip_suffix("\n") else row
  content.strip_suffix("\r") else content
}

// Returns where a reader is at the end of a line, if it began the line in `start`.
pub fn mode_after(start: Mode, line: [u8], delimiter: u8) -> Mode {
  claim result == mode_at_end(start, line, delimiter)

  var mode = start
  for byte in without_line_ending(line) { mode = next_mode(mode, symbol_of(byte, delimiter)) }
  mode
}

// Works out `mode_after` a byte at a time, for a line that's too long to keep. The two modes differ
// after a CR, which may yet be the line's ending.
pub data Scan { if_line_ends: Mode, if_line_goes_on: Mode }

pub fn Scan.new(start: Mode) -> Scan { Scan { if_line_ends: start, if_line_goes_on: start } }

pub fn Scan.after(self, byte: u8, delimiter: u8) -> Scan {
  if byte == '\n' { return self }
  next = next_mode(@if_line_goes_on, symbol_of(byte, delimiter))
  Scan { if_line_ends: if byte == '\r' { @if_line_goes_on } else { next }, if_line_goes_on: next }
}

// Why a row has no cells to check.
pub type Unreadable = too_long | not_utf8 | bad_quoting | unclosed_quote | bad_encoding

// Returns a row's cells, with their quotes taken off. No cell contains a NUL.
pub fn read(row: [u8], delimiter: u8, encoding: Encoding) -> List<Text> fails Unreadable {
  claim if row.size > max_row_size {
    fails :too_long
  } else if fails reason {
    cells_of(content_of(row), delimiter, encoding) fails reason
  } else {
    succeeds
      and cells_of(content_of(row), delimiter, encoding) returns found
      and result.map(cell => cell.bytes) == found
  }

  if row.size > max_row_size { fail Unreadable.too_long }

  text = without_line_ending(row)
  var cells = List<Text>(), cell = List<u8>(), mode = Mode.cell_start
  for at, byte in text {
    invariant read_past(text[..at], delimiter, encoding) returns so_far
      and so_far == Reading { mode, cells: cells.map(done => done.bytes), cell }

    proof failure_is_final(text, at + 1, delimiter, encoding)
    next = next_mode(mode, symbol_of(byte, delimiter))
    match next {
      :cell_start => cells.push(to_text(replace(edit cell, []), encoding))
      :plain => cell.push(byte)
      :quoted => if mode is not :cell_start { cell.push(byte) }
      :after_quote => {}
      :broken => fail Unreadable.bad_quoting
    }

    mode = next
  }

  if mode is :quoted { fail Unreadable.unclosed_quote }
  cells.push(to_text(cell, encoding))
  cells
}

fn to_text(take cell: List<u8>, encoding: Encoding) -> Text fails Unreadable {
  encoding.decode(cell) else fail reason_for_bad_bytes(encoding)
}

table reason_for_bad_bytes(encoding: Encoding) -> Unreadable {
  :utf8        => :not_utf8
  :windows1252 => :bad_encoding
}

// Returns a row with commas between its cells, and no line ending.
pub fn write(cells: [Text]) -> List<u8> {
  claim result == row_of(cells.map(cell => cell.bytes))

  var row = List<u8>()
  for at, cell in cells {
    if at > 0 { row.push(',') }
    write_cell(cell, edit row)
  }

  row
}

fn write_cell(cell: [u8], edit row: List<u8>) {
  claim row == old row + written(cell)

  if not cell.any(byte => byte is ',' | '"' | '\r' | '\n') { return row.extend(cell) }

  row.push('"')
  for at, byte in cell {
    invariant row == old row + ['"'] + with_quotes_doubled(cell[..at])

    if byte == '"' { row.push('"') }
    row.push(byte)
  }

  row.push('"')
}
