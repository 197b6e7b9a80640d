// What a Splitter does, as a function of the bytes alone, and what follows from that. None of this
// is built into the program.
part of splitter

// A Splitter, along with the rows that it has returned.
spec data View {
  delimiter: u8,
  is_on_first_line: Bool,
  line: List<u8>,
  held: List<List<u8>>,
  held_size: Int,
  rows: List<List<u8>>,
}

spec fn Splitter.view(self, rows: [Raw]) -> View {
  View {
    delimiter: @delimiter,
    is_on_first_line: @is_on_first_line,
    line: @line,
    held: @held,
    held_size: @held_size,
    rows,
  }
}

spec fn View.after(self, bytes: [u8]) -> View {
  last = bytes.last() else return self
  @after(bytes[..bytes.size - 1]).after_byte(last)
}

spec fn View.after_byte(self, byte: u8) -> View {
  grown = if @line.size <= max_row_size + 3 { View { ..self, line: @line + [byte] } } else { self }
  if byte == '\n' { grown.end_line() } else { grown }
}

spec fn View.all_rows(self) -> List<List<u8>> { @end_line().released().rows }

spec fn without_mark(bytes: [u8]) -> [u8] {
  if bytes.size >= 3 and bytes[..3] == [0xef, 0xbb, 0xbf] { bytes[3..] } else { bytes }
}

spec fn View.end_line(self) -> View {
  line = if @is_on_first_line { without_mark(@line) } else { @line[..] }
  next = View { ..self, is_on_first_line: false, line: [] }
  if line.size == 0 { next } else { next.add_line(line) }
}

spec fn View.add_line(self, line: [u8]) -> View {
  if @held.size == 0 { return @begin_row(line) }

  mode = cells.mode_at_end(:quoted, line, @delimiter)
  if mode is :broken or not @fits(line) { return @released().begin_row(line) }
  if mode is :quoted { return @holding(line) }
  View { ..self, held: [], held_size: 0, rows: @rows + [(@held + [line]).join([])] }
}

spec fn View.begin_row(self, line: [u8]) -> View {
  is_open = cells.mode_at_end(:cell_start, line, @delimiter) is :quoted
  if is_open and @fits(line) { @holding(line) } else { View { ..self, rows: @rows + [line] } }
}

spec fn View.fits(self, line: [u8]) -> Bool {
  @held.size < max_row_lines and @held_size + line.size <= max_row_size
}

spec fn View.holding(self, line: [u8]) -> View {
  View { ..self, held: @held + [line], held_size: @held_size + line.size }
}

spec fn View.released(self) -> View { View { ..self, held: [], held_size: 0, rows: @rows + @held } }

// ## Where the file is cut makes no difference

// Feeding two chunks returns the same rows, and leaves the same Splitter, as feeding them joined.
pub fn cut_makes_no_difference(start: Splitter, bytes: [u8], cut: Size) -> Bool {
  require cut <= bytes.size
  claim result

  var whole = copy start, in_two = copy start
  all_rows = whole.feed(bytes)
  first_rows = in_two.feed(bytes[..cut])
  spec midway = in_two
  later_rows = in_two.feed(bytes[cut..])

  proof after_both(start.view([]), bytes[..cut], bytes[cut..])
  proof earlier_rows_are_kept(midway.view([]), first_rows, bytes[cut..])
  whole == in_two and all_rows == first_rows + later_rows
}

proof fn after_both(view: View, first: [u8], second: [u8]) {
  claim view.after(first + second) == view.after(first).after(second)

  if second.size > 0 { after_both(view, first, second[..second.size - 1]) }
}

spec fn View.behind(self, earlier: [List<u8>]) -> View { View { ..self, rows: earlier + @rows } }

proof fn earlier_rows_are_kept(view: View, earlier: [List<u8>], bytes: [u8]) {
  claim view.behind(earlier).after(bytes) == view.after(bytes).behind(earlier)

  if bytes.size > 0 {
    earlier_rows_are_kept(view, earlier, bytes[..bytes.size - 1])
  }
}
