// A line that's too long to keep. Its start is stored, and the rest is read only for its quotes.
part of splitter

// Only a line's end shows whether it goes on with an open cell or begins a row, so it's read both
// ways.
data LineScan { as_first: Scan = Scan(:cell_start), in_cell: Scan = Scan(:quoted) }

fn LineScan.after(self, byte: u8, delimiter: u8) -> LineScan {
  LineScan { as_first: @as_first.after(byte, delimiter), in_cell: @in_cell.after(byte, delimiter) }
}

fn LineScan.after_all(self, bytes: [u8], delimiter: u8) -> LineScan {
  claim result == @past(bytes, delimiter)

  var scan = self, at = 0
  while at < bytes.size {
    invariant 0 <= at <= bytes.size and scan == @past(bytes[..at], delimiter)

    byte = bytes[at]
    scan = scan.after(byte, delimiter)
    at += 1
    if not cells.is_ordinary(byte, delimiter) { continue }

    // The rest of a run of text would change nothing, so it's skipped to save time.
    while at < bytes.size and cells.is_ordinary(bytes[at], delimiter) {
      invariant 0 <= at <= bytes.size and scan == @past(bytes[..at], delimiter)

      at += 1
    }
  }

  scan
}

// `start` is `:cell_start` or `:quoted`.
fn LineScan.mode_after(self, start: Mode) -> Mode {
  if start is :quoted { @in_cell.if_line_ends } else { @as_first.if_line_ends }
}

// Takes bytes that don't all fit in the line. It keeps one over the limit, to show that it's full.
fn Splitter.overflow_line(edit self, bytes: [u8]) {
  proved require @line.size + bytes.size > max_line_size
  claim @view([]) == (old self).view([]).grown_by(bytes) by {
    line_overflows((old self).view([]), bytes)
  }

  room = max(max_line_size + 1 - @line.size, 0)
  if room > 0 {
    @line.extend(bytes[..room])
    @line_scan = LineScan {}.after_all(@line[@mark_size()..], @delimiter)
  }

  scan = @line_scan else return @count_quotes(bytes[room..])
  @line_scan = scan.after_all(bytes[room..], @delimiter)
}

// Returns the scan of a line that has ended, or none if all of the line was kept.
fn Splitter.take_scan(edit self) -> LineScan? {
  counted = @take_counted_scan()
  @line_scan.take() else counted
}

// ## A line that an earlier build filled
// That build only counted the quotes that didn't fit. Such a line has no scan to go on with, so its
// quotes are counted to its end.

fn Splitter.count_quotes(edit self, bytes: [u8]) {
  if bytes.count(byte => byte == '"') % 2 == 1 { @has_lost_odd_quotes = not @has_lost_odd_quotes }
}

// An even number of lost quotes changes nothing. An odd one closes a cell, or else opens one.
fn Splitter.take_counted_scan(edit self) -> LineScan? {
  if not @has_lost_odd_quotes { return none }
  @has_lost_odd_quotes = false
  LineScan {
    as_first: Scan(after_odd_quotes(cells.mode_after(:cell_start, @line, @delimiter))),
    in_cell: Scan(after_odd_quotes(cells.mode_after(:quoted, @line, @delimiter))),
  }
}

table after_odd_quotes(mode: Mode) -> Mode {
  :broken => :broken
  :quoted => :after_quote
  else    => :quoted
}
