// What a customer says their file looks like, and whether a row fits that.
part layout_spec

import ./cells { Unreadable }
import ./encoding { is_text }
import ./key_form
import ./options { Options }
import ./values { Kind }

pub const max_columns = 2_000
pub const max_keys = 8
const max_key_size = 1_024

pub table Delimiter | byte: u8 {
  comma             | ','
  semicolon         | ';'
  tab               | '\t'
  pipe              | '|'
}

pub data Column { name: Text, kind: Kind, is_optional: Bool }

// The positions of some columns whose values, taken together, no two accepted rows may share.
pub type UniqueKey = List<Size>

pub data Layout {
  delimiter: Delimiter,
  has_header: Bool,
  columns: List<Column>,
  keys: List<UniqueKey> = [],
  options: Options = Options {},
}

// Why a row was rejected. A `column` or a `key` is a position in the layout.
pub type Problem =
  | unreadable(Unreadable)
  | cell_count(found: Size)
  | empty(column: Size)
  | wrong_type(column: Size)
  | key_too_long(key: Size)
  | duplicate(key: Size, owner: Size)  // The owner is the accepted row that has the same value.

// The size of the longest name that a Problem can refer to. A key's is its columns', joined by "+".
pub fn Layout.longest_name(self) -> Int {
  columns = @columns.map(column => Int(column.name.size))
  keys = @keys.map(key => key.sum(at => columns[at] + 1))
  (columns + keys).max() else 0
}

pub fn Layout.is_header(self, row: [u8]) -> Bool {
  claim result == @is_named_by(row)

  names = cells.read(row, @delimiter.byte, @options.encoding) catch _ { return false }
  names == @columns.map(column => column.name)
}

// Returns a row's values in their normal spelling, or fails with its first problem.
fn Layout.values_of(self, row: [u8]) -> List<Text> fails Problem {
  claim if row.size > cells.max_row_size {
    fails :unreadable(:too_long)
  } else if fails problem {
    @normal_cells(cells.content_of(row)) fails problem
  } else {
    succeeds
      and @normal_cells(cells.content_of(row)) returns normal
      and result.map(cell => cell.bytes) == normal
  }

  found = cells.read(row, @delimiter.byte, @options.encoding) catch reason {
    fail Problem.unreadable(reason)
  }

  if found.size != @columns.size { fail Problem.cell_count(found.size) }

  var normal = List<Text>()
  for at, column in @columns {
    invariant normal.size == at and every done in 0..at {
      @columns[done].takes(@options, found[done])
        and normal[done].bytes == @columns[done].spelling_of(@options, found[done])
    }

    if not found[at].is_empty() {
      normal.push(@options.normalize(column.kind, found[at]) else fail Problem.wrong_type(at))
    } else if column.is_optional {
      normal.push("")
    } else {
      fail Problem.empty(at)
    }
  }

  normal
}

// A row's value for the key at this position in the layout, as it's stored.
pub data KeyValue { key: Size, text: Text }

// Checks all that can be told from the row alone, and returns the key values that it would take.
pub fn Layout.check(self, row: [u8]) -> List<KeyValue> fails Problem {
  claim if fails problem {
    @verdict_on(row) fails problem
  } else {
    succeeds and @verdict_on(row) returns wanted and result == wanted
  }

  normal = @values_of(row)
  var key_values = List<KeyValue>()
  for key, positions in @keys {
    invariant key_values_of(normal.map(cell => cell.bytes), @keys[..key]) returns so_far
      and so_far == key_values

    proof long_key_is_final(normal.map(cell => cell.bytes), @keys, key + 1)

    // As with NULL in SQL, a key with an empty cell clashes with nothing.
    if positions.any(at => normal[at].is_empty()) { continue }

    // No cell contains a NUL, so different values can't join into the same text.
    text = positions.map(at => copy normal[at]).join("\u{0}")
    if text.size > max_key_size { fail Problem.key_too_long(key) }
    key_values.push(KeyValue { key, text: key_form.stored(key, text) })
  }

  key_values
}

// Returns an accepted row's text in the standard form. It may return none for any other.
pub fn Layout.standardize(self, text: [u8]) -> List<u8>? {
  claim if @keys_of(text) succeeds { result is some(row) and row == @standard_row(text) }

  proof passing_needs_right_types(self, text)
  proof cells.readable_text_has_no_ending(text, @delimiter.byte, @options.encoding)
  found = cells.read(text, @delimiter.byte, @options.encoding) catch _ { return none }
  if found.size != @columns.size { return none }

  var standard = List<Text>()
  for at, column in @columns {
    invariant standard.size == at and every done in 0..at {
      standard[done].bytes == @columns[done].standard_cell(@options, found[done])
    }

    proof options.value_has_standard_form(@options, column.kind, found[at])
    standard.push(
      if found[at].is_empty() { "" } else { try @options.standardize(column.kind, found[at]) }
    )
  }

  cells.write(standard)
}
