// What a layout's check gives, as a function of the row. None of this is built into the program.
part of layout

pub spec fn Layout.is_named_by(self, row: [u8]) -> Bool {
  opaque
  row.size <= cells.max_row_size
    and cells.cells_of(cells.content_of(row), @delimiter.byte, @options.encoding) returns names
    and names == @columns.map(column => column.name.bytes)
}

// The key values that a row would take, or its first problem.
pub spec fn Layout.verdict_on(self, row: [u8]) -> [KeyValue] fails Problem {
  if row.size > cells.max_row_size { fail :unreadable(:too_long) }
  @keys_of(cells.content_of(row))
}

// The same for a row's text, which is how it's stored.
pub spec fn Layout.keys_of(self, text: [u8]) -> [KeyValue] fails Problem {
  opaque
  key_values_of(@normal_cells(text), @keys)
}

// Each cell in its normal spelling.
spec fn Layout.normal_cells(self, text: [u8]) -> [List<u8>] fails Problem {
  opaque

  claim if succeeds {
    every cell in result { is_text(cell) }
  }

  if text.size > cells.max_row_size { fail :unreadable(:too_long) }
  found = cells.cells_of(text, @delimiter.byte, @options.encoding) catch reason {
    fail :unreadable(reason)
  }

  if found.size != @columns.size { fail :cell_count(found.size) }

  positions = range_list(0, found.size)
  if positions.find_where(at => not @columns[at].takes(@options, found[at])) is some(at) {
    fail if found[at].size == 0 { :empty(at) } else { :wrong_type(at) }
  }

  positions.map(at => @columns[at].spelling_of(@options, found[at]))
}

pub spec fn Column.takes(self, options: Options, cell: [u8]) -> Bool {
  if cell.size == 0 { @is_optional } else { options.normal_form(@kind, cell) is not none }
}

spec fn Column.spelling_of(self, options: Options, cell: [u8]) -> [u8] {
  if cell.size == 0 { cell } else { options.normal_form(@kind, cell) else cell }
}

spec fn key_cells(normal: [List<u8>], positions: [Size]) -> [List<u8>] {
  positions.map(at => normal.get(at) else [])
}

spec fn key_values_of(normal: [List<u8>], keys: [UniqueKey]) -> [KeyValue] fails Problem {
  require keys.size <= 1 << 48, every cell in normal { is_utf8(cell) }

  positions = keys.last() else return []
  key = keys.size - 1
  earlier = key_values_of(normal, keys[..key])
  parts = key_cells(normal, positions)
  if parts.any(cell => cell.size == 0) { return earlier }

  text = joined(parts)
  if text.size > max_key_size { fail :key_too_long(key) }
  earlier + [KeyValue { key, text: key_form.stored_form(key, text) }]
}

spec fn joined(parts: [List<u8>]) -> [u8] {
  claim if every cell in parts { is_utf8(cell) } { is_utf8(result) }

  parts.join([0])
}

proof fn long_key_is_final(normal: [List<u8>], keys: [UniqueKey], count: Int) {
  require 0 <= count <= keys.size <= 1 << 48, every cell in normal { is_utf8(cell) }
  claim if key_values_of(normal, keys[..count]) fails problem {
    key_values_of(normal, keys) fails problem
  }

  if count < keys.size { long_key_is_final(normal, keys[..keys.size - 1], count) }
}

// ## What passing the check means

// The row has a cell for each column, of that column's type.
pub spec fn Layout.has_right_types(self, text: [u8]) -> Bool {
  cells.cells_of(text, @delimiter.byte, @options.encoding) returns found
    and found.size == @columns.size
    and every at, column in @columns { column.takes(@options, found[at]) }
}

// Two rows have equal values in all of a key's columns, and none of those is empty.
pub spec fn Layout.has_clash(self, key: Int, one: [u8], other: [u8]) -> Bool {
  @keys.get(key) is some(positions)
    and @normal_cells(one) returns a
    and @normal_cells(other) returns b
    and key_cells(a, positions) == key_cells(b, positions)
    and not key_cells(a, positions).any(cell => cell.size == 0)
}

pub proof fn passing_needs_right_types(shape: Layout, text: [u8]) {
  claim if shape.keys_of(text) succeeds { shape.has_right_types(text) }
}

// Two rows' values for a key differ, but both are stored as a SHA-256, and it's the same.
spec fn Layout.has_collision(self, key: Int, one: [u8], other: [u8]) -> Bool {
  @keys.get(key) is some(positions)
    and @normal_cells(one) returns a
    and @normal_cells(other) returns b
    and key_form.collide(key, joined(key_cells(a, positions)), joined(key_cells(b, positions)))
}

// Two rows want the same key value if they clash, and otherwise only by a collision in SHA-256. So
// if either value is stored whole, a duplicate really clashes.
pub proof fn clash_is_seen(shape: Layout, key: Int, one: [u8], other: [u8]) {
  claim if shape.keys_of(one) returns wanted and shape.keys_of(other) returns taken {
    is_seen = any value in wanted { value.key == key and taken.has(value) }
    if shape.has_clash(key, one, other) {
      is_seen
    } else {
      not is_seen or shape.has_collision(key, one, other)
    }
  }

  if shape.normal_cells(one) returns a and shape.normal_cells(other) returns b {
    lists_each_key(a, shape.keys)
    lists_each_key(b, shape.keys)
    if shape.keys.get(key) is some(positions) {
      (x, y) = (key_cells(a, positions), key_cells(b, positions))
      joining_keeps_cells_apart(x, y)
      if not (x + y).any(cell => cell.size == 0) {
        key_form.values_stay_apart(key, joined(x), joined(y))
      }
    }
  }
}

proof fn lists_each_key(normal: [List<u8>], keys: [UniqueKey]) {
  require keys.size <= 1 << 48, every cell in normal { is_utf8(cell) }
  claim if key_values_of(normal, keys) returns values {
    (every value in values {
      keys.get(value.key) is some(positions)
        and not key_cells(normal, positions).any(cell => cell.size == 0)
        and value.text.bytes
          == key_form.stored_form(value.key, joined(key_cells(normal, positions)))
    })
      and every key, positions in keys {
        key_cells(normal, positions).any(cell => cell.size == 0)
          or any value in values { value.key == key }
      }
  }

  if keys.size > 0 { lists_each_key(normal, keys[..keys.size - 1]) }
}

proof fn joining_keeps_cells_apart(one: [List<u8>], other: [List<u8>]) {
  require one.size == other.size,
    every cell in one { not cell.has(0) },
    every cell in other { not cell.has(0) }
  claim if joined(one) == joined(other) { one == other }
}

// ## The standard form

pub spec fn Layout.standard_row(self, text: [u8]) -> [u8] {
  opaque
  found = cells.cells_of(text, @delimiter.byte, @options.encoding) catch _ { return [] }
  cells.row_of(@standard_cells(found))
}

spec fn Layout.standard_cells(self, found: [List<u8>]) -> [List<u8>] {
  range_list(0, min(found.size, @columns.size))
    .map(at => @columns[at].standard_cell(@options, found[at]))
}

spec fn Column.standard_cell(self, options: Options, cell: [u8]) -> [u8] {
  if cell.size == 0 { cell } else { options.standard_form(@kind, cell) else cell }
}

// Read as UTF-8 with commas and no options, the second row has the first one's values.
pub spec fn Layout.has_same_values(self, text: [u8], exported: [u8]) -> Bool {
  @normal_cells(text) returns normal
    and cells.cells_of(exported, ',', :utf8) returns found
    and found.size == @columns.size
    and every at, column in @columns {
      column.takes(Options {}, found[at])
        and column.spelling_of(Options {}, found[at]) == normal[at]
    }
}

pub proof fn standard_row_has_same_values(shape: Layout, text: [u8]) {
  require shape.keys_of(text) succeeds
  claim shape.has_same_values(text, shape.standard_row(text))

  if cells.cells_of(text, shape.delimiter.byte, shape.options.encoding) returns found {
    standard = shape.standard_cells(found)
    prove every at, column in shape.columns {
      is_text(standard[at])
        and column.takes(Options {}, standard[at])
        and column.spelling_of(Options {}, standard[at])
          == column.spelling_of(shape.options, found[at])
    } by {
      // A cell's value was taken from its standard form in the first place.
      options.value_has_standard_form(shape.options, column.kind, found[at])
    }

    cells.row_reads_back(standard)
  }
}
