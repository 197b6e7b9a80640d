// What a customer says their file looks like, and whether a row fits that.
import ./cells { Unreadable }
import ./values { Kind }

pub const max_columns = 2_000

pub table Delimiter | byte: u8 {
  comma             | ','
  semicolon         | ';'
  tab               | '\t'
  pipe              | '|'
}

pub data Column { name: Text, kind: Kind, is_optional: Bool }

pub data Layout { delimiter: Delimiter, has_header: Bool, columns: List<Column> }

// Why a row was rejected. A `column` is a position in the layout.
pub type Problem =
  | unreadable(Unreadable)
  | cell_count(found: Size)
  | empty(column: Size)
  | wrong_type(column: Size)

pub fn Layout.is_header(self, row: [u8]) -> Bool {
  names = cells.read(row, @delimiter.byte) catch _ { return false }
  names == @columns.map(column => column.name)
}

// Returns a row's values in their normal spelling, or fails with its first problem.
pub fn Layout.values_of(self, row: [u8]) -> List<Text> fails Problem {
  found = cells.read(row, @delimiter.byte) catch reason { fail Problem.unreadable(reason) }
  if found.size != @columns.size { fail Problem.cell_count(found.size) }

  var normal = List<Text>()
  for at, column in @columns {
    if not found[at].is_empty() {
      normal.push(column.kind.normalize(found[at]) else fail Problem.wrong_type(at))
    } else if column.is_optional {
      normal.push("")
    } else {
      fail Problem.empty(at)
    }
  }

  normal
}
