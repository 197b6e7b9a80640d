// What a customer says their file looks like.

pub const max_columns = 2_000

pub table Delimiter | byte: u8 {
  comma             | ','
  semicolon         | ';'
  tab               | '\t'
  pipe              | '|'
}

pub type Kind = text | int | decimal | date | bool

pub data Column { name: Text, kind: Kind, is_optional: Bool }

pub data Layout { delimiter: Delimiter, has_header: Bool, columns: List<Column> }
