fn people() -> Layout {
  Layout {
    delimiter: :semicolon,
    has_header: true,
    columns: [
      Column { name: "id", kind: :int, is_optional: false },
      Column { name: "name", kind: :text, is_optional: false },
      Column { name: "born", kind: :date, is_optional: true },
    ],
    keys: [[0], [1, 2]],
  }
}

expect people().is_header("id;\"name\";born\r\n")
expect not people().is_header(each("id;born;name", "id;name", "ID;name;born", "id;name;\"born"))

expect people().values_of("\"07\";Ann;1990-01-02\n") == ["7", "Ann", "1990-01-02"]
expect people().values_of("7;Ann;") == ["7", "Ann", ""]
expect people().values_of("7;Ann") fails :cell_count(2)
expect people().values_of("7;Ann;;") fails :cell_count(4)
expect people().values_of("\n") fails :cell_count(1)
expect people().values_of("7;\"\";") fails :empty(1)
expect people().values_of("7;Ann;soon") fails :wrong_type(2)
expect people().values_of("x;;soon") fails :wrong_type(0)
expect people().values_of("7;\"Ann;") fails :unreadable(:unclosed_quote)

expect people().check("+07;Ann;") == [KeyValue { key: 0, text: "7" }]
expect people().check("7;Ann;1990-01-02").map(value => value.key) == [0, 1]
expect people().check("7;{"a".repeat(1_013)};1990-01-02").size == 2
expect people().check("7;{"a".repeat(1_014)};1990-01-02") fails :key_too_long(1)
