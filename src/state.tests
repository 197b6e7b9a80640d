import ./layout { Column }

const first: Name = ("ann", "first")
const second: Name = ("ann", "second")

// A unique int, and an optional text.
fn parts_layout() -> Layout {
  Layout {
    delimiter: :comma,
    has_header: false,
    columns: [
      Column { name: "id", kind: :int, is_optional: false },
      Column { name: "name", kind: :text, is_optional: true },
    ],
    keys: [[0]],
  }
}

fn chunk_of(file: [u8], from: Size, to: Size) -> Chunk {
  Chunk { offset: from, bytes: file[from..to], checksum: crc.crc32(0, file[..to]) }
}

test "a sweep removes all that a dropped import stored, and nothing else" {
  var state = State {}
  file = "1,a\n2,b\n3,c\nx\ny\n4"
  for name in [first, second] {
    _ = state.begin(name, parts_layout(), 0)
    _ = state.add_chunk(name, chunk_of(file, 0, file.size))
  }

  id = state.find(first).id
  state.drop(first, Moment.epoch())
  limit = each(1..5)
  while state.dropped.has(id) { state.sweep(id, limit) }

  kept = state.find(second).id
  expect state.splitters.all().keys() == [kept]
  expect state.accepted.all().keys() == [(kept, 1), (kept, 2), (kept, 3)]
  expect state.rejected.all().keys() == [(kept, 4), (kept, 5)]
  expect state.owners.all().keys().map(key => key.0) == [kept, kept, kept]
}
