import ./layout { Column }

const first: Name = ("ann", "first")
const second: Name = ("ann", "second")

// A unique int, and an optional text.
fn parts_layout() -> Layout {
  Layout {
    delimiter: :comma,
    has_header: false,
    columns: [
      Column { name: "id", kind: :int, is_optional: false },
      Column { name: "name", kind: :text, is_optional: true },
    ],
    keys: [[0]],
  }
}

fn chunk_of(file: [u8], from: Size, to: Size) -> Chunk {
  Chunk { offset: from, bytes: file[from..to], checksum: crc.crc32(0, file[..to]) }
}

test "a sweep removes all that a dropped import stored, and nothing else" {
  var state = State {}
  file = "1,a\n2,b\n3,c\nx\ny\n4"
  for name in [first, second] {
    _ = state.begin(name, parts_layout(), 0)
    _ = state.add_chunk(name, chunk_of(file, 0, file.size))
  }

  id = state.find(first).id
  state.drop(first, Moment.epoch())
  limit = each(1..5)
  while state.dropped.has(id) { state.sweep(id, limit) }

  kept = state.find(second).id
  expect state.splitters.all().keys() == [kept]
  expect state.accepted.all().keys() == [(kept, 1), (kept, 2), (kept, 3)]
  expect state.rejected.all().keys() == [(kept, 4), (kept, 5)]
  expect state.owners.all().keys().map(key => key.0) == [kept, kept, kept]
}

test "a header that never ends is refused before the file does" {
  var state = State {}
  file = "id,name\r" + "1,nut\r".repeat(50_000)
  _ = state.begin(first, Layout { ..parts_layout(), has_header: true }, 0)
  expect state.add_chunk(first, chunk_of(file, 0, cells.max_row_size)).awaits_header
  expect state.add_chunk(first, chunk_of(file, cells.max_row_size, file.size)) fails Refusal(
    :header
  )
}

test "a page ends with the row that reaches its limit in bytes, and the next goes on from there" {
  var state = State {}
  quarter = "a".repeat(bytes_per_page / 4 - 3)
  file = "1,{quarter}\nx\n2,{quarter}\n3,{quarter}\n4,{quarter}\n5,\n6,\nx\n7,"
  _ = state.begin(first, parts_layout(), 2)
  upload(edit state, file, [])
  _ = state.commit(first)

  // The first four accepted rows are four bytes short of the limit.
  expect state.published(first, 0).rows.map(row => row.number) == [1, 3, 4, 5, 6, 7]
  expect state.published(first, 7).rows.map(row => row.number) == [9]
  expect state.published(first, 9).rows == []
}

// ## A model

// Files are built from rows whose verdicts are known, so the model needs no parser.
type Id = Int where 0 <= it < 5

type Sample =
  | plain(Id)
  | two_lines(Id)
  | padded(Id)
  | wrong_type
  | blank
  | bad_bytes(Id)
  | stray_quote(Id)

fn Sample.bytes(self) -> List<u8> {
  match self {
    :plain(id) => concat(["{id},é"])
    :two_lines(id) => concat(["{id},\"€,\"\"\r\nb\""])
    :padded(id) => concat(["+0{id},"])
    :wrong_type => concat(["x,y"])
    :blank => []
    :bad_bytes(id) => concat(["{id},", [0xe2, 0x82]])
    :stray_quote(id) => concat(["{id},\"a"])
  }
}

// Row n is at position n - 1.
type Model { rows: List<(Sample, Problem?)> = [], owners: Map<Int, Size> = Map() }

fn Model.judge(edit self, number: Size, sample: Sample) -> Problem? {
  match sample {
    :plain(id) | :two_lines(id) | :padded(id) => {
      owner = @owners.get_or_insert(id, number)
      if owner == number { none } else { :duplicate(0, owner) }
    }
    :wrong_type => :wrong_type(0)
    :blank => :cell_count(1)
    :bad_bytes(_) => :unreadable(:not_utf8)
    :stray_quote(_) => :unreadable(:unclosed_quote)
  }
}

fn Model.listed(self, is_accepted: Bool) -> List<Listed> {
  all = List.filled_by(@rows.size, at => Listed {
    number: at + 1,
    text: @rows[at].0.bytes(),
    problem: @rows[at].1,
  })

  all.filter(row => (row.problem is none) == is_accepted)
}

type Step = Int where 0 <= it < 12

// Sends the file in chunks that go `forward` and begin by repeating `back` bytes.
fn upload(edit state: State, file: [u8], steps: [(Step, Step)]) {
  for (back, forward) in steps {
    at = state.find(first).received
    _ = state.add_chunk(first, chunk_of(file, max(at - back, 0), min(at + forward, file.size)))
  }

  _ = state.add_chunk(first, chunk_of(file, state.find(first).received, file.size))
  _ = state.end_file(first, file.size, crc.crc32(0, file))
}

// As the store does, this discards a change that fails.
fn try_replacing(edit state: State, number: Size, row: Raw) -> Bool {
  var draft = copy state
  _ = draft.replace_row(first, Replacement { number, row, checksum: crc.crc32(0, row) }) catch _ {
    return false
  }

  state = draft
  true
}

test "an import agrees with the model, however its file is cut" (
  samples: [(Sample, Bool)],
  steps: [(Step, Step)],
  replacements: [(Step, Sample)],
  allowance: Step,
) {
  var state = State {}, model = Model {}, file = List<u8>()
  for (sample, has_cr) in samples {
    file.extend(concat([sample.bytes(), if has_cr { "\r\n" } else { "\n" }]))
    problem = model.judge(model.rows.size + 1, sample)
    model.rows.push((sample, problem))
  }

  _ = state.begin(first, parts_layout(), allowance)
  upload(edit state, file, steps)
  expect state.errors(first, 0).rows == model.listed(is_accepted: false)

  for (number, sample) in replacements {
    is_done = match model.rows.get(number - 1) {
      none => false
      some((known, none)) => known == sample
      some((_, some(_))) => model.judge(number, sample) is none
    }

    if is_done { model.rows[number - 1] = (sample, none) }
    expect try_replacing(edit state, number, sample.bytes()) == is_done
  }

  (accepted, rejected) = (model.listed(is_accepted: true), model.listed(is_accepted: false))
  expect state.errors(first, 0).rows == rejected
  expect state.find(first).accepted == accepted.size and state.find(first).rejected == rejected.size
  if rejected.size > allowance {
    expect state.commit(first) fails Refusal(:over_allowance)
    expect state.published(first, 0) fails Refusal(:not_committed)
  } else {
    _ = state.commit(first)
    expect state.published(first, 0).rows == accepted
  }
}

test "even a file of noise gives the same rows and errors however it's cut" (
  noise: [Step],
  steps: [(Step, Step)],
) {
  file = noise.map(at => "12,,\"\"\n\n\ré+".bytes[at])
  var whole = State {}
  _ = whole.begin(first, parts_layout(), 0)
  var cut = copy whole
  upload(edit whole, file, [])
  upload(edit cut, file, steps)
  expect cut.find(first) == whole.find(first)
  expect cut.accepted.all().to_list() == whole.accepted.all().to_list()
  expect cut.rejected.all().to_list() == whole.rejected.all().to_list()
}
