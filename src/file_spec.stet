// What an import stores, as a function of its layout and its file alone. None of this is built into
// the program.
part of state

// ## A plain model, with no chunks and no tables

spec type Verdict =
  | accepted(keys: List<KeyValue>)
  | unfit(Problem)
  | duplicate(key: Int, owner: Int)  // The owner is a position among the earlier rows.

spec data Judged { text: List<u8>, verdict: Verdict }

spec fn Judged.has_key(self, value: KeyValue) -> Bool {
  @verdict is :accepted(keys) and keys.has(value)
}

spec fn owner_in(earlier: [Judged], value: KeyValue) -> Int? {
  earlier.find_where(row => row.has_key(value))
}

spec fn judge(shape: Layout, earlier: [Judged], row: [u8]) -> Verdict {
  wanted = shape.verdict_on(row) catch problem { return :unfit(problem) }
  if wanted.first_where(value => owner_in(earlier, value) is not none) is some(value)
      and owner_in(earlier, value) is some(owner) {
    return :duplicate(value.key, owner)
  }

  :accepted(wanted)
}

spec fn judge_all(shape: Layout, rows: [List<u8>]) -> [Judged] {
  claim result.size == rows.size
  claim every at, row in rows { result[at].text == cells.content_of(row) }

  last = rows.last() else return []
  earlier = judge_all(shape, rows[..rows.size - 1])
  earlier + [Judged { text: cells.content_of(last), verdict: judge(shape, earlier, last) }]
}

// What should be stored of a file's rows, which is all but a header.
spec fn model_of(shape: Layout, rows: [List<u8>]) -> [Judged] {
  judge_all(shape, if shape.has_header and rows.size > 0 { rows[1..] } else { rows })
}

// ## How the tables hold it

spec fn State.has_row(self, job: Import, number: Size, judged: Judged) -> Bool {
  (accepted, rejected) = (@accepted.row((job.id, number)), @rejected.row((job.id, number)))
  match judged.verdict {
    :accepted(_) =>
      rejected is none and accepted is some(row) and row.text == judged.text and row.problem is none
    :unfit(problem) => accepted is none
      and rejected is some(row)
      and row.text == judged.text
      and row.problem == problem
    :duplicate(key, owner) => accepted is none
      and rejected is some(row)
      and row.text == judged.text
      and row.problem is some(:duplicate(shown_key, shown_owner))
      and shown_key == key
      and shown_owner == first_number(job) + owner
  }
}

// The import's counts, rows and keys are the model's, and it has no others.
spec fn State.has_just(self, job: Import, model: [Judged]) -> Bool {
  opaque
  first = first_number(job)
  job.accepted + job.rejected == model.size
    and job.accepted == model.count(row => row.verdict is :accepted(_))
    and (every number: Size {
      if model.get(number - first) is some(judged) {
        @has_row(job, number, judged)
      } else {
        @accepted.row((job.id, number)) is none and @rejected.row((job.id, number)) is none
      }
    })
    and every value: KeyValue {
      match owner_in(model, value) {
        some(at) => @owner_of(job.id, value) is some(number) and number == first + at
        none => @owner_of(job.id, value) is none
      }
    }
}

// Apart from a header, each of these rows is stored under its number, with its text and its
// verdict.
spec fn State.stores(self, job: Import, rows: [List<u8>]) -> Bool {
  opaque
  job.awaits_header == (job.layout.has_header and rows.size == 0)
    and (if job.layout.has_header and rows.size > 0 { job.layout.is_named_by(rows[0]) })
    and @has_just(job, model_of(job.layout, rows))
}

// These are the bytes that a status reports.
spec fn has_received(job: Import, file: File) -> Bool {
  file.delimiter == job.layout.delimiter.byte
    and file.bytes.size == job.received
    and crc.crc32_of(0, file.bytes) == job.checksum
}

// **Reading.** The import holds this much of its file: the rows that have ended, and the half-read
// one.
spec fn State.has_read(self, job: Import, file: File) -> Bool {
  opaque
  has_received(job, file)
    and @stores(job, file.ended_rows())
    and @splitters.row(job.id) is some(reader)
    and reader.has_read(file)
}

// The import holds all of a file that has ended, with no row replaced yet.
spec fn State.has_read_all(self, job: Import, file: File) -> Bool {
  has_received(job, file) and @stores(job, file.rows())
}

// **Cuts.** Two imports of one file with one layout have the same accepted rows, errors and counts,
// however each of them got there.
pub proof fn same_file_gives_same_rows(one: State, a: Import, other: State, b: Import, file: File) {
  require a.layout == b.layout
  require (one.has_read(a, file) and other.has_read(b, file))
    or (one.has_read_all(a, file) and other.has_read_all(b, file))
  claim a.accepted == b.accepted and a.rejected == b.rejected
  claim every number: Size {
    one.accepted.row((a.id, number)) == other.accepted.row((b.id, number))
      and one.rejected.row((a.id, number)) == other.rejected.row((b.id, number))
  }

  rows = if one.has_read(a, file) and other.has_read(b, file) {
    file.ended_rows()
  } else {
    file.rows()
  }

  prove one.stores(a, rows) and other.stores(b, rows)
}

// **Stopping.** An import that can take no more of a file, since it has come to a long row or to
// the last byte, holds a part that depends on the file alone. So the rule above applies to any two.
pub proof fn same_file_stops_at_one_place(state: State, job: Import, start: File, rest: [u8]) {
  require state.has_read(job, start) and (state.has_long_row(job) or rest.size == 0)
  claim state.has_read(job, start.plus(rest).taken())

  if state.splitters.row(job.id) is some(reader) { splitter.reading_stops(reader, start, rest) }
}

// **Counting.** Row n of the file, whatever it holds, is stored once under the number n, with its
// text.
pub proof fn every_row_is_stored(state: State, job: Import, file: File, number: Size) {
  require state.has_read_all(job, file)

  spec accepted = state.accepted.row((job.id, number))
  spec rejected = state.rejected.row((job.id, number))
  claim if first_number(job) <= number <= file.rows().size {
    (accepted is none) != (rejected is none)
      and (accepted else rejected) is some(row)
      and row.text == cells.content_of(file.rows()[number - 1])
  } else {
    accepted is none and rejected is none
  }
}

// ## Steps

// These let an `every` range over lists of any size.
spec data Judgments { rows: List<Judged> }
spec data Earlier { rows: List<List<u8>> }

// Whatever rows were stored before, these have been stored after them.
spec fn appends(before: State, was: Import, after: State, job: Import, rows: [Raw]) -> Bool {
  every earlier: Earlier {
    if before.stores(was, earlier.rows) { after.stores(job, earlier.rows + rows) }
  }
}

// Why a row can't be accepted now.
spec fn State.problem_with(self, job: Import, row: [u8]) -> Problem? {
  wanted = job.layout.verdict_on(row) catch problem { return problem }
  value = try wanted.first_where(value => @owner_of(job.id, value) is not none)
  :duplicate(value.key, try @owner_of(job.id, value))
}

// The row has been accepted under this number, and has taken its key values.
spec fn accepts(before: State, after: State, job: Import, number: Size, row: [u8]) -> Bool {
  after.accepted.row((job.id, number)) is some(stored)
    and stored.text == cells.content_of(row)
    and stored.problem is none
    and after.accepted.differs_only_at(before.accepted, (job.id, number))
    and job.layout.verdict_on(row) returns wanted
    and every value: KeyValue {
      after.owner_of(job.id, value)
        == if wanted.has(value) { number } else { before.owner_of(job.id, value) }
    }
}

// What `add_row` does with any row but a header.
spec fn adds_row(before: State, was: Import, after: State, job: Import, row: [u8]) -> Bool {
  opaque
  number = Size.of(first_number(was) + was.accepted + was.rejected) else return false
  job.id == was.id
    and job.layout == was.layout
    and not was.awaits_header
    and not job.awaits_header
    and if before.problem_with(was, row) is some(problem) {
      job.accepted == was.accepted
        and job.rejected == was.rejected + 1
        and after.rejected.row((job.id, number)) is some(stored)
        and stored.text == cells.content_of(row)
        and stored.problem == problem
        and after.rejected.differs_only_at(before.rejected, (job.id, number))
        and identical(after.accepted, before.accepted)
        and identical(after.owners, before.owners)
    } else {
      job.accepted == was.accepted + 1
        and job.rejected == was.rejected
        and accepts(before, after, was, number, row)
        and identical(after.rejected, before.rejected)
    }
}

proof fn row_follows_model(
  before: State,
  was: Import,
  after: State,
  job: Import,
  model: [Judged],
  row: [u8],
) {
  require adds_row(before, was, after, job, row), before.has_just(was, model)
  claim after.has_just(
    job,
    model + [Judged { text: cells.content_of(row), verdict: judge(was.layout, model, row) }],
  )

  unfold adds_row(before, was, after, job, row)
  unfold before.has_just(was, model)
  prove every value: KeyValue {
    (owner_in(model, value) is none) == (before.owner_of(was.id, value) is none)
  }

  if was.layout.verdict_on(row) returns wanted {
    prove wanted.first_where(value => owner_in(model, value) is not none)
      == wanted.first_where(value => before.owner_of(was.id, value) is not none)
  }
}

proof fn row_is_appended(before: State, was: Import, after: State, job: Import, row: Raw) {
  require adds_row(before, was, after, job, row)
  claim appends(before, was, after, job, [row])

  prove every earlier: Earlier {
    if before.stores(was, earlier.rows) { after.stores(job, earlier.rows + [row]) }
  } by {
    unfold adds_row(before, was, after, job, row)
    body = if was.layout.has_header and earlier.rows.size > 0 {
      earlier.rows[1..]
    } else {
      earlier.rows[..]
    }

    row_follows_model(before, was, after, job, judge_all(was.layout, body), row)
    prove after.has_just(job, judge_all(was.layout, body + [row]))
  }
}

// The import has the same rows and counts as it did, whatever else has changed.
proof fn still_stores(before: State, was: Import, after: State, job: Import) {
  require has_same_rows(before, after, job.id) and job.id == was.id and job.layout == was.layout
  require job.awaits_header == was.awaits_header
    and job.accepted == was.accepted
    and job.rejected == was.rejected
  claim appends(before, was, after, job, [])

  prove every model: Judgments {
    if before.has_just(was, model.rows) { after.has_just(job, model.rows) }
  }
}
