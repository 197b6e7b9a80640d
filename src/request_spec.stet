// Just how CHUNK, END and FIX end, given only the import's own data. None of this is built into the
// program.
part of state

spec type Outcome = taken(Import) | refused(Refusal) | invalid(InvalidReplacement)

spec fn Outcome.is_long_row_of(self, file: File) -> Bool {
  self is :refused(:long_row(number)) and number == file.long_row_number()
}

// The chunk has the file's next bytes, and they pass its checksum.
spec fn goes_on_from(job: Import, chunk: Chunk) -> Bool {
  chunk.offset <= job.received < chunk.offset + chunk.bytes.size
    and crc.crc32_of(job.checksum, chunk.bytes[job.received - chunk.offset..]) == chunk.checksum
}

// The start of the file can't be that of a header.
spec fn has_wrong_header(job: Import, rows: [List<u8>], size: Int) -> Bool {
  job.awaits_header and match rows.first() {
    some(row) => not job.layout.is_named_by(row)
    none => size > splitter.max_line_size
  }
}

spec fn State.has_long_row(self, job: Import) -> Bool {
  @splitters.row(job.id) is some(reader) and reader.has_long_row
}

// CHUNK adds its next part to the file, as far as the end of a long row, unless that shows the
// header to be wrong.
spec fn reads_chunk(
  before: State,
  after: State,
  name: Name,
  chunk: Chunk,
  outcome: Outcome,
) -> Bool {
  opaque
  was = before.imports.row(name) else return outcome is :refused(:missing)
  part = was.part_to_take(chunk, lines_per_change) catch reason {
    return outcome is :refused(given) and given == reason
  }

  if part.size == 0 {
    return outcome is :taken(job) and job == was and identical(after, before)
  }

  if before.has_long_row(was) {
    return outcome is :refused(:long_row(_)) and every file: File {
      if before.has_read(was, file) { outcome.is_long_row_of(file) }
    }
  }

  was.phase is :receiving and every file: File {
    if before.has_read(was, file) {
      grown = file.plus(part).taken()
      if has_wrong_header(was, grown.ended_rows(), grown.bytes.size) {
        outcome is :refused(:header)
      } else {
        outcome is :taken(job)
          and after.imports.row(name) == job
          and after.has_read(job, grown)
          and job.phase is :receiving
          and has_same_terms(was, job)
      }
    }
  }
}

// END stores the file's last rows, unless it has a long row, or the header is wrong or missing.
spec fn ends_file(
  before: State,
  after: State,
  name: Name,
  size: Size,
  checksum: u32,
  outcome: Outcome,
) -> Bool {
  opaque
  was = before.imports.row(name) else return outcome is :refused(:missing)
  if size != was.received { return outcome is :refused(:size) }
  if checksum != was.checksum { return outcome is :refused(:checksum) }
  if was.phase is not :receiving {
    return outcome is :taken(job) and job == was and identical(after, before)
  }

  every file: File {
    if before.has_read(was, file) {
      if file.has_long_row() {
        outcome.is_long_row_of(file)
      } else if was.awaits_header
          and not (file.rows().first() is some(row) and was.layout.is_named_by(row)) {
        outcome is :refused(:header)
      } else {
        outcome is :taken(job)
          and after.imports.row(name) == job
          and after.has_read_all(job, file)
          and job.phase is :correcting
          and has_same_terms(was, job)
          and after.splitters.row(job.id) is none
      }
    }
  }
}

// FIX moves one row from the rejected to the accepted, with its new text and that text's keys.
spec fn replaces_row(
  before: State,
  after: State,
  name: Name,
  sent: Replacement,
  outcome: Outcome,
) -> Bool {
  opaque
  was = before.imports.row(name) else return outcome is :refused(:missing)
  key = (was.id, sent.number)
  if crc.crc32_of(0, sent.row) != sent.checksum { return outcome is :refused(:checksum) }
  if before.accepted.row(key)?.text == cells.content_of(sent.row) {
    return outcome is :taken(job) and job == was and identical(after, before)
  }

  if was.phase is :receiving { return outcome is :refused(:not_ended) }
  if was.phase is :committed { return outcome is :refused(:committed) }
  if was.rejected == 0 or before.rejected.row(key) is none {
    return outcome is :refused(:not_rejected)
  }

  if before.problem_with(was, sent.row) is some(problem) {
    return outcome is :invalid(invalid)
      and invalid == InvalidReplacement { problem, layout: was.layout }
  }

  outcome is :taken(job)
    and after.imports.row(name) == job
    and job.has_replaced(was, sent.row.size)
    and accepts(before, after, was, sent.number, sent.row)
    and after.rejected.row(key) is none
    and after.rejected.differs_only_at(before.rejected, key)
    and identical(after.splitters, before.splitters)
}
