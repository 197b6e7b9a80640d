// Beginning an import, and storing its rows as its file arrives.
part of state

// Other writers wait for a change, so a chunk with more lines than this takes several.
const lines_per_change = 4_096

// Repeating this returns the same import, as far as it has got.
pub fn State.begin(edit self, name: Name, layout: Layout, allowance: Size) -> Import {
  claim if succeeds { is_safe_change_to(old self, self, name) }

  claim if (old self).is_valid() and (old self).imports.row(name) is none {
    succeeds
      and @has_read(result, File { delimiter: layout.delimiter.byte, bytes: [] })
      and result.serial == (old self).last_serial(name.0) + 1
  }

  claim if (old self).imports.row(name) is not none { identical(self, old self) }
  claim if succeeds {
    @imports.row(name) == result and result.layout == layout and result.allowance == allowance
  }

  if @imports.get(name) is some(existing) {
    if existing.layout.value != layout or existing.allowance != allowance { fail Refusal.exists }
    return existing
  }

  @imports_begun += 1
  serial = (@customers.get(name.0)?.last_serial else 0) + 1
  @customers.put(name.0, Customer { last_serial: serial })
  begun = Import(ImportId(@imports_begun), serial, layout, allowance)
  @imports.insert(name, begun)
  @splitters.insert(begun.id, Splitter(layout.delimiter.byte))
  begun
}

// Reads some or all of a chunk. The position, the half-read row and the finished rows are saved
// together, so wherever an upload is interrupted, it can go on from `Import.received`.
pub fn State.add_chunk(edit self, name: Name, chunk: Chunk) -> Import {
  claim if succeeds { is_safe_change_to(old self, self, name) }

  claim if succeeds { reads_chunk(old self, self, name, chunk, :taken(result)) }
  claim if fails reason { reads_chunk(old self, self, name, chunk, :refused(reason)) }

  // `reads_chunk` says how a good chunk ends only if the import holds the start of some file, and
  // one that an earlier build saved may not. These two claims hold of any import. Only a chunk that
  // passes its checksum moves the upload on, and only a wrong header or a long row can refuse one.
  claim if succeeds { @imports.row(name) == result }
  claim if (old self).imports.row(name) is some(was) {
    if was.phase is :receiving and goes_on_from(was, chunk) {
      (succeeds and result.received > was.received)
        or (was.awaits_header and fails Refusal(:header))
        or ((old self).has_long_row(was) and fails Refusal(:long_row(_)))
    } else {
      if succeeds { result == was }
    }
  }

  var job = @find(name)
  spec was = job
  part = job.next_part(chunk, lines_per_change)
  if part.is_empty() { return job }

  var reader = @splitter_of(job)

  // A refusal saves nothing, so it comes in the change after the one that read the long row.
  reader.check_no_long_row(job.rows_so_far())

  Fed { size, rows } = reader.feed(part)
  job.receive(part[..size])
  spec received = job
  @add_rows(edit job, rows)
  job.check_header_can_come()
  spec added = self
  @splitters.put(job.id, reader)
  spec unsaved = self
  @imports.put(name, job)
  proof still_stores(old self, was, old self, received)
  proof still_stores(added, job, unsaved, job)
  proof still_has_read(unsaved, self, job)
  prove every file: File {
    if (old self).has_read(was, file) { unsaved.has_read(job, file.plus(part[..size])) }
  }

  proof saving_is_safe(old self, unsaved, self, name, job)
  job
}

pub fn State.end_file(edit self, name: Name, size: Size, checksum: u32) -> Import {
  claim if succeeds { is_safe_change_to(old self, self, name) }

  claim if succeeds {
    ends_file(old self, self, name, size, checksum, :taken(result))
  }

  claim if fails reason {
    ends_file(old self, self, name, size, checksum, :refused(reason))
  }

  // As in `add_chunk`, these two add what holds of any import. An END that fits ends the file, and
  // only a wrong header or a long row can refuse it.
  claim if succeeds and (old self).imports.row(name) is some(was) and was.phase is :receiving {
    @imports.row(name) == result and result.phase is :correcting
  }

  claim if (old self).imports.row(name) is some(was)
      and size == was.received
      and checksum == was.checksum {
    succeeds or (was.awaits_header and fails Refusal(:header)) or fails Refusal(:long_row(_))
  }

  var job = @find(name)
  job.check_whole_file(size, checksum)
  if job.phase is not :receiving { return job }

  spec was = job
  var reader = @splitter_of(job)

  // A long row was either read already, or is the file's last and has no line ending.
  reader.check_no_long_row(job.rows_so_far())
  rows = reader.finish()
  reader.check_no_long_row(job.rows_so_far() + rows.size)

  @add_rows(edit job, rows)
  spec (added, counted) = (self, job)
  job.end_file()
  @splitters.remove(job.id)
  spec unsaved = self
  @imports.put(name, job)
  proof still_stores(added, counted, self, job)
  prove every file: File {
    if (old self).has_read(was, file) { @has_read_all(job, file) }
  }

  proof saving_is_safe(old self, unsaved, self, name, job)
  job
}

fn State.splitter_of(self, job: Import) -> Splitter {
  @splitters.get(job.id) else panic("a file that hasn't ended has a splitter")
}

fn State.add_rows(edit self, edit job: Import, rows: [Raw]) {
  claim if succeeds { adds_rows(old self, old job, self, job, rows.size) }
  claim if succeeds { appends(old self, old job, self, job, rows) }
  claim if old job.awaits_header
      and rows.first() is some(row)
      and not old job.layout.is_named_by(row) {
    fails :header
  } else {
    succeeds and job.awaits_header == (old job.awaits_header and rows.is_empty())
  }

  for at, row in rows {
    // Every row so far has been stored, in order, and none has been passed over.
    invariant appends(old self, old job, self, job, rows[..at])

    invariant job.awaits_header == (old job.awaits_header and at == 0)
    invariant if old job.awaits_header and at > 0 { job.layout.is_named_by(rows[0]) }

    @add_row(edit job, row)
  }
}

fn State.add_row(edit self, edit job: Import, row: Raw) {
  claim if succeeds { adds_rows(old self, old job, self, job, 1) }
  claim if succeeds { appends(old self, old job, self, job, [row]) } by {
    if not old job.awaits_header { row_is_appended(old self, old job, self, job, row) }
  }

  claim if old job.awaits_header and not old job.layout.is_named_by(row) {
    fails :header
  } else {
    succeeds and not job.awaits_header
  }

  if job.awaits_header { return job.read_header(row) }

  number = job.next_row_number()
  @accept(job, number, row) catch problem {
    @rejected.insert((job.id, number), Row { text: cells.without_line_ending(row), problem })
    return job.count_row(is_accepted: false)
  }

  job.count_row(is_accepted: true)
}
