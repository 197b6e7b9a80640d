// What a page of rows holds. None of this is built into the program.
part of state

type Rows = store.Table<RowKey, Row, store.OnDisk>

// The import that a request for a page is about, if it's still there.
spec fn State.import_meant(self, name: Name, serial: Serial?) -> Import? {
  job = try @imports.row(name)
  if serial is none or serial == job.serial { job } else { none }
}

// What a client passes as `after` to get the page that follows these rows.
spec fn last_number(rows: [Listed], after: Size) -> Size { rows.last()?.number else after }

// These are the import's next stored rows, exactly as they're stored, with none skipped.
spec fn lists_in_order(rows: [Listed], stored: Rows, id: ImportId, after: Size) -> Bool {
  every at, row in rows {
    previous = last_number(rows[..at], after)
    previous < row.number
      and stored.row((id, row.number)) == Row { text: row.text, problem: row.problem }
      and every skipped: Size {
        if previous < skipped < row.number { stored.row((id, skipped)) is none }
      }
  }
}

spec fn size_of(rows: [Listed]) -> Int { rows.sum(row => row.text.size) }

spec fn is_full(rows: [Listed], max_rows: Size) -> Bool {
  rows.size > 0 and (rows.size >= max_rows or size_of(rows) >= bytes_per_page)
}

spec fn has_none_after(stored: Rows, id: ImportId, after: Size) -> Bool {
  every number: Size {
    if number > after { stored.row((id, number)) is none }
  }
}

// A page ends as soon as it's full, and only ends sooner if the rows do.
spec fn is_page(rows: [Listed], stored: Rows, id: ImportId, after: Size, max_rows: Size) -> Bool {
  lists_in_order(rows, stored, id, after)
    and (every count in 0..rows.size { not is_full(rows[..count], max_rows) })
    and (is_full(rows, max_rows) or has_none_after(stored, id, last_number(rows, after)))
}

spec fn Page.shows(self, stored: Rows, job: Import, after: Size, max_rows: Size) -> Bool {
  opaque
  @layout == job.layout and is_page(@rows, stored, job.id, after, max_rows)
}

// ## Reading every page

// Each page was asked for with the number of the last row so far.
spec fn are_pages_in_turn(pages: [Page], stored: Rows, job: Import, max_rows: Size) -> Bool {
  every at, page in pages {
    page.shows(stored, job, last_number(rows_of(pages[..at]), 0), max_rows)
  }
}

spec fn rows_of(pages: [Page]) -> [Listed] { pages.flat_map(page => page.rows) }

// **Paging.** A client that reads on until a page is empty gets each stored row once, in order, and
// nothing else.
pub proof fn paging_gives_every_row(pages: [Page], stored: Rows, job: Import, max_rows: Size) {
  require are_pages_in_turn(pages, stored, job, max_rows) and pages.last()?.rows.size == 0

  spec rows = rows_of(pages)
  claim every at in 1..rows.size { rows[at - 1].number < rows[at].number }
  claim every row in rows {
    stored.row((job.id, row.number)) == Row { text: row.text, problem: row.problem }
  }

  claim every number: Size {
    if number > 0 and stored.row((job.id, number)) is not none {
      any row in rows { row.number == number }
    }
  }

  pages_join(pages, stored, job, max_rows)
  prove rows == rows_of(pages[..pages.size - 1])
  none_is_skipped(rows, stored, job.id)
}

proof fn pages_join(pages: [Page], stored: Rows, job: Import, max_rows: Size) {
  require are_pages_in_turn(pages, stored, job, max_rows)
  claim lists_in_order(rows_of(pages), stored, job.id, 0)

  if pages.last() is some(last) {
    earlier = pages[..pages.size - 1]
    pages_join(earlier, stored, job, max_rows)
    lists_join(rows_of(earlier), last.rows, stored, job.id)
  }
}

proof fn lists_join(first: [Listed], second: [Listed], stored: Rows, id: ImportId) {
  require lists_in_order(first, stored, id, 0),
    lists_in_order(second, stored, id, last_number(first, 0))
  claim lists_in_order(first + second, stored, id, 0)
}

proof fn none_is_skipped(rows: [Listed], stored: Rows, id: ImportId) {
  require lists_in_order(rows, stored, id, 0)
  claim every number: Size {
    if 0 < number <= last_number(rows, 0) and stored.row((id, number)) is not none {
      any row in rows { row.number == number }
    }
  }

  if rows.size > 0 { none_is_skipped(rows[..rows.size - 1], stored, id) }
}

// **One import.** Whatever has happened since a client asked for an import's serial, a page that it
// asks for by that serial is of the same import, or else is refused.
pub proof fn serial_means_one_import(then: State, now: State, name: Name) {
  require then.is_valid(), reuses_no_serial(then, now)
  claim if then.imports.row(name) is some(was) and now.import_meant(name, was.serial) is some(job) {
    job.id == was.id
  }
}

// **Values.** Every accepted row has a standard form, and that has the values that were sent.
pub proof fn export_keeps_values(state: State, name: Name, number: Size) {
  require state.is_valid()
  claim if state.imports.row(name) is some(job)
      and state.accepted.row((job.id, number)) is some(row) {
    job.layout.keys_of(row.text) succeeds
      and job.layout.has_same_values(row.text, job.layout.standard_row(row.text))
  }

  if state.imports.row(name) is some(job) and state.accepted.row((job.id, number)) is some(row) {
    layout.standard_row_has_same_values(job.layout, row.text)
  }
}
