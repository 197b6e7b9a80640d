// Reading an import's rows, a page at a time.
part of state

// A page ends with the row that reaches either limit.
const rows_per_page = 1_000
const bytes_per_page = 1 << 20

pub data Listed { number: Size, text: List<u8>, problem: Problem? = none }
pub data Page { layout: Layout, rows: List<Listed> }

// Returns an import's first rows whose numbers are over `after`, up to about a page's bytes.
fn rows_after(
  stored: store.Table<RowKey, Row, store.OnDisk>,
  id: ImportId,
  after: Size,
  max_rows: Size,
) -> List<Listed> {
  claim is_page(result, stored, id, after, max_rows)

  var rows = List<Listed>(), size = 0
  for entry in stored.all().under(id).after((id, after)) {
    invariant lists_in_order(rows, stored, id, after) and size == size_of(rows)
    invariant every count in 1..=rows.size { not is_full(rows[..count], max_rows) }
    invariant every key: RowKey {
      _rest.rows_left().get(key)
        == if key.0 == id and key.1 > last_number(rows, after) { stored.row(key) } else { none }
    }

    Row { text, problem } = entry.value()
    size += text.size
    rows.push(Listed { number: entry.key().1, text, problem })
    if rows.size >= max_rows or size >= bytes_per_page { break }
  }

  rows
}

// Each error may repeat a name, and percent-encoding may triple its size.
fn errors_per_page(shape: Layout) -> Size {
  (bytes_per_page / max(3 * shape.longest_name(), 1)).clamp(1, rows_per_page)
}

// A listing that gives a serial finds no later import of the same name.
fn State.find_for_page(self, name: Name, serial: Serial?) -> Import {
  job = @find(name)
  if serial is some(wanted) and wanted != job.serial { fail Refusal.missing }
  job
}

// Returns the first rejected rows whose numbers are over `after`.
pub fn State.errors(self, name: Name, after: Size, serial: Serial? = none) -> Page {
  claim match @import_meant(name, serial) {
    some(shown) => succeeds and result.shows(@rejected, shown, after, errors_per_page(shown.layout))
    none => fails Refusal(:missing)
  }

  job = @find_for_page(name, serial)
  Page {
    layout: job.layout,
    rows: rows_after(@rejected, job.id, after, errors_per_page(job.layout)),
  }
}

// Returns a committed table's first rows whose numbers are over `after`.
pub fn State.published(self, name: Name, after: Size, serial: Serial? = none) -> Page {
  // **Publishing.** An import that's over its allowance, or isn't committed, shows no rows.
  claim if succeeds {
    @imports.row(name) is some(shown)
      and shown.phase is :committed
      and shown.rejected <= shown.allowance
  }

  // A committed table always answers, and with its accepted rows.
  claim match @import_meant(name, serial) {
    some(shown) if shown.phase is :committed =>
      succeeds and result.shows(@accepted, shown, after, rows_per_page)
    some(_) => fails Refusal(:not_committed)
    none => fails Refusal(:missing)
  }

  job = @find_for_page(name, serial)
  if job.phase is not :committed { fail Refusal.not_committed }
  Page { layout: job.layout, rows: rows_after(@accepted, job.id, after, rows_per_page) }
}

// Rewrites a page of published rows in the standard form.
pub fn Page.standardize(self) -> Page {
  // **Exporting.** It has the same rows, in the same order and under the same numbers.
  claim result.rows.size == @rows.size and every at, row in @rows {
    result.rows[at].number == row.number
      and result.rows[at].problem is none
      and if @layout.keys_of(row.text) succeeds {
        result.rows[at].text == @layout.standard_row(row.text)
      }
  }

  rows = @rows.map(row => Listed {
    number: row.number,
    text: @layout.standardize(row.text) else panic("a published row fits its layout"),
  })

  Page { layout: @layout, rows }
}
