// The stored data, and the changes that can be made to it. A change that fails is discarded whole.
part state_spec, file_spec, request_spec, page_spec, privacy_spec

import crc
import server/saved_state
import server/store
import ./cells
import ./imports { Chunk, Import, ImportId, Serial }
import ./key_form
import ./layout { KeyValue, Layout, Problem }
import ./refusal { Refusal }
import ./splitter { Fed, File, Raw, Splitter }

// Other writers wait for a change, so a chunk with more lines than this takes several.
const lines_per_change = 4_096
const removals_per_change = 4_096

// A page ends with the row that reaches either limit.
const rows_per_page = 1_000
const bytes_per_page = 1 << 20

// A customer, and their title for one import.
pub type Name = (Text, Text)

type RowKey = (ImportId, Size)

// A row's text is as it was sent, without its line ending. Only a rejected row has a problem.
data Row { text: List<u8>, problem: Problem? = none }

// The accepted row that has a value of a unique key.
data Owner { number: Size }

data Customer { last_serial: Serial }

// An import that nobody can reach any more, but whose rows aren't all removed yet.
pub data Dropped { next_sweep: Moment }
pub data DroppedIndexes { next_sweep: store.Due }

pub DroppedIndexes is store.Indexes<ImportId, Dropped> {
  fn add_keys(edit self, _id: ImportId, dropped: Dropped) { @next_sweep.add(dropped.next_sweep) }
}

pub type State {
  imports: store.Table<Name, Import> = store.Table(),
  imports_begun: Int = 0,
  customers: store.Table<Text, Customer> = store.Table(),
  pub readonly dropped: store.Table<ImportId, Dropped, store.InMemory, DroppedIndexes> =
    store.Table(),

  // The half-read row of each file that hasn't ended.
  splitters: store.Table<ImportId, Splitter, store.OnDisk> = store.Table(),
  accepted: store.Table<RowKey, Row, store.OnDisk> = store.Table(),
  rejected: store.Table<RowKey, Row, store.OnDisk> = store.Table(),
  owners: store.Table<(ImportId, Size, Text), Owner, store.OnDisk> = store.Table(),
}

pub State is store.Tables { owners as store.key_version(2, by: from_whole_value) }

// Earlier builds stored every value whole.
fn from_whole_value(earlier: (ImportId, Size, Text)) -> (ImportId, Size, Text)? {
  (id, key, value) = earlier
  (id, key, key_form.stored(key, value))
}

pub const database = saved_state.Database<State>.new()

pub State is saved_state.Stored {
  // These are proved of every change that the server makes, so they cost nothing as it runs.
  fn rules(before: State, after: State, edit tx: saved_state.Tx) {
    if not tx.skips_proof {
      proved require if before.is_valid() { after.is_valid() }
      proved require if before.is_valid() { keeps_progress(before, after) }
      proved require if before.is_valid() { keeps_committed_tables(before, after) }
      proved require if before.is_valid() { reuses_no_serial(before, after) }
    }
  }
}

pub fn State.find(self, name: Name) -> Import { @imports.get(name) else fail Refusal.missing }

// Just calls `apply`, but each caller has to prove that it changes no import but the named one,
// and no allowance.
pub inline fn State.confined_to<T: Owned, E>(
  edit self,
  name: Name,
  apply: fn(edit State) -> T fails E,
) -> T {
  answer = apply(edit self)
  holds(proof_only(changes_only(old self, self, name) and keeps_allowances(old self, self)))
  answer
}

fn holds(fact: ProofOnly<Bool>) {
  proved require fact
}

// Repeating this returns the same import, as far as it has got.
pub fn State.begin(edit self, name: Name, layout: Layout, allowance: Size) -> Import {
  claim if succeeds {
    is_safe_change(old self, self)
      and changes_only(old self, self, name)
      and keeps_allowances(old self, self)
  }

  claim if (old self).is_valid() and (old self).imports.row(name) is none {
    succeeds
      and @has_read(result, File { delimiter: layout.delimiter.byte, bytes: [] })
      and result.serial == (old self).last_serial(name.0) + 1
  }

  claim if (old self).imports.row(name) is not none { identical(self, old self) }
  claim if succeeds {
    @imports.row(name) == result and result.layout == layout and result.allowance == allowance
  }

  if @imports.get(name) is some(existing) {
    if existing.layout.value != layout or existing.allowance != allowance { fail Refusal.exists }
    return existing
  }

  @imports_begun += 1
  serial = (@customers.get(name.0)?.last_serial else 0) + 1
  @customers.put(name.0, Customer { last_serial: serial })
  begun = Import(ImportId(@imports_begun), serial, layout, allowance)
  @imports.insert(name, begun)
  @splitters.insert(begun.id, Splitter(layout.delimiter.byte))
  begun
}

// ## Receiving the file

// Reads some or all of a chunk. The position, the half-read row and the finished rows are saved
// together, so wherever an upload is interrupted, it can go on from `Import.received`.
pub fn State.add_chunk(edit self, name: Name, chunk: Chunk) -> Import {
  claim if succeeds {
    is_safe_change(old self, self)
      and changes_only(old self, self, name)
      and keeps_allowances(old self, self)
  }

  // Whatever start of a file was stored, it's now that and the part of the chunk that was taken.
  claim if succeeds {
    (old self).imports.row(name) is some(was)
      and @imports.row(name) == result
      and every file: File {
        if (old self).has_read(was, file) {
          @has_read(result, file.plus(part_of(chunk, was.received, result.received)))
        }
      }
  }

  claim if succeeds { reads_chunk(old self, self, name, chunk, :taken(result)) }
  claim if fails reason { reads_chunk(old self, self, name, chunk, :refused(reason)) }

  // Only a chunk that passes its checksum moves the upload on, and only a wrong header or a
  // long row can refuse one.
  claim if (old self).imports.row(name) is some(was) {
    if was.phase is :receiving and goes_on_from(was, chunk) {
      (succeeds and result.received > was.received)
        or (was.awaits_header and fails Refusal(:header))
        or ((old self).has_long_row(was) and fails Refusal(:long_row(_)))
    } else {
      if succeeds { result == was }
    }
  }

  var job = @find(name)
  spec was = job
  part = job.next_part(chunk, lines_per_change)
  if part.is_empty() { return job }

  var reader = @splitter_of(job)

  // A refusal saves nothing, so it comes in the change after the one that read the long row.
  reader.check_no_long_row(job.rows_so_far())

  Fed { size, rows } = reader.feed(part)
  job.receive(part[..size])
  spec received = job
  @add_rows(edit job, rows)
  job.check_header_can_come()
  spec added = self
  @splitters.put(job.id, reader)
  spec unsaved = self
  @imports.put(name, job)
  proof still_stores(old self, was, old self, received)
  proof still_stores(added, job, unsaved, job)
  proof still_has_read(unsaved, self, job)
  prove every file: File {
    if (old self).has_read(was, file) { unsaved.has_read(job, file.plus(part[..size])) }
  }

  proof saving_is_safe(old self, unsaved, self, name, job)
  job
}

pub fn State.end_file(edit self, name: Name, size: Size, checksum: u32) -> Import {
  claim if succeeds {
    is_safe_change(old self, self)
      and changes_only(old self, self, name)
      and keeps_allowances(old self, self)
  }

  // The half-read row is counted too, so all of the file's rows are now stored.
  claim if succeeds and (old self).imports.row(name) is some(was) and was.phase is :receiving {
    @imports.row(name) == result and result.phase is :correcting and every file: File {
      if (old self).has_read(was, file) { @has_read_all(result, file) and not file.has_long_row() }
    }
  }

  claim if succeeds {
    ends_file(old self, self, name, size, checksum, :taken(result))
  }

  claim if fails reason {
    ends_file(old self, self, name, size, checksum, :refused(reason))
  }

  // A file ends only at the size and checksum that were received, and only a wrong header or a
  // long row can refuse that. `ends_file` says which files have one.
  claim if (old self).imports.row(name) is some(was) {
    if size == was.received and checksum == was.checksum {
      succeeds or (was.awaits_header and fails Refusal(:header)) or fails Refusal(:long_row(_))
    } else {
      fails
    }
  }

  var job = @find(name)
  job.check_whole_file(size, checksum)
  if job.phase is not :receiving { return job }

  spec was = job
  var reader = @splitter_of(job)

  // A long row was either read already, or is the file's last and has no line ending.
  reader.check_no_long_row(job.rows_so_far())
  rows = reader.finish()
  reader.check_no_long_row(job.rows_so_far() + rows.size)

  @add_rows(edit job, rows)
  spec (added, counted) = (self, job)
  job.end_file()
  @splitters.remove(job.id)
  spec unsaved = self
  @imports.put(name, job)
  proof still_stores(added, counted, self, job)
  prove every file: File {
    if (old self).has_read(was, file) { @has_read_all(job, file) }
  }

  proof saving_is_safe(old self, unsaved, self, name, job)
  job
}

fn State.splitter_of(self, job: Import) -> Splitter {
  @splitters.get(job.id) else panic("a file that hasn't ended has a splitter")
}

fn State.add_rows(edit self, edit job: Import, rows: [Raw]) {
  claim if succeeds { adds_rows(old self, old job, self, job, rows.size) }
  claim if succeeds { appends(old self, old job, self, job, rows) }
  claim if old job.awaits_header
      and rows.first() is some(row)
      and not old job.layout.is_named_by(row) {
    fails :header
  } else {
    succeeds and job.awaits_header == (old job.awaits_header and rows.is_empty())
  }

  for at, row in rows {
    // Every row so far has been stored, in order, and none has been passed over.
    invariant appends(old self, old job, self, job, rows[..at])

    invariant job.awaits_header == (old job.awaits_header and at == 0)
    invariant if old job.awaits_header and at > 0 { job.layout.is_named_by(rows[0]) }

    @add_row(edit job, row)
  }
}

fn State.add_row(edit self, edit job: Import, row: Raw) {
  claim if succeeds { adds_rows(old self, old job, self, job, 1) }
  claim if succeeds { appends(old self, old job, self, job, [row]) } by {
    if not old job.awaits_header { row_is_appended(old self, old job, self, job, row) }
  }

  claim if old job.awaits_header and not old job.layout.is_named_by(row) {
    fails :header
  } else {
    succeeds and not job.awaits_header
  }

  if job.awaits_header { return job.read_header(row) }

  number = job.next_row_number()
  @accept(job, number, row) catch problem {
    @rejected.insert((job.id, number), Row { text: cells.without_line_ending(row), problem })
    return job.count_row(is_accepted: false)
  }

  job.count_row(is_accepted: true)
}

// If this fails, it has changed nothing, so a rejected row never keeps a key from another row.
fn State.accept(edit self, job: Import, number: Size, row: [u8]) fails Problem {
  claim if fails { identical(self, old self) }
  claim identical(self, State { ..old self, accepted: @accepted, owners: @owners })

  // **Keys.** A row is accepted exactly when it fits the layout and no row has taken any of its key
  // values. It then takes them all, and no earlier row loses one.
  claim succeeds
    == (job.layout.verdict_on(row) returns wanted and (old self).are_free(job.id, wanted))
  claim if succeeds and job.layout.verdict_on(row) returns wanted {
    every value in wanted {
      @owners.row((job.id, value.key, value.text)) == Owner { number }
    }
  }

  claim keeps_owners(old self, self) and keeps_rows(old self, self, job.id, may_replace: false)
  claim if fails problem { (old self).problem_with(job, row) == problem }
  claim if succeeds {
    (old self).problem_with(job, row) is none and accepts(old self, self, job, number, row)
  }

  claim changes_only_rows_of(old self, self, job.id)
  claim if (old self).has_right_keys(job.id, job.layout) { @has_right_keys(job.id, job.layout) }

  key_values = job.layout.check(row)
  for at, value in key_values {
    invariant @are_free(job.id, key_values[..at])

    if @owners.get((job.id, value.key, value.text)) is some(owner) {
      fail Problem.duplicate(value.key, owner.number)
    }
  }

  for at, value in key_values {
    invariant keeps_owners(old self, self)
    invariant every id: ImportId, other: KeyValue {
      id == job.id and key_values[..at].has(other)
        or @owner_of(id, other) == (old self).owner_of(id, other)
    }

    invariant every done in key_values[..at] {
      @owners.row((job.id, done.key, done.text)) == Owner { number }
    }

    @owners.put((job.id, value.key, value.text), Owner { number })
  }

  @accepted.insert((job.id, number), Row { text: cells.without_line_ending(row) })
}

// ## Correcting and committing

// `checksum` is the CRC-32 of the row alone.
pub data Replacement { number: Size, row: Raw, checksum: u32 }

pub data InvalidReplacement { problem: Problem, layout: Layout }

// Accepts a new row in place of a rejected one. Repeating a replacement changes nothing.
pub fn State.replace_row(edit self, name: Name, replacement: Replacement) -> Import {
  claim if succeeds {
    is_safe_change(old self, self)
      and changes_only(old self, self, name)
      and keeps_allowances(old self, self)
  }

  // **Replacing.** Only the named row changes, and only if it was rejected.
  claim if succeeds {
    replaces_only(old self, self, (result.id, replacement.number))
  }

  // It then has the text that was sent, which passed its checksum.
  claim if succeeds {
    @imports.row(name) == result
      and crc.crc32_of(0, replacement.row) == replacement.checksum
      and @accepted.row((result.id, replacement.number))?.text == cells.content_of(replacement.row)
  }

  claim if succeeds {
    replaces_row(old self, self, name, replacement, :taken(result))
  }

  claim if fails Refusal(reason) {
    replaces_row(old self, self, name, replacement, :refused(reason))
  }

  claim if fails InvalidReplacement(invalid) {
    replaces_row(old self, self, name, replacement, :invalid(invalid))
  }

  // A good replacement for a rejected row is always taken, between the end of the file and the
  // commit.
  claim if (old self).is_valid()
      and (old self).imports.row(name) is some(was)
      and was.phase is :correcting
      and (old self).rejected.row((was.id, replacement.number)) is not none
      and crc.crc32_of(0, replacement.row) == replacement.checksum
      and (old self).problem_with(was, replacement.row) is none {
    succeeds
  }

  Replacement { number, row, checksum } = replacement
  var job = @find(name)
  if crc.crc32(0, row) != checksum { fail Refusal.checksum }
  if @accepted.get((job.id, number)) is some(known)
      and known.text == cells.without_line_ending(row) {
    return job
  }

  job.count_replacement(row.size)
  if not @rejected.has((job.id, number)) { fail Refusal.not_rejected }
  @accept(job, number, row) catch problem {
    fail InvalidReplacement { problem, layout: job.layout }
  }

  @rejected.remove((job.id, number))
  prove if (old self).is_valid() { @counts_each_row_once(job) }
  spec unsaved = self
  @imports.put(name, job)
  proof saving_is_safe(old self, unsaved, self, name, job)
  job
}

// Replaces the allowance, which a later commit goes by.
pub fn State.allow(edit self, name: Name, allowance: Size) -> Import {
  claim if succeeds {
    is_safe_change(old self, self) and changes_only(old self, self, name)
  }

  // **Allowing.** It sets the allowance, and changes no count, position, row, error or key.
  claim identical(self, State { ..old self, imports: @imports })
  claim if succeeds {
    (old self).imports.row(name) is some(was)
      and @imports.row(name) == result
      and result.allowance == allowance
      and result.differs_only_in_allowance(was)
  }

  // It's refused only if rows that are already published would be over the allowance.
  claim match (old self).imports.row(name) {
    some(was) if was.phase is :committed and was.rejected > allowance => fails Refusal(:committed)
    some(_) => succeeds
    none => fails Refusal(:missing)
  }

  var job = @find(name)
  spec was = job
  job.allow(allowance)
  @imports.put(name, job)
  proof still_stores(old self, was, self, job)
  prove every file: File {
    if (old self).has_read(was, file) { @has_read(job, file) }
  }

  job
}

// The rows are already saved, so this publishes all of them at once however many there are.
pub fn State.commit(edit self, name: Name) -> Import {
  claim if succeeds {
    is_safe_change(old self, self)
      and changes_only(old self, self, name)
      and keeps_allowances(old self, self)
  }

  claim succeeds
    == ((old self).imports.row(name) is some(was)
      and was.phase is not :receiving
      and was.rejected <= was.allowance)
  claim if succeeds { @imports.row(name) == result and result.phase is :committed }
  claim identical(self, State { ..old self, imports: @imports })

  var job = @find(name)
  job.commit()
  @imports.put(name, job)
  job
}

// ## Reading rows

pub data Listed { number: Size, text: List<u8>, problem: Problem? = none }
pub data Page { layout: Layout, rows: List<Listed> }

// Returns an import's first rows whose numbers are over `after`, up to about a page's bytes.
fn rows_after(
  stored: store.Table<RowKey, Row, store.OnDisk>,
  id: ImportId,
  after: Size,
  max_rows: Size,
) -> List<Listed> {
  claim is_page(result, stored, id, after, max_rows)

  var rows = List<Listed>(), size = 0
  for entry in stored.all().under(id).after((id, after)) {
    invariant lists_in_order(rows, stored, id, after) and size == size_of(rows)
    invariant every count in 1..=rows.size { not is_full(rows[..count], max_rows) }
    invariant every key: RowKey {
      _rest.rows_left().get(key)
        == if key.0 == id and key.1 > last_number(rows, after) { stored.row(key) } else { none }
    }

    Row { text, problem } = entry.value()
    size += text.size
    rows.push(Listed { number: entry.key().1, text, problem })
    if rows.size >= max_rows or size >= bytes_per_page { break }
  }

  rows
}

// Each error may repeat a name, and percent-encoding may triple its size.
fn errors_per_page(shape: Layout) -> Size {
  (bytes_per_page / max(3 * shape.longest_name(), 1)).clamp(1, rows_per_page)
}

// A listing that gives a serial finds no later import of the same name.
fn State.find_for_page(self, name: Name, serial: Serial?) -> Import {
  job = @find(name)
  if serial is some(wanted) and wanted != job.serial { fail Refusal.missing }
  job
}

// Returns the first rejected rows whose numbers are over `after`.
pub fn State.errors(self, name: Name, after: Size, serial: Serial? = none) -> Page {
  claim match @import_meant(name, serial) {
    some(shown) => succeeds and result.shows(@rejected, shown, after, errors_per_page(shown.layout))
    none => fails Refusal(:missing)
  }

  job = @find_for_page(name, serial)
  Page {
    layout: job.layout,
    rows: rows_after(@rejected, job.id, after, errors_per_page(job.layout)),
  }
}

// Returns a committed table's first rows whose numbers are over `after`.
pub fn State.published(self, name: Name, after: Size, serial: Serial? = none) -> Page {
  // **Publishing.** An import that's over its allowance, or isn't committed, shows no rows.
  claim if succeeds {
    @imports.row(name) is some(shown)
      and shown.phase is :committed
      and shown.rejected <= shown.allowance
  }

  // A committed table always answers, and with its accepted rows.
  claim match @import_meant(name, serial) {
    some(shown) if shown.phase is :committed =>
      succeeds and result.shows(@accepted, shown, after, rows_per_page)
    some(_) => fails Refusal(:not_committed)
    none => fails Refusal(:missing)
  }

  job = @find_for_page(name, serial)
  if job.phase is not :committed { fail Refusal.not_committed }
  Page { layout: job.layout, rows: rows_after(@accepted, job.id, after, rows_per_page) }
}

// Rewrites a page of published rows in the standard form.
pub fn Page.standardize(self) -> Page {
  // **Exporting.** It has the same rows, in the same order and under the same numbers.
  claim result.rows.size == @rows.size and every at, row in @rows {
    result.rows[at].number == row.number
      and result.rows[at].problem is none
      and if @layout.keys_of(row.text) succeeds {
        result.rows[at].text == @layout.standard_row(row.text)
      }
  }

  rows = @rows.map(row => Listed {
    number: row.number,
    text: @layout.standardize(row.text) else panic("a published row fits its layout"),
  })

  Page { layout: @layout, rows }
}

// ## Quotas

// What each customer may keep.
pub data Quota { imports: Size, bytes: Size }

// A customer's list and quota both come from this, so it's all that a proof has to follow.
fn State.names_of(self, customer: Str) -> List<Name> {
  claim @are_names_of(customer, result)

  @imports.keys_in(:under(customer))
}

fn State.listed(self, name: Name) -> Import { @imports.get(name) else panic("it was just listed") }

pub fn State.imports_of(self, customer: Str) -> List<(Name, Import)> {
  claim @are_names_of(customer, result.map(entry => entry.0))
  claim every (name, job) in result { @imports.row(name) == job }

  @names_of(customer).map(name => (name, @listed(name)))
}

// Makes a change to one import, and fails if that adds to a customer's data and leaves them over
// their quota. A repeated request adds nothing, so it always gets its answer.
pub inline fn State.within_quota<E>(
  edit self,
  name: Name,
  quota: Quota,
  apply: fn(edit State) -> Import fails E,
) -> Import {
  before = @imports.get(name)?.room_used()
  job = apply(edit self)
  @check_quota(name.0, quota, is_new: before is none, has_grown: job.room_used() > (before else 0))
  job
}

fn State.check_quota(self, customer: Str, quota: Quota, is_new: Bool, has_grown: Bool)
    fails Refusal {
  claim if @is_over_quota(customer, quota, is_new, has_grown) { fails :quota } else { succeeds }

  names = @names_of(customer)

  if is_new and names.size > quota.imports { fail Refusal.quota }
  if not has_grown { return }

  var used = 0
  for at, name in names {
    invariant used == @room_of(names[..at])

    used += @listed(name).room_used()
  }

  if used > quota.bytes { fail Refusal.quota }
}

// ## Dropping

// Frees the name at once. There may be too many rows for one change, so they're left to `sweep`.
pub fn State.drop(edit self, name: Name, now: Moment) {
  claim if succeeds {
    is_safe_change(old self, self)
      and changes_only(old self, self, name)
      and keeps_allowances(old self, self)
  }

  claim succeeds == ((old self).imports.row(name) is not none) and @imports.row(name) is none

  job = @find(name)
  @imports.remove(name)
  @splitters.remove(job.id)
  @dropped.insert(job.id, Dropped { next_sweep: now })
}

// Removes some of a dropped import's rows, and stays due until they're all gone. A change keeps the
// rows that it removes in memory, so this is limited in bytes as well as in rows.
pub fn State.sweep(edit self, id: ImportId, limit: Size = removals_per_change) {
  claim is_safe_change(old self, self) and changes_only(old self, self, none)

  if not @dropped.has(id) { panic("only a dropped import is swept") }
  accepted = rows_after(@accepted, id, 0, limit)
  rejected = rows_after(@rejected, id, 0, limit)
  owners = @owners.all().under(id).limit(limit).keys()
  spec swept = self
  for row in accepted {
    invariant changes_only_rows_of(swept, self, id)

    @accepted.remove((id, row.number))
  }

  for row in rejected {
    invariant changes_only_rows_of(swept, self, id)

    @rejected.remove((id, row.number))
  }

  for key in owners {
    invariant changes_only_rows_of(swept, self, id)

    @owners.remove(key)
  }

  proof sweeping_is_safe(swept, self, id)

  if accepted.is_empty() and rejected.is_empty() and owners.is_empty() {
    @dropped.remove(id)
  } else {
    _ = @dropped.update(id, dropped => { dropped.next_sweep += 1ms })
  }
}
