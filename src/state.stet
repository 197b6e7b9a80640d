// The stored data, and what all of its changes share. A change that fails is discarded whole.
// Each job has a part of its own, and the `_spec` parts define what's claimed.
part receiving, correcting, paging, quotas, dropping
part state_spec, file_spec, request_spec, page_spec, privacy_spec

import crc
import server/saved_state
import server/store
import ./cells
import ./imports { Chunk, Import, ImportId, Serial }
import ./key_form
import ./layout { KeyValue, Layout, Problem }
import ./refusal { Refusal }
import ./splitter { Fed, File, Raw, Splitter }

// A customer, and their title for one import.
pub type Name = (Text, Text)

type RowKey = (ImportId, Size)

// A row's text is as it was sent, without its line ending. Only a rejected row has a problem.
data Row { text: List<u8>, problem: Problem? = none }

// The accepted row that has a value of a unique key.
data Owner { number: Size }

data Customer { last_serial: Serial }

// An import that nobody can reach any more, but whose rows aren't all removed yet.
pub data Dropped { next_sweep: Moment }
pub data DroppedIndexes { next_sweep: store.Due }

pub DroppedIndexes is store.Indexes<ImportId, Dropped> {
  fn add_keys(edit self, _id: ImportId, dropped: Dropped) { @next_sweep.add(dropped.next_sweep) }
}

pub type State {
  imports: store.Table<Name, Import> = store.Table(),
  imports_begun: Int = 0,
  customers: store.Table<Text, Customer> = store.Table(),
  pub readonly dropped: store.Table<ImportId, Dropped, store.InMemory, DroppedIndexes> =
    store.Table(),

  // The half-read row of each file that hasn't ended.
  splitters: store.Table<ImportId, Splitter, store.OnDisk> = store.Table(),
  accepted: store.Table<RowKey, Row, store.OnDisk> = store.Table(),
  rejected: store.Table<RowKey, Row, store.OnDisk> = store.Table(),
  owners: store.Table<(ImportId, Size, Text), Owner, store.OnDisk> = store.Table(),
}

pub State is store.Tables { owners as store.key_version(2, by: from_whole_value) }

// Earlier builds stored every value whole.
fn from_whole_value(earlier: (ImportId, Size, Text)) -> (ImportId, Size, Text)? {
  (id, key, value) = earlier
  (id, key, key_form.stored(key, value))
}

pub const database = saved_state.Database<State>.new()

pub State is saved_state.Stored {
  // These are proved of every change that the server makes, so they cost nothing as it runs.
  fn rules(before: State, after: State, edit tx: saved_state.Tx) {
    if not tx.skips_proof {
      proved require if before.is_valid() { after.is_valid() }
      proved require if before.is_valid() { keeps_progress(before, after) }
      proved require if before.is_valid() { keeps_committed_tables(before, after) }
      proved require if before.is_valid() { reuses_no_serial(before, after) }
    }
  }
}

pub fn State.find(self, name: Name) -> Import { @imports.get(name) else fail Refusal.missing }

// Just calls `apply`, but each caller has to prove that it changes no import but the named one,
// and no allowance.
pub inline fn State.confined_to<T: Owned, E>(
  edit self,
  name: Name,
  apply: fn(edit State) -> T fails E,
) -> T {
  answer = apply(edit self)
  holds(proof_only(changes_only(old self, self, name) and keeps_allowances(old self, self)))
  answer
}

fn holds(fact: ProofOnly<Bool>) {
  proved require fact
}

// Accepts a row of the file, or a replacement. If this fails, it has changed nothing, so a rejected
// row never keeps a key from another row.
fn State.accept(edit self, job: Import, number: Size, row: [u8]) fails Problem {
  claim if fails { identical(self, old self) }
  claim identical(self, State { ..old self, accepted: @accepted, owners: @owners })

  // **Keys.** A row is accepted exactly when it fits the layout and no row has taken any of its key
  // values. It then takes them all, and no earlier row loses one.
  claim succeeds
    == (job.layout.verdict_on(row) returns wanted and (old self).are_free(job.id, wanted))
  claim if succeeds and job.layout.verdict_on(row) returns wanted {
    every value in wanted {
      @owners.row((job.id, value.key, value.text)) == Owner { number }
    }
  }

  claim keeps_owners(old self, self) and keeps_rows(old self, self, job.id, may_replace: false)
  claim if fails problem { (old self).problem_with(job, row) == problem }
  claim if succeeds {
    (old self).problem_with(job, row) is none and accepts(old self, self, job, number, row)
  }

  claim changes_only_rows_of(old self, self, job.id)
  claim if (old self).has_right_keys(job.id, job.layout) { @has_right_keys(job.id, job.layout) }

  key_values = job.layout.check(row)
  for at, value in key_values {
    invariant @are_free(job.id, key_values[..at])

    if @owners.get((job.id, value.key, value.text)) is some(owner) {
      fail Problem.duplicate(value.key, owner.number)
    }
  }

  for at, value in key_values {
    invariant keeps_owners(old self, self)
    invariant every id: ImportId, other: KeyValue {
      id == job.id and key_values[..at].has(other)
        or @owner_of(id, other) == (old self).owner_of(id, other)
    }

    invariant every done in key_values[..at] {
      @owners.row((job.id, done.key, done.text)) == Owner { number }
    }

    @owners.put((job.id, value.key, value.text), Owner { number })
  }

  @accepted.insert((job.id, number), Row { text: cells.without_line_ending(row) })
}
