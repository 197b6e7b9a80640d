// What's true of the stored data after every change. None of this is built into the program.
part of state

spec fn first_number(job: Import) -> Int {
  if job.layout.has_header { 2 } else { 1 }
}

// **Counting.** Each row that has been read is either accepted or rejected, and never both. There
// are no other rows, and the import's two counts are the sizes of the two sets.
spec fn State.counts_each_row_once(self, job: Import) -> Bool {
  first = first_number(job)
  @accepted.count_in(:under(job.id)) == job.accepted
    and @rejected.count_in(:under(job.id)) == job.rejected
    and every number: Size {
      is_accepted = @accepted.row((job.id, number)) is not none
      is_rejected = @rejected.row((job.id, number)) is not none
      if first <= number < first + job.accepted + job.rejected {
        is_accepted != is_rejected
      } else {
        not is_accepted and not is_rejected
      }
    }
}

spec fn State.has_no_rows_for(self, id: ImportId) -> Bool {
  @accepted.count_in(:under(id)) == 0
    and @rejected.count_in(:under(id)) == 0
    and every number: Size {
      @accepted.row((id, number)) is none and @rejected.row((id, number)) is none
    }
}

spec fn State.has_no_keys_for(self, id: ImportId) -> Bool {
  every value: KeyValue { @owner_of(id, value) is none }
}

spec fn State.owner_of(self, id: ImportId, value: KeyValue) -> Size? {
  @owners.row((id, value.key, value.text))?.number
}

// **Keys.** Every accepted row passes its layout and owns all of its key values. A value has no
// other owner, so no row is called a duplicate of one that doesn't have its value.
spec fn State.has_right_keys(self, id: ImportId, shape: Layout) -> Bool {
  opaque
  (every number: Size {
    if @accepted.row((id, number)) is some(row) {
      row.problem is none
        and shape.keys_of(row.text) returns values
        and every value in values { @owner_of(id, value) == number }
    }
  })
    and every value: KeyValue {
      if @owner_of(id, value) is some(number) {
        @accepted.row((id, number)) is some(row)
          and shape.keys_of(row.text) returns values
          and values.has(value)
      }
    }
}

// **Good rows.** Every accepted row has the right types, and no two share a unique key.
pub proof fn accepted_rows_are_good(state: State, name: Name, one: Size, other: Size, key: Size) {
  require state.is_valid()
  claim if state.imports.row(name) is some(job) and state.accepted.row((job.id, one)) is some(row) {
    job.layout.has_right_types(row.text)
      and if other != one and state.accepted.row((job.id, other)) is some(other_row) {
        not job.layout.has_clash(key, row.text, other_row.text)
      }
  }

  if state.imports.row(name) is some(job) and state.accepted.row((job.id, one)) is some(row) {
    prove state.has_right_keys(job.id, job.layout)
    if state.accepted.row((job.id, other)) is some(other_row) {
      layout.clash_is_seen(job.layout, key, row.text, other_row.text)
    }
  }
}

// No two imports share an id, so none can see another's rows, or those of one that was dropped.
spec fn State.ids_are_apart(self) -> Bool {
  (every name: Name {
    if @imports.row(name) is some(job) {
      Int(job.id) <= @imports_begun and @dropped.row(job.id) is none
    }
  })
    and (every one: Name, other: Name {
      if @imports.row(one) is some(a) and @imports.row(other) is some(b) and a.id == b.id {
        one == other
      }
    })
    and every id: ImportId {
      if Int(id) > @imports_begun {
        @has_no_rows_for(id) and @has_no_keys_for(id) and @dropped.row(id) is none
      }
    }
}

spec fn State.last_serial(self, customer: Text) -> Int {
  @customers.row(customer)?.last_serial else 0
}

spec fn State.is_valid(self) -> Bool {
  @ids_are_apart() and every name: Name {
    if @imports.row(name) is some(job) { @is_sound(job) and job.serial <= @last_serial(name.0) }
  }
}

// While a file is arriving, what's stored is always what some start of a file gives.
spec fn State.is_sound(self, job: Import) -> Bool {
  opaque
  @counts_each_row_once(job)
    and @has_right_keys(job.id, job.layout)
    and if job.phase is :receiving {
      any file: File { @has_read(job, file) }
    }
}

pub proof fn new_state_is_valid() { claim State {}.is_valid() }

spec fn has_same_rows(before: State, after: State, id: ImportId) -> Bool {
  after.accepted.count_in(:under(id)) == before.accepted.count_in(:under(id))
    and after.rejected.count_in(:under(id)) == before.rejected.count_in(:under(id))
    and (every value: KeyValue { after.owner_of(id, value) == before.owner_of(id, value) })
    and every number: Size {
      after.accepted.row((id, number)) == before.accepted.row((id, number))
        and after.rejected.row((id, number)) == before.rejected.row((id, number))
    }
}

spec fn has_same_data(before: State, after: State, id: ImportId) -> Bool {
  has_same_rows(before, after, id) and after.splitters.row(id) == before.splitters.row(id)
}

// **Finality.** A committed table stays exactly as it is, until it's dropped. Its import's
// allowance may change, but `Import`'s own claim has that cover the rejected rows.
spec fn keeps_committed_tables(before: State, after: State) -> Bool {
  every name: Name {
    if before.imports.row(name) is some(job) and job.phase is :committed {
      if after.imports.row(name) is some(kept) {
        kept.differs_only_in_allowance(job) and has_same_rows(before, after, job.id)
      }
    }
  }
}

// **Progress.** Until an import is dropped, it keeps its layout and all that it has stored, except
// that a rejected row may be replaced between the end of the file and the commit.
spec fn keeps_progress(before: State, after: State) -> Bool {
  every name: Name {
    if before.imports.row(name) is some(was) and after.imports.row(name) is some(job) {
      moves_on(was, job)
        and keeps_rows(before, after, job.id, may_replace: was.phase is :correcting)
    }
  }
}

spec fn moves_on(was: Import, job: Import) -> Bool {
  job.id == was.id
    and job.serial == was.serial
    and job.layout == was.layout
    and if was.phase is :receiving {
      job.received >= was.received
    } else {
      job.phase is not :receiving
        and job.received == was.received
        and job.checksum == was.checksum
        and job.accepted + job.rejected == was.accepted + was.rejected
    }
}

spec fn keeps_rows(before: State, after: State, id: ImportId, may_replace: Bool) -> Bool {
  every number: Size {
    (if before.accepted.row((id, number)) is some(row) { after.accepted.row((id, number)) == row })
      and if before.rejected.row((id, number)) is some(row) {
        after.rejected.row((id, number)) == row
          or (may_replace and after.accepted.row((id, number)) is not none)
      }
  }
}

// **Own allowance.** This holds of every change but ALLOW's.
spec fn keeps_allowances(before: State, after: State) -> Bool {
  every name: Name {
    if before.imports.row(name) is some(was) and after.imports.row(name) is some(job) {
      job.allowance == was.allowance
    }
  }
}

// **Serials.** An import either had its name and its serial before, or has a serial that's new.
spec fn reuses_no_serial(before: State, after: State) -> Bool {
  (every customer: Text { after.last_serial(customer) >= before.last_serial(customer) })
    and every name: Name {
      if after.imports.row(name) is some(job) and job.serial <= before.last_serial(name.0) {
        before.imports.row(name) is some(was) and was.serial == job.serial and was.id == job.id
      }
    }
}

// So it holds across any number of changes.
pub proof fn serials_stay_unused(first: State, second: State, third: State) {
  require reuses_no_serial(first, second), reuses_no_serial(second, third)
  claim reuses_no_serial(first, third)
}

spec fn is_safe_change(before: State, after: State) -> Bool {
  if before.is_valid() {
    after.is_valid()
      and keeps_progress(before, after)
      and keeps_committed_tables(before, after)
      and reuses_no_serial(before, after)
  }
}

// **Apart.** Every import but the named one is just as it was, with its rows, its keys and its
// half-read row, and no other has been added. A customer's serials count only their own imports.
spec fn changes_only(before: State, after: State, changed: Name?) -> Bool {
  if before.is_valid() {
    counts_own_serials(before, after, changed) and every name: Name {
      if name != changed {
        after.imports.row(name) == before.imports.row(name)
          and if before.imports.row(name) is some(job) { has_same_data(before, after, job.id) }
      }
    }
  }
}

spec fn counts_own_serials(before: State, after: State, changed: Name?) -> Bool {
  every customer: Text {
    has_begun = changed is some(name)
      and name.0 == customer
      and before.imports.row(name) is none
      and after.imports.row(name) is not none
    after.last_serial(customer) == before.last_serial(customer) + if has_begun { 1 } else { 0 }
  }
}

// What every request's change does, apart from ALLOW's.
spec fn is_safe_change_to(before: State, after: State, name: Name) -> Bool {
  is_safe_change(before, after)
    and changes_only(before, after, name)
    and keeps_allowances(before, after)
}

// A header isn't counted, so it's one row that's still to be read.
spec fn rows_read(job: Import) -> Int {
  job.accepted + job.rejected - if job.awaits_header { 1 } else { 0 }
}

spec fn has_same_terms(was: Import, job: Import) -> Bool {
  job.id == was.id
    and job.serial == was.serial
    and job.layout == was.layout
    and job.allowance == was.allowance
    and job.replaced_bytes == was.replaced_bytes
}

// One import has read `count` more rows and stored each of them once, and no other has changed.
spec fn adds_rows(before: State, was: Import, after: State, job: Import, count: Int) -> Bool {
  rows_read(job) == rows_read(was) + count
    and (if before.counts_each_row_once(was) { after.counts_each_row_once(job) })
    and (if before.has_right_keys(job.id, job.layout) { after.has_right_keys(job.id, job.layout) })
    and has_same_terms(was, job)
    and job.phase == was.phase
    and job.received == was.received
    and job.checksum == was.checksum
    and keeps_rows(before, after, job.id, may_replace: false)
    and changes_only_rows_of(before, after, job.id)
}

spec fn changes_only_rows_of(before: State, after: State, changed: ImportId) -> Bool {
  identical(after.imports, before.imports)
    and identical(after.dropped, before.dropped)
    and identical(after.customers, before.customers)
    and after.imports_begun == before.imports_begun
    and every id: ImportId {
      if id != changed { has_same_data(before, after, id) }
    }
}

spec fn State.are_free(self, id: ImportId, wanted: [KeyValue]) -> Bool {
  every value in wanted { @owners.row((id, value.key, value.text)) is none }
}

spec fn keeps_owners(before: State, after: State) -> Bool {
  every key: (ImportId, Size, Text) {
    if before.owners.row(key) is some(owner) { after.owners.row(key) == owner }
  }
}

proof fn stays_sound(before: State, after: State, job: Import) {
  about before.is_sound(job), after.is_sound(job)
  claim if before.is_sound(job) and has_same_data(before, after, job.id) { after.is_sound(job) }

  if has_same_data(before, after, job.id) { still_has_read(before, after, job) }
}

proof fn still_has_read(before: State, after: State, job: Import) {
  require has_same_data(before, after, job.id)
  claim every file: File {
    if before.has_read(job, file) { after.has_read(job, file) }
  } by {
    still_stores(before, job, after, job)
  }
}

proof fn sweeping_is_safe(before: State, after: State, id: ImportId) {
  require before.dropped.row(id) is not none and changes_only_rows_of(before, after, id)
  claim is_safe_change(before, after)
}

// `edited` has an uncommitted import's new rows, and `after` has its new counts as well.
proof fn saving_is_safe(before: State, edited: State, after: State, name: Name, job: Import) {
  require before.imports.row(name) is some(was)
    and was.phase is not :committed
    and moves_on(was, job)
    and keeps_rows(before, edited, job.id, may_replace: was.phase is :correcting)
  require changes_only_rows_of(before, edited, job.id)
  require if before.is_valid() { edited.is_sound(job) }
  require identical(after, State { ..edited, imports: after.imports })
  require after.imports.row(name) == job and after.imports.differs_only_at(edited.imports, name)
  claim is_safe_change(before, after) and changes_only(before, after, name)
}
