// What one customer has in the stored data. None of this is built into the program.
part of state

// These name all of the customer's imports and no others, in order.
spec fn State.are_names_of(self, customer: Str, names: [Name]) -> Bool {
  opaque
  (every at in 1..names.size { names[at - 1] < names[at] }) and every name: Name {
    names.has(name) == (name.0 == customer and @imports.row(name) is not none)
  }
}

spec fn State.room_at(self, name: Name) -> Int { @imports.row(name)?.room() else 0 }

// **Quotas.** Only a customer's own imports count.
spec fn State.is_over_quota(
  self,
  customer: Str,
  quota: Quota,
  is_new: Bool,
  has_grown: Bool,
) -> Bool {
  opaque
  any names: List<Name> {
    @are_names_of(customer, names)
      and ((is_new and names.size > quota.imports) or (has_grown and @room_of(names) > quota.bytes))
  }
}

spec fn State.room_of(self, names: [Name]) -> Int { names.sum(name => @room_at(name)) }

// Two servers have the same imports for this customer, though maybe under other ids. Nothing is
// said of what they have for anyone else.
pub spec fn agree_for(one: State, other: State, customer: Str) -> Bool {
  one.is_valid()
    and other.is_valid()
    and one.last_serial(customer) == other.last_serial(customer)
    and every name: Name {
      if name.0 == customer { agree_on(one, other, name) }
    }
}

spec fn agree_on(one: State, other: State, name: Name) -> Bool {
  match (one.imports.row(name), other.imports.row(name)) {
    (some(a), some(b)) => a.is_like(b) and has_like_data(one, a.id, other, b.id)
    (a, b) => a is none and b is none
  }
}

spec fn has_like_data(one: State, a: ImportId, other: State, b: ImportId) -> Bool {
  opaque
  one.splitters.row(a) == other.splitters.row(b)
    and (every value: KeyValue { one.owner_of(a, value) == other.owner_of(b, value) })
    and every number: Size {
      one.accepted.row((a, number)) == other.accepted.row((b, number))
        and one.rejected.row((a, number)) == other.rejected.row((b, number))
    }
}

pub proof fn new_servers_agree(customer: Str) { claim agree_for(State {}, State {}, customer) }

// What's done for someone else, or by the sweep, leaves two servers in agreement.
pub proof fn others_make_no_difference(
  one: State,
  next: State,
  other: State,
  customer: Str,
  changed: Name?,
) {
  require agree_for(one, other, customer) and changed?.0 != customer
  require is_safe_change(one, next) and changes_only(one, next, changed)
  claim agree_for(next, other, customer)
}

// ## Steps

proof fn still_agree(one: State, next: State, other: State, other_next: State, name: Name) {
  about changes_only(one, next, name), changes_only(other, other_next, name)

  require agree_for(one, other, name.0) and agree_on(next, other_next, name)
  require is_safe_change(one, next) and changes_only(one, next, name)
  require is_safe_change(other, other_next) and changes_only(other, other_next, name)

  claim agree_for(next, other_next, name.0)
}

proof fn names_agree(one: State, other: State, customer: Str, a: [Name], b: [Name]) {
  about one.are_names_of(customer, a), other.are_names_of(customer, b)

  require every name: Name {
    if name.0 == customer {
      (one.imports.row(name) is none) == (other.imports.row(name) is none)
    }
  }

  require one.are_names_of(customer, a), other.are_names_of(customer, b)

  claim a == b

  same_members_sorted(a, b, (x, y) => x < y)
}

proof fn quotas_agree(
  one: State,
  other: State,
  customer: Str,
  quota: Quota,
  is_new: Bool,
  has_grown: Bool,
) {
  about one.is_over_quota(customer, quota, is_new, has_grown),
    other.is_over_quota(customer, quota, is_new, has_grown)

  require agree_for(one, other, customer)

  claim one.is_over_quota(customer, quota, is_new, has_grown)
    == other.is_over_quota(customer, quota, is_new, has_grown)

  prove every names: List<Name> {
    if one.are_names_of(customer, names) { one.room_of(names) == other.room_of(names) }
  }
}

proof fn shown_pages_agree(
  one: Rows,
  a: Import,
  other: Rows,
  b: Import,
  after: Size,
  max_rows: Size,
  x: Page,
  y: Page,
) {
  about x.shows(one, a, after, max_rows), y.shows(other, b, after, max_rows)

  require a.layout == b.layout,
    every number: Size { one.row((a.id, number)) == other.row((b.id, number)) }
  require x.shows(one, a, after, max_rows), y.shows(other, b, after, max_rows)

  claim identical(x, y)

  pages_agree(one, a.id, other, b.id, after, max_rows, x.rows, y.rows)
}

proof fn pages_agree(
  one: Rows,
  a: ImportId,
  other: Rows,
  b: ImportId,
  after: Size,
  max_rows: Size,
  x: [Listed],
  y: [Listed],
) {
  require every number: Size { one.row((a, number)) == other.row((b, number)) }
  require is_page(x, one, a, after, max_rows) and is_page(y, other, b, after, max_rows)

  claim x == y

  count = min(x.size, y.size)
  prove every at in 0..=count { x[..at] == y[..at] }
}

proof fn problems_agree(one: State, other: State, name: Name, row: [u8]) {
  require agree_on(one, other, name)
  claim if one.imports.row(name) is some(a) and other.imports.row(name) is some(b) {
    one.problem_with(a, row) == other.problem_with(b, row)
  }
}

proof fn files_agree(one: State, other: State, name: Name) {
  require agree_for(one, other, name.0)
  claim if one.imports.row(name) is some(a)
      and other.imports.row(name) is some(b)
      and a.phase is :receiving {
    any file: File { one.has_read(a, file) and other.has_read(b, file) }
  }

  if one.imports.row(name) is some(a)
      and other.imports.row(name) is some(b)
      and a.phase is :receiving {
    prove every file: File {
      if one.has_read(a, file) { other.has_read(b, file) }
    } by {
      model = model_of(a.layout, file.ended_rows())
      prove one.has_just(a, model)
      prove other.has_just(b, model)
    }
  }
}

proof fn same_rows_agree(one: State, a: Import, other: State, b: Import, rows: [List<u8>]) {
  about one.stores(a, rows), other.stores(b, rows)
  claim if one.stores(a, rows)
      and other.stores(b, rows)
      and a.layout == b.layout
      and one.splitters.row(a.id) == other.splitters.row(b.id) {
    has_like_data(one, a.id, other, b.id)
      and a.awaits_header == b.awaits_header
      and a.accepted == b.accepted
      and a.rejected == b.rejected
  }
}

// Both were refused alike, or both were taken and the import is again the same on both.
spec fn end_alike(x: Outcome, next: State, y: Outcome, other_next: State, name: Name) -> Bool {
  match (x, y) {
    (:taken(a), :taken(b)) => a.is_like(b) and agree_on(next, other_next, name)
    else => x == y and x is not :taken(_)
  }
}

proof fn chunks_agree(
  one: State,
  next: State,
  x: Outcome,
  other: State,
  other_next: State,
  y: Outcome,
  name: Name,
  chunk: Chunk,
) {
  about reads_chunk(one, next, name, chunk, x), reads_chunk(other, other_next, name, chunk, y)

  require agree_for(one, other, name.0),
    reads_chunk(one, next, name, chunk, x),
    reads_chunk(other, other_next, name, chunk, y)

  claim end_alike(x, next, y, other_next, name)

  unfold reads_chunk(one, next, name, chunk, x)
  unfold reads_chunk(other, other_next, name, chunk, y)
  files_agree(one, other, name)
}

proof fn endings_agree(
  one: State,
  next: State,
  x: Outcome,
  other: State,
  other_next: State,
  y: Outcome,
  name: Name,
  size: Size,
  checksum: u32,
) {
  about ends_file(one, next, name, size, checksum, x),
    ends_file(other, other_next, name, size, checksum, y)

  require agree_for(one, other, name.0),
    ends_file(one, next, name, size, checksum, x),
    ends_file(other, other_next, name, size, checksum, y)

  claim end_alike(x, next, y, other_next, name)

  files_agree(one, other, name)
}

proof fn replacements_agree(
  one: State,
  next: State,
  x: Outcome,
  other: State,
  other_next: State,
  y: Outcome,
  name: Name,
  sent: Replacement,
) {
  about replaces_row(one, next, name, sent, x), replaces_row(other, other_next, name, sent, y)

  require agree_for(one, other, name.0),
    replaces_row(one, next, name, sent, x),
    replaces_row(other, other_next, name, sent, y)

  claim end_alike(x, next, y, other_next, name)

  problems_agree(one, other, name, sent.row)
}
