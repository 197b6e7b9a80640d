// Dropping an import, and sweeping its rows away.
part of state

// Other writers wait for a change, so a sweep takes as many as it needs.
const removals_per_change = 4_096

// Frees the name at once. There may be too many rows for one change, so they're left to `sweep`.
pub fn State.drop(edit self, name: Name, now: Moment) {
  claim if succeeds { is_safe_change_to(old self, self, name) }

  claim succeeds == ((old self).imports.row(name) is not none) and @imports.row(name) is none

  job = @find(name)
  @imports.remove(name)
  @splitters.remove(job.id)
  @dropped.insert(job.id, Dropped { next_sweep: now })
}

// Removes some of a dropped import's rows, and stays due until they're all gone. A change keeps the
// rows that it removes in memory, so this is limited in bytes as well as in rows.
pub fn State.sweep(edit self, id: ImportId, limit: Size = removals_per_change) {
  claim is_safe_change(old self, self) and changes_only(old self, self, none)

  if not @dropped.has(id) { panic("only a dropped import is swept") }
  accepted = rows_after(@accepted, id, 0, limit)
  rejected = rows_after(@rejected, id, 0, limit)
  owners = @owners.all().under(id).limit(limit).keys()
  spec swept = self
  for row in accepted {
    invariant changes_only_rows_of(swept, self, id)

    @accepted.remove((id, row.number))
  }

  for row in rejected {
    invariant changes_only_rows_of(swept, self, id)

    @rejected.remove((id, row.number))
  }

  for key in owners {
    invariant changes_only_rows_of(swept, self, id)

    @owners.remove(key)
  }

  proof sweeping_is_safe(swept, self, id)

  if accepted.is_empty() and rejected.is_empty() and owners.is_empty() {
    @dropped.remove(id)
  } else {
    _ = @dropped.update(id, dropped => { dropped.next_sweep += 1ms })
  }
}
