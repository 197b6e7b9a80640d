// Replacing rejected rows, changing the allowance and committing.
part of state

// `checksum` is the CRC-32 of the row alone.
pub data Replacement { number: Size, row: Raw, checksum: u32 }

pub data InvalidReplacement { problem: Problem, layout: Layout }

// Accepts a new row in place of a rejected one. Repeating a replacement changes nothing.
pub fn State.replace_row(edit self, name: Name, replacement: Replacement) -> Import {
  claim if succeeds { is_safe_change_to(old self, self, name) }

  // **Replacing.** Only the named row changes, and only if it was rejected. It then has the text
  // that was sent, which passed its checksum.
  claim if succeeds {
    replaces_row(old self, self, name, replacement, :taken(result))
  }

  claim if fails Refusal(reason) {
    replaces_row(old self, self, name, replacement, :refused(reason))
  }

  claim if fails InvalidReplacement(invalid) {
    replaces_row(old self, self, name, replacement, :invalid(invalid))
  }

  // `replaces_row` also refuses when the count of rejected rows is 0. This adds that the count is
  // never in the way: a good replacement for a rejected row is taken between END and COMMIT.
  claim if (old self).is_valid()
      and (old self).imports.row(name) is some(was)
      and was.phase is :correcting
      and (old self).rejected.row((was.id, replacement.number)) is not none
      and crc.crc32_of(0, replacement.row) == replacement.checksum
      and (old self).problem_with(was, replacement.row) is none {
    succeeds
  }

  Replacement { number, row, checksum } = replacement
  var job = @find(name)
  if crc.crc32(0, row) != checksum { fail Refusal.checksum }
  if @accepted.get((job.id, number)) is some(known)
      and known.text == cells.without_line_ending(row) {
    return job
  }

  job.count_replacement(row.size)
  if not @rejected.has((job.id, number)) { fail Refusal.not_rejected }
  @accept(job, number, row) catch problem {
    fail InvalidReplacement { problem, layout: job.layout }
  }

  @rejected.remove((job.id, number))
  prove if (old self).is_valid() { @counts_each_row_once(job) }
  spec unsaved = self
  @imports.put(name, job)
  proof saving_is_safe(old self, unsaved, self, name, job)
  job
}

// Replaces the allowance, which a later commit goes by.
pub fn State.allow(edit self, name: Name, allowance: Size) -> Import {
  claim if succeeds {
    is_safe_change(old self, self) and changes_only(old self, self, name)
  }

  // **Allowing.** It sets the allowance, and changes no count, position, row, error or key.
  claim identical(self, State { ..old self, imports: @imports })
  claim if succeeds {
    (old self).imports.row(name) is some(was)
      and @imports.row(name) == result
      and result.allowance == allowance
      and result.differs_only_in_allowance(was)
  }

  // It's refused only if rows that are already published would be over the allowance.
  claim match (old self).imports.row(name) {
    some(was) if was.phase is :committed and was.rejected > allowance => fails Refusal(:committed)
    some(_) => succeeds
    none => fails Refusal(:missing)
  }

  var job = @find(name)
  spec was = job
  job.allow(allowance)
  @imports.put(name, job)
  proof still_stores(old self, was, self, job)
  prove every file: File {
    if (old self).has_read(was, file) { @has_read(job, file) }
  }

  job
}

// The rows are already saved, so this publishes all of them at once however many there are.
pub fn State.commit(edit self, name: Name) -> Import {
  claim if succeeds { is_safe_change_to(old self, self, name) }

  claim succeeds
    == ((old self).imports.row(name) is some(was)
      and was.phase is not :receiving
      and was.rejected <= was.allowance)
  claim if succeeds { @imports.row(name) == result and result.phase is :committed }
  claim identical(self, State { ..old self, imports: @imports })

  var job = @find(name)
  job.commit()
  @imports.put(name, job)
  job
}
