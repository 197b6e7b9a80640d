// Listing a customer's imports, and limiting what they keep.
part of state

// What each customer may keep.
pub data Quota { imports: Size, bytes: Size }

// A customer's list and quota both come from this, so it's all that a proof has to follow.
fn State.names_of(self, customer: Str) -> List<Name> {
  claim @are_names_of(customer, result)

  @imports.keys_in(:under(customer))
}

fn State.listed(self, name: Name) -> Import { @imports.get(name) else panic("it was just listed") }

pub fn State.imports_of(self, customer: Str) -> List<(Name, Import)> {
  claim @are_names_of(customer, result.map(entry => entry.0))
  claim every (name, job) in result { @imports.row(name) == job }

  @names_of(customer).map(name => (name, @listed(name)))
}

// Makes a change to one import, and fails if that adds to a customer's data and leaves them over
// their quota. A repeated request adds nothing, so it always gets its answer.
pub inline fn State.within_quota<E>(
  edit self,
  name: Name,
  quota: Quota,
  apply: fn(edit State) -> Import fails E,
) -> Import {
  before = @imports.get(name)?.room_used()
  job = apply(edit self)
  @check_quota(name.0, quota, is_new: before is none, has_grown: job.room_used() > (before else 0))
  job
}

fn State.check_quota(self, customer: Str, quota: Quota, is_new: Bool, has_grown: Bool)
    fails Refusal {
  claim if @is_over_quota(customer, quota, is_new, has_grown) { fails :quota } else { succeeds }

  names = @names_of(customer)

  if is_new and names.size > quota.imports { fail Refusal.quota }
  if not has_grown { return }

  var used = 0
  for at, name in names {
    invariant used == @room_of(names[..at])

    used += @listed(name).room_used()
  }

  if used > quota.bytes { fail Refusal.quota }
}
