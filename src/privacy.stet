// Proves that no customer's replies depend on another's data. Nothing calls this code.
//
// Take two servers that have the same imports for one customer, and anything at all for the rest.
// That customer's requests get the same answers from both, and leave them in agreement, as this
// file shows. So does whatever is done for others in between (`others_make_no_difference`).
import ./imports { Chunk, Serial }
import ./layout { Layout }
import ./protocol { Request, list_reply, page_reply, serial_reply, status_reply }
import ./refusal { Refusal }
import ./state { InvalidReplacement, Name, Quota, Replacement, State, agree_for }

type Answer = replied(List<u8>) | refused(Refusal) | invalid(InvalidReplacement)

// Each arm does what talk.stet does, without the store around it.
pub fn answers_agree(
  edit one: State,
  edit other: State,
  customer: Str,
  request: Request,
  quota: Quota,
  now: Moment,
) -> ProofOnly<Bool> fails nothing {
  proved require agree_for(one, other, customer)
  claim result

  :on_import(title, command) = request else return lists_agree(one, other, customer)
  name: Name = (customer, title)
  match command {
    :begin(layout, allowance) => begins_agree(edit one, edit other, name, layout, allowance, quota)
    :status => agree(edit one, edit other, name, state => status_reply(state.find(name)))
    :serial => agree(edit one, edit other, name, state => serial_reply(state.find(name)))
    :chunk(chunk) => chunks_agree(edit one, edit other, name, chunk, quota)
    :end(size, checksum) =>
      agree(edit one, edit other, name, state => status_reply(state.end_file(name, size, checksum)))
    :errors(after, serial) => errors_agree(edit one, edit other, name, after, serial)
    :fix(replacement) => fixes_agree(edit one, edit other, name, replacement, quota)
    :allow(allowance) =>
      agree(edit one, edit other, name, state => status_reply(state.allow(name, allowance)))
    :commit => agree(edit one, edit other, name, state => status_reply(state.commit(name)))
    :rows(after, serial) => rows_agree(edit one, edit other, name, after, serial)
    :export(after, serial) => exports_agree(edit one, edit other, name, after, serial)
    :drop => agree(edit one, edit other, name, state => {
      state.drop(name, now)
      concat(["OK\n"])
    })
  }
}

fn lists_agree(one: State, other: State, customer: Str) -> ProofOnly<Bool> fails nothing {
  proved require agree_for(one, other, customer)
  claim result

  (a, b) = (one.imports_of(customer), other.imports_of(customer))
  prove a.map(entry => entry.0) == b.map(entry => entry.0)
  prove every at, (name, job) in a { name == b[at].0 and job.is_like(b[at].1) }
  is_same = list_reply(a) == list_reply(b)
  proof_only(is_same)
}

fn begins_agree(
  edit one: State,
  edit other: State,
  name: Name,
  layout: Layout,
  allowance: Size,
  quota: Quota,
) -> ProofOnly<Bool> fails nothing {
  proved require agree_for(one, other, name.0)
  claim result

  agree(
    edit one,
    edit other,
    name,
    state => status_reply(
      state.within_quota(name, quota, draft => draft.begin(name, layout, allowance))
    ),
  )
}

// A chunk of many lines is this several times over, until the status shows that it's all read or
// the customer drops the import.
fn chunks_agree(
  edit one: State,
  edit other: State,
  name: Name,
  chunk: Chunk,
  quota: Quota,
) -> ProofOnly<Bool> fails nothing {
  proved require agree_for(one, other, name.0)
  claim result

  agree(
    edit one,
    edit other,
    name,
    state => status_reply(state.within_quota(name, quota, draft => draft.add_chunk(name, chunk))),
  )
}

fn fixes_agree(
  edit one: State,
  edit other: State,
  name: Name,
  replacement: Replacement,
  quota: Quota,
) -> ProofOnly<Bool> fails nothing {
  proved require agree_for(one, other, name.0)
  claim result

  agree(
    edit one,
    edit other,
    name,
    state => status_reply(
      state.within_quota(name, quota, draft => draft.replace_row(name, replacement))
    ),
  )
}

fn errors_agree(
  edit one: State,
  edit other: State,
  name: Name,
  after: Size,
  serial: Serial?,
) -> ProofOnly<Bool> fails nothing {
  proved require agree_for(one, other, name.0)
  claim result

  agree(edit one, edit other, name, state => page_reply(state.errors(name, after, serial)))
}

fn rows_agree(
  edit one: State,
  edit other: State,
  name: Name,
  after: Size,
  serial: Serial?,
) -> ProofOnly<Bool> fails nothing {
  proved require agree_for(one, other, name.0)
  claim result

  agree(edit one, edit other, name, state => page_reply(state.published(name, after, serial)))
}

fn exports_agree(
  edit one: State,
  edit other: State,
  name: Name,
  after: Size,
  serial: Serial?,
) -> ProofOnly<Bool> fails nothing {
  proved require agree_for(one, other, name.0)
  claim result

  agree(
    edit one,
    edit other,
    name,
    state => page_reply(state.published(name, after, serial).standardize()),
  )
}

// The store discards a change that's refused, so only a reply has to leave them in agreement.
inline fn agree(
  edit one: State,
  edit other: State,
  name: Name,
  reply_to: fn(edit State) -> List<u8> fails Refusal | InvalidReplacement,
) -> ProofOnly<Bool> {
  a = answer(edit one, reply_to)
  b = answer(edit other, reply_to)
  proof_only(a == b and if a is :replied(_) { agree_for(one, other, name.0) })
}

inline fn answer(
  edit state: State,
  reply_to: fn(edit State) -> List<u8> fails Refusal | InvalidReplacement,
) -> Answer {
  reply = reply_to(edit state) catch e {
    return match e {
      Refusal(reason) => :refused(reason)
      InvalidReplacement(invalid) => :invalid(invalid)
    }
  }

  :replied(reply)
}
