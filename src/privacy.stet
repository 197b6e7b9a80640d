// Proves that no customer's replies depend on another's data. Nothing calls this code.
//
// Take two servers that have the same imports for one customer, and anything at all for the rest.
// That customer's requests get the same answers from both, and leave them in agreement, as this
// file shows. So does whatever is done for others in between (`others_make_no_difference`).
import ./imports { Import }
import ./protocol { Request, list_reply, page_reply, serial_reply, status_reply }
import ./refusal { Refusal }
import ./state { InvalidReplacement, Name, Quota, State, agree_for }

type Answer = replied(List<u8>) | refused(Refusal) | invalid(InvalidReplacement)

// Each arm does what talk.stet does, without the store around it.
pub fn answers_agree(
  edit one: State,
  edit other: State,
  customer: Str,
  request: Request,
  quota: Quota,
  now: Moment,
) -> ProofOnly<Bool> fails nothing {
  proved require agree_for(one, other, customer)
  claim result

  :on_import(title, command) = request else return lists_agree(one, other, customer)
  name: Name = (customer, title)
  match command {
    :begin(layout, allowance) =>
      grow_alike(edit one, edit other, name, quota, state => state.begin(name, layout, allowance))
    :status => agree(edit one, edit other, name, state => status_reply(state.find(name)))
    :serial => agree(edit one, edit other, name, state => serial_reply(state.find(name)))

    // A chunk of many lines is this several times over, until the status shows that it's all read
    // or the customer drops the import.
    :chunk(chunk) =>
      grow_alike(edit one, edit other, name, quota, state => state.add_chunk(name, chunk))
    :end(size, checksum) =>
      agree(edit one, edit other, name, state => status_reply(state.end_file(name, size, checksum)))
    :errors(after, serial) =>
      agree(edit one, edit other, name, state => page_reply(state.errors(name, after, serial)))
    :fix(replacement) =>
      grow_alike(edit one, edit other, name, quota, state => state.replace_row(name, replacement))
    :allow(allowance) =>
      agree(edit one, edit other, name, state => status_reply(state.allow(name, allowance)))
    :commit => agree(edit one, edit other, name, state => status_reply(state.commit(name)))
    :rows(after, serial) =>
      agree(edit one, edit other, name, state => page_reply(state.published(name, after, serial)))
    :export(after, serial) => agree(
      edit one,
      edit other,
      name,
      state => page_reply(state.published(name, after, serial).standardize()),
    )
    :drop => agree(edit one, edit other, name, state => {
      state.drop(name, now)
      concat(["OK\n"])
    })
  }
}

// LIST is about no one import, and its proof needs two steps.
fn lists_agree(one: State, other: State, customer: Str) -> ProofOnly<Bool> fails nothing {
  proved require agree_for(one, other, customer)
  claim result

  (a, b) = (one.imports_of(customer), other.imports_of(customer))
  prove a.map(entry => entry.0) == b.map(entry => entry.0)
  prove every at, (name, job) in a { name == b[at].0 and job.is_like(b[at].1) }
  is_same = list_reply(a) == list_reply(b)
  proof_only(is_same)
}

// For the requests that go through talk.stet's `grow`, which checks the quota.
inline fn grow_alike(
  edit one: State,
  edit other: State,
  name: Name,
  quota: Quota,
  apply: fn(edit State) -> Import fails Refusal | InvalidReplacement,
) -> ProofOnly<Bool> {
  agree(edit one, edit other, name, state => status_reply(state.within_quota(name, quota, apply)))
}

// The store discards a change that's refused, so only a reply has to leave them in agreement.
inline fn agree(
  edit one: State,
  edit other: State,
  name: Name,
  reply_to: fn(edit State) -> List<u8> fails Refusal | InvalidReplacement,
) -> ProofOnly<Bool> {
  a = answer(edit one, reply_to)
  b = answer(edit other, reply_to)
  proof_only(a == b and if a is :replied(_) { agree_for(one, other, name.0) })
}

inline fn answer(
  edit state: State,
  reply_to: fn(edit State) -> List<u8> fails Refusal | InvalidReplacement,
) -> Answer {
  reply = reply_to(edit state) catch e {
    return match e {
      Refusal(reason) => :refused(reason)
      InvalidReplacement(invalid) => :invalid(invalid)
    }
  }

  :replied(reply)
}
