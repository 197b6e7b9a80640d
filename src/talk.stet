// Handles one connection. A write gets its reply only once it's on disk, and a read sees only
// what's on disk.
import error
import net
import server/auth_throttle
import server/config
import server/listener
import server/rules
import server/saved_state
import server/store
import ./imports { Chunk, Import }
import ./protocol { Command, Malformed, Request, page_reply, serial_reply, status_reply }
import ./refusal { Refusal }
import ./state { InvalidReplacement, Name, Quota, State, database }

const max_sign_in_size = 1_024
const max_line_size = 64 << 10

pub const options: listener.Options = listener.Options {
  idle_timeout: 5m,
  read_timeout: 1m,
  request_read_timeout: 5m,
  shutdown_timeout: 10s,
  memory_per_connection: 4 * protocol.max_chunk_size,
}

pub fn handle_connection(
  edit connection: listener.Connection,
  tokens: config.Tokens,
  quota: Quota,
) {
  // Each request is answered for the customer whose token was accepted on this connection.
  claim before respond(asker, _, _) {
    any auth_throttle.verify_token_text(_, _, _) returned :valid(signed_in) { asker == signed_in }
  }

  claim never uses saved_state.Database.change except [respond]
  claim never uses saved_state.Database.state except [respond]

  customer = sign_in(edit connection, tokens) else return connection.send("ERR auth\n")
  connection.send("OK\n")
  loop {
    connection.mark_idle()  // A shutdown doesn't wait for a connection that is between requests.

    // After a line that isn't understood, there's no telling where the next request starts.
    line = connection.read_line(max_line_size)
    request = protocol.parse(line, size => connection.read_exact(size)) catch Malformed(part) {
      return connection.send("ERR malformed {part.name}\n")
    }

    reply = respond(customer, request, quota) catch e {
      match e {
        Refusal(reason) => protocol.refusal_reply(reason)
        InvalidReplacement(invalid) => protocol.invalid_reply(invalid)
        error.Error(failure) => {
          Log.line("the store failed: {failure}")
          concat(["ERR down\n"])
        }
      }
    }

    connection.send(reply)
  }
}

// Returns the customer whose token is on the first line.
fn sign_in(edit connection: listener.Connection, tokens: config.Tokens) -> Text? {
  connection.mark_idle()
  token = try protocol.parse_token(connection.read_line(max_sign_in_size))
  match auth_throttle.verify_token_text(connection.socket, token, tokens) {
    :valid(customer) => customer
    :invalid | :try_later => none
  }
}

fn respond(customer: Str, request: Request, quota: Quota) -> List<u8> {
  // **Apart.** A request changes no import but one of this customer's.
  claim before change(name, _) { name.0 == customer }
  claim before set_allowance(name, _) { name.0 == customer }
  claim never uses saved_state.Database.change except [change, set_allowance]

  // Each import is looked up, or listed, under this customer's name.
  claim before run(name, _, _) { name.0 == customer }
  claim before State.imports_of(_, owner) { owner == customer }

  match request {
    :list => protocol.list_reply(database.state().imports_of(customer))
    :on_import(title, command) => run((customer, title), command, quota)
  }
}

fn run(name: Name, command: Command, quota: Quota) -> List<u8> {
  // **Own allowance.** Only ALLOW sets an allowance, and to the number that it gives.
  claim before set_allowance(_, allowance) { command is :allow(asked) and asked == allowance }

  match command {
    :begin(layout, allowance) =>
      status_reply(grow(name, quota, (state, own) => state.begin(own, layout, allowance)))
    :status => status_reply(database.state().find(name))
    :serial => serial_reply(database.state().find(name))
    :chunk(chunk) => status_reply(add_chunk(name, chunk, quota))
    :end(size, checksum) =>
      status_reply(change(name, (state, own, _) => state.end_file(own, size, checksum)))
    :errors(after, serial) =>
      page_reply(store.read_state(database.state(), state => state.errors(name, after, serial)))
    :fix(replacement) =>
      status_reply(grow(name, quota, (state, own) => state.replace_row(own, replacement)))
    :allow(allowance) => status_reply(set_allowance(name, allowance))
    :commit => status_reply(change(name, (state, own, _) => state.commit(own)))
    :rows(after, serial) =>
      page_reply(store.read_state(database.state(), state => state.published(name, after, serial)))
    :export(after, serial) => {
      page = store.read_state(database.state(), state => state.published(name, after, serial))
      page_reply(page.standardize())
    }
    :drop => {
      change(name, (state, own, tx) => {
        tx.allow_when_full()
        state.drop(own, tx.now)
      })

      concat(["OK\n"])
    }
  }
}

// Changes one import, and returns once the edits are on disk. If `apply` fails, they're discarded.
// It's handed the name again, since a proof can't tell that one which it captured is the same.
inline fn change<T: Copy + Owned, E: Copy + Owned>(
  name: Name,
  apply: fn(edit State, Name, edit saved_state.Tx) -> T fails E,
) -> T {
  database.change(rules.no_caller(), (state, tx) => {
    state.confined_to(name, draft => apply(edit draft, name, edit tx))
  })
}

// This doesn't go through `change`, whose callers have to prove that they keep every allowance.
fn set_allowance(name: Name, allowance: Size) -> Import {
  claim before State.allow(_, own, given) { own == name and given == allowance }

  database.change(rules.no_caller(), (state, _) => state.allow(name, allowance))
}

// A change that may add to what the customer keeps.
inline fn grow<E: Copy + Owned>(
  name: Name,
  quota: Quota,
  apply: fn(edit State, Name) -> Import fails E,
) -> Import {
  change(name, (state, own, _) => state.within_quota(own, quota, draft => apply(edit draft, own)))
}

// A chunk takes several changes if it has many lines, or goes past a long row. Between them, its
// import may be dropped, and another begun under the same name.
fn add_chunk(name: Name, chunk: Chunk, quota: Quota) -> Import {
  var job = grow(name, quota, (state, own) => state.add_chunk(own, chunk))
  id = job.id
  while job.received < chunk.end() {
    job = grow(name, quota, (state, own) => {
      if state.find(own).id != id { fail Refusal.missing }
      state.add_chunk(own, chunk)
    })
  }

  job
}

pub fn send_goodbye(socket: net.Conn, reason: listener.EndReason) {
  match reason {
    :full => _ = Net.write(socket, "ERR busy\n")
    :too_long => _ = Net.write(socket, "ERR malformed command\n")
    :draining | :idle | :stopped(_) | :closed | :aborted => {}
  }
}
