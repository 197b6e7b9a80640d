// table-import --listen HOST:PORT [--data DIR] [--max-imports N] [--max-bytes N]
//
// Validates delimited files as their chunks arrive. README.md describes the protocol. The
// environment variable TOKENS lists the customers, as `name:token,name:token`.
import cli
import net
import system
import tasks
import server/config
import server/jobs
import server/listener
import server/saved_state
import server/saved_state_disk
import ./privacy  // Nothing calls this. It's imported so that a proof of this program includes it.
import ./state { Quota, database }
import ./talk

data Options is cli.Cli {
  listen: net.Address,                // where clients connect
  data: cli.File?,                    // the folder that holds the imports (data by default)
  max_imports: Size = 1_000,          // how many imports each customer may keep
  max_bytes: Size = 100_000_000_000,  // how much room each customer's imports may take
}

fn sweep_dropped_imports() {
  jobs.when_due(
    database,
    state => state.dropped.times(it => it.next_sweep),
    (state, tx, id) => {
      tx.allow_when_full()
      state.sweep(id)
      if not state.dropped.has(id) { tx.log_after_commit("a dropped import has been removed") }
    },
  )
}

fn run_listener(address: net.Address, tokens: config.Tokens, quota: Quota) {
  has_listened = listener.serve(
    address.host,
    address.port,
    talk.options,
    port => Console.line("listening on {address.line_with_port(port)}"),
    connection => talk.handle_connection(edit connection, tokens, quota),
    talk.send_goodbye,
    background: sweep_dropped_imports,
  )
  if not has_listened { tasks.quit(1) }
}

// The exit code is 2 for a bad setting, 3 if the data is in use, 4 if it's damaged, and 1 for any
// other failure.
fn main() {
  system.private_file_modes()  // so that this machine's other users can't read what it saves
  options = cli.read<Options>("table-import")
  tokens = config.tokens_from_env("TOKENS")
  data: Path = options.data?.path() else "data"
  quota = Quota { imports: options.max_imports, bytes: options.max_bytes }
  with saved_state.Store = saved_state_disk.open_in(database, data) {
    database.upkeep().run(() => run_listener(options.listen, tokens, quota))
  }
}
