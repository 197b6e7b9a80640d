// These tests run the real main on a simulated network, disk and clock.
import server/scenarios { checkpoint, close, power_loss, send_sigterm, start, write_bytes }

with scenarios

const tokens = "TOKENS=ann:token-of-ann-0123456789,bob:token-of-bob-0123456789"
const begin = "BEGIN parts comma header 1 id:int,name:text"
const nothing_yet = "OK receiving bytes=0 crc=00000000 accepted=0 rejected=0\n"

fn with_server(scene: fn()) {
  scenarios.run(main, settings: ["--listen", "127.0.0.1:8090", tokens], () => {
    connect("ann")
    scene()
  })
}

// Returns the reply, which is empty if there wasn't one.
fn send(connection: Str, bytes: [u8]) -> Text {
  write_bytes(connection, bytes, 10s).bytes().utf8_lossy()
}

fn ask(line: Str, connection: Str = "ann") -> Text { send(connection, "{line}\n") }

fn connect(connection: Str, customer: Str = "ann") {
  expect ask("AUTH token-of-{customer}-0123456789", connection) == "OK\n"
}

fn reconnect() {
  close("ann")
  connect("ann")
}

fn cut_power() {
  power_loss()
  start([])
  reconnect()
}

test "an import outlasts a power failure, and beginning it again finds it" {
  with_server(() => {
    expect ask("STATUS parts") == "ERR missing\n"
    expect ask(begin) == nothing_yet
    cut_power()
    expect ask("STATUS parts") == nothing_yet
    expect ask(begin) == nothing_yet
    expect ask("BEGIN parts comma header 2 id:int,name:text") == "ERR exists\n"
    expect ask("BEGIN parts comma header 1 id:int,name:text?") == "ERR exists\n"
  })
}

test "nothing is done for a client without a token" {
  with_server(() => {
    reply = write_bytes("stranger", "{each("AUTH wrong", "AUTH ", "STATUS parts")}\n{begin}\n", 1s)
    expect reply.bytes() == "ERR auth\n" and reply.is_closed()
    expect ask("STATUS parts") == "ERR missing\n"
  })
}

test "customers can't reach each other's imports" {
  with_server(() => {
    expect ask(begin) == nothing_yet
    connect("bob", "bob")
    expect ask("STATUS parts", "bob") == "ERR missing\n"
    expect ask("BEGIN parts tab no_header 0 id:text", "bob") == nothing_yet
  })
}

test "a malformed line closes the connection, and the lines after it aren't run" {
  with_server(() => {
    reply = write_bytes("ann", "HELLO\n{begin}\n", 1s)
    expect reply.bytes() == "ERR malformed command\n" and reply.is_closed()
    reconnect()
    expect ask("STATUS parts") == "ERR missing\n"
  })
}

test "a shutdown doesn't wait for an idle client" {
  with_server(() => {
    since = checkpoint()
    send_sigterm()
    expect since.exit_codes() == [0]
    expect checkpoint().at - since.at < 1000
  })
}
