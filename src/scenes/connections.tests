// Signing in, and when the server closes a connection.
import server/scenarios { checkpoint, send_sigterm, write_bytes }
import ../main { ask, nothing_yet, parts_terms, reconnect, with_server }

with scenarios

test "nothing is done for a client without a token" {
  with_server(() => {
    reply = write_bytes(
      "stranger",
      "{each("AUTH wrong", "AUTH ", "STATUS parts")}\nBEGIN parts {parts_terms}\n",
      1s,
    )
    expect reply.bytes() == "ERR auth\n" and reply.is_closed()
    expect ask("STATUS parts") == "ERR missing\n"
  })
}

test "a malformed line closes the connection, and the lines after it aren't run" {
  with_server(() => {
    reply = write_bytes("ann", "HELLO\nBEGIN parts {parts_terms}\n", 1s)
    expect reply.bytes() == "ERR malformed command\n" and reply.is_closed()
    reconnect()
    expect ask("STATUS parts") == "ERR missing\n"
  })
}

test "a name may have 64 letters, and one more closes the connection" {
  with_server(() => {
    (name, terms) = ("n".repeat(64), "comma no_header 0 n:int")
    expect ask("BEGIN {name} {terms}") == nothing_yet
    reply = write_bytes("ann", "BEGIN {name}n {terms}\n", 1s)
    expect reply.bytes() == "ERR malformed name\n" and reply.is_closed()
    reconnect()
    expect ask("LIST").starts_with("OK 1\n")
  })
}

test "a client that trickles a chunk is cut off" {
  with_server(() => {
    _ = write_bytes("ann", "CHUNK parts 0 99 0\n", 1s)
    for _ in 0..5 { expect not write_bytes("ann", "a", 55s).is_closed() }
    expect write_bytes("ann", "a", 55s).is_closed()
  })
}

test "a shutdown doesn't wait for an idle client" {
  with_server(() => {
    since = checkpoint()
    send_sigterm()
    expect since.exit_codes() == [0]
    expect checkpoint().at - since.at < 1000
  })
}
