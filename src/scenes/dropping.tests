// DROP, and the import that next takes the name.
import tasks
import server/scenarios { becomes_true, checkpoint }
import ../main {
  after_delay, ask, begin, chunk, connect, cut_power, end, fix, long_chunk, nothing_yet, parts,
  parts_terms, reconnect, send, status, two_bad, upload_two_bad, with_server,
}

with scenarios

test "a dropped import's name starts afresh, and its rows are swept away" {
  with_server(() => {
    upload_two_bad()
    since = checkpoint()
    expect ask("DROP parts") == "OK\n"
    expect ask("DROP parts") == "ERR missing\n"
    cut_power()
    upload_two_bad()
    expect becomes_true(10s, () => since.was_logged("a dropped import has been removed"))
    expect fix(3, "1,bolt") == "ERR invalid duplicate id 2\n"
  })
}

// ## Faults and races

test "whatever fails, a confirmed DROP is kept, and an import is either whole or gone" {
  with_server(() => {
    upload_two_bad()
    reply = simulate(() => ask("DROP parts"))
    reconnect()
    if ask("STATUS parts") == "ERR missing\n" {
      upload_two_bad()
    } else {
      expect reply != "OK\n" and ask("STATUS parts") == status("correcting", two_bad, 1, 2)
    }

    expect ask("ERRORS parts 0") == "OK 2\n3 6 wrong_type id\nx,bolt\n4 5 duplicate id 2\n1,pin\n"
  })
}

test "the rest of a dropped import's chunk doesn't go to a new import of the same name" {
  with_server(() => {
    begin(parts_terms)
    for client in ["uploader", "dropper"] { connect(client) }

    // The DROP and the BEGIN arrive while the first part is being saved.
    scenarios.set_disk_fault(:slow(100ms))
    replies = tasks.all(
      () => send("uploader", long_chunk()),
      () => after_delay(20ms, "dropper", "DROP parts\n"),
      () => after_delay(40ms, "ann", "BEGIN parts {parts_terms}\n"),
    )
    expect replies == ("ERR missing\n", "OK\n", nothing_yet)
    expect ask("STATUS parts") == nothing_yet
  })
}

test "no request that came before a DROP touches the import that takes its name" {
  set_time_limit(120s)
  with_server(() => {
    begin(parts_terms)
    for client in ["early", "dropper"] { connect(client) }
    request =
      each(long_chunk(), chunk(parts, 0, 20), concat([end(""), "\n"]), concat(["COMMIT parts\n"]))
    delay = each(10ms, 60ms, 110ms, 160ms, 210ms, 310ms)
    scenarios.set_disk_fault(:slow(100ms))
    (_, dropped, begun) = tasks.all(
      () => send("early", request),
      () => after_delay(delay, "dropper", "DROP parts\n"),
      () => after_delay(delay + 10ms, "ann", "BEGIN parts comma no_header 0 other:text\n"),
    )
    expect dropped == "OK\n" and begun == nothing_yet and ask("STATUS parts") == nothing_yet
  })
}
