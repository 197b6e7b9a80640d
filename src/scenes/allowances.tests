// ALLOW, and the allowance that a COMMIT goes by.
import tasks
import server/scenarios
import ../main {
  after_delay, ask, begin, chunk, connect, cut_power, end, expect_export, file_with, finish_parts,
  fix, has_allowance, keyed_terms, long_chunk, nothing_yet, parts, reconnect, send, status, two_bad,
  upload, upload_two_bad, with_server,
}

with scenarios

test "a raised allowance lets a file be committed without its totals" {
  with_server(() => {
    file = file_with(["id,name", "1,nut", "2,bolt", "Total,2"])
    ended = "OK correcting bytes=29 crc=ab1eb7d0 accepted=2 rejected=1\n"
    expect upload("comma header 0 id:int,name:text id", file) == ended
    expect ask("COMMIT parts") == "ERR over_allowance\n"
    expect ask("ALLOW parts 1") == ended
    expect ask("ROWS parts 0") == "ERR not_committed\n"
    expect ask("COMMIT parts") == "OK committed bytes=29 crc=ab1eb7d0 accepted=2 rejected=1\n"
    expect ask("ROWS parts 0") == "OK 2\n2 5\n1,nut\n3 6\n2,bolt\n"
    expect ask("ERRORS parts 0") == "OK 1\n4 7 wrong_type id\nTotal,2\n"
  })
}

test "an allowance can be lowered below the errors so far, and the ALLOW sent again" {
  with_server(() => {
    _ = upload("comma no_header 5 n:int", "1\nx\ny\n")
    for _ in 0..2 {
      expect ask("ALLOW parts 1") == "OK correcting bytes=6 crc=89604b0e accepted=1 rejected=2\n"
    }

    expect ask("COMMIT parts") == "ERR over_allowance\n"
    _ = fix(2, "2")
    expect ask("COMMIT parts") == "OK committed bytes=6 crc=89604b0e accepted=2 rejected=1\n"
  })
}

test "an ALLOW in the middle of a row outlasts a power failure, and the upload goes on" {
  with_server(() => {
    file = "1.2.2027;\"a;b\"\n\n"
    begin("dates=dmy semicolon no_header 0 day:date,note:text")
    _ = send("ann", chunk(file, 0, 11))
    expect ask("ALLOW parts 1")
      == "OK receiving bytes=11 crc=076e0bd4 accepted=0 rejected=0 dates=dmy\n"
    cut_power()
    _ = send("ann", chunk(file, 11, 16))
    _ = ask(end(file))
    expect ask("COMMIT parts")
      == "OK committed bytes=16 crc=0673fc6d accepted=1 rejected=1 dates=dmy\n"
    expect_export(1, ["2027-02-01,a;b"])
  })
}

test "a repeated BEGIN is compared with the latest allowance, which a DROP forgets" {
  with_server(() => {
    begin("comma header 0 a:int")
    expect ask("ALLOW parts 3") == nothing_yet
    expect ask("BEGIN parts comma header 0 a:int") == "ERR exists\n"
    expect ask("BEGIN parts comma header 3 a:int") == nothing_yet
    expect ask("DROP parts") == "OK\n"
    _ = upload("comma header 0 a:int", "a\nx\n")
    expect ask("COMMIT parts") == "ERR over_allowance\n"
  })
}

test "an ALLOW that's malformed, or from another customer, changes nothing" {
  with_server(() => {
    expect ask("ALLOW parts 1") == "ERR missing\n"
    _ = upload("comma no_header 0 n:int", "x\n")
    connect("bob", "bob")
    expect ask("ALLOW parts 1", "bob") == "ERR missing\n"
    for (words, part) in [("-1", "number"), ("5%", "number"), ("", "command"), ("1 2", "command")] {
      expect ask("ALLOW parts {words}".trim_end()) == "ERR malformed {part}\n"
      reconnect()
    }

    expect ask("COMMIT parts") == "ERR over_allowance\n"
  })
}

test "a committed table takes any allowance that covers its rejected rows, and stays as it is" {
  with_server(() => {
    upload_two_bad()
    _ = ask("ALLOW parts 3")
    committed = status("committed", two_bad, 1, 2)
    expect ask("COMMIT parts") == committed
    views = "STATUS parts\nERRORS parts 0\nROWS parts 0\nEXPORT parts 0\nCOMMIT parts"
    before = ask(views)

    allowance = each(0..=4)
    expect ask("ALLOW parts {allowance}")
      == if allowance < 2 { "ERR committed\n" } else { committed }
    cut_power()
    expect has_allowance(if allowance < 2 { 3 } else { allowance })
    expect ask(views) == before
  })
}

// ## Faults and races

test "whatever fails, a confirmed ALLOW is kept, and the upload goes on from where it was" {
  with_server(() => {
    begin("comma header 0 id:int,name:text id")
    before = send("ann", chunk(parts, 0, 14))
    reply = simulate(() => ask("ALLOW parts 1"))
    reconnect()
    expect ask("STATUS parts") == before
    expect has_allowance(1) or (has_allowance(0) and not reply.starts_with("OK"))
    expect ask("ALLOW parts 1") == before
    finish_parts()
  })
}

test "when a COMMIT and a stricter ALLOW are sent at once, just one of them is taken" {
  with_server(() => {
    upload_two_bad()
    _ = ask("ALLOW parts 2")
    connect("other")
    replies = simulate(
      only: [],
      () => tasks.all(() => ask("COMMIT parts"), () => ask("ALLOW parts 1", "other")),
    )
    if ask("ROWS parts 0") == "ERR not_committed\n" {
      expect replies == ("ERR over_allowance\n", status("correcting", two_bad, 1, 2))
      expect has_allowance(1)
    } else {
      expect replies == (status("committed", two_bad, 1, 2), "ERR committed\n")
      expect has_allowance(2)
    }
  })
}

test "an ALLOW between two parts of a chunk loses neither the allowance nor the chunk" {
  with_server(() => {
    begin(keyed_terms)
    connect("uploader")
    scenarios.set_disk_fault(:slow(100ms))
    (uploaded, allowed) = tasks.all(
      () => send("uploader", long_chunk()),
      () => after_delay(20ms, "ann", "ALLOW parts 7\n"),
    )
    expect allowed.starts_with("OK receiving bytes=4106 ")
    expect uploaded.starts_with("OK receiving bytes=9011 ") and ask("STATUS parts") == uploaded
    expect has_allowance(7)
  })
}
