// FIX and COMMIT.
import tasks
import server/scenarios
import ../main {
  ask, begin, connect, cut_power, end, file_with, fix, parts_terms, reconnect, send, send_whole,
  status, two_bad, upload, upload_two_bad, with_server,
}

with scenarios

// ## Replacing rows

test "a replacement clears its row's error, and can be sent again" {
  with_server(() => {
    upload_two_bad()
    for row in ["2,\"a\nb\"", "2,\"a\nb\"\r\n"] {
      expect fix(3, row) == status("correcting", two_bad, 2, 1)
    }

    expect ask("ERRORS parts 0") == "OK 1\n4 5 duplicate id 2\n1,pin\n"
    expect fix(4, "2,pin") == "ERR invalid duplicate id 3\n"
  })
}

test "only a rejected row can be replaced, and only by one valid row" {
  with_server(() => {
    upload_two_bad()
    errors = ask("ERRORS parts 0")
    for number in [0, 1, 2, 5] { expect fix(number, "9,cog") == "ERR not_rejected\n" }
    expect fix(3, "y,cog") == "ERR invalid wrong_type id\n"
    expect fix(3, "8,cog\nrod") == "ERR invalid bad_quoting\n"
    expect send("ann", "FIX parts 3 5 0\n9,cog") == "ERR checksum\n"
    expect ask("ERRORS parts 0") == errors
    expect ask("STATUS parts") == status("correcting", two_bad, 1, 2)
  })
}

test "no row is replaced while the file is still arriving" {
  with_server(() => {
    begin(parts_terms)
    _ = send_whole(two_bad)
    expect fix(3, "2,bolt") == "ERR not_ended\n"
  })
}

test "a replacement's long key clashes with an accepted row's, even after a power failure" {
  with_server(() => {
    long = "k".repeat(300)
    file = file_with(["1,{long}", "x,b", "y,c"])
    expect upload("comma no_header 0 id:int,note:text note", file)
      == "OK correcting bytes=311 crc=f322df38 accepted=1 rejected=2\n"
    expect fix(2, "2,{long}") == "ERR invalid duplicate note 1\n"
    expect fix(2, "2,{long}z") == "OK correcting bytes=311 crc=f322df38 accepted=2 rejected=1\n"
    cut_power()
    expect fix(3, "3,\"{long}z\"") == "ERR invalid duplicate note 2\n"
  })
}

// ## Committing

test "no rows are published until few enough errors remain, and then they never change" {
  with_server(() => {
    upload_two_bad()
    expect ask("COMMIT parts") == "ERR over_allowance\n"
    expect ask("ROWS parts 0") == "ERR not_committed\n"
    _ = fix(4, "2,pin")
    expect ask("ROWS parts 0") == "ERR not_committed\n"
    for _ in 0..2 {
      expect ask("COMMIT parts") == status("committed", two_bad, 2, 1)
    }

    cut_power()
    expect fix(3, "3,bolt") == "ERR committed\n"
    expect ask(end(two_bad)) == status("committed", two_bad, 2, 1)
    expect ask("ROWS parts 0") == "OK 2\n2 5\n1,nut\n4 5\n2,pin\n"
    expect ask("ROWS parts 2") == "OK 1\n4 5\n2,pin\n"
    expect ask("ERRORS parts 0") == "OK 1\n3 6 wrong_type id\nx,bolt\n"
  })
}

test "a file that hasn't ended can't be committed" {
  with_server(() => {
    begin(parts_terms)
    _ = send_whole("id,name\n1,nut\n")
    expect ask("COMMIT parts") == "ERR not_ended\n"
    expect ask("ROWS parts 0") == "ERR not_committed\n"
  })
}

test "an empty file can be committed, and has no rows" {
  with_server(() => {
    begin("comma no_header 0 n:int")
    expect ask("END parts 0 0") == "OK correcting bytes=0 crc=00000000 accepted=0 rejected=0\n"
    expect ask("COMMIT parts") == "OK committed bytes=0 crc=00000000 accepted=0 rejected=0\n"
    expect ask("ROWS parts 0") == "OK 0\n" and ask("EXPORT parts 0") == "OK 0\n"
  })
}

test "after the commit, a replacement can be sent again, but not in another spelling" {
  with_server(() => {
    committed = "OK committed bytes=4 crc=6377dfee accepted=2 rejected=0\n"
    _ = upload("comma no_header 0 n:int", "1\nx\n")
    _ = fix(2, "2")
    expect ask("COMMIT parts") == committed
    expect fix(2, "2") == committed
    expect fix(2, "02") == "ERR committed\n"
    expect ask("ROWS parts 0") == "OK 2\n1 1\n1\n2 1\n2\n"
  })
}

// ## Faults and races

test "when two replacements want the same key or the same row at once, only one gets it" {
  with_server(() => {
    upload_two_bad()
    for client in 0..2 { connect("client-{client}") }
    (number, row) = each((4, "2,pin"), (3, "5,pin"))
    replies = simulate(only: [], () => {
      tasks.map_index(2, i => if i == 0 {
        fix(3, "2,bolt", "client-0")
      } else {
        fix(number, row, "client-1")
      })
    })

    expect replies.count(reply => reply.starts_with("OK")) == 1
    expect ask("STATUS parts") == status("correcting", two_bad, 2, 1)
  })
}

test "whatever fails, a confirmed replacement or commit is kept, and nothing is published early" {
  with_server(() => {
    upload_two_bad()
    (fixed, committed) = simulate(() => (fix(4, "2,pin"), ask("COMMIT parts")))
    reconnect()
    found = ask("STATUS parts")
    if found == status("committed", two_bad, 2, 1) {
      expect ask("ROWS parts 0") == "OK 2\n2 5\n1,nut\n4 5\n2,pin\n"
    } else {
      expect not committed.starts_with("OK") and ask("ROWS parts 0") == "ERR not_committed\n"
      expect found == status("correcting", two_bad, 2, 1)
        or (found == status("correcting", two_bad, 1, 2) and not fixed.starts_with("OK"))
    }
  })
}
