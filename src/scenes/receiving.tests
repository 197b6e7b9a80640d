// BEGIN, CHUNK and END, and the errors that they find.
import tasks
import server/scenarios
import ../main {
  ask, begin, chunk, connect, cut_power, end, finish_parts, keyed_terms, nothing_yet, parts,
  parts_terms, reconnect, send, send_whole, status, with_server,
}

with scenarios

// ## Beginning

test "an import outlasts a power failure, and beginning it again finds it" {
  with_server(() => {
    expect ask("STATUS parts") == "ERR missing\n"
    begin(parts_terms)
    cut_power()
    expect ask("STATUS parts") == nothing_yet
    expect ask("BEGIN parts {parts_terms}") == nothing_yet
    expect ask("BEGIN parts comma header 2 id:int,name:text") == "ERR exists\n"
    expect ask("BEGIN parts comma header 1 id:int,name:text?") == "ERR exists\n"
  })
}

// ## Chunks

test "a half-read row outlasts a power failure, wherever the chunk ends" {
  with_server(() => {
    cut = each(1..parts.size)
    begin(parts_terms)
    confirmed = send("ann", chunk(parts, 0, cut))
    cut_power()
    expect ask("STATUS parts") == confirmed
    expect send("ann", chunk(parts, cut, parts.size)) == status("receiving", parts, 1, 1)
    expect ask(end(parts)) == status("correcting", parts, 2, 1)
    expect ask("ERRORS parts 0") == "OK 1\n3 5 wrong_type id\nx,nut\n"
  })
}

test "a chunk that's sent again, or overlaps an earlier one, counts no row twice" {
  with_server(() => {
    begin(parts_terms)
    for (from, to) in [(0, 25), (0, 25), (0, 10), (25, 25)] {
      expect send("ann", chunk(parts, from, to)) == status("receiving", parts[..25], 1, 0)
    }

    expect send("ann", chunk(parts, 5, parts.size)) == status("receiving", parts, 1, 1)
    for _ in 0..2 { expect ask(end(parts)) == status("correcting", parts, 2, 1) }
    expect send("ann", chunk(parts, 5, parts.size)) == status("correcting", parts, 2, 1)
    expect send("ann", chunk(parts + "\n", parts.size, parts.size + 1)) == "ERR ended\n"
  })
}

test "a chunk that's damaged, misplaced, cut off or from another file changes nothing" {
  with_server(() => {
    begin(parts_terms)
    before = send("ann", chunk(parts, 0, 10))

    var damaged = chunk(parts, 10, 30)
    damaged[damaged.size - 3] ^= 1
    expect send("ann", damaged) == "ERR checksum\n"
    expect send("ann", chunk(concat(["ID", parts[2..]]), 10, 30)) == "ERR checksum\n"
    expect send("ann", chunk(parts, 11, 30)) == "ERR gap\n"
    expect ask(end(parts)) == "ERR size\n"
    expect ask("END parts 10 0") == "ERR checksum\n"
    expect send("ann", chunk(parts, 10, 30)[..35]) == ""
    reconnect()
    expect ask("STATUS parts") == before
  })
}

test "a chunk with more lines than one change takes is read to its end" {
  with_server(() => {
    file = "id,name\n" + "1,a\n".repeat(4_200)
    begin(parts_terms)
    expect send("ann", chunk(file, 0, file.size)) == status("receiving", file, 4_200, 0)
  })
}

// ## Rows

test "a file without the right header is refused" {
  with_server(() => {
    begin(parts_terms)
    expect send("ann", chunk("name,id\n1,a\n", 0, 12)) == "ERR header\n"
    expect ask(end("")) == "ERR header\n"
    expect send("ann", chunk("id,name", 0, 7)) == status("receiving", "id,name", 0, 0)
    expect ask(end("id,name")) == status("correcting", "id,name", 0, 0)
  })
}

test "each delimiter separates cells, and the others are plain text" {
  with_server(() => {
    (name, delimiter) = each(("comma", ","), ("semicolon", ";"), ("tab", "\t"), ("pipe", "|"))
    file = "1{delimiter}a{",;\t|".replace(delimiter, "")}\n"
    begin("{name} no_header 0 id:int,name:text")
    expect send_whole(file) == status("receiving", file, 1, 0)
  })
}

test "the first accepted row keeps a unique key, even through a power failure" {
  with_server(() => {
    begin("comma no_header 0 id:int,a:text,b:text? id a+b")
    first_half = "1,x,yz\n2,,\n"
    file = first_half + "01,p,q\n2,xy,z\n3,x,yz\n3,p,q\n4,p,\n5,p,\n"
    _ = send_whole(first_half)
    cut_power()
    expect send("ann", chunk(file, first_half.size, file.size)) == status("receiving", file, 5, 3)
    expect ask("ERRORS parts 2")
      == "OK 2\n3 6 duplicate id 1\n01,p,q\n5 6 duplicate a+b 1\n3,x,yz\n"
  })
}

// ## Faults and races

test "whatever fails, a chunk is saved whole or not at all, and the upload ends the same" {
  with_server(() => {
    begin(keyed_terms)
    before = send("ann", chunk(parts, 0, 14))
    reply = simulate(() => send("ann", chunk(parts, 14, 31)))
    reconnect()
    found = ask("STATUS parts")
    expect found == status("receiving", parts[..31], 1, 1)
      or (found == before and not reply.starts_with("OK"))
    finish_parts()
  })
}

test "whatever fails, the end of a file counts its last row once" {
  with_server(() => {
    begin(keyed_terms)
    _ = send_whole(parts)
    _ = simulate(() => ask(end(parts)))
    reconnect()
    finish_parts()
  })
}

test "whatever fails, a chunk that's saved in parts goes on from between two of them" {
  set_time_limit(120s)
  with_server(() => {
    // The first part's 4,096 lines end inside the quoted cell.
    start = "id,name\n1,nut\n2,\"" + "\n".repeat(4_094)
    file = start + "\"\n1,pin\n"
    begin(keyed_terms)
    reply = simulate(() => send_whole(file))
    reconnect()
    found = ask("STATUS parts")
    expect found == status("receiving", file, 2, 1)
      or (not reply.starts_with("OK")
        and (found == status("receiving", start, 1, 0) or found == nothing_yet))
    expect send_whole(file) == status("receiving", file, 2, 1)
    expect ask("ERRORS parts 0") == "OK 1\n4 5 duplicate id 2\n1,pin\n"
  })
}

test "when an old connection and its retry send overlapping chunks at once, no row counts twice" {
  with_server(() => {
    begin(keyed_terms)
    for client in 0..3 { connect("client-{client}") }
    replies = simulate(
      only: [],
      () => tasks.map_index(3, i => send("client-{i}", chunk(parts, 0, [14, 31, 31][i]))),
    )
    expect replies.all(reply => reply.starts_with("OK"))
    expect ask("STATUS parts") == status("receiving", parts[..31], 1, 1)
    finish_parts()
  })
}
