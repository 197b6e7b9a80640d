// What each customer may keep, and that none can see or change another's imports.
import tasks
import server/scenarios { becomes_true, checkpoint }
import ../main {
  ask, begin, checksum, chunk, connect, end, fix, has_allowance, keyed_terms, nothing_yet,
  parts_terms, send, status, two_bad, upload, upload_two_bad, with_flags, with_server,
}

with scenarios

// ## Quotas

test "a customer's imports are listed, and limited in number" {
  with_flags(["--max-imports", "2"], () => {
    connect("bob", "bob")
    upload_two_bad()
    for _ in 0..2 { expect ask("BEGIN other tab header 0 a:text") == nothing_yet }
    expect ask("BEGIN third tab header 0 a:text") == "ERR quota\n"
    expect ask("LIST")
      == "OK 2\nother {nothing_yet[3..]}parts {status("correcting", two_bad, 1, 2)[3..]}"
    expect ask("LIST", "bob") == "OK 0\n"
    begin(parts_terms, "bob")

    expect ask("DROP other") == "OK\n"
    expect ask("BEGIN third tab header 0 a:text") == nothing_yet
  })
}

test "a BEGIN that's repeated or refused uses no serial" {
  with_flags(["--max-imports", "2"], () => {
    terms = "comma no_header 0 n:int"
    for _ in 0..2 { expect ask("BEGIN a {terms}") == nothing_yet }
    expect ask("BEGIN a comma no_header 1 n:int") == "ERR exists\n"
    expect ask("BEGIN b {terms}") == nothing_yet
    expect ask("BEGIN c {terms}") == "ERR quota\n"
    expect ask("DROP a") == "OK\n"
    expect ask("BEGIN c {terms}") == nothing_yet

    expect ask("SERIAL b") == "OK 2\n" and ask("SERIAL c") == "OK 3\n"
    expect ask("ERRORS c 0 2") == "ERR missing\n"
    expect ask("ERRORS c 0 3") == "OK 0\n"
    expect ask("ROWS c 0 3") == "ERR not_committed\n"
  })
}

test "a customer's files, rows and replacements share one quota" {
  with_flags(["--max-bytes", "{two_bad.size + 3 * 64 + 5}"], () => {
    upload_two_bad()
    expect fix(3, "2,bolt") == "ERR quota\n"
    expect fix(3, "2,cog") == status("correcting", two_bad, 2, 1)
    expect ask("BEGIN other tab header 0 a:text") == nothing_yet
    expect send("ann", "CHUNK other 0 1 {checksum("a")}\na") == "ERR quota\n"
    expect ask("COMMIT parts") == status("committed", two_bad, 2, 1)

    expect ask("DROP parts") == "OK\n"
    expect send("ann", "CHUNK other 0 1 {checksum("a")}\na") == status("receiving", "a", 0, 0)
  })
}

test "a customer who is over their quota can still change an allowance" {
  with_flags(["--max-bytes", "10"], () => {
    _ = upload("comma no_header 0 n:int", "x")
    expect fix(1, "1") == "ERR quota\n"
    expect ask("ALLOW parts 1") == "OK correcting bytes=1 crc=8cdc1683 accepted=0 rejected=1\n"
    expect ask("COMMIT parts") == "OK committed bytes=1 crc=8cdc1683 accepted=0 rejected=1\n"
  })
}

// ## Imports of one name

test "customers can't reach each other's imports" {
  with_server(() => {
    begin(parts_terms)
    connect("bob", "bob")
    expect ask("STATUS parts", "bob") == "ERR missing\n"
    begin("tab no_header 0 id:text", "bob")
  })
}

test "imports share neither keys nor rows, even under one name" {
  with_server(() => {
    upload_two_bad()
    connect("bob", "bob")
    file = "id,name\n1,cog\n"
    begin(keyed_terms, "bob")
    _ = send("bob", chunk(file, 0, file.size))
    _ = ask(end(file), "bob")
    expect fix(3, "2,bolt", "bob") == "ERR not_rejected\n"
    expect ask("COMMIT parts", "bob") == status("committed", file, 1, 0)
    expect ask("ROWS parts 0", "bob") == "OK 1\n2 5\n1,cog\n"
    expect ask("ERRORS parts 0", "bob") == "OK 0\n"
    expect ask("ROWS parts 0") == "ERR not_committed\n"
  })
}

test "every request for another customer's import finds nothing, and changes nothing" {
  with_server(() => {
    upload_two_bad()
    is_committed = each(false, true)
    if is_committed {
      _ = fix(4, "2,pin")
      expect ask("COMMIT parts") == status("committed", two_bad, 2, 1)
    }

    views = ["STATUS parts", "ERRORS parts 0", "ROWS parts 0", "EXPORT parts 0", "LIST"]
    before = views.map(line => ask(line))
    connect("bob", "bob")
    for line in [
      "STATUS parts",
      "SERIAL parts",
      "ERRORS parts 0 1",
      "ERRORS parts 0",
      "ROWS parts 0",
      "EXPORT parts 0",
      end(two_bad)[..],
      "ALLOW parts 5",
      "COMMIT parts",
      "DROP parts",
    ] {
      expect ask(line, "bob") == "ERR missing\n"
    }

    expect send("bob", chunk(two_bad, 0, two_bad.size)) == "ERR missing\n"
    expect fix(3, "3,bolt", "bob") == "ERR missing\n"
    expect ask("LIST", "bob") == "OK 0\n"
    expect views.map(line => ask(line)) == before and has_allowance(1)
  })
}

test "dropping an import leaves another customer's of the same name its rows and its keys" {
  with_server(() => {
    upload_two_bad()
    connect("bob", "bob")
    begin(keyed_terms, "bob")
    _ = send("bob", chunk(two_bad, 0, two_bad.size))

    // Ann's replacement races with Bob's DROP and its sweep.
    since = checkpoint()
    replies =
      simulate(only: [], () => tasks.all(() => ask("DROP parts", "bob"), () => fix(4, "2,pin")))
    expect replies == ("OK\n", status("correcting", two_bad, 2, 1))
    expect becomes_true(10s, () => since.was_logged("a dropped import has been removed"))
    expect fix(3, "1,bolt") == "ERR invalid duplicate id 2\n"
    expect ask("COMMIT parts") == status("committed", two_bad, 2, 1)
    expect ask("ROWS parts 0") == "OK 2\n2 5\n1,nut\n4 5\n2,pin\n"
  })
}

// ## What a customer is told

type Deed =
  | begin
  | begin_other
  | send_start
  | send_rest
  | end
  | fix
  | tighten
  | loosen
  | commit
  | drop

// Each customer's file has the same keys as the other's, and a different mistake.
fn file_of(customer: Str) -> Text {
  if customer == "ann" { two_bad } else { "id,name\n2,cog\n1,rod\n1,\"a\nb\"" }
}

fn do_deed(customer: Str, deed: Deed) -> Text {
  file = file_of(customer)
  match deed {
    :begin => ask("BEGIN parts {keyed_terms}", customer)
    :begin_other => ask("BEGIN other tab header 0 {customer}:text", customer)
    :send_start => send(customer, chunk(file, 0, 17))
    :send_rest => send(customer, chunk(file, 0, file.size))
    :end => ask(end(file), customer)
    :fix => fix(4, "3,{customer}", customer)
    :tighten => ask("ALLOW parts 0", customer)
    :loosen => ask("ALLOW parts 2", customer)
    :commit => ask("COMMIT parts", customer)
    :drop => ask("DROP parts", customer)
  }
}

// All that Ann is told, if she looks at her imports after each of her deeds and of Anna's. Each
// quota has room for just one customer's data, and one name begins with the other.
fn told_to_ann(deeds: [(Deed?, Deed?)]) -> List<Text> {
  var told = List<Text>()
  with_flags(["--max-imports", "2", "--max-bytes", "240"], () => {
    connect("anna", "anna")
    for (annas, anns) in deeds {
      if annas is some(deed) { _ = do_deed("anna", deed) }
      if anns is some(deed) { told.push(do_deed("ann", deed)) }
      told.push(
        ask("LIST\nSTATUS parts\nSERIAL parts\nERRORS parts 0\nROWS parts 0\nEXPORT parts 0")
      )
    }
  })

  told
}

fn without_anna(deeds: [(Deed?, Deed?)]) -> List<(Deed?, Deed?)> {
  deeds.map(((_, anns)) => (none, anns))
}

test "Ann is told the same through a whole import, however far ahead Anna's is" {
  whole: List<Deed> = [:begin, :begin_other, :send_start, :send_rest, :end, :fix, :commit, :drop]
  lead = each(0, 1, 3, 6)
  deeds = List.filled_by(whole.size + lead, at => (whole.get(at), whole.get(at - lead)))
  told = told_to_ann(deeds)
  expect told.has(status("committed", two_bad, 2, 1))
  expect told == told_to_ann(without_anna(deeds))
}

type Deeds = List<(Deed?, Deed?)> where it.size <= 12

test "Ann is told the same whatever Anna does" (drawn: Deeds) {
  start: List<(Deed?, Deed?)> = [(:begin, :begin), (:send_start, :send_start)]
  expect told_to_ann(start + drawn) == told_to_ann(without_anna(start + drawn))
}
