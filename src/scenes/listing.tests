// Pages of ERRORS, ROWS and EXPORT.
import tasks
import server/scenarios
import ../main {
  ask, begin, connect, cut_power, expect_export, file_with, parts_terms, send_whole, upload,
  with_server,
}

with scenarios

// ## Errors

test "errors are listed with their row numbers while the file is still arriving" {
  with_server(() => {
    begin("pipe no_header 0 id:int,Part%20name:text")
    _ = send_whole("1|\n2|\"a\nb\"\n\n4|\"d\n5|\"e\"\n6|f\"\n7")
    expect ask("ERRORS parts 0") == """
      OK 4
      1 2 empty Part%20name
      1|
      3 0 cell_count 1

      4 4 unclosed_quote
      4|"d
      6 4 bad_quoting
      6|f"

      """
    expect ask("ERRORS parts 4") == "OK 1\n6 4 bad_quoting\n6|f\"\n"
    expect ask("ERRORS parts 6") == "OK 0\n"
  })
}

test "errors come a thousand at a time" {
  with_server(() => {
    begin(parts_terms)
    _ = send_whole("id,name\n" + "x\n".repeat(1_001))
    first_page = ask("ERRORS parts 0")
    expect first_page.starts_with("OK 1000\n2 1 cell_count 1\nx\n")
    expect ask("ERRORS parts 1001") == "OK 1\n1002 1 cell_count 1\nx\n"
  })
}

test "a long column name doesn't make a page of errors huge" {
  with_server(() => {
    begin("comma no_header 0 {"!".repeat(60_000)}:int")
    _ = send_whole("x\n".repeat(40))
    page = ask("ERRORS parts 0")
    expect page.starts_with("OK ") and page.ends_with("\nx\n")
    expect page.size < 3 << 20
  })
}

// ## Exports

test "a table with no options is exported too, with just the quotes that it needs" {
  with_server(() => {
    file = file_with([
      "\"x\"\t\"\"\tTRUE\t007",
      "a,b\t\"say \"\"hi\"\"\"\tfalse\t-1",
      "y\tz\ttrue\t1,000",
    ])
    expect upload("tab no_header 1 a:text,b:text?,c:bool,d:int", file)
      == "OK correcting bytes=57 crc=4ee528c0 accepted=2 rejected=1\n"
    expect ask("ERRORS parts 0") == "OK 1\n3 14 wrong_type d\ny\tz\ttrue\t1,000\n"
    _ = ask("COMMIT parts")
    expect_export(1, ["x,,TRUE,007", `"a,b","say ""hi""",false,-1`])
  })
}

test "an export comes a thousand rows at a time, and an empty row stays empty" {
  with_server(() => {
    _ = upload("numbers=1.234,5 pipe no_header 1 n:int?", "1.000\n".repeat(1_000) + "x\n\"\"\n")
    _ = ask("COMMIT parts")
    expect_export(1, List.filled(1_000, copy "1000"))
    expect ask("EXPORT parts 1000") == "OK 1\n1002 0\n\n"
    expect ask("EXPORT parts 1002") == "OK 0\n"
  })
}

// ## Listing one import

fn publish_one_bad() {
  _ = upload("comma no_header 1 n:int", "1\nx\n")
  expect ask("COMMIT parts").starts_with("OK")
}

test "a page that's asked for by serial is never of a later import, even of the same file" {
  with_server(() => {
    listing = "{each("ERRORS", "ROWS", "EXPORT")} parts 0"
    publish_one_bad()
    page = ask(listing)
    expect ask("SERIAL parts") == "OK 1\n"
    cut_power()
    expect page.starts_with("OK 1\n") and ask("{listing} 1") == page

    expect ask("DROP parts") == "OK\n"
    cut_power()
    expect ask("SERIAL parts") == "ERR missing\n" and ask("{listing} 1") == "ERR missing\n"
    begin("comma no_header 1 n:int")
    expect ask("{listing} 1") == "ERR missing\n"
    publish_one_bad()
    expect ask("{listing} 1") == "ERR missing\n"
    expect ask("SERIAL parts") == "OK 2\n" and ask("{listing} 2") == page and ask(listing) == page
  })
}

test "a page that races with a DROP and a BEGIN is of the old import, or is missing" {
  with_server(() => {
    publish_one_bad()
    connect("other")
    (page, _) = simulate(
      only: [],
      () => tasks.all(
        () => ask("ERRORS parts 0 1"),
        () => ask("DROP parts\nBEGIN parts {parts_terms}", "other"),
      ),
    )
    expect page == "OK 1\n2 1 wrong_type n\nx\n" or page == "ERR missing\n"
  })
}
