#!/usr/bin/env python3
"""Checks what the client's LIST, errors, rows and export print."""
import ast
import itertools
import random
import select
import sys

sys.dont_write_bytecode = True
from harness import (
    MAX_ROW_SIZE, PORT, Relay, client, finish, run_checks, start_client, try_client, upload,
)

TERMS = "comma no_header 9 id:int,note:text"


def imports_are_listed_by_name():
    new = "receiving bytes=0 crc=00000000 accepted=0 rejected=0"
    assert client("LIST") == b""
    client(*"BEGIN b comma no_header 0 n:int".split())
    client(*"BEGIN a dates=dmy comma no_header 0 day:date".split())
    assert client("LIST").decode() == f"a {new} dates=dmy\nb {new}\n"
    assert client("SERIAL", "a") == b"OK 2\n"
    done = try_client("errors", "z")
    assert (done.returncode, done.stdout, done.stderr) == (1, b"", b"ERR missing\n"), done


def empty_table_prints_nothing():
    client(*"BEGIN t comma no_header 0 n:int".split())
    client("END", "t", "0", "0")
    client("COMMIT", "t")
    assert client("export", "t") == b""
    client("DROP", "t")


def printed_row_can_be_mended():
    note = "a" * 233 + " end"
    upload("t", TERMS, f"x,{note}\n2,{'x' * 300_000}\n".encode())
    assert client("errors", "t").decode() == (
        f"row 1: wrong_type id: 'x,{note}'\nrow 2: too_long: '2,{'x' * 198}' (cut short)\n"
    )
    client("fix", "t", "1", f"1,{note}")
    client("COMMIT", "t")
    assert client("export", "t").decode() == f"1,{note}\n"
    client("DROP", "t")


def errors_are_whole_or_marked():
    """Python reads each printed row back. Some rows hold what looks like the mark."""
    rng = random.Random(1)
    pieces = ["a", "é", "€", "'", '""', "\\", "\t", "\r\n", "\x7f", ",", " (cut short)"]
    for name, option, encoding in [("u", "", "utf-8"), ("w", "encoding=windows1252", "cp1252")]:
        counts = [int(2 ** rng.uniform(0, 14)) for _ in range(200)]
        rows = [f'x,"{"".join(rng.choices(pieces, k=count))}"' for count in counts]
        sizes = [199, 200, 201, *range(MAX_ROW_SIZE - 2, MAX_ROW_SIZE + 6)]
        rows += ["x,".ljust(size, "a") for size in sizes]
        upload(name, f"{option} {TERMS}", "".join(f"{row}\n" for row in rows).encode(encoding))

        lines = client("errors", name).decode().splitlines()
        for number, (row, line) in enumerate(zip(rows, lines, strict=True), 1):
            if len(row.encode(encoding)) < MAX_ROW_SIZE:
                quoted = line.removeprefix(f"row {number}: wrong_type id: ")
                assert ast.literal_eval(quoted) == row, f"row {number} isn't whole"
            else:
                assert line == f"row {number}: too_long: '{row[:200]}' (cut short)", line


def numbered(word, count):
    return b"".join(b"%d,%s\n" % (number, word) for number in range(1, count + 1))


def publish(file, last_row=None):
    upload("t", TERMS, file)
    if last_row:
        client("fix", "t", str(file.count(b"\n")), last_row)
    client("COMMIT", "t")


def start_waiting(*words, port=PORT):
    """Returns once the client has begun to print, to a pipe that's too small for the rest."""
    lister = start_client(*words, port=port)
    assert select.select([lister.stdout], [], [], 60)[0]
    return lister


def assert_stopped(done, whole):
    """It printed just the first lines of `whole`, and said why."""
    assert (done.returncode, done.stderr) == (1, b"ERR missing\n"), (done.returncode, done.stderr)
    lines = done.stdout.splitlines(keepends=True)
    assert lines == whole.splitlines(keepends=True)[:len(lines)]


def table_is_replaced_under_a_listing():
    old, new = numbered(b"old", 100_000), numbered(b"new", 100_000)
    publish(old)
    listers = [start_waiting(command, "t") for command in ["export", "rows"]]
    client("DROP", "t")
    publish(new)
    for lister in listers:
        assert_stopped(finish(lister), old)
    assert client("export", "t") == new
    client("DROP", "t")


def same_file_is_another_import():
    start = numbered(b"old", 99_999)
    publish(start + b"x,old\n", "100000,first")
    lister = start_waiting("export", "t")
    client("DROP", "t")
    publish(start + b"x,old\n", "100000,second")
    assert_stopped(finish(lister), start)
    client("DROP", "t")


def every_listing_is_of_one_import():
    """The import is replaced before each of a command's requests in turn, after its first two.
    Those sign in and choose the import."""
    file = numbered("é".encode(), 1_001) + "x,é\n".encode() * 1_001

    def publish_file():
        upload("t", "comma no_header 1001 id:int,note:text", file)
        client("COMMIT", "t")

    def receive_in_other_encoding():
        upload("t", f"encoding=windows1252 {TERMS}", file)

    def replace_if_due():
        if next(requests) == due:
            client("DROP", "t")
            replace()

    for command, replace in itertools.product(
        ["errors", "rows", "export"], [publish_file, receive_in_other_encoding]
    ):
        for due in itertools.count(2):
            publish_file()
            whole, requests = client(command, "t"), itertools.count()
            done = finish(start_client(command, "t", port=Relay(replace_if_due).port))
            client("DROP", "t")
            if next(requests) <= due:
                assert (done.returncode, done.stdout) == (0, whole)
                break
            assert_stopped(done, whole)


def listing_outlasts_its_connection():
    """The server closes a connection that waits too long, even partway through a page."""
    file = (b"1,%s\n" % (b"a" * 200_000)) * 20
    publish(file)
    relay = Relay()
    patient, late = [start_waiting("export", "t", port=relay.port) for _ in range(2)]
    relay.hang_up()
    done = finish(patient)
    assert done.returncode == 0 and done.stdout == file, done.stderr
    client("DROP", "t")
    publish(file)
    assert_stopped(finish(late), file)
    client("DROP", "t")


run_checks(
    imports_are_listed_by_name,
    empty_table_prints_nothing,
    every_listing_is_of_one_import,
    errors_are_whole_or_marked,
    printed_row_can_be_mended,
    table_is_replaced_under_a_listing,
    same_file_is_another_import,
    listing_outlasts_its_connection,
)
