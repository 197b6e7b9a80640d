#!/usr/bin/env python3
"""Checks what the client's errors, rows and export print."""
import ast
import random
import sys

sys.dont_write_bytecode = True
from harness import MAX_ROW_SIZE, client, run_checks, upload

TERMS = "comma no_header 9 id:int,note:text"


def printed_row_can_be_mended():
    note = "a" * 233 + " end"
    upload("t", TERMS, f"x,{note}\n2,{'x' * 300_000}\n".encode())
    assert client("errors", "t").decode() == (
        f"row 1: wrong_type id: 'x,{note}'\nrow 2: too_long: '2,{'x' * 198}' (cut short)\n"
    )
    client("fix", "t", "1", f"1,{note}")
    client("COMMIT", "t")
    assert client("export", "t").decode() == f"1,{note}\n"
    client("DROP", "t")


def errors_are_whole_or_marked():
    """Python reads each printed row back. Some rows hold what looks like the mark."""
    rng = random.Random(1)
    pieces = ["a", "é", "€", "'", '""', "\\", "\t", "\r\n", "\x7f", ",", " (cut short)"]
    for name, option, encoding in [("u", "", "utf-8"), ("w", "encoding=windows1252", "cp1252")]:
        counts = [int(2 ** rng.uniform(0, 14)) for _ in range(200)]
        rows = [f'x,"{"".join(rng.choices(pieces, k=count))}"' for count in counts]
        sizes = [199, 200, 201, *range(MAX_ROW_SIZE - 2, MAX_ROW_SIZE + 6)]
        rows += ["x,".ljust(size, "a") for size in sizes]
        upload(name, f"{option} {TERMS}", "".join(f"{row}\n" for row in rows).encode(encoding))

        lines = client("errors", name).decode().splitlines()
        for number, (row, line) in enumerate(zip(rows, lines, strict=True), 1):
            if len(row.encode(encoding)) < MAX_ROW_SIZE:
                quoted = line.removeprefix(f"row {number}: wrong_type id: ")
                assert ast.literal_eval(quoted) == row, f"row {number} isn't whole"
            else:
                assert line == f"row {number}: too_long: '{row[:200]}' (cut short)", line


run_checks(
    errors_are_whole_or_marked,
    printed_row_can_be_mended,
)
