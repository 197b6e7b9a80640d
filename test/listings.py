#!/usr/bin/env python3
"""Checks what the client's errors, rows and export print."""
import sys

sys.dont_write_bytecode = True
from harness import client, run_checks, upload

TERMS = "comma no_header 9 id:int,note:text"


def printed_row_can_be_mended():
    note = "a" * 233 + " end"
    upload("t", TERMS, f"x,{note}\n2,{'x' * 300_000}\n".encode())
    assert client("errors", "t").decode() == (
        f"row 1: wrong_type id: 'x,{note}'\nrow 2: too_long: '2,{'x' * 198}' (cut short)\n"
    )
    client("fix", "t", "1", f"1,{note}")
    client("COMMIT", "t")
    assert client("export", "t").decode() == f"1,{note}\n"
    client("DROP", "t")


run_checks(
    printed_row_can_be_mended,
)
