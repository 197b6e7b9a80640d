#!/usr/bin/env python3
"""Sends files with eight long keys to a server that has little memory."""
import sys

sys.dont_write_bytecode = True
from harness import client, running_server, send_start

ONE_COLUMN = "a:text a a a a a a a a"


def each_chunk_is_taken_at_once():
    file = b"".join(b"%05d%s\n" % (number, b"\x80" * 335) for number in range(1, 10_001))
    with running_server(STET_MEMORY="256M"):
        client(*f"BEGIN t encoding=windows1252 comma no_header 0 {ONE_COLUMN}".split())
        send_start("t", file)
        assert client("END", "t", "3410000", "4947c3b0") == (
            b"OK correcting bytes=3410000 crc=4947c3b0 accepted=10000 rejected=0"
            b" encoding=windows1252\n"
        )


each_chunk_is_taken_at_once()
