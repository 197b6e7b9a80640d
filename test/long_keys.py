#!/usr/bin/env python3
"""Sends files with eight long keys to a server that has little memory."""
import pathlib
import random
import re
import sys
import tempfile

sys.dont_write_bytecode = True
from harness import MAX_CHUNK_SIZE, Server, client, send_start

ONE_COLUMN = "a:text a a a a a a a a"
PAIRS = ",".join(f"{name}:text" for name in "abcdefghi") + " a+b a+c a+d a+e a+f a+g a+h a+i"

# Each takes three bytes in UTF-8.
WIDE = "€‚„…†‡‰‹‘’“”•–—™›"


def each_chunk_is_taken_at_once():
    file = b"".join(b"%05d%s\n" % (number, b"\x80" * 335) for number in range(1, 10_001))
    with Server(STET_MEMORY="256M"):
        client(*f"BEGIN t encoding=windows1252 comma no_header 0 {ONE_COLUMN}".split())
        send_start("t", file)
        assert client("END", "t", "3410000", "4947c3b0") == (
            b"OK correcting bytes=3410000 crc=4947c3b0 accepted=10000 rejected=0"
            b" encoding=windows1252\n"
        )


def peak_memory(server):
    status = pathlib.Path(f"/proc/{server.process.pid}/status").read_text()
    return 1024 * int(re.search(r"VmHWM:\s*(\d+)", status)[1])


def disk_without_reserve(data):
    files = [path for path in pathlib.Path(data).rglob("*") if path.is_file()]
    return sum(path.stat().st_size for path in files if path.name != "room")


def readme_figures_hold():
    """The cells are of each length at which a key's value is at a limit, or just past it."""
    rng = random.Random(1)
    for encoding, chars, length, columns, first_line, megabytes in [
        ("cp1252", WIDE, 341, ONE_COLUMN, "", 50),
        ("cp1252", WIDE, 340, PAIRS, "", 50),
        ("cp1252", WIDE, 86, ONE_COLUMN, "", 50),
        ("utf-8", WIDE, 341, ONE_COLUMN, "", 50),
        ("utf-8", "abcdef", 1022, PAIRS, "", 50),
        ("utf-8", "abcdef", 257, ONE_COLUMN, "", 50),
        ("cp1252", WIDE, 85, ONE_COLUMN, "", 120),
        ("cp1252", WIDE, 21, ONE_COLUMN, '"\n', 120),  # The stray quote holds 10,000 rows back.
    ]:
        case = (encoding, length, columns)
        rest = ",x" * columns.count(",")
        rows = [f"{''.join(rng.choices(chars, k=length))}{rest}\n" for _ in range(15_000)]
        file = (first_line + "".join(rows)).encode(encoding)
        option = "encoding=windows1252" if encoding == "cp1252" else ""
        with tempfile.TemporaryDirectory(dir=".") as data:
            with Server(data, STET_MEMORY="256M") as server:
                client(*f"BEGIN t {option} comma no_header 0 {columns}".split())
                at_rest = peak_memory(server)
                send_start("t", file[:MAX_CHUNK_SIZE])
                assert peak_memory(server) - at_rest < megabytes * 10**6, case
                send_start("t", file)
                assert b" accepted=15000 " in client("STATUS", "t"), case
            assert disk_without_reserve(data) < max(10 * len(file), 2_000 * len(rows)), case


readme_figures_hold()
each_chunk_is_taken_at_once()
