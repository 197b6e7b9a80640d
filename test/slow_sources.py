#!/usr/bin/env python3
"""Uploads from pipes that keep the client waiting until its connection has been closed as idle."""
import contextlib
import sys

sys.dont_write_bytecode = True
from harness import Relay, client, finish, run_checks, send_start, start_client

FILE = b"".join(b"%d\n" % number for number in range(1, 1_000_001))
ENDED = b"OK correcting bytes=6888896 crc=37b08252 accepted=1000000 rejected=0\n"


def upload_with_waits(name, file, waits):
    """The connection is closed once the pipe has given each of these numbers of bytes."""
    relay = Relay()
    uploader = start_client("upload", name, "/dev/stdin", port=relay.port)
    with contextlib.suppress(BrokenPipeError):
        for start, end in zip([0, *waits], waits):
            uploader.stdin.write(file[start:end])
            uploader.stdin.flush()
            relay.hang_up()
        uploader.stdin.write(file[waits[-1]:])
    return finish(uploader)


def slow_resume():
    client(*"BEGIN resumed comma no_header 0 n:int".split())
    send_start("resumed", FILE[:5_242_880])
    done = upload_with_waits("resumed", FILE, [4_500_000])
    assert (done.returncode, done.stdout) == (0, ENDED), done


def silence_between_chunks():
    client(*"BEGIN silent comma no_header 0 n:int".split())
    done = upload_with_waits("silent", FILE, [2_000_000])
    assert (done.returncode, done.stdout) == (0, ENDED), done


run_checks(
    slow_resume,
    silence_between_chunks,
)
