#!/usr/bin/env python3
"""Uploads from slow pipes, past the server's real five idle minutes. It takes eight minutes.

Run it in an empty folder, with the built server's path in PROGRAM and a free port in PORT."""
import os
import sys
import time
from concurrent.futures import ThreadPoolExecutor

sys.dont_write_bytecode = True
sys.path.insert(0, os.path.join(os.path.dirname(os.path.abspath(__file__)), "..", "test"))
from harness import client, finish, run_checks, send_start, start_client
from slow_sources import ENDED, FILE


def upload_slowly(name, received, pieces, seconds_between):
    client("BEGIN", name, *"comma no_header 0 n:int".split())
    send_start(name, FILE[:received])
    uploader = start_client("upload", name, "/dev/stdin")
    for at, piece in enumerate(pieces):
        if at > 0:
            time.sleep(seconds_between)
        uploader.stdin.write(piece)
        uploader.stdin.flush()
    done = finish(uploader)
    assert (done.returncode, done.stdout) == (0, ENDED), done


def slow_resume_and_long_silence():
    trickle = [FILE[at:at + 15_000] for at in range(0, len(FILE), 15_000)]
    with ThreadPoolExecutor() as pool:
        resumed = pool.submit(upload_slowly, "resumed", 5_242_880, trickle, 1)
        upload_slowly("silent", 0, [FILE[:2_000_000], FILE[2_000_000:]], 360)
        resumed.result()


run_checks(slow_resume_and_long_silence)
