#!/usr/bin/env python3
"""Uploads from pipes that keep the client waiting until its connection has been closed as idle."""
import contextlib
import itertools
import os
import sys
import zlib

sys.dont_write_bytecode = True
from harness import MAX_CHUNK_SIZE, Relay, client, finish, run_checks, send_start, start_client

FILE = b"".join(b"%d\n" % number for number in range(1, 1_000_001))
ENDED = b"OK correcting bytes=6888896 crc=37b08252 accepted=1000000 rejected=0\n"


def upload_with_waits(name, file, waits):
    """The connection is closed once the pipe has given each of these numbers of bytes."""
    relay = Relay()
    uploader = start_client("upload", name, "/dev/stdin", port=relay.port)
    with contextlib.suppress(BrokenPipeError):
        for start, end in zip([0, *waits], waits):
            uploader.stdin.write(file[start:end])
            uploader.stdin.flush()
            relay.hang_up()
        uploader.stdin.write(file[waits[-1]:])
    return finish(uploader)


def slow_resume():
    client(*"BEGIN resumed comma no_header 0 n:int".split())
    send_start("resumed", FILE[:5_242_880])
    done = upload_with_waits("resumed", FILE, [4_500_000])
    assert (done.returncode, done.stdout) == (0, ENDED), done


def silence_between_chunks():
    client(*"BEGIN silent comma no_header 0 n:int".split())
    done = upload_with_waits("silent", FILE, [2_000_000])
    assert (done.returncode, done.stdout) == (0, ENDED), done


def every_wait_gives_the_same_end():
    """It waits within any of the chunks, wherever the last upload stopped."""
    file = (b"a" * 1023 + b"\n") * 2048
    ended = b"OK correcting bytes=2097152 crc=%08x accepted=2048 rejected=0\n" % zlib.crc32(file)
    places = [MAX_CHUNK_SIZE // 2, MAX_CHUNK_SIZE * 3 // 2]
    for received, waits in itertools.product(
        [0, 1, MAX_CHUNK_SIZE, MAX_CHUNK_SIZE + 1, len(file)], [places[:1], places[1:], places]
    ):
        client(*"BEGIN t comma no_header 0 a:text".split())
        send_start("t", file[:received])
        done = upload_with_waits("t", file, waits)
        assert (done.returncode, done.stdout) == (0, ended), (received, waits, done.stderr)
        client("DROP", "t")


def wait_to_open_the_file():
    client(*"BEGIN named comma no_header 0 n:int".split())
    os.mkfifo("pipe")
    relay = Relay()
    uploader = start_client("upload", "named", "pipe", port=relay.port)
    assert relay.has_replied.wait(60)
    relay.hang_up()
    with contextlib.suppress(BrokenPipeError), open("pipe", "wb") as pipe:
        pipe.write(b"1\n")
    assert finish(uploader).stdout == b"OK correcting bytes=2 crc=6751fc53 accepted=1 rejected=0\n"


def other_file_is_still_refused():
    client(*"BEGIN other comma no_header 0 n:int".split())
    send_start("other", FILE[:1_500_000])
    before = client("STATUS", "other")
    for file, refusal in [(b"2" + FILE[1:], b"ERR checksum\n"), (FILE[:1_400_000], b"ERR size\n")]:
        done = upload_with_waits("other", file, [500_000])
        assert (done.returncode, done.stderr) == (1, refusal), done
        assert client("STATUS", "other") == before


def lost_server_is_still_an_error():
    client(*"BEGIN lost comma no_header 0 n:int".split())
    relay = Relay()
    uploader = start_client("upload", "lost", "/dev/stdin", port=relay.port)
    uploader.stdin.write(FILE[:500_000])
    relay.stop()
    done = finish(uploader)
    assert done.returncode == 1 and done.stderr.endswith(b"Connection refused\n"), done


if __name__ == "__main__":  # slow/idle_timeout.py imports this for its file.
    run_checks(
        every_wait_gives_the_same_end,
        wait_to_open_the_file,
        other_file_is_still_refused,
        lost_server_is_still_an_error,
        slow_resume,
        silence_between_chunks,
    )
