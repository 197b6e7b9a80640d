#!/usr/bin/env python3
"""Runs the built server, for what a simulation can't show: a large file, real kills, many clients
and the largest requests. Python's csv module writes the large file."""
import csv
import io
import os
import random
import sys
import threading
import time
import zlib
from concurrent.futures import ThreadPoolExecutor

sys.dont_write_bytecode = True
from harness import MAX_CHUNK_SIZE, MAX_ROW_SIZE, Refused, Server, connect, run_checks

MAX_ALLOWANCE = 1 << 56
ROWS = int(os.environ.get("ROWS", 200_000))

server = Server()


def refusal(call):
    try:
        return call()
    except Refused as error:
        return str(error)


def import_whole(client, name, layout, file):
    client.ask(f"BEGIN {name} comma no_header {layout}")
    return client.upload(name, io.BytesIO(file))


def list_imports(client):
    return [client.read_line() for _ in range(int(client.ask("LIST").split()[1]))]


def as_csv(cells):
    text = io.StringIO()
    csv.writer(text).writerow(cells)
    return text.getvalue().removesuffix("\r\n").encode()


def large_file_survives_kills():
    rng = random.Random(1)
    good, sent, errors = {}, [b"\xef\xbb\xbfid,name,price"], {}
    for number in range(2, ROWS + 2):
        name = "".join(rng.choices(["ab", "é", "🙂", ",", '"', "\r\n", " "], k=12))
        row = good[number] = as_csv([number, f"n{name}", f"{rng.randrange(9999)}.50"])
        if number % 1000 == 0:
            row, errors[number] = rng.choice([
                (b"%d,a,free" % number, "wrong_type price"),
                (b"02,a,1", "duplicate id 2"),
                (b'%d,"a,1' % number, "unclosed_quote"),
                (b"%d,\xe9,1" % number, "not_utf8"),
            ])
        sent.append(row)
    file = b"\r\n".join(sent)

    connect().ask("BEGIN large comma header 0 id:int,name:text,price:decimal id")
    for _ in range(4):
        killer = threading.Timer(rng.uniform(0.05, 0.25), server.kill)
        try:
            client = connect()
            killer.start()
            client.upload("large", io.BytesIO(file), rng.randrange(50_000, MAX_CHUNK_SIZE))
        except ConnectionError:
            pass
        killer.join()
        server.start()

    client = connect()
    status = client.upload("large", io.BytesIO(file))
    assert status.endswith(f"accepted={ROWS - len(errors)} rejected={len(errors)}"), status
    expected = [(number, reason, sent[number - 1]) for number, reason in errors.items()]
    assert list(client.pages("ERRORS", "large")) == expected
    assert refusal(lambda: client.ask("COMMIT large")) == "ERR over_allowance"
    assert refusal(lambda: client.ask("ROWS large 0")) == "ERR not_committed"

    for number in errors:
        client.fix("large", number, good[number])
    client.ask("COMMIT large")
    assert [(number, text) for number, _, text in client.pages("ROWS", "large")] == [*good.items()]


def largest_rows():
    client = connect()
    largest = b"a" * (MAX_ROW_SIZE - 1)
    import_whole(client, "long", "0 a:text", (largest + b"\n") * 3 + largest * 3 + b"\nb")
    assert [error[:2] for error in client.pages("ERRORS", "long")] == [(4, "too_long")]
    client.fix("long", 4, largest + b"\n")
    client.ask("COMMIT long")
    assert [text for _, _, text in client.pages("ROWS", "long")] == [largest] * 4 + [b"b"]


def import_most_errors(name):
    """One chunk of blank lines has the most rows that it can, and all are rejected."""
    status = import_whole(connect(), name, "0 a:text", b'"' + b"\n" * (MAX_CHUNK_SIZE - 1))
    assert status.endswith(f"accepted=0 rejected={MAX_CHUNK_SIZE - 1}"), status


def allowance_for_most_errors():
    import_most_errors("blank")
    connect().ask(f"ALLOW blank {MAX_ALLOWANCE}")
    connect().ask(f"ALLOW blank {MAX_CHUNK_SIZE - 2}")
    server.restart()
    assert refusal(lambda: connect().ask("COMMIT blank")) == "ERR over_allowance"
    connect().ask(f"ALLOW blank {MAX_CHUNK_SIZE - 1}")
    server.restart()
    assert connect().ask("COMMIT blank").startswith("OK committed")


def stop_at_long_row(name, file, chunk_size):
    """Returns the refusal, the status, and each error's number and reason."""
    client = connect()
    client.ask(f"BEGIN {name} comma no_header 5 id:int,name:text id")
    reply = refusal(lambda: client.upload(name, io.BytesIO(file), chunk_size))
    errors = [error[:2] for error in client.pages("ERRORS", name)]
    return reply, client.ask(f"STATUS {name}"), errors


def long_rows_in_tiny_chunks():
    others = {2: b'2,"nut\n', 15_000: b'15000,bolt 5"\n', 16_000: b"x,bad\n"}
    file = b"".join(others.get(n, b"%d,part %d\n" % (n, n)) for n in range(1, 20_001))
    assert stop_at_long_row("parts", file, 97) == (
        "ERR long_row 2",
        "OK receiving bytes=232783 crc=e46907f4 accepted=14998 rejected=2",
        [(2, "unclosed_quote"), (15_000, "bad_quoting")],
    )

    file = b'1,"a\n' + b"a\n" * 9_999 + b'"\n2,b\nx,bad\n'
    assert stop_at_long_row("lines", file, 3)[:2] == (
        "ERR long_row 1",
        "OK receiving bytes=20005 crc=54468975 accepted=0 rejected=10001",
    )


def long_row_of_the_largest_chunks():
    start = b'1,a\n2,"' + (b"a" * 99 + b"\n") * 30_000 + b'"\r\n'
    reply, status, _ = stop_at_long_row("longest", start + b"\n" * MAX_CHUNK_SIZE, MAX_CHUNK_SIZE)
    assert reply == "ERR long_row 2", reply
    assert status == (
        f"OK receiving bytes={len(start)} crc={zlib.crc32(start):08x} accepted=1 rejected=30001"
    ), status


def most_columns_and_keys():
    columns = ",".join(f"c{at}:text" for at in range(2000))
    keys = " ".join(f"c0+c{at}" for at in range(1, 9))
    file = b"".join(b"%01022d" % number + b",x" * 1999 + b"\n" for number in range(1000))
    status = import_whole(connect(), "wide", f"0 {columns} {keys}", file)
    assert status.endswith("accepted=1000 rejected=0"), status


def many_clients():
    file = b"".join(b"%d,%s\n" % (number % 999, b"a" * 1100) for number in range(1000))

    def upload(client):  # Each import has two clients, who race to send the same file.
        return import_whole(connect(), f"many-{client // 2}", "0 id:int,a:text id", file)

    with ThreadPoolExecutor(50) as pool:
        for status in pool.map(upload, range(50)):
            assert status.endswith("accepted=999 rejected=1"), status


def large_rows_in_little_memory():
    server.restart(STET_MEMORY="256M")
    client = connect()
    import_whole(client, "heavy", "0 a:text", (b"a" * (MAX_ROW_SIZE - 1) + b"\n") * 1000)
    client.ask("COMMIT heavy")
    assert sum(1 for _ in client.pages("ROWS", "heavy")) == 1000

    client.ask("DROP heavy")
    deadline = time.monotonic() + 60
    while "a dropped import has been removed" not in server.log.read_text():
        assert time.monotonic() < deadline, "the sweep didn't finish"
        time.sleep(0.1)


def widest_imports_in_little_memory():
    server.restart(STET_MEMORY="128M")
    client = connect()
    columns = ",".join(f"column{at}:text" for at in range(2000))
    others = len(list_imports(client))
    for number in range(700):
        client.ask(f"BEGIN widest-{number} comma no_header 0 {columns}")
    assert len(list_imports(client)) == others + 700


def clean_shutdown_in_a_sweep():
    server.restart()
    import_most_errors("swept")
    server.restart(STET_MEMORY="128M")
    connect().ask("DROP swept")
    server.process.terminate()
    assert server.process.wait(30) == 0
    server.start()


run_checks(
    large_file_survives_kills,
    largest_rows,
    allowance_for_most_errors,
    long_rows_in_tiny_chunks,
    long_row_of_the_largest_chunks,
    most_columns_and_keys,
    many_clients,
    large_rows_in_little_memory,
    widest_imports_in_little_memory,
    clean_shutdown_in_a_sweep,
    server=server,
)
