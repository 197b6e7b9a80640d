#!/usr/bin/env python3
"""Runs the client against a stand-in server that hangs up partway through a page of rows."""
import socket
import sys
import threading

sys.dont_write_bytecode = True
from harness import Client


def rows_before_hanging_up(reply):
    def serve():
        connection, _ = listener.accept()
        listener.close()
        with connection, connection.makefile("rb") as requests:
            for answer in [b"OK\n", b"OK 1\n", reply]:
                requests.readline()
                connection.sendall(answer)

    with socket.create_server(("127.0.0.1", 0)) as listener:
        threading.Thread(target=serve, daemon=True).start()
        rows = []
        try:
            for row in Client(*listener.getsockname(), "token").pages("ERRORS", "parts"):
                rows.append(row)
        except ConnectionError:
            return rows
    raise AssertionError("the lost connection wasn't reported")


# Wherever a page is cut, the client gives just the rows that arrived whole.
ROWS = [(2, "wrong_type id", b'x,"a\nb"'), (3, "cell_count 1", b""), (10, "", b"1,nut")]
page, ends = b"OK 3\n", []
for number, reason, text in ROWS:
    page += f"{number} {len(text)} {reason}".strip().encode() + b"\n" + text + b"\n"
    ends.append(len(page))

for cut in range(len(page) + 1):
    whole = [row for row, end in zip(ROWS, ends) if end <= cut]
    assert rows_before_hanging_up(page[:cut]) == whole, f"cut after {page[:cut]}"

assert rows_before_hanging_up(b"OK 1\n2 9\n1,1250") == []
