#!/usr/bin/env python3
"""Runs the client against a stand-in server that hangs up partway through a page of rows."""
import os
import socket
import sys
import threading

sys.dont_write_bytecode = True
sys.path.insert(0, os.path.join(os.path.dirname(os.path.abspath(__file__)), "..", "client"))
from table_client import Client


def rows_before_hanging_up(reply):
    def serve():
        connection, _ = listener.accept()
        with connection, connection.makefile("rb") as requests:
            for answer in [b"OK\n", reply]:
                requests.readline()
                connection.sendall(answer)

    with socket.create_server(("127.0.0.1", 0)) as listener:
        threading.Thread(target=serve, daemon=True).start()
        rows = []
        try:
            for row in Client(*listener.getsockname(), "token").pages("ERRORS", "parts"):
                rows.append(row)
        except ConnectionError:
            return rows
    raise AssertionError("the lost connection wasn't reported")


assert rows_before_hanging_up(b"OK 1\n2 9\n1,1250") == []
