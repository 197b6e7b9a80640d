#!/usr/bin/env python3
"""A small client for the table import server. It reads its token from TOKEN.

    table_client.py HOST:PORT upload NAME FILE    sends the file, or the rest of it
    table_client.py HOST:PORT fix NAME ROW TEXT   replaces a rejected row
    table_client.py HOST:PORT errors NAME         prints every error
    table_client.py HOST:PORT rows NAME           prints a committed table as it was sent
    table_client.py HOST:PORT export NAME         prints it in the standard form
    table_client.py HOST:PORT WORD...             sends BEGIN, STATUS, ALLOW, COMMIT, DROP or LIST
"""
import os
import socket
import sys
import zlib

MAX_CHUNK_SIZE = 1 << 20
TOO_LONG_SHOWN = 200  # How many bytes of a too_long row are printed.


class Refused(Exception):
    """The server replied with this ERR line."""


class NotSent(Exception):
    """The text can't be written in the import's encoding, so the server never saw it."""


class Client:
    def __init__(self, host, port, token):
        self.address, self.token = (host, port), token
        self.connect()

    def connect(self):
        self.socket = socket.create_connection(self.address, timeout=120)
        self.replies = self.socket.makefile("rb")
        self.ask(f"AUTH {self.token}")

    def read_line(self):
        line = self.replies.readline()
        if not line.endswith(b"\n"):
            raise ConnectionError("the server closed the connection")
        return line[:-1].decode()

    def read_text(self, size):
        text = self.replies.read(size + 1)  # A line feed follows it.
        if len(text) <= size:
            raise ConnectionError("the server closed the connection")
        return text[:-1]

    def read_row(self):
        number, size, *reason = self.read_line().split()
        return int(number), " ".join(reason), self.read_text(int(size))

    def ask(self, line, payload=b""):
        self.socket.sendall(line.encode() + b"\n" + payload)
        reply = self.read_line()
        if not reply.startswith("OK"):
            raise Refused(reply)
        return reply

    def ask_or_resend(self, line, payload=b""):
        """If the connection has been closed, as an idle one is, this opens another and sends the
        request once more. So it's only for requests that can safely arrive twice."""
        try:
            return self.ask(line, payload)
        except ConnectionError:
            self.replies.close()
            self.socket.close()
            self.connect()
            return self.ask(line, payload)

    def status(self, name):
        return dict(word.split("=") for word in self.ask_or_resend(f"STATUS {name}").split()[2:])

    def is_windows1252(self, name):
        return self.status(name).get("encoding") == "windows1252"

    def upload(self, name, file, chunk_size=MAX_CHUNK_SIZE):
        """Sends the part of a binary file that the server doesn't have, and ends it."""
        received = int(self.status(name)["bytes"])
        offset = crc = 0
        while chunk := file.read(chunk_size):
            crc = zlib.crc32(chunk, crc)
            if offset + len(chunk) > received:
                self.ask_or_resend(f"CHUNK {name} {offset} {len(chunk)} {crc:08x}", chunk)
            offset += len(chunk)
        return self.ask_or_resend(f"END {name} {offset} {crc:08x}")

    def fix(self, name, number, row):
        return self.ask(f"FIX {name} {number} {len(row)} {zlib.crc32(row):08x}", row)

    def serial(self, name):
        return self.ask(f"SERIAL {name}").split()[1]

    def pages(self, command, name, serial=None):
        """Yields the number, the reason and the text of each row of ERRORS, ROWS or EXPORT. They're
        all of the import with this serial, or else of the one that has the name at the start."""
        after, serial = 0, serial or self.serial(name)
        while count := int(self.ask_or_resend(f"{command} {name} {after} {serial}").split()[1]):
            # The caller may wait for longer than the server would, so the page is read first.
            rows = []
            try:
                for _ in range(count):
                    rows.append(self.read_row())
            finally:
                # If the page is cut off, the caller gets its whole rows, and then the error.
                yield from rows
            after, _, _ = rows[-1]


def to_windows1252(text):
    try:
        return text.encode("cp1252")
    except UnicodeEncodeError as error:
        raise NotSent(f"Windows-1252 has no {text[error.start]!r}, so the row wasn't sent")


def quote_row(text, reason, encoding):
    shown, mark = (text[:TOO_LONG_SHOWN], " (cut short)") if reason == "too_long" else (text, "")
    return repr(shown.decode(encoding, errors="replace")) + mark


def run(client, words):
    match words:
        case ["upload", name, path]:
            with open(path, "rb") as file:
                print(client.upload(name, file))
        case ["fix", name, number, text]:
            encode = to_windows1252 if client.is_windows1252(name) else os.fsencode
            print(client.fix(name, number, encode(text)))
        case ["errors", name]:
            serial = client.serial(name)  # First, so that the encoding is of the same import.
            encoding = "cp1252" if client.is_windows1252(name) else "utf-8"
            for number, reason, text in client.pages("ERRORS", name, serial):
                print(f"row {number}: {reason}: {quote_row(text, reason, encoding)}")
        case ["rows" | "export" as listing, name]:
            for _, _, text in client.pages(listing.upper(), name):
                sys.stdout.buffer.write(text + b"\n")
        case ["LIST"]:
            for _ in range(int(client.ask("LIST").split()[1])):
                print(client.read_line())
        case _:
            print(client.ask(" ".join(words)))


if __name__ == "__main__":
    if len(sys.argv) < 3 or "TOKEN" not in os.environ:
        sys.exit(__doc__)
    host, _, port = sys.argv[1].rpartition(":")
    try:
        run(Client(host, int(port), os.environ["TOKEN"]), sys.argv[2:])
    except (Refused, NotSent, OSError) as error:
        sys.exit(str(error))
