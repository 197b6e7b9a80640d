"""What the scripts share: the built server, the client's commands and a relay between them."""
import contextlib
import os
import pathlib
import select
import socket
import subprocess
import sys
import threading
import time
import zlib

sys.path.insert(0, os.path.join(os.path.dirname(os.path.abspath(__file__)), "..", "client"))
import table_client
from table_client import MAX_CHUNK_SIZE, Client, Refused

PORT = int(os.environ["PORT"])
TOKEN = "token-of-ann-0123456789"
MAX_ROW_SIZE = 256 << 10


class Server:
    """The built server, which runs within a `with`. Settings are environment variables."""

    def __init__(self, data="data", **settings):
        self.data, self.settings = data, settings
        self.log = pathlib.Path("server.log")

    def __enter__(self):
        self.log.write_text("")
        self.start()
        return self

    def __exit__(self, *_):
        self.kill()
        sys.stderr.write(self.log.read_text())

    def start(self, **extra_settings):
        settings = {"TOKENS": f"ann:{TOKEN}", "BACKUP_SENT": "none", **self.settings}
        with self.log.open("a") as log:
            self.process = subprocess.Popen(
                [os.environ["PROGRAM"], "--listen", f"127.0.0.1:{PORT}", "--data", self.data],
                env={**os.environ, **settings, **extra_settings},
                stdout=subprocess.PIPE,
                stderr=log,
            )
        if not self.process.stdout.readline().startswith(b"listening"):
            self.kill()
            raise AssertionError(f"the server didn't start: {self.log.read_text()}")

    def kill(self):
        self.process.kill()
        self.process.wait()

    def restart(self, **extra_settings):
        self.kill()
        self.start(**extra_settings)


def run_checks(*checks, server=None):
    """Runs and times the checks, on one server. Pass that in if a check has to restart it."""
    with server or Server():
        for check in checks:
            began = time.monotonic()
            check()
            print(f"{check.__name__}: {time.monotonic() - began:.1f} s", flush=True)


def connect():
    """Returns a connection in this process, for a check that makes its own requests."""
    return Client("127.0.0.1", PORT, TOKEN)


def start_client(*words, port=PORT):
    """Starts one of the client's commands, and returns its process without waiting."""
    return subprocess.Popen(
        [sys.executable, table_client.__file__, f"127.0.0.1:{port}", *words],
        env={**os.environ, "TOKEN": TOKEN, "PYTHONUTF8": "1"},
        stdin=subprocess.PIPE,
        stdout=subprocess.PIPE,
        stderr=subprocess.PIPE,
    )


def finish(started):
    """Waits for a command that was started, and returns its exit code and its two outputs."""
    printed, complaint = started.communicate()
    return subprocess.CompletedProcess(started.args, started.returncode, printed, complaint)


def try_client(*words):
    """Runs a command that may fail, and returns what `finish` does."""
    return finish(start_client(*words))


def client(*words):
    """Runs a command that has to succeed, and returns what it printed."""
    done = try_client(*words)
    assert done.returncode == 0, done.stderr
    return done.stdout


def upload(name, terms, file):
    client("BEGIN", name, *terms.split())
    with open("upload.csv", "wb") as saved:
        saved.write(file)
    return client("upload", name, "upload.csv").decode()


def send_start(name, start):
    """Sends the start of a file, and tries each chunk just once."""
    sender, crc = connect(), 0
    for offset in range(0, len(start), MAX_CHUNK_SIZE):
        chunk = start[offset:offset + MAX_CHUNK_SIZE]
        crc = zlib.crc32(chunk, crc)
        sender.ask(f"CHUNK {name} {offset} {len(chunk)} {crc:08x}", chunk)


class Relay:
    """Passes connections on to the server, and ends them as it does idle ones, but when it's told
    to. So no test has to wait five minutes. It calls `before_request` whenever a client sends."""

    def __init__(self, before_request=lambda: None):
        self.before_request = before_request
        self.listener = socket.create_server(("127.0.0.1", 0))
        self.port = self.listener.getsockname()[1]
        self.clients = []
        self.has_replied = threading.Event()
        threading.Thread(target=self.accept, daemon=True).start()

    def accept(self):
        with contextlib.suppress(OSError):
            while True:
                self.clients.append(self.listener.accept()[0])
                threading.Thread(target=self.pass_on, args=self.clients[-1:], daemon=True).start()

    def pass_on(self, near):
        with contextlib.suppress(OSError), near:
            with socket.create_connection(("127.0.0.1", PORT)) as far:
                while True:
                    [source, *_], _, _ = select.select([near, far], [], [])
                    if not (data := source.recv(1 << 16)):
                        return
                    if source is near:
                        self.before_request()
                    (far if source is near else near).sendall(data)
                    if source is far:
                        self.has_replied.set()

    def hang_up(self):
        for near in self.clients:
            with contextlib.suppress(OSError):
                near.shutdown(socket.SHUT_RDWR)

    def stop(self):
        self.listener.shutdown(socket.SHUT_RDWR)
        self.hang_up()
