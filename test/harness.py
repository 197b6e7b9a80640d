"""For the scripts that run the client's own commands on the built server."""
import os
import subprocess
import sys
import time

CLIENT = os.path.join(os.path.dirname(os.path.abspath(__file__)), "..", "client", "table_client.py")
PORT = int(os.environ["PORT"])
TOKEN = "token-of-ann-0123456789"
MAX_ROW_SIZE = 256 << 10


def start_client(*words, port=PORT):
    return subprocess.Popen(
        [sys.executable, CLIENT, f"127.0.0.1:{port}", *words],
        env={**os.environ, "TOKEN": TOKEN, "PYTHONUTF8": "1"},
        stdin=subprocess.PIPE,
        stdout=subprocess.PIPE,
        stderr=subprocess.PIPE,
    )


def finish(started):
    printed, complaint = started.communicate()
    return subprocess.CompletedProcess(started.args, started.returncode, printed, complaint)


def run_client(*words):
    return finish(start_client(*words))


def client(*words):
    done = run_client(*words)
    assert done.returncode == 0, done.stderr
    return done.stdout


def upload(name, terms, file):
    client("BEGIN", name, *terms.split())
    with open("upload.csv", "wb") as saved:
        saved.write(file)
    return client("upload", name, "upload.csv").decode()


def run_checks(*checks):
    server = subprocess.Popen(
        [os.environ["PROGRAM"], "--listen", f"127.0.0.1:{PORT}"],
        env={**os.environ, "TOKENS": f"ann:{TOKEN}", "BACKUP_SENT": "none"},
        stdout=subprocess.PIPE,
    )
    try:
        assert server.stdout.readline().startswith(b"listening"), "the server didn't start"
        for check in checks:
            began = time.monotonic()
            check()
            print(f"{check.__name__}: {time.monotonic() - began:.1f} s", flush=True)
    finally:
        server.kill()
