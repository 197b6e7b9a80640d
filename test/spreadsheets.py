#!/usr/bin/env python3
"""Sends files with options to the built server, by the client's own commands."""
import os
import subprocess
import sys
import time

CLIENT = os.path.join(os.path.dirname(os.path.abspath(__file__)), "..", "client", "table_client.py")
ADDRESS = f"127.0.0.1:{os.environ['PORT']}"
TOKEN = "token-of-ann-0123456789"


def run_client(*words):
    return subprocess.run(
        [sys.executable, CLIENT, ADDRESS, *words],
        env={**os.environ, "TOKEN": TOKEN, "PYTHONUTF8": "1"},
        capture_output=True,
    )


def client(*words):
    done = run_client(*words)
    assert done.returncode == 0, done.stderr
    return done.stdout


def upload(name, terms, file):
    client("BEGIN", name, *terms.split())
    with open("upload.csv", "wb") as saved:
        saved.write(file)
    return client("upload", name, "upload.csv").decode()


def client_converts_windows1252():
    lines = [b"\xeb\x81", b"\xe9" * 512, b"\xe9" * 513, b"\xc3\xa9"]
    terms = "encoding=windows1252 comma no_header 1 name:text name"
    status = upload("t", terms, b"".join(line + b"\n" for line in lines))
    errors = f"row 1: bad_encoding: 'ë\ufffd'\nrow 3: key_too_long name: '{'é' * 200}'\n"
    assert client("errors", "t").decode() == errors

    for text, missing in [("Łódź", "Ł"), ("Zoe\u0308", "\u0308"), (b"Zo\xeb", "\udceb")]:
        failed = run_client("fix", "t", "3", text)
        assert failed.returncode == 1
        assert failed.stderr.decode() == f"Windows-1252 has no {missing!r}, so the row wasn't sent\n"
    assert client("STATUS", "t").decode() == status
    assert run_client("export", "t").stderr == b"ERR not_committed\n"

    client("fix", "t", "1", "Zoë")
    client("COMMIT", "t")
    assert client("rows", "t") == b"Zo\xeb\n" + lines[1] + b"\n\xc3\xa9\n"
    assert client("export", "t").decode() == f"Zoë\n{'é' * 512}\nÃ©\n"


def client_leaves_utf8_alone():
    upload("plain", "semicolon no_header 0 id:int,name:text", "x;Łódź\n".encode())
    assert client("errors", "plain").decode() == "row 1: wrong_type id: 'x;Łódź'\n"
    client("fix", "plain", "1", "1;Łódź")
    client("COMMIT", "plain")
    assert client("export", "plain").decode() == "1,Łódź\n"


server = subprocess.Popen(
    [os.environ["PROGRAM"], "--listen", ADDRESS],
    env={**os.environ, "TOKENS": f"ann:{TOKEN}", "BACKUP_SENT": "none"},
    stdout=subprocess.PIPE,
)
try:
    assert server.stdout.readline().startswith(b"listening"), "the server didn't start"
    for check in [
        client_converts_windows1252,
        client_leaves_utf8_alone,
    ]:
        began = time.monotonic()
        check()
        print(f"{check.__name__}: {time.monotonic() - began:.1f} s", flush=True)
finally:
    server.kill()
