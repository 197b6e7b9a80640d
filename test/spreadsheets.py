#!/usr/bin/env python3
"""Sends files with options to the built server, by the client's own commands."""
import csv
import datetime
import io
import os
import random
import sys

sys.dont_write_bytecode = True
from harness import MAX_ROW_SIZE, client, run_checks, try_client, upload

ROWS = int(os.environ.get("ROWS", 100_000))


def client_converts_windows1252():
    lines = [b"\xeb\x81", b"\xe9" * 512, b"\xe9" * 513, b"\xc3\xa9"]
    terms = "encoding=windows1252 comma no_header 1 name:text name"
    status = upload("t", terms, b"".join(line + b"\n" for line in lines))
    errors = f"row 1: bad_encoding: 'ë\ufffd'\nrow 3: key_too_long name: '{'é' * 513}'\n"
    assert client("errors", "t").decode() == errors

    for text, missing in [("Łódź", "Ł"), ("Zoe\u0308", "\u0308"), (b"Zo\xeb", "\udceb")]:
        failed = try_client("fix", "t", "3", text)
        assert failed.returncode == 1
        assert failed.stderr.decode() == f"Windows-1252 has no {missing!r}, so the row wasn't sent\n"
    assert client("STATUS", "t").decode() == status
    assert try_client("export", "t").stderr == b"ERR not_committed\n"

    client("fix", "t", "1", "Zoë")
    client("COMMIT", "t")
    assert client("rows", "t") == b"Zo\xeb\n" + lines[1] + b"\n\xc3\xa9\n"
    assert client("export", "t").decode() == f"Zoë\n{'é' * 512}\nÃ©\n"


def client_leaves_utf8_alone():
    upload("plain", "semicolon no_header 0 id:int,name:text", "x;Łódź\n".encode())
    assert client("errors", "plain").decode() == "row 1: wrong_type id: 'x;Łódź'\n"
    client("fix", "plain", "1", "1;Łódź")
    client("COMMIT", "plain")
    assert client("export", "plain").decode() == "1,Łódź\n"


def client_changes_the_allowance():
    file = b"id,name\n1,nut\n2,bolt\nTotal,2\n"
    status = upload("totals", "comma header 0 id:int,name:text id", file)
    assert try_client("COMMIT", "totals").stderr == b"ERR over_allowance\n"
    assert client("ALLOW", "totals", "1").decode() == status
    client("COMMIT", "totals")
    assert client("rows", "totals") == b"1,nut\n2,bolt\n"
    assert b"ALLOW" in try_client().stderr


def as_csv(rows, **style):
    text = io.StringIO()
    csv.writer(text, **style).writerows(rows)
    return text.getvalue()


def large_file_in_each_style():
    """Python writes the dates, the numbers, the quotes and the encoding, on both sides."""
    rng = random.Random(1)
    chars = bytes(range(1, 256)).decode("cp1252", errors="ignore").replace("\r", "")
    standard, american, german = [], [], []
    swap_marks = str.maketrans(",.", ".,")
    for number in range(1, ROWS + 1):
        name = "".join(rng.choices(chars, k=12))
        day = datetime.date(1900, 1, 1) + datetime.timedelta(rng.randrange(80_000))
        price = rng.randrange(-10**9, 10**9) / 10 ** rng.randrange(9)
        standard.append([number, name, day.isoformat(), f"{price:.2f}"])
        count, total = f"{number:,}", f"{price:,.2f}"
        american.append([count, name, f"{day.month}/{day.day}/{day.year}", total])
        count, total = count.translate(swap_marks), total.translate(swap_marks)
        german.append([count, name, f"{day:%d.%m.%Y}", total])

    for name, terms, file in [
        ("american", "dates=mdy numbers=1,234.5 comma", as_csv(american).encode()),
        (
            "german",
            "encoding=windows1252 dates=dmy numbers=1.234,5 semicolon",
            as_csv(german, delimiter=";").encode("cp1252"),
        ),
    ]:
        status = upload(name, f"{terms} no_header 0 id:int,name:text,day:date,sum:decimal id", file)
        assert f"accepted={ROWS} rejected=0" in status, status
        client("COMMIT", name)
        assert client("export", name).decode() == as_csv(standard, lineterminator="\n")


def largest_exports():
    widest = ",".join(f"c{at}:date" for at in range(2000))
    groups = (MAX_ROW_SIZE - 2) // 4
    for name, columns, sent, exported, count in [
        ("euros", "a:text", "€" * (MAX_ROW_SIZE - 1), "€" * (MAX_ROW_SIZE - 1), 20),
        ("digits", "a:decimal", "1" + ".000" * groups, "1" + "000" * groups, 20),
        ("widest", widest, ";".join(["1.2.2027"] * 2000), ",".join(["2027-02-01"] * 2000), 200),
    ]:
        terms = f"encoding=windows1252 dates=dmy numbers=1.234,5 semicolon no_header 0 {columns}"
        upload(name, terms, f"{sent}\n".encode("cp1252") * count)
        client("COMMIT", name)
        assert client("export", name).decode() == f"{exported}\n" * count


run_checks(
    client_converts_windows1252,
    client_leaves_utf8_alone,
    client_changes_the_allowance,
    large_file_in_each_style,
    largest_exports,
)
