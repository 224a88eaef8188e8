#!/usr/bin/env python3
"""Checks that the built program's quick readers agree with its plain ones, however books are laid out.

The Stet tests run vector code a lane at a time, so this is what checks the real instructions on
real cores. The quick readers give up unless the header is on the first line, so a blank line before
it makes the program use its plain ones.
"""
import datetime
import os
import random
import subprocess
import tempfile

HEADER = ["date", "agent", "delivered", "returned", "arrived"]
rng = random.Random(3)
IDS = [f"LUCKNOW-{n}" if n % 400 == 399 else f"A{n}" for n in range(1300)]
AGENTS = "agent,name,district,van\n" + "".join(
    f"{id},{'स्टॉल ' * 40}{n},D{n % 5},V{n % 70}\n" for n, id in enumerate(IDS)
)
MARKETS = "district,day\nD0,monday\nD1,friday\nD1,2026-01-07\nD2,2026-02-11\n"


def any_row(date, id, usual):
    delivered = 10 * rng.randint(1 + usual // 20, 1 + usual // 7)
    returned = max(delivered - round(rng.gauss(usual, usual / 8)), 0)
    rare = [["", "", "no"], [delivered, delivered, "no"], [delivered, "", ""], [delivered, returned, "yes"]]
    rare.append([delivered, delivered, ""])  # The shop was shut.
    return [date, id, *(rng.choice(rare) if rng.random() < 0.05 else [delivered, returned, ""])]


def text_of(rows, ending="\n"):
    return "".join(",".join(map(str, row)) + ending for row in rows)


def run(deliveries, plainly=False, agents=AGENTS):
    with tempfile.TemporaryDirectory(dir=".") as folder:
        for name, text in [("agents", agents), ("markets", MARKETS), ("deliveries", deliveries)]:
            with open(f"{folder}/{name}.csv", "wb") as out:
                out.write(("\n" + text if plainly else text).encode())
        done = subprocess.run([os.environ["PROGRAM"], "demand", folder], capture_output=True, timeout=60)
        return done.returncode, done.stdout, done.stderr.decode()


usuals = [round(10 ** rng.uniform(1, 4.2)) for _ in IDS]
dates = [datetime.date(2026, 1, 1) + datetime.timedelta(offset) for offset in range(150)]
rows = [any_row(date, id, usual) for date in dates for id, usual in zip(IDS, usuals)]

expected = run(text_of([HEADER, *rows]), plainly=True)
assert expected[0] == 0 and expected[1].count(b"\n") == 1 + len(IDS), expected[2]
layouts = {
    "by date": text_of([HEADER, *rows]),
    "CR LF, with no last ending": text_of([HEADER, *rows], "\r\n").rstrip(),
    "missed vans left out": text_of([HEADER, *(row for row in rows if row[4] != "no")]),
    "by agent": text_of([HEADER, *sorted(rows, key=lambda row: row[1])]),
    "shuffled": text_of([HEADER, *rng.sample(rows, len(rows))]),
    "other columns": text_of([*reversed(row), "note"] for row in [HEADER, *rows]),
    "quoted": text_of([f'"{cell}"' for cell in row] for row in [HEADER, *rows]),
    "notes of two lines": text_of([*row, '"a\nb"'] for row in [HEADER, *rows]),
}
for name, text in layouts.items():
    assert run(text) == expected, name

# More days than a tally can count, for so few agents that every day gets a page.
few = "agent,name,district,van\n" + "".join(f"A{n},,D{n},V\n" for n in range(5))
ages = [datetime.date(1800, 1, 1) + datetime.timedelta(offset) for offset in range(100_000)]
text = text_of([HEADER, *([date, f"A{n}", 50, n, ""] for date in ages for n in range(5))])
found = run(text, agents=few)
assert found[0] == 0 and found == run(text, plainly=True, agents=few), found

# Two ditto marks are in one piece of the file, and then far apart.
for last in (100_001, 150_000):
    noted = [[*row, '"' if at in (99_999, last) else ""] for at, row in enumerate([HEADER, *rows])]
    code, output, message = run(text_of(noted))
    assert (code, output) == (1, b"") and "deliveries.csv, line 100000: a quote" in message, message

repeated = run(text_of([HEADER, *rows, rows[20]]))
assert repeated == (1, b"", 'copies: deliveries.csv: agent "A20" has two rows for 2026-01-01\n'), repeated

rows[100_000][2:] = [50, 51, ""]
message = "copies: deliveries.csv, line 100002: 51 copies were returned, but only 50 were delivered\n"
assert run(text_of([HEADER, *rows])) == (1, b"", message)
