#!/usr/bin/env python3
"""Runs the built program on six hives that have each been weighed every minute for two years."""
import datetime
import fcntl
import os
import pty
import select
import struct
import subprocess
import termios
import time

HIVES = ["Aster", "Borage", "Clover", "Dahlia", "Erica", "Fennel"]
DAYS = 730
FIRST_DAY = datetime.date(2024, 1, 1)


def gained_by(minute):
    """Each day 600 g of bees leave, and 720 g come home."""
    return -5 * min(max(minute - 420, 0), 120) + 2 * min(max(minute - 600, 0), 360)


def write_yard():
    day = [(f"{m // 60:02}:{m % 60:02}", gained_by(m)) for m in range(1440)]
    lines = []
    for n in range(DAYS):
        date = str(FIRST_DAY + datetime.timedelta(days=n))
        lines += [f"{date} {clock},{20_000 + 120 * n + grams}\n" for clock, grams in day]
    os.makedirs("yard/hives")
    for hive in HIVES:
        append(hive, "".join(lines))

    # Each hive is counted once, and the yard is fed every night. Only Fennel runs short.
    with open("yard/notes.csv", "w") as notes:
        notes.write("from,to,hive,kind,text\n")
        for hive in HIVES:
            notes.write(f"2024-01-01 09:00,2024-01-01 09:00,{hive},food_count,10 kg\n")
        notes.write("2025-12-30 09:00,2025-12-30 09:00,Fennel,food_count,2 kg\n")
        for n in range(DAYS):
            date = FIRST_DAY + datetime.timedelta(days=n)
            notes.write(f"{date} 22:00,{date} 22:30,,feeding,\n")


def append(hive, text):
    with open(f"yard/hives/{hive}.csv", "a") as log:
        log.write(text)


def wait_for(terminal, text):
    started, output = time.monotonic(), b""
    while text.encode() not in output:
        assert time.monotonic() - started < 60, f"it didn't show {text}, but {output[-2000:]}"
        if select.select([terminal], [], [], 0.2)[0]:
            output += os.read(terminal, 1 << 16)
        else:
            # Only the characters that change are sent, so ask for the whole screen with Ctrl-L.
            os.write(terminal, b"\x0c")
    print(f"{time.monotonic() - started:.2f} s until {text}")


def main():
    write_yard()
    terminal, inner = pty.openpty()
    fcntl.ioctl(inner, termios.TIOCSWINSZ, struct.pack("HHHH", 24, 80, 0, 0))
    program = subprocess.Popen(
        [os.environ["PROGRAM"], "yard"],
        stdin=inner,
        stdout=inner,
        env={**os.environ, "TZ": "UTC0", "TERM": "xterm-256color"},
    )
    try:
        wait_for(terminal, "+240 g")  # The last week has two days.
        wait_for(terminal, "Food: 97,480 g")  # 10 kg, and 120 g on each of 729 days.
        os.write(terminal, b"[")
        wait_for(terminal, "+840 g")
        wait_for(terminal, "Hungry: Fennel")
        os.write(terminal, b"y")
        wait_for(terminal, "+257,040")  # Six hives, for the first 357 days of 2025.
        os.write(terminal, b"w\r")
        wait_for(terminal, "Saved season-2025-12-23.csv")
        with open("yard/season-2025-12-23.csv", newline="") as saved:
            assert saved.readlines()[1:] == [
                f"{hive},2025-12-23,42840,0,0,0,42840,96640,,\n" for hive in HIVES
            ] + [",2025-12-23,257040,0,0,0,257040,,,\n"]

        for hive in HIVES:
            lost = 2000 if hive == "Erica" else 0
            append(hive, "".join(
                f"2025-12-31 12:{m:02},{20_000 + 120 * DAYS - (lost if m > 5 else 0)}\n"
                for m in range(60)
            ))
        wait_for(terminal, "Erica lost 2.0 kg")
    finally:
        program.kill()
        program.wait()


main()
