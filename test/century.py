#!/usr/bin/env python3
"""Browses a century of weekly issues, and enormous articles, in the built program.

It prints how long each screen took, and fails if one doesn't appear.
"""
import datetime
import fcntl
import filecmp
import os
import pty
import random
import re
import select
import signal
import struct
import subprocess
import termios
import time

ARTICLES_PER_ISSUE = 20
PHRASES = ["yesterday", "next Friday", "on Monday", "last week", "on the third of last month",
           "in March", "on Jan. 14", "two years ago"]
COMMON = "the the the of of and a to in on was will for at by Mr. council’s one last day".split()
DOWN, ENTER, LEFT, REDRAW = "\x1b[B", "\r", "\x1b[D", "\x0c"

rng = random.Random(1)
words = ["".join(rng.choices("abcdefghilmnoprstu", k=rng.randint(3, 9))) for _ in range(50_000)]
words += COMMON * 2_500
paragraphs = [" ".join(rng.choices(words, k=60)) + f" {rng.choice(PHRASES)}.\n\n" for _ in range(5_000)]


def write_century():
    os.mkdir("century")
    day = datetime.date(1926, 1, 7)
    while day.year < 2026:
        with open(f"century/{day}.txt", "w", encoding="utf-8") as issue:
            for number in range(ARTICLES_PER_ISSUE):
                issue.write(f"Published: {day}\nItem {number}\n" + "".join(rng.choices(paragraphs, k=4)))
        day += datetime.timedelta(days=7)
    with open("century/needle.txt", "w") as needle:
        needle.write("Published: 1928-03-01\nZeppelin Seen\nIt passed over yesterday.\n")


def letters(output):
    return re.sub(rb"\x1b\[[0-9;?]*[A-Za-z]|\s", b"", output)


def start(path, steps, *options):
    pid, terminal = pty.fork()
    if pid == 0:
        fcntl.ioctl(0, termios.TIOCSWINSZ, struct.pack("HHHH", 24, 80, 0, 0))
        os.execv(os.environ["PROGRAM"], ["past-years", path, "--week", "2027-01-08", *options])

    for keys, expected in steps:
        began, output = time.monotonic(), b""
        # The program only sends what has changed, unless it's asked to redraw.
        os.write(terminal, (keys + REDRAW if keys else "").encode())
        while letters(expected.encode()) not in letters(output):
            assert select.select([terminal], [], [], 120)[0], f"{expected} wasn't shown: {output}"
            output += os.read(terminal, 1 << 16)
        print(f"{time.monotonic() - began:6.2f} s  {expected}")
    return pid, terminal


def browse(path, steps, *options):
    pid, terminal = start(path, steps, *options)
    os.write(terminal, b"q")
    try:
        while os.read(terminal, 1 << 16):
            pass
    except OSError:  # This is how a terminal reports that the program has ended.
        pass
    assert os.waitpid(pid, 0)[1] == 0


write_century()
browse("century", [
    ("", "100 years ago"),
    (DOWN * 2 + ENTER, "Fri  7 Jan"),
    (ENTER, "Later reports"),
    (LEFT * 2, "for the week of"),
    ("/zeppelin", "Zeppelin Seen"),
    (ENTER + DOWN * 3 + ENTER * 3, "Wednesday 29 February 1928"),
])

# The lock and the kill are the system's own here.
pid, _ = start("century", [
    ("", "100 years ago"),
    (DOWN * 2 + ENTER * 2 + ("k" + DOWN) * 10, "Kept"),
    (LEFT * 2 + "d", "column-2027-01-04.txt"),
], "--desk", "desk")
second = subprocess.run([os.environ["PROGRAM"], "century/needle.txt", "--desk", "desk"], capture_output=True)
assert second.returncode == 1 and b"in use" in second.stderr, second
os.kill(pid, signal.SIGKILL)
os.waitpid(pid, 0)
browse("century/needle.txt", [("", "marks aren't in use")], "--desk", "desk")
browse("century", [("", "100 years ago"), ("d", "column-2027-01-04-2.txt")], "--desk", "desk")
assert filecmp.cmp("desk/column-2027-01-04.txt", "desk/column-2027-01-04-2.txt", shallow=False)

with open("long.txt", "w", encoding="utf-8") as long:
    long.write("Published: 1927-01-06\nThe Whole Year\n" + "".join(paragraphs) + "The end of it all.")
browse("long.txt", [
    ("", "100 years ago"),
    (DOWN * 2 + ENTER * 3, "long.txt, line 1"),
    ("\x1b[F", "→"),
])
browse("long.txt", [
    ("", "100 years ago"),
    (DOWN * 2 + ENTER + DOWN * 2 + ENTER + "s", "Settled by you"),
    ("k", "Kept"),
    (LEFT + "d", "column-2027-01-04-3.txt"),
], "--desk", "desk")

# Each item of a list that never ends makes the reader look ahead.
with open("lists.txt", "w", encoding="utf-8") as lists:
    lists.write("Published: 1927-01-06\nTimetables\n" + "Friday, " * 50_000 + "Jan. 7, " * 5_000)
browse("lists.txt", [("", "Timetables")])

# So does each span, and each mark that may stand for "and".
runs = ["Monday-Tuesday, ", "Monday to Friday and ", "Friday-", "Friday & ", "Jan. 7-", "the 7th to ",
        "Jan. 30 to Feb. 2, ", "in 1851, on March 4 ", "March, April and ", "today or ",
        "Jan. 1, 4, 9, ", "Friday (", "March 4, 2 years ago, ", "was March 4 ", "Friday at 8, ",
        "two days before ", "Jan. 7--", "a week from Jan. 10 to ", "last week, on Friday, ", "be\xad",
        "Dec. 30, 1901, to March 2, "]
with open("runs.txt", "w", encoding="utf-8") as lists:
    lists.write("Published: 1927-01-06\nCalendars\n" + "\n\n".join(run * 20_000 for run in runs))
browse("runs.txt", [
    ("", "Calendars"),
    (DOWN * 2 + ENTER * 2 + "s", "Settled by you"),
    ("k", "Kept"),
    (LEFT + "d", "column-2027-01-04-4.txt"),
], "--desk", "desk")

# So does each number of a list, each time of day, and each phrase that an opening may reach.
starts = [("On the", " 2nd and"), ("In March", " 5, 10,"), ("Friday", " at 8,"), ("Friday at", " 1,"),
          ("It is", " Friday - Jan. 21,"), ("It is", " Friday the 21st and"), ("It will be", " opened and"),
          ("About ten years ago it is", " Jan. 4 to Jan. 9,"), ("Next week it is", " Monday to Friday,"),
          ("Last month it met on", " the 3rd and"), ("That year on", " Jan. 4,"), ("In", " the year of")]
with open("openings.txt", "w", encoding="utf-8") as lists:
    lists.write("Published: 1927-01-06\nOpenings\n" + "\n\n".join(words + run * 20_000 for words, run in starts))
browse("openings.txt", [
    ("", "Openings"),
    (DOWN * 2 + ENTER + DOWN * 2 + ENTER + "s", "Settled by you"),
], "--desk", "desk")

# One word that's broken on every line, and then a great many broken words and phrases.
with open("narrow.txt", "w", encoding="utf-8") as narrow:
    narrow.write("Published: 1927-01-06\nNarrow\nIt was to-\nday.\n\n")
    for hyphen in "-\u2010\xad":
        narrow.write(f"la{hyphen}\n" * 100_000 + "st.\n\n")
    narrow.write("The wool\u2010\nen mill shut to-\nday. " * 100_000)
browse("narrow.txt", [
    ("", "Narrow"),
    ("/woolen lalala" + ENTER + DOWN * 2 + ENTER * 2 + "k", "Kept"),
    (ENTER, "It was today."),
    ("\x1b[F", "today →"),
    (LEFT * 2 + "d", "column-2027-01-04.txt"),
], "--desk", "narrow-desk")
with open("narrow-desk/column-2027-01-04.txt", encoding="utf-8") as draft:
    assert draft.read().count("The woolen mill shut today.") == 100_000
