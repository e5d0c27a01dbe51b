#!/usr/bin/env python3
"""Has Python trace every exercise, and types its answers into the built program.

The pseudocode is nearly Python, which makes Python a reference that shares no code with ours. This
then does the same on top of a long history, with one very long table, and with the largest set.
"""
import fcntl
import json
import os
import pty
import select
import struct
import subprocess
import sys
import termios
import time
from pathlib import Path

EXERCISES = sorted((Path(__file__).resolve().parent.parent / "exercises").iterdir())
LETTERS = "abcdefghijklmnoprstuvwxyz"
PROGRESS = Path("trace-results/amina.json")
SUMMARY = Path("trace-results/amina.txt")


def keys_for(start, *lines):
    variables = {}
    exec(start.removeprefix("start ").replace(", ", "; "), {}, variables)

    source, numbers = [], {}
    for line in lines:
        opens_block = line.split()[0] in ("if", "else", "while")
        source.append(line.replace(" div ", " // ").replace(" mod ", " % ") + ":" * opens_block)
        if line.strip() != "else":
            numbers[len(source)] = len(numbers) + 1

    # Python reports a line before it runs, so its values are those at the next report.
    events = []

    def record(frame, event, _):
        if event in ("line", "return"):
            events.append((frame.f_lineno, list(variables.values())))
        return record

    code = compile("\n".join(source), "exercise", "exec")
    sys.settrace(record)
    exec(code, {}, variables)
    sys.settrace(None)

    rows = [[numbers[line], *values] for (line, _), (_, values) in zip(events, events[1:])]
    return "".join(f"{cell}\r" for row in rows for cell in row) + "e\r"


def play(keys, *options):
    """Types the keys on a phone-sized terminal, and returns the summary."""
    ours, theirs = pty.openpty()
    fcntl.ioctl(theirs, termios.TIOCSWINSZ, struct.pack("HHHH", 18, 30, 0, 0))
    child = subprocess.Popen(
        [os.environ["PROGRAM"], "Amina", *options],
        stdin=theirs, stdout=theirs, stderr=theirs, start_new_session=True,
        env={**os.environ, "TERM": "xterm"},
    )
    os.set_blocking(ours, False)
    began, shown, unsent = time.monotonic(), b"", keys.encode()
    try:
        while child.poll() is None:
            assert time.monotonic() - began < 120, "it didn't end"
            may_type = unsent and b"Countdown" in shown
            readable, writable, _ = select.select([ours], [ours] if may_type else [], [], 0.1)
            if readable:
                shown += os.read(ours, 1 << 16)
            if writable:
                unsent = unsent[os.write(ours, unsent[:256]):]
    finally:
        child.kill()

    assert child.returncode == 0, shown[-500:]
    print(f"{len(keys)} keys took {time.monotonic() - began:.1f} s")
    return SUMMARY.read_text()


# A set that's refused leaves nothing behind, not even the folder.
Path("bad.txt").write_text("set Bad\nexercise Countdown\nstart x = 2\nx = z\n")
for options in (["--check"], ["Amina", "--set"]):
    for file in ("bad.txt", "gone/set.txt"):
        refusal = subprocess.run([os.environ["PROGRAM"], *options, file], capture_output=True)
        assert refusal.returncode == 1 and refusal.stderr.startswith(f"{file}:".encode()), refusal
        assert not SUMMARY.parent.exists()

count = len(EXERCISES)
every_exercise = "".join(
    f"{letter}{keys_for(*path.read_text().splitlines()[1:])}q"
    for letter, path in zip(LETTERS, EXERCISES)
)
summary = play(every_exercise + "q")
assert f"With no mistake or hint: {count}\n" in summary, summary
assert summary.count("Carried forward: 0\n") == count, summary

# An n that has gone past 0 keeps "Sum of digits" looping, since -1 div 10 is -1.
passes = "".join(f"1 -1   2  9  3   {9 * done} 4    " for done in range(1, 251))
summary = play(f"l{passes}e qq")
assert "Steps: 1000 (real run: 13)" in summary, summary[:600]
assert "Fresh mistakes: 1\n    Step 1: n -1, not 254\n" in summary, summary[:600]

# Years of daily practice.
reports = json.loads(PROGRESS.read_text())["reports"]
history = [{**reports[at % len(reports)], "id": f"old-{at}"} for at in range(3000)]
PROGRESS.write_text(json.dumps({"reports": history}))
assert f"Attempts: {3000 + count}\n" in play(every_exercise + "q")

# The largest set has 14 exercises, each with five starts that take 50 steps.
starts = [f"start n = 12, total = {total}, other = -9999" for total in (-9000, -7, 0, 100, 9000)]
code = [
    "while n > 0",
    "  if total mod 3 == n mod 2",
    "    total = total + n * 3",
    "  else",
    "    other = other div -2",
    "  n = n - 1",
    "total = total + other",
]
titles = [f"Countdown {number}" for number in range(14)]
lines = [line for title in titles for line in (f"exercise {title}", *starts, *code)]
Path("largest.txt").write_text("\n".join(["set Largest", *lines]))
keys = "".join(f"{letter}{keys_for(start, *code)}q" for letter in LETTERS[:14] for start in starts)
PROGRESS.unlink()
SUMMARY.unlink()
summary = play(keys + "q", "--set", "largest.txt")
assert "Attempts: 70\nLargest: 14 of 14 finished\n" in summary, summary[:600]
assert summary.count("Steps: 50 (real run: 50)\n  Right cells: 201\n") == 70, summary[:600]
