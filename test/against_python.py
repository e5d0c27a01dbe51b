#!/usr/bin/env python3
"""Has Python trace every exercise, and types its answers into the built program.

The pseudocode is nearly Python, which makes Python a reference that shares no code with ours. This
then does the same on top of a long history, and with one very long table.
"""
import fcntl
import json
import os
import pty
import select
import struct
import subprocess
import sys
import termios
import time
from pathlib import Path

EXERCISES = sorted((Path(__file__).resolve().parent.parent / "exercises").iterdir())
LETTERS = "abcdefghijklmnoprstuvwxyz"
PROGRESS = Path("trace-results/amina.json")
SUMMARY = Path("trace-results/amina.txt")


def keys_for(exercise):
    _, start, *lines = exercise.read_text().splitlines()
    variables = {}
    exec(start.removeprefix("start ").replace(", ", "; "), {}, variables)

    source, numbers = [], {}
    for line in lines:
        opens_block = line.split()[0] in ("if", "else", "while")
        source.append(line.replace(" div ", " // ").replace(" mod ", " % ") + ":" * opens_block)
        if line.strip() != "else":
            numbers[len(source)] = len(numbers) + 1

    # Python reports a line before it runs, so its values are those at the next report.
    events = []

    def record(frame, event, _):
        if event in ("line", "return"):
            events.append((frame.f_lineno, list(variables.values())))
        return record

    code = compile("\n".join(source), exercise.name, "exec")
    sys.settrace(record)
    exec(code, {}, variables)
    sys.settrace(None)

    rows = [[numbers[line], *values] for (line, _), (_, values) in zip(events, events[1:])]
    return "".join(f"{cell}\r" for row in rows for cell in row) + "e\r"


def play(keys):
    """Types the keys on a phone-sized terminal, and returns the summary."""
    ours, theirs = pty.openpty()
    fcntl.ioctl(theirs, termios.TIOCSWINSZ, struct.pack("HHHH", 18, 30, 0, 0))
    child = subprocess.Popen(
        [os.environ["PROGRAM"], "Amina"],
        stdin=theirs, stdout=theirs, stderr=theirs, start_new_session=True,
        env={**os.environ, "TERM": "xterm"},
    )
    os.set_blocking(ours, False)
    began, shown, unsent = time.monotonic(), b"", keys.encode()
    try:
        while child.poll() is None:
            assert time.monotonic() - began < 120, "it didn't end"
            may_type = unsent and b"Countdown" in shown
            readable, writable, _ = select.select([ours], [ours] if may_type else [], [], 0.1)
            if readable:
                shown += os.read(ours, 1 << 16)
            if writable:
                unsent = unsent[os.write(ours, unsent[:256]):]
    finally:
        child.kill()

    assert child.returncode == 0, shown[-500:]
    print(f"{len(keys)} keys took {time.monotonic() - began:.1f} s")
    return SUMMARY.read_text()


count = len(EXERCISES)
every_exercise = "".join(f"{letter}{keys_for(path)}q" for letter, path in zip(LETTERS, EXERCISES))
summary = play(every_exercise + "q")
assert f"With no mistake or hint: {count}\n" in summary, summary
assert summary.count("Carried forward: 0\n") == count, summary

# An n that has gone past 0 keeps "Sum of digits" looping, since -1 div 10 is -1.
passes = "".join(f"1 -1   2  9  3   {9 * done} 4    " for done in range(1, 251))
summary = play(f"l{passes}e qq")
assert "Steps: 1000 (real run: 13)" in summary, summary[:600]
assert "Fresh mistakes: 1\n    Step 1: n -1, not 254\n" in summary, summary[:600]

# Years of daily practice.
reports = json.loads(PROGRESS.read_text())["reports"]
history = [{**reports[at % len(reports)], "id": f"old-{at}"} for at in range(3000)]
PROGRESS.write_text(json.dumps({"reports": history}))
assert f"Attempts: {3000 + count}\n" in play(every_exercise + "q")
