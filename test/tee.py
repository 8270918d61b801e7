#!/usr/bin/env python3
"""On a terminal, with the output piped to a slow tee, the screen has to show what the log has."""
import os
import pty
import select
import subprocess
import sys
import time

maker = os.path.join(os.path.dirname(__file__), "..", "examples", "make_sample.py")
with open("sample.csv", "w") as file:
    subprocess.check_call([sys.executable, maker, "0.02"], stdout=file)

# The reader holds each line up, so most of a report arrives once the tool is waiting for input.
SLOWLY = """while IFS= read -r line; do sleep 0.01; printf '%s\\n' "$line"; done"""
os.environ["TERM"] = "xterm"
child, terminal = pty.fork()
if child == 0:
    os.execvp("sh", ["sh", "-c", f'"$PROGRAM" sample.csv | {SLOWLY} | tee log'])

screen = b""


def type_until(keys, text):
    """Types the keys, and waits for the screen to show the text once more."""
    global screen
    start, deadline = len(screen), time.monotonic() + 30
    os.write(terminal, keys)
    while text not in screen[start:]:
        if not select.select([terminal], [], [], max(deadline - time.monotonic(), 0))[0]:
            sys.exit(f"the screen never showed {text}: {screen}")
        screen += os.read(terminal, 4096)


# The first Enter would close a menu, if there were one.
type_until(b"", b"snapshots over")
time.sleep(1)
os.write(terminal, b"\r")
time.sleep(1)
type_until(b" folds=2\r", b"of 2 trained folds.")
os.write(terminal, b"quit\r")
os.waitpid(child, 0)

# In raw mode, a terminal doesn't go back to the left at the end of a line.
with open("log", "rb") as file:
    lines = file.read().strip().split(b"\n")
for line in filter(None, lines[:-1]):
    if line + b"\r\n" not in screen:
        sys.exit(f"the screen doesn't go back to the left after {line}")
