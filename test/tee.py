#!/usr/bin/env python3
"""On a terminal, with the output piped to a slow tee, the screen has to show what the log has."""
import os
import pty
import select
import subprocess
import sys
import time

maker = os.path.join(os.path.dirname(__file__), "..", "examples", "make_sample.py")
with open("sample.csv", "w") as file:
    subprocess.check_call([sys.executable, maker, "0.02"], stdout=file)

# The reader holds each line up, so most of a report arrives once the tool is waiting for input.
SLOWLY = """while IFS= read -r line; do sleep 0.01; printf '%s\\n' "$line"; done"""
os.environ["TERM"] = "xterm"
child, terminal = pty.fork()
if child == 0:
    os.execvp("sh", ["sh", "-c", f'stty -echo; "$PROGRAM" sample.csv | {SLOWLY} | tee log'])

screen = b""


def type_until(keys, text):
    """Types the keys, and waits for the screen to show the text once more."""
    global screen
    start, deadline = len(screen), time.monotonic() + 30
    os.write(terminal, keys)
    while text not in screen[start:]:
        if not select.select([terminal], [], [], max(deadline - time.monotonic(), 0))[0]:
            sys.exit(f"the screen never showed {text}: {screen}")
        screen += os.read(terminal, 4096)


type_until(b"", b"snapshots over")
type_until(b"folds=2\r", b"of 2 trained folds.\r\n\r\n")
type_until(b"folds=3\r", b"of 3 trained folds.\r\n\r\n")
os.write(terminal, b"quit\r")
os.waitpid(child, 0)

# In raw mode, a terminal wouldn't add the \r that goes back to the left at the end of each line.
HINT = b"Type settings such as horizon=5s and press Enter, or type help or quit.\r\n"
with open("log", "rb") as file:
    if screen != HINT + file.read().replace(b"\n", b"\r\n"):
        sys.exit(f"the screen isn't the log: {screen}")
