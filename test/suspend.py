#!/usr/bin/env python3
"""Suspends the built program, $PROGRAM, from a real shell, and reads its file while it's stopped.

The simulated machine has no shell, so a program that's suspended there goes on after a second.
"""
import fcntl
import json
import os
import pathlib
import pty
import select
import shutil
import struct
import termios
import time

PROMPT = "shell is ready> "

shutil.copy(pathlib.Path(__file__).parent.parent / "examples" / "bothnia.json", "bay.json")
shell, keyboard = pty.fork()
if shell == 0:
    os.execvpe("sh", ["sh", "-i"], {**os.environ, "PS1": PROMPT, "ENV": "", "TERM": "xterm"})
fcntl.ioctl(keyboard, termios.TIOCSWINSZ, struct.pack("4H", 24, 80, 0, 0))


def press(keys, expected=""):
    """Types the keys, and waits for the text to be written."""
    os.write(keyboard, keys.encode())
    output = b""
    while expected.encode() not in output:
        assert select.select([keyboard], [], [], 30)[0], f"it didn't show {expected}, but {output}"
        output += os.read(keyboard, 65536)


def suspend_after(keys, pause):
    if pause:
        press(keys)
        time.sleep(pause)
    press("\x1a" if pause else f"{keys}\x1a", PROMPT)


def saved_shoals():
    return len(json.loads(pathlib.Path("bay.json").read_text())["shoals"])


press("", PROMPT)
press('"$PROGRAM" bay.json\r', "Start")
for pause in [0.1, 0]:
    for keys, shoals in [("sLL JJ HH\r", 3), ("u", 2)]:
        suspend_after(keys, pause)
        assert saved_shoals() == shoals, f"{keys!r} wasn't saved before Ctrl-Z, {pause} s later"
        press("fg\r", "Start")

# If the chart can't be saved, he's told on coming back.
pathlib.Path("bay.json").write_text("someone else's")
suspend_after("r", 0)
press("fg\r", "NOT SAVED")
press("q", PROMPT)
assert pathlib.Path("bay.json").read_text() == "someone else's"
press("exit\r")
os.waitpid(shell, 0)
