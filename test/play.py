#!/usr/bin/env python3
"""Plays all twenty years of the built program, PROGRAM, on a terminal of its own."""
import fcntl
import os
import pty
import re
import select
import struct
import subprocess
import termios

ESCAPE = re.compile(r"\x1b\[[0-?]*[ -/]*[@-~]")
REDRAW = "\x0c"  # Ctrl-L, since otherwise only the cells that changed are sent.

terminal, child_end = pty.openpty()
fcntl.ioctl(child_end, termios.TIOCSWINSZ, struct.pack("HHHH", 24, 80, 0, 0))
game = subprocess.Popen(
    [os.environ["PROGRAM"], "--seed", "1"],
    stdin=child_end,
    stdout=child_end,
    env={**os.environ, "TERM": "xterm-256color"},
    start_new_session=True,
)


def play(keys, expected):
    os.write(terminal, keys.encode())
    output = b""
    while expected not in ESCAPE.sub("", output.decode(errors="replace")):
        assert select.select([terminal], [], [], 30)[0], f"it didn't show {expected}: {output!r}"
        output += os.read(terminal, 65536)


try:
    play("", "You're the warden")
    play("\r\r" + REDRAW, "Sound latch")

    # The first weeks pass by the clock, and the rest by key.
    play("s", "Apr week 2")
    play("n" * 28 + REDRAW, "Year 2 · Winter")
    play("c" + REDRAW, "Set the trap at")
    play("3c" + REDRAW, "Wanted for the trap.")
    play("1" + REDRAW, "Wanted: ")
    for year in range(3, 21):
        play("s" + "n" * 28 + REDRAW, f"Year {year} · Winter")

    play("s" + "n" * 28 + REDRAW, "After twenty years")
    play("2" + REDRAW, "Who taught whom")
    play("q" + REDRAW, "Leave the valley?")
    os.write(terminal, b"y")

    # It can't end while the terminal's buffer is full.
    while select.select([terminal], [], [], 1)[0]:
        os.read(terminal, 65536)
    assert game.wait(30) == 0
finally:
    game.kill()
