#!/usr/bin/env python3
"""Plays the longest kind of game in the built program, $PROGRAM, on a pseudo-terminal.

It listens for all of every morning, and sorts each morning's records with a comparison up. Then it
undoes all of that, and places every record again, first with r and then by hand.
"""
import fcntl
import os
import pty
import re
import select
import struct
import subprocess
import termios

RIGHT, LEFT = "\x1b[C", "\x1b[D"
REDRAW = "\x0c"
NO_STOPS = "B and A: no stops to go by."

keyboard, terminal = pty.openpty()
fcntl.ioctl(terminal, termios.TIOCSWINSZ, struct.pack("4H", 24, 80, 0, 0))
program = subprocess.Popen([os.environ["PROGRAM"], "--wood", "77"], stdin=terminal, stdout=terminal)
os.close(terminal)


def read():
    assert select.select([keyboard], [], [], 30)[0], "the program stopped drawing"
    try:
        return os.read(keyboard, 65536)
    except OSError:
        return b""  # On Linux, this is how a read says that the program has closed the terminal.


def without_spacing(output):
    # A space may be sent as a move of the cursor.
    return re.sub(rb"\x1b\[[0-9;?]*[A-Za-z]| ", b"", output)


def wait_for(text):
    output = b""
    while without_spacing(text.encode()) not in without_spacing(output):
        more = read()
        assert more, f"the program ended without showing {text!r}"
        output += more


def press(keys, then_shows):
    # The program only sends what has changed, unless it's asked to redraw.
    os.write(keyboard, (keys + REDRAW).encode())
    wait_for(then_shows)


try:
    wait_for("five spring mornings")
    for morning in range(1, 6):
        press("\r", f"Morning {morning} of 5")
        press((RIGHT if morning % 2 else LEFT) * 10 + " " * 11, "no time for another stop")
        if morning == 1:
            press("ta" + "x" * 100 + "bva", NO_STOPS)
        else:
            press("t" + "x" * 100, "All placed")
        press("t", "Count: 2  Unplaced: 0")
        press("", NO_STOPS)

    press("\r", "Press Enter to hand in your map")
    press("u" * 300, "still to place")
    press("ar", "for you.")
    press("r" * 20 + "x" * 300 + "r", "Nothing to place.")
    press("u" * 300, "still to place")
    press("a" + "x" * 300 + "\r", "Hand in your map?")
    press("y", "You counted 1 territory")
    press(RIGHT, "The records behind it")
    press("n", "Start a new wood?")
    press("NQ", "Quit?")
    os.write(keyboard, b"Y")
    while read():
        pass
    assert program.wait() == 0
finally:
    program.kill()
