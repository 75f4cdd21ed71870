#!/usr/bin/env python3
"""Types into the built program, $PROGRAM, on a pseudo-terminal."""
import fcntl
import os
import pty
import select
import struct
import subprocess
import termios


class Clerk:
    def __init__(self):
        self.keyboard, terminal = pty.openpty()
        fcntl.ioctl(terminal, termios.TIOCSWINSZ, struct.pack("4H", 24, 80, 0, 0))
        command = [os.environ["PROGRAM"], "stopes.csv", "loads.csv"]
        self.program = subprocess.Popen(command, stdin=terminal, stdout=terminal)
        os.close(terminal)

    def press(self, keys, expected):
        """Types the keys, and waits until the program has drawn the expected text."""
        os.write(self.keyboard, keys)
        drawn = b""
        while expected not in drawn:
            assert select.select([self.keyboard], [], [], 60)[0], (expected, drawn)
            drawn += os.read(self.keyboard, 65536)

    def quit(self):
        self.press(b"\x11", b"\x1b[?1049l")  # It leaves the alternate screen.
        assert self.program.wait(60) == 0


with open("stopes.csv", "w") as file:
    file.write("stope,fired_at,fired_tonnes,tolerance_tonnes\nNorth,2027-01-04 06:00,20,1\n")
with open("loads.csv", "w") as file:
    file.write("load,drawn_at,loader,tonnes,stope\nB1,2027-01-04 07:00,LHD-1,12,\n")

clerk = Clerk()
clerk.press(b"", b"North")
clerk.press(b"nor\r", b"Assigned")
clerk.quit()
with open("loads.csv") as file:
    assert file.read().endswith("\nB1,2027-01-04 07:00,LHD-1,12,North\n")
