#!/usr/bin/env python3
"""Types into the built program, $PROGRAM, on pseudo-terminals, with a large mine's records.

Each scene writes both its files in a folder of its own. Name scenes as arguments to run just those.
"""
import datetime
import fcntl
import os
import pty
import select
import struct
import subprocess
import sys
import tempfile
import termios
import time
from pathlib import Path

STOPES = 2_000
LOADS = 200_000
PROGRAM = os.path.abspath(os.environ["PROGRAM"])

NORTH_STOPES = "stope,fired_at,fired_tonnes,tolerance_tonnes\n" + "".join(
    f"North {n},2025-12-31 06:00,5000,250\n" for n in range(STOPES)
)
# Deep has room for half of the loads.
WITH_DEEP = NORTH_STOPES + f"Deep,2025-12-31 06:00,{12.5 * LOADS / 2},0\n"

RIGHT, DOWN, DELETE, ESCAPE = b"\x1b[C", b"\x1b[B", b"\x1b[3~", b"\x1b"
CTRL_L, CTRL_Q, CTRL_R, CTRL_U = b"\x0c", b"\x11", b"\x12", b"\x15"


class Mine:
    """The two files, in this folder."""

    def __init__(self, folder, stopes, loads):
        self.folder = folder
        self.stopes, self.loads = folder / "stopes.csv", folder / "loads.csv"
        self.stopes.write_text(stopes)
        self.loads.write_text(loads)


class Clerk:
    def __init__(self, mine):
        self.keyboard, terminal = pty.openpty()
        fcntl.ioctl(terminal, termios.TIOCSWINSZ, struct.pack("4H", 24, 80, 0, 0))
        command = [PROGRAM, "stopes.csv", "loads.csv"]
        self.program = subprocess.Popen(command, cwd=mine.folder, stdin=terminal, stdout=terminal)
        os.close(terminal)

    def press(self, keys, expected):
        """Types the keys, and waits until the program has drawn the expected text."""
        start = time.monotonic()
        os.write(self.keyboard, keys)
        drawn = b""
        while expected not in drawn:
            assert select.select([self.keyboard], [], [], 60)[0], (expected, drawn)
            drawn += os.read(self.keyboard, 65536)
        took = time.monotonic() - start
        print(f"{keys} took {took:.2f} s")
        return took

    def redraw_after(self, keys, expected):
        """Adds Ctrl-L, since a message is drawn only where it differs from the one before."""
        return self.press(keys + CTRL_L, expected)

    def quit(self):
        self.press(CTRL_Q, b"\x1b[?1049l")  # It leaves the alternate screen.
        assert self.program.wait(60) == 0


def loads_file(stopes, run=range(0)):
    """One loader draws all the loads in `run`, and no others."""
    lines = ["load,drawn_at,loader,tonnes,stope\n"]
    for n, stope in enumerate(stopes):
        drawn_at = datetime.datetime(2026, 1, 1) + datetime.timedelta(minutes=2 * n)
        loader = "LHD-X" if n in run else f"LHD-{n % 9}"
        lines.append(f"B{n},{drawn_at},{loader},12.5,{stope}\n")
    return "".join(lines)


def two_clerks_and_a_logger(folder):
    stopes = [f"North {n % STOPES}" if n % 2 else "" for n in range(LOADS)]
    mine = Mine(folder, NORTH_STOPES, loads_file(stopes))
    first, second = Clerk(mine), Clerk(mine)
    first.press(b"", b"Unallocated")
    second.press(b"", b"Unallocated")
    first.press(b"nor 1999\r", b"Assigned B0")
    second.press(b"nor 1998\r", b"Someone")
    second.quit()
    first.press(b"/b199998\r", b"B199998")
    with mine.loads.open("a") as logger:
        first.press(b"north 7\r", b"another")
        stopes.append("")
        logger.write(loads_file(stopes).splitlines(keepends=True)[-1])
    first.press(ESCAPE, b"Fired")
    with mine.loads.open():  # A reader doesn't hold up a save.
        first.press(b"north 7\r", b"199998 (12.5")
    first.quit()

    stopes[0], stopes[199_998] = "North 1999", "North 7"
    assert mine.loads.read_text() == loads_file(stopes)


def half_the_loads_set_aside(folder):
    mine = Mine(folder, WITH_DEEP, loads_file(["Deep"] * LOADS))
    clerk = Clerk(mine)
    clerk.press(b"", b"100,000 loads are set aside")
    clerk.press(RIGHT + DELETE + b"\r", b"99,999 loads are set aside")
    clerk.quit()
    assert mine.loads.read_text() == loads_file([""] + ["Deep"] * (LOADS - 1))


def runs_as_quick_as_one_load(folder):
    for size in [5_000, 100_000]:
        run = range(1, size + 1)
        stopes = ["" if n <= size else f"North {n % STOPES}" for n in range(LOADS)]
        mine = Mine(folder, WITH_DEEP, loads_file(stopes, run))
        clerk = Clerk(mine)
        clerk.press(b"", b"Unallocated")
        one = clerk.redraw_after(b"deep\r", b"Assigned B0")
        clerk.redraw_after(CTRL_U + b"\r", b"Undid")
        times = [clerk.redraw_after(DOWN + CTRL_R, f"{size:,} marked".encode())]
        times.append(clerk.redraw_after(b"deep\r", b"to Deep."))
        saved = ["Deep" if n in run else stope for n, stope in enumerate(stopes)]
        assert mine.loads.read_text() == loads_file(saved, run)
        times.append(clerk.redraw_after(CTRL_U + b"\r", b"Undid"))
        clerk.quit()
        assert mine.loads.read_text() == loads_file(stopes, run)

        # This leaves room for a busy machine, but not for a pass over the file for each load.
        assert max(times) < 10 * one + 2, (one, times)


def a_run_makes_room_for_set_aside_loads(folder):
    run = range(LOADS)
    mine = Mine(folder, WITH_DEEP, loads_file(["Deep"] * LOADS, run))
    clerk = Clerk(mine)
    clerk.press(b"", b"100,000 loads are set aside")
    clerk.redraw_after(RIGHT + CTRL_R, b"marked")
    clerk.redraw_after(DELETE + b"\r", b"Unassigned 100,000 loads")
    clerk.redraw_after(CTRL_U + b"\r", b"short")
    clerk.quit()
    assert mine.loads.read_text() == loads_file([""] * (LOADS // 2) + ["Deep"] * (LOADS // 2), run)


def every_load_names_a_planned_stope(folder):
    """Half the stopes are planned, and planning then gives that one a time."""
    planned = WITH_DEEP + "".join(f"Lower {n},,,\n" for n in range(STOPES)) + "Next,,5000000,\n"
    mine = Mine(folder, planned, loads_file(["Next"] * LOADS))
    clerk = Clerk(mine)
    clerk.press(b"", b"200,000 loads are set aside")
    clerk.redraw_after(b"next\r", b"Next is planned")
    clerk.redraw_after(ESCAPE + b"deep\r", b"199,999 loads are set aside")
    fired = planned.replace("Next,,5000000,", "Next,2025-12-31 06:00,5000000,0")
    mine.stopes.write_text(fired)

    # The selected load is in its stope by now, so it isn't as the clerk saw it.
    clerk.redraw_after(b"deep\r", b"Someone else has changed B1 ")
    clerk.redraw_after(RIGHT, b"Assigned (200,000)")
    clerk.quit()
    assert mine.loads.read_text() == loads_file(["Deep"] + ["Next"] * (LOADS - 1))
    assert mine.stopes.read_text() == fired


SCENES = {
    scene.__name__: scene
    for scene in [
        two_clerks_and_a_logger,
        half_the_loads_set_aside,
        runs_as_quick_as_one_load,
        a_run_makes_room_for_set_aside_loads,
        every_load_names_a_planned_stope,
    ]
}

if __name__ == "__main__":
    for name in sys.argv[1:] or SCENES:
        print(name)
        with tempfile.TemporaryDirectory(dir=".") as folder:
            SCENES[name](Path(folder))
