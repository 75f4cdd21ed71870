#!/usr/bin/env python3
"""Types into the built program, $PROGRAM, on pseudo-terminals, with a large mine's records."""
import datetime
import fcntl
import os
import pty
import select
import struct
import subprocess
import termios
import time

STOPES = 2_000
LOADS = 200_000


class Clerk:
    def __init__(self):
        self.keyboard, terminal = pty.openpty()
        fcntl.ioctl(terminal, termios.TIOCSWINSZ, struct.pack("4H", 24, 80, 0, 0))
        command = [os.environ["PROGRAM"], "stopes.csv", "loads.csv"]
        self.program = subprocess.Popen(command, stdin=terminal, stdout=terminal)
        os.close(terminal)

    def press(self, keys, expected):
        """Types the keys, and waits until the program has drawn the expected text."""
        start = time.monotonic()
        os.write(self.keyboard, keys)
        drawn = b""
        while expected not in drawn:
            assert select.select([self.keyboard], [], [], 60)[0], (expected, drawn)
            drawn += os.read(self.keyboard, 65536)
        took = time.monotonic() - start
        print(f"{keys} took {took:.2f} s")
        return took

    def redraw_after(self, keys, expected):
        """Adds Ctrl-L, since a message is drawn only where it differs from the one before."""
        return self.press(keys + b"\x0c", expected)

    def quit(self):
        self.press(b"\x11", b"\x1b[?1049l")  # It leaves the alternate screen.
        assert self.program.wait(60) == 0


def loads_file(stopes, run=range(0)):
    """One loader draws all the loads in `run`, and no others."""
    lines = ["load,drawn_at,loader,tonnes,stope\n"]
    for n, stope in enumerate(stopes):
        drawn_at = datetime.datetime(2026, 1, 1) + datetime.timedelta(minutes=2 * n)
        loader = "LHD-X" if n in run else f"LHD-{n % 9}"
        lines.append(f"B{n},{drawn_at},{loader},12.5,{stope}\n")
    return "".join(lines)


stopes = [f"North {n % STOPES}" if n % 2 else "" for n in range(LOADS)]
with open("stopes.csv", "w") as file:
    file.write("stope,fired_at,fired_tonnes,tolerance_tonnes\n")
    file.writelines(f"North {n},2025-12-31 06:00,5000,250\n" for n in range(STOPES))
with open("loads.csv", "w") as file:
    file.write(loads_file(stopes))

first, second = Clerk(), Clerk()
first.press(b"", b"Unallocated")
second.press(b"", b"Unallocated")
first.press(b"nor 1999\r", b"Assigned B0")
second.press(b"nor 1998\r", b"Someone")
second.quit()
first.press(b"/b199998\r", b"B199998")
with open("loads.csv", "a") as logger:
    first.press(b"north 7\r", b"another")
    logger.write(loads_file(stopes + [""]).splitlines(keepends=True)[-1])
    stopes.append("")
first.press(b"\x1b", b"Fired")
with open("loads.csv"):
    first.press(b"north 7\r", b"199998 (12.5")
first.quit()

stopes[0], stopes[199_998] = "North 1999", "North 7"
with open("loads.csv") as file:
    assert file.read() == loads_file(stopes)

# After a survey, one stope is named by every load and has room for half of them.
with open("stopes.csv", "a") as file:
    file.write(f"Deep,2025-12-31 06:00,{12.5 * LOADS / 2},0\n")
stopes = ["Deep"] * LOADS
with open("loads.csv", "w") as file:
    file.write(loads_file(stopes))

clerk = Clerk()
clerk.press(b"", b"100,000 loads are set aside")
clerk.press(b"\x1b[C\x1b[3~\r", b"99,999 loads are set aside")
clerk.quit()

stopes[0] = ""
with open("loads.csv") as file:
    assert file.read() == loads_file(stopes)

# A run takes about as long as one load. Deep has room for 100,000.
for size in [5_000, 100_000]:
    run = range(1, size + 1)
    stopes = ["" if n <= size else f"North {n % STOPES}" for n in range(LOADS)]
    with open("loads.csv", "w") as file:
        file.write(loads_file(stopes, run))

    clerk = Clerk()
    clerk.press(b"", b"Unallocated")
    one = clerk.redraw_after(b"deep\r", b"Assigned B0")
    clerk.redraw_after(b"\x15\r", b"Undid")
    times = [clerk.redraw_after(b"\x1b[B\x12", f"{size:,} marked".encode())]
    times.append(clerk.redraw_after(b"deep\r", b"to Deep."))
    with open("loads.csv") as file:
        saved = ["Deep" if n in run else stope for n, stope in enumerate(stopes)]
        assert file.read() == loads_file(saved, run)
    times.append(clerk.redraw_after(b"\x15\r", b"Undid"))
    clerk.quit()
    with open("loads.csv") as file:
        assert file.read() == loads_file(stopes, run)

    # This leaves room for a busy machine, but not for a pass over the file for each load.
    assert max(times) < 10 * one + 2, (one, times)

# The stope that they leave takes in as many of its set-aside loads.
run = range(LOADS)
with open("loads.csv", "w") as file:
    file.write(loads_file(["Deep"] * LOADS, run))

clerk = Clerk()
clerk.press(b"", b"100,000 loads are set aside")
clerk.redraw_after(b"\x1b[C\x12", b"marked")
clerk.redraw_after(b"\x1b[3~\r", b"Unassigned 100,000 loads")
clerk.redraw_after(b"\x15\r", b"short")
clerk.quit()
with open("loads.csv") as file:
    assert file.read() == loads_file([""] * (LOADS // 2) + ["Deep"] * (LOADS // 2), run)

# Half the stopes are planned, and every load names one of them until planning gives it a time.
with open("stopes.csv") as file:
    planned = file.read() + "".join(f"Lower {n},,,\n" for n in range(STOPES)) + "Next,,5000000,\n"
with open("stopes.csv", "w") as file:
    file.write(planned)
with open("loads.csv", "w") as file:
    file.write(loads_file(["Next"] * LOADS))

clerk = Clerk()
clerk.press(b"", b"200,000 loads are set aside")
clerk.redraw_after(b"next\r", b"Next is planned")
clerk.redraw_after(b"\x1bdeep\r", b"199,999 loads are set aside")
fired = planned.replace("Next,,5000000,", "Next,2025-12-31 06:00,5000000,0")
with open("stopes.csv", "w") as file:
    file.write(fired)

# The selected load is in its stope by now, so it isn't as the clerk saw it.
clerk.redraw_after(b"deep\r", b"Someone else has changed B1 ")
clerk.redraw_after(b"\x1b[C", b"Assigned (200,000)")
clerk.quit()
with open("loads.csv") as file:
    assert file.read() == loads_file(["Deep"] + ["Next"] * (LOADS - 1))
with open("stopes.csv") as file:
    assert file.read() == fired
