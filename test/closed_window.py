#!/usr/bin/env python3
"""Opens one shaft in two windows, and closes the one that can't save it.

A simulated hangup is only a signal. On a real terminal, reading and writing fail too.
"""
import fcntl
import json
import os
import pty
import select
import signal
import struct
import subprocess
import termios
import time


class Window:
    def __init__(self, folder):
        self.keyboard, terminal = pty.openpty()
        fcntl.ioctl(terminal, termios.TIOCSWINSZ, struct.pack("4H", 24, 80, 0, 0))
        self.program = subprocess.Popen(
            [os.environ["PROGRAM"], folder],
            stdin=terminal,
            stdout=terminal,
            stderr=terminal,
            start_new_session=True,
            preexec_fn=lambda: fcntl.ioctl(0, termios.TIOCSCTTY, 0),
        )
        os.close(terminal)
        self.press(b"", b"radius")

    def press(self, keys, expected):
        os.write(self.keyboard, keys)
        output = b""
        while expected not in output:
            assert select.select([self.keyboard], [], [], 20)[0], f"it didn't show {expected}"
            output += os.read(self.keyboard, 65536)

    def measure_and_quit(self, measurements):
        self.press(b"m" + measurements + b"\r\rq", b"\x1b[?1049l")
        assert self.program.wait(20) == 0

    def close(self):
        os.close(self.keyboard)
        return self.program.wait(20)


def angles_in(path):
    with open(path) as file:
        return [point["angle"] for point in json.load(file)["cams"][0]["points"]]


Window("shaft").measure_and_quit(b"0 20")
first, second = Window("shaft"), Window("shaft")
first.measure_and_quit(b"90 22")
second.press(b"m180 25\r\r", b"saved:")
assert second.close() == -signal.SIGHUP

assert sorted(os.listdir("shaft")) == ["shaft.json", "unsaved-1.json"]
assert angles_in("shaft/shaft.json") == [0, 90]
assert angles_in("shaft/unsaved-1.json") == [0, 180]

# Work that was saved is kept too, if the file is then replaced, even by a pipe that nobody writes to.
for kind, put in [("file", lambda path: open(path, "w").close()), ("pipe", os.mkfifo)]:
    window = Window(kind)
    window.press(b"m0 20 90 24\r\r", b"24.000")
    while not os.path.exists(f"{kind}/shaft.json"):
        time.sleep(0.01)

    put(f"{kind}/other")
    os.rename(f"{kind}/other", f"{kind}/shaft.json")
    assert window.close() == -signal.SIGHUP
    assert angles_in(f"{kind}/unsaved-1.json") == [0, 90]

# The window may also be closed at any instant after q, while the program is already leaving.
for delay in range(100):
    window = Window(f"leaving-{delay}")
    os.mkdir(f"leaving-{delay}")
    with open(f"leaving-{delay}/shaft.json", "w") as file:
        file.write("restored")

    window.press(b"m180 25\r\r", b"25.000")
    os.write(window.keyboard, b"q")
    time.sleep(delay * 20e-6)
    assert window.close() in (1, -signal.SIGHUP)
    assert angles_in(f"leaving-{delay}/unsaved-1.json") == [180]
