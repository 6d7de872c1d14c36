#!/usr/bin/env python3
"""Runs the built program on a large shaft, in a large terminal, and reads back what it prints.

There are 40 cams, each with a point at every degree. They swing between the smallest and the
largest radius, and have the largest roller. Every other lever swings, on an arm that only just
reaches, so that its roller goes a long way round the cam. All but the first have the longest name.
"""
import csv
import fcntl
import json
import math
import os
import pty
import struct
import subprocess
import termios
import time
from xml.etree import ElementTree


def radius(angle):
    return [1, 500, 250.125][angle % 3]


def cam(number):
    points = [
        {"angle": angle, "point": {"lift": radius(angle) - 20} if angle % 2 else {"measured": radius(angle)}}
        for angle in range(360)
    ]
    name = f"Cam {number}".rjust(200 if number else 0, "x")
    settings = {"name": name, "base": 20, "roller": 500, "phase": number, "clearance": 0.1}
    if number % 2 == 0:
        settings.update(arm={"pivot": 501, "length": 751}, side="left" if number % 4 else "right")
    return {**settings, "points": points}


os.mkdir("shaft")
with open("shaft/shaft.json", "w") as file:
    json.dump({"cams": [cam(number) for number in range(40)]}, file)

started = time.monotonic()
keyboard, terminal = pty.openpty()
fcntl.ioctl(terminal, termios.TIOCSWINSZ, struct.pack("4H", 100, 400, 0, 0))
program = subprocess.Popen([os.environ["PROGRAM"], "shaft"], stdin=terminal, stdout=terminal)
os.close(terminal)


def press(keys, expected):
    os.write(keyboard, keys)
    screen = b""
    while expected not in screen:
        screen += os.read(keyboard, 65536)


press(b"", b"780 pairs conflict")
press(b"t\x1b[F", b"Cam 39")
press(b"\x1b", b"all keys")
opened = time.monotonic()

# Try to raise the measured point at 0°, and lower the lift at 1° by 5 mm. Copy the whole turn 6° on,
# where the measured points agree, so that the lowered lift goes to 7°. Then print, and quit.
os.write(keyboard, b"\t\x1b[A\x1b[C" + b"\x1b[B" * 50 + b"y0 359 6\rpq")
try:
    while os.read(keyboard, 65536):
        pass
except OSError:
    pass  # On Linux, this is how a read says that the program has closed the terminal.

assert program.wait() == 0
print(f"opened in {opened - started:.2f} s, and took 64 keys in {time.monotonic() - opened:.2f} s")

with open("shaft/shaft.json") as file:
    expected = [cam(number) for number in range(40)]
    expected[0]["points"][7]["point"]["lift"] -= 5
    assert json.load(file)["cams"] == expected

with open("shaft/Cam 0.csv") as file:
    radii = [float(row["radius_mm"]) for row in csv.DictReader(file)]
assert len(radii) == 360 and all(radii[angle] == radius(angle) for angle in range(0, 360, 2))

page = ElementTree.parse("shaft/Cam 0.svg")
assert len(page.findall(".//{http://www.w3.org/2000/svg}line")) == 180
polygon = page.find(".//{http://www.w3.org/2000/svg}polygon")
corners = [[float(number) for number in corner.split(",")] for corner in polygon.get("points").split()]
assert len(corners) == 361
assert all(abs(math.hypot(*corner) - radii[angle % 360]) < 0.001 for angle, corner in enumerate(corners))
