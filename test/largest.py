#!/usr/bin/env python3
"""Runs the built program on the largest page that it accepts, 20,000 pixels a side."""
import os
import random
import subprocess

SIDE = 20_000
ROW_BYTES = SIDE // 8


def save(name, rows):
    with open(name, "wb") as file:
        file.write(b"P4 %d %d\n" % (SIDE, SIDE))
        file.writelines(rows)


# The page has random blocks of 64 pixels a side, within wide margins.
rng = random.Random(1)
blank = bytes(ROW_BYTES)
page = [blank] * 2000
for _ in range(250):
    blocks = b"".join(b"\xff" * 8 if rng.random() < 0.2 else bytes(8) for _ in range(250))
    page += [bytes(250) + blocks + bytes(250)] * 64
page += [blank] * 2000
save("page.pbm", page)

# The scan is moved up and to the left, and has a blot in its margin.
scan = [row[3:] + bytes(3) for row in page[37:]] + [blank] * 37
scan[500:596] = [bytes(100) + b"\xff" * 12 + bytes(ROW_BYTES - 112)] * 96
save("scan.pbm", scan)

command = [os.environ["PROGRAM"], "page.pbm", "scan.pbm", "--report", "report.html"]
result = subprocess.run(command, capture_output=True, text=True, timeout=120)
assert result.returncode == 1, result
assert result.stdout.startswith("page 1: 1 change\nchange 1: page 1, added, "), result
assert " at 824,537\n" in result.stdout, result

result = subprocess.run(command + ["--any-order"], capture_output=True, text=True, timeout=240)
assert result.returncode == 1, result
assert result.stdout.startswith('page 1, sheet "scan.pbm": 1 change\n'), result
assert " at 824,537\n" in result.stdout, result

# This hole is nearly the largest that the page can have.
scan[9000:9792] = [row[:50] + b"\xff" * 99 + row[149:] for row in scan[9000:9792]]
save("scan.pbm", scan)
result = subprocess.run(command + ["--any-order", "--holes"], capture_output=True, text=True, timeout=240)
assert result.returncode == 1, result
assert result.stdout.startswith('page 1, sheet "scan.pbm": 1 change (1 hole ignored)\n'), result
assert " at 824,537\n" in result.stdout, result
