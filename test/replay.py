#!/usr/bin/env python3
"""Saves levels with the built program, $PROGRAM, and replays their routes in the second engine."""
import fcntl
import json
import os
import pty
import random
import select
import struct
import subprocess
import termios
import time

from engine import play

STANDARD = {"gravity": 40, "speed": 180, "jump": 500, "spring": 720}


def reaches_exit(saved):
    rows = saved["rows"]
    row = next(row for row, line in enumerate(rows[::-1]) if "S" in line)
    start = {"column": rows[-1 - row].index("S"), "row": row}
    return play(rows, saved["physics"], start, saved["route"])["ending"] == "finished"


def scattered_level(seed, width, height):
    """Platforms, springs and spikes over a floor with gaps, and an exit at a random height."""
    rng = random.Random(seed)
    grid = [["."] * width for _ in range(height - 1)]
    grid.append([rng.choice("####.=") for _ in range(width)])
    for _ in range(width * height // 30):
        column, row = rng.randrange(width), rng.randrange(height - 1)
        symbol = rng.choice("######=^^o")
        for offset in range(rng.randint(1, 4) if symbol == "#" else 1):
            grid[row][min(column + offset, width - 1)] = symbol
    grid[-1][0], grid[-2][0], grid[-rng.randint(2, 10)][-1] = "#", "S", "E"
    return ["".join(line) for line in grid]


def edit(rows, physics, keys):
    """Opens a level in the editor, types the keys and returns what it saved."""
    with open("level.json", "w") as file:
        json.dump({"physics": physics, "rows": rows}, file)
    keyboard, terminal = pty.openpty()
    fcntl.ioctl(terminal, termios.TIOCSWINSZ, struct.pack("4H", 24, 80, 0, 0))
    editor = subprocess.Popen([os.environ["PROGRAM"], "level.json"], stdin=terminal, stdout=terminal)
    os.close(terminal)

    def read():
        assert select.select([keyboard], [], [], 120)[0], "the editor has stopped answering"
        try:
            return os.read(keyboard, 1 << 16)
        except OSError:
            return b""  # On Linux, this is how a read says that the editor has closed the terminal.

    try:
        screen = b""
        while b"reached" not in screen:
            output = read()
            assert output, "the editor didn't start"
            screen += output

        # The y accepts a draft if it's asked about one, and otherwise does nothing.
        os.write(keyboard, keys + b"syq")
        while read():
            pass
        assert editor.wait() == 0
    finally:
        editor.kill()
        os.close(keyboard)

    with open("level.json") as file:
        return json.load(file)


routes = 0
for seed in range(60):
    rng = random.Random(seed)
    physics = {name: rng.randint(value * 3 // 4, value * 4 // 3) for name, value in STANDARD.items()}
    rows = scattered_level(seed, 40, 16)
    saved = edit(rows, physics, b"")
    assert saved["rows"] == rows and saved["physics"] == physics
    if saved["route"] is not None:
        routes += 1
        assert reaches_exit(saved), seed
        assert not reaches_exit({**saved, "route": saved["route"][:-1]}), seed
assert routes >= 30, routes

# A very large level, with a change to its physics, a look at the losses and then an edit.
began = time.time()
rows = [line.replace("S", ".").replace("E", ".") for line in scattered_level(1, 1000, 97)]
rows += ["." * 1000, "S" + "." * 998 + "E", "####." * 199 + "#####"]
saved = edit(rows, STANDARD, b"gjl\t\t\r+")
assert saved["physics"]["speed"] == 190 and len(saved["rows"]) == 101
print(f"{routes} routes replayed, and the large level took {time.time() - began:.1f} s")
assert reaches_exit(saved)
