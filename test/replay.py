#!/usr/bin/env python3
"""Saves levels with the built program, $PROGRAM, and replays their routes in a second engine.

That engine follows README.md's account of the physics. It moves the hero one unit at a time, and
shares no arithmetic with the editor's.
"""
import fcntl
import json
import os
import pty
import random
import select
import struct
import subprocess
import termios
import time

TILE, HALF_WIDTH, HEIGHT = 1000, 300, 900
STANDARD = {"gravity": 40, "speed": 180, "jump": 500, "spring": 720}


def reaches_exit(saved):
    rows, physics = saved["rows"][::-1], saved["physics"]

    def tile(column, row):
        if column < 0 or column >= len(rows[0]) or row >= len(rows):
            return "#"
        return rows[row][column] if row >= 0 else "."

    def touched(x, y):
        columns = range((x - HALF_WIDTH) // TILE, (x + HALF_WIDTH - 1) // TILE + 1)
        heights = range(y // TILE, (y + HEIGHT - 1) // TILE + 1)
        return [(tile(column, row), row) for column in columns for row in heights]

    def slide(x, y, dx, dy, distance):
        for _ in range(distance):
            if any(symbol in "#=" for symbol, _ in touched(x + dx, y + dy)):
                break
            x, y = x + dx, y + dy
        return x, y

    start_row = next(row for row, line in enumerate(rows) if "S" in line)
    x, y = rows[start_row].index("S") * TILE + TILE // 2, start_row * TILE
    rise, is_jumping = 0, False
    for buttons in saved["route"]:
        run = {"l": -1, "r": 1}.get(buttons.lower(), 0) * physics["speed"]
        under = [at // TILE for at in (x, x - HALF_WIDTH, x + HALF_WIDTH - 1)]
        ground = [column for column in under if tile(column, y // TILE - 1) in "#="]
        if rise == 0 and y % TILE == 0 and ground:
            to_middle = ground[0] * TILE + TILE // 2 - x
            to_middle = max(-physics["speed"], min(physics["speed"], to_middle))
            if tile(ground[0], y // TILE - 1) == "=":
                run, rise = (to_middle, 0) if to_middle else (run, physics["spring"])
            elif buttons.isupper():
                rise, is_jumping = physics["jump"], True
            else:
                run, rise = to_middle if buttons == "." else run, -physics["gravity"]
        else:
            if is_jumping and not buttons.isupper():
                rise, is_jumping = rise // 2, False
            rise = max(rise - physics["gravity"], -900)

        x, y = slide(x, y, 1 if run > 0 else -1, 0, abs(run))
        wanted = y + rise
        x, y = slide(x, y, 0, 1 if rise > 0 else -1, abs(rise))
        rise = rise if y == wanted else 0
        is_jumping = is_jumping and rise > 0

        here = touched(x, y)
        if y <= -HEIGHT or any(symbol == "^" and y < row * TILE + 500 for symbol, row in here):
            return False
        if any(symbol == "E" for symbol, _ in here):
            return True
    return False


def scattered_level(seed, width, height):
    """Platforms, springs and spikes over a floor with gaps, and an exit at a random height."""
    rng = random.Random(seed)
    grid = [["."] * width for _ in range(height - 1)]
    grid.append([rng.choice("####.=") for _ in range(width)])
    for _ in range(width * height // 30):
        column, row = rng.randrange(width), rng.randrange(height - 1)
        symbol = rng.choice("######=^^o")
        for offset in range(rng.randint(1, 4) if symbol == "#" else 1):
            grid[row][min(column + offset, width - 1)] = symbol
    grid[-1][0], grid[-2][0], grid[-rng.randint(2, 10)][-1] = "#", "S", "E"
    return ["".join(line) for line in grid]


def edit(rows, physics, keys):
    """Opens a level in the editor, types the keys and returns what it saved."""
    with open("level.json", "w") as file:
        json.dump({"physics": physics, "rows": rows}, file)
    keyboard, terminal = pty.openpty()
    fcntl.ioctl(terminal, termios.TIOCSWINSZ, struct.pack("4H", 24, 80, 0, 0))
    editor = subprocess.Popen([os.environ["PROGRAM"], "level.json"], stdin=terminal, stdout=terminal)
    os.close(terminal)

    def read():
        assert select.select([keyboard], [], [], 120)[0], "the editor has stopped answering"
        try:
            return os.read(keyboard, 1 << 16)
        except OSError:
            return b""  # On Linux, this is how a read says that the editor has closed the terminal.

    try:
        screen = b""
        while b"reached" not in screen:
            output = read()
            assert output, "the editor didn't start"
            screen += output

        # The y accepts a draft if it's asked about one, and otherwise does nothing.
        os.write(keyboard, keys + b"syq")
        while read():
            pass
        assert editor.wait() == 0
    finally:
        editor.kill()
        os.close(keyboard)

    with open("level.json") as file:
        return json.load(file)


routes = 0
for seed in range(60):
    rng = random.Random(seed)
    physics = {name: rng.randint(value * 3 // 4, value * 4 // 3) for name, value in STANDARD.items()}
    rows = scattered_level(seed, 40, 16)
    saved = edit(rows, physics, b"")
    assert saved["rows"] == rows and saved["physics"] == physics
    if saved["route"] is not None:
        routes += 1
        assert reaches_exit(saved), seed
        assert not reaches_exit({**saved, "route": saved["route"][:-1]}), seed
assert routes >= 30, routes

# A very large level, with a change to its physics, a look at the losses and then an edit.
began = time.time()
rows = [line.replace("S", ".").replace("E", ".") for line in scattered_level(1, 1000, 97)]
rows += ["." * 1000, "S" + "." * 998 + "E", "####." * 199 + "#####"]
saved = edit(rows, STANDARD, b"gjl\t\t\r+")
assert saved["physics"]["speed"] == 190 and len(saved["rows"]) == 101
print(f"{routes} routes replayed, and the large level took {time.time() - began:.1f} s")
assert reaches_exit(saved)
