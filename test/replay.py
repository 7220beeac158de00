#!/usr/bin/env python3
"""Saves levels with the built program, $PROGRAM, and replays their routes in the second engine."""
import random
import time

from driver import STANDARD, Editor, read_json, scattered_level
from engine import play


def reaches_exit(saved):
    rows = saved["rows"]
    row = next(row for row, line in enumerate(rows[::-1]) if "S" in line)
    start = {"column": rows[-1 - row].index("S"), "row": row}
    return play(rows, saved["physics"], start, saved["route"])["ending"] == "finished"


def edit(rows, physics, keys):
    """Opens a level in the editor, types the keys and returns what it saved."""
    with Editor(rows, physics) as editor:
        editor.wait_for(b"reached")

        # The y accepts a draft if it's asked about one, and otherwise does nothing.
        editor.keyboard.write(keys + b"syq")
        assert editor.wait_for_exit() == 0

    return read_json("level.json")


routes = 0
for seed in range(60):
    rng = random.Random(seed)
    physics = {name: rng.randint(value * 3 // 4, value * 4 // 3) for name, value in STANDARD.items()}
    rows = scattered_level(seed, 40, 16)
    saved = edit(rows, physics, b"")
    assert saved["rows"] == rows and saved["physics"] == physics
    if saved["route"] is not None:
        routes += 1
        assert reaches_exit(saved), seed
        assert not reaches_exit({**saved, "route": saved["route"][:-1]}), seed
assert routes >= 30, routes

# A very large level, with a change to its physics, a look at the losses and then an edit.
began = time.time()
rows = [line.replace("S", ".").replace("E", ".") for line in scattered_level(1, 1000, 97)]
rows += ["." * 1000, "S" + "." * 998 + "E", "####." * 199 + "#####"]
saved = edit(rows, STANDARD, b"gjl\t\t\r+")
assert saved["physics"]["speed"] == 190 and len(saved["rows"]) == 101
print(f"{routes} routes replayed, and the large level took {time.time() - began:.1f} s")
assert reaches_exit(saved)
