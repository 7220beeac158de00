#!/usr/bin/env python3
"""Opens games with the built program, $PROGRAM, for what a scenario test can't show.

That's the real limits on its files, and keys while a line takes real time to work out.
"""
import os
import signal
import time

from driver import FLAT, STANDARD, Program, make_game, read_json, rescued, scattered_level

# A folder's name may have a space or a comma.
PREFIX = "our game, "

# A level that's opened by name reads and writes the game.physics beside it, however it's named.
folder = make_game({"flat": FLAT}, {**STANDARD, "gravity": 44}, PREFIX)
level = f"{folder}/flat.json"
ways = [(510, level, "."), (520, os.path.abspath(level), "."), (530, "flat.json", folder)]
for jump, name, where in ways:
    with Program([name, "--jump", str(jump)], where) as editor:
        editor.wait_for(b"gravity 44")
        editor.keyboard.write(b"\rsyq")
        assert editor.wait_for_exit() == 0
    expected = {**STANDARD, "gravity": 44, "jump": jump}
    assert read_json(f"{folder}/game.physics") == read_json(level)["physics"] == expected

# At a speed of 1, the huge level takes minutes, which is far longer than these wait.
folder = make_game({"flat": FLAT, "huge": scattered_level(1, 3000, 200)}, STANDARD, PREFIX)
with Program([folder, "--speed", "1"]) as editor:
    editor.wait_for(b"not worked out yet")
    editor.wait_for_screen(b"so far, with 1 not worked out")
    editor.keyboard.write(b"\r\r")
    editor.wait_for_screen(b"reached")

    # The small level's line follows the dial, so the work on the huge one has been dropped.
    editor.keyboard.write(b"qgj" + b"l" * 18 + b"-")
    editor.wait_for_screen(b"1.2 s")
    editor.keyboard.write(b"h" * 17 + b"-" * 9 + b"\rq")
    editor.wait_for_screen(b"Quit without saving")
    editor.process.terminate()
    began = time.monotonic()
    assert editor.wait_for_exit() == -signal.SIGTERM and time.monotonic() - began < 20
assert rescued(".") == [{**STANDARD, "speed": 1}]
