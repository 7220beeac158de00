#!/usr/bin/env python3
"""Leaves the overview of a large game open in the built program, $PROGRAM, on a real disk and clock."""
import os
import select
import time

from driver import FLAT, STANDARD, Program, make_game, scattered_level, write_json, write_level


def expect_noticed(editor, text):
    began = time.monotonic()
    editor.wait_for_screen(text)
    assert time.monotonic() - began < 2, f"{text} came late"


huge = scattered_level(1, 1000, 200)
folder = make_game({"flat": FLAT, **{f"huge{number:02}": huge for number in range(100)}})
with Program([folder]) as editor:
    editor.wait_for_screen(b"1.2 s")

    # A key takes about a millisecond. Reading the levels again would hold up some in every second.
    delays = []
    for _ in range(50):
        while select.select([editor.keyboard], [], [], 0.1)[0]:
            editor.read()
        began = time.monotonic()
        editor.keyboard.write(b"\x1b[B")
        editor.read()
        delays.append(time.monotonic() - began)
    editor.wait_for_screen(b"51/101")
    assert sorted(delays)[-3] < 0.05, sorted(delays)

    # This save keeps the file's size and its time, as a copy may.
    editor.keyboard.write(b"\x1b[5~" * 5)
    before = os.stat(f"{folder}/flat.json")
    write_level(f"{folder}/flat.json", ["S...E...", "########"])
    os.utime(f"{folder}/flat.json", ns=(before.st_atime_ns, before.st_mtime_ns))
    expect_noticed(editor, b"flat.json has changed.")
    editor.wait_for_screen(b"0.6 s")

    write_json(f"{folder}/game.physics", {**STANDARD, "gravity": 44})
    expect_noticed(editor, b"gravity 44")
    for number in range(100):
        os.remove(f"{folder}/huge{number:02}.json")
    expect_noticed(editor, b"102 files have changed.")

    # Opening a pipe would wait for a writer.
    os.mkfifo(f"{folder}/pipe.json")
    expect_noticed(editor, b"pipe.json can't be read")
    editor.keyboard.write(b"q")
    assert editor.wait_for_exit() == 0
