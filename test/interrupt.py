#!/usr/bin/env python3
"""Holds Ctrl-C down while the built program, $PROGRAM, catches up with its keys.

On a real terminal, that key turns into a signal as soon as the editor leaves the screen, and it
throws away any output that hasn't been shown yet.
"""
import json
import os
import select
import time

from driver import STANDARD, Editor, make_game, new_folder, rescued, write_json

ROWS = ["." * 200] * 28 + ["S" + "." * 198 + "E", "#" * 200]


def hold_ctrl_c(editor, presses_a_second):
    """Returns what the terminal shows from now until the editor has ended."""
    began, shown = time.monotonic(), b""
    while editor.process.poll() is None:
        assert time.monotonic() - began < 120, "the editor doesn't end"
        editor.keyboard.write(b"\x03")
        time.sleep(1 / presses_a_second)
        if select.select([editor.keyboard], [], [], 0)[0]:
            shown += editor.read()
    return shown + b"".join(iter(editor.read, b""))


def expect_rescue(presses_a_second, is_tuned):
    folder = make_game({}) if is_tuned else new_folder()
    before = set(os.listdir(folder)) | {"level.json"}
    with Editor(ROWS, folder=folder, shows_messages=True) as editor:
        editor.wait_for(b"reached")
        editor.keyboard.write((b"g+\r" if is_tuned else b"") + b"k4" + b">" * 20)
        shown = hold_ctrl_c(editor, presses_a_second)

    assert set(os.listdir(folder)) == before | {"jumpreach-unsaved"}, "nothing was rescued"
    names = os.listdir(f"{folder}/jumpreach-unsaved")
    assert len(names) == 1 + is_tuned, names
    assert all(f"jumpreach-unsaved/{name}".encode() in shown for name in names), shown[-300:]

    edited = ROWS[:-3] + ["o" + "." * 199] + ROWS[-2:]
    [level] = rescued(folder, "*.json")
    assert level["rows"] == [row + "." * 20 for row in edited]
    if is_tuned:
        assert rescued(folder, "*.physics") == [{**STANDARD, "gravity": 41}]


for presses_a_second in [30, 500]:
    for is_tuned in [False, True] * 3:
        expect_rescue(presses_a_second, is_tuned)

# Work that can't go to a file is printed, and all of it gets to the terminal.
folder = new_folder()
write_json(f"{folder}/jumpreach-unsaved", "not a folder")
with Editor(["." * 200] * 170 + ROWS, folder=folder, shows_messages=True) as editor:
    editor.wait_for(b"reached")
    editor.keyboard.write(b"k4")
    shown = hold_ctrl_c(editor, 500)
printed = json.loads(shown[shown.index(b"{") : shown.rindex(b"}") + 1])
assert len(printed["rows"]) == 200 and printed["rows"][-3].startswith("o")
assert b"printed above" in shown and b"\n" not in shown[: shown.rindex(b"}")].replace(b"\r\n", b"")
