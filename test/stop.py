#!/usr/bin/env python3
"""Stops the built program, $PROGRAM, while it's busy, and looks for the work that wasn't saved.

A scenario test can't show this, since no simulated time passes during a survey.
"""
import glob
import json
import signal
import tempfile
import time

from driver import STANDARD, Editor, scattered_level


def expect_rescue(rows, physics, keys, stop, ends_by):
    """Places a pickup above the start, types the keys without waiting, and then calls `stop`."""
    folder = tempfile.mkdtemp(dir=".")
    with Editor(rows, physics, folder) as editor:
        editor.wait_for(b"reached")
        editor.keyboard.write(b"k4")
        editor.wait_for(b"*")
        editor.keyboard.write(keys)
        time.sleep(0.3)
        stop(editor)
        assert editor.wait_for_exit() == -ends_by

    rescued = glob.glob(f"{folder}/jumpreach-unsaved/*")
    assert len(rescued) == 1, f"{ends_by.name} after {keys[:6]} left {rescued}"
    with open(rescued[0]) as file:
        assert json.load(file)["rows"][-3] == "o" + rows[-3][1:]


def close_window(editor):
    editor.keyboard.close()


# Turning the speed down to 1 makes for one very long survey.
slow = {**STANDARD, "speed": 11}
expect_rescue(scattered_level(1, 600, 60), slow, b"gjh", close_window, signal.SIGHUP)
