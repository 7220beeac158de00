#!/usr/bin/env python3
"""Stops the built program, $PROGRAM, while it's busy, and looks for the work that wasn't saved.

A scenario test can't show this, since no simulated time passes during a survey.
"""
import select
import signal
import time

from driver import STANDARD, Editor, new_folder, rescued, scattered_level


def expect_rescue(rows, physics, keys, stop, ends_by):
    """Places a pickup above the start, types the keys without waiting, and then calls `stop`."""
    folder = new_folder()
    with Editor(rows, physics, folder) as editor:
        editor.wait_for(b"reached")
        editor.keyboard.write(b"k4")
        editor.wait_for(b"*")
        editor.keyboard.write(keys)
        time.sleep(0.3)
        stop(editor)
        assert editor.wait_for_exit() == -ends_by

    levels = rescued(folder)
    assert len(levels) == 1, f"{ends_by.name} after {keys[:6]} left {len(levels)} files"
    kept = levels[0]["rows"]

    # The signal may come between a key that adds a column and the one that takes it away.
    edited = rows[:-3] + ["o" + rows[-3][1:]] + rows[-2:]
    assert kept == edited or (b">" in keys and kept == [row + "." for row in edited])


def close_window(editor):
    editor.keyboard.close()


def starve(editor):
    """Sends SIGTERM, and then gives the editor no time to run for a while, as a busy machine may."""
    editor.process.terminate()
    time.sleep(0.01)
    editor.process.send_signal(signal.SIGSTOP)
    time.sleep(11)
    editor.process.send_signal(signal.SIGCONT)


def keep_interrupting(editor):
    while editor.process.poll() is None:
        editor.process.send_signal(signal.SIGINT)
        if select.select([editor.keyboard], [], [], 0.03)[0]:
            editor.read()


# Each of these keys takes a survey, so together they'd take longer than the driver waits.
rows = scattered_level(1, 150, 30)
for held in [b"g" + b"+-" * 1500, b"><" * 1500, b">" + b"uU" * 1500]:
    expect_rescue(rows, STANDARD, held, close_window, signal.SIGHUP)
    for sent in [signal.SIGTERM, signal.SIGINT, signal.SIGHUP]:
        expect_rescue(rows, STANDARD, held, lambda editor: editor.process.send_signal(sent), sent)
expect_rescue(scattered_level(1, 300, 40), STANDARD, b"><" * 10, starve, signal.SIGTERM)

# Turning the speed down to 1 makes for one very long survey.
slow = {**STANDARD, "speed": 11}
expect_rescue(scattered_level(1, 600, 60), slow, b"gjh", close_window, signal.SIGHUP)
expect_rescue(scattered_level(1, 300, 40), slow, b"gjh", keep_interrupting, signal.SIGINT)
