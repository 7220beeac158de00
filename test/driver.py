"""Runs the built program, $PROGRAM, on a terminal of its own, and writes and reads its files."""
import fcntl
import glob
import json
import os
import pty
import random
import re
import select
import struct
import subprocess
import tempfile
import termios
import time

STANDARD = {"gravity": 40, "speed": 180, "jump": 500, "spring": 720}
FLAT = ["S......E", "########"]


def scattered_level(seed, width, height):
    """Platforms, springs and spikes over a floor with gaps, and an exit at a random height."""
    rng = random.Random(seed)
    grid = [["."] * width for _ in range(height - 1)]
    grid.append([rng.choice("####.=") for _ in range(width)])
    for _ in range(width * height // 30):
        column, row = rng.randrange(width), rng.randrange(height - 1)
        symbol = rng.choice("######=^^o")
        for offset in range(rng.randint(1, 4) if symbol == "#" else 1):
            grid[row][min(column + offset, width - 1)] = symbol
    grid[-1][0], grid[-2][0], grid[-rng.randint(2, 10)][-1] = "#", "S", "E"
    return ["".join(line) for line in grid]


def new_folder(prefix=None):
    return tempfile.mkdtemp(prefix=prefix, dir=".")


def write_json(path, value):
    with open(path, "w") as file:
        json.dump(value, file)


def read_json(path):
    with open(path) as file:
        return json.load(file)


def write_level(path, rows, physics=STANDARD):
    write_json(path, {"physics": physics, "rows": rows})


def make_game(levels, physics=STANDARD, prefix=None):
    """Returns a new folder with this game.physics, and levels saved under the standard physics."""
    folder = new_folder(prefix)
    write_json(f"{folder}/game.physics", physics)
    for name, rows in levels.items():
        write_level(f"{folder}/{name}.json", rows)
    return folder


def rescued(folder, pattern="*"):
    """What each file holds that an editor rescued, when it ran in this folder."""
    return [read_json(path) for path in glob.glob(f"{folder}/jumpreach-unsaved/{pattern}")]


class Program:
    """Runs in `folder` with these arguments, for the length of a `with` block."""

    def __init__(self, arguments, folder=".", shows_messages=False):
        keyboard, terminal = pty.openpty()
        fcntl.ioctl(terminal, termios.TIOCSWINSZ, struct.pack("4H", 24, 80, 0, 0))
        self.process = subprocess.Popen(
            [os.environ["PROGRAM"], *arguments],
            stdin=terminal,
            stdout=terminal,
            stderr=terminal if shows_messages else None,
            cwd=folder,
            # As in a window, it's the controlling terminal, so closing it sends SIGHUP.
            start_new_session=True,
            preexec_fn=lambda: fcntl.ioctl(0, termios.TIOCSCTTY, 0),
        )
        self.keyboard = open(keyboard, "r+b", buffering=0)
        os.close(terminal)

    def __enter__(self):
        return self

    def __exit__(self, *_):
        self.process.kill()
        self.keyboard.close()

    def read(self):
        assert select.select([self.keyboard], [], [], 120)[0], "the editor has stopped answering"
        try:
            return self.keyboard.read(1 << 16)
        except OSError:
            return b""  # On Linux, this is how a read says that the editor has closed the terminal.

    def wait_for(self, text):
        screen = b""
        while text not in screen:
            output = self.read()
            assert output, f"the editor ended before it showed {text}"
            screen += output

    def wait_for_screen(self, text):
        """Only changes are drawn, so this asks for the whole screen by Ctrl-L until it has `text`."""
        began, screen = time.monotonic(), b""

        # A space may be drawn by moving the cursor.
        while text not in re.sub(rb"(\x1b\[[\d;]*[Hm]| )+", b" ", screen):
            assert time.monotonic() - began < 20, f"the editor doesn't show {text}"
            time.sleep(0.05)
            self.keyboard.write(b"\x0c")
            screen += self.read()

    def wait_for_exit(self):
        began = time.monotonic()
        while not self.keyboard.closed and self.read():
            assert time.monotonic() - began < 120, "the editor doesn't end"
        return self.process.wait(120)


class Editor(Program):
    """Has a level open, as level.json in `folder`."""

    def __init__(self, rows, physics=STANDARD, folder=".", shows_messages=False):
        write_level(f"{folder}/level.json", rows, physics)
        super().__init__(["level.json"], folder, shows_messages)
