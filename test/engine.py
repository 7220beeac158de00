"""A second engine, which follows README.md's account of the physics.

It moves the hero one unit at a time, and shares no arithmetic with the editor's. replay.py imports
it, and compare.stet runs it, with a JSON list of runs to play on its standard input.
"""
import json
import sys

TILE, HALF_WIDTH, HEIGHT = 1000, 300, 900


def play(picture, physics, start, route):
    """Plays the route from rest, until it's used up or the hero dies or finishes."""
    rows = picture[::-1]

    def tile(column, row):
        if column < 0 or column >= len(rows[0]) or row >= len(rows):
            return "#"
        return rows[row][column] if row >= 0 else "."

    def touched(x, y):
        columns = range((x - HALF_WIDTH) // TILE, (x + HALF_WIDTH - 1) // TILE + 1)
        heights = range(y // TILE, (y + HEIGHT - 1) // TILE + 1)
        return [(tile(column, row), column, row) for column in columns for row in heights]

    def slide(x, y, dx, dy, distance):
        for _ in range(distance):
            if any(symbol in "#=" for symbol, _, _ in touched(x + dx, y + dy)):
                break
            x, y = x + dx, y + dy
        return x, y

    x, y = start["column"] * TILE + TILE // 2, start["row"] * TILE
    rise, is_jumping = 0, False
    path, taken, ending = [], set(), "alive"
    for buttons in route:
        run = {"l": -1, "r": 1}.get(buttons.lower(), 0) * physics["speed"]
        under = [at // TILE for at in (x, x - HALF_WIDTH, x + HALF_WIDTH - 1)]
        ground = [column for column in under if tile(column, y // TILE - 1) in "#="]
        is_on_ground = rise == 0 and y % TILE == 0 and bool(ground)
        is_on_spring = is_on_ground and tile(ground[0], y // TILE - 1) == "="
        to_middle = ground[0] * TILE + TILE // 2 - x if is_on_ground else 0

        if (is_on_ground and buttons == ".") or (is_on_spring and to_middle):
            run = max(-physics["speed"], min(physics["speed"], to_middle))

        if is_on_spring and not to_middle:
            rise = physics["spring"]
        elif is_on_ground and not is_on_spring and buttons.isupper():
            rise, is_jumping = physics["jump"], True
        else:
            if is_jumping and not buttons.isupper():
                rise, is_jumping = rise // 2, False
            rise = max(rise - physics["gravity"], -900)

        x, y = slide(x, y, 1 if run > 0 else -1, 0, abs(run))
        wanted = y + rise
        x, y = slide(x, y, 0, 1 if rise > 0 else -1, abs(rise))
        rise = rise if y == wanted else 0
        is_jumping = is_jumping and rise > 0
        path.append({"x": x, "y": y})

        here = touched(x, y)
        if y <= -HEIGHT or any(symbol == "^" and y < row * TILE + 500 for symbol, _, row in here):
            ending = "dead"
            break
        taken.update((column, row) for symbol, column, row in here if symbol == "o")
        if any(symbol == "E" for symbol, _, _ in here):
            ending = "finished"
            break

    pickups = [{"column": column, "row": row} for column, row in sorted(taken)]
    return {"path": path, "pickups": pickups, "ending": ending}


if __name__ == "__main__":
    json.dump([play(**run) for run in json.load(sys.stdin)], sys.stdout)
