# Jump Reach

A full-screen terminal editor for platform levels. Place platforms, springs, spikes and pickups, and
it tries a fixed set of walks, drops and jumps from every standing spot. It draws the hero's arcs,
colors what can be reached, and lists what a change in the physics takes away.

    stet build
    tmp/main levels/quarry.json                 # the sample level
    tmp/main levels/quarry.json --gravity 44    # what would more gravity lose?
    tmp/main mine.json                          # a new level

It needs a UTF-8 terminal, and 80 by 24 is enough. `--speed`, `--jump` and `--spring` work like
`--gravity`.

| Key | What it does |
|-|-|
| Arrows or `hjkl` | Move the cursor, or with Shift, by five |
| `1` `2` `3` `4` `0` | Place a platform, a spring, spikes or a pickup, or erase |
| `5` `6` | Move the start or the exit here |
| Space | Put the pen down, to paint while moving, or lift it |
| `>` `<` `+` `-` | Widen or narrow the level, raise or lower its top |
| Tab | Go through the links from the last spot that the cursor stood on |
| `p` | Replay that link, the route through the pickup at the cursor, or the route to the exit |
| `g` | Tune the physics. Tab goes through the losses, Enter keeps the change and Esc drops it |
| `c` | Clear the last change's losses |
| `u` `U` `s` `q` `?` | Undo, redo, save, quit, help |

| On the map | Means |
|-|-|
| Green `██`, yellow `▓▓` | A ledge that's reachable, or reachable only by a tight jump |
| Red `▚▚`, gray `▒▒` | A pit with no way out, a ledge that's out of reach |
| Magenta `××` | A ledge that the last change to the physics put out of reach |
| `()` `!!` `??` | A pickup that's safe, a trap, or out of reach |
| Solid arc | A jump that works. It's yellow if it has to be timed to three ticks or less |
| Dotted arc | A gray guide that may not land, or in magenta, a link that's lost |

The whole level is surveyed again at each edit. That takes about 0.06 s for 200 by 30 tiles and 2 s
for 1,000 by 200, and twice that while a change's losses are shown.

## The file and the physics
A level is JSON with `physics`, `rows` and `route`. In the rows, `#` is a platform, `=` a spring, `^`
spikes, `o` a pickup, `S` the start and `E` the exit. The route has a symbol for each tick: `l`, `r`
or `.` for left, right or neither, and `L`, `R` or `J` for the same with jump held.

A game that follows these rules can replay it. A tile is 1,000 units, and a second 30 ticks. The hero
is 600 wide and 900 tall, and begins at rest in the middle of the start. It's on the ground when its
upward speed is 0 and a platform or a spring is right under it. The tile that holds it up is the one
under its middle, or else the one under its toes. In each tick:

1. Left or right moves it by `speed`, on the ground or in the air. If it's on the ground with no
   button held, it steps toward the middle of the tile that holds it up, by `speed` at most.
2. Jump, on the ground, sets its upward speed to `jump`. A spring ignores the buttons until it has
   drawn the hero to its middle in the same way, and then sets that speed to `spring`.
3. In any other tick, `gravity` is taken from the upward speed, down to -900. If jump is let go
   while the hero is rising from one, that speed is halved first.
4. It moves sideways and then up or down, and stops against platforms, springs, and the level's sides
   and top. Hitting a floor or a ceiling sets the upward speed to 0.
5. It dies if it touches the lower half of a tile of spikes, or falls out of the bottom. Otherwise it
   takes any pickup that it touches, and touching the exit ends the level.

## What's proved
- Every link that's found works: its buttons, replayed from its spot, take the hero to its end and
  collect its pickups.
- The route to the exit replays from the start, as one unbroken run.
- Every pickup that's called safe has such a run, which collects it and reaches the exit.
- After a change in the physics, the list of lost links has every pair of places that was linked
  before and isn't now, and no other.
- A hero who begins in the open never enters or crosses a platform, a spring or a wall.

Each save is checked as it's made, by reading its text back and replaying its route.

The rest is only tested: that the physics follows the rules above (against a second engine, in
test/replay.py), that no working move or route is overlooked (against plain searches), which ledges
are reachable, tight or pits, what's drawn, the keys, undo and the handling of files. "Out of reach"
means that none of the fixed moves gets there. A player may still find a way.
