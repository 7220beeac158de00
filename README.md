# Jump Reach

A full-screen terminal editor for platform levels. Place platforms, springs, spikes and pickups, and
it tries a fixed set of walks, drops and jumps from every standing spot. It draws the hero's arcs,
colors what can be reached, and lists what a change in the physics takes away.

    stet build
    tmp/main levels/quarry.json                 # the sample level
    tmp/main levels/quarry.json --gravity 44    # what would more gravity lose?
    tmp/main mine.json                          # a new level
    tmp/main levels                             # a whole game

It needs a UTF-8 terminal, and 80 by 24 is enough. `--speed`, `--jump` and `--spring` work like
`--gravity`.

| Key | What it does |
|-|-|
| Arrows or `hjkl` | Move the cursor, or with Shift, by five |
| `1` `2` `3` `4` `0` | Place a platform, a spring, spikes or a pickup, or erase |
| `5` `6` | Move the start or the exit here |
| Space | Put the pen down, to paint while moving, or lift it |
| `>` `<` `+` `-` | Widen or narrow the level, raise or lower its top |
| Tab | Go through the links from the last spot that the cursor stood on |
| `p` | Replay that link, the route through the pickup at the cursor, or the route to the exit |
| `g` | Tune the physics. Tab goes through the losses, Enter keeps the change and Esc drops it |
| `c` | Clear the last change's losses |
| `r` | In a game, take up the physics that `game.physics` holds now |
| `u` `U` `s` `q` `?` | Undo, redo, save, quit, help |

| On the map | Means |
|-|-|
| Green `██`, yellow `▓▓` | A ledge that's reachable, or reachable only by a tight jump |
| Red `▚▚`, gray `▒▒` | A pit with no way out, a ledge that's out of reach |
| Magenta `××` | A ledge that the last change to the physics put out of reach |
| `()` `!!` `??` | A pickup that's safe, a trap, or out of reach |
| Solid arc | A jump that works. It's yellow if it has to be timed to three ticks or less |
| Gray solid arc | The path that an old link's buttons take now, if they still work |
| Dotted arc | A gray guide that may not land, or in magenta, a link that's lost |

Changing the physics lists the links that no move matches any more, and so does an undo or a redo
that changes it. Such a link is lost only if its old buttons fail too. Those whose buttons still work
are listed last, faintly.

The whole level is surveyed again at each edit. That takes about 0.06 s for 200 by 30 tiles and 2 s
for 1,000 by 200, and twice that while a change's losses are shown.

## A game
A game is a folder. Its levels are the `.json` files directly in it, and its one physics is in
`game.physics`, which holds the same object as a level's `physics`. Given a folder, the editor shows
an overview:

    levels*  gravity 44 speed 180 jump 500 spring 720
    1 level can't be finished
      Level                 Exit in Tight jumps Safe pickups Links lost New problems
      flat.json               1.2 s           0       0 of 0          0            0
    × quarry.json          no route                   0 of 5         16           12

Losses are measured from the physics that each level was last saved under, and `×` marks a level
that has some. The lines are worked out on another thread, so no key waits for them. The headline
also counts any files that can't be read as levels.

| Key | What it does in the overview |
|-|-|
| Up, down, Page Up, Page Down | Choose a level |
| Enter | Open it. `q` comes back, with any change to the physics |
| `g` | Tune the physics, as the options do. Every line follows |
| `s` | Write `game.physics`, and nothing else |
| `r` `q` | Read the folder again, quit |

The overview keeps itself up to date. Within two seconds of a save in the folder, it takes in new,
changed and removed levels and new physics, and the status line says what changed. Physics that
you've tuned stays on the screen, and so does the last good physics while `game.physics` is gone or
can't be read, even after `r`. An open level doesn't follow the folder, and the overview catches up
when you come back.

If the folder opens with no `game.physics`, the first readable level gives the physics, and `s` makes
the file. If a teammate makes it first, it's taken up, unless you've tuned the physics.

A level that's opened by name is in the game if `game.physics` is beside it. A level in a game opens
under the game's physics, with its losses, and is only saved under what `game.physics` holds. So `s`
first asks to save your change to the physics, if you have one. Otherwise, if a teammate has changed
it, `s` takes that up and writes nothing, and the next `s` saves.

## The file and the physics
A level is JSON with `physics`, `rows` and `route`. In the rows, `#` is a platform, `=` a spring, `^`
spikes, `o` a pickup, `S` the start and `E` the exit. The route has a symbol for each tick: `l`, `r`
or `.` for left, right or neither, and `L`, `R` or `J` for the same with jump held.

A game that follows these rules can replay it. A tile is 1,000 units, and a second 30 ticks. The hero
is 600 wide and 900 tall, and begins at rest in the middle of the start. It's on the ground when its
upward speed is 0 and a platform or a spring is right under it. The tile that holds it up is the one
under its middle, or else the one under its toes. In each tick:

1. Left or right moves it by `speed`, on the ground or in the air. If it's on the ground with no
   button held, it steps toward the middle of the tile that holds it up, by `speed` at most.
2. Jump, on the ground, sets its upward speed to `jump`. A spring ignores the buttons until it has
   drawn the hero to its middle in the same way, and then sets that speed to `spring`.
3. In any other tick, `gravity` is taken from the upward speed, down to -900. If jump is let go
   while the hero is rising from one, that speed is halved first.
4. It moves sideways and then up or down, and stops against platforms, springs, and the level's sides
   and top. Hitting a floor or a ceiling sets the upward speed to 0.
5. It dies if it touches the lower half of a tile of spikes, or falls out of the bottom. Otherwise it
   takes any pickup that it touches, and touching the exit ends the level.

## What's proved
A standing spot is a tile where the hero can stand, and a ledge is a row of them. A link is a move
that works, from a standing spot to another or to the exit, with the buttons that it takes.

All the proofs take the editor's own physics as given. They stop short of the screen, so how a
result is drawn or worded is only tested. Each rule says where else its proof stops.

- **Links.** Every link works: its buttons, replayed from its spot, take the hero to its end and
  collect its pickups. It begins on a standing spot, and ends on one or in the exit. Every move
  that's seen to arrive somewhere else has a link to that place, with all of its pickups. Which
  moves are tried, which buttons they press, and seeing that one has arrived are only tested.
- **Arcs and replays.** While you edit or tune, every solid arc is the hero's real path under the
  present physics. It follows a link, or an earlier one that still works, to its end. A replay ends
  at its link's end or in the exit.
- **Routes.** The route to the exit replays from the start, as one unbroken run, and a run only
  finishes by touching the exit. The searches from the start, back to it and on to the exit overlook
  no link. That a route has the fewest tight jumps is only tested.
- **Pickups.** A move takes just the pickups that the hero touches alive. A pickup is safe exactly if
  a link takes it on a way from the start to the exit, and then one run does both. One that a
  reachable link takes is never called out of reach. A trap is taken by such a link, or by a fatal
  move from a reachable spot. Finding those fatal moves is only tested.
- **Losses.** After a change in the physics, a link from just before it is listed exactly if no link
  now joins the same places and takes all of its pickups. It's listed as still working if its own
  buttons still get to its end with its pickups, and otherwise as lost. The list also has just the
  ledges that went out of reach or became pits, the pickups that are no longer safe, and the exit if
  that was lost. Whether a ledge is reachable, tight or a pit, and that no link is listed twice, are
  only tested.
- **What losses are measured from.** In a level, a key that changes the physics is compared with the
  physics just before that key. In the physics panel, it's compared with the physics that the panel
  was opened on, unless it goes back to that. Editing the level doesn't change what's compared.
- **Undo.** Undo and redo bring back exactly the level and the physics that were stored. If they
  leave the physics alone, they bring back that step's losses too. That each step is stored is only
  tested.
- **Walls.** The start and every standing spot are in the open, and so is the beginning of every run
  that's drawn or replayed. From there the hero never enters or crosses a platform, a spring or a
  wall, whatever is pressed.
- **Unsaved work.** Quitting with unsaved work takes a `y`, and so does closing a level with unsaved
  edits. Unsaved physics goes with you into a level, and the level's physics comes back with you.
  Outside its panel, a key in the overview replaces physics that you've tuned only after a `y`, and
  brings in no physics but what was last found in `game.physics`. In a level, `r` replaces it without
  asking. Ctrl-C doesn't ask either, but rescues your work to a new file. That rescue, and telling
  whether anything is unsaved or tuned, are only tested.
- **Saving.** A save first checks for a teammate's changes to that level, or to `game.physics`. Only
  a `y` to overwriting skips the check, and nothing else is written but rescued work. The level
  that's saved is the one that you're editing. Saving one with no route takes a `y`, to a draft or
  to overwriting. Remembering what the files held, for that check, is only tested.
- **A game's physics.** A level in a game is only saved if the same key has just read `game.physics`
  and found the level's physics there. A key only saves the physics that's on the screen, and in a
  level that takes a `y`. No key in the overview saves a level. Which levels are in a game, the
  files' paths and the text of `game.physics` are only tested.
- **The overview.** A line never gives figures that were worked out for another level or other
  physics. Its losses are those that the level opens with, from its saved physics to the game's. It
  has no route exactly if the editor finds none, and if it has no losses, nothing was lost. The
  headline is "Every level can be finished" exactly if there are lines and each has a route, under
  the physics on the screen. That every level has a line, from its file as last read, is only tested.
  So are the counts, and the other headlines.
- **Following the folder.** Taking in a teammate's save writes no file, and changes nothing while a
  level is open. It never replaces your physics while that's tuned, a dial is turned or a question
  is up. Their physics only counts as read once it's on the screen. With nothing tuned, and no
  panel or question, the physics last found in `game.physics` is taken up. A line keeps its figures
  if its level and physics are the same. The scan that notices saves is only tested, including that
  it writes nothing. So are which files are read again, which line stays chosen, and the warning
  that `game.physics` is gone.

## What's checked at run time
Before a level is saved, its text is read back and its route is replayed. The text of `game.physics`
has no such check.

## What's only tested
Besides what's named above:

- That the physics follows the rules in this file. A second engine, test/engine.py, replays saved
  routes. It's also compared tick by tick on runs that live, die and finish, and on the pickups that
  each move takes.
- Timing windows, and which ledges are reachable, tight or pits, against plain searches. That
  includes letting go of left or right, which is tried on each link's own buttons.
- Undo, the physics panel and saving, against a plain model.
- Two people in one game, by generated steps. That no key waits for a line, by test/game.py.
- That saves are noticed within two seconds, and that watching 100 huge levels holds up no key, by
  test/follow.py.
- What's drawn, the other keys, and files after a full disk, a kill or a power loss.
- That work is rescued when a busy editor is stopped, by test/stop.py, and however often Ctrl-C is
  pressed, by test/interrupt.py.

## Limits
- "Out of reach" means that none of the fixed moves gets there. A player may still find a way.
- A move with nothing to time can be called tight, such as a spring that throws the hero straight up
  between two spikes. A late or early takeoff is tried as one from a little to the side.
- In the overview, a level may be a symbolic link only if the link stays within the folder all the
  way. Otherwise its line says that access is denied, and Enter doesn't open it. Open it by name.
