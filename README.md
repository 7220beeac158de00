# Jump Reach

Jump Reach is a terminal editor for platform levels. It's for a team in which one person builds
levels while another keeps adjusting the jump, so that a level which could be finished yesterday may
be impossible today.

As you place platforms, springs, spikes and pickups, the editor tries a fixed set of walks, drops
and jumps from every spot where the hero can stand. It draws the hero's arcs and colors what can be
reached. When you change the physics, it lists what that takes away.

## A first look at the quarry
You need a UTF-8 terminal, and 80 by 24 is enough. Build the editor, and open the sample level:

    stet build
    tmp/main levels/quarry.json

The hero starts at `St`, on the left, and has to get to `Ex`, near the top. Green ledges can be
reached comfortably. Yellow ones take a *tight* jump, which has to be timed to three ticks or less,
and a tick is a thirtieth of a second. The line under the map sums the level up:

    Exit in 13.2 s, 2 tight jumps  17/18 ledges reached  1 pit  3/5 pickups safe

Press `p` to watch the hero run that route, and Esc to come back.

Now make the hero a little heavier. Press `g` to open the physics panel, and press Right twice to
turn gravity from 40 to 44. The ledges that this puts out of reach turn magenta, and the same line
now says:

    No route to the exit  9/18 ledges reached  1 pit  0/5 pickups safe

The panel lists what's lost. A *link* is a move that works, from one standing spot to another or to
the exit. The list begins with the new problems, which are the exit, the ledges and the pickups that
were spoiled, and goes on to the links:

    16 links lost
    × no other jump joins those ledges
    the exit is out of reach
    ledge 33-37,5 is out of reach

Positions are a column and a row, counted from 0,0 at the bottom left, and a ledge's row is the one
that the hero stands in. Tab goes through the list, and takes the cursor to each loss. Press it 13
times to get to the first lost link, which is the leap that the route depended on:

    Lost: 27,5 → 33,5: leap 6 right, tight: a window of 3 ticks

A link is lost only if no move matches it any more, and its old buttons fail too. Those whose
buttons still work are listed last, faintly.

Esc would put the gravity back. To keep it and start mending, press Enter. The cursor stays at the
edge of the gap, so press Right, Down and `1` to place one more platform there. The losses follow
each edit. The two ledges beyond the gap can be reached again, though the climb above them still
needs mending:

    No route to the exit  11/18 ledges reached  1 pit  0/5 pickups safe

Press `q` and then `y` to quit and leave the sample as it was. In a level of your own, `s` saves it
with its physics and its route. If it has no route, you're asked whether to save it as a draft.

## Editing a level
A name that doesn't exist yet starts a new level. The options `--gravity`, `--speed`, `--jump` and
`--spring` open the physics panel with that dial already turned.

    tmp/main mine.json
    tmp/main levels/quarry.json --gravity 44

| Key | What it does |
|-|-|
| Arrows or `hjkl` | Move the cursor, or with Shift, by five |
| `1` `2` `3` `4` `0` | Place a platform, a spring, spikes or a pickup, or erase |
| `5` `6` | Move the start or the exit here |
| Space | Put the pen down, to paint while moving, or lift it |
| `>` `<` `+` `-` | Widen or narrow the level, raise or lower its top |
| Tab | Go through the links from the last spot that the cursor stood on |
| `p` | Replay that link, the route through the pickup at the cursor, or the route to the exit |
| `g` | Tune the physics. Tab goes through the losses, Enter keeps the change and Esc drops it |
| `c` | Clear the last change's losses |
| `r` | In a game, take up the physics that `game.physics` holds now |
| `u` `U` `s` `q` `?` | Undo, redo, save, quit, help |

| On the map | Means |
|-|-|
| Green `██`, yellow `▓▓` | A ledge that's reachable, or reachable only by a tight jump |
| Red `▚▚`, gray `▒▒` | A pit with no way out, a ledge that's out of reach |
| Magenta `××` | A ledge that the last change to the physics put out of reach |
| `()` `!!` `??` | A pickup that's safe, a trap, or out of reach |
| Solid arc | A jump that works. It's yellow if it has to be timed to three ticks or less |
| Gray solid arc | The path that an old link's buttons take now, if they still work |
| Dotted arc | A gray guide that may not land, or in magenta, a link that's lost |

`q` asks before it drops unsaved work, and `s` asks before it overwrites what a teammate has saved.
Ctrl-C and signals don't ask. They rescue your work to a new file in `jumpreach-unsaved`, in the
working folder, or print it if that fails.

The whole level is surveyed again at each edit. That takes about 0.06 s for 200 by 30 tiles and 2 s
for 1,000 by 200, and twice that while a change's losses are shown.

## Checking a whole game
A game is a folder. Its levels are the `.json` files directly in it, and its one physics is in
`game.physics`, which holds the same object as a level's `physics`. Give the editor a folder to see
what a change does to every level at once:

    tmp/main levels --gravity 44

The overview has a line for each level, and the sample folder has just one:

    levels*  gravity 44 speed 180 jump 500 spring 720
    1 level can't be finished
      Level                 Exit in Tight jumps Safe pickups Links lost New problems
    × quarry.json          no route                   0 of 5         16           12

Losses are measured from the physics that each level was last saved under, and `×` marks a level
that has some. The `*` marks unsaved work. The lines are worked out on another thread, so no key
waits for them. The headline also counts any files that can't be read as levels.

The option has opened the physics panel, so press Enter or Esc to close it. Then these keys work:

| Key | What it does in the overview |
|-|-|
| Up, down, Page Up, Page Down | Choose a level |
| Enter | Open it. `q` comes back, with any change to the physics |
| `g` | Tune the physics, as the options do. Every line follows |
| `s` | Write `game.physics`, and nothing else |
| `r` `q` | Read the folder again, quit |

The sample folder has no `game.physics`. In such a folder, the first readable level gives the
physics, and `s` makes the file.

The overview keeps itself up to date. Within two seconds of a save in the folder, it takes in new,
changed and removed levels and new physics, and the status line says what changed. Physics that
you've tuned stays on the screen, and so does the last good physics while `game.physics` is gone or
can't be read, even after `r`. An open level doesn't follow the folder, and the overview catches up
when you come back.

A level that's opened by name is in the game if `game.physics` is beside it. A level in a game opens
under the game's physics, with its losses, and is only saved under what `game.physics` holds. So `s`
first asks to save your change to the physics, if you have one. Otherwise, if a teammate has changed
it, `s` takes that up and writes nothing, and the next `s` saves.

## The file and the physics
A level is JSON with `physics`, `rows` and `route`. In the rows, `#` is a platform, `=` a spring,
`^` spikes, `o` a pickup, `S` the start and `E` the exit. The route has a symbol for each tick: `l`,
`r` or `.` for left, right or neither, and `L`, `R` or `J` for the same with jump held. In a draft,
the route is `null`.

A game that follows these rules can replay it. A tile is 1,000 units, and a second 30 ticks. The
hero is 600 wide and 900 tall, and begins at rest in the middle of the start. It's on the ground
when its upward speed is 0 and a platform or a spring is right under it. The tile that holds it up
is the one under its middle, or else the one under its toes. In each tick:

1. Left or right moves it by `speed`, on the ground or in the air. If it's on the ground with no
   button held, it steps toward the middle of the tile that holds it up, by `speed` at most.
2. Jump, on the ground, sets its upward speed to `jump`. A spring ignores the buttons until it has
   drawn the hero to its middle in the same way, and then sets that speed to `spring`.
3. In any other tick, `gravity` is taken from the upward speed, down to -900. If jump is let go
   while the hero is rising from one, that speed is halved first.
4. It moves sideways and then up or down, and stops against platforms, springs, and the level's
   sides and top. Hitting a floor or a ceiling sets the upward speed to 0.
5. It dies if it touches the lower half of a tile of spikes, or falls out of the bottom. Otherwise
   it takes any pickup that it touches, and touching the exit ends the level.

## What's proved
Everything in this section is proved. The proofs take the editor's own physics as given, and they
stop short of the screen. Each also rests on some jobs that are only tested, and the next section
lists those under the same headings.

A standing spot is a tile where the hero can stand, and a ledge is a row of them.

- **Links.** Every link works: its buttons, replayed from its spot, take the hero to its end and
  collect its pickups. It begins on a standing spot, and ends on one or in the exit. Every move
  that's seen to arrive somewhere else has a link to that place, with all of its pickups.
- **Arcs and replays.** While you edit or tune, every solid arc is the hero's real path under the
  present physics. It follows a link, or an earlier one that still works, to its end. A replay ends
  at its link's end or in the exit.
- **Routes.** The route to the exit replays from the start, as one unbroken run, and a run only
  finishes by touching the exit. The searches from the start, back to it and on to the exit overlook
  no link.
- **Pickups.** A move takes just the pickups that the hero touches alive. A pickup is safe exactly
  if a link takes it on a way from the start to the exit, and then one run does both. One that a
  reachable link takes is never called out of reach. A trap is taken by such a link, or by a fatal
  move that was found from a reachable spot.
- **Losses.** After a change in the physics, a link from just before it is listed exactly if no link
  now joins the same places and takes all of its pickups. It's listed as still working if its own
  buttons still get to its end with its pickups, and otherwise as lost. The list also has just the
  ledges that went out of reach or became pits, the pickups that are no longer safe, and the exit if
  that was lost.
- **What losses are measured from.** In a level, a key that changes the physics is compared with the
  physics just before that key. In the physics panel, it's compared with the physics that the panel
  was opened on, unless it goes back to that. Editing the level doesn't change what's compared.
- **Undo.** Undo and redo bring back exactly the level and the physics that were stored. If they
  leave the physics alone, they bring back that step's losses too.
- **Walls.** The start and every standing spot are in the open, and so is the beginning of every run
  that's drawn or replayed. From there the hero never enters or crosses a platform, a spring or a
  wall, whatever is pressed.
- **Unsaved work.** Quitting by `q` with unsaved work takes a `y`, and so does closing a level with
  unsaved edits. Unsaved physics goes with you into a level, and the level's physics comes back with
  you. Outside its panel, a key in the overview replaces physics that you've tuned only after a `y`,
  and brings in no physics but what was last found in `game.physics`.
- **Saving.** A save first checks for a teammate's changes to that level, or to `game.physics`. Only
  a `y` to overwriting skips the check, and nothing else is written but rescued work. The level
  that's saved is the one that you're editing. Saving one with no route takes a `y`, to a draft or
  to overwriting.
- **A game's physics.** A level in a game is only saved if the same key has just read `game.physics`
  and found the level's physics there. A key only saves the physics that's on the screen, and in a
  level that takes a `y`. No key in the overview saves a level.
- **The overview.** A line never gives figures that were worked out for another level or other
  physics. Its losses are those that the level opens with, from its saved physics to the game's. It
  has no route exactly if the editor finds none, and if it has no losses, nothing was lost. The
  headline is "Every level can be finished" exactly if there are lines and each has a route, under
  the physics on the screen.
- **Following the folder.** Taking in a teammate's save writes no file, and changes nothing while a
  level is open. It never replaces your physics while that's tuned, a dial is turned or a question
  is up. Their physics only counts as read once it's on the screen. With nothing tuned, and no
  panel or question, the physics last found in `game.physics` is taken up. A line keeps its figures
  if its level and physics are the same.

## What's only tested
Nothing in this section is proved.

- **The physics.** Tests check that it follows the rules in this file. A second engine,
  test/engine.py, replays saved routes. It's also compared tick by tick on runs that live, die and
  finish, and on the pickups that each move takes.
- **The screen.** Tests check how each result is drawn and worded, and what the other keys do.
- **Links.** Tests check which moves are tried, which buttons they press, and seeing that one has
  arrived. They compare timing windows with a plain search. That includes letting go of left or
  right, which is tried on each link's own buttons.
- **Routes.** Tests check that a route has the fewest tight jumps.
- **Pickups.** Tests check the finding of the fatal moves that make a pickup a trap.
- **Losses.** Tests check that no link is listed twice. They compare which ledges are reachable,
  tight or pits with plain searches.
- **Undo.** Tests check that each step is stored. They compare undo, the physics panel and saving
  with a plain model.
- **Unsaved work.** Tests check the telling of whether anything is unsaved or tuned, and the rescue
  after Ctrl-C or a signal. test/stop.py stops a busy editor, and test/interrupt.py holds Ctrl-C
  down.
- **Saving.** Tests check that the editor remembers what the files held, for the check on a
  teammate's changes. They also look at the files after a full disk, a kill or a power loss.
- **A game's physics.** Tests check which levels are in a game, the files' paths and the text of
  `game.physics`. Generated steps try two people in one game.
- **The overview.** Tests check that every level has a line, from its file as last read, and they
  check the counts and the other headlines. test/game.py checks that no key waits for a line.
- **Following the folder.** Tests check the scan that notices saves, including that it writes
  nothing. They check which files are read again, which line stays chosen, and the warning that
  `game.physics` is gone. test/follow.py checks that saves are noticed within two seconds, and that
  watching 100 huge levels holds up no key.

## What's checked at run time
Before a level is saved, its text is read back and its route is replayed. The text of `game.physics`
has no such check.

## Limits
- "Out of reach" means that none of the fixed moves gets there. A player may still find a way.
- A move with nothing to time can be called tight, such as a spring that throws the hero straight up
  between two spikes. A late or early takeoff is tried as one from a little to the side.
- Each pickup is judged by itself. So pickups that are each safe may not all be taken in one run.
- A saved route is only known to work under the physics that was saved with it. It can fail under
  the game's new physics with no mark on its level, if no link is lost and there's no new problem.
  Saving the level again gives it a new route.
- In a level, `r` replaces physics that you've tuned without asking. `u` brings it back.
- In the overview, a level may be a symbolic link only if the link stays within the folder all the
  way. Otherwise its line says that access is denied, and Enter doesn't open it. Open it by name.
- A game's level that's opened through a link from another folder is outside the game. It opens and
  saves under its own physics, whatever the game's `game.physics` holds.
- Ctrl-C waits behind keys that were typed ahead, which can take minutes in a very large level. A
  signal, such as the one from `kill`, drops those keys.
