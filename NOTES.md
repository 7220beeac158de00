# Notes

## Rules that must always hold
1. Every jump that's shown as possible really works: its buttons, replayed under the same physics,
   take the hero where the editor says.
2. A pickup is called safe only if one run from the start collects it and then reaches the exit.
3. Whenever the physics changes in a level, by any key, every earlier link that no move now matches
   is listed once, as lost or as still working. No link that still works is called lost, and every
   link that's said to still work really replays, with its pickups.
4. The route that's saved with a level takes the hero from the start to the exit, in that level and
   under the physics saved with it.
5. The hero never ends up inside a platform, or passes through one.
6. My work isn't lost without my being asked, and neither is my teammate's, whether it's a level or
   the game's physics.
7. Undo and redo bring back exactly the level and the physics of that step.
8. Every figure in the overview is what the editor gives for that level, as last read or saved, under
   the physics on the screen.
9. A level in a game is only saved under the physics that game.physics holds, and saving in the
   overview never touches a level.
10. Following the folder writes no file.
11. A line whose level and physics haven't changed keeps its figures, and isn't worked out again.
12. Watching a folder in which nothing changes doesn't hold up my keys.
13. Once the editor has appeared, no number of Ctrl-Cs loses unsaved work.
14. A move isn't shown as comfortable if letting go has to be timed to three ticks or less.
15. The overview says "Every level can be finished" only if every line has a route.

## Other rules

### Moves and timing
- The moves, to each side, are a walk, a drop, a jump, a leap from the edge, a short hop, a climb
  (straight up, then across), a hook (around a platform overhead), and from a spring a bounce or a
  vault (straight up, then across). They aim for a column up to 12 away, or go as far as they can.
  They only begin on standing spots, so nothing is reachable from a start in the air.
- Three things are timed, each by itself: the takeoff, the turn (changing direction in the air, or
  letting go of a hop) and the release (letting go of left or right). A move's window is how many
  timings in a row still get to the same ledge, for the hardest of the three. Any other end is a
  miss, so catching a pickup isn't timed, and landing on the next spring of a row is a miss. A move
  along its own ledge that takes no pickup is never tight, since the hero could walk.
- The release is timed by making the move's last hold of a direction shorter or longer, with the
  other buttons unchanged. The hold goes on after a landing, even on a spring, and what counts is
  where the hero next comes to rest. Not pressing it at all is one of its lengths.

### The map
- A tight jump is always drawn if the easiest way to some place, or from there to the exit, needs
  it. Others, such as a way back to the start, are drawn from their spot.
- Among routes with the fewest tight jumps, walking is preferred. A route needn't collect any
  pickup.
- A pit is a reachable ledge with no route to the exit and none back to the start.
- A pickup is a trap if it can be taken but no route goes on to the exit, so in a level that can't
  be finished, none is safe.
- The start and the exit can't be painted over, or cut off by shrinking the level.

### Changing the physics
- Each value in the physics is from 1 to 999, so that nothing moves a whole tile in a tick.
- A link's old buttons still work if they take all of its pickups, and leave the hero at rest in the
  middle of its end spot or, for a link to the exit, touch the exit. Dying, ending in the air, or
  touching the exit on the way to a spot is a failure.
- Such a link keeps any ×, under a heading that counts such links and stays in sight. It isn't timed
  again, so it's not said to be tight or easy. It isn't one of the fixed moves, so it counts for no
  color, route or new problem, and isn't carried into the next change.
- If no link is lost but there are new problems, the headline counts those, in the panel and on the
  top line, in place of "No link is lost".
- One visit to the physics panel is one change. Its losses stay until `c` or the next change, which
  may be an undo or a redo. Esc brings back the list from before the visit.
- Losses aren't saved in the level's file, so outside a game, only the person who changes the
  physics sees them.

### Files and unsaved work
- A level or a game.physics with an unknown field can't be read, since saving would drop that field.
- If a level's file was edited by hand so that its route no longer works under the physics in that
  file, the editor says so on opening it, but can't list the links that this lost.
- A level that's a symbolic link is saved to the file that it leads to just then, and stays a link.
- Rescued work has the physics on the screen, even if the panel is still open. In a game, unsaved
  physics goes to a .physics file of its own, and the level is rescued only if it has unsaved edits.
- To rescue work, the editor waits as long as it takes for the survey in hand, and for a terminal
  that has stalled. No further Ctrl-C, SIGINT, SIGTERM, SIGHUP or SIGQUIT ends it sooner.

### A game's physics
- Whether a level is in a game is decided as it opens.
- The physics is unsaved if it isn't what game.physics held when I last took it up or saved it. I've
  tuned it if it isn't what I last took up or saved, or before any of that, what came from the first
  level. So a dial that's turned back isn't tuned.
- game.physics has only changed if its values have. Saving it asks first if it now holds neither
  what I read nor what I'm saving, even if I've changed nothing, and even if it has been removed.
- A yes to saving the physics writes it at once, even if the level then isn't saved.
- In the overview, a teammate's physics waits until nothing of mine is in its way, or it's the same
  as mine. Meanwhile `s` asks before overwriting it, and `r` asks if it would replace physics that
  I've tuned.
- While game.physics is missing, the physics on the screen stays, and the overview's `r` reads just
  the levels. Losing the file makes nothing tuned, and nothing unsaved until `r` or `s` in a level
  finds it missing. That key says so and writes nothing, and the physics is then unsaved, in the
  overview too. Unless I've tuned it, it gives way to a new file, also when `s` in a level finds
  one.
- While game.physics can't be read, `r` changes nothing and no yes overwrites it.
- For as long as game.physics is gone, can't be read or is waiting, the overview's status line says
  so. That it's gone stays in sight above a question. A game.physics that hasn't been seen since the
  folder was opened isn't said to be gone.

### The overview
- It's in the order of the names' bytes, so capitals come first. A folder whose name ends in .json
  isn't listed. A level has losses if a link is lost or there's a new problem.
- The headline says how many lines aren't worked out yet, and then how many files can't be read,
  unless there are no levels at all.
- Lines are worked out one at a time, the smallest levels first. One that runs out of memory says
  that it couldn't be worked out, and isn't tried again until its level or the physics changes.
- Enter reads the level's file again, but not game.physics. If the file has just gone or is no
  longer a level, its line says why and nothing opens.
- In its physics panel, Tab and the page keys go through the levels. It has no undo.
- Following the folder never asks a question. The choice stays on its level, and if that has gone,
  it keeps its place, or goes to the last line. If the folder can't be listed, the lines stay, and
  the status line says why.
- The status line names or counts the files that have changed since my last key, each once. A key
  that answers a question leaves them, since the question hid them. A level has only changed if its
  rows or its physics have, or the reason that it isn't a level. My own saves don't count, except
  under a second name that a link gives the same level.
