# Notes

## Rules that must always hold
1. Every jump that's shown as possible really works: its buttons, replayed under the same physics,
   take the hero where the editor says.
2. A pickup is called safe only if one run from the start collects it and then reaches the exit.
3. Whenever the physics changes in a level, by any key, every earlier link that no move now matches
   is listed once, as lost or as still working. No link that still works is called lost, and every
   link that's said to still work really replays, with its pickups.
4. The route that's saved with a level takes the hero from the start to the exit, in that level and
   under the physics saved with it.
5. The hero never ends up inside a platform, or passes through one.
6. My work isn't lost without my being asked, and neither is my teammate's, whether it's a level or
   the game's physics.
7. Undo and redo bring back exactly the level and the physics of that step.
8. Every figure in the overview is what the editor gives for that level, as last read or saved, under
   the physics on the screen.
9. A level in a game is only saved under the physics that game.physics holds, and saving in the
   overview never touches a level.
10. Following the folder writes no file.
11. A line whose level and physics haven't changed keeps its figures, and isn't worked out again.
12. Watching a folder in which nothing changes doesn't hold up my keys.
13. Once the editor has appeared, no number of Ctrl-Cs loses unsaved work.
14. A move isn't shown as comfortable if letting go has to be timed to three ticks or less.
15. The overview says "Every level can be finished" only if every line has a route.

## Other rules
- The moves, to each side, are a walk, a drop, a jump, a leap from the edge, a short hop, a climb
  (straight up, then across), a hook (around a platform overhead), and from a spring a bounce or a
  vault (straight up, then across). They aim for a column up to 12 away, or go as far as they can.
- A move's window is how many timings in a row still get to the same ledge. Three things are timed,
  each by itself: the takeoff, letting go of a hop or turning in the air, and letting go of left or
  right. The hardest counts. A move along its own ledge that takes no pickup is never tight, since
  the hero could walk.
- Letting go of left or right is timed by making the move's last hold of a direction shorter or
  longer, with the other buttons unchanged. The hold goes on after a landing, even on a spring, and
  what counts is where the hero next comes to rest. Not pressing it at all is one of its lengths.
- A jump is tight if its window is three ticks or less. A miss is any end but the same ledge, so
  catching a pickup isn't timed, and landing on the next spring of a row is a miss.
- Moves only begin on standing spots, so nothing is reachable from a start in the air.
- A level with no route may be saved as a draft, whose `route` is null, after a yes.
- A tight jump is always drawn if the easiest way to some place, or from there to the exit, needs
  it. Others, such as a way back to the start, are drawn from their spot.
- A route has the fewest tight jumps, and after that prefers walking. It needn't collect any pickup.
- A pit is a reachable ledge with no route to the exit and none back to the start.
- A pickup is a trap if it can be taken but no route goes on to the exit, so in a level that can't be
  finished, none is safe.
- A move matches an earlier link if it joins the same places and takes all of its pickups. A link
  that no move matches is lost only if its own buttons fail under the new physics. They succeed if
  they take all of its pickups, and leave the hero at rest in the middle of its end spot or, for a
  link to the exit, touch the exit. Dying, ending in the air, or touching the exit on the way to a
  spot is a failure.
- If the buttons succeed, the link is listed after the lost ones, faintly and with any ×, under a
  heading that counts such links and stays in sight. It's never magenta. The map's colors, the
  routes, and the ledges, pits, pickups and exit in the list come from the fixed moves alone.
- A link that still works isn't timed again. So the chosen one is drawn solid but gray, along the
  path that its buttons take now, and the status line doesn't say whether it's tight.
- Each change is compared with the links that the fixed moves found just before it. So a link that
  works only by its old buttons isn't carried into the next change.
- If no link is lost but a ledge, a pit, a pickup or the exit is listed, the headline counts those
  as "new problems", in the panel and on the top line, in place of "No link is lost".
- All that's done in one visit to the physics panel is one change, and is compared with the physics
  from before that visit. Its losses stay, and follow edits to the level, until the next change or
  `c`. Esc only drops the proposal, and brings back the list from before it.
- An undo or a redo that changes the physics is a change like any other. It's compared with the
  physics on the screen just before the key, and its list replaces the one that was showing. One that
  leaves the physics alone brings back the list that was showing at that step.
- Losses aren't saved in the level's file. Outside a game, only the person who changes the physics
  sees them. In a game, anyone does, until the level is saved under the game's physics.
- If a level's file was edited by hand so that its route no longer works under the physics in that
  file, the editor says so on opening it, but can't list the links that this lost.
- Each value in the physics is from 1 to 999, so that nothing moves a whole tile in a tick.
- Positions are column, row, from 0,0 at the bottom left. A ledge's row is the one that the hero
  stands in.
- The start and the exit can't be painted over, or cut off by shrinking the level.
- If two people have changed the file, whoever saves second is asked before overwriting it.
- `q` asks before it drops unsaved work. After Ctrl-C or a signal, that work goes to a new file in
  jumpreach-unsaved/, in the working folder, or is printed if it can't. It has the physics on the
  screen, even if the panel is still open.
- After a signal, keys that were typed ahead are dropped. The editor waits as long as it takes for
  the survey in hand, and for a terminal that has stalled, so that it can rescue the work. No
  further Ctrl-C, SIGINT, SIGTERM, SIGHUP or SIGQUIT ends it sooner.
- A file with an unknown field isn't opened, since saving would drop that field.

### In a game
- The overview is in the order of the names' bytes, so capitals come first. A folder whose name ends
  in .json isn't listed. A level has losses if a link is lost or there's a new problem.
- The headline says how many lines aren't worked out yet. After that, as a warning, it counts the
  files that can't be read as levels, unless there are no levels at all.
- Lines are worked out one at a time, the smallest levels first. One that runs out of memory says
  that it couldn't be worked out, and isn't tried again until its level or the physics changes.
- A level that's a symbolic link is saved to the file that it leads to just then, and stays a link.
- Enter reads the level's file again, but not game.physics. If the file has just gone or is no longer
  a level, its line says why and nothing opens.
- Whether a level is in a game is decided as it opens.
- In the overview's panel, Tab and the page keys go through the levels. The overview has no undo.
- In the overview, `r` asks only if I've tuned the physics and reading would change it. With no
  game.physics, even if there never was one, it reads the levels and keeps the physics. In a level it
  never asks, since it can be undone.
- The `*` after a name marks unsaved work of either kind. The physics is unsaved if it isn't what
  game.physics held when I last took it up or saved it.
- I've tuned the physics if it isn't what I last took up or saved, or before any of that, what came
  from the first level. Losing the file doesn't make it tuned, and a dial that's turned back isn't.
- game.physics has only changed if its values have. Saving it asks first if it now holds neither what
  I read nor what I'm saving, even if I've changed nothing, and even if it has been removed.
- A yes to saving the physics writes it at once, even if the level then isn't saved.
- game.physics is read again just before a level is written, so also after a yes to a question.
- If game.physics has been removed, `r` or `s` in a level says so and writes nothing. The physics on
  the screen stays, as an unsaved change, and its `*` comes back to the overview. Unless I've tuned
  it, `s` takes up a file that has appeared since, as it does one that has changed.
- While game.physics can't be read, `r` changes nothing and no yes overwrites it. An unknown field
  makes it unreadable.
- Unsaved physics is rescued to a .physics file of its own. The level is rescued only if it has
  unsaved edits.

### Following the folder
- The overview takes in what's saved in the folder within two seconds, and never asks a question.
- New physics waits while mine is tuned, a dial in the panel is turned, or a question is on the
  screen. Meanwhile the levels are followed, and `s` still asks before overwriting it. It's taken up
  as soon as nothing of mine is in its way, or if it's the same as mine.
- The choice stays on its level. If that has gone, it keeps its place, or goes to the last line.
- The status line names or counts the files that have changed since my last key, each once. A key
  that answers a question leaves them, since the question hid them. My own saves don't count,
  except under a second name that a link gives the same level.
- A level has only changed if its rows or its physics have, or the reason that it isn't a level.
- For as long as game.physics is gone, can't be read or is waiting, the status line says so, even
  after a key or a visit to a level. Losing the file doesn't make the physics on the screen unsaved.
  That it's gone stays in sight above a question. A game.physics that hasn't been seen since the
  folder was opened isn't said to be gone.
- If the folder can't be listed, the lines stay, and the status line says why.
- An open level doesn't follow the folder. The overview catches up when it comes back.
