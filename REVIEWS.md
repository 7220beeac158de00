# Reviews

## 2027-01-08, at 308223e
Three bugs, none of them in the jumps, the routes or the losses. "The game" below is the ticket's
folder, `g`, with flat.json, gap.json and quarry.json saved under the standard physics.

### Bugs, worst first
1. **While game.physics is gone, `r` in the overview drops the game's physics unasked, and stops
   saying that the file is gone.**
   - Input: open the game with gravity 44 in game.physics. Remove that file, wait for "game.physics
     isn't there any more", and press `r`. Then put the file back.
   - Right: gravity 44 stays, or I'm asked first, since the screen may hold its only copy (rule 6).
     README.md says that the last good physics stays while the file is gone. NOTES.md says that the
     status line says so "even after a key", and that losing the file doesn't make the physics
     unsaved. The ticket follows the physics again once the file is good. In a level, `r` keeps it.
   - Seen: with no question, the top line has `g*  gravity 40`, from flat.json. "1 level can't be
     finished" becomes "Every level can be finished", and the status line has only "Read the folder
     again." When the file is back, gravity 40 stays as "Your unsaved physics", and the headline
     stays wrong for the game.
   - The owner may want `r` to fall back on the first level, as opening does, and one test relies on
     that. Then it's the missing question and warning that are wrong, and those sentences.
2. **A level that's a symbolic link within the folder opens from the overview, but can't be saved.**
   - Input: put a level in g/drafts/v2.json, and `ln -s drafts/v2.json g/boss.json`. Open `g`, and
     press Enter on boss.json, Up, `1` and `s`. A link to flat.json does the same.
   - Right: it's saved, as it is when it's opened as `g/boss.json`. The overview lists and follows
     it, and saves through a game.physics that's such a link. NOTES.md only rules out links that
     lead out of the folder.
   - Seen: `Not saved: "g/boss.json": access is denied`, each time, though the file is writable.
     Nothing warned of that before the editing, and only Ctrl-C gets the edits out.
3. **A yes to `r`'s question hides what changed behind the question.**
   - Input: in the overview, press `g`, Right, Enter and `r`. While it asks, a teammate saves
     gap.json with other rows. Wait two seconds, and press `y`.
   - Right: the status line says "gap.json has changed.", as it does after `n`. By NOTES.md, "a key
     that answers a question leaves them, since the question hid them".
   - Seen: only "Read the folder again." The line has the new figures, but the file is never named.

### For the owner to decide
Each of these is as README.md or NOTES.md has it, and each was seen.
- **A save that spoils a level's file can turn the headline green.** Under gravity 44, put a merge
  conflict in quarry.json, and "1 level can't be finished" becomes "Every level can be finished".
  Its line has the reason, faintly, and in a long list that's off the screen. Should the headline
  count the files that aren't levels?
- **A link that "still works" is never reported when it later stops.** In quarry, 2,5→8,5 is listed
  as still working at gravity 44. Keep that and go on to 60, and it's in neither list, though going
  straight from 40 to 60 lists it as lost. SPEC.md asks for "every previously found link".
- **A game's level that's opened by a link from elsewhere is outside the game.** With gravity 44 in
  game.physics and `ln -s g/quarry.json cur.json`, cur.json shows gravity 40 and "Exit in 13.2 s".
  `s` writes g/quarry.json under the physics on the screen, with no warning. Should rule 9 cover it?
- **In a level, `r` drops unsaved physics without asking.** `u` brings it back, but not after `q`.
  From the overview, `g`, Right, Enter, Enter, `r`, `q`, `q` ends with no question.
- **Physics that's edited by hand in a level's file hides its losses.** Quarry, with 44 typed in and
  44 in game.physics, has "no route", but no `×` and 0 links lost.
- **A start one tile above the floor has "no route"**, though the hero would just drop onto it.
- **A small level's new figures wait for a huge one that's in hand.** A broken flat.json was named
  in 0.3 s. Behind a level of 1,000 by 200, its "no route" took 3 s more, or 9 s under gravity 10.
  The headline does say that lines aren't worked out.

### Tried, with nothing found
All in the built program, on a terminal.
- Files: odd, long and non-UTF-8 names. JSON that's cut short, doubled, nested 100,000 deep, or has
  a BOM, a repeated key or an unknown field. Three million records that aren't a level. Links that
  dangle, loop or leave the folder. Paths with `.`, `..` and a trailing slash.
- Following: the folder swapped, removed and made again, or reached by a link that's repointed. A
  save while keys are held down, or during Ctrl-Z. With 3,000 levels, or 100 huge ones saved at
  once, no key took over 0.05 s.
- Two editors saving one level in the same instant, 40 times. Exactly one saved each time.
- Levels of 1,000 by 200 that are full of pickups or of floors, and physics of 1 and 999 at 200 by
  30. The slowest took 9 s to open.
- 46,000 random keys, mixed with a teammate's saves and with resizing down to 1 by 1. Nothing
  panicked, and the 40 saved routes that were sampled replay in test/engine.py.

Not tried: a network disk, a full disk, and files that the user has no right to read or write.

## 2027-01-08, a second look, at 8031373
Four more bugs, from where the review above didn't look: timing windows, stopping the editor, and
file permissions. The code hasn't changed since, so its three still stand. Physics is standard, and
rows are given from the top.

### Bugs, worst first
1. **Holding Ctrl-C while the editor is busy can lose the unsaved work, without a word.**
   - Input: open `scattered_level(1, 200, 30)` from test/driver.py, press `k`, `4` and twenty `>`,
     and while it catches up, hold Ctrl-C (30 a second) until it ends.
   - Right: the level is in jumpreach-unsaved/, or is printed (rule 6). README.md says that Ctrl-C
     "rescues your work to a new file". A busy editor seems to ignore it, so people will repeat it.
   - Seen: in 7 runs of 65, it died by SIGINT with no rescued level. Two of those left a hidden
     `.saving~` file. Once, in a game, the level was rescued and the physics wasn't. Nothing was
     lost at 7 presses a second (65 runs), or when the editor was idle (10).
2. **A drop or a bounce that has to be timed to two ticks is shown as comfortable.**
   - Input: `S.......`, `#.......`, five rows of `........`, `^^^^.^.E` and `########`. Press Tab,
     and then put the cursor on 4,1.
   - Right: the link is tight, and the ledge is yellow. By README.md, that's so for whatever "has to
     be timed to three ticks or less". In test/engine.py, holding right for 22 or 23 ticks lands
     there, and every other hold that leaves the edge dies. With a sixth empty row, the same two
     holds work, and the editor does say "tight: a window of 2 ticks".
   - Seen: "0,8 → 4,1: drop 4 right", not tight, and "The ledge 4,1 is reachable". The saved route
     takes that drop, and counts 1 tight jump where it has 2. Other heights, speed 200, and bounces
     from a spring gave 16 more such links, each with two or three holds that work.
3. **A move with nothing to time is called tight.**
   - Input: `.E.`, `...`, `^.^`, `.S.` and `.=.`, where a spring throws the hero between two spikes.
   - Right: no tight jump. The saved route is `....`, so the level is won with no button at all.
   - Seen: "Exit in 0.1 s, 1 tight jump", and "bounce straight up, tight: a window of 3 ticks". The
     overview counts it too. So it is with `.E.`, `...`, `^S^` and `###`, whose route, `JJJ`, wins
     after each of the 60 waits that I tried.
4. **After `r` in a level, the overview stops saying that game.physics is gone.** This is near the
   first bug above, but by another key.
   - Input: open the game, remove game.physics, and wait for "isn't there any more". Press Enter,
     `r` and `q`.
   - Right: by NOTES.md, the status line says so "for as long as game.physics is gone".
   - Seen: only "1/3 flat.json", and a `*` on the top line.

### For the owner to decide
- **A saved route can die under the game's physics, with no mark on its level.** Save gap.json, and
  put speed 200 in game.physics. Its line has no `×`, and the level says "No link is lost", but the
  route in its file now kills the hero. Rule 4 only covers the physics saved with it. Should the
  overview say which levels need saving again?
- **Ctrl-C waits behind every key that was typed ahead.** In a level of 1,000 by 200, I held Right
  for two seconds with the pen down. Ctrl-C then took three minutes. A signal drops such keys.
- **"2/2 pickups safe" doesn't mean that one run takes both.** Try `...S...`, `.#####.`, `o#####o`,
  three of `.#####.`, `...E...` and `#######`. Each shaft has a pickup, and there's no way back up.
- **A long path hides why a save failed.** At 80 columns, a path of 69 characters leaves only
  `Not saved: "projects/platformer/…`. It also fills the top line, which loses the level's name.
- **An unknown field isn't named.** A level with `"name"` in it gets `"*": isn't known to this
  version of the program`, and so does a game.physics with `"friction"`.

### Tried, with nothing found
All in the built program, on a terminal.
- Levels, game.physics and folders that may not be read or written, before and during a session. A
  save keeps a file's owner and mode. Under a limit on the size of files, which stood in for a full
  disk, a save is refused and the rescued work is printed.
- Rescuing a level and its physics together, after a closed window, SIGQUIT, and repeated SIGHUP or
  SIGTERM. A file or a link in place of jumpreach-unsaved/. Folders with odd names.
- 400 random levels have the same figures when mirrored. All 260 routes saved from them replay in
  test/engine.py. Under eight other physics, none had "no route" while its saved route still won.
- 1,400 arrow keys typed ahead in the panel, and Esc run together with the next key. At 1,000 by
  200, a replay keeps time, and `q` in the overview doesn't wait for the line in hand.

Not tried: a network disk, a disk that's really full, and two different users.
