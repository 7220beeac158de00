// These tests run the real main on a simulated machine, with a terminal, a disk and signals.
import file_details
import json
import tasks
import unix
import extra/tui
import server/scenarios {
  HostProcess, becomes_true, consistently, main_host, power_loss, read_file, run_command,
  start_command, write_file,
}
import ./level_file { Loaded }
import ./physics { standard }
import ./samples {
  bridge, bridged_gap, flat, game_files, gap, heavier, heavy, high_jump, level_text, physics_text,
  quarry, quarry_file, raise_flat, raise_jump, raised_flat, three_levels,
}

const floor = `{"physics": {"gravity": 40, "speed": 180, "jump": 500, "spring": 720}, "rows": ["S...E", "#####"]}`

fn with_floor(scene: fn()) {
  scenarios.run(main, autostart: false, files: [("level.json", floor)], scene)
}

fn frame(editor: HostProcess) -> tui.Frame {
  var pane = tui.Pane.new(80, 24, 0)
  _ = pane.push(editor.terminal_output().bytes)
  pane.frame(0)
}

fn screen(editor: HostProcess) -> Text { frame(editor).text() }

// Types the keys, and waits for the screen to show the text.
fn press(editor: HostProcess, keys: Str, expected: Str) {
  editor.type_text(keys)
  expect becomes_true(2s, () => screen(editor).contains(expected))
}

fn start(arguments: Str = "level.json") -> HostProcess {
  editor = start_command(arguments, has_terminal: true)
  press(editor, "", "ledges reached")
  editor
}

fn has_put_terminal_back(editor: HostProcess) -> Bool {
  editor.terminal_output().contains("\x1b[?1049l")
}

fn quit(editor: HostProcess, keys: Str = "q") {
  editor.type_text(keys)
  expect editor.wait_for_exit(1s) == 0 and has_put_terminal_back(editor)
}

fn saved(name: Str = "level.json") -> Loaded {
  level_file.decode(read_file(name) else panic("there's no such file"))
}

fn saved_row(name: Str = "level.json") -> Text { saved(name).world.level.picture()[0] }

// Everything on the disk.
fn all_files() -> Map<Text, List<u8>> {
  var files = Map<Text, List<u8>>()
  main_host().edit_disk(disk => files = copy disk.files)
  files
}

fn rescued_names() -> List<Text> { all_files().keys().filter(name => name.contains("unsaved/")) }
fn rescued_rows() -> List<Text> { rescued_names().map(name => saved_row(name)) }

test "a new level is saved with its physics and a route, and opens again" with scenarios {
  with_floor(() => {
    editor = start("new.json")
    press(editor, "L3gl\r", "new.json*")
    expect read_file("new.json") is none
    press(editor, "s", "Saved, with a route")
    quit(editor)
    expect saved("new.json").route == :replays and saved("new.json").world.physics.gravity == 42
    press(start("new.json"), "L", "6,1 spikes")
  })
}

test "a level with no route is saved only as a draft, and only after a yes" with scenarios {
  with_floor(() => {
    editor = start()
    press(editor, "l1s", "as a draft")
    press(editor, "n", "1,1 platform")
    expect read_file("level.json") == floor
    press(editor, "sy", "Saved as a draft")
    expect saved().route == :missing and saved_row() == "S#..E"
  })
}

test "quitting with unsaved work asks first" with scenarios {
  with_floor(() => {
    editor = start()
    press(editor, "l4q", "Quit without saving?")
    press(editor, "n", "1,1 pickup")
    quit(editor, "qy")
    quit(start(), "l4uq")
    expect read_file("level.json") == floor
  })
}

test "of two editors that save at once, one has to ask before it overwrites the other"
    with scenarios {
  with_floor(() => {
    (designer, tuner) = (start(), start())
    press(designer, "l4", "level.json*")
    press(tuner, "gl\r", "level.json*")
    designer.type_text("s")
    tuner.type_text("s")
    expect becomes_true(
      2s,
      () => [screen(designer), screen(tuner)].count(text => text.contains("Overwrite")) == 1,
    )
    is_designer_late = screen(designer).contains("Overwrite")
    expect saved_row() == if is_designer_late { "S...E" } else { "So..E" }
    press(if is_designer_late { designer } else { tuner }, "y", "Saved")
    expect saved_row() == if is_designer_late { "So..E" } else { "S...E" }
  })
}

test "a save that fails says so, and leaves the file and the work" with scenarios {
  with_floor(() => {
    editor = start()
    main_host().edit_disk(disk => disk.free_bytes = 0)
    press(editor, "l4s", "Not saved")
    expect screen(editor).contains("level.json*") and read_file("level.json") == floor
    editor.type_text("\x03")
    expect editor.wait_for_exit(1s) == 130 and editor.terminal_output().contains(`"So..E"`)
  })
}

test "unsaved work is kept in another file after Ctrl-C or a signal" with scenarios {
  with_floor(() => {
    editor = start()
    press(editor, "l4", "level.json*")
    if each(true, false) { editor.type_text("\x03") } else { editor.signal(:hup) }
    _ = editor.wait_for_exit(10s)
    expect has_put_terminal_back(editor)
    expect rescued_rows() == ["So..E"] and read_file("level.json") == floor
  })
}

test "two editors that are stopped at the same moment both keep their work" with scenarios {
  with_floor(() => {
    (first, second) = (start(), start())
    press(first, "l4", "level.json*")
    press(second, "l3", "level.json*")
    first.signal(:term)
    second.signal(:term)
    _ = first.wait_for_exit(10s)
    _ = second.wait_for_exit(10s)
    expect rescued_rows().sorted() == ["S^..E", "So..E"]
  })
}

test "work is kept if the keyboard goes away, even if it's the undoing of a save" with scenarios {
  with_floor(() => {
    editor = start()
    press(editor, "l4s", "Saved")
    press(editor, "u", "level.json*")
    editor.close_input()
    expect editor.wait_for_exit(10s) is not none
    expect rescued_rows() == ["S...E"] and saved_row() == "So..E"
  })
}

test "Ctrl-C leaves no file behind if everything is saved" with scenarios {
  with_floor(() => {
    editor = start()
    press(editor, "l4s", "Saved")
    editor.type_text("\x03")
    expect editor.wait_for_exit(1s) == 130 and rescued_rows().is_empty()
  })
}

test "a teammate's file stays as it is until a yes, however often it's asked about" with scenarios {
  with_floor(() => {
    // The teammate changes the file, or makes one of the same name.
    name = each("level.json", "new.json")
    editor = start(name)
    theirs = floor.replace("S...E", "S.o.E")
    write_file("./{name}", theirs)
    for refusal in ["n", "s", "\r"] {
      press(editor, "s", "Overwrite it?")
      press(editor, refusal, " start")
      expect read_file("./{name}") == theirs
    }
  })
}

test "a level that's said to be saved survives a power loss, and saves again with no question"
    with scenarios {
  with_floor(() => {
    editor = start()
    press(editor, "l4s", "Saved")
    press(editor, "l", "2,1 empty")
    press(editor, "4s", "Saved")
    power_loss()
    expect saved_row() == "Soo.E" and saved().route == :replays
  })
}

test "after a kill during a save, the file is the old level or the new one" with scenarios {
  with_floor(() => {
    editor = start()
    press(editor, "l4", "level.json*")
    editor.type_text("s")
    _ = tasks.sleep(500us * each(0..20))
    editor.signal(:kill)
    expect read_file("level.json") == floor or saved_row() == "So..E"
  })
}

test "a saved route that no longer works is reported" with scenarios {
  with_floor(() => {
    write_file("level.json", floor.replace(`"rows"`, `"route": "rr", "rows"`))
    press(start(), "", "The saved route no longer")
  })
}

test "a file that isn't a level is refused, and so is a run with no terminal" with scenarios {
  with_floor(() => {
    write_file("list.txt", "milk")
    refused = run_command("list.txt")
    expect refused.exit_code == 1 and refused.stderr.contains("isn't a level")
    piped = run_command("level.json")
    expect piped.exit_code == 1 and piped.stderr.contains("can't use the terminal")
  })
}

test "the sample level has a route, which physics on the command line can take away"
    with scenarios {
  with_floor(() => {
    write_file("quarry.json", quarry_file)
    expect saved("quarry.json").route == :replays
    editor = start("quarry.json --gravity 44")
    press(editor, "", "gravity  44  (was 40)")
    expect screen(editor).contains("the exit is out of reach")
    press(editor, "\x1b", "Exit in 13.2 s")
    quit(editor)
  })
}

test "links whose old buttons still work aren't counted as lost" with scenarios {
  with_floor(() => {
    write_file("quarry.json", quarry_file)
    press(start("quarry.json --gravity 44"), "", "16 links lost")
  })
}

test "each option changes its own part of the physics" with scenarios {
  with_floor(() => {
    editor = start("level.json --gravity 41 --speed 182 --jump 503 --spring 724")
    press(editor, "\rs", "Saved")
    expect saved().world.physics == Physics { gravity: 41, speed: 182, jump: 503, spring: 724 }
  })
}

test "physics out of range is refused, and a run that never began leaves nothing behind"
    with scenarios {
  with_floor(() => {
    expect run_command(each("level.json --jump 0", "level.json --speed 1000")).exit_code == 2
    expect not run_command("level.json --jump 400").stderr.contains("unsaved")
  })
}

test "the mark for unsaved work is shown after a name that's cut short" with scenarios {
  with_floor(() => press(start("a-level-with-a-very-long-name.json"), "L3", "…*"))
}

// The folder game/ has game.physics and three levels, all with the standard physics.
fn with_game(scene: fn()) {
  scenarios.run(main, autostart: false, () => {
    for (name, text) in game_files(three_levels(), standard) { write_file("game/{name}", text) }
    scene()
  })
}

fn write_physics(physics: Physics) { write_file("game/game.physics", physics_text(physics)) }

fn remove_file(name: Str) {
  main_host().edit_disk(disk => _ = disk.files.swap_remove(name))
}

fn make_link(target: Path, name: Path) {
  main_host().edit_disk(disk => {
    with Fs, Disk, FileInfo, FileControl = edit disk {
      file_details.make_symlink(target, name) catch e { panic("no link") }
    }
  })
}

test "a level opens under the physics beside it, with its losses and no unsaved work"
    with scenarios {
  with_game(() => {
    write_file("game/quarry.json", level_text(quarry(), high_jump))
    editor = start("game/quarry.json")
    press(editor, "", "game/quarry.json  gravity 40 speed 180 jump 500 spring 720  39 links lost")
    press(editor, "u", "nothing to undo")
    quit(editor)

    remove_file("game/game.physics")
    alone = screen(start("game/quarry.json"))
    expect alone.contains("jump 580") and not alone.contains("lost")
  })
}

test "a new level in a game has no losses, and nor has one that was saved under its physics"
    with scenarios {
  with_game(() => {
    write_physics(heavy)
    write_file("game/gap.json", level_text(gap, heavy))
    name = each("game/new.json", "game/gap.json")
    expect screen(start(name)).lines()[0].trim_end()
      == "{name}  gravity 44 speed 180 jump 500 spring 720"
  })
}

test "an option changes the game's physics, which is then unsaved work" with scenarios {
  with_game(() => {
    write_physics(heavy)
    editor = start("game/gap.json --gravity 40")
    press(editor, "", "gravity  40  (was 44)")
    press(editor, "\rq", "Quit without saving?")
    expect screen(editor).contains("gap.json*")
  })
}

test "neither a level nor the folder is opened if the game's physics can't be read" with scenarios {
  with_game(() => {
    (text, reason) = each(
      (physics_text(standard).replace("40", "0"), "gravity"),
      (physics_text(standard).replace("40", `40, "wind": 1`), "isn't known"),
      ("", "JSON"),
    )

    write_file("game/game.physics", text)
    refused = run_command(each("game/gap.json", "game"))
    expect refused.exit_code == 1 and refused.stderr.contains("can't read game.physics")
    expect refused.stderr.contains(reason)
  })
}

test "s takes up a teammate's physics and keeps my edits, and the next s saves" with scenarios {
  with_game(() => {
    editor = start("game/gap.json")
    press(editor, bridge, "gap.json*")
    write_physics(heavy)
    before = all_files()
    press(editor, "s", "Not saved: game.physics has changed")
    expect screen(editor).contains("gravity 44 speed 180 jump 500 spring 720  1 link lost")
    expect all_files() == before
    press(editor, "g", "Old buttons still work: 3 links")
    press(editor, "\rs", "Saved, with a route")
    expect read_file("game/gap.json") == level_text(bridged_gap, heavy)
  })
}

test "r takes up the game's physics as a change that lists its losses and can be undone"
    with scenarios {
  with_game(() => {
    editor = start("game/gap.json")
    press(editor, "r", "game.physics holds this physics")
    press(editor, "u", "nothing to undo")
    write_physics(heavy)
    press(editor, "r", "gap.json  gravity 44 speed 180 jump 500 spring 720  1 link lost")
    press(editor, "u", "gap.json*  gravity 40")
    press(editor, bridge + "r", "gap.json*  gravity 44")
    press(editor, "s", "Saved")
    expect read_file("game/gap.json") == level_text(bridged_gap, heavy)
  })
}

test "a yes about a draft or an overwrite doesn't save under physics that has changed meanwhile"
    with scenarios {
  with_game(() => {
    editor = start("game/flat.json")
    if each(true, false) {
      press(editor, "j0s", "as a draft")
    } else {
      write_file("game/flat.json", level_text(gap))
      press(editor, "s", "Overwrite it?")
    }

    write_physics(heavy)
    before = all_files()
    press(editor, "y", "Not saved: game.physics has changed")
    expect all_files() == before
  })
}

test "a draft isn't asked about under physics that's out of date" with scenarios {
  with_game(() => {
    write_physics(heavy)
    editor = start("game/quarry.json")
    write_physics(standard)
    press(editor, "s", "Not saved: game.physics has changed")
    press(editor, "s", "Saved, with a route")
  })
}

test "if game.physics is spoiled or removed later, r and s say so and write nothing"
    with scenarios {
  with_game(() => {
    editor = start("game/gap.json")
    press(editor, bridge, "gap.json*")
    is_removed = each(true, false)
    if is_removed { remove_file("game/game.physics") } else { write_file("game/game.physics", "") }
    before = all_files()
    (key, if_removed) = each(("r", "There's no game.physics"), ("s", "game.physics is gone"))
    press(editor, key, if is_removed { if_removed } else { "can't read game.physics: " })
    expect all_files() == before and screen(editor).contains("gravity 40")
  })
}

fn physics_in(name: Str = "game/game.physics") -> Physics {
  json.decode<Physics>(read_file(name) else panic("there's no such file"))
}

test "s asks about a change to the physics, and saves both after a yes and neither after a no"
    with scenarios {
  with_game(() => {
    editor = start("game/gap.json")
    before = all_files()
    press(editor, bridge + raise_jump + "s", "the whole game's physics. Save that too?")
    press(editor, "n", "1,0 platform")
    expect all_files() == before
    press(editor, "sy", "Saved, with a route")
    expect physics_in() == high_jump
    expect read_file("game/gap.json") == level_text(bridged_gap, high_jump)
    quit(editor)
  })
}

test "the questions about a draft and an overwrite follow the one about the physics"
    with scenarios {
  with_game(() => {
    editor = start("game/quarry.json --gravity 44")
    write_file("game/quarry.json", level_text(flat))
    press(editor, "\rsy", "as a draft")
    press(editor, "y", "The file has changed")
    expect physics_in() == heavy and read_file("game/quarry.json") == level_text(flat)
    press(editor, "y", "Saved as a draft")
    expect read_file("game/quarry.json") == level_text(quarry(), heavy)
  })
}

test "of two editors that save the game's physics at once, one has to ask first" with scenarios {
  with_game(() => {
    (jumper, faller) = (start("game/flat.json --jump 580"), start("game/gap.json --gravity 44"))
    for editor in [jumper, faller] { press(editor, "\rs", "Save that too?") }
    for editor in [jumper, faller] { editor.type_text("y") }
    question = "game.physics has changed since you read it"
    expect becomes_true(2s, () => [jumper, faller].any(editor => screen(editor).contains(question)))
    is_jumper_late = screen(jumper).contains(question)
    (early, late) = if is_jumper_late { (faller, jumper) } else { (jumper, faller) }
    late_level = if is_jumper_late { "game/flat.json" } else { "game/gap.json" }
    press(early, "", "Saved")
    press(late, "n", "0,1 start")
    expect physics_in() == if is_jumper_late { heavy } else { high_jump }
    expect saved(late_level).world.physics == standard
    press(late, "syy", "Saved")
    expect physics_in() == if is_jumper_late { high_jump } else { heavy }
    expect saved(late_level).world.physics == physics_in()
  })
}

test "game.physics isn't asked about if it still has the values that I read, or has mine"
    with scenarios {
  with_game(() => {
    editor = start("game/gap.json --gravity 44")
    write_file("game/game.physics", " " + physics_text(each(standard, heavy)))
    press(editor, "\rsy", "Saved")
    expect physics_in() == heavy
  })
}

test "no yes writes anything while game.physics can't be read" with scenarios {
  with_game(() => {
    editor = start("game/gap.json --gravity 44")
    press(editor, "\rs", "Save that too?")
    if each(true, false) {
      write_physics(high_jump)
      press(editor, "y", "Overwrite it?")
    }

    write_file("game/game.physics", "<<<<<<< HEAD")
    before = all_files()
    press(editor, "y", "Not saved: can't read game.physics")
    expect all_files() == before
  })
}

test "the level isn't saved if the physics couldn't be" with scenarios {
  with_game(() => {
    editor = start("game/gap.json --gravity 44")
    before = all_files()
    main_host().edit_disk(disk => disk.free_bytes = 0)
    press(editor, "\rsy", "Not saved")
    expect all_files() == before and screen(editor).contains("gap.json*")
  })
}

test "in a game, unsaved edits and unsaved physics are each rescued to a file" with scenarios {
  with_game(() => {
    (is_edited, is_tuned) = (each(true, false), each(true, false))
    write_file("game/gap.json", level_text(gap, heavy))
    editor = if each(true, false) { start("game/gap.json") } else { start_overview() }
    if screen(editor).contains("Safe pickups") { press(editor, "j\r", "ledges reached") }
    if is_edited { press(editor, bridge, "1,0 platform") }
    if is_tuned { press(editor, raise_jump, "jump 580") }
    if each(true, false) { editor.type_text("\x03") } else { editor.signal(:hup) }
    _ = editor.wait_for_exit(10s)

    levels = rescued_names().filter(name => name.ends_with(".json"))
    tunings = rescued_names().filter(name => name.ends_with(".physics"))
    expect levels.size == Int(is_edited) and tunings.size == Int(is_tuned)
    expect levels.all(name => saved(name).world.level.picture() == bridged_gap)
    expect tunings.all(name => physics_in(name) == high_jump) and physics_in() == standard
  })
}

test "however the editor is stopped, no later signal costs it the work or the message"
    with scenarios {
  with_game(() => {
    editor = start("game/gap.json")
    press(editor, bridge + raise_jump, "jump 580")
    if each<unix.SignalKind?>(none, :int, :term, :hup) is some(first) {
      editor.signal(first)
    } else {
      editor.type_text("\x03")
    }

    // The signal comes again and again, so it meets each step of the rescue.
    later = each<unix.SignalKind>(:int, :term, :hup, :quit)
    while editor.wait_for_exit(200us) is none { editor.signal(later) }

    [level, tuning] = rescued_names().sorted_by(name => name.ends_with(".physics"))
      else panic("it should have left two files")
    expect saved(level).world.level.picture() == bridged_gap and physics_in(tuning) == high_jump
    expect [level, tuning].all(name => editor.terminal_output().contains(name))
  })
}

// Waits for every line to be worked out, and returns the screen's lines with single spaces.
fn table_of(editor: HostProcess) -> List<Text> {
  expect becomes_true(5s, () => {
    screen(editor).contains("Safe pickups") and not screen(editor).contains("not worked out")
  })

  screen(editor).lines().map(line => line.words().list().join(" "))
}

fn start_overview(options: Str = "") -> HostProcess {
  editor = start_command("game {options}", has_terminal: true)
  _ = table_of(editor)
  editor
}

test "a folder opens as a list of its levels" with scenarios {
  with_game(() => {
    write_file("game/notes.json", "hello")
    editor = start_overview()
    lines = table_of(editor)
    expect lines[..5] == [
      "game gravity 40 speed 180 jump 500 spring 720",
      "1 file can't be read",
      "Level Exit in Tight jumps Safe pickups Links lost New problems",
      "flat.json 1.2 s 0 0 of 0 0 0",
      "gap.json 1.4 s 0 0 of 0 0 0",
    ]
    expect lines[5].starts_with("notes.json isn't a level: ")
    expect lines[6] == "quarry.json 13.2 s 2 3 of 5 0 0"
    press(editor, "jj\r", "3/4 notes.json isn't a level")
    quit(editor)
  })
}

// Goes back to the overview with these keys, and returns its lines.
fn go_back(editor: HostProcess, keys: Str = "q") -> List<Text> {
  press(editor, keys, "Safe pickups")
  table_of(editor)
}

test "a level that's saved under the game's physics has no losses, and the others keep theirs"
    with scenarios {
  with_game(() => {
    write_physics(heavier)
    editor = start_overview()
    expect table_of(editor)[4] == "× gap.json no route 0 of 0 4 2"
    press(editor, "j\r", "gap.json  gravity 60 speed 180 jump 500 spring 720  4 links lost")
    expect go_back(editor)[4] == "× gap.json no route 0 of 0 4 2"

    press(editor, "\r" + bridge + "s", "Saved, with a route")
    expect go_back(editor)[4..6]
      == ["gap.json 1.4 s 0 0 of 0 0 0", "× quarry.json no route 0 of 5 55 17"]
    expect saved("game/gap.json").world.physics == heavier
    expect saved("game/gap.json").route == :replays
    quit(editor)
  })
}

test "a change to the physics goes back to the overview, and on into the next level"
    with scenarios {
  with_game(() => {
    editor = start_overview()
    before = all_files()
    press(editor, "jj\r" + raise_jump + "s", "the whole game's physics")
    press(editor, "n", "start")
    expect all_files() == before
    lines = go_back(editor)
    expect lines[0] == "game* gravity 40 speed 180 jump 580 spring 720"
    expect lines[5].starts_with("× quarry.json 13.1 s 1 4 of 5 4 ")
    press(editor, "q", "Quit without saving the physics?")

    press(editor, "nk\r", "gap.json*  gravity 40 speed 180 jump 580")
    press(editor, "sy", "Saved")
    expect go_back(editor)[0] == "game gravity 40 speed 180 jump 580 spring 720"
    quit(editor)
  })
}

test "going back asks about unsaved edits, and the line is still that of the saved level"
    with scenarios {
  with_game(() => {
    editor = start_overview()
    lines = table_of(editor)
    press(editor, "\rj0q", "Go back without saving this level?")
    press(editor, "n", "0,0 empty")
    expect go_back(editor, "qy") == lines
  })
}

test "physics that's taken up in a level is the overview's too, and isn't unsaved" with scenarios {
  with_game(() => {
    editor = start_overview()
    write_physics(heavy)
    press(editor, "\rr", "Took up")
    expect go_back(editor)[..2]
      == ["game gravity 44 speed 180 jump 500 spring 720", "1 level can't be finished"]
    quit(editor)
  })
}

test "the options tune the overview, and its unsaved physics is rescued" with scenarios {
  with_game(() => {
    editor = start_overview("--jump 580")
    expect screen(editor).contains("jump    580  (was 500)")
    if each(true, false) { press(editor, "\r", "Enter open") }
    if each(true, false) { editor.type_text("\x03") } else { editor.signal(:term) }
    _ = editor.wait_for_exit(10s)
    expect rescued_names().map(name => physics_in(name)) == [high_jump] and physics_in() == standard
  })
}

fn level_files() -> List<List<u8>?> {
  ["flat", "gap", "quarry"].map(name => all_files().get("game/{name}.json"))
}

test "s in the overview writes game.physics and no level" with scenarios {
  with_game(() => {
    before = level_files()
    editor = start_overview("--gravity 44")
    lines = table_of(editor)[1..6].map(line => Text() + line)
    expect lines[0] == "1 level can't be finished"
    expect lines[2..] == [
      "flat.json 1.2 s 0 0 of 0 0 0",
      "× gap.json 1.4 s 0 0 of 0 1 0",
      "× quarry.json no route 0 of 5 16 12",
    ]

    press(editor, "\rs", "Saved game.physics")
    quit(editor)
    expect physics_in() == heavy and level_files() == before and all_files().size == 4
    expect before.all(file => file is not none) and table_of(start_overview())[1..6] == lines
  })
}

test "s asks before overwriting a teammate's physics, and Ctrl-C names the file that keeps mine"
    with scenarios {
  with_game(() => {
    editor = start_overview("--jump 580")
    press(editor, "\r", "Enter open")
    write_physics(heavy)
    for refusal in ["n", "s", "\r"] {
      press(editor, "s", "Overwrite it?")
      press(editor, refusal, "1/3 flat.json")
      expect physics_in() == heavy
    }

    editor.type_text("\x03")
    expect editor.wait_for_exit(1s) == 130
    [name] = rescued_names() else panic("it should have made one file")
    expect physics_in(name) == high_jump and editor.terminal_output().contains(name)
  })
}

test "a yes overwrites a teammate's physics, even if I had changed nothing" with scenarios {
  with_game(() => {
    editor = start_overview()
    write_physics(heavy)
    press(editor, "s", "Overwrite it?")
    press(editor, "y", "Saved game.physics")
    expect physics_in() == standard
  })
}

test "with no game.physics, the folder opens with a level's physics, which s saves" with scenarios {
  with_game(() => {
    remove_file("game/game.physics")
    write_file("game/flat.json", level_text(flat, heavy))
    editor = start_overview()
    expect table_of(editor)[0] == "game* gravity 44 speed 180 jump 500 spring 720"
    expect table_of(editor)[5] == "× quarry.json no route 0 of 5 16 12"
    press(editor, "s", "Saved game.physics")
    expect physics_in() == heavy
    quit(editor)
  })
}

test "r reads the folder again, and asks first if that drops my physics" with scenarios {
  with_game(() => {
    editor = start_overview()
    write_physics(heavy)
    write_file("game/cave.json", level_text(gap))
    press(editor, "r", "Read the folder again.")
    expect table_of(editor)[3] == "× cave.json 1.4 s 0 0 of 0 1 0"

    press(editor, raise_jump + "r", "drop your change to the physics?")
    press(editor, "n", "2/4 flat.json")
    expect screen(editor).contains("jump 580")
    press(editor, "ry", "game  gravity 44 speed 180 jump 500")
  })
}

test "if game.physics is spoiled later, the overview says why and keeps my physics" with scenarios {
  with_game(() => {
    editor = start_overview("--jump 580")
    write_file("game/game.physics", physics_text(standard).replace("40", "0"))
    before = all_files()
    press(editor, each("\rs", "\rr"), "can't read game.physics: ")
    expect all_files() == before
      and table_of(editor)[0].contains("game* gravity 40 speed 180 jump 580")
  })
}

// With no key pressed, the screen shows this within two seconds.
fn notices(editor: HostProcess, expected: Str) -> List<Text> {
  expect becomes_true(2s, () => {
    screen(editor).lines().any(line => line.words().list().join(" ").contains(expected))
  })

  table_of(editor)
}

const status = 22

test "a new level gets its line and a removed one loses it, and the choice stays" with scenarios {
  with_game(() => {
    editor = start_overview()
    press(editor, "j", "2/3 gap.json")
    write_file("game/cave.json", level_text(flat))
    expect notices(editor, "cave.json 1.2 s")[3].starts_with("cave.json")
    expect table_of(editor)[status] == "cave.json has changed." and chosen(editor) == "gap.json"

    remove_file("game/gap.json")
    expect not notices(editor, "2 files have changed.").any(line => line.contains("gap.json"))
    expect chosen(editor) == "quarry.json"
    press(editor, "x", "3/3 quarry.json")
    remove_file("game/quarry.json")
    _ = notices(editor, "quarry.json has changed.")
    expect chosen(editor) == "flat.json"
    quit(editor)
  })
}

fn chosen(editor: HostProcess) -> Text {
  ui.highlighted_text(frame(editor)).words().first_where(word => word != "×") else ""
}

test "a level that's rewritten at the same size is worked out again, or says why it can't be"
    with scenarios {
  with_game(() => {
    editor = start_overview()
    scenarios.wait(each(0s, 10s))
    write_file("game/flat.json", level_text(flat).replace("S......E", "S...E..."))
    expect notices(editor, "flat.json 0.6 s")[status] == "flat.json has changed."
    write_file("game/flat.json", "hello")
    expect notices(editor, "flat.json isn't a level: ")[status] == "flat.json has changed."
  })
}

test "a level that's spoiled is counted in the headline, until it's mended" with scenarios {
  with_game(() => {
    write_physics(heavy)
    editor = start_overview()
    write_file("game/quarry.json", concat(["<<<<<<< HEAD\n", quarry_file]))
    expect notices(editor, "quarry.json isn't a level")[1] == "1 file can't be read"
    expect frame(editor).runs()[1][0].style.color == :red

    write_physics(heavier)
    expect notices(editor, "gravity 60")[1] == "1 level can't be finished, 1 file can't be read"
    write_file("game/quarry.json", quarry_file)
    expect notices(editor, "quarry.json no route")[1] == "2 levels can't be finished"
  })
}

test "a level that I save isn't announced, and nor is one that's saved as it was" with scenarios {
  with_game(() => {
    editor = start_overview()
    press(editor, "j\r" + bridge + "s", "Saved")
    write_file("game/flat.json", level_text(flat) + " ")
    scenarios.wait(each(0s, 1s))
    expect go_back(editor)[status] == "2/3 gap.json"
    expect consistently(3s, () => table_of(editor)[status] == "2/3 gap.json")
  })
}

test "a disk that has hung holds up no key" with scenarios {
  with_game(() => {
    editor = start_overview()
    scenarios.wait(100ms * each(0..10))
    scenarios.set_disk_fault(:stalled("game"))
    scenarios.wait(2s)
    press(editor, "j", "2/3 gap.json")
    quit(editor)
  })
}

test "a teammate's physics appears on the top line, and every line follows" with scenarios {
  with_game(() => {
    editor = start_overview()
    write_physics(heavy)
    before = all_files()
    lines = notices(editor, "game gravity 44 speed 180 jump 500 spring 720")
    expect lines[1] == "1 level can't be finished" and lines[status] == "game.physics has changed."
    expect lines[4..6] == ["× gap.json 1.4 s 0 0 of 0 1 0", "× quarry.json no route 0 of 5 16 12"]
    quit(editor)
    expect all_files() == before
  })
}

test "a line keeps its figures while another level is worked out again" with scenarios {
  with_game(() => {
    editor = start_overview()
    write_physics(heavier)
    expect notices(editor, "× gap.json no route 0 of 0 4 2")[1] == "2 levels can't be finished"

    // This watches every frame that's drawn.
    var pane = tui.Pane.new(80, 24, 0)
    _ = pane.push(editor.terminal_output().bytes)
    drawn = editor.terminal_output().size
    write_file("game/gap.json", level_text(bridged_gap, heavier))
    lines = notices(editor, "gap.json 1.4 s 0 0 of 0 0 0")
    expect lines[1] == "1 level can't be finished"
    expect lines[5] == "× quarry.json no route 0 of 5 55 17"
    quarry_line = Text() + screen(editor).lines()[5]
    for byte in editor.terminal_output().bytes[drawn..] {
      _ = pane.push([byte])
      expect pane.frame(0).text().lines()[5] == quarry_line
    }
  })
}

test "while game.physics is spoiled or gone, the physics stays and the levels are followed"
    with scenarios {
  with_game(() => {
    editor = start_overview()
    is_removed = each(true, false)
    if is_removed {
      remove_file("game/game.physics")
    } else {
      write_file("game/game.physics", physics_text(standard).replace("40", "0"))
    }

    reason = if is_removed { "game.physics isn't there" } else { "can't read game.physics: " }
    expect notices(editor, reason)[0] == "game gravity 40 speed 180 jump 500 spring 720"
    write_file("game/cave.json", level_text(flat))
    _ = notices(editor, "cave.json 1.2 s")
    expect screen(editor).contains("cave.json has changed.  {reason}")
    press(editor, "j", "3/4 gap.json  {reason}")

    write_physics(high_jump)
    lines = notices(editor, "game gravity 40 speed 180 jump 580 spring 720")
    expect lines[6].starts_with("× quarry.json 13.1 s 1 4 of 5 4 ")
    expect lines[status] == "game.physics has changed."
  })
}

test "an open level doesn't follow the folder, and the overview catches up at once" with scenarios {
  with_game(() => {
    editor = start_overview()
    press(editor, "\r", "ledges reached")
    write_physics(heavy)
    write_file("game/cave.json", level_text(flat))
    expect consistently(3s, () => screen(editor).contains("flat.json  gravity 40"))
    editor.type_text("q")
    scenarios.wait(100ms)
    expect screen(editor).contains("game  gravity 44") and screen(editor).contains("cave.json")
    expect table_of(editor)[status] == "2 files have changed."
  })
}

test "physics that I save isn't announced" with scenarios {
  with_game(() => {
    editor = start_overview()
    before = level_files()
    scenarios.wait(150ms * each(0..5))
    press(editor, raise_jump + "s", "Saved game.physics")
    expect consistently(3s, () => {
      lines = table_of(editor)
      lines[0] == "game gravity 40 speed 180 jump 580 spring 720"
        and lines[status] == "Saved game.physics."
    })

    expect level_files() == before and physics_in() == high_jump
  })
}

test "my unsaved physics stays when a teammate saves theirs, and s still asks" with scenarios {
  with_game(() => {
    editor = start_overview()
    press(editor, raise_jump, "game*")
    write_physics(heavy)
    write_file("game/cave.json", level_text(flat))
    lines = notices(editor, "game.physics has changed. Your unsaved physics stays.")
    expect lines[0] == "game* gravity 40 speed 180 jump 580 spring 720"
    expect lines[3].starts_with("cave.json")
    press(editor, "s", "Overwrite it?")
    press(editor, "nr", "drop your change to the physics?")
    press(editor, "y", "game  gravity 44 speed 180 jump 500")
    expect table_of(editor)[status] == "Read the folder again." and physics_in() == heavy
  })
}

const gone = "game.physics isn't there any more."

// Opens the game under gravity 44, and then takes that file away.
fn start_and_lose_physics() -> HostProcess {
  write_physics(heavy)
  editor = start_overview()
  remove_file("game/game.physics")
  if each(true, false) { _ = notices(editor, gone) }
  editor
}

test "while game.physics is gone, r keeps the physics, and the overview goes on saying so"
    with scenarios {
  with_game(() => {
    editor = start_and_lose_physics()
    write_file("game/cave.json", level_text(flat))
    press(editor, "r", "Read the folder again.")
    lines = table_of(editor)
    expect lines[..2]
      == ["game gravity 44 speed 180 jump 500 spring 720", "1 level can't be finished"]
    expect lines[3].starts_with("cave.json") and lines[status].contains(gone)

    press(editor, "\r", "ledges reached")
    press(editor, "r", "There's no game.physics")
    expect go_back(editor)[status].contains(gone)
    write_physics(heavier)
    expect notices(editor, "game gravity 60")[1] == "2 levels can't be finished"
    quit(editor)
  })
}

test "while game.physics is gone, r keeps physics that I've tuned, and so does its return"
    with scenarios {
  with_game(() => {
    editor = start_and_lose_physics()
    press(editor, raise_jump + "r", "Read the folder again.")
    mine = "game* gravity 44 speed 180 jump 580 spring 720"
    expect table_of(editor)[0] == mine
    write_physics(heavier)
    expect notices(editor, "game.physics has changed. Your unsaved physics stays.")[0] == mine
    press(editor, "s", "Overwrite it?")
  })
}

test "the first level's physics gives way to a new game.physics, unless an option has tuned it"
    with scenarios {
  with_game(() => {
    remove_file("game/game.physics")
    is_tuned = each(false, true)
    editor = start_overview(if is_tuned { "--jump 580" } else { "" })
    if is_tuned and each(true, false) { press(editor, "\r", "Enter open") }
    expect table_of(editor)[0].starts_with("game* gravity 40")
    write_physics(heavy)
    if is_tuned {
      expect notices(editor, "Your unsaved physics stays.")[0]
        == "game* gravity 40 speed 180 jump 580 spring 720"
    } else {
      _ = notices(editor, "game gravity 44 speed 180 jump 500 spring 720")
      quit(editor)
    }
  })
}

test "in a level, s takes up a new game.physics if I haven't tuned the physics" with scenarios {
  with_game(() => {
    remove_file("game/game.physics")
    editor = start_overview()
    press(editor, "j\r" + bridge, "1,0 platform")
    write_physics(heavy)
    press(editor, "s", "Not saved: game.physics has changed")
    press(editor, "s", "Saved, with a route")
    expect read_file("game/gap.json") == level_text(bridged_gap, heavy) and physics_in() == heavy
  })
}

test "a level that's a symbolic link is saved from the overview, and stays a link" with scenarios {
  with_game(() => {
    write_file("game/drafts/v2.json", level_text(flat))
    make_link("drafts/v2.json", "game/boss.json")
    editor = start_overview()
    press(editor, "\r" + raise_flat, "boss.json*")
    if each(false, true) {
      write_file("game/drafts/v2.json", level_text(gap))
      press(editor, "s", "Overwrite it?")
      expect read_file("game/drafts/v2.json") == level_text(gap)
      press(editor, "y", "Saved")
    } else {
      press(editor, "s", "Saved")
    }

    expect read_file("game/drafts/v2.json") == level_text(raised_flat)
    expect not all_files().has("game/boss.json") and screen(editor).contains("boss.json  ")
  })
}

test "while game.physics is gone, r in the overview leaves nothing unsaved" with scenarios {
  with_game(() => {
    editor = start_and_lose_physics()
    press(editor, "r", "Read the folder again.")
    expect table_of(editor)[0].starts_with("game gravity 44")
    quit(editor)
  })
}

test "while game.physics is gone, r in a level leaves the physics unsaved, and s makes the file"
    with scenarios {
  with_game(() => {
    editor = start_and_lose_physics()
    press(editor, "\rr", "There's no game.physics")
    expect go_back(editor)[0].starts_with("game* gravity 44")
    press(editor, "q", "Quit without saving the physics?")
    press(editor, "ns", "Saved game.physics")
    expect physics_in() == heavy
  })
}

test "a teammate's physics that has been waiting is taken up once I turn my dial back"
    with scenarios {
  with_game(() => {
    write_physics(heavy)
    editor = start_overview()
    press(editor, "gl\r", "game*  gravity 46")
    write_physics(heavier)
    expect notices(editor, "Your unsaved physics stays.")[0].starts_with("game* gravity 46")
    press(editor, "gh\r", "game  gravity 60")
    expect table_of(editor)[1] == "2 levels can't be finished"
  })
}

test "a link that leaves the folder is refused in the overview, but is in the game by name"
    with scenarios {
  with_game(() => {
    write_physics(heavy)
    write_file("far.json", level_text(flat))
    make_link("../far.json", "game/boss.json")
    overview = start_overview()
    press(overview, "\r", "1/4 boss.json can't be read: access is denied")
    expect table_of(overview)[1] == "1 level can't be finished, 1 file can't be read"
    expect table_of(overview)[3] == "boss.json can't be read: access is denied"
    quit(overview)

    editor = start("game/boss.json")
    press(editor, "", "game/boss.json  gravity 44")
    press(editor, raise_flat + "s", "Saved")
    expect read_file("far.json") == level_text(raised_flat, heavy)
    expect not all_files().has("game/boss.json")
  })
}

test "a game's level that's opened through a link from another folder is outside the game"
    with scenarios {
  with_game(() => {
    write_physics(heavy)
    make_link("game/quarry.json", "cur.json")
    text = screen(start("cur.json"))
    expect text.lines()[0].trim_end() == "cur.json  gravity 40 speed 180 jump 500 spring 720"
    expect text.contains("Exit in 13.2 s, 2 tight jumps")
  })
}

test "a level has no mark if the game's new physics only spoils the route in its file"
    with scenarios {
  with_game(() => {
    editor = start_overview()
    press(editor, "j\rs", "Saved, with a route")
    _ = go_back(editor)
    write_physics(Physics { ..standard, speed: 200 })
    expect notices(editor, "speed 200")[4] == "gap.json 1.2 s 0 0 of 0 0 0"
    text = read_file("game/gap.json") else panic("it was just saved")
    expect level_file.decode(text.replace("180", "200")).route == :broken
  })
}

test "a level and its physics are both printed if they can't be rescued to files" with scenarios {
  with_game(() => {
    write_physics(heavy)
    write_file("jumpreach-unsaved", "not a folder")
    editor = start_overview()
    press(editor, "\r" + raise_flat + raise_jump, "flat.json*  gravity 44 speed 180 jump 580")
    editor.type_text("\x03")
    expect editor.wait_for_exit(1s) == 130

    mine = Physics { ..heavy, jump: 580 }
    output = editor.terminal_output().replace("\r", "")
    var rest = output[..]
    for part in [
      level_text(raised_flat, mine),
      "can't keep your unsaved level, so it's printed above: ",
      game.encode(mine),
      "can't keep your unsaved physics, so it's printed above: ",
    ] {
      rest = rest.cut_text(part).1 else panic("{part} is missing from {rest}")
    }
  })
}
