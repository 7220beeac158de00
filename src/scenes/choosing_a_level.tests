// The overview's keys, and going between it and a level.
import server/scenarios { consistently, read_file, write_file }
import ../level_file
import ../physics { Physics, standard }
import ../samples { bridge, gap, heavier, heavy, high_jump, level_text, physics_text, raise_jump }
import ./helpers {
  all_files, go_back, notices, physics_in, press, quit, rescued_names, saved, screen,
  start_overview, status, table_of, with_game, write_physics,
}

fn level_files() -> List<List<u8>?> {
  ["flat", "gap", "quarry"].map(name => all_files().get("game/{name}.json"))
}

test "a folder opens as a list of its levels" with scenarios {
  with_game(() => {
    write_file("game/notes.json", "hello")
    editor = start_overview()
    lines = table_of(editor)
    expect lines[..5] == [
      "game gravity 40 speed 180 jump 500 spring 720",
      "1 file can't be read",
      "Level Exit in Tight jumps Safe pickups Links lost New problems",
      "flat.json 1.2 s 0 0 of 0 0 0",
      "gap.json 1.4 s 0 0 of 0 0 0",
    ]
    expect lines[5].starts_with("notes.json isn't a level: ")
    expect lines[6] == "quarry.json 13.2 s 2 3 of 5 0 0"
    press(editor, "jj\r", "3/4 notes.json isn't a level")
    quit(editor)
  })
}

test "a level that's saved under the game's physics has no losses, and the others keep theirs"
    with scenarios {
  with_game(() => {
    write_physics(heavier)
    editor = start_overview()
    expect table_of(editor)[4] == "× gap.json no route 0 of 0 4 2"
    press(editor, "j\r", "gap.json  gravity 60 speed 180 jump 500 spring 720  4 links lost")
    expect go_back(editor)[4] == "× gap.json no route 0 of 0 4 2"

    press(editor, "\r" + bridge + "s", "Saved, with a route")
    expect go_back(editor)[4..6]
      == ["gap.json 1.4 s 0 0 of 0 0 0", "× quarry.json no route 0 of 5 55 17"]
    expect saved("game/gap.json").world.physics == heavier
    expect saved("game/gap.json").route == :replays
    quit(editor)
  })
}

test "a level has no mark if the game's new physics only spoils the route in its file"
    with scenarios {
  with_game(() => {
    editor = start_overview()
    press(editor, "j\rs", "Saved, with a route")
    _ = go_back(editor)
    write_physics(Physics { ..standard, speed: 200 })
    expect notices(editor, "speed 200")[4] == "gap.json 1.2 s 0 0 of 0 0 0"
    text = read_file("game/gap.json") else panic("it was just saved")
    expect level_file.decode(text.replace("180", "200")).route == :broken
  })
}

test "a change to the physics goes back to the overview, and on into the next level"
    with scenarios {
  with_game(() => {
    editor = start_overview()
    before = all_files()
    press(editor, "jj\r" + raise_jump + "s", "the whole game's physics")
    press(editor, "n", "start")
    expect all_files() == before
    lines = go_back(editor)
    expect lines[0] == "game* gravity 40 speed 180 jump 580 spring 720"
    expect lines[5].starts_with("× quarry.json 13.1 s 1 4 of 5 4 ")
    press(editor, "q", "Quit without saving the physics?")

    press(editor, "nk\r", "gap.json*  gravity 40 speed 180 jump 580")
    press(editor, "sy", "Saved")
    expect go_back(editor)[0] == "game gravity 40 speed 180 jump 580 spring 720"
    quit(editor)
  })
}

test "going back asks about unsaved edits, and the line is still that of the saved level"
    with scenarios {
  with_game(() => {
    editor = start_overview()
    lines = table_of(editor)
    press(editor, "\rj0q", "Go back without saving this level?")
    press(editor, "n", "0,0 empty")
    expect go_back(editor, "qy") == lines
  })
}

test "physics that's taken up in a level is the overview's too, and isn't unsaved" with scenarios {
  with_game(() => {
    editor = start_overview()
    write_physics(heavy)
    press(editor, "\rr", "Took up")
    expect go_back(editor)[..2]
      == ["game gravity 44 speed 180 jump 500 spring 720", "1 level can't be finished"]
    quit(editor)
  })
}

test "s in the overview writes game.physics and no level" with scenarios {
  with_game(() => {
    before = level_files()
    editor = start_overview("--gravity 44")
    lines = table_of(editor)[1..6].map(line => Text() + line)
    expect lines[0] == "1 level can't be finished"
    expect lines[2..] == [
      "flat.json 1.2 s 0 0 of 0 0 0",
      "× gap.json 1.4 s 0 0 of 0 1 0",
      "× quarry.json no route 0 of 5 16 12",
    ]

    press(editor, "\rs", "Saved game.physics")
    quit(editor)
    expect physics_in() == heavy and level_files() == before and all_files().size == 4
    expect before.all(file => file is not none) and table_of(start_overview())[1..6] == lines
  })
}

test "physics that I save isn't announced" with scenarios {
  with_game(() => {
    editor = start_overview()
    before = level_files()
    scenarios.wait(150ms * each(0..5))
    press(editor, raise_jump + "s", "Saved game.physics")
    expect consistently(3s, () => {
      lines = table_of(editor)
      lines[0] == "game gravity 40 speed 180 jump 580 spring 720"
        and lines[status] == "Saved game.physics."
    })

    expect level_files() == before and physics_in() == high_jump
  })
}

test "s asks before overwriting a teammate's physics, and Ctrl-C names the file that keeps mine"
    with scenarios {
  with_game(() => {
    editor = start_overview("--jump 580")
    press(editor, "\r", "Enter open")
    write_physics(heavy)
    for refusal in ["n", "s", "\r"] {
      press(editor, "s", "Overwrite it?")
      press(editor, refusal, "1/3 flat.json")
      expect physics_in() == heavy
    }

    editor.type_text("\x03")
    expect editor.wait_for_exit(1s) == 130
    [name] = rescued_names() else panic("it should have made one file")
    expect physics_in(name) == high_jump and editor.terminal_output().contains(name)
  })
}

test "a yes overwrites a teammate's physics, even if I had changed nothing" with scenarios {
  with_game(() => {
    editor = start_overview()
    write_physics(heavy)
    press(editor, "s", "Overwrite it?")
    press(editor, "y", "Saved game.physics")
    expect physics_in() == standard
  })
}

test "r reads the folder again, and asks first if that drops my physics" with scenarios {
  with_game(() => {
    editor = start_overview()
    write_physics(heavy)
    write_file("game/cave.json", level_text(gap))
    press(editor, "r", "Read the folder again.")
    expect table_of(editor)[3] == "× cave.json 1.4 s 0 0 of 0 1 0"

    press(editor, raise_jump + "r", "drop your change to the physics?")
    press(editor, "n", "2/4 flat.json")
    expect screen(editor).contains("jump 580")
    press(editor, "ry", "game  gravity 44 speed 180 jump 500")
  })
}

test "if game.physics is spoiled later, the overview says why and keeps my physics" with scenarios {
  with_game(() => {
    editor = start_overview("--jump 580")
    write_file("game/game.physics", physics_text(standard).replace("40", "0"))
    before = all_files()
    press(editor, each("\rs", "\rr"), "can't read game.physics: ")
    expect all_files() == before
      and table_of(editor)[0].contains("game* gravity 40 speed 180 jump 580")
  })
}
