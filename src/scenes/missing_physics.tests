// What happens while game.physics isn't there, in the overview and in a level.
import server/scenarios { HostProcess, read_file, write_file }
import ../physics { standard }
import ../samples {
  bridge, bridged_gap, flat, heavier, heavy, high_jump, level_text, physics_text, raise_jump,
}
import ./helpers {
  all_files, go_back, notices, physics_in, press, quit, remove_file, screen, start, start_overview,
  status, table_of, with_game, write_physics,
}

const gone = "game.physics isn't there any more."

// Opens the game under gravity 44, and then takes that file away.
fn start_and_lose_physics() -> HostProcess {
  write_physics(heavy)
  editor = start_overview()
  remove_file("game/game.physics")
  if each(true, false) { _ = notices(editor, gone) }
  editor
}

test "with no game.physics, the folder opens with a level's physics, which s saves" with scenarios {
  with_game(() => {
    remove_file("game/game.physics")
    write_file("game/flat.json", level_text(flat, heavy))
    editor = start_overview()
    expect table_of(editor)[0] == "game* gravity 44 speed 180 jump 500 spring 720"
    expect table_of(editor)[5] == "× quarry.json no route 0 of 5 16 12"
    press(editor, "s", "Saved game.physics")
    expect physics_in() == heavy
    quit(editor)
  })
}

test "the first level's physics gives way to a new game.physics, unless an option has tuned it"
    with scenarios {
  with_game(() => {
    remove_file("game/game.physics")
    is_tuned = each(false, true)
    editor = start_overview(if is_tuned { "--jump 580" } else { "" })
    if is_tuned and each(true, false) { press(editor, "\r", "Enter open") }
    expect table_of(editor)[0].starts_with("game* gravity 40")
    write_physics(heavy)
    if is_tuned {
      expect notices(editor, "Your unsaved physics stays.")[0]
        == "game* gravity 40 speed 180 jump 580 spring 720"
    } else {
      _ = notices(editor, "game gravity 44 speed 180 jump 500 spring 720")
      quit(editor)
    }
  })
}

test "in a level, s takes up a new game.physics if I haven't tuned the physics" with scenarios {
  with_game(() => {
    remove_file("game/game.physics")
    editor = start_overview()
    press(editor, "j\r" + bridge, "1,0 platform")
    write_physics(heavy)
    press(editor, "s", "Not saved: game.physics has changed")
    press(editor, "s", "Saved, with a route")
    expect read_file("game/gap.json") == level_text(bridged_gap, heavy) and physics_in() == heavy
  })
}

test "if game.physics is spoiled or removed later, r and s say so and write nothing"
    with scenarios {
  with_game(() => {
    editor = start("game/gap.json")
    press(editor, bridge, "gap.json*")
    is_removed = each(true, false)
    if is_removed { remove_file("game/game.physics") } else { write_file("game/game.physics", "") }
    before = all_files()
    (key, if_removed) = each(("r", "There's no game.physics"), ("s", "game.physics is gone"))
    press(editor, key, if is_removed { if_removed } else { "can't read game.physics: " })
    expect all_files() == before and screen(editor).contains("gravity 40")
  })
}

test "while game.physics is spoiled or gone, the physics stays and the levels are followed"
    with scenarios {
  with_game(() => {
    editor = start_overview()
    is_removed = each(true, false)
    if is_removed {
      remove_file("game/game.physics")
    } else {
      write_file("game/game.physics", physics_text(standard).replace("40", "0"))
    }

    reason = if is_removed { "game.physics isn't there" } else { "can't read game.physics: " }
    expect notices(editor, reason)[0] == "game gravity 40 speed 180 jump 500 spring 720"
    write_file("game/cave.json", level_text(flat))
    _ = notices(editor, "cave.json 1.2 s")
    expect screen(editor).contains("cave.json has changed.  {reason}")
    press(editor, "j", "3/4 gap.json  {reason}")

    write_physics(high_jump)
    lines = notices(editor, "game gravity 40 speed 180 jump 580 spring 720")
    expect lines[6].starts_with("× quarry.json 13.1 s 1 4 of 5 4 ")
    expect lines[status] == "game.physics has changed."
  })
}

test "while game.physics is gone, r keeps the physics, and the overview goes on saying so"
    with scenarios {
  with_game(() => {
    editor = start_and_lose_physics()
    write_file("game/cave.json", level_text(flat))
    press(editor, "r", "Read the folder again.")
    lines = table_of(editor)
    expect lines[..2]
      == ["game gravity 44 speed 180 jump 500 spring 720", "1 level can't be finished"]
    expect lines[3].starts_with("cave.json") and lines[status].contains(gone)

    press(editor, "\r", "ledges reached")
    press(editor, "r", "There's no game.physics")
    expect go_back(editor)[status].contains(gone)
    write_physics(heavier)
    expect notices(editor, "game gravity 60")[1] == "2 levels can't be finished"
    quit(editor)
  })
}

test "while game.physics is gone, r in the overview leaves nothing unsaved" with scenarios {
  with_game(() => {
    editor = start_and_lose_physics()
    press(editor, "r", "Read the folder again.")
    expect table_of(editor)[0].starts_with("game gravity 44")
    quit(editor)
  })
}

test "while game.physics is gone, r keeps physics that I've tuned, and so does its return"
    with scenarios {
  with_game(() => {
    editor = start_and_lose_physics()
    press(editor, raise_jump + "r", "Read the folder again.")
    mine = "game* gravity 44 speed 180 jump 580 spring 720"
    expect table_of(editor)[0] == mine
    write_physics(heavier)
    expect notices(editor, "game.physics has changed. Your unsaved physics stays.")[0] == mine
    press(editor, "s", "Overwrite it?")
  })
}

test "while game.physics is gone, r in a level leaves the physics unsaved, and s makes the file"
    with scenarios {
  with_game(() => {
    editor = start_and_lose_physics()
    press(editor, "\rr", "There's no game.physics")
    expect go_back(editor)[0].starts_with("game* gravity 44")
    press(editor, "q", "Quit without saving the physics?")
    press(editor, "ns", "Saved game.physics")
    expect physics_in() == heavy
  })
}
