// Tests of the command line, and of what it opens. These run the real main on a simulated machine,
// as do those in scenes/, which has a file for each subject.
import server/scenarios { read_file, run_command, write_file }
import ./physics { standard }
import ./samples { gap, heavy, high_jump, level_text, physics_text, quarry, quarry_file }
import ./scenes/helpers {
  floor, press, quit, remove_file, saved, screen, start, with_floor, with_game, write_physics,
}

pub fn with_machine(files: [(Str, [u8])], scene: fn()) {
  scenarios.run(main, autostart: false, files: files, scene)
}

test "a new level is saved with its physics and a route, and opens again" with scenarios {
  with_floor(() => {
    editor = start("new.json")
    press(editor, "L3gl\r", "new.json*")
    expect read_file("new.json") is none
    press(editor, "s", "Saved, with a route")
    quit(editor)
    expect saved("new.json").route == :replays and saved("new.json").world.physics.gravity == 42
    press(start("new.json"), "L", "6,1 spikes")
  })
}

test "a saved route that no longer works is reported" with scenarios {
  with_floor(() => {
    write_file("level.json", floor.replace(`"rows"`, `"route": "rr", "rows"`))
    press(start(), "", "The saved route no longer")
  })
}

test "a file that isn't a level is refused, and so is a run with no terminal" with scenarios {
  with_floor(() => {
    write_file("list.txt", "milk")
    refused = run_command("list.txt")
    expect refused.exit_code == 1 and refused.stderr.contains("isn't a level")
    piped = run_command("level.json")
    expect piped.exit_code == 1 and piped.stderr.contains("can't use the terminal")
  })
}

test "the sample level has a route, which physics on the command line can take away"
    with scenarios {
  with_floor(() => {
    write_file("quarry.json", quarry_file)
    expect saved("quarry.json").route == :replays
    editor = start("quarry.json --gravity 44")
    press(editor, "", "gravity  44  (was 40)")
    expect screen(editor).contains("the exit is out of reach")
    press(editor, "\x1b", "Exit in 13.2 s")
    quit(editor)
  })
}

test "links whose old buttons still work aren't counted as lost" with scenarios {
  with_floor(() => {
    write_file("quarry.json", quarry_file)
    press(start("quarry.json --gravity 44"), "", "16 links lost")
  })
}

test "each option changes its own part of the physics" with scenarios {
  with_floor(() => {
    editor = start("level.json --gravity 41 --speed 182 --jump 503 --spring 724")
    press(editor, "\rs", "Saved")
    expect saved().world.physics == Physics { gravity: 41, speed: 182, jump: 503, spring: 724 }
  })
}

test "physics out of range is refused, and a run that never began leaves nothing behind"
    with scenarios {
  with_floor(() => {
    expect run_command(each("level.json --jump 0", "level.json --speed 1000")).exit_code == 2
    expect not run_command("level.json --jump 400").stderr.contains("unsaved")
  })
}

test "the mark for unsaved work is shown after a name that's cut short" with scenarios {
  with_floor(() => press(start("a-level-with-a-very-long-name.json"), "L3", "…*"))
}

test "a level opens under the physics beside it, with its losses and no unsaved work"
    with scenarios {
  with_game(() => {
    write_file("game/quarry.json", level_text(quarry(), high_jump))
    editor = start("game/quarry.json")
    press(editor, "", "game/quarry.json  gravity 40 speed 180 jump 500 spring 720  39 links lost")
    press(editor, "u", "nothing to undo")
    quit(editor)

    remove_file("game/game.physics")
    alone = screen(start("game/quarry.json"))
    expect alone.contains("jump 580") and not alone.contains("lost")
  })
}

test "a new level in a game has no losses, and nor has one that was saved under its physics"
    with scenarios {
  with_game(() => {
    write_physics(heavy)
    write_file("game/gap.json", level_text(gap, heavy))
    name = each("game/new.json", "game/gap.json")
    expect screen(start(name)).lines()[0].trim_end()
      == "{name}  gravity 44 speed 180 jump 500 spring 720"
  })
}

test "an option changes the game's physics, which is then unsaved work" with scenarios {
  with_game(() => {
    write_physics(heavy)
    editor = start("game/gap.json --gravity 40")
    press(editor, "", "gravity  40  (was 44)")
    press(editor, "\rq", "Quit without saving?")
    expect screen(editor).contains("gap.json*")
  })
}

test "neither a level nor the folder is opened if the game's physics can't be read" with scenarios {
  with_game(() => {
    (text, reason) = each(
      (physics_text(standard).replace("40", "0"), "gravity"),
      (physics_text(standard).replace("40", `40, "wind": 1`), "isn't known"),
      ("", "JSON"),
    )

    write_file("game/game.physics", text)
    refused = run_command(each("game/gap.json", "game"))
    expect refused.exit_code == 1 and refused.stderr.contains("can't read game.physics")
    expect refused.stderr.contains(reason)
  })
}
