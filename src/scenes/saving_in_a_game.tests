// A level's s and r, when it shares game.physics with a teammate.
import server/scenarios { becomes_true, main_host, read_file, write_file }
import ../physics { standard }
import ../samples {
  bridge, bridged_gap, flat, gap, heavy, high_jump, level_text, physics_text, quarry, raise_jump,
}
import ./helpers {
  all_files, physics_in, press, quit, saved, screen, start, with_game, write_physics,
}

test "s takes up a teammate's physics and keeps my edits, and the next s saves" with scenarios {
  with_game(() => {
    editor = start("game/gap.json")
    press(editor, bridge, "gap.json*")
    write_physics(heavy)
    before = all_files()
    press(editor, "s", "Not saved: game.physics has changed")
    expect screen(editor).contains("gravity 44 speed 180 jump 500 spring 720  1 link lost")
    expect all_files() == before
    press(editor, "g", "Old buttons still work: 3 links")
    press(editor, "\rs", "Saved, with a route")
    expect read_file("game/gap.json") == level_text(bridged_gap, heavy)
  })
}

test "r takes up the game's physics as a change that lists its losses and can be undone"
    with scenarios {
  with_game(() => {
    editor = start("game/gap.json")
    press(editor, "r", "game.physics holds this physics")
    press(editor, "u", "nothing to undo")
    write_physics(heavy)
    press(editor, "r", "gap.json  gravity 44 speed 180 jump 500 spring 720  1 link lost")
    press(editor, "u", "gap.json*  gravity 40")
    press(editor, bridge + "r", "gap.json*  gravity 44")
    press(editor, "s", "Saved")
    expect read_file("game/gap.json") == level_text(bridged_gap, heavy)
  })
}

test "a yes about a draft or an overwrite doesn't save under physics that has changed meanwhile"
    with scenarios {
  with_game(() => {
    editor = start("game/flat.json")
    if each(true, false) {
      press(editor, "j0s", "as a draft")
    } else {
      write_file("game/flat.json", level_text(gap))
      press(editor, "s", "Overwrite it?")
    }

    write_physics(heavy)
    before = all_files()
    press(editor, "y", "Not saved: game.physics has changed")
    expect all_files() == before
  })
}

test "a draft isn't asked about under physics that's out of date" with scenarios {
  with_game(() => {
    write_physics(heavy)
    editor = start("game/quarry.json")
    write_physics(standard)
    press(editor, "s", "Not saved: game.physics has changed")
    press(editor, "s", "Saved, with a route")
  })
}

test "s asks about a change to the physics, and saves both after a yes and neither after a no"
    with scenarios {
  with_game(() => {
    editor = start("game/gap.json")
    before = all_files()
    press(editor, bridge + raise_jump + "s", "the whole game's physics. Save that too?")
    press(editor, "n", "1,0 platform")
    expect all_files() == before
    press(editor, "sy", "Saved, with a route")
    expect physics_in() == high_jump
    expect read_file("game/gap.json") == level_text(bridged_gap, high_jump)
    quit(editor)
  })
}

test "the questions about a draft and an overwrite follow the one about the physics"
    with scenarios {
  with_game(() => {
    editor = start("game/quarry.json --gravity 44")
    write_file("game/quarry.json", level_text(flat))
    press(editor, "\rsy", "as a draft")
    press(editor, "y", "The file has changed")
    expect physics_in() == heavy and read_file("game/quarry.json") == level_text(flat)
    press(editor, "y", "Saved as a draft")
    expect read_file("game/quarry.json") == level_text(quarry(), heavy)
  })
}

test "of two editors that save the game's physics at once, one has to ask first" with scenarios {
  with_game(() => {
    (jumper, faller) = (start("game/flat.json --jump 580"), start("game/gap.json --gravity 44"))
    for editor in [jumper, faller] { press(editor, "\rs", "Save that too?") }
    for editor in [jumper, faller] { editor.type_text("y") }
    question = "game.physics has changed since you read it"
    expect becomes_true(2s, () => [jumper, faller].any(editor => screen(editor).contains(question)))
    is_jumper_late = screen(jumper).contains(question)
    (early, late) = if is_jumper_late { (faller, jumper) } else { (jumper, faller) }
    late_level = if is_jumper_late { "game/flat.json" } else { "game/gap.json" }
    press(early, "", "Saved")
    press(late, "n", "0,1 start")
    expect physics_in() == if is_jumper_late { heavy } else { high_jump }
    expect saved(late_level).world.physics == standard
    press(late, "syy", "Saved")
    expect physics_in() == if is_jumper_late { high_jump } else { heavy }
    expect saved(late_level).world.physics == physics_in()
  })
}

test "game.physics isn't asked about if it still has the values that I read, or has mine"
    with scenarios {
  with_game(() => {
    editor = start("game/gap.json --gravity 44")
    write_file("game/game.physics", " " + physics_text(each(standard, heavy)))
    press(editor, "\rsy", "Saved")
    expect physics_in() == heavy
  })
}

test "no yes writes anything while game.physics can't be read" with scenarios {
  with_game(() => {
    editor = start("game/gap.json --gravity 44")
    press(editor, "\rs", "Save that too?")
    if each(true, false) {
      write_physics(high_jump)
      press(editor, "y", "Overwrite it?")
    }

    write_file("game/game.physics", "<<<<<<< HEAD")
    before = all_files()
    press(editor, "y", "Not saved: can't read game.physics")
    expect all_files() == before
  })
}

test "the level isn't saved if the physics couldn't be" with scenarios {
  with_game(() => {
    editor = start("game/gap.json --gravity 44")
    before = all_files()
    main_host().edit_disk(disk => disk.free_bytes = 0)
    press(editor, "\rsy", "Not saved")
    expect all_files() == before and screen(editor).contains("gap.json*")
  })
}
