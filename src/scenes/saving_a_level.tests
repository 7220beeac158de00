// Saving and quitting, in a level that's outside any game.
import tasks
import server/scenarios { becomes_true, main_host, power_loss, read_file, write_file }
import ./helpers { floor, press, quit, saved, saved_row, screen, start, with_floor }

test "a level with no route is saved only as a draft, and only after a yes" with scenarios {
  with_floor(() => {
    editor = start()
    press(editor, "l1s", "as a draft")
    press(editor, "n", "1,1 platform")
    expect read_file("level.json") == floor
    press(editor, "sy", "Saved as a draft")
    expect saved().route == :missing and saved_row() == "S#..E"
  })
}

test "quitting with unsaved work asks first" with scenarios {
  with_floor(() => {
    editor = start()
    press(editor, "l4q", "Quit without saving?")
    press(editor, "n", "1,1 pickup")
    quit(editor, "qy")
    quit(start(), "l4uq")
    expect read_file("level.json") == floor
  })
}

test "of two editors that save at once, one has to ask before it overwrites the other"
    with scenarios {
  with_floor(() => {
    (designer, tuner) = (start(), start())
    press(designer, "l4", "level.json*")
    press(tuner, "gl\r", "level.json*")
    designer.type_text("s")
    tuner.type_text("s")
    expect becomes_true(
      2s,
      () => [screen(designer), screen(tuner)].count(text => text.contains("Overwrite")) == 1,
    )
    is_designer_late = screen(designer).contains("Overwrite")
    expect saved_row() == if is_designer_late { "S...E" } else { "So..E" }
    press(if is_designer_late { designer } else { tuner }, "y", "Saved")
    expect saved_row() == if is_designer_late { "So..E" } else { "S...E" }
  })
}

test "a teammate's file stays as it is until a yes, however often it's asked about" with scenarios {
  with_floor(() => {
    // The teammate changes the file, or makes one of the same name.
    name = each("level.json", "new.json")
    editor = start(name)
    theirs = floor.replace("S...E", "S.o.E")
    write_file("./{name}", theirs)
    for refusal in ["n", "s", "\r"] {
      press(editor, "s", "Overwrite it?")
      press(editor, refusal, " start")
      expect read_file("./{name}") == theirs
    }
  })
}

test "a save that fails says so, and leaves the file and the work" with scenarios {
  with_floor(() => {
    editor = start()
    main_host().edit_disk(disk => disk.free_bytes = 0)
    press(editor, "l4s", "Not saved")
    expect screen(editor).contains("level.json*") and read_file("level.json") == floor
    editor.type_text("\x03")
    expect editor.wait_for_exit(1s) == 130 and editor.terminal_output().contains(`"So..E"`)
  })
}

test "a level that's said to be saved survives a power loss, and saves again with no question"
    with scenarios {
  with_floor(() => {
    editor = start()
    press(editor, "l4s", "Saved")
    press(editor, "l", "2,1 empty")
    press(editor, "4s", "Saved")
    power_loss()
    expect saved_row() == "Soo.E" and saved().route == :replays
  })
}

test "after a kill during a save, the file is the old level or the new one" with scenarios {
  with_floor(() => {
    editor = start()
    press(editor, "l4", "level.json*")
    editor.type_text("s")
    _ = tasks.sleep(500us * each(0..20))
    editor.signal(:kill)
    expect read_file("level.json") == floor or saved_row() == "So..E"
  })
}
