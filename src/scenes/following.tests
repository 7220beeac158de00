// The overview takes in what a teammate saves, with no key pressed.
import extra/term_ui as ui
import extra/tui
import server/scenarios { HostProcess, consistently, write_file }
import ../samples { bridge, bridged_gap, flat, heavier, heavy, level_text, quarry_file, raise_jump }
import ./helpers {
  all_files, frame, go_back, notices, physics_in, press, quit, remove_file, screen, start_overview,
  status, table_of, with_game, write_physics,
}

fn chosen(editor: HostProcess) -> Text {
  ui.highlighted_text(frame(editor)).words().first_where(word => word != "×") else ""
}

test "a new level gets its line and a removed one loses it, and the choice stays" with scenarios {
  with_game(() => {
    editor = start_overview()
    press(editor, "j", "2/3 gap.json")
    write_file("game/cave.json", level_text(flat))
    expect notices(editor, "cave.json 1.2 s")[3].starts_with("cave.json")
    expect table_of(editor)[status] == "cave.json has changed." and chosen(editor) == "gap.json"

    remove_file("game/gap.json")
    expect not notices(editor, "2 files have changed.").any(line => line.contains("gap.json"))
    expect chosen(editor) == "quarry.json"
    press(editor, "x", "3/3 quarry.json")
    remove_file("game/quarry.json")
    _ = notices(editor, "quarry.json has changed.")
    expect chosen(editor) == "flat.json"
    quit(editor)
  })
}

test "a level that's rewritten at the same size is worked out again, or says why it can't be"
    with scenarios {
  with_game(() => {
    editor = start_overview()
    scenarios.wait(each(0s, 10s))
    write_file("game/flat.json", level_text(flat).replace("S......E", "S...E..."))
    expect notices(editor, "flat.json 0.6 s")[status] == "flat.json has changed."
    write_file("game/flat.json", "hello")
    expect notices(editor, "flat.json isn't a level: ")[status] == "flat.json has changed."
  })
}

test "a level that's spoiled is counted in the headline, until it's mended" with scenarios {
  with_game(() => {
    write_physics(heavy)
    editor = start_overview()
    write_file("game/quarry.json", concat(["<<<<<<< HEAD\n", quarry_file]))
    expect notices(editor, "quarry.json isn't a level")[1] == "1 file can't be read"
    expect frame(editor).runs()[1][0].style.color == :red

    write_physics(heavier)
    expect notices(editor, "gravity 60")[1] == "1 level can't be finished, 1 file can't be read"
    write_file("game/quarry.json", quarry_file)
    expect notices(editor, "quarry.json no route")[1] == "2 levels can't be finished"
  })
}

test "a level that I save isn't announced, and nor is one that's saved as it was" with scenarios {
  with_game(() => {
    editor = start_overview()
    press(editor, "j\r" + bridge + "s", "Saved")
    write_file("game/flat.json", level_text(flat) + " ")
    scenarios.wait(each(0s, 1s))
    expect go_back(editor)[status] == "2/3 gap.json"
    expect consistently(3s, () => table_of(editor)[status] == "2/3 gap.json")
  })
}

test "a disk that has hung holds up no key" with scenarios {
  with_game(() => {
    editor = start_overview()
    scenarios.wait(100ms * each(0..10))
    scenarios.set_disk_fault(:stalled("game"))
    scenarios.wait(2s)
    press(editor, "j", "2/3 gap.json")
    quit(editor)
  })
}

test "a line keeps its figures while another level is worked out again" with scenarios {
  with_game(() => {
    editor = start_overview()
    write_physics(heavier)
    expect notices(editor, "× gap.json no route 0 of 0 4 2")[1] == "2 levels can't be finished"

    // This watches every frame that's drawn.
    var pane = tui.Pane.new(80, 24, 0)
    _ = pane.push(editor.terminal_output().bytes)
    drawn = editor.terminal_output().size
    write_file("game/gap.json", level_text(bridged_gap, heavier))
    lines = notices(editor, "gap.json 1.4 s 0 0 of 0 0 0")
    expect lines[1] == "1 level can't be finished"
    expect lines[5] == "× quarry.json no route 0 of 5 55 17"
    quarry_line = Text() + screen(editor).lines()[5]
    for byte in editor.terminal_output().bytes[drawn..] {
      _ = pane.push([byte])
      expect pane.frame(0).text().lines()[5] == quarry_line
    }
  })
}

test "an open level doesn't follow the folder, and the overview catches up at once" with scenarios {
  with_game(() => {
    editor = start_overview()
    press(editor, "\r", "ledges reached")
    write_physics(heavy)
    write_file("game/cave.json", level_text(flat))
    expect consistently(3s, () => screen(editor).contains("flat.json  gravity 40"))
    editor.type_text("q")
    scenarios.wait(100ms)
    expect screen(editor).contains("game  gravity 44") and screen(editor).contains("cave.json")
    expect table_of(editor)[status] == "2 files have changed."
  })
}

test "a teammate's physics appears on the top line, and every line follows" with scenarios {
  with_game(() => {
    editor = start_overview()
    write_physics(heavy)
    before = all_files()
    lines = notices(editor, "game gravity 44 speed 180 jump 500 spring 720")
    expect lines[1] == "1 level can't be finished" and lines[status] == "game.physics has changed."
    expect lines[4..6] == ["× gap.json 1.4 s 0 0 of 0 1 0", "× quarry.json no route 0 of 5 16 12"]
    quit(editor)
    expect all_files() == before
  })
}

test "my unsaved physics stays when a teammate saves theirs, and s still asks" with scenarios {
  with_game(() => {
    editor = start_overview()
    press(editor, raise_jump, "game*")
    write_physics(heavy)
    write_file("game/cave.json", level_text(flat))
    lines = notices(editor, "game.physics has changed. Your unsaved physics stays.")
    expect lines[0] == "game* gravity 40 speed 180 jump 580 spring 720"
    expect lines[3].starts_with("cave.json")
    press(editor, "s", "Overwrite it?")
    press(editor, "nr", "drop your change to the physics?")
    press(editor, "y", "game  gravity 44 speed 180 jump 500")
    expect table_of(editor)[status] == "Read the folder again." and physics_in() == heavy
  })
}

test "a teammate's physics that has been waiting is taken up once I turn my dial back"
    with scenarios {
  with_game(() => {
    write_physics(heavy)
    editor = start_overview()
    press(editor, "gl\r", "game*  gravity 46")
    write_physics(heavier)
    expect notices(editor, "Your unsaved physics stays.")[0].starts_with("game* gravity 46")
    press(editor, "gh\r", "game  gravity 60")
    expect table_of(editor)[1] == "2 levels can't be finished"
  })
}
