// Unsaved work is rescued when the editor is stopped without a question.
import unix
import server/scenarios { read_file, write_file }
import ../game
import ../physics { Physics, standard }
import ../samples {
  bridge, bridged_gap, gap, heavy, high_jump, level_text, raise_flat, raise_jump, raised_flat,
}
import ./helpers {
  floor, has_put_terminal_back, physics_in, press, rescued_names, saved, saved_row, screen, start,
  start_overview, with_floor, with_game, write_physics,
}

fn rescued_rows() -> List<Text> { rescued_names().map(name => saved_row(name)) }

test "unsaved work is kept in another file after Ctrl-C or a signal" with scenarios {
  with_floor(() => {
    editor = start()
    press(editor, "l4", "level.json*")
    if each(true, false) { editor.type_text("\x03") } else { editor.signal(:hup) }
    _ = editor.wait_for_exit(10s)
    expect has_put_terminal_back(editor)
    expect rescued_rows() == ["So..E"] and read_file("level.json") == floor
  })
}

test "two editors that are stopped at the same moment both keep their work" with scenarios {
  with_floor(() => {
    (first, second) = (start(), start())
    press(first, "l4", "level.json*")
    press(second, "l3", "level.json*")
    first.signal(:term)
    second.signal(:term)
    _ = first.wait_for_exit(10s)
    _ = second.wait_for_exit(10s)
    expect rescued_rows().sorted() == ["S^..E", "So..E"]
  })
}

test "work is kept if the keyboard goes away, even if it's the undoing of a save" with scenarios {
  with_floor(() => {
    editor = start()
    press(editor, "l4s", "Saved")
    press(editor, "u", "level.json*")
    editor.close_input()
    expect editor.wait_for_exit(10s) is not none
    expect rescued_rows() == ["S...E"] and saved_row() == "So..E"
  })
}

test "Ctrl-C leaves no file behind if everything is saved" with scenarios {
  with_floor(() => {
    editor = start()
    press(editor, "l4s", "Saved")
    editor.type_text("\x03")
    expect editor.wait_for_exit(1s) == 130 and rescued_rows().is_empty()
  })
}

test "in a game, unsaved edits and unsaved physics are each rescued to a file" with scenarios {
  with_game(() => {
    (is_edited, is_tuned) = (each(true, false), each(true, false))
    write_file("game/gap.json", level_text(gap, heavy))
    editor = if each(true, false) { start("game/gap.json") } else { start_overview() }
    if screen(editor).contains("Safe pickups") { press(editor, "j\r", "ledges reached") }
    if is_edited { press(editor, bridge, "1,0 platform") }
    if is_tuned { press(editor, raise_jump, "jump 580") }
    if each(true, false) { editor.type_text("\x03") } else { editor.signal(:hup) }
    _ = editor.wait_for_exit(10s)

    levels = rescued_names().filter(name => name.ends_with(".json"))
    tunings = rescued_names().filter(name => name.ends_with(".physics"))
    expect levels.size == Int(is_edited) and tunings.size == Int(is_tuned)
    expect levels.all(name => saved(name).world.level.picture() == bridged_gap)
    expect tunings.all(name => physics_in(name) == high_jump) and physics_in() == standard
  })
}

test "the options tune the overview, and its unsaved physics is rescued" with scenarios {
  with_game(() => {
    editor = start_overview("--jump 580")
    expect screen(editor).contains("jump    580  (was 500)")
    if each(true, false) { press(editor, "\r", "Enter open") }
    if each(true, false) { editor.type_text("\x03") } else { editor.signal(:term) }
    _ = editor.wait_for_exit(10s)
    expect rescued_names().map(name => physics_in(name)) == [high_jump] and physics_in() == standard
  })
}

test "however the editor is stopped, no later signal costs it the work or the message"
    with scenarios {
  with_game(() => {
    editor = start("game/gap.json")
    press(editor, bridge + raise_jump, "jump 580")
    if each<unix.SignalKind?>(none, :int, :term, :hup) is some(first) {
      editor.signal(first)
    } else {
      editor.type_text("\x03")
    }

    // The signal comes again and again, so it meets each step of the rescue.
    later = each<unix.SignalKind>(:int, :term, :hup, :quit)
    while editor.wait_for_exit(200us) is none { editor.signal(later) }

    [level, tuning] = rescued_names().sorted_by(name => name.ends_with(".physics"))
      else panic("it should have left two files")
    expect saved(level).world.level.picture() == bridged_gap and physics_in(tuning) == high_jump
    expect [level, tuning].all(name => editor.terminal_output().contains(name))
  })
}

test "a level and its physics are both printed if they can't be rescued to files" with scenarios {
  with_game(() => {
    write_physics(heavy)
    write_file("jumpreach-unsaved", "not a folder")
    editor = start_overview()
    press(editor, "\r" + raise_flat + raise_jump, "flat.json*  gravity 44 speed 180 jump 580")
    editor.type_text("\x03")
    expect editor.wait_for_exit(1s) == 130

    mine = Physics { ..heavy, jump: 580 }
    output = editor.terminal_output().replace("\r", "")
    var rest = output[..]
    for part in [
      level_text(raised_flat, mine),
      "can't keep your unsaved level, so it's printed above: ",
      game.encode(mine),
      "can't keep your unsaved physics, so it's printed above: ",
    ] {
      rest = rest.cut_text(part).1 else panic("{part} is missing from {rest}")
    }
  })
}
