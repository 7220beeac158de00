// Levels that are symbolic links.
import file_details
import server/scenarios { main_host, read_file, write_file }
import ../samples { flat, gap, heavy, level_text, raise_flat, raised_flat }
import ./helpers {
  all_files, press, quit, screen, start, start_overview, table_of, with_game, write_physics,
}

fn make_link(target: Path, name: Path) {
  main_host().edit_disk(disk => {
    with Fs, Disk, FileInfo, FileControl = edit disk {
      file_details.make_symlink(target, name) catch e { panic("no link") }
    }
  })
}

test "a level that's a symbolic link is saved from the overview, and stays a link" with scenarios {
  with_game(() => {
    write_file("game/drafts/v2.json", level_text(flat))
    make_link("drafts/v2.json", "game/boss.json")
    editor = start_overview()
    press(editor, "\r" + raise_flat, "boss.json*")
    if each(false, true) {
      write_file("game/drafts/v2.json", level_text(gap))
      press(editor, "s", "Overwrite it?")
      expect read_file("game/drafts/v2.json") == level_text(gap)
      press(editor, "y", "Saved")
    } else {
      press(editor, "s", "Saved")
    }

    expect read_file("game/drafts/v2.json") == level_text(raised_flat)
    expect not all_files().has("game/boss.json") and screen(editor).contains("boss.json  ")
  })
}

test "a link that leaves the folder is refused in the overview, but is in the game by name"
    with scenarios {
  with_game(() => {
    write_physics(heavy)
    write_file("far.json", level_text(flat))
    make_link("../far.json", "game/boss.json")
    overview = start_overview()
    press(overview, "\r", "1/4 boss.json can't be read: access is denied")
    expect table_of(overview)[1] == "1 level can't be finished, 1 file can't be read"
    expect table_of(overview)[3] == "boss.json can't be read: access is denied"
    quit(overview)

    editor = start("game/boss.json")
    press(editor, "", "game/boss.json  gravity 44")
    press(editor, raise_flat + "s", "Saved")
    expect read_file("far.json") == level_text(raised_flat, heavy)
    expect not all_files().has("game/boss.json")
  })
}

test "a game's level that's opened through a link from another folder is outside the game"
    with scenarios {
  with_game(() => {
    write_physics(heavy)
    make_link("game/quarry.json", "cur.json")
    text = screen(start("cur.json"))
    expect text.lines()[0].trim_end() == "cur.json  gravity 40 speed 180 jump 500 spring 720"
    expect text.contains("Exit in 13.2 s, 2 tight jumps")
  })
}
