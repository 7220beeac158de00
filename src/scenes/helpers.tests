// Sets up a simulated machine, with a terminal, a disk and signals, and drives the editor on it.
import json
import extra/tui
import server/scenarios {
  HostProcess, becomes_true, main_host, read_file, start_command, write_file,
}
import ../level_file { Loaded }
import ../main { with_machine }
import ../physics { Physics, standard }
import ../samples { game_files, physics_text, three_levels }

pub const floor = `{"physics": {"gravity": 40, "speed": 180, "jump": 500, "spring": 720}, "rows": ["S...E", "#####"]}`

// The working folder has level.json, which holds `floor`.
pub fn with_floor(scene: fn()) { with_machine([("level.json", floor)], scene) }

// The folder game/ has game.physics and three levels, all with the standard physics.
pub fn with_game(scene: fn()) {
  with_machine([], () => {
    for (name, text) in game_files(three_levels(), standard) { write_file("game/{name}", text) }
    scene()
  })
}

pub fn start(arguments: Str = "level.json") -> HostProcess {
  editor = start_command(arguments, has_terminal: true)
  press(editor, "", "ledges reached")
  editor
}

pub fn start_overview(options: Str = "") -> HostProcess {
  editor = start_command("game {options}", has_terminal: true)
  _ = table_of(editor)
  editor
}

pub fn quit(editor: HostProcess, keys: Str = "q") {
  editor.type_text(keys)
  expect editor.wait_for_exit(1s) == 0 and has_put_terminal_back(editor)
}

pub fn has_put_terminal_back(editor: HostProcess) -> Bool {
  editor.terminal_output().contains("\x1b[?1049l")
}

pub fn frame(editor: HostProcess) -> tui.Frame {
  var pane = tui.Pane.new(80, 24, 0)
  _ = pane.push(editor.terminal_output().bytes)
  pane.frame(0)
}

pub fn screen(editor: HostProcess) -> Text { frame(editor).text() }

// Types the keys, and waits for the screen to show the text.
pub fn press(editor: HostProcess, keys: Str, expected: Str) {
  editor.type_text(keys)
  expect becomes_true(2s, () => screen(editor).contains(expected))
}

// Waits for every line to be worked out, and returns the screen's lines with single spaces.
pub fn table_of(editor: HostProcess) -> List<Text> {
  expect becomes_true(5s, () => {
    screen(editor).contains("Safe pickups") and not screen(editor).contains("not worked out")
  })

  screen(editor).lines().map(line => line.words().list().join(" "))
}

// The row of the overview's status line.
pub const status = 22

// Goes back to the overview with these keys, and returns its lines.
pub fn go_back(editor: HostProcess, keys: Str = "q") -> List<Text> {
  press(editor, keys, "Safe pickups")
  table_of(editor)
}

// With no key pressed, the screen shows this within two seconds.
pub fn notices(editor: HostProcess, expected: Str) -> List<Text> {
  expect becomes_true(2s, () => {
    screen(editor).lines().any(line => line.words().list().join(" ").contains(expected))
  })

  table_of(editor)
}

// Everything on the disk.
pub fn all_files() -> Map<Text, List<u8>> {
  var files = Map<Text, List<u8>>()
  main_host().edit_disk(disk => files = copy disk.files)
  files
}

pub fn saved(name: Str = "level.json") -> Loaded {
  level_file.decode(read_file(name) else panic("there's no such file"))
}

pub fn saved_row(name: Str = "level.json") -> Text { saved(name).world.level.picture()[0] }

pub fn physics_in(name: Str = "game/game.physics") -> Physics {
  json.decode<Physics>(read_file(name) else panic("there's no such file"))
}

pub fn write_physics(physics: Physics) { write_file("game/game.physics", physics_text(physics)) }

pub fn remove_file(name: Str) {
  main_host().edit_disk(disk => _ = disk.files.swap_remove(name))
}

pub fn rescued_names() -> List<Text> {
  all_files().keys().filter(name => name.contains("unsaved/"))
}
