// A game on the disk: a folder of levels, and the file that holds the physics of them all.
import file_changes { Snapshot }
import io
import json
import ./physics { Physics }

// `saved` is the physics that was last taken from the file or written to it here, or none if the
// file was missing. `found` is what it held at the latest look, which needn't have been taken up.
pub type Game {
  path: Path,
  pub readonly saved: Physics?,
  pub readonly found: Found,
  // The physics that my tuning starts from. It's the same as `saved`, but outlasts the file.
  untuned: Physics?,
  // This tells a file that's gone from one that was never there.
  pub readonly has_held_physics: Bool,
}
  claim @saved is none or @untuned == @saved

pub type Found = held(Physics) | missing | unreadable(message: Text)

pub data Unreadable { reason: LogLine }

// This leaves out the folder, so that there's room for the reason on the status line.
pub Unreadable is Shown {
  fn text(self) -> LogLine { "can't read game.physics: {@reason}" }
}

pub fn encode(physics: Physics) -> Text { json.pretty(json.encode(physics)) + "\n" }

// Returns what the file holds, as bytes and as physics.
fn read(path: Path) -> (Snapshot, Physics?) {
  on_disk = file_changes.snapshot(path) catch e { fail Unreadable { reason: "{e.reason}" } }
  bytes = on_disk.bytes else return (on_disk, none)
  physics = json.decode_saved<Physics>(bytes) catch e { fail Unreadable { reason: "{e}" } }
  (on_disk, physics)
}

pub fn Game.open(take path: Path) -> Game {
  if read(path).1 is some(physics) { return Game.holding(path, physics) }
  Game { path, saved: none, found: :missing, untuned: none, has_held_physics: false }
}

fn Game.holding(take path: Path, physics: Physics) -> Game {
  Game { path, saved: physics, found: :held(physics), untuned: physics, has_held_physics: true }
}

// Returns the physics to begin with, which is `stand_in` if the file is missing.
pub fn Game.start_from(edit self, stand_in: Physics) -> Physics {
  physics = @saved else stand_in
  @untuned = physics
  physics
}

// Whether this physics is my work, and not just what the file held or what stands in for it.
pub fn Game.is_tuned(self, physics: Physics) -> Bool { physics != @untuned }

pub fn physics_path(folder: Path) -> Path { "{folder}/game.physics" }

pub fn look_at(path: Path) -> Found {
  opened = Game.open(path) catch e { return :unreadable("{e}") }
  opened.found
}

// This leaves `saved` alone, so saving still asks before it overwrites what was found.
pub fn Game.look_again(edit self) {
  @found = look_at(@path)
  if @found is :held(_) { @has_held_physics = true }
}

// Physics that a teammate has saved, and that hasn't been taken up.
pub fn Game.waiting(self) -> Physics? {
  if @found is :held(physics) and physics != @saved { physics } else { none }
}

pub fn Game.take_up_waiting(edit self) {
  if @waiting() is some(physics) { (@saved, @untuned) = (physics, physics) }
}

// Reads the file again, since a teammate may have saved it.
pub fn Game.latest(self) -> Game {
  opened = Game.open(@path)
  if opened.saved is none { Game { ..self, saved: none, found: :missing } } else { opened }
}

// Fails with `changed` if that would lose physics that a teammate has saved since it was read.
pub fn Game.save(edit self, physics: Physics) {
  claim never uses files except [read, Snapshot.replace_if_unchanged]
  claim before Snapshot.replace_if_unchanged(seen, _, bytes, _) {
    last read returned found
      and seen == found.0
      and (found.1 == old @saved or found.1 == physics)
      and bytes == encode(physics).bytes
  }

  // The physics only counts as saved once it's in the file.
  claim if succeeds {
    Snapshot.replace_if_unchanged returned _ and @saved == physics
  }

  claim if fails { @saved == old @saved }

  (on_disk, held) = read(@path)
  if held != @saved and held != physics { fail io.error(@path, :changed) }
  on_disk.replace_if_unchanged(@path, encode(physics))
  self = Game.holding(@path, physics)
}

// Saves over whatever physics the file holds now.
pub fn Game.overwrite(edit self, physics: Physics) {
  var latest = @latest()
  latest.save(physics)
  self = latest
}

pub fn is_folder(path: Path) -> Bool { io.stat(path)?.kind == :folder }

// In order of name.
pub fn level_names(folder: Path) -> List<Text> {
  io.list(folder)
    .filter(entry => entry.name.ends_with(".json") and entry.stat.kind is not :folder)
    .map(entry => entry.name)
}
