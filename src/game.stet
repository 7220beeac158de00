// A game on the disk: a folder of levels, and the file that holds the physics of them all.
import file_changes { Snapshot }
import io
import json
import ./physics { Physics }

// `saved` is what the file held when it was last read or written here, or none if it was missing.
pub type Game { path: Path, pub readonly saved: Physics? }

pub data Unreadable { reason: LogLine }

// This leaves out the folder, so that there's room for the reason on the status line.
pub Unreadable is Shown {
  fn text(self) -> LogLine { "can't read game.physics: {@reason}" }
}

pub fn encode(physics: Physics) -> Text { json.pretty(json.encode(physics)) + "\n" }

// Returns what the file holds, as bytes and as physics.
fn read(path: Path) -> (Snapshot, Physics?) {
  on_disk = file_changes.snapshot(path) catch e { fail Unreadable { reason: "{e.reason}" } }
  bytes = on_disk.bytes else return (on_disk, none)
  physics = json.decode_saved<Physics>(bytes) catch e { fail Unreadable { reason: "{e}" } }
  (on_disk, physics)
}

pub fn Game.open(take path: Path) -> Game { Game { saved: read(path).1, path } }

// Reads the file again, since a teammate may have saved it.
pub fn Game.latest(self) -> Game { Game.open(@path) }

// Fails with `changed` if that would lose physics that a teammate has saved since it was read.
pub fn Game.save(edit self, physics: Physics) {
  claim never uses files except [read, Snapshot.replace_if_unchanged]
  claim before Snapshot.replace_if_unchanged(seen, _, bytes, _) {
    last read returned found
      and seen == found.0
      and (found.1 == old @saved or found.1 == physics)
      and bytes == encode(physics).bytes
  }

  // The physics only counts as saved once it's in the file.
  claim if succeeds {
    Snapshot.replace_if_unchanged returned _ and @saved == physics
  }

  claim if fails { @saved == old @saved }

  (on_disk, held) = read(@path)
  if held != @saved and held != physics { fail io.error(@path, :changed) }
  on_disk.replace_if_unchanged(@path, encode(physics))
  @saved = physics
}

// Saves over whatever physics the file holds now.
pub fn Game.overwrite(edit self, physics: Physics) {
  var latest = @latest()
  latest.save(physics)
  self = latest
}

pub fn is_folder(path: Path) -> Bool { io.stat(path)?.kind == :folder }

// In order of name.
pub fn level_names(folder: Path) -> List<Text> {
  io.list(folder)
    .filter(entry => entry.name.ends_with(".json") and entry.stat.kind is not :folder)
    .map(entry => entry.name)
}
