// The file that holds the physics of all the levels beside it.
import file_changes
import json
import ./physics { Physics }

// `saved` is what the file held when it was last read or written here, or none if it was missing.
pub type Game { path: Path, pub readonly saved: Physics? }

pub data Unreadable { reason: LogLine }

// This leaves out the folder, so that there's room for the reason on the status line.
pub Unreadable is Shown {
  fn text(self) -> LogLine { "can't read game.physics: {@reason}" }
}

pub fn Game.open(take path: Path) -> Game {
  on_disk = file_changes.snapshot(path) catch e { fail Unreadable { reason: "{e.reason}" } }
  bytes = on_disk.bytes else return Game { path, saved: none }
  saved = json.decode_saved<Physics>(bytes) catch e { fail Unreadable { reason: "{e}" } }
  Game { path, saved }
}

// Reads the file again, since a teammate may have saved it.
pub fn Game.latest(self) -> Game { Game.open(@path) }
