// A game on the disk: a folder of levels, and the file that holds the physics of them all.
//
// This is where it's decided whose physics is whose. `mine` is always the physics on the screen.
// - Mine is *tuned* if it isn't my base: the physics that I last took up or saved, or before that,
//   what stood in for a missing file. Only tuned physics stands in the way of a teammate's.
// - Mine is *unsaved* if it's tuned, or if my base isn't known to be in the file.
// - A teammate's physics is *waiting* if it was found in the file, and I haven't taken it up.
// - The file is *gone* if it was found missing, and had held physics since the game was opened.
import file_changes { Snapshot }
import io
import json
import ./physics { Physics }

// `found` is what the file held at the latest look.
pub type Game { path: Path, base: Physics, tie: Tie, pub readonly found: Found }

// How my base is tied to the file.
type Tie =
  | saved      // I took it from the file, or wrote it there.
  | loose      // The file has held physics, but I can't count on it for my base.
  | never_had  // The file has never been seen to hold physics.

pub type Found = held(Physics) | missing | unreadable(message: Text)

pub data Unreadable { reason: LogLine }

// This leaves out the folder, so that there's room for the reason on the status line.
pub Unreadable is Shown {
  fn text(self) -> LogLine { "can't read game.physics: {@reason}" }
}

pub fn physics_path(folder: Path) -> Path { "{folder}/game.physics" }

pub fn encode(physics: Physics) -> Text { json.pretty(json.encode(physics)) + "\n" }

// Returns what the file holds, as bytes and as physics.
fn read(path: Path) -> (Snapshot, Physics?) {
  on_disk = file_changes.snapshot(path) catch e { fail Unreadable { reason: "{e.reason}" } }
  bytes = on_disk.bytes else return (on_disk, none)
  physics = json.decode_saved<Physics>(bytes) catch e { fail Unreadable { reason: "{e}" } }
  (on_disk, physics)
}

// Returns none if the file is missing, and fails if it can't be read.
pub fn physics_in(path: Path) -> Physics? { read(path).1 }

// The same, for callers that carry on whatever they find.
pub fn look_at(path: Path) -> Found {
  held = physics_in(path) catch e { return :unreadable("{e}") }
  if held is some(physics) { :held(physics) } else { :missing }
}

pub fn Game.holding(take path: Path, physics: Physics) -> Game {
  Game { path, base: physics, tie: :saved, found: :held(physics) }
}

pub fn Game.without_file(take path: Path, stand_in: Physics) -> Game {
  Game { path, base: stand_in, tie: :never_had, found: :missing }
}

// What I count on the file to hold. A save asks before it overwrites anything else.
pub fn Game.saved(self) -> Physics? {
  if @tie is :saved { @base } else { none }
}

pub fn Game.is_tuned(self, mine: Physics) -> Bool { mine != @base }
pub fn Game.is_unsaved(self, mine: Physics) -> Bool { mine != @saved() }
pub fn Game.is_gone(self) -> Bool { @found is :missing and @tie is not :never_had }

pub fn Game.waiting(self) -> Physics? {
  if @found is :held(theirs) and theirs != @saved() { theirs } else { none }
}

// Whether mine has to be saved before a level can be. If it isn't tuned, it only stands in for the
// file, and that's over as soon as the file is there.
pub fn Game.needs_saving(self, mine: Physics) -> Bool {
  @is_tuned(mine) or (@is_unsaved(mine) and look_at(@path) is not :held(_))
}

// Looking doesn't change what's tuned or unsaved. Only taking up and saving do.
pub fn Game.look_again(edit self) {
  @found = look_at(@path)
  if @found is :held(_) and @tie is :never_had { @tie = :loose }
}

// Accepts what was found, and returns the physics to put on the screen. If the file is missing,
// that's still mine, which is then unsaved, since the screen may hold its only copy.
pub fn Game.take_up(edit self, mine: Physics) -> Physics {
  claim @found == (old self).found
  claim match @found {
    :held(theirs) => result == theirs and not @is_unsaved(result)
    :missing =>
      result == mine and @is_unsaved(mine) and @is_tuned(mine) == (old self).is_tuned(mine)
    :unreadable(_) => result == mine and identical(self, old self)
  }

  if @found is :held(theirs) {
    (@base, @tie) = (theirs, :saved)
    return @base
  }

  if @found is :missing and @tie is :saved { @tie = :loose }
  mine
}

// Fails with `changed` if that would lose physics that a teammate has saved since it was read.
pub fn Game.save(edit self, physics: Physics) {
  claim never uses files except [read, Snapshot.replace_if_unchanged]
  claim before Snapshot.replace_if_unchanged(seen, _, bytes, _) {
    last read returned found
      and seen == found.0
      and (found.1 == (old self).saved() or found.1 == physics)
      and bytes == encode(physics).bytes
  }

  // The physics only counts as saved once it's in the file.
  claim if succeeds {
    Snapshot.replace_if_unchanged returned _ and @saved() == physics
  }

  claim if fails { @saved() == (old self).saved() }

  (on_disk, held) = read(@path)
  if held != @saved() and held != physics { fail io.error(@path, :changed) }
  on_disk.replace_if_unchanged(@path, encode(physics))
  self = Game.holding(@path, physics)
}

// Saves over whatever physics the file holds now.
pub fn Game.overwrite(edit self, physics: Physics) {
  var latest = if physics_in(@path) is some(theirs) {
    Game.holding(@path, theirs)
  } else {
    Game.without_file(@path, physics)
  }

  latest.save(physics)
  self = latest
}

// What came of the user's wish to save the physics. A conflict calls for `overwrite_question`.
pub type Saving = done | conflict | failed(notice: Text)

pub const overwrite_question = "game.physics has changed since you read it. Overwrite it? (y/n)"

pub fn Game.try_to_save(edit self, physics: Physics, overwrites: Bool) -> Saving {
  {
    if overwrites { @overwrite(physics) } else { @save(physics) }
  } catch e {
    return if e is io.Error { reason: :changed, .. } {
      :conflict
    } else {
      :failed("Not saved: {e}")
    }
  }

  :done
}

pub fn is_folder(path: Path) -> Bool { io.stat(path)?.kind == :folder }

// In order of name.
pub fn level_names(folder: Path) -> List<Text> {
  io.list(folder)
    .filter(entry => entry.name.ends_with(".json") and entry.stat.kind is not :folder)
    .map(entry => entry.name)
}
