// The file that's being edited.
import file_changes { Snapshot }
import file_details
import io
import system
import ./level { Level }
import ./level_file { Loaded, SavedRoute }
import ./physics { World }
import ./survey { Survey }
import ./watch { Fingerprint, fingerprint_of }

// `on_disk` is what the file held when it was last read or written here, and `world` is the level
// in it. A file that doesn't exist yet counts as a blank level.
pub type Document {
  path: Path,
  // The folder and the name, if that came from a listing and not from the user.
  listed_as: (Path, Text)? = none,
  on_disk: Frozen<Snapshot>,
  pub readonly world: Frozen<World>,
  pub readonly route: SavedRoute,
}

pub fn Document.open(take path: Path) -> Document { Document.of(file_changes.snapshot(path), path) }

fn Document.of(take on_disk: Snapshot, take path: Path) -> Document {
  loaded = if on_disk.bytes is some(bytes) {
    level_file.decode(bytes)
  } else {
    Loaded { world: World { level: Level.blank(), physics: physics.standard }, route: :missing }
  }

  Document {
    path,
    on_disk: Frozen.of(on_disk),
    world: Frozen.of(loaded.world),
    route: loaded.route,
  }
}

pub data NoLevel { reason: Text, fingerprint: Fingerprint }

// Opens one of a game's levels, and says what its file held.
pub fn read_level(folder: Path, name: Str) -> (Document, Fingerprint) {
  path: Path = "{folder}/{name}"
  on_disk = file_changes.snapshot(path) catch e {
    fail NoLevel { reason: "can't be read: {e.reason}", fingerprint: :unreadable(e.reason) }
  }

  fingerprint = fingerprint_of(on_disk)
  if fingerprint is :missing { fail NoLevel { reason: "isn't there any more", fingerprint } }
  opened = Document.of(on_disk, path) catch e {
    fail NoLevel { reason: "isn't a level: {e.reason}", fingerprint }
  }

  (Document { ..opened, listed_as: (folder, Text() + name) }, fingerprint)
}

pub fn Document.is_new(self) -> Bool { @on_disk.bytes is none }

pub fn Document.name(self) -> Text { "{@path.display()}" }
pub fn Document.name_in_folder(self) -> Text { @path.name().map(name => "{name}") else @name() }

// Two people share a level, so this fails with `changed` if the other has written the file since.
pub fn Document.save(edit self, survey: Survey) {
  claim never uses files except [Document.path_to_save, Snapshot.replace_if_unchanged]
  claim before Snapshot.replace_if_unchanged(seen, _, bytes, _) {
    seen == (old @on_disk).value and any level_file.encode(written) returned encoded {
      written.world() == survey.world() and encoded.bytes == bytes
    }
  }

  // Work only counts as saved once it's in the file.
  claim if succeeds {
    Snapshot.replace_if_unchanged returned _ and @world.value == survey.world()
  }

  claim if fails { @world.value == (old @world).value }

  text = level_file.encode(survey)
  @on_disk.replace_if_unchanged(@path_to_save(), text)
  @on_disk = Frozen.of(Snapshot { bytes: text.into_bytes() })
  @world = Frozen.of(survey.world())
  @route = if survey.reaches_exit() { :replays } else { :missing }
}

// A save only follows a symbolic link by itself if the user named it.
fn Document.path_to_save(self) -> Path {
  claim never uses files except [files.read]

  (folder, name) = @listed_as else return @path
  is_link = file_details.metadata(@path, follow: false)?.kind == :link
  if is_link { file_behind(folder, name) } else { @path }
}

// Follows links within the folder, even to a file that has been removed.
fn file_behind(folder: Path, link: Str) -> Path {
  file_details.resolve_inside(folder, link, :follow) catch io.Error { reason: :missing, .. } {
    path = file_details.resolve_inside(folder, link, :keep_link)
    target = system.decode_file_name(file_details.link_target(path))
    next = if target.starts_with("/") {
      folder.relative_path_of(target) catch _ { fail io.error(path, :denied) }
    } else {
      link[..(link.find_last('/') else -1) + 1] + target
    }

    file_behind(folder, next)
  }
}

// Saves over whatever the file holds now.
pub fn Document.overwrite(edit self, survey: Survey) {
  var latest = Document { ..self, on_disk: Frozen.of(file_changes.snapshot(@path)) }
  latest.save(survey)
  self = latest
}
