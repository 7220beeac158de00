// Finds out what a game's folder holds, cheaply enough to do so again and again. It looks, and
// doesn't wait to be told, since a shared disk may not report a teammate's saves.
import file_changes { Snapshot }
import file_details
import io
import system { FileTime, FsError }
import xxh
import ./game

// Tells whether two readings of a file found the same thing.
pub type Fingerprint = missing | unreadable(FsError) | hash(u64)

pub fn fingerprint_of(on_disk: Snapshot) -> Fingerprint {
  if on_disk.bytes is some(bytes) { :hash(xxh.xxh64(bytes)) } else { :missing }
}

// What can be known of a file without reading it. A program can put `modified` back, but not
// `changed`.
data Stamp { inode: Int, size: Int, modified: FileTime, changed: FileTime }

// `readings` counts the scans in a row that have read the file and found this stamp.
data Sighting { fingerprint: Fingerprint, stamp: Stamp? = none, readings: Int = 0 }

const pause = 500ms

// Two saves within one tick of the disk's clock can leave the same stamp, and a tick may last 2 s.
// So a file is read in each scan until its stamp is older than that.
const readings_to_settle = 2s.ms() / pause.ms() + 2

fn sight(path: Path, earlier: Sighting?) -> Sighting {
  stamp = file_details.metadata(path, follow: true).map(found => {
    Stamp { inode: found.inode, size: found.size, modified: found.modified, changed: found.changed }
  })

  var readings = 0
  if earlier is some(last) and last.stamp == stamp {
    if last.readings >= readings_to_settle { return last }
    readings = last.readings
  }

  Sighting {
    fingerprint: fingerprint_of(file_changes.snapshot(path)),
    stamp,
    readings: readings + 1,
  }
}

fn scan(folder: Path, earlier: Map<Text, Sighting>) -> Map<Text, Sighting> {
  var sightings = Map<Text, Sighting>()
  for name in game.level_names(folder) {
    sightings[name] = sight("{folder}/{name}", earlier.get(name)) catch e {
      Sighting { fingerprint: :unreadable(e.reason) }
    }
  }

  sightings
}
