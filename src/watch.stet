// Finds out what a game's folder holds, cheaply enough to do so again and again. It looks, and
// doesn't wait to be told, since a shared disk may not report a teammate's saves.
import cores
import file_changes { Snapshot }
import file_details
import io
import system { FileTime, FsError }
import tasks
import xxh
import ./game { Found }

// Tells whether two readings of a file found the same thing.
pub type Fingerprint = missing | unreadable(FsError) | hash(u64)

pub fn fingerprint_of(on_disk: Snapshot) -> Fingerprint {
  if on_disk.bytes is some(bytes) { :hash(xxh.xxh64(bytes)) } else { :missing }
}

pub type Levels = listed(Map<Text, Fingerprint>) | unlisted(FsError)

// What a scan found. It may be out of date when it's used, so it only says what to read again.
pub data Listing { physics: Found, levels: Levels }

pub shared port Watch = Listings { post, latest }

pub data Listings { last: Frozen<Listing>? = none }

fn Listings.post(edit self, take listing: Listing) { @last = Frozen.of(listing) }
fn Listings.latest(self) -> Frozen<Listing>? { @last }

// What can be known of a file without reading it. A program can put `modified` back, but not
// `changed`.
data Stamp { inode: Int, size: Int, modified: FileTime, changed: FileTime }

// `readings` counts the scans in a row that have read the file and found this stamp.
pub type Sighting { fingerprint: Fingerprint, stamp: Stamp? = none, readings: Int = 0 }

const pause = 500ms

// Two saves within one tick of the disk's clock can leave the same stamp, and a tick may last 2 s.
// So a file is read in each scan until its stamp is older than that.
const readings_to_settle = 2s.ms() / pause.ms() + 2

fn sight(path: Path, earlier: Sighting?) -> Sighting {
  stamp = file_details.metadata(path, follow: true).map(found => {
    Stamp { inode: found.inode, size: found.size, modified: found.modified, changed: found.changed }
  })

  var readings = 0
  if earlier is some(last) and last.stamp == stamp {
    if last.readings >= readings_to_settle { return last }
    readings = last.readings
  }

  Sighting {
    fingerprint: fingerprint_of(file_changes.snapshot(path)),
    stamp,
    readings: readings + 1,
  }
}

pub type Sightings = Map<Text, Sighting>

fn scan(folder: Path, earlier: Sightings) -> Sightings {
  var sightings = Sightings()
  for name in game.level_names(folder) {
    sightings[name] = sight("{folder}/{name}", earlier.get(name)) catch e {
      Sighting { fingerprint: :unreadable(e.reason) }
    }
  }

  sightings
}

// Returns what the folder holds, and what the next call needs in order to read less.
pub fn list(folder: Path, earlier: Sightings) -> (Listing, Sightings) {
  physics = game.look_at(game.physics_path(folder))
  sightings = scan(folder, earlier) catch e {
    return (Listing { physics, levels: :unlisted(e.reason) }, earlier)
  }

  levels = Map.of_pairs(sightings.map((name, sighting) => (name, sighting.fingerprint)))
  (Listing { physics, levels: :listed(levels) }, sightings)
}

// Posts a listing after each pause, until it's canceled. Other threads wait for the disk, so even
// one that has hung holds up no key.
pub fn work(folder: Path) {
  var earlier = Sightings()
  while tasks.sleep(pause) is :woke {
    (listing, sightings) = cores.without_blocking(() => list(folder, earlier)) catch _ { return }
    Watch.post(listing)
    earlier = sightings
  }
}
