import system { FakeDisk }
import tasks

with Fs, Disk, FileInfo, FileControl = FakeDisk.new()

fn scan_times(count: Int, take sightings: Sightings = Map()) -> Sightings {
  for _ in 0..count { sightings = scan("game", sightings) }
  sightings
}

fn fingerprint_in(sightings: Sightings) -> Fingerprint? { sightings.get("a.json")?.fingerprint }

fn of_text(text: Str) -> Fingerprint { fingerprint_of(Snapshot { bytes: copy text.bytes }) }

// Putting a file in `Fs.files` leaves its times as they were.
test "a save that leaves the same stamp is noticed for two seconds, and then reading stops" {
  Fs.files["game/a.json"] = copy "old".bytes
  scans = each(1..=6)
  earlier = scan_times(scans)
  Fs.files["game/a.json"] = copy "new".bytes
  expect fingerprint_in(scan("game", earlier)) == of_text(if scans < 6 { "new" } else { "old" })
}

test "a later save is noticed, even with the same size and the time put back" {
  Fs.write_file("game/a.json", "old")
  earlier = scan_times(10)
  before = io.stat("game/a.json") else panic("it was just written")
  _ = tasks.sleep(5s)
  Fs.write_file("game/a.json", "new")
  file_details.set_times("game/a.json", before.modified, before.modified)
  expect io.stat("game/a.json") == before
  expect fingerprint_in(scan("game", earlier)) == of_text("new")
}

test "a level that's a link is followed to its file" {
  Fs.write_file("game/versions/1", "old")
  file_details.make_symlink("versions/1", "game/a.json")
  earlier = scan_times(10)
  Fs.write_file("game/versions/1", "newer")
  expect fingerprint_in(scan("game", earlier)) == of_text("newer")
  io.remove("game/versions/1")
  expect fingerprint_in(scan("game", earlier)) == :missing
}

test "a file that can't be read is tried again" {
  Fs.write_file("game/a.json", "old")
  file_details.chmod("game/a.json", 0)
  earlier = scan_times(10)
  expect fingerprint_in(earlier) == :unreadable(:denied)
  Fs.ignores_modes = true
  expect fingerprint_in(scan("game", earlier)) == of_text("old")
}
