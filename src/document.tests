import file_details
import system { FakeDisk }
import ./samples { flat, gap, level_text }

with Fs, Disk, FileInfo, FileControl = FakeDisk.new()

// How boss.json leads to the level, which is in drafts/v2.json unless it's a plain file.
type Way = plain_file | link | absolute_link | chain_of_links | through_linked_folder

// What a teammate does while I have the level open.
type Meanwhile = nothing | edits_it | removes_draft | removes_name | replaces_name | repoints_name

fn make_level(folder: Path, way: Way) {
  draft: Path = "{folder}/drafts/v2.json"
  io.make_folders("{folder}/drafts")
  io.save(draft, level_text(flat))
  match way {
    :plain_file => io.save("{folder}/boss.json", level_text(flat))
    :link => file_details.make_symlink("drafts/v2.json", "{folder}/boss.json")
    :absolute_link => file_details.make_symlink(draft, "{folder}/boss.json")
    :chain_of_links => {
      file_details.make_symlink("../drafts/v2.json", "{folder}/drafts/latest")
      file_details.make_symlink("drafts/latest", "{folder}/boss.json")
    }
    :through_linked_folder => {
      file_details.make_symlink("drafts", "{folder}/new")
      file_details.make_symlink("new/v2.json", "{folder}/boss.json")
    }
  }
}

fn interfere(folder: Path, meanwhile: Meanwhile) {
  name: Path = "{folder}/boss.json"
  if meanwhile is :removes_name | :replaces_name | :repoints_name { io.remove(name) }
  if meanwhile is :repoints_name { file_details.make_symlink("drafts/v3.json", name) }
  if meanwhile is :edits_it | :replaces_name | :repoints_name { io.save(name, level_text(gap)) }
  if meanwhile is :removes_draft { io.remove("{folder}/drafts/v2.json") }
}

// Saves an edit, with a yes to overwriting, and returns whether that was asked.
fn save_edit(take opened: Document) -> Bool {
  edited =
    Survey.new(World { level: Level.from_picture(["S.E", "###"]), physics: physics.standard })
  opened.save(edited) catch io.Error { reason: :changed, .. } {
    opened.overwrite(edited)
    return true
  }

  false
}

// What each name holds, and whether it's a link.
fn contents(folder: Path) -> List<(Snapshot, Bool)> {
  ["boss.json", "drafts/latest", "drafts/v2.json", "drafts/v3.json"].map(name => {
    path = folder.inside(name) else panic("it's a path")
    (file_changes.snapshot(path), file_details.metadata(path, follow: false)?.kind == :link)
  })
}

test "a level from a folder's listing is saved just as one that's opened by name" {
  (way, meanwhile) = (each(Way.all), each(Meanwhile.all))
  make_level("/here/named", way)
  make_level("/here/listed", way)
  (by_name, (from_listing, _)) =
    (Document.open("/here/named/boss.json"), read_level("/here/listed", "boss.json"))
  interfere("/here/named", meanwhile)
  interfere("/here/listed", meanwhile)
  expect save_edit(from_listing) == save_edit(by_name)
  expect contents("/here/listed") == contents("/here/named")
  expect level_file.decode(io.read("/here/listed/boss.json")).world.level.picture()
    == ["S.E", "###"]
}

test "a link that's made to lead out of the folder isn't saved through" {
  make_level("game", :link)
  (opened, _) = read_level("game", "boss.json")
  if each(true, false) { io.save("outside.json", level_text(flat)) }
  before = file_changes.snapshot("outside.json")
  io.remove("game/boss.json")
  file_details.make_symlink("../outside.json", "game/boss.json")
  expect save_edit(opened) fails io.Error { reason: :denied, .. }
  expect file_changes.snapshot("outside.json") == before
}
