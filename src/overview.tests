import system { FakeDisk }
import ./figures { Figures, Finish }
import ./physics { standard }
import ./samples { flat, gap, heavy, high_jump, level_text, make_game, physics_text, quarry }

with Fs, Disk, FileInfo, FileControl = FakeDisk.new()

fn Overview.work_out(edit self) -> List<Figures> {
  for job in @jobs() { @accept(Report.new(job)) }
  @statuses().filter_map(status => if status is :ready(figures) { figures } else { none })
}

fn losses(all: [Figures]) -> List<(Int, Int)> {
  all.map(figures => (figures.lost_links, figures.new_problems))
}

test "the lines are the .json files directly in the folder, in order of name" {
  make_game()
  io.make_folders("game/old.json")
  for name in ["notes.json", "old.json/cave.json", "readme.txt"] {
    io.save(Path.inside("game", name) else panic("it's a path"), "hello")
  }

  overview = Overview.open("game")
  expect overview.lines.map(line => line.name)
    == ["flat.json", "gap.json", "notes.json", "quarry.json"]
  expect overview.statuses()[2] is :unreadable(reason) and reason.starts_with("isn't a level: ")
}

test "losses are measured from each level's saved physics to the game's" {
  make_game(heavy)
  var overview = Overview.open("game")
  all = overview.work_out()
  expect losses(all) == [(0, 0), (1, 0), (16, 12)] and overview.jobs().is_empty()
  expect all.map(figures => figures.has_losses()) == [false, true, true]
  expect all[2].finish is none and (all[2].safe_pickups, all[2].pickups) == (0, 5)

  io.save("game/gap.json", level_text(gap, heavy))
  overview = Overview.open("game")
  expect losses(overview.work_out()) == [(0, 0), (0, 0), (16, 12)]
}

test "figures aren't shown under other physics, or for a level that has been read again" {
  make_game()
  var overview = Overview.open("game")
  late = overview.jobs().map(job => Report.new(job))
  expect overview.work_out()[2].finish == Finish { ticks: 396, tight_jumps: 2 }
  overview.physics = high_jump
  expect overview.statuses() == [:pending, :pending, :pending]

  io.save("game/gap.json", level_text(flat))
  overview = Overview.open("game")
  for report in late { overview.accept(report) }
  expect overview.statuses().map(status => status is :pending) == [false, true, false]
}

test "small levels are worked out first, and one that was stopped isn't tried again" {
  make_game()
  io.save("game/big.json", level_text(quarry() + quarry()[17..]))
  var overview = Overview.open("game")
  expect overview.jobs().map(job => job.name)
    == ["flat.json", "gap.json", "quarry.json", "big.json"]
  overview.accept(Report.stopped(overview.jobs()[3]))
  expect overview.statuses()[0] is :stopped and overview.jobs().size == 3
}

test "with no game.physics, the first readable level's is an unsaved change, or else the standard" {
  io.make_folders("game")
  io.save("game/a.json", "hello")
  bare = Overview.open("game")
  expect bare.physics == standard and bare.has_unsaved_work()

  make_game(none)
  io.save("game/flat.json", level_text(flat, heavy))
  overview = Overview.open("game")
  expect overview.physics == heavy and overview.has_unsaved_work()
}

test "reading again keeps the choice, and the figures of the levels that are the same" {
  make_game()
  var overview = Overview.open("game")
  _ = overview.work_out()
  overview.choose(2)
  io.save("game/cave.json", level_text(flat))
  io.save("game/gap.json", level_text(gap, heavy))
  overview.reload()
  expect overview.jobs().map(job => job.name) == ["cave.json", "gap.json"] and overview.chosen == 3

  io.remove("game/quarry.json")
  overview.reload()
  expect overview.lines.size == 3 and overview.chosen == 2
}

test "reading again doesn't ask about unsaved physics that it would keep" {
  make_game(none)
  var overview = Overview.open("game")
  overview.reload()
  expect overview.mode is :choosing and overview.has_unsaved_work()

  overview.physics = heavy
  io.save("game/game.physics", physics_text(heavy))
  overview.reload()
  expect overview.mode is :choosing and not overview.has_unsaved_work()
}

fn scan() -> Listing { watch.list("game", Map()).0 }

test "following keeps the figures of the levels that are the same, and counts the others" {
  make_game()
  var overview = Overview.open("game")
  _ = overview.work_out()
  io.save("game/cave.json", level_text(flat))
  io.save("game/gap.json", level_text(gap, heavy))
  io.save("game/quarry.json", level_text(quarry()) + " ")
  io.remove("game/flat.json")
  overview.follow(scan())
  expect overview.jobs().map(job => job.name) == ["cave.json", "gap.json"]
  expect overview.changed_files == Set.of(["cave.json", "flat.json", "gap.json"])
}

test "a listing that's out of date doesn't bring back what it saw" {
  make_game()
  var overview = Overview.open("game")
  stale = scan()
  io.save("game/cave.json", level_text(flat))
  io.save("game/gap.json", level_text(flat))
  io.remove("game/quarry.json")
  overview.reload()
  statuses = overview.work_out()
  overview.follow(stale)
  expect overview.jobs().is_empty() and overview.work_out() == statuses
  expect overview.changed_files.is_empty()
}

test "a line that Enter couldn't open is mended, even if its file comes back as it was" {
  make_game()
  var overview = Overview.open("game")
  io.rename("game/flat.json", "flat.json")
  overview.open_chosen()
  io.rename("flat.json", "game/flat.json")
  overview.follow(scan())
  expect overview.lines[0].contents is :level(_)
}

test "while the folder can't be listed, the lines stay, and the reason is given" {
  make_game()
  var overview = Overview.open("game")
  io.rename("game", "elsewhere")
  overview.follow(scan())
  expect overview.lines.size == 3
  expect overview.folder_problem == :missing
  io.rename("elsewhere", "game")
  overview.follow(scan())
  expect overview.folder_problem is none and overview.changed_files.is_empty()
}
