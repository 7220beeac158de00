import io
import system { FakeDisk }
import extra/tui { Frame }
import ./backlog { Backlog, Jobs }
import ./figures { Report }
import ./physics { standard }
import ./samples { flat, gap, heavy, level_text, physics_text, quarry }

with Fs, Disk, FileInfo, FileControl = FakeDisk.new(), Backlog = Jobs {}

// Nothing works on the backlog here, so a line is only worked out when the test says.
type Screen { overview: Overview, session: ui.Session }

fn open(levels: [(Text, Text)], physics: Physics = standard) -> Screen {
  io.make_folders("game")
  io.save("game/game.physics", physics_text(physics))
  for (name, text) in levels { io.save("game/{name}.json", text) }
  Screen { overview: Overview.open("game"), session: ui.Session.new((80, 24)) }
}

fn three_levels() -> List<(Text, Text)> {
  [("flat", level_text(flat)), ("gap", level_text(gap)), ("quarry", level_text(quarry()))]
}

fn Screen.frame(edit self) -> Frame {
  @session.render((edit provider) => with ui.View = edit provider { show(edit @overview) })
}

fn Screen.press(edit self, keys: Str) -> Text {
  @session.send_keys(keys)
  @frame().text()
}

fn Screen.work_out(edit self, count: Size = 100) -> Text {
  for job in @overview.jobs().first_items(count) { @overview.accept(Report.new(job)) }
  @frame().text()
}

test "the table fits a standard terminal, and levels with losses stand out" {
  var screen = open(three_levels(), heavy)
  expect screen.work_out().lines()[..6].map(line => Text() + line.trim_end()) == [
    "game  gravity 44 speed 180 jump 500 spring 720",
    "1 level can't be finished",
    "  Level                 Exit in Tight jumps Safe pickups Links lost New problems",
    "  flat.json               1.2 s           0       0 of 0          0            0",
    "× gap.json                1.4 s           0       0 of 0          1            0",
    "× quarry.json          no route                   0 of 5         16           12",
  ]
  expect screen.frame().runs()[3..6].map(runs => runs.all(run => run.style.color == :magenta))
    == [false, true, true]
}

test "a line that isn't worked out says so, and the headline doesn't reassure until all are" {
  var screen = open(three_levels())
  expect screen.press("").count("not worked out yet") == 3
  partial = screen.work_out(2)
  expect partial.count("not worked out yet") == 1
  expect partial.contains("0 levels can't be finished so far, with 1 not worked out")
  expect screen.work_out().contains("Every level can be finished")
}

test "the list scrolls to show the chosen level, and stops at its ends" {
  var screen = open(List.filled_by(50, number => (number.zero_pad(2), level_text(flat))))
  for number in 0..50 {
    expect ui.highlighted_text(screen.frame()).trim().starts_with("{number.zero_pad(2)}.json")
    _ = screen.press(if number % 2 == 0 { "j" } else { "\x1b[B" })
  }

  expect screen.press("").contains("50/50 49.json")
  expect screen.press("\x1b[5~\x1b[Ak").contains("38/50 37.json")
  expect screen.press("\x1b[5~".repeat(5)).contains("1/50 00.json")
}

test "a long name is cut short in the table, and given in full below it" {
  name = "the-second-cave-under-the-old-quarry"
  var screen = open([(name, level_text(flat))])
  text = screen.work_out()
  expect text.contains("…     1.2 s") and text.contains("1/1 {name}.json")
}

test "a folder with no levels says so" {
  var screen = open(if each(true, false) { [] } else { [("notes", "hello")] })
  expect screen.press("jk\r").contains("There are no levels in this folder")
}

test "every line follows a dial at once, in sight of the panel, and Esc puts the physics back" {
  var screen = open(three_levels())
  before = screen.work_out()
  turned = screen.press("gll")
  expect turned.contains("gravity  44  (was 40)") and turned.count("not worked out yet") == 3
  expect screen.work_out()
    .contains("× quarry.json          no route                   0 of 5         16           12")
  _ = screen.press("\x1b")
  expect screen.work_out() == before
}

test "the panel has a level's keys, and Enter keeps the change as unsaved work" {
  var screen = open(three_levels())
  expect screen.press("g+j-jlkkkh\t\t\x1b[Z").contains("2/3 gap.json")
  expect screen.press("\r").contains("game*  gravity 41 speed 179 jump 510 spring 710")
  expect screen.press("g" + "h".repeat(21)).contains("The gravity has to be from 1 to 999.")
  expect screen.press("\x1b").contains("gravity 41")
}
