import io
import json
import system { FakeDisk }
import ./backlog { Backlog, Jobs }
import ./figures { Report }
import ./level_file
import ./physics { standard }
import ./samples {
  Levels, Sketch, Tuning, flat, gap, heavy, level_text, make_game, physics_text, three_levels,
}
import ./screens { Screen }
import ./watch { Listings }

with Fs, Disk, FileInfo, FileControl = FakeDisk.new(), Backlog = Jobs {}, Watch = Listings {}

// Nothing works on the backlog here, so a line is only worked out when the test says.
fn open(physics: Physics? = standard, levels: Levels = three_levels()) -> Screen {
  make_game(physics, levels)
  Screen.new(:game(Overview.open("game")))
}

fn Screen.work_out(edit self, count: Size = 100) -> Text {
  for job in @overview().jobs().first_items(count) { @overview().accept(Report.new(job)) }
  @frame().text()
}

test "the table fits a standard terminal, and levels with losses stand out" {
  var screen = open(heavy)
  expect screen.work_out().lines()[..6].map(line => Text() + line.trim_end()) == [
    "game  gravity 44 speed 180 jump 500 spring 720",
    "1 level can't be finished",
    "  Level                 Exit in Tight jumps Safe pickups Links lost New problems",
    "  flat.json               1.2 s           0       0 of 0          0            0",
    "× gap.json                1.4 s           0       0 of 0          1            0",
    "× quarry.json          no route                   0 of 5         16           12",
  ]
  expect screen.frame().runs()[3..6].map(runs => runs.all(run => run.style.color == :magenta))
    == [false, true, true]
}

test "a line that isn't worked out says so, and the headline doesn't reassure until all are" {
  var screen = open()
  expect screen.press("").count("not worked out yet") == 3
  partial = screen.work_out(2)
  expect partial.count("not worked out yet") == 1
  expect partial.contains("0 levels can't be finished so far, with 1 not worked out")
  expect screen.work_out().contains("Every level can be finished")
}

test "files that can't be read are a warning, even before the levels are worked out" {
  var screen = open(levels: [("a", "hello"), ("b", ""), ("flat", level_text(flat))])
  expect screen.press("").lines()[1].trim_end()
    == "0 levels can't be finished so far, with 1 not worked out, 2 files can't be read"
  expect screen.frame().runs()[1][0].style.color == :red
  expect screen.work_out().lines()[1].trim_end() == "2 files can't be read"
}

test "the list scrolls to show the chosen level, and stops at its ends" {
  var screen = open(levels: List.filled_by(50, number => (number.zero_pad(2), level_text(flat))))
  for number in 0..50 {
    expect ui.highlighted_text(screen.frame()).trim().starts_with("{number.zero_pad(2)}.json")
    _ = screen.press(if number % 2 == 0 { "j" } else { "\x1b[B" })
  }

  expect screen.press("").contains("50/50 49.json")
  expect screen.press("\x1b[5~\x1b[Ak").contains("38/50 37.json")
  expect screen.press("\x1b[5~".repeat(5)).contains("1/50 00.json")
}

test "a long name is cut short in the table, and given in full below it" {
  name = "the-second-cave-under-the-old-quarry"
  var screen = open(levels: [(name, level_text(flat))])
  text = screen.work_out()
  expect text.contains("…     1.2 s") and text.contains("1/1 {name}.json")
}

test "a folder with no levels says so" {
  var screen = open(levels: if each(true, false) { [] } else { [("notes", "hello")] })
  expect screen.press("jk\r").lines()[1].trim_end() == "There are no levels in this folder"
}

test "every line follows a dial at once, in sight of the panel, and Esc puts the physics back" {
  var screen = open()
  before = screen.work_out()
  turned = screen.press("gll")
  expect turned.contains("gravity  44  (was 40)") and turned.count("not worked out yet") == 3
  expect screen.work_out()
    .contains("× quarry.json          no route                   0 of 5         16           12")
  _ = screen.press("\x1b")
  expect screen.work_out() == before
}

test "the panel has a level's keys, and Enter keeps the change as unsaved work" {
  var screen = open()
  expect screen.press("g+j-jlkkkh\t\t\x1b[Z").contains("2/3 gap.json")
  expect screen.press("\r").contains("game*  gravity 41 speed 179 jump 510 spring 710")
  expect screen.press("g" + "h".repeat(21)).contains("The gravity has to be from 1 to 999.")
  expect screen.press("\x1b").contains("gravity 41")
}

// Nothing watches the folder here either, so these keys come before it's followed.
test "Enter opens what the file holds now, or says why it can't" {
  var screen = open()
  io.save("game/flat.json", level_text(gap))
  io.save("game/gap.json", "hello")
  io.remove("game/quarry.json")
  expect screen.press("\r").contains("Exit in 1.4 s")
  _ = screen.press("q")
  expect screen.work_out().lines()[3].words().list().join(" ") == "flat.json 1.4 s 0 0 of 0 0 0"
  expect screen.press("j\r").contains("2/3 gap.json isn't a level")
  expect screen.press("j\r").contains("3/3 quarry.json isn't there any more")
}

test "a line's figures are those on the level's own screen" (
  sketch: Sketch,
  saved: Tuning,
  now: Tuning,
) {
  var screen = open(now.physics(), [("a", level_text(sketch.level().picture(), saved.physics()))])
  _ = screen.work_out()
  [:ready(figures)] = screen.overview().statuses() else panic("it isn't worked out")
  text = screen.press("\r")
  expect text.contains(" {figures.safe_pickups}/{figures.pickups} pickups safe")
  expect if figures.finish is some(finish) {
    tight = if finish.tight_jumps > 0 { ", {finish.tight_jumps} tight" } else { "  " }
    text.contains("Exit in {status_view.seconds(finish.ticks)}{tight}")
  } else {
    not text.contains("Exit in")
  }

  :in_level(app) = screen.overview().mode else panic("it didn't open")
  losses = app.design.change?.losses else {
    expect not figures.has_losses()
    return
  }

  listed = List.filled_by(losses.finding_count(), index => losses.finding(index))
  expect figures.lost_links == listed.count(finding => finding is :lost_link(_, _))
  expect figures.new_problems
    == listed.count(finding => finding is not :lost_link(_, _) | :working_link(_, _))
}

// My keys come in runs, so that a short list of steps gets as far as the questions.
const key_runs = ["\r", "q", "s", "y", "n", "sy", "r", "j", "k", "u", "g+\r", "g-\r", "lj0", "l4"]

type Gravity = Int where 99 <= it <= 101

type Step =
  | keys(u8)
  | finish_a_line
  | they_save_physics(Gravity)
  | they_save_level(Gravity)
  | they_spoil_physics
  | they_remove_physics
  | they_spoil_level
  | they_remove_level
  | scan
  | tick

// Most steps are mine.
type Steps = List<(u8, u8, Step)> where it.size <= 12

fn under(gravity: Gravity) -> Physics { Physics { ..standard, gravity } }
fn on_disk(name: Str) -> List<u8>? { Fs.files.get("game/{name}") }

fn saved_physics() -> Physics? {
  json.try_decode<Physics>(try on_disk("game.physics")?.utf8())
}

// `known` is each physics that I've had on my screen while game.physics held it.
fn Screen.press_and_check(edit self, key: Char, edit known: Set<Physics>) {
  (before, was_in_level) = (@press(""), @overview().mode is :in_level(_))
  (physics_file, physics, level_files) =
    (on_disk("game.physics"), saved_physics(), ["a.json", "b.json"].map(name => on_disk(name)))
  mine = @overview().shown_physics()
  _ = @press("{key}")

  for index, name in ["a.json", "b.json"] {
    if on_disk(name) == level_files[index] { continue }
    written = level_file.decode(on_disk(name) else panic("it has gone"))
    expect was_in_level and written.world.physics == saved_physics()
  }

  if on_disk("game.physics") != physics_file {
    expect saved_physics() == mine and (physics_file is none or physics is not none)
    expect key == if was_in_level or before.contains("(y/n)") { 'y' } else { 's' }
    is_agreed = before.contains("game.physics has changed since you read it")
    expect if physics is some(theirs) {
      known.has(theirs) or theirs == mine or is_agreed
    } else {
      true
    }
  }

  if saved_physics() == @overview().shown_physics() { known.add(@overview().shown_physics()) }
}

fn scan() { Watch.post(watch.list("game", Map()).0) }

// Lets the view's timer fall due.
fn Screen.tick(edit self) -> Text {
  _ = @frame()
  @session.advance(250ms)
  @frame().text()
}

fn Screen.tick_and_check(edit self, edit known: Set<Physics>) {
  (before, changes) = (copy @overview(), Fs.changes_tried)
  _ = @tick()
  expect Fs.changes_tried == changes
  if before.has_tuned_physics() or before.mode is :in_level(_) {
    expect @overview().shown_physics() == before.shown_physics()
  }

  if @overview().physics != before.physics {
    known.add(@overview().physics)
    return
  }

  for line in @overview().lines {
    earlier = before.lines.first_where(earlier => earlier.name == line.name) else continue
    if earlier.contents != line.contents { continue }
    expect line.status(before.physics) == earlier.status(before.physics)
  }
}

// Opening needs a game.physics that can be read.
fn lines_on_disk() -> List<Line> {
  io.make_folders("copy")
  for name in ["a.json", "b.json"] {
    if on_disk(name) is some(bytes) { io.save("copy/{name}", bytes) }
  }

  Overview.open("copy").lines
}

test "whatever we both do, levels are saved under the game's physics, and theirs isn't lost" (
  steps: Steps,
) {
  ledge: List<Text> = ["S..E", "####"]
  var screen = open(under(100), [("a", level_text(ledge)), ("b", level_text(ledge))])
  var known = Set.of([under(100)])
  for (first, second, step) in steps {
    for each_step in [Step.keys(first), :keys(second), step] {
      match each_step {
        :keys(choice) => for key in key_runs[choice % key_runs.size].chars {
          screen.press_and_check(key, edit known)
        }
        :finish_a_line => _ = screen.work_out(1)
        :they_save_physics(gravity) => io.save("game/game.physics", physics_text(under(gravity)))
        :they_save_level(gravity) => io.save("game/a.json", level_text(ledge, under(gravity)))
        :they_spoil_physics => io.save("game/game.physics", "hello")
        :they_remove_physics => io.remove("game/game.physics")
        :they_spoil_level => io.save("game/a.json", "hello")
        :they_remove_level => io.remove("game/a.json")
        :scan => scan()
        :tick => screen.tick_and_check(edit known)
      }
    }
  }

  // However out of date the earlier scans were, one more brings the overview up to date.
  scan()
  screen.tick_and_check(edit known)
  if screen.overview().mode is :in_level(_) { return }
  expect screen.overview().lines.map(line => (line.name, line.contents))
    == lines_on_disk().map(line => (line.name, line.contents))
  if screen.overview().mode is :choosing and not screen.overview().has_tuned_physics() {
    expect saved_physics() is none or saved_physics() == screen.overview().physics
  }
}

fn Screen.follow(edit self) -> Text {
  scan()
  @tick()
}

fn they_save(physics: Physics) { io.save("game/game.physics", physics_text(physics)) }

test "a panel with no dial turned follows the physics, and Esc doesn't bring the old one back" {
  var screen = open()
  _ = screen.press("g")
  they_save(heavy)
  text = screen.follow()
  expect text.contains("gravity  44") and not text.contains("(was")
  expect screen.press("\x1b").contains("game  gravity 44")
}

test "a turned dial stays, and a teammate's physics is taken up if I drop mine or it's the same" {
  var screen = open()
  (dials, key, top_line) = each(
    ("gl", "\x1b", "game  gravity 44"),
    ("gl", "\r", "game*  gravity 42"),
    ("gll", "\x1b", "game  gravity 44"),
    ("gll", "\r", "game  gravity 44"),
    // The dial is back at the saved value, but Esc goes to my earlier change.
    ("gl\rgh", "\x1b", "game*  gravity 42"),
  )

  before = Text() + screen.press(dials).lines()[0]
  they_save(heavy)
  text = screen.follow()
  expect text.lines()[0] == before and text.contains("Your unsaved physics stays")
  expect screen.press(key).starts_with(top_line)
}

test "a question keeps its physics, and what changed behind it is announced after the answer" {
  var screen = open()
  they_save(heavy)
  expect screen.press("s").contains("Overwrite it?")
  io.remove("game/gap.json")
  text = screen.follow()
  expect text.contains("Overwrite it?") and text.contains("gravity 40")
  expect not text.contains("gap.json")
  if each(true, false) {
    expect screen.press("y").contains("Saved game.physics.  gap.json has changed.")
    expect saved_physics() == standard and screen.follow().contains("game  gravity 40")
  } else {
    expect screen.press("n").contains("2 files have changed.")
    expect saved_physics() == heavy and screen.press("").contains("game  gravity 44")
  }
}

test "what changed behind r's question is announced after either answer" {
  var screen = open()
  expect screen.press("gl\rr").contains("drop your change")
  io.save("game/gap.json", level_text(flat))
  _ = screen.follow()
  expect screen.press(each("y", "n")).contains("gap.json has changed.")
}

test "a key that runs into a spoiled game.physics doesn't repeat the reason" {
  var screen = open()
  io.save("game/game.physics", "hello")
  expect screen.follow().contains("1/3 flat.json  can't read game.physics: ")
  expect screen.press(each("r", "s")).count("can't read game.physics") == 1
  they_save(standard)
  _ = screen.press("x")
  expect not screen.follow().contains("game.physics")
}

test "the status line says why the folder can't be listed" {
  var screen = open()
  io.rename("game", "elsewhere")
  expect screen.follow().contains("The folder can't be read: no such file or folder.")
}

test "a question doesn't hide that game.physics is gone" {
  var screen = open()
  io.remove("game/game.physics")
  _ = screen.follow()
  text = screen.press(each("s", "gl\rq"))
  expect text.lines()[21].trim_end() == "game.physics isn't there any more."
  expect text.lines()[22].contains("(y/n)")
}

test "a folder that never had game.physics isn't said to have lost it, and takes up a new one" {
  var screen = open(none)
  _ = screen.press("r")
  _ = screen.press("x")
  text = screen.follow()
  expect text.contains("game*  gravity 40") and not text.contains("game.physics")
  they_save(heavy)
  expect (if each(true, false) { screen.follow() } else { screen.press("r") }).contains(
    "game  gravity 44"
  )
  they_save(standard)
  expect screen.follow().contains("game  gravity 40")
}

type PhysicsStep =
  | turn(is_up: Bool, is_in_level: Bool)
  | read_again
  | read_again_in_level
  | refuse_to_save_in_level
  | they_save(Gravity)
  | they_remove

type PhysicsSteps = List<PhysicsStep> where it.size <= 12

// Whose physics is on the screen, by the rules in NOTES.md. `untuned` is what it was before I
// turned any dial.
data Ownership { shown: Physics, untuned: Physics, file: Physics?, has_had_file: Bool }

fn Ownership.take_up(edit self) {
  if @file is some(theirs) { (@shown, @untuned) = (theirs, theirs) }
}

fn Ownership.act(edit self, step: PhysicsStep) {
  match step {
    :turn(is_up, _) => @shown.gravity += if is_up { 1 } else { -1 }
    :read_again | :refuse_to_save_in_level => {}
    :read_again_in_level => @take_up()
    :they_save(gravity) => (@file, @has_had_file) = (under(gravity), true)
    :they_remove => @file = none
  }

  if @shown == @untuned or @shown == @file { @take_up() }
}

fn Screen.act(edit self, step: PhysicsStep) {
  match step {
    :turn(is_up, is_in_level) => {
      keys = if is_up { "g+\r" } else { "g-\r" }
      _ = @press(if is_in_level { "\r{keys}q" } else { "{keys}" })
    }
    :read_again => if @press("r").contains("(y/n)") {
      expect on_disk("game.physics") is not none
      _ = @press("n")
    }
    :read_again_in_level => _ = @press("\rrq")
    :refuse_to_save_in_level => _ = @press("\rsnq")
    :they_save(gravity) => they_save(under(gravity))
    :they_remove => io.remove("game/game.physics")
  }
}

test "however game.physics comes and goes, only physics that I've tuned stands in its way" (
  first_file: Gravity?,
  steps: PhysicsSteps,
) {
  file = first_file.map(gravity => under(gravity))
  var screen = open(file, [("a", level_text(["S..E", "####"], under(100)))])
  shown = file else under(100)
  var model = Ownership { shown, untuned: shown, file, has_had_file: file is not none }
  for step in steps {
    screen.act(step)
    model.act(step)
    text = screen.follow()
    expect screen.overview().physics == model.shown and saved_physics() == model.file
    unwrapped = text.words().list().join(" ")
    expect unwrapped.contains("isn't there any more") == (model.has_had_file and model.file is none)
    if model.shown == model.file { expect text.starts_with("game  ") }
    if model.shown != model.untuned { expect text.starts_with("game*") }
  }
}

test "a status line with much to say wraps, and loses none of it" {
  var screen = open()
  _ = screen.press("r")
  they_save(heavy)
  _ = screen.follow()
  io.remove("game/game.physics")
  expect screen.follow().lines()[21..23].map(line => Text() + line.trim_end())
    == ["Read the folder again.  game.physics has changed.  game.physics isn't there any", "more."]
}
