import io
import system { FakeDisk }
import ./arcs
import ./document { Document }
import ./level { Cell }
import ./network { Link }
import ./physics { Physics, standard }
import ./samples { Sketch, Tuning, flat, heavy, level_text, quarry, raise_jump, try_high_jump }
import ./screens { Screen }

with Fs, Disk, FileInfo, FileControl = FakeDisk.new()

fn open(picture: [Text], size: (Int, Int) = (80, 24), physics: Physics = standard) -> Screen {
  io.save("level.json", level_text(picture, physics))
  Screen.new(:level(App.new(Document.open("level.json"))), size)
}

fn Screen.picture(self) -> List<Text> { @app().level().picture() }

test "each number key places its tile at the cursor" {
  var screen = open(["......", "S....E"])
  expect screen.press("l1l2l3l4").contains("St▒▒╥╥▲▲??Ex")
  _ = screen.press("0k5l6")
  expect screen.picture() == ["....SE", ".#=^.."]
}

test "a refused edit says why, until the next key" {
  var screen = open(["S.E"])
  expect screen.press("1").contains("The start is there")
  expect not screen.press("l").contains("The start is there")
}

test "the cursor stays in the level, which scrolls to show it" {
  var screen = open(["S" + ".".repeat(98) + "E"])
  expect not screen.press("hjk").contains("Ex")
    and screen.app().cursor == Cell { column: 0, row: 0 }
  _ = screen.press("L".repeat(30))
  expect ui.highlighted_text(screen.frame()).trim() == "Ex"
}

const course: List<Text> = [
  "o...................",
  "##..................",
  "....................",
  "....................",
  "....................",
  "S....o............E.",
  "###.###.....########",
  "###.###.....########",
  "###.###.....########",
  "###o###.....########",
  "#######.....########",
]

// The color of the first run on the screen that has this text.
fn Screen.color_of(edit self, text: Str) -> tui.Color? {
  @frame().runs().flat_map(runs => runs).first_where(run => run.text.contains(text))?.style.color
}

test "ledges and pickups are colored, and summed up in words" {
  var screen = open(course)
  text = screen.press("")
  expect text.contains("██████ ⡇██████          ▓▓▓▓▓▓▓▓▓▓▓▓██▓▓")
  expect text.contains("1 tight jump  5/6 ledges reached  1 pit  1/3 pickups safe")
  expect screen.color_of("▒▒▒▒") == :numbered(244) and screen.color_of("▓▓▓▓") == :yellow
  expect screen.color_of("▚▚") == :red and screen.color_of("()") == :green
}

test "each pickup is judged by itself, so two can be safe though no run takes both" {
  picture: List<Text> =
    ["...S...", ".#####.", "o#####o"] + List.filled(3, ".#####.") + ["...E...", "#######"]
  var screen = open(picture)
  text = screen.press("")
  expect text.contains("Exit in 1.6 s") and text.contains("0 pits  2/2 pickups safe")
}

test "the findings follow each edit" {
  var screen = open(course)
  expect not screen.press("LLj1").contains("tight jump")
  expect screen.press("0").contains("1 tight jump")
}

test "the line under the map describes what's at the cursor" {
  var screen = open(course)
  expect screen.press("").contains("0,5 start. The ledge 0-2,5 is reachable")
  expect screen.press("lllJ").contains("3,0 platform. The ledge 3,1 is a pit with no way out")
  expect screen.press("k").contains("3,1 pickup: a trap, with no way on to the exit")
}

test "it says why there's no route" {
  var screen = open(["S.#.E", "#####"])
  expect screen.press("").contains("No route to the exit")
  expect screen.press("j0").contains("The start has no ground")
}

// The colors of the arcs on the screen.
fn Screen.arc_colors(edit self) -> Set<tui.Color> {
  runs = @frame().runs().flat_map(row => row)
  Set.of(
    runs
      .filter(run => run.text.char_list().any(char => char is '⠁'..='⣿'))
      .map(run => run.style.color)
  )
}

test "arcs are drawn for guidance, for links, and for the tight jumps that the level needs" {
  var screen = open(course)
  expect screen.arc_colors() == Set.of([tui.Color.numbered(244), :cyan, :yellow])
}

test "the arcs stay with the last spot while the cursor is in the air" {
  var screen = open(course)
  _ = screen.press("llkkl")
  expect screen.app().anchor == Cell { column: 2, row: 5 }
  _ = screen.press("ljj")
  expect screen.app().anchor == screen.app().cursor
}

// If the cursor is on a standing spot, that's where the arcs start.
fn Screen.has_arcs_at_cursor(self) -> Bool {
  @app().survey().network.ledge_at(@app().cursor) is none or @app().anchor == @app().cursor
}

test "whatever makes the cursor's cell a standing spot, the arcs start there" {
  var screen = open(["S.#E.", "#####"])
  _ = screen.press(each("ll4", "ll5", "l1hlu", "ll0uhlU", ">L<", "+kL-"))
  expect screen.app().survey().network.ledge_at(screen.app().cursor) is not none
  expect screen.has_arcs_at_cursor()
}

test "the arcs move to the cursor when an edit leaves it standing" {
  var screen = open(["......", "S.#..E", "######"])
  expect screen.press("ll0\t").contains("2,1 → 1,1: walk left")
}

test "Tab goes through the spot's links one at a time, and another key leaves them" {
  var screen = open(course)
  expect screen.press("Ll\t").contains("6,5 → 5,5: walk left, takes 1 pickup")
  expect screen.arc_colors().size <= 1
  while not screen.press("\t").contains("→ 12,5") {}
  expect screen.press("").contains("tight: a window of 3 ticks")
  expect screen.arc_colors() == Set.of([tui.Color.yellow])
  expect not screen.press("\x1b[Z").contains("→ 12,5") and not screen.press("k").contains("→")
}

test "a walk onto a spring is tight if holding on too long bounces the hero to its death" {
  (speed, described) =
    each((180, "0,1 → 1,1: walk right"), (220, "0,1 → 1,1: walk right, tight: a window of 3 ticks"))

  picture: List<Text> = List.filled(3, ".....") + ["S.^.E", "#=###"]
  var screen = open(picture, physics: Physics { ..standard, speed })
  expect screen.press("\t").lines()[21].trim_end() == described
}

test "Tab says so if there's no link" {
  var screen = open(["S#E", "###"])
  expect screen.press("\t").contains("No move from 0,1 gets anywhere")
}

test "with the pen down, the cursor paints each tile that it passes, but not the exit" {
  var screen = open(["S...E...."])
  expect screen.press("l3 L").contains("The exit is there")
  expect screen.press("0l").contains("[pen down: empty]")
  expect not screen.press(" h").contains("pen down")
  expect screen.picture() == ["S^^^E^..."]
}

test "undo and redo go through the edits, and a new edit ends the redoing" {
  var screen = open(["S...E"])
  _ = screen.press("l11l3uuU")
  expect screen.picture() == ["S#..E"]
  expect screen.press("4U").contains("nothing to redo") and screen.picture() == ["S#o.E"]
  expect screen.press("uuu").contains("nothing to undo") and screen.picture() == ["S...E"]
}

test "the cursor comes back inside a level that shrinks" {
  var screen = open(["S.E"])
  _ = screen.press(">+Lk1")
  expect screen.picture() == ["...#", "S.E."]
  _ = screen.press(each("<-", "uuu"))
  expect screen.picture() == ["S.E"] and screen.app().cursor == Cell { column: 2, row: 0 }
}

// A step three tiles high, which the standard jump just makes.
const step_up: List<Text> = ["......", "......", "..o..E", "..####", "..####", "S.####", "######"]

const weaken_jump = "gjjhhhhh"

test "turning a dial lists what's lost, and marks the ledge that's put out of reach" {
  var screen = open(step_up)
  text = screen.press(weaken_jump)
  for line in [
    "jump    450  (was 500)",
    "the exit is out of reach",
    "ledge 2-4,4 is out of reach",
    "pickup 2,4 isn't safe",
    "× 0,1→2,4 jump 2 right",
    "××××××██",
  ] {
    expect text.contains(line)
  }
}

test "the line under the map says what a lost link took" {
  var screen = open(["o##", ".##", "o##", ".##", "S.E", "###"])
  text = screen.press("gjjhhh\t\t")
  expect text.contains("2 links lost")
  expect text.contains("Lost: 0,1 → 0,1: jump straight up, takes 2 pickups")
}

test "a new pit is listed" {
  var screen = open(["......", "......", "S...E.", "##.###", "##.###", "##.###", "######"])
  expect screen.press(weaken_jump).contains("ledge 2,1 is now a pit")
}

test "every lost link can be scrolled to, and is drawn as it was" {
  var screen = open(course, (80, 16))
  _ = screen.press("gjhhhhhh")
  losses = screen.app().design.change?.losses else panic("nothing changed")
  expect losses.lost.links.size > 16
  var seen = List<Text>()
  for _ in 0..losses.finding_count() {
    _ = screen.press("\t")
    seen.append(
      ui.highlighted_text(screen.frame()).lines().map(line => Text() + line.trim_prefix("× "))
    )
  }

  expect losses.lost.links.all(link => seen.has("{link.from}→{link.to} {link.move}"))
  _ = screen.press("\x1b[5~")
  expect screen.app().chosen_finding() is some(:lost_link(_, _))
    and screen.arc_colors().has(:magenta)
}

test "a lost link is dotted along the path that it had, and marked if nothing stands in for it" {
  var screen = open(course)
  _ = screen.press("gjhhhhhh")
  losses = screen.app().design.change?.losses else panic("nothing changed")
  expect 0 < losses.lost.severed_count < losses.lost.links.size
  for _ in 0..losses.finding_count() {
    text = screen.press("\t")
    some(:lost_link(link, is_severed)) = screen.app().chosen_finding() else continue
    expect text.contains("{if is_severed { "×" } else { " " }} {link.from}→{link.to} ")
    drawn = arcs.to_draw(screen.app())
    expect drawn.all(arc => arc.stroke is :dotted)
    last = drawn.last()?.trail.last() else panic("nothing is drawn")
    expect match link.to {
      :spot(cell) => last == physics.Hero.at(cell)
      :exit => last.phase is :finished
    }
  }
}

// With less gravity, the climb under these spikes is made only by its old buttons.
const thorns: List<Text> = ["..^^.", "...^.", "S...E", "#.###"]

const page_down = "\x1b[6~"

test "links that still work come last, under a heading that stays in sight, and are faint" {
  var screen = open(quarry(), (80, each(16, 24, 70)))
  expect screen.press("gll").contains("Old buttons still work: 14 links")
  losses = screen.app().design.change?.losses else panic("nothing changed")
  var seen = List<Link>()
  for _ in 0..losses.finding_count() {
    (above, below) = screen.press("\t").cut_text("Old buttons still work: 14 links")
    expect below is not none
    match screen.app().chosen_finding() {
      some(:lost_link(link, _)) => expect above.contains(" {link.from}→{link.to} {link.move}")
      some(:working_link(link, _)) => {
        line = "{link.from}→{link.to} {link.move}"
        expect below?.contains(" {line}") == true and screen.color_of(" {line}") == :numbered(244)
        expect ui.highlighted_text(screen.frame()).contains(line)
          and screen.app().cursor == link.from
        seen.push(link)
      }
      else => {}
    }
  }

  expect seen == losses.working.links
}

test "the page keys reach the links that still work, even with one row for the list" {
  var screen = open(quarry(), (80, each(15, 24)))
  _ = screen.press("gll" + page_down.repeat(6))
  some(:working_link(link, _)) = screen.app().chosen_finding() else panic("it isn't chosen")
  expect ui.highlighted_text(screen.frame()).contains("{link.from}→{link.to} {link.move}")
}

test "there's no second heading if no link still works" {
  var screen = open(quarry())
  text = screen.press(try_high_jump)
  expect text.contains("│4 links lost") and not text.contains("still work")
}

test "a link that still works keeps its mark, but isn't counted as lost" {
  var screen = open(thorns)
  text = screen.press("ghhhh")
  expect text.contains("× no other jump") and text.contains("Old buttons still work: 1 link ")
  expect screen.color_of("× 0,1→2,1 climb 2 right") == :numbered(244)
  expect not text.contains("link lost") and not text.contains("links lost")
}

test "the chosen link is said to still work, and drawn along the path that its buttons take now" {
  var screen = open(quarry())
  _ = screen.press("gll")
  losses = screen.app().design.change?.losses else panic("nothing changed")
  var described = List<Text>()
  for _ in 0..losses.finding_count() {
    status = screen.press("\t").lines()[21].trim_end() + ""
    some(:working_link(link, _)) = screen.app().chosen_finding() else continue
    expect status.starts_with("Still works: {link.from} → {link.to}: {link.move}")
    expect not status.contains("tight")
    described.push(status)

    var path: List<physics.Hero> = [physics.Hero.at(link.from)]
    for tick, input in link.inputs {
      path.push(screen.app().design.world().step(path[tick], input))
    }

    expect arcs.to_draw(screen.app()).map(arc => (arc.stroke, arc.trail)) == [(:solid, path)]
    expect screen.arc_colors() == Set.of([tui.Color.numbered(244)])
  }

  expect described.size == 14 and described.has("Still works: 2,5 → 8,5: leap 6 right")
}

test "both headlines say that no link is lost if the only links in the list still work" {
  var screen = open(flat)
  text = screen.press("glllll")
  expect text.contains("spring 720  No link is lost") and text.contains("│No link is lost")
  expect text.contains("Old buttons still work: 3 links")
}

test "both headlines warn if something is put out of reach, though no link is lost" {
  var screen = open(thorns)
  text = screen.press("ghhhh")
  expect text.contains("the exit is out of reach") and text.contains("ledge 2-3,1 is out of reach")
  expect text.contains("spring 720  2 new problems") and text.contains("│2 new problems")
  expect not text.contains("No link is lost")
  runs = screen.frame().runs().flat_map(row => row)
  expect not runs.any(run => run.text.contains("new problems") and run.style.color == :green)
}

test "the headline only reassures if there's nothing worse in the list than a link that works" (
  sketch: Sketch,
  tuning: Tuning,
) {
  var screen = open(sketch.level().picture())
  screen.app().propose_physics(tuning.physics())
  change = screen.app().design.change else return
  is_harmless = List
    .filled_by(change.losses.finding_count(), index => change.losses.finding(index))
    .all(finding => finding is :working_link(_, _))
  lines = screen.press("").lines().map(line => Text() + line)
  expect lines.count(line => line.contains("No link is lost")) == if is_harmless { 2 } else { 0 }
}

test "turning a dial drops the chosen loss, and an edit drops the chosen link" {
  var screen = open(step_up)
  expect screen.press(weaken_jump + "\t\t\t\tlll").contains("jump    480")
  expect screen.app().chosen_finding() is none
  expect screen.press("\x1b").contains("jump 500") and screen.press("\t").contains("→")
  expect not screen.press("+").contains("→")
}

test "the panel opens with no loss chosen, whatever was chosen last time" {
  var screen = open(step_up)
  expect screen.press(weaken_jump + "\t\t\t\t").contains("Lost: ")
  expect not screen.press("\r").contains("Lost: ") and not screen.press("g").contains("Lost: ")
}

test "Esc puts the physics back, and Enter keeps it as one step to undo" {
  var screen = open(step_up)
  _ = screen.press(weaken_jump + "\x1b")
  expect screen.press("u").contains("nothing to undo") and screen.press("").contains("jump 500")
  kept = screen.press(weaken_jump + "\r")
  expect kept.contains("jump 450") and kept.contains("links lost") and not kept.contains("Physics")
  expect screen.press("u").contains("jump 500") and screen.press("g").contains("500  (was 450)")
  _ = screen.press("\x1b")
  expect screen.press("U") == kept
  expect not screen.press("c").contains("lost") and screen.press("").contains("jump 450")
}

test "undoing a stronger jump lists what that loses, and so does redoing it" {
  var screen = open(quarry(), (80, 80))
  raised = screen.press(raise_jump)
  expect screen.press("u").contains("jump 500 spring 720  39 links lost")
  panel = screen.press("g")
  for line in [
    "jump    500  (was 580)",
    "ledge 16-19,1 is now a pit",
    "pickup 17,1 isn't safe",
    "Old buttons still work: 9 links",
  ] {
    expect panel.contains(line)
  }

  _ = screen.press("\x1b")
  expect screen.press("U") == raised and raised.contains("jump 580 spring 720  4 links lost")
}

test "undoing an edit keeps the physics and its list" {
  var screen = open(quarry())
  screen.app().propose_physics(heavy)
  listed = screen.app().design.change?.losses
  _ = screen.press("\rllll1")
  expect screen.app().level().tile(Cell { column: 5, row: 5 }) is :platform
  expect screen.press("u").contains("gravity 44 speed 180 jump 500 spring 720  16 links lost")
  expect screen.app().design.change?.losses == listed
}

test "Esc drops a proposal, and lists nothing" {
  var screen = open(quarry())
  expect screen.press(try_high_jump).contains("jump 580")
  text = screen.press("\x1b")
  expect text.contains("jump 500")
    and not text.contains("lost")
    and screen.app().design.change is none
}

test "each change is compared with the physics just before it" {
  var screen = open(step_up)
  expect screen.press(weaken_jump + "\rg").contains("(was 500)")
  expect screen.press("jj+").contains("451  (was 450)")
}

test "a second change keeps its own comparison through an edit, an undo and a redo" {
  var screen = open(step_up)
  _ = screen.press(weaken_jump + "\rgjj++\r")
  expect screen.press(each("k4", "k4u", "k4uU", "uU", "cu", "g+-\r") + "g")
    .contains("452  (was 450)")
}

test "a dial stops at the end of its range" {
  var screen = open(step_up)
  expect screen.press("g" + "h".repeat(20)).contains("The gravity has to be from 1 to 999.")
  expect screen.press("--").contains("gravity 1 ")
}

// Lets so many ticks go by, and returns the text on the screen.
fn Screen.watch(edit self, ticks: Int) -> Text {
  for _ in 0..ticks {
    @session.advance(1s / ticks_per_second)
    _ = @frame()
  }

  @frame().text()
}

test "p replays the route a tick at a time, and can be paused and stepped" {
  var screen = open(["S..E", "####"])
  expect screen.press("p").contains("Tick 0/")
  expect screen.watch(2).contains("x 860  y 1000  right")
  _ = screen.press(" ")
  expect screen.watch(5).contains("Tick 2/") and screen.press("h").contains("Tick 1/")
  _ = screen.press(" ")
  expect screen.watch(30).contains("at the exit") and screen.press("").contains("@Ex")
  expect screen.press("\x1b").contains("0,1 start")
}

test "on a pickup, p replays the route through it, and with a link chosen, that link" {
  var screen = open(["o.S.E", "#####"])
  _ = screen.press("hhp")
  expect screen.watch(12).contains("x 500 ")
  _ = screen.press("q\tp")
  expect screen.watch(12).contains("x 1500  y 1000  landed")
}

test "p says so if there's nothing to replay" {
  var screen = open(["So#E", "####"])
  expect screen.press("p").contains("There's no route to the exit.")
  expect screen.press("lp").contains("No route takes this pickup to the exit.")
}

test "? shows all of the help on a standard terminal, until the next key" {
  var screen = open(course)
  expect screen.press("").contains("? help")
  help = screen.press("?")
  expect help.contains("move the cursor") and help.contains("put out of reach")
  expect not help.contains("…") and not screen.press("1").contains("move the cursor")
  expect screen.picture() == course
}

const every_key = [
  "h", "j", "k", "l", "H", "J", "K", "L", "0", "1", "2", "3", "4", "5", "6", " ", "<", ">", "+",
  "-", "u", "U", "g", "c", "p", "r", "s", "y", "?", "\t", "\r", "\x1b", "\x1b[Z", "\x1b[5~",
  "\x1b[6~",
]

type Choices = List<u8> where it.size <= 60

test "any keys on a screen of any size leave the cursor in the level, and can all be undone" (
  choices: Choices,
  columns: u8,
  rows: u8,
) {
  var screen = open(step_up, (Int(columns) % 100, Int(rows) % 30))
  original = copy screen.app().design.world()
  for choice in choices {
    _ = screen.press(every_key[choice % every_key.size])
    _ = screen.watch(1)
    expect screen.app().level().has(screen.app().cursor) and screen.has_arcs_at_cursor()
  }

  _ = screen.press("\x1b")
  while not screen.app().earlier.is_empty() { _ = screen.press("u") }
  expect screen.app().design.world() == original
}

test "every solid arc ends at rest or in the exit, from any spot" (sketch: Sketch) {
  var screen = open(sketch.level().picture())
  for spot in screen.app().survey().network.ledges.flat_map(ledge => ledge.spots()) {
    screen.app().anchor = spot
    for arc in arcs.to_draw(screen.app()).filter(arc => arc.stroke is :solid) {
      last = arc.trail[arc.trail.size - 1]
      expect last.phase is :finished or last == physics.Hero.at(last.cell())
    }
  }
}

test "the cursor and the arcs stay at the loss that was looked at, ready to mend it" {
  var screen = open(step_up)
  _ = screen.press(weaken_jump + "\t\t\r")
  expect screen.app().cursor == Cell { column: 2, row: 4 }
    and screen.app().anchor == screen.app().cursor
}
