// Follows README.md's examples, and looks for each line that it quotes, there and on the screen.
// Also checks that the lists in README.md and NOTES.md are laid out as lists.
import server/scenarios { HostProcess, read_file, start_command }
import ../main { with_machine }
import ../samples { quarry_file }
import ./helpers { press, quit, screen, start, table_of }

const readme: [u8] = embed "../../README.md"
const notes: [u8] = embed "../../NOTES.md"

const right = "\x1b[C"
const down = "\x1b[B"
const escape = "\x1b"

fn with_sample(scene: fn()) { with_machine([("levels/quarry.json", quarry_file)], scene) }

fn is_quoted(line: Str) -> Bool { readme.contains("\n    {line}\n") }

fn arguments_of_example(arguments: Str) -> Str {
  expect is_quoted("tmp/main {arguments}")
  arguments
}

fn press_as_shown(editor: HostProcess, keys: Str, lines: [Str]) {
  editor.type_text(keys)
  for line in lines {
    press(editor, "", line)
    expect is_quoted(line)
  }
}

test "the first look at the quarry goes as README.md says" with scenarios {
  with_sample(() => {
    editor = start(arguments_of_example("levels/quarry.json"))
    press_as_shown(editor, "", [
      "Exit in 13.2 s, 2 tight jumps  17/18 ledges reached  1 pit  3/5 pickups safe",
    ])

    press(editor, "p", "Tick ")
    press(editor, escape, "1,5 start")
    press_as_shown(editor, "g" + right + right, [
      "No route to the exit  9/18 ledges reached  1 pit  0/5 pickups safe",
      "16 links lost",
      "× no other jump joins those ledges",
      "the exit is out of reach",
      "ledge 33-37,5 is out of reach",
    ])

    press_as_shown(editor, "\t".repeat(13), [
      "Lost: 27,5 → 33,5: leap 6 right, tight: a window of 3 ticks",
    ])

    press_as_shown(editor, "\r" + right + down + "1", [
      "No route to the exit  11/18 ledges reached  1 pit  0/5 pickups safe",
    ])
    quit(editor, "qy")
    expect read_file("levels/quarry.json") == quarry_file.utf8()
  })
}

test "README.md's other examples open a new level, the panel and the overview" with scenarios {
  with_sample(() => {
    press(start(arguments_of_example("mine.json")), "", "1,1 start")
    press(start(arguments_of_example("levels/quarry.json --gravity 44")), "", "44  (was 40)")
    overview = start_command(arguments_of_example("levels --gravity 44"), has_terminal: true)
    _ = table_of(overview)
    expect is_quoted(screen(overview).lines()[..4].map(line => line.trim_end()).join("\n    "))
    press(overview, each("\r", escape), "Enter open")
  })
}

fn is_item_number(word: Str) -> Bool {
  word.strip_suffix(".") is some(digits) and digits.to_u64() is not none
}

test "README.md gives the five steps of a tick as five items" {
  text = readme.utf8() else panic("README.md isn't UTF-8")
  (_, some(rest)) = text.cut_text("In each tick:\n\n") else panic("no steps follow a blank line")
  lines = rest.cut_text("\n## ").0.lines()
  steps = lines.filter(line => is_item_number(line.cut(' ').0))
  beginnings = [
    "1. Left or right moves it",
    "2. Jump, on the ground",
    "3. In any other tick",
    "4. It moves sideways",
    "5. It dies",
  ]

  expect steps.size == 5
  for index, step in steps { expect step.starts_with(beginnings[index]) }

  // A step's other lines are indented under its words, and step 5's number is apart from the 0.
  expect lines.all(line => steps.has(line) or line.starts_with("   "))
  expect rest.contains("sets the upward speed to 0.\n5. ")
}

// A number or a dash that follows a sentence or a colon begins an item. A figure that ends a
// sentence, as in "from 40 to 44. The", follows an ordinary word.
fn has_buried_item(line: Str) -> Bool {
  var follows_sentence = false
  for word in line.words() {
    if follows_sentence and (word == "-" or is_item_number(word)) { return true }
    follows_sentence = word.ends_with(".") or word.ends_with(":")
  }

  false
}

expect has_buried_item("sets the upward speed to 0. 5. It dies")
expect has_buried_item("It has two limits: - Each pickup")
expect not has_buried_item("1. Turn gravity from 40 to 44. The ledges")

test "no item of a list in README.md or NOTES.md begins in the middle of a line" {
  page = each(readme, notes).utf8() else panic("it isn't UTF-8")
  expect page.lines().filter(has_buried_item) == []
}
