// Levels, games and keys for the tests, drawn by hand or generated.
import io
import json
import ./level { Cell, Level, Tile }
import ./level_file
import ./physics { Physics, World, standard }
import ./survey { Survey }

pub fn at(column: Int, row: Int) -> Cell { Cell { column, row } }

// The picture with open sky above it.
pub fn outdoors(picture: [Text], physics: Physics = standard) -> World {
  sky = List.filled(8, ".".repeat(picture[0].size))
  World { level: Level.from_picture(sky + picture), physics }
}

pub const quarry_file: [u8] = embed "../levels/quarry.json"

// The picture of the sample level.
pub fn quarry() -> List<Text> { level_file.decode(quarry_file).world.level.picture() }

pub const flat: List<Text> = List.filled(4, "........") + ["S......E", "########"]
pub const gap: List<Text> = List.filled(4, ".........") + ["S.......E", "#....####"]

// Keys that place a platform from the start of flat or of gap, and what they leave.
pub const raise_flat = "\x1b[A1"
pub const raised_flat: List<Text> = flat[..3] + ["#......."] + flat[4..]
pub const bridge = "lj1"
pub const bridged_gap: List<Text> = gap[..5] + ["##...####"]

pub const heavy = Physics { ..standard, gravity: 44 }
pub const heavier = Physics { ..standard, gravity: 60 }
pub const high_jump = Physics { ..standard, jump: 580 }

// Keys that open the physics panel, turn the jump from 500 to 580 and keep that.
pub const raise_jump = try_high_jump + "\r"

// The same without the Enter, so the panel stays open.
pub const try_high_jump = "gjjllllllll"

// The file of a level that was saved under this physics.
pub fn level_text(picture: [Text], physics: Physics = standard) -> Text {
  level_file.encode(Survey.new(World { level: Level.from_picture(picture), physics }))
}

pub fn physics_text(physics: Physics) -> Text { json.encode(physics) }

// Each level's name, without .json, and its file.
pub type Levels = List<(Text, Text)>

pub fn three_levels() -> Levels {
  quarry_text = quarry_file.utf8() else panic("it's JSON")
  [("flat", level_text(flat)), ("gap", level_text(gap)), ("quarry", Text() + quarry_text)]
}

// The name and the text of each file in a game's folder.
pub fn game_files(levels: Levels, physics: Physics?) -> List<(Text, Text)> {
  var files = levels.map(((name, text)) => ("{name}.json", Text() + text))
  if physics is some(saved) { files.push(("game.physics", physics_text(saved))) }
  files
}

// Puts a game in the folder game/ of the test's fake disk.
pub fn make_game(physics: Physics? = standard, levels: Levels = three_levels()) {
  io.make_folders("game")
  for (name, text) in game_files(levels, physics) { io.save("game/{name}", text) }
}

type Column = Int where 0 <= it < 14
type Row = Int where 0 <= it < 8
type Length = Int where 1 <= it <= 4
data Stroke { column: Column, row: Row, length: Length, tile: Tile }

// A small level that's painted in strokes, over ground for the start and the exit.
pub data Sketch { strokes: List<Stroke>, exit_row: Row }

pub fn Sketch.level(self) -> Level {
  var level =
    Level.from_picture(List.filled(6, ".".repeat(14)) + ["S....o.......E", "####..##..####"])

  level.apply(:move_exit(at(13, @exit_row)))
  for stroke in @strokes {
    for offset in 0..stroke.length {
      level.apply(:paint(at(stroke.column + offset, stroke.row), stroke.tile)) catch _ {}
    }
  }

  level
}

type Nudge = Int where -10 <= it <= 10

// Physics that a game might really have. Physics from the whole range seldom gets anywhere.
pub data Tuning { gravity: Nudge, speed: Nudge, jump: Nudge, spring: Nudge }

pub fn Tuning.physics(self) -> Physics {
  Physics {
    gravity: 40 + 2 * @gravity,
    speed: 180 + 13 * @speed,
    jump: 500 + 21 * @jump,
    spring: 720 + 25 * @spring,
  }
}
