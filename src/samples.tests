// Levels for the tests, drawn by hand or generated.
import json
import ./level { Cell, Level, Tile }
import ./level_file
import ./physics { Physics, World, standard }
import ./survey { Survey }

pub fn at(column: Int, row: Int) -> Cell { Cell { column, row } }

// The picture with open sky above it.
pub fn outdoors(picture: [Text], physics: Physics = standard) -> World {
  sky = List.filled(8, ".".repeat(picture[0].size))
  World { level: Level.from_picture(sky + picture), physics }
}

const quarry_file: [u8] = embed "../levels/quarry.json"

// The picture of the sample level.
pub fn quarry() -> List<Text> { level_file.decode(quarry_file).world.level.picture() }

pub const flat: List<Text> = List.filled(4, "........") + ["S......E", "########"]
pub const gap: List<Text> = List.filled(4, ".........") + ["S.......E", "#....####"]

pub const heavy = Physics { ..standard, gravity: 44 }
pub const high_jump = Physics { ..standard, jump: 580 }

// The file of a level that was saved under this physics.
pub fn level_text(picture: [Text], physics: Physics = standard) -> Text {
  level_file.encode(Survey.new(World { level: Level.from_picture(picture), physics }))
}

pub fn physics_text(physics: Physics) -> Text { json.encode(physics) }

type Column = Int where 0 <= it < 14
type Row = Int where 0 <= it < 8
type Length = Int where 1 <= it <= 4
data Stroke { column: Column, row: Row, length: Length, tile: Tile }

// A small level that's painted in strokes, over ground for the start and the exit.
pub data Sketch { strokes: List<Stroke>, exit_row: Row }

pub fn Sketch.level(self) -> Level {
  var level =
    Level.from_picture(List.filled(6, ".".repeat(14)) + ["S....o.......E", "####..##..####"])

  level.apply(:move_exit(at(13, @exit_row)))
  for stroke in @strokes {
    for offset in 0..stroke.length {
      level.apply(:paint(at(stroke.column + offset, stroke.row), stroke.tile)) catch _ {}
    }
  }

  level
}

type Nudge = Int where -10 <= it <= 10

// Physics that a game might really have. Physics from the whole range seldom gets anywhere.
pub data Tuning { gravity: Nudge, speed: Nudge, jump: Nudge, spring: Nudge }

pub fn Tuning.physics(self) -> Physics {
  Physics {
    gravity: 40 + 2 * @gravity,
    speed: 180 + 13 * @speed,
    jump: 500 + 21 * @jump,
    spring: 720 + 25 * @spring,
  }
}
