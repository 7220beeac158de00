// Plots paths in Braille characters, which have two dots across and four down. A tile is two
// characters wide, so it has four dots each way.
import extra/tui { Style }
import ./physics { Hero, hero_height, tile_size }

const dot_size = tile_size / 4

// A character's place in the level, counted from the bottom left.
pub data Position { column: Int, row: Int }

// The character that the middle of the hero's body is in.
pub fn position_of(hero: Hero) -> Position {
  Position {
    column: hero.x.floor_div(tile_size / 2),
    row: (hero.y + hero_height / 2).floor_div(tile_size),
  }
}

pub data Mark { bits: u8, style: Style }

pub fn Mark.text(self) -> Text {
  "{Char.of(0x2800 + u32(@bits)) else panic("every Braille pattern is a character")}"
}

// The bit for each dot, by its height and then its side.
const bits: [[u8; 2]; 4] = [[0x40, 0x80], [0x04, 0x20], [0x02, 0x10], [0x01, 0x08]]

pub type Stroke = solid | dotted

// Adds the line that the middle of the hero's body follows. A character has only one color, so it
// replaces any dots of another.
pub fn plot(edit marks: Map<Position, Mark>, trail: [Hero], stroke: Stroke, style: Style) {
  var dotted = Set<Dot>()
  for tick in 1..trail.size {
    (from, to) = (trail[tick - 1], trail[tick])
    match stroke {
      // Dots that touched would look like a solid line.
      :dotted => {
        dot = Dot.at(to.x, to.y)
        if tick % 3 != 0 or dot.touches_any(dotted) { continue }
        dotted.add(dot)
        plot_dot(edit marks, dot, style)
      }

      // The hero moves less than four dots in a tick, so four points leave no gap.
      :solid => for quarter in 1..=4 {
        x = from.x + (to.x - from.x) * quarter / 4
        y = from.y + (to.y - from.y) * quarter / 4
        plot_dot(edit marks, Dot.at(x, y), style)
      }
    }
  }
}

data Dot { across: Int, up: Int }

fn Dot.at(x: Int, y: Int) -> Dot {
  Dot { across: x.floor_div(dot_size), up: (y + hero_height / 2).floor_div(dot_size) }
}

fn Dot.touches_any(self, others: Set<Dot>) -> Bool {
  [-1, 0, 1].any(right => [-1, 0, 1].any(up => others.has(Dot {
    across: @across + right,
    up: @up + up,
  })))
}

fn plot_dot(edit marks: Map<Position, Mark>, dot: Dot, style: Style) {
  position = Position { column: dot.across.floor_div(2), row: dot.up.floor_div(4) }
  edit mark = marks.get_or_insert(position, Mark { bits: 0, style })
  if mark.style != style { mark = Mark { bits: 0, style } }
  mark.bits |= bits[dot.up.floor_mod(4)][dot.across.floor_mod(2)]
}

test "a fast rise is an unbroken line" {
  var marks = Map<Position, Mark>()
  plot(edit marks, [Hero { x: 0, y: -600 }, Hero { x: 0, y: 399 }], :solid, Style {})
  expect marks[Position { column: 0, row: 0 }].text() == "⡇"
}

test "a dotted line has a dot for every third tick" {
  var marks = Map<Position, Mark>()
  plot(edit marks, List.filled_by(7, tick => Hero { x: 0, y: 170 * tick - 800 }), :dotted, Style {})
  expect marks.size == 1 and marks[Position { column: 0, row: 0 }].text() == "⡂"
}

test "a slow rise that's dotted still has gaps" {
  var marks = Map<Position, Mark>()
  plot(edit marks, List.filled_by(17, tick => Hero { x: 0, y: 60 * tick - 450 }), :dotted, Style {})
  expect marks.size == 1 and marks[Position { column: 0, row: 0 }].text() == "⡂"
}

test "no two dots of a dotted line touch, whatever its path" (steps: List<(i8, i8)>) {
  var hero = Hero { x: 0, y: 0 }, trail = List<Hero>(), marks = Map<Position, Mark>()
  for (run, rise) in steps {
    hero = Hero { x: hero.x + run, y: hero.y + rise }
    trail.push(hero)
  }

  plot(edit marks, trail, :dotted, Style {})
  var lit = List<(Int, Int)>()
  for position, mark in marks {
    for height, pair in bits {
      for side, bit in pair {
        if (mark.bits & bit) != 0 {
          lit.push((position.column * 2 + side, position.row * 4 + height))
        }
      }
    }
  }

  expect lit.is_empty() == (trail.size <= 3)
  for (x, y) in lit {
    expect lit.count(other => (other.0 - x).abs() <= 1 and (other.1 - y).abs() <= 1) == 1
  }
}
