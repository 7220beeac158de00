// How the hero moves. Everything is a whole number: distances are in thousandths of a tile, and
// time is in ticks.
import json { Json }
import ./level { Cell, Level }

pub const tile_size = 1000
pub const ticks_per_second = 30
pub const hero_half_width = 300
pub const hero_height = 900
const spike_height = 500
const max_fall_speed = 900

// Collisions are found at the end of each tick, so nothing may move a whole tile in one.
pub type Rate = Int where 1 <= it < tile_size

// Gravity is taken from the upward speed at every tick. The others are distances per tick.
pub data Physics { gravity: Rate, speed: Rate, jump: Rate, spring: Rate }
pub Physics is Json

pub const standard = Physics { gravity: 40, speed: 180, jump: 500, spring: 720 }

// The buttons that are held during one tick.
pub table Input | symbol: Char | direction: Int | holds_jump: Bool {
  wait          | '.'          | 0              | false
  left          | 'l'          | -1             | false
  right         | 'r'          | 1              | false
  jump          | 'J'          | 0              | true
  jump_left     | 'L'          | -1             | true
  jump_right    | 'R'          | 1              | true
}

// `jumping` is the part of a jump that can still be cut short by letting go of the button.
pub type Phase = free | jumping | dead | finished

// The hero is a box. `x` is its middle and `y` its feet, and `rise` is its upward speed.
pub data Hero { x: Int, y: Int, rise: Int = 0, phase: Phase = :free }

pub fn middle_of(column: Int) -> Int { column * tile_size + tile_size / 2 }

// The hero at rest, in the middle of a cell.
pub fn Hero.at(cell: Cell) -> Hero {
  claim every other: Cell { overlaps(result.x, result.y, other) == (other == cell) }

  Hero { x: middle_of(cell.column), y: cell.row * tile_size }
}

// The cell that the middle of the hero's feet is in.
pub fn Hero.cell(self) -> Cell { Cell { column: tile_of(@x), row: tile_of(@y) } }

pub fn Hero.is_over(self) -> Bool { @phase is :dead | :finished }

fn tile_of(position: Int) -> Int { position.floor_div(tile_size) }

// The cells that the hero overlaps. It's smaller than a tile, so they're those at its corners.
pub fn Hero.corners(self) -> [Cell; 4] {
  claim every cell: Cell { result.has(cell) == overlaps(@x, @y, cell) }

  (left, right) = (tile_of(@x - hero_half_width), tile_of(@x + hero_half_width - 1))
  (low, high) = (tile_of(@y), tile_of(@y + hero_height - 1))
  [
    Cell { column: left, row: low },
    Cell { column: right, row: low },
    Cell { column: left, row: high },
    Cell { column: right, row: high },
  ]
}

pub spec fn overlaps(x: Int, y: Int, cell: Cell) -> Bool {
  x + hero_half_width > cell.column * tile_size
    and x - hero_half_width < (cell.column + 1) * tile_size
    and y + hero_height > cell.row * tile_size
    and y < (cell.row + 1) * tile_size
}

// A hero at this position has no part inside a platform, a spring or a wall.
pub spec fn is_clear(level: Level, x: Int, y: Int) -> Bool {
  every cell: Cell {
    if overlaps(x, y, cell) { not level.tile(cell).is_solid }
  }
}

// A hero at rest in this cell is clear of every wall.
pub spec fn is_in_open(level: Level, cell: Cell) -> Bool {
  is_clear(level, cell.column * tile_size + tile_size / 2, cell.row * tile_size)
}

pub proof fn start_is_in_open(level: Level) { claim is_in_open(level, level.start) }

pub data World { level: Level, physics: Physics }

// The hero isn't touching the exit, or the sharp half of any spikes.
pub spec fn is_in_play(level: Level, hero: Hero) -> Bool {
  every cell: Cell {
    if overlaps(hero.x, hero.y, cell) {
      cell != level.exit
        and not (level.tile(cell) is :spikes and hero.y < cell.row * tile_size + spike_height)
    }
  }
}

// The solid tile that the hero stands on: the one under its middle, or else the one under its toes.
pub fn World.footing(self, hero: Hero) -> Cell? {
  if hero.rise != 0 or hero.y % tile_size != 0 { return none }
  for x in [hero.x, hero.x - hero_half_width, hero.x + hero_half_width - 1] {
    below = Cell { column: tile_of(x), row: tile_of(hero.y) - 1 }
    if @level.tile(below).is_solid { return below }
  }

  none
}

// One tick of the game. Nothing else moves the hero.
pub fn World.step(self, hero: Hero, input: Input) -> Hero {
  // Death and the exit are final.
  claim if hero.is_over() { result == hero }

  // The only way to finish is to touch the exit.
  claim if result.phase is :finished and not hero.is_over() {
    overlaps(result.x, result.y, @level.exit)
  }

  // Nobody lives on in spikes, or stays in the exit.
  claim result.is_over() or is_in_play(@level, result)

  // The hero goes sideways and then up or down, and is clear of every wall all along that path.
  claim if is_clear(@level, hero.x, hero.y) {
    every x in min(hero.x, result.x)..=max(hero.x, result.x) { is_clear(@level, x, hero.y) }
  }

  claim if is_clear(@level, hero.x, hero.y) {
    every y in min(hero.y, result.y)..=max(hero.y, result.y) { is_clear(@level, result.x, y) }
  }

  if hero.is_over() { return hero }
  push = @push(hero, input)
  x = slide_sideways(@level, hero.x, hero.y, push.run)
  y = slide_vertically(@level, x, hero.y, push.rise)
  rise = if y == hero.y + push.rise { push.rise } else { 0 }
  moved = Hero { x, y, rise, phase: if push.is_jumping and rise > 0 { :jumping } else { :free } }
  Hero { ..moved, phase: @fate(moved) }
}

type Stride = Int where -tile_size < it < tile_size

// How the hero would move in this tick if nothing were in the way.
data Push { run: Stride, rise: Stride, is_jumping: Bool = false }

fn World.push(self, hero: Hero, input: Input) -> Push {
  run = input.direction * @physics.speed
  ground = @footing(hero) else {
    is_jumping = hero.phase is :jumping and input.holds_jump
    rise = if hero.phase is :jumping and not input.holds_jump { hero.rise / 2 } else { hero.rise }
    return Push { run, rise: @physics.pulled_down(rise), is_jumping }
  }

  // An idle hero steps to the middle of its tile, and a spring draws it there before it fires. So
  // every move can end exactly where the next one begins.
  to_middle = (middle_of(ground.column) - hero.x).clamp(-@physics.speed, @physics.speed)
  if @level.tile(ground) is :spring {
    return if to_middle == 0 {
      Push { run, rise: @physics.spring }
    } else {
      Push { run: to_middle, rise: 0 }
    }
  }

  if input.holds_jump { return Push { run, rise: @physics.jump, is_jumping: true } }
  Push { run: if input is :wait { to_middle } else { run }, rise: @physics.pulled_down(0) }
}

// An upward speed, after a tick of gravity.
fn Physics.pulled_down(self, rise: Int) -> Int { max(rise - @gravity, -max_fall_speed) }

// Returns the new x, which stops against a wall.
fn slide_sideways(level: Level, x: Int, y: Int, run: Stride) -> Int {
  if run == 0 { return x }
  column = tile_of(if run > 0 { x + run + hero_half_width - 1 } else { x + run - hero_half_width })
  is_blocked = level.tile(Cell { column, row: tile_of(y) }).is_solid
    or level.tile(Cell { column, row: tile_of(y + hero_height - 1) }).is_solid
  if not is_blocked { return x + run }
  if run > 0 {
    column * tile_size - hero_half_width
  } else {
    (column + 1) * tile_size + hero_half_width
  }
}

// Returns the new y, which stops against a floor or a ceiling.
fn slide_vertically(level: Level, x: Int, y: Int, rise: Stride) -> Int {
  if rise == 0 { return y }
  row = tile_of(if rise > 0 { y + rise + hero_height - 1 } else { y + rise })
  is_blocked = level.tile(Cell { column: tile_of(x - hero_half_width), row }).is_solid
    or level.tile(Cell { column: tile_of(x + hero_half_width - 1), row }).is_solid
  if not is_blocked { return y + rise }
  if rise > 0 { row * tile_size - hero_height } else { (row + 1) * tile_size }
}

// Spikes fill the lower half of their tile, and they win over an exit that's touched in the same
// tick.
fn World.fate(self, hero: Hero) -> Phase {
  corners = hero.corners()
  is_on_spikes = corners.any(cell => {
    @level.tile(cell) is :spikes and hero.y < cell.row * tile_size + spike_height
  })

  if is_on_spikes or hero.y + hero_height <= 0 { return :dead }
  if corners.has(@level.exit) { :finished } else { hero.phase }
}

// Where these inputs take the hero. All the claims about replays are in terms of this.
pub spec fn after(world: World, hero: Hero, inputs: [Input]) -> Hero {
  last = inputs.last() else return hero
  world.step(after(world, hero, inputs[..inputs.size - 1]), last)
}

// Part of a living hero is in this cell.
pub spec fn touches(hero: Hero, cell: Cell) -> Bool {
  overlaps(hero.x, hero.y, cell) and hero.phase is not :dead
}

// The hero touches this cell after one of these inputs.
pub spec fn collects(world: World, hero: Hero, inputs: [Input], cell: Cell) -> Bool {
  if inputs.size == 0 { return false }
  touches(after(world, hero, inputs), cell)
    or collects(world, hero, inputs[..inputs.size - 1], cell)
}

// Returns the hero before the first input, and after each one.
pub fn World.replay(self, hero: Hero, inputs: [Input]) -> List<Hero> {
  proved require is_clear(@level, hero.x, hero.y)

  claim result.size == inputs.size + 1
  claim every ticks in 0..=inputs.size { result[ticks] == after(self, hero, inputs[..ticks]) }

  // The hero is never inside a wall, whatever is pressed.
  claim every later in result { is_clear(@level, later.x, later.y) }

  var trail: List<Hero> = [hero]
  for tick, input in inputs { trail.push(@step(trail[tick], input)) }
  trail
}
