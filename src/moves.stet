// The fixed set of walks, drops and jumps. A move only chooses buttons, and the physics decides
// what comes of them.
import ./ledges { is_standing_spot }
import ./level { Cell }
import ./physics {
  Hero, Input, World, after, collects, hero_half_width, is_clear, is_in_play, middle_of, tile_size,
  touches,
}

// Where a move can end well: at rest on a standing spot, or in the exit.
pub type Place = spot(Cell) | exit

pub Place is Shown {
  fn text(self) -> Text {
    if self is :spot(cell) { "{cell}" } else { "exit" }
  }
}

pub spec fn is_at(hero: Hero, place: Place) -> Bool {
  match place {
    :spot(cell) => hero == Hero.at(cell)
    :exit => hero.phase is :finished
  }
}

type Takeoff = on_foot | tap | held | spring

// How far the hero runs first: nowhere, into the next column, to the last tick that its toes are on
// the tile, or a tick past that.
type RunUp = no_run | next_column | to_edge | off_edge

// `while_rising` is the reach that the hero steers for until the top of its flight, if that isn't
// the move's own.
pub table Kind | takeoff: Takeoff | run_up: RunUp | while_rising: Int? {
  walk         | :on_foot         | :next_column  | none
  drop         | :on_foot         | :off_edge     | none
  jump         | :held            | :no_run       | none
  leap         | :held            | :to_edge      | none
  hop          | :tap             | :no_run       | none
  climb        | :held            | :no_run       | 0
  hook         | :held            | :to_edge      | 1
  bounce       | :spring          | :no_run       | none
  vault        | :spring          | :no_run       | 0
}

pub table Side | direction: Int {
  left         | -1
  right        | 1
}

// In the air, the hero steers for the column that's `reach` tiles to that side. With no reach, it
// goes as far as it can. Aiming for a column, and not holding a button for a fixed time, keeps a
// move's meaning when the physics changes.
pub data Move { kind: Kind, side: Side, reach: Int? = none }

pub Move is Shown {
  fn text(self) -> Text {
    match @reach {
      _ if @kind is :walk | :hook => "{@kind.name} {@side.name}"
      some(0) if @kind is :drop => "drop {@side.name} and back"
      some(0) => "{@kind.name} straight up"
      some(tiles) => "{@kind.name} {tiles} {@side.name}"
      none => "{@kind.name} far {@side.name}"
    }
  }
}

const max_aimed_reach = 12

// Every move that's tried, with the plainest first.
pub const all: List<Move> = list_moves()

fn list_moves() -> List<Move> {
  var moves = List<Move>()
  for kind in Kind.all {
    if kind is :jump | :bounce { moves.push(Move { kind, side: :right, reach: 0 }) }
    for side in Side.all {
      for reach in reaches(kind) { moves.push(Move { kind, side, reach }) }
    }
  }

  moves
}

fn reaches(kind: Kind) -> List<Int?> {
  aimed = List.filled_by(max_aimed_reach, index => some(index + 1))
  match kind {
    :walk => [1]
    :hook => [0]
    :climb => [1, 2]
    :hop | :vault => [1, 2, 3, none]
    :drop => aimed + [none, 0]
    :jump | :leap | :bounce => aimed + [none]
  }
}

// Whether the move makes sense from this spot. A spring leaves no choice but to bounce, a walk
// needs a floor and a drop needs an edge.
pub fn Move.suits(self, world: World, from: Cell) -> Bool {
  is_on_spring = world.level.tile(from.shifted(0, -1)) is :spring
  if is_on_spring != (@kind.takeoff is :spring) { return false }
  if @kind.takeoff is not :on_foot { return true }

  is_open = not world.level.tile(from.shifted(@side.direction, 0)).is_solid
  has_floor = world.level.tile(from.shifted(@side.direction, -1)).is_solid
  is_open and has_floor == (@kind is :walk)
}

// What came of a move. `end` is none if the hero died.
pub data Attempt { inputs: List<Input>, pickups: List<Cell>, end: Place? }

spec fn lists_what_is_collected(
  pickups: [Cell],
  world: World,
  from: Cell,
  inputs: [Input],
) -> Bool {
  every cell: Cell {
    pickups.has(cell)
      == (world.level.tile(cell) is :pickup and collects(world, Hero.at(from), inputs, cell))
  }
}

// Plays a move from rest. The delays mistime it by so many ticks, as a player might, and
// timing.stet says what each is.
pub fn attempt(
  world: World,
  from: Cell,
  move: Move,
  takeoff_delay: Int = 0,
  turn_delay: Int = 0,
) -> Attempt {
  claim if result.end is some(place) { is_at(after(world, Hero.at(from), result.inputs), place) }
  claim if is_standing_spot(world.level, from) and result.end is some(:spot(cell)) {
    is_standing_spot(world.level, cell)
  }

  claim lists_what_is_collected(result.pickups, world, from, result.inputs)

  var pilot = Pilot.new(world, from, move, takeoff_delay)
  if turn_delay != 0 { pilot.delay_turn(world, from, turn_delay) }
  var hero = Hero.at(from), inputs = List<Input>(), pickups = List<Cell>()
  while pilot.input(world, hero, inputs.size) is some(input) {
    invariant hero == after(world, Hero.at(from), inputs)
    invariant if is_standing_spot(world.level, from) {
      is_clear(world.level, hero.x, hero.y) and (hero.is_over() or is_in_play(world.level, hero))
    }

    hero = world.step(hero, input)
    inputs.push(input)
    take_pickups(world, hero, edit pickups)
  }

  Attempt { inputs, pickups, end: place_of(hero) }
}

// A hero takes nothing in the tick that it dies.
fn take_pickups(world: World, hero: Hero, edit pickups: List<Cell>) {
  claim every cell: Cell {
    pickups.has(cell)
      == ((old pickups).has(cell) or (world.level.tile(cell) is :pickup and touches(hero, cell)))
  }

  if hero.phase is :dead { return }
  for cell in hero.corners() {
    if world.level.tile(cell) is :pickup { pickups.push_unique(cell) }
  }
}

pub fn place_of(hero: Hero) -> Place? {
  if hero.phase is :finished { return :exit }
  if hero == Hero.at(hero.cell()) { :spot(hero.cell()) } else { none }
}

// Presses the buttons for one move. A negative `run_up_ticks` backs away before the takeoff. The
// aims are values of x. It turns from one to the other at the top of the flight, unless it has a
// `turn_tick`.
type Pilot {
  move: Move,
  run_up_ticks: Int,
  rising_aim: Int?,
  falling_aim: Int?,
  tap_ticks: Int = 1,
  turn_tick: Int? = none,
}

fn Pilot.new(world: World, from: Cell, move: Move, takeoff_delay: Int) -> Pilot {
  speed = world.physics.speed
  direction = move.side.direction
  edge = tile_size / 2 + hero_half_width
  run_up_ticks = match move.kind.run_up {
    :no_run => 0
    :next_column => tile_size / 2 / speed + 1
    :to_edge => (edge - 1) / speed
    :off_edge => (edge - 1) / speed + 1
  }

  origin = middle_of(from.column) + takeoff_delay * speed * direction
  Pilot {
    move,
    run_up_ticks: if move.kind.takeoff is :tap | :held {
      run_up_ticks + takeoff_delay
    } else {
      run_up_ticks
    },
    rising_aim: (move.kind.while_rising else move.reach).map(
      tiles => origin + tiles * tile_size * direction
    ),
    falling_aim: move.reach.map(tiles => origin + tiles * tile_size * direction),
  }
}

fn Pilot.delay_turn(edit self, world: World, from: Cell, turn_delay: Int) {
  match @move.kind.takeoff {
    :tap => @tap_ticks += turn_delay
    :on_foot => @run_up_ticks += turn_delay
    :held | :spring => @turn_tick = @ticks_to_top(world, from) + turn_delay
  }
}

// How long the hero takes to stop rising, or to end the move if that's sooner.
fn Pilot.ticks_to_top(self, world: World, from: Cell) -> Int {
  var hero = Hero.at(from), tick = 0
  while (tick <= @run_up_ticks.abs() or hero.rise > 0)
      and @input(world, hero, tick) is some(input) {
    hero = world.step(hero, input)
    tick += 1
  }

  tick
}

// Returns none once the move is over. That always comes, since the run-up is counted, gravity ends
// the flight, and the hero then only steps to the middle of its tile.
fn Pilot.input(self, world: World, hero: Hero, tick: Int) -> Input? {
  if hero.is_over() { return none }
  if tick < @run_up_ticks.abs() {
    return buttons(@move.side.direction * @run_up_ticks.sign(), false)
  }

  takeoff = @move.kind.takeoff
  is_taking_off = tick == @run_up_ticks.abs() and takeoff is not :on_foot
  if not is_taking_off and world.footing(hero) is not none {
    return if hero.x == middle_of(hero.cell().column) { none } else { :wait }
  }

  is_before_turn = if @turn_tick is some(turn) { tick < turn } else { hero.rise > 0 }
  aim = if is_taking_off or is_before_turn { @rising_aim } else { @falling_aim }
  direction = match aim {
    none => @move.side.direction
    some(x) => if (x - hero.x).abs() * 2 > world.physics.speed { (x - hero.x).sign() } else { 0 }
  }

  buttons(direction, match takeoff {
    :on_foot | :spring => false
    :tap => tick < @run_up_ticks.abs() + @tap_ticks
    :held => is_taking_off or hero.phase is :jumping
  })
}

pub fn buttons(direction: Int, holds_jump: Bool) -> Input {
  if direction == 0 {
    return if holds_jump { :jump } else { :wait }
  }

  if direction < 0 {
    return if holds_jump { :jump_left } else { :left }
  }

  if holds_jump { :jump_right } else { :right }
}
