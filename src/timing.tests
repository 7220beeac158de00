import ./ledges
import ./network { Network }
import ./physics { Physics }
import ./samples { Sketch, Tuning, at, outdoors }

// The widest timing window among the links over a gap, or none if it can't be crossed.
fn window_over(gap: Int, speed: physics.Rate = 180) -> Int? {
  picture = ["S.{".".repeat(gap)}...E", "##{".".repeat(gap)}####"]
  found = Network.new(outdoors(picture, Physics { ..physics.standard, speed }))
  crossings = found.links.filter(link => link.from.column < 2 and link.to == :spot(at(2 + gap, 1)))
  crossings.map(link => link.window).max()
}

// A jump is 27 ticks in the air, and the hero is 600 wide. So a gap of 5 tiles leaves
// 27 * speed + 600 - 5000 to spare, which at a speed of 180 is 460, or 3 of the ticks before the
// edge.
test "a wider gap or a slower hero leaves less room for error, and then none" {
  expect window_over(4) == comfortable_window and window_over(5) == 3 and window_over(6) is none
  expect window_over(5, 200) == comfortable_window and window_over(5, 170) == 1
  expect window_over(5, 160) is none
}

test "a mistimed jump that lands on some other ledge is still a miss" {
  found = Network.new(outdoors([
    "S.........E",
    "##.....####",
    "##.....####",
    "##.....####",
    "##.....####",
    "###########",
  ]))

  crossings = found.links_from(at(1, 5)).filter(link => link.to == :spot(at(7, 5)))
  expect crossings.map(link => link.window).max() == 3
}

// With jump held for one, two or three ticks, the hero's head rises to 2060, 2410 or 2730. Held for
// four, it gets to 3020, which is in the spikes.
test "a hop is tight if jump has to be let go in time" {
  found = Network.new(outdoors(["^^^^^^^^", "........", "........", "S^.....E", "########"]))
  expect found.links_from(at(0, 1)).map(link => link.window).max() == 3
}

test "a climb is tight if its turn has to be timed" {
  world = outdoors(["..^...", "......", "..#...", "S....E", "#=...#"])
  climb = Move { kind: :climb, side: :right, reach: 2 }
  expect Network.new(world).links_from(at(0, 1)).first_where(link => link.move == climb)?.window
    == 2
  expect plain_window(world, at(0, 1), climb) == 2
}

// The window as NOTES.md defines it, from every timing that could count toward it.
fn plain_window(world: World, from: Cell, move: Move) -> Int {
  on_time = moves.attempt(world, from, move)
  goal = same_ledge(world, on_time.end else panic("the move doesn't work"))
  if goal.has(:spot(from)) and on_time.pickups.is_empty() { return 4 }
  takeoff = widest_run(goal, delay => moves.attempt(world, from, move, takeoff_delay: delay).end)
  turn = widest_run(goal, delay => end_with_late_turn(world, from, move, delay))
  release = widest_run(goal, extra => end_with_longer_hold(world, from, on_time.inputs, extra))
  min(takeoff, min(turn, release))
}

fn same_ledge(world: World, place: Place) -> List<Place> {
  :spot(cell) = place else return [:exit]
  ledges.find(world.level)
    .filter(ledge => ledge.spots().has(cell))
    .flat_map(ledge => ledge.spots().map(spot => Place.spot(spot)))
}

// Plays these buttons with their last hold of left or right `extra` ticks longer, and then lets the
// hero come to rest. It knows nothing of moves.
fn end_with_longer_hold(world: World, from: Cell, inputs: [Input], extra: Int) -> Place? {
  var held = inputs.map(input => (input.direction, input.holds_jump)) + List.filled(3, (0, false))
  if held.find_last_where(buttons => buttons.0 != 0) is some(last) {
    direction = held[last].0
    first = (held[..last].find_last_where(buttons => buttons.0 != direction) else -1) + 1
    length = last + 1 - first + extra
    if length < 0 { return none }
    for tick in first..held.size {
      held[tick].0 = if tick < first + length { direction } else { 0 }
    }
  }

  while held.size > 1 and held.last() == (0, false) { _ = held.pop() }
  var hero = Hero.at(from)
  for (direction, holds_jump) in held { hero = world.step(hero, input_of(direction, holds_jump)) }
  while not hero.is_over() {
    if hero == Hero.at(hero.cell()) and ledges.is_standing_spot(world.level, hero.cell()) {
      return :spot(hero.cell())
    }

    hero = world.step(hero, :wait)
  }

  if hero.phase is :finished { :exit } else { none }
}

fn input_of(direction: Int, holds_jump: Bool) -> Input {
  Input.all.first_where(held => (held.direction, held.holds_jump) == (direction, holds_jump))
    else panic("no such buttons")
}

// Plays a move by hand, and lets go of a hop, or turns in the air, `delay` ticks late.
fn end_with_late_turn(world: World, from: Cell, move: Move, delay: Int) -> Place? {
  (kind, speed, start) = (move.kind, world.physics.speed, Hero.at(from))
  on_time = moves.attempt(world, from, move)
  run_up = match kind {
    :drop => 799 / speed + 1
    :hook => 799 / speed
    else => 0
  }

  if on_time.inputs.size <= run_up { return on_time.end }
  flight = world.replay(start, on_time.inputs)[run_up + 1..].map(hero => hero.rise)
  turn = delay + match kind {
    :hop => 1
    :drop if move.reach == 0 => run_up
    :climb | :hook | :vault =>
      run_up + 1 + (flight.find_where(rise => rise <= 0) else flight.size - 1)
    else => return on_time.end
  }

  // A hop can't be shorter than a tick, and a drop can't turn back before it has left the edge.
  if delay < 0 and kind is :hop | :drop { return none }
  var hero = start, tick = 0
  while not hero.is_over() {
    is_running = tick < (if kind is :drop { turn } else { run_up })
    is_taking_off = tick == run_up and kind is not :drop
    has_landed = not is_running and not is_taking_off and world.footing(hero) is not none
    if has_landed and hero == Hero.at(hero.cell()) { return :spot(hero.cell()) }
    reach = if tick < turn or is_taking_off {
      kind.while_rising else move.reach
    } else {
      move.reach
    }

    var direction = move.side.direction
    if not is_running and reach is some(tiles) {
      gap = start.x + 1000 * tiles * direction - hero.x
      direction = if 2 * gap.abs() > speed { gap.sign() } else { 0 }
    }

    holds_jump = if kind is :hop { tick < turn } else { kind is :climb | :hook and not is_running }
    hero = world.step(hero, if has_landed { :wait } else { input_of(direction, holds_jump) })
    tick += 1
  }

  if hero.phase is :finished { :exit } else { none }
}

// The most timings in a row, up to four and with the right one among them, that get to the goal.
fn widest_run(goal: [Place], end_when_late_by: fn(Int) -> Place?) -> Int {
  hits = List.filled_by(7, index => end_when_late_by(index - 3) is some(end) and goal.has(end))
  var widest = 0
  for first in 0..=3 {
    for last in 3..first + 4 {
      if not hits[first..last + 1].has(false) { widest = max(widest, last - first + 1) }
    }
  }

  widest
}

test "each link has its move's window, and no move to the same place has a wider one" (
  sketch: Sketch,
  tuning: Tuning,
  choice: u8,
) {
  world = World { level: sketch.level(), physics: tuning.physics() }
  found = Network.new(world)
  spots = found.ledges.flat_map(ledge => ledge.spots())
  if spots.is_empty() { return }
  from = spots[choice % spots.size]
  links = found.links_from(from)
  for link in links {
    expect link.window == plain_window(world, from, link.move)
    expect link.is_tight() == (link.window <= 3)
  }

  for move in moves.all.filter(move => move.suits(world, from)) {
    end = moves.attempt(world, from, move).end else continue
    window = plain_window(world, from, move)
    expect end == :spot(from) or links.any(link => link.to == end and link.window >= window)
  }
}

// Low spikes, overhangs and springs, where generated levels seldom have them.
const cramped: List<Text> = [
  "....==..........",
  "........^....#..",
  "...####.........",
  "...........###..",
  "^^^^^...........",
  "..........#.....",
  ".......##.....#.",
  "S.^............E",
  "####..###.=.=..#",
]

test "every link's window allows for each button that has to be timed" (tuning: Tuning) {
  world = outdoors(cramped, tuning.physics())
  for link in Network.new(world).links {
    expect (link.move, link.window) == (link.move, plain_window(world, link.from, link.move))
  }
}

type Depth = Int where 0 <= it <= 8

// A start and an exit on either side of a floor of spikes, which has safe tiles and springs in it.
data Pit { depth: Depth, is_start_on_spring: Bool, floor: [u8; 8] }

fn Pit.picture(self) -> List<Text> {
  tiles = @floor.map(choice => ["^#", "^#", ".#", ".="][choice % 4])
  [Text() + "S" + ".".repeat(9), if @is_start_on_spring { "=........." } else { "#........." }]
    + List.filled(@depth, ".".repeat(10))
    + ["^{tiles.map(tile => tile[..1]).join("")}E", "#{tiles.map(tile => tile[1..]).join("")}#"]
}

test "no link is comfortable if letting go has to be timed to three ticks or less" (
  pit: Pit,
  tuning: Tuning,
) {
  world = outdoors(pit.picture(), tuning.physics())
  for link in Network.new(world).links.filter(link => not link.is_tight()) {
    goal = same_ledge(world, link.to)
    if goal.has(:spot(link.from)) and link.pickups.is_empty() { continue }
    lengths = widest_run(goal, extra => end_with_longer_hold(world, link.from, link.inputs, extra))
    expect (link.from, link.move, lengths) == (link.from, link.move, 4)
  }
}
