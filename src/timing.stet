// Measures how much room for error a move leaves. Each of its timings is tried early and late by
// itself. A `delay` is in ticks, and is negative if it's early.
import ./level { Cell }
import ./moves { Attempt, Move, Place, buttons, place_of }
import ./physics { Hero, Input, World }

// What a player has to time, with the quickest to measure first.
type Timing =
  | release  // letting go of left or right for the last time
  | takeoff  // jumping, along with the point where the steering stops
  | turn     // changing buttons in the air on purpose, which includes letting go of a hop

// A player who has this many ticks for each timing has room for error.
pub const comfortable_window = 4

// Returns how many delays in a row get to the goal, for the hardest of the move's timings, counted
// no further than `comfortable_window`. Returns none if that's no wider than `rival_window`, which
// often shows before every timing has been measured.
pub fn measure_window(
  world: World,
  from: Cell,
  move: Move,
  on_time: Attempt,
  rival_window: Int?,
  is_goal: fn(Place) -> Bool,
) -> Int? {
  claim if result is none { rival_window is not none }

  // There's nothing to time if the hero might as well walk.
  can_walk = on_time.pickups.is_empty() and is_goal(:spot(from))
  var window = comfortable_window
  for timing in Timing.all {
    if can_walk or not beats(window, rival_window) { break }
    window = match timing {
      :release => {
        hold = Hold.last_in(world, from, on_time.inputs) else continue
        count_hits(window, [-1, 1], is_goal, delay => hold.release(world, on_time.inputs, delay))
      }
      :takeoff => count_hits(window, [-1, 1], is_goal, delay => {
        moves.attempt(world, from, move, takeoff_delay: delay).end
      })
      :turn => {
        directions = turn_directions(move)
        if directions.is_empty() { continue }
        count_hits(window, directions, is_goal, delay => {
          moves.attempt(world, from, move, turn_delay: delay).end
        })
      }
    }
  }

  if beats(window, rival_window) { window } else { none }
}

fn beats(window: Int, rival_window: Int?) -> Bool {
  if rival_window is some(rival) { window > rival } else { true }
}

// Counts the right moment, and the delays in each direction from it that get to the goal, up to the
// first miss. It counts no further than `limit`.
fn count_hits(
  limit: Int,
  directions: [Int],
  is_goal: fn(Place) -> Bool,
  end_with_delay: fn(Int) -> Place?,
) -> Int {
  var count = 1
  for direction in directions {
    var delay = direction
    while count < limit and end_with_delay(delay) is some(end) and is_goal(end) {
      count += 1
      delay += direction
    }
  }

  count
}

// The ways in which the move's turn can be off, if it has one: -1 for early and 1 for late. A hop
// lets go, and a drop turns back, as soon as it can.
fn turn_directions(move: Move) -> List<Int> {
  if move.kind is :hop or (move.kind is :drop and move.reach == 0) { return [1] }
  if move.kind.while_rising is none { [] } else { [-1, 1] }
}

// A hold of left or right, which is released at tick `end`. `earliest` is the first tick that's
// worth trying instead, and `hero` is the hero just before it.
type Hold { direction: Int, end: Int, earliest: Int, hero: Hero }

// Returns none if these buttons never hold left or right.
fn Hold.last_in(world: World, from: Cell, inputs: [Input]) -> Hold? {
  last = try inputs.find_last_where(input => input.direction != 0)
  direction = inputs[last].direction
  first = (inputs[..last].find_last_where(input => input.direction != direction) else -1) + 1
  end = last + 1
  earliest = max(first, end - (comfortable_window - 1))
  var hero = Hero.at(from)
  for input in inputs[..earliest] { hero = world.step(hero, input) }
  Hold { direction, end, earliest, hero }
}

// Where the hero comes to rest if the release has this delay, with the other buttons unchanged. The
// hold goes on even after a landing. Returns none if the hero dies, or if that's too early.
fn Hold.release(self, world: World, inputs: [Input], delay: Int) -> Place? {
  end = @end + delay
  if end < @earliest { return none }

  // A move lasts a tick at least, which is all that a spring needs.
  last_jump = inputs.find_last_where(input => input.holds_jump) else 0
  var hero = @hero
  for tick in @earliest..max(end, last_jump + 1) {
    holds_jump = tick < inputs.size and inputs[tick].holds_jump
    hero = world.step(hero, buttons(if tick < end { @direction } else { 0 }, holds_jump))
  }

  while not hero.is_over() and not is_at_rest(world, hero) { hero = world.step(hero, :wait) }
  place_of(hero)
}

fn is_at_rest(world: World, hero: Hero) -> Bool {
  hero == Hero.at(hero.cell()) and world.footing(hero) is not none
}
