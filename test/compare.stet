// Plays the same buttons in the editor's physics and in the second engine, engine.py, and compares
// them tick by tick, whether the hero lives, dies or finishes. For the editor's own moves, it also
// compares the pickups that are taken.
import exec
import json { Json }
import random
import ../src/ledges
import ../src/level { Cell, Level }
import ../src/moves { Attempt }
import ../src/physics { Hero, Input, Physics, Rate, World, standard }

const engine_source: [u8] = embed "engine.py"

// A run to play. `attempt` is what the editor makes of it, if the buttons are those of a move.
data Trial { world: World, from: Cell, inputs: List<Input>, attempt: Attempt? = none }

data Tile { column: Int, row: Int }
data Request { picture: List<Text>, physics: Physics, start: Tile, route: Text }
Request is Json

data Point { x: Int, y: Int }
type Ending = alive | dead | finished

// `path` has the hero's position after each tick, up to the one that ends the run.
data Run { path: List<Point>, pickups: List<Tile>, ending: Ending }
Run is Json

fn Trial.request(self) -> Request {
  Request {
    picture: @world.level.picture(),
    physics: @world.physics,
    start: Tile { column: @from.column, row: @from.row },
    route: @inputs.map(input => "{input.symbol}").join(""),
  }
}

fn play_in_second_engine(trials: [Trial]) -> List<Run> {
  source = engine_source.utf8() else panic("engine.py isn't text")
  json.decode<List<Run>>(
    exec.output(
      "python3 -c {exec.any_argument(source)}",
      exec.Start { input_permit: exec.any_input() },
      input: json.encode(trials.map(trial => trial.request())).bytes,
    )
  )
}

// What the engines disagree about, if anything.
fn Trial.disagreement(self, run: Run) -> Str? {
  require ledges.is_standing_spot(@world.level, @from)

  trail = @world.replay(Hero.at(@from), @inputs)
  ticks = trail.find_where(hero => hero.is_over()) else @inputs.size
  if trail[1..ticks + 1].map(hero => Point { x: hero.x, y: hero.y }) != run.path {
    return "the path"
  }

  ending: Ending = match trail[ticks].phase {
    :free | :jumping => :alive
    :dead => :dead
    :finished => :finished
  }

  if ending != run.ending { return "the ending" }
  tried = try @attempt
  ends_alike = match tried.end {
    none => run.ending is :dead
    some(:exit) => run.ending is :finished
    some(:spot(cell)) => run.ending is :alive
      and run.path.last() == Point { x: cell.column * 1000 + 500, y: cell.row * 1000 }
  }

  if not ends_alike or run.path.size != @inputs.size { return "where the move ends" }
  taken = run.pickups.map(tile => Cell { column: tile.column, row: tile.row })
  if Set.of(tried.pickups) != Set.of(taken) { "the pickups" } else { none }
}

// A level so crowded that most moves meet something.
fn crowded_level(edit rng: random.Rng) -> Level {
  symbols = "..............###=^oo"
  var picture = List<Text>()
  for _ in 0..7 {
    var line = ""
    for _ in 0..10 { line.push(symbols[rng.below(symbols.size)]) }
    picture.push(line)
  }

  Level.from_picture(picture + ["S...^o...E", "##.####.##"])
}

// Often the usual value, but otherwise any in the range, or one from its very top.
fn odd_rate(edit rng: random.Rng, usual: Rate) -> Rate {
  match rng.below(6) {
    0 => 999 - rng.below(100)
    1 | 2 => 1 + rng.below(999)
    else => usual
  }
}

// One of the editor's moves from a standing spot, or else random buttons.
fn random_trial(edit rng: random.Rng) -> Trial {
  world = World {
    level: crowded_level(edit rng),
    physics: Physics {
      gravity: odd_rate(edit rng, standard.gravity),
      speed: odd_rate(edit rng, standard.speed),
      jump: odd_rate(edit rng, standard.jump),
      spring: odd_rate(edit rng, standard.spring),
    },
  }

  spots = ledges.find(world.level).flat_map(ledge => ledge.spots())
  from = spots[rng.below(spots.size)]
  if rng.below(4) == 0 {
    var inputs = List<Input>()
    for _ in 0..10 {
      inputs.grow_by(1 + rng.below(6), Input.all[rng.below(Input.all.size)])
    }

    return Trial { world, from, inputs }
  }

  suited = moves.all.filter(move => move.suits(world, from))
  attempt = moves.attempt(world, from, suited[rng.below(suited.size)])
  Trial { world, from, inputs: attempt.inputs, attempt }
}

fn main() {
  var rng = random.new(1), trials = List<Trial>()
  for _ in 0..2000 { trials.push(random_trial(edit rng)) }
  runs = play_in_second_engine(trials)
  for index, trial in trials {
    if trial.disagreement(runs[index]) is some(what) {
      panic("the engines disagree about {what} in {json.encode(trial.request())}")
    }
  }

  for ending in Ending.all {
    count = runs.count(run => run.ending == ending and not run.pickups.is_empty())
    if count < 20 {
      panic("only {count} runs take a pickup and end {ending.name}")
    }
  }
}
