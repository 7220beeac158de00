import ./physics { Physics }
import ./samples { Sketch, at, outdoors }

fn end_of(picture: [Text], kind: Kind, reach: Int?, takeoff_delay: Int = 0) -> Place? {
  world = outdoors(picture)
  attempt(world, world.level.start, Move { kind, side: :right, reach }, takeoff_delay).end
}

test "a jump lands on the column that it aims for" {
  reach = each(0..=5)
  expect end_of(["S.......E", "#########"], :jump, reach) == :spot(at(reach, 1))
}

test "a move can aim for a lone tile up to 12 columns away, and no further" {
  (kind, ground) = each((Kind.jump, "#"), (Kind.leap, "#"), (Kind.bounce, "="), (Kind.drop, "#"))
  distance = each(2..=13)

  // The hero is fast enough to overshoot, and the tile is far enough down for a drop to get there.
  picture = [Text() + "S" + ".".repeat(28) + "E", ground + ".".repeat(29)]
    + List.filled(11, ".".repeat(30))
    + [".".repeat(distance) + "#" + ".".repeat(29 - distance)]
  world = outdoors(picture, Physics { ..physics.standard, speed: 700 })
  lands = all.any(move => {
    move.kind == kind and attempt(world, world.level.start, move).end == :spot(at(distance, 1))
  })

  expect lands == (distance <= 12)
}

test "the fixed set has these moves to each side, and two that go straight up" {
  side = each(Side.all)
  aimed = "1 2 3 4 5 6 7 8 9 10 11 12 far"
  listed = Kind.all.map(kind => {
    aims = all.filter(move => move.kind == kind and move.side == side).map(move => {
      if move.reach is some(tiles) { "{tiles}" } else { Text() + "far" }
    })

    "{kind.name} {aims.join(" ")}"
  })

  up = if side is :right { "0 " } else { "" }
  expect listed == [
    "walk 1",
    "drop {aimed} 0",
    "jump {up}{aimed}",
    "leap {aimed}",
    "hop 1 2 3 far",
    "climb 1 2",
    "hook 0",
    "bounce {up}{aimed}",
    "vault 1 2 3 far",
  ]
}

test "a leap from the edge clears a gap that a standing jump doesn't" {
  gap = [Text() + "S.......E", "#.....###"]
  expect end_of(gap, :jump, none) is none and end_of(gap, :leap, none) == :spot(at(6, 1))
}

test "a leap that's a tick late runs off the edge" {
  expect end_of(["S.......E", "#.....###"], :leap, none, takeoff_delay: 1) is none
}

test "a delayed takeoff shifts the whole flight by that many ticks of running" {
  world = outdoors([".....S.....E", "############"])
  move = Move { kind: each(Kind.jump, :leap, :hop, :climb), side: each(Side.all), reach: 2 }
  takeoff_delay = each(-2, -1, 1, 2)
  shift = takeoff_delay * world.physics.speed * move.side.direction
  on_time = flight(world, move, 0)
  expect not on_time.is_empty()
  expect flight(world, move, takeoff_delay)
    == on_time.map(hero => Hero { ..hero, x: hero.x + shift })
}

// The ticks of a move from the start in which the hero is above the floor.
fn flight(world: World, move: Move, takeoff_delay: Int) -> List<Hero> {
  start = Hero.at(world.level.start)
  inputs = attempt(world, world.level.start, move, takeoff_delay).inputs
  world.replay(start, inputs).filter(hero => hero.y > start.y)
}

test "at every speed, a leap takes off at the last tick it can, and a drop turns at the first" {
  for speed in 1..1000 {
    world = outdoors(["S...E", "#...#"], Physics { ..physics.standard, speed })

    // The hero's toes leave the tile once it has run 800.
    last_tick = 799 / speed
    leap = attempt(world, at(0, 1), Move { kind: :leap, side: :right })
    expect leap.inputs.find(:jump_right) == last_tick
    drop = attempt(world, at(0, 1), Move { kind: :drop, side: :right, reach: 0 })
    expect drop.inputs.find(:left) == last_tick + 1
  }
}

test "a drop can go straight down, or back under its ledge" {
  ledge = [Text() + "S..E", "#..#", "....", "....", "####"]
  expect end_of(ledge, :drop, 1) == :spot(at(1, 1)) and end_of(ledge, :drop, 0) == :spot(at(0, 1))
}

test "a climb gets onto a platform that a jump bumps its head on" {
  overhang = [Text() + "...E", ".#.#", "....", "S...", "####"]
  expect end_of(overhang, :jump, 1) == :spot(at(1, 1))
  expect end_of(overhang, :climb, 1) == :spot(at(1, 4))
}

test "a hook goes around the platform overhead" {
  expect end_of(["...E", "#..#", "....", "S...", "#..."], :hook, 0) == :spot(at(0, 4))
}

test "a hop passes under spikes that a jump hits" {
  low = [Text() + "^^^^", "....", "....", "S^.E", "####"]
  expect end_of(low, :jump, 2) is none and end_of(low, :hop, 2) == :spot(at(2, 1))
}

test "a move ends on a spring, and a bounce goes on from it" {
  expect end_of(["S..E", "#=##"], :walk, 1) == :spot(at(1, 1))
  tower = [Text() + "..E", ".##", ".##", ".##", ".##", ".##", "S##", "=##"]
  expect end_of(tower, :bounce, 1) == :spot(at(1, 7)) and end_of(tower, :bounce, none) == :exit
}

test "a vault gets onto a platform that a bounce bumps its head on" {
  overhang = [Text() + "...E", ".#.#", "....", "....", "....", "S...", "=###"]
  expect end_of(overhang, :bounce, 1) == :spot(at(1, 1))
  expect end_of(overhang, :vault, 1) == :spot(at(1, 6))
}

test "a spring allows only its own moves, a walk needs a floor, and a drop needs an edge" {
  world = outdoors(["#S...E", "###.=#"])
  (from, side, expected) = each(
    (at(1, 1), Side.left, "jump leap hop climb hook"),
    (at(1, 1), Side.right, "walk jump leap hop climb hook"),
    (at(2, 1), Side.right, "drop jump leap hop climb hook"),
    (at(4, 1), Side.left, "bounce vault"),
  )

  kinds = Kind.all.filter(kind => Move { kind, side }.suits(world, from))
  expect kinds.map(kind => kind.name).join(" ") == expected
}

test "pickups are collected in the air, but not beyond the exit" {
  world = outdoors(["o....", ".....", "SE.o.", "#####"])
  start = world.level.start
  expect attempt(world, start, Move { kind: :jump, side: :right, reach: 0 }).pickups == [at(0, 3)]
  walk = attempt(world, start, Move { kind: :walk, side: :right, reach: 1 })
  expect walk.end == :exit and walk.pickups.is_empty()
}

test "a walk takes one step at every speed" {
  for speed in 1..1000 {
    world = outdoors(["^.S.^E", "######"], Physics { ..physics.standard, speed })
    for side in Side.all {
      walk = attempt(world, at(2, 1), Move { kind: :walk, side, reach: 1 })
      expect walk.end == :spot(at(2 + side.direction, 1))
    }
  }
}

test "under any physics, every move ends in death, at the exit or on solid ground" (
  sketch: Sketch,
  rules: Physics,
) {
  world = World { level: sketch.level(), physics: rules }
  start = Hero.at(world.level.start)
  for move in all {
    tried = attempt(world, world.level.start, move)
    last = world.replay(start, tried.inputs)[tried.inputs.size]
    match tried.end {
      none => expect last.phase == :dead
      some(:exit) => expect last.phase == :finished
      some(:spot(cell)) => expect world.level.tile(cell.shifted(0, -1)).is_solid
    }
  }
}
