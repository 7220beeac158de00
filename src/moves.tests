import ./physics { Physics }
import ./samples { Sketch, at, outdoors }

fn end_of(picture: [Text], kind: Kind, reach: Int?, slip: Int = 0) -> Place? {
  world = outdoors(picture)
  attempt(world, world.level.start, Move { kind, side: :right, reach }, slip).end
}

test "a jump lands on the column that it aims for" {
  reach = each(0..=5)
  expect end_of(["S.......E", "#########"], :jump, reach) == :spot(at(reach, 1))
}

test "a leap from the edge clears a gap that a standing jump doesn't" {
  gap = [Text() + "S.......E", "#.....###"]
  expect end_of(gap, :jump, none) is none and end_of(gap, :leap, none) == :spot(at(6, 1))
}

test "a leap that's a tick late runs off the edge" {
  expect end_of(["S.......E", "#.....###"], :leap, none, slip: 1) is none
}

test "a drop can go straight down, or back under its ledge" {
  ledge = [Text() + "S..E", "#..#", "....", "....", "####"]
  expect end_of(ledge, :drop, 1) == :spot(at(1, 1)) and end_of(ledge, :drop, 0) == :spot(at(0, 1))
}

test "a climb gets onto a platform that a jump bumps its head on" {
  overhang = [Text() + "...E", ".#.#", "....", "S...", "####"]
  expect end_of(overhang, :jump, 1) == :spot(at(1, 1))
  expect end_of(overhang, :climb, 1) == :spot(at(1, 4))
}

test "a hook goes around the platform overhead" {
  expect end_of(["...E", "#..#", "....", "S...", "#..."], :hook, 0) == :spot(at(0, 4))
}

test "a hop passes under spikes that a jump hits" {
  low = [Text() + "^^^^", "....", "....", "S^.E", "####"]
  expect end_of(low, :jump, 2) is none and end_of(low, :hop, 2) == :spot(at(2, 1))
}

test "a move ends on a spring, and a bounce goes on from it" {
  expect end_of(["S..E", "#=##"], :walk, 1) == :spot(at(1, 1))
  tower = [Text() + "..E", ".##", ".##", ".##", ".##", ".##", "S##", "=##"]
  expect end_of(tower, :bounce, 1) == :spot(at(1, 7)) and end_of(tower, :bounce, none) == :exit
}

test "pickups are collected in the air, but not beyond the exit" {
  world = outdoors(["o....", ".....", "SE.o.", "#####"])
  start = world.level.start
  expect attempt(world, start, Move { kind: :jump, side: :right, reach: 0 }).pickups == [at(0, 3)]
  walk = attempt(world, start, Move { kind: :walk, side: :right, reach: 1 })
  expect walk.end == :exit and walk.pickups.is_empty()
}

test "a walk takes one step at every speed" {
  for speed in 1..1000 {
    world = outdoors(["^.S.^E", "######"], Physics { ..physics.standard, speed })
    for side in Side.all {
      walk = attempt(world, at(2, 1), Move { kind: :walk, side, reach: 1 })
      expect walk.end == :spot(at(2 + side.direction, 1))
    }
  }
}

test "under any physics, every move ends in death, at the exit or on solid ground" (
  sketch: Sketch,
  rules: Physics,
) {
  world = World { level: sketch.level(), physics: rules }
  start = Hero.at(world.level.start)
  for move in all {
    tried = attempt(world, world.level.start, move)
    last = world.replay(start, tried.inputs)[tried.inputs.size]
    match tried.end {
      none => expect last.phase == :dead
      some(:exit) => expect last.phase == :finished
      some(:spot(cell)) => expect world.level.tile(cell.shifted(0, -1)).is_solid
    }
  }
}
