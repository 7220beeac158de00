const round_numbers = Physics { gravity: 40, speed: 200, jump: 500, spring: 720 }

fn world_of(picture: [Text]) -> World {
  World { level: Level.from_picture(picture), physics: round_numbers }
}

fn trail_of(world: World, symbols: Str) -> List<Hero> {
  inputs = symbols.char_list().map(symbol => {
    Input.all.first_where(input => input.symbol == symbol) else panic("no such input")
  })

  world.replay(Hero.at(world.level.start), inputs)
}

fn end_of(picture: [Text], symbols: Str) -> Hero {
  trail_of(world_of(picture), symbols)[symbols.size]
}

// The greatest height of the hero's feet above the floor of a tall, empty room.
fn peak(floor: Str, symbols: Str) -> Int? {
  room = List.filled(9, Text() + "...") + ["S.E", floor]
  trail_of(world_of(room), symbols).map(hero => hero.y - tile_size).max()
}

test "a held jump rises by 500 + 460 + … + 20, and letting go cuts it short" {
  expect peak("###", "J".repeat(20)) == 3380
  expect peak("###", "J" + ".".repeat(19)) == 500 + 210 + 170 + 130 + 90 + 50 + 10
}

test "a spring throws the hero by 720 + 680 + … + 40, whatever is pressed" {
  expect peak("=##", each(".", "J").repeat(30)) == 6840
}

test "a spring draws the hero to its middle before it fires" {
  trail = trail_of(world_of([".....", ".....", "S...E", "#=###"]), "rrrlll")
  expect trail.map(hero => hero.x) == [500, 700, 900, 1100, 1300, 1500, 1300]
  expect trail[5].y == 1000 and trail[6].y == 1720
}

test "an idle hero steps to the middle of the tile that holds it up" {
  expect end_of(["S..E", "####"], "rrr...") == Hero.at(Cell { column: 1, row: 1 })
  expect end_of(["S..E", "#..#"], "rrr...") == Hero.at(Cell { column: 0, row: 1 })
}

test "walls and ceilings stop the hero" {
  expect end_of(["S#E", "###"], "rrrr").x == 700 and end_of(["S#E", "###"], "llll").x == 300
  expect end_of(["S#E", "###"], "J") == Hero { x: 500, y: 1100 }
}

test "spikes and the bottom kill, and the exit finishes" {
  expect end_of(["S^E", "###"], "r").phase == :free and end_of(["S^E", "###"], "rr").phase == :dead
  expect end_of(["S..E", "#..#"], "rrrr" + ".".repeat(10)).phase == :dead
  expect end_of(["SE", "##"], "rrllll") == Hero { x: 900, y: 1000, phase: :finished }
}

test "the upper half of a tile of spikes is harmless" {
  hero = end_of(["...", "S^E", "###"], "RR")
  expect hero.corners().has(Cell { column: 1, row: 1 }) and hero.phase == :jumping
}

test "a fall reaches a top speed, and still lands" {
  shaft = [Text() + "S."] + List.filled(60, Text() + "..") + [".E", "##"]
  trail = trail_of(world_of(shaft), ".".repeat(90))
  expect trail.map(hero => hero.rise).min() == -900
  expect trail[90] == Hero.at(Cell { column: 0, row: 1 })
}

test "the first tick off an edge is no faster than the top speed, however strong gravity is" {
  var world = world_of(["S..E", "#..#"])
  world.physics.gravity = 999
  expect trail_of(world, "rrrr")[4] == Hero { x: 1300, y: 100, rise: -900 }
}
