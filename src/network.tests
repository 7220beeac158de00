import ./physics { Physics }
import ./samples { Sketch, Tuning, at, outdoors }

// The widest timing window among the links over a gap, or none if it can't be crossed.
fn window_over(gap: Int, speed: physics.Rate = 180) -> Int? {
  picture = ["S.{".".repeat(gap)}...E", "##{".".repeat(gap)}####"]
  found = Network.new(outdoors(picture, Physics { ..physics.standard, speed }))
  crossings = found.links.filter(link => link.from.column < 2 and link.to == :spot(at(2 + gap, 1)))
  crossings.map(link => link.window).max()
}

// A jump is 27 ticks in the air, and the hero is 600 wide. So a gap of 5 tiles leaves
// 27 * speed + 600 - 5000 to spare, which at a speed of 180 is 460, or 3 of the ticks before the
// edge.
test "a wider gap or a slower hero leaves less room for error, and then none" {
  expect window_over(4) == comfortable_window and window_over(5) == 3 and window_over(6) is none
  expect window_over(5, 200) == comfortable_window and window_over(5, 170) == 1
  expect window_over(5, 160) is none
}

test "a mistimed jump that lands on some other ledge is still a miss" {
  found = Network.new(outdoors([
    "S.........E",
    "##.....####",
    "##.....####",
    "##.....####",
    "##.....####",
    "###########",
  ]))

  crossings = found.links_from(at(1, 5)).filter(link => link.to == :spot(at(7, 5)))
  expect crossings.map(link => link.window).max() == 3
}

// With jump held for one, two or three ticks, the hero's head rises to 2060, 2410 or 2730. Held for
// four, it gets to 3020, which is in the spikes.
test "a hop is tight if jump has to be let go in time" {
  found = Network.new(outdoors(["^^^^^^^^", "........", "........", "S^.....E", "########"]))
  expect found.links_from(at(0, 1)).map(link => link.window).max() == 3
}

// The window as NOTES.md defines it, from every timing that could count toward it.
fn plain_window(world: World, from: Cell, move: Move) -> Int {
  all_ledges = ledges.find(world.level)
  on_time = moves.attempt(world, from, move)
  goal: List<Place> = match on_time.end else panic("the move doesn't work") {
    :exit => [:exit]
    :spot(cell) => all_ledges
      .filter(ledge => ledge.spots().has(cell))
      .flat_map(ledge => ledge.spots().map(spot => Place.spot(spot)))
  }

  if goal.has(:spot(from)) and on_time.pickups.is_empty() { return 4 }
  hits = List.filled_by(7, index => {
    moves.attempt(world, from, move, slip: index - 3).end is some(end) and goal.has(end)
  })

  var widest = 0
  for first in 0..=3 {
    for last in 3..first + 4 {
      if not hits[first..last + 1].has(false) { widest = max(widest, last - first + 1) }
    }
  }

  widest
}

test "each link has its move's window, and no move to the same place has a wider one" (
  sketch: Sketch,
  tuning: Tuning,
  choice: u8,
) {
  world = World { level: sketch.level(), physics: tuning.physics() }
  found = Network.new(world)
  spots = found.ledges.flat_map(ledge => ledge.spots())
  if spots.is_empty() { return }
  from = spots[choice % spots.size]
  links = found.links_from(from)
  for link in links {
    expect link.window == plain_window(world, from, link.move)
    expect link.is_tight() == (link.window <= 3)
  }

  for move in moves.all.filter(move => move.suits(world, from)) {
    end = moves.attempt(world, from, move).end else continue
    window = plain_window(world, from, move)
    expect end == :spot(from) or links.any(link => link.to == end and link.window >= window)
  }
}

test "the plainest move to each place is the one that's kept" {
  found = Network.new(outdoors(["S....E", "###.##"]))
  expect found.links_from(at(1, 1)).map(link => "{link.move} to {link.to}")
    == ["walk left to 0,1", "walk right to 2,1", "jump 3 right to 4,1", "jump 4 right to exit"]
  expect found.links_from(at(3, 1)).is_empty()
}

test "a walk isn't displaced by a leap to the same spot that also takes a pickup" {
  corridor = level.Level.from_picture(["o.S.E", "#####"])
  links = Network.new(World { level: corridor, physics: physics.standard })
    .links_from(at(2, 1))
    .filter(link => link.to == :spot(at(1, 1)))
  expect links.map(link => (link.move.kind, link.pickups.size)) == [(:walk, 0), (:leap, 1)]
}

test "a move that comes back to its spot is a link only if it collects something" {
  found = Network.new(outdoors(["o....", ".....", "S...E", "#####"]))
  expect found.links_from(at(0, 1)).any(link => link.to == :spot(at(0, 1)))
  expect not found.links_from(at(3, 1)).any(link => link.to == :spot(at(3, 1)))
}

test "no move that works is forgotten, nor a pickup that it collects" (
  sketch: Sketch,
  tuning: Tuning,
) {
  world = World { level: sketch.level(), physics: tuning.physics() }
  found = Network.new(world)
  for spot in found.ledges.flat_map(ledge => ledge.spots()) {
    links = found.links_from(spot)
    expect links.all(link => link.from == spot)
    for move in moves.all.filter(move => move.suits(world, spot)) {
      tried = moves.attempt(world, spot, move)
      end = tried.end else continue
      if end is :spot(cell) { expect found.ledge_at(cell) is not none }
      expect end == :spot(spot) or links.any(link => link.to == end)
      for pickup in tried.pickups {
        expect links.any(link => link.to == end and link.pickups.has(pickup))
      }
    }
  }
}
