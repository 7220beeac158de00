import ./samples { Sketch, Tuning, at, outdoors }

test "the plainest move to each place is the one that's kept" {
  found = Network.new(outdoors(["S....E", "###.##"]))
  expect found.links_from(at(1, 1)).map(link => "{link.move} to {link.to}")
    == ["walk left to 0,1", "walk right to 2,1", "jump 3 right to 4,1", "jump 4 right to exit"]
  expect found.links_from(at(3, 1)).is_empty()
}

test "a walk isn't displaced by a leap to the same spot that also takes a pickup" {
  corridor = level.Level.from_picture(["o.S.E", "#####"])
  links = Network.new(World { level: corridor, physics: physics.standard })
    .links_from(at(2, 1))
    .filter(link => link.to == :spot(at(1, 1)))
  expect links.map(link => (link.move.kind, link.pickups.size)) == [(:walk, 0), (:leap, 1)]
}

test "a move that comes back to its spot is a link only if it collects something" {
  found = Network.new(outdoors(["o....", ".....", "S...E", "#####"]))
  expect found.links_from(at(0, 1)).any(link => link.to == :spot(at(0, 1)))
  expect not found.links_from(at(3, 1)).any(link => link.to == :spot(at(3, 1)))
}

test "no move that works is forgotten, nor a pickup that it collects" (
  sketch: Sketch,
  tuning: Tuning,
) {
  world = World { level: sketch.level(), physics: tuning.physics() }
  found = Network.new(world)
  for spot in found.ledges.flat_map(ledge => ledge.spots()) {
    links = found.links_from(spot)
    expect links.all(link => link.from == spot)
    for move in moves.all.filter(move => move.suits(world, spot)) {
      tried = moves.attempt(world, spot, move)
      end = tried.end else continue
      if end is :spot(cell) { expect found.ledge_at(cell) is not none }
      expect end == :spot(spot) or links.any(link => link.to == end)
      for pickup in tried.pickups {
        expect links.any(link => link.to == end and link.pickups.has(pickup))
      }
    }
  }
}
