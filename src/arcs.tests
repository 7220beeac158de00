import ./samples { Sketch, Tuning }

test "a spot's arcs are its easiest link to each other ledge, and to the exit" (
  sketch: Sketch,
  tuning: Tuning,
) {
  network = Network.new(World { level: sketch.level(), physics: tuning.physics() })
  for ledge in network.ledges {
    for spot in ledge.spots() {
      drawn = best_links(network, spot)
      expect drawn.all(link => link.from == spot and network.ledge_under(link.to) != ledge)
      for link in network.links_from(spot) {
        target = network.ledge_under(link.to)
        if target == ledge { continue }
        rivals = drawn.filter(rival => network.ledge_under(rival.to) == target)
        expect rivals.size == 1 and rivals[0].window >= link.window
      }
    }
  }
}
