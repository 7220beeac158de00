import ./level { Level }
import ./samples { Sketch, Tuning, at, outdoors }

fn standing_at(survey: Survey, cell: Cell) -> Standing? {
  survey.network.ledge_at(cell).map(ledge => survey.standing(ledge))
}

test "ledges are reachable, tight, pits or out of reach" {
  survey = Survey.new(outdoors([
    "....................",
    "##..................",
    "....................",
    "....................",
    "....................",
    "S.................E.",
    "###.###.....########",
    "###.###.....########",
    "###.###.....########",
    "###.###.....########",
    "#######.....########",
  ]))

  expect standing_at(survey, at(5, 5)) == :reachable and standing_at(survey, at(3, 1)) == :pit
  expect standing_at(survey, at(13, 5)) == :tight and standing_at(survey, at(0, 10)) == :unreachable
  expect survey.route()?.tight_jumps == 1
  expect survey.needed_tight_links().map(link => (link.from, link.to))
    == [(at(6, 5), :spot(at(12, 5)))]
}

// The picture as it is, with no sky above it.
fn survey_of(picture: [Text]) -> Survey {
  Survey.new(World { level: Level.from_picture(picture), physics: physics.standard })
}

fn shaft(spikes: Text) -> List<Text> {
  [Text() + "S.......", "#......."] + List.filled(5, "........") + [spikes, "########"]
}

const bounce: List<Text> = List.filled(3, ".......") + ["S^^.^.E", "=######"]

test "a drop or a bounce that has to be let go within two ticks is tight, and so is its ledge" {
  (picture, landing) = each((shaft("^^^^.^.E"), at(4, 1)), (bounce, at(3, 1)))
  survey = survey_of(picture)
  links =
    survey.network.links_from(survey.world().level.start).filter(link => link.to == :spot(landing))
  expect links.map(link => link.is_tight()) == [true]
  expect standing_at(survey, landing) == :tight and survey.route()?.tight_jumps == 2
}

test "a drop that can be let go within eight ticks is comfortable" {
  survey = survey_of(shaft("^^^..^.E"))
  expect standing_at(survey, at(3, 1)) == :reachable and survey.route()?.tight_jumps == 0
}

test "the quarry's exit takes two tight jumps, and each of its ledges has its color" {
  survey = survey_of(samples.quarry())
  expect survey.route().map(route => (route.inputs.size, route.tight_jumps)) == (396, 2)
  expect survey.network.ledges.map(ledge => "{ledge} {survey.standing(ledge).name}") == [
    "spring 12,1 reachable",
    "ledge 16-19,1 pit",
    "ledge 0-3,5 reachable",
    "ledge 7-8,5 reachable",
    "ledge 15,5 reachable",
    "ledge 20-23,5 reachable",
    "ledge 26-27,5 reachable",
    "ledge 33-37,5 tight",
    "spring 38,5 tight",
    "ledge 9-11,7 reachable",
    "ledge 18-19,7 reachable",
    "ledge 35-36,11 tight",
    "ledge 23-25,12 tight",
    "ledge 30-32,12 tight",
    "ledge 8-9,13 tight",
    "ledge 11,13 tight",
    "ledge 17-19,13 tight",
    "ledge 0-1,15 unreachable",
  ]
}

test "with no route to the exit, a ledge is a pit only if there's no way back either" {
  survey = Survey.new(outdoors([
    "S..........E", "#.#........#", "#.#.........", "#.#.........", "#.#.........", "###.........",
  ]))
  expect survey.route() is none
  expect standing_at(survey, at(2, 5)) == :reachable and standing_at(survey, at(1, 1)) == :pit
}

test "a route goes the long way round to avoid a tight jump" {
  survey = Survey.new(outdoors(["S......E", "##.....#", "........", "....#..."]))
  expect survey.route()?.tight_jumps == 0
}

test "a route walks on flat ground, and bounces from spring to spring" {
  flat = Survey.new(outdoors(["S.........E", "###########"])).route() else panic("no route")
  expect not flat.inputs.any(input => input.holds_jump)
  expect Survey.new(outdoors(["S................E", "#=......=......=.#"])).reaches_exit()
}

test "nothing is reachable from a start in the air" {
  survey = Survey.new(outdoors(["S..", "..E", "###"]))
  expect survey.route() is none and standing_at(survey, at(0, 1)) == :unreachable
}

fn verdicts(picture: [Text]) -> List<Verdict> {
  survey = Survey.new(outdoors(picture))
  survey.world().level.pickups().map(pickup => survey.verdict(pickup))
}

test "a pickup is safe on the way, a trap in a pit, and out of reach in the sky" {
  expect verdicts([
    ".....o.",
    ".......",
    ".......",
    ".......",
    ".......",
    "So....E",
    "###.###",
    "###.###",
    "###.###",
    "###o###",
    "#######",
  ]) == [:trap, :safe, :unreachable]
}

test "a pickup that can only be taken on the way to one's death is a trap" {
  expect verdicts(["S...E", "##.##", "##.##", "##o##"]) == [:trap]
}

test "a pickup that's only touched in the tick that the hero dies isn't taken" {
  // This jump is high enough for the hero's head to touch it, but too low to clear the spikes.
  low_jump = physics.Physics { ..physics.standard, jump: 150 }
  survey = Survey.new(outdoors(["..o.", "S.^E", "####"], low_jump))
  expect survey.verdict(at(2, 2)) == :unreachable
}

test "a pickup isn't a trap if the fatal fall that takes it starts out of reach" {
  expect verdicts(["######", "SE....", "###.##", "###.##", "###o##"]) == [:unreachable]
}

test "a pickup behind the exit isn't safe, since the exit ends the level" {
  expect verdicts(["#####", "S.E.o", "#####"]) == [:unreachable]
}

fn link_through(pickup: Cell, from: Cell, to: Place) -> Link {
  Link { from, to, move: moves.all[0], inputs: [], pickups: [pickup], window: 4 }
}

test "a pickup isn't safe if the way to it and the way on are different links" {
  links = [
    link_through(at(9, 9), from: at(0, 1), to: :spot(at(1, 1))),
    link_through(at(9, 9), from: at(2, 1), to: :exit),
  ]

  from_start = Tree.grow(links, :spot(at(0, 1)), :from_root)
  expect find_safe_pickups(links, from_start, Tree.grow(links, :exit, :to_root)).is_empty()
}

// The plain way to search: go over all the links until nothing is added.
fn closure(links: [Link], from: Place) -> Set<Place> {
  var places = Set.of([from])
  loop {
    size = places.size
    for link in links {
      if places.has(:spot(link.from)) { places.add(link.to) }
    }

    if places.size == size { return places }
  }
}

test "every spot stands as a plain search says, and the route replays" (
  sketch: Sketch,
  tuning: Tuning,
) {
  world = World { level: sketch.level(), physics: tuning.physics() }
  survey = Survey.new(world)
  (links, start) = (survey.network.links, Place.spot(world.level.start))
  reached = closure(links, start)
  reached_easily = closure(links.filter(link => link.window > 3), start)
  for spot in survey.network.ledges.flat_map(ledge => ledge.spots()) {
    onward = closure(links, :spot(spot))
    expected: Standing = if not reached.has(:spot(spot)) {
      :unreachable
    } else if not onward.has(:exit) and not onward.has(start) {
      :pit
    } else if reached_easily.has(:spot(spot)) {
      :reachable
    } else {
      :tight
    }

    expect standing_at(survey, spot) == expected
  }

  expect survey.reaches_exit() == reached.has(:exit)
  if survey.route() is some(found) {
    expect world.replay(Hero.at(world.level.start), found.inputs).last()?.phase == :finished
    expect (found.tight_jumps == 0) == reached_easily.has(:exit)
  }
}

test "a pickup is safe exactly if a plain search says so, and its route collects it" (
  sketch: Sketch,
  tuning: Tuning,
) {
  world = World { level: sketch.level(), physics: tuning.physics() }
  survey = Survey.new(world)
  links = survey.network.links
  reached = closure(links, :spot(world.level.start))
  for pickup in world.level.pickups() {
    is_safe = links.any(link => {
      link.pickups.has(pickup)
        and reached.has(:spot(link.from))
        and closure(links, link.to).has(:exit)
    })

    expect (survey.verdict(pickup) is :safe) == is_safe
    found = survey.route_through(pickup) else continue
    trail = world.replay(Hero.at(world.level.start), found.inputs)
    expect trail.any(hero => hero.corners().has(pickup)) and trail.last()?.phase == :finished
  }
}

test "a pickup is out of reach exactly if no move from a reachable spot takes it" (
  sketch: Sketch,
  tuning: Tuning,
) {
  world = World { level: sketch.level(), physics: tuning.physics() }
  survey = Survey.new(world)
  reached = closure(survey.network.links, :spot(world.level.start))
  var taken = Set<Cell>()
  for spot in survey.network.ledges.flat_map(ledge => ledge.spots()) {
    if not reached.has(:spot(spot)) { continue }
    for move in moves.all.filter(move => move.suits(world, spot)) {
      taken.extend(moves.attempt(world, spot, move).pickups)
    }
  }

  for pickup in world.level.pickups() {
    expect (survey.verdict(pickup) is :unreachable) == not taken.has(pickup)
  }
}

// The fewest tight jumps that get to each place: go over all the links until nothing improves.
fn fewest_tight_jumps(links: [Link], from: Place) -> Map<Place, Int> {
  var fewest = Map.of_pairs([(from, 0)]), has_improved = true
  while has_improved {
    has_improved = false
    for link in links {
      count = (fewest.get(:spot(link.from)) else continue) + if link.window <= 3 { 1 } else { 0 }
      if fewest.get(link.to) is some(best) and best <= count { continue }
      fewest[link.to] = count
      has_improved = true
    }
  }

  fewest
}

test "routes have the fewest tight jumps, and those that are always drawn are enough for them" (
  sketch: Sketch,
  tuning: Tuning,
) {
  world = World { level: sketch.level(), physics: tuning.physics() }
  survey = Survey.new(world)
  (links, start) = (survey.network.links, Place.spot(world.level.start))
  fewest = fewest_tight_jumps(links, start)
  expect survey.route().map(found => Int(found.tight_jumps)) == fewest.get(:exit)

  drawn = survey.needed_tight_links()
  expect drawn.all(link => link.window <= 3 and fewest.has(:spot(link.from)))
  shown = links.filter(link => link.window > 3) + drawn
  expect fewest_tight_jumps(shown, start) == fewest
  for ledge in survey.network.ledges {
    place = Place.spot(ledge.first_spot())
    if not fewest.has(place) { continue }
    expect fewest_tight_jumps(shown, place).get(:exit)
      == fewest_tight_jumps(links, place).get(:exit)
  }

  for pickup in world.level.pickups() {
    best = fewest_tight_jumps_through(pickup, links, start)
    expect survey.route_through(pickup).map(found => Int(found.tight_jumps)) == best
    expect fewest_tight_jumps_through(pickup, shown, start) == best
  }
}

fn fewest_tight_jumps_through(pickup: Cell, links: [Link], start: Place) -> Int? {
  fewest = fewest_tight_jumps(links, start)
  links
    .filter(link => link.pickups.has(pickup))
    .filter_map(link => {
      before = try fewest.get(:spot(link.from))
      onward = try fewest_tight_jumps(links, link.to).get(:exit)
      some(before + onward + if link.window <= 3 { 1 } else { 0 })
    })
    .min()
}
