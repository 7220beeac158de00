import ./ledges
import ./level { Cell }
import ./losses { Finding }
import ./moves { Place }
import ./network { Link }
import ./physics { Hero, standard }
import ./samples { Sketch, Tuning, at, outdoors }

fn losses_of(design: Design) -> Losses { design.change?.losses else panic("nothing changed") }

// A step three tiles high, which the standard jump just makes.
fn step_up() -> Design {
  Design.new(outdoors(["..o..E", "..####", "..####", "S.####", "######"]))
}

const weak_jump = Physics { ..standard, jump: 450 }

test "a weaker jump loses a step, with its ledge, its pickup and the exit" {
  losses = losses_of(step_up().with_physics(weak_jump))
  expect losses.out_of_reach.map(ledge => "{ledge}") == ["ledge 2-4,4"]
  expect losses.pickups == [at(2, 4)] and losses.is_exit_lost and losses.new_pits.is_empty()
  expect losses.links[..losses.severed_count].map(link => "{link.from} to {link.to}")
    == ["0,1 to 2,4", "0,1 to 3,4", "1,1 to 2,4", "1,1 to 3,4"]
}

test "a weaker jump turns a hollow into a pit" {
  hollow = Design.new(outdoors(["S...E", "##.##", "##.##", "##.##", "#####"]))
  losses = losses_of(hollow.with_physics(weak_jump))
  expect losses.new_pits.map(ledge => "{ledge}") == ["ledge 2,1"] and not losses.is_exit_lost
}

fn findings(losses: Losses) -> List<Finding> {
  List.filled_by(losses.finding_count(), index => losses.finding(index))
}

test "a safe pickup is listed if it becomes a trap" {
  hollow = Design.new(outdoors(["S...E", "##.##", "##.##", "##o##", "#####"]))
  changed = hollow.with_physics(weak_jump)
  expect changed.survey.verdict(at(2, 1)) == :trap
  expect findings(losses_of(changed)).has(:pickup(at(2, 1)))
}

test "a ledge that's put out of reach is listed, even if it was tight or a pit" {
  before = Design.new(outdoors([
    "S...........E",
    "#.....#.###.#",
    "......#.###.#",
    "......#.###.#",
    "......#.###.#",
    "......#######",
  ]))

  losses = losses_of(before.with_physics(Physics { ..standard, speed: 60 }))
  expect losses.out_of_reach.map(ledge => "{ledge} was {before.survey.standing(ledge).name}")
    == ["ledge 7,1 was pit", "ledge 11,1 was pit", "ledge 6,5 was tight", "ledge 8-10,5 was tight"]
}

test "a jump that no longer takes its pickup is lost, though it lands where it did" {
  shaft = Design.new(outdoors(["o##", ".##", "o##", ".##", "S.E", "###"]))
  losses = losses_of(shaft.with_physics(Physics { ..standard, jump: 470 }))
  expect losses.pickups == [at(0, 5)]
  expect losses.links.map(link => "{link.move} from {link.from}")
    == ["jump straight up from 0,1", "leap 1 left from 1,1"]
  expect losses.links.all(link => link.pickups.has(at(0, 5)))
}

test "the same physics loses nothing" {
  expect losses_of(step_up().with_physics(standard)).links.is_empty()
}

test "the losses follow the level as it's mended" {
  broken = step_up().with_physics(weak_jump)
  var level = copy broken.world().level
  level.apply(:paint(at(1, 1), :platform))
  losses = losses_of(broken.with_level(level))
  expect losses.out_of_reach.is_empty() and not losses.is_exit_lost
}

// Every pair of places that some move joins, found without a Network.
fn joined_pairs(world: World) -> Set<(Cell, Place)> {
  var pairs = Set<(Cell, Place)>()
  for spot in ledges.find(world.level).flat_map(ledge => ledge.spots()) {
    for move in moves.all.filter(move => move.suits(world, spot)) {
      tried = moves.attempt(world, spot, move)
      end = tried.end else continue
      if end != :spot(spot) or not tried.pickups.is_empty() { pairs.add((spot, end)) }
    }
  }

  pairs
}

// Some move gets from the link's spot to its end with all of its pickups.
fn can_be_done(world: World, link: Link) -> Bool {
  moves.all.filter(move => move.suits(world, link.from)).any(move => {
    tried = moves.attempt(world, link.from, move)
    tried.end == link.to and Set.of(tried.pickups).has_all(Set.of(link.pickups))
  })
}

// The link's own buttons take all of its pickups, and end at rest on its spot or in the exit.
fn do_buttons_work(world: World, link: Link) -> Bool {
  require ledges.is_standing_spot(world.level, link.from)

  trail = world.replay(Hero.at(link.from), link.inputs)
  last = trail[link.inputs.size]
  link.pickups.all(pickup => trail[1..].any(hero => hero.corners().has(pickup))) and match link.to {
    :spot(cell) => last == Hero { x: cell.column * 1000 + 500, y: cell.row * 1000 }
    :exit => last.phase is :finished
  }
}

test "a link is lost, and listed once, if no move does as much and its own buttons fail" (
  sketch: Sketch,
  first: Tuning,
  second: Tuning,
) {
  before = Design.new(World { level: sketch.level(), physics: first.physics() })
  changed = before.with_physics(second.physics())
  listed = losses_of(changed).links
  unmatched = before.survey.network.links.filter(link => not can_be_done(changed.world(), link))
  expected = unmatched.filter(link => not do_buttons_work(changed.world(), link))
  expect expected.all(link => listed.has(link)) and listed.size == expected.size

  parted = joined_pairs(before.world()).difference(joined_pairs(changed.world()))
  expect Set.of(unmatched.map(link => (link.from, link.to))).has_all(parted)
}

test "the panel's list has every loss, and marks the links whose ledges nothing joins any more" (
  sketch: Sketch,
  first: Tuning,
  second: Tuning,
) {
  changed = Design.new(World { level: sketch.level(), physics: first.physics() })
    .with_physics(second.physics())
  (losses, network) = (losses_of(changed), changed.survey.network)
  var expected: List<Finding> = if losses.is_exit_lost { [:exit] } else { [] }
  for ledge in losses.out_of_reach { expected.push(:out_of_reach(ledge)) }
  for ledge in losses.new_pits { expected.push(:new_pit(ledge)) }
  for cell in losses.pickups { expected.push(:pickup(cell)) }
  for lost in losses.links {
    (from, to) = (network.ledge_at(lost.from), network.ledge_under(lost.to))
    is_still_joined = from == to or network.links.any(link => {
      network.ledge_at(link.from) == from and network.ledge_under(link.to) == to
    })

    expected.push(:link(lost, not is_still_joined))
  }

  expect findings(losses) == expected
}

test "an edit keeps the comparison with the physics from before the change" {
  // The standard jump makes the step, so only the weak one shows that this change loses nothing.
  changed = step_up().with_physics(weak_jump).with_physics(Physics { ..weak_jump, spring: 700 })
  var level = copy changed.world().level
  level.apply(:paint(at(5, 1), :spikes))
  for again in [changed.with_level(level), Design.from_recipe(changed.recipe())] {
    expect again.change?.before.world().physics == weak_jump
    expect losses_of(again).finding_count() == 0
  }
}
