import ./ledges
import ./level { Cell, Level }
import ./losses { Finding, Group }
import ./moves { Place }
import ./network { Link, Network }
import ./physics { Hero, standard }
import ./samples { Sketch, Tuning, at, flat, gap, heavy, high_jump, outdoors, quarry }

fn losses_of(design: Design) -> Losses { design.change?.losses else panic("nothing changed") }

// A step three tiles high, which the standard jump just makes.
fn step_up() -> Design {
  Design.new(outdoors(["..o..E", "..####", "..####", "S.####", "######"]))
}

const weak_jump = Physics { ..standard, jump: 450 }

test "a weaker jump loses a step, with its ledge, its pickup and the exit" {
  losses = losses_of(step_up().with_physics(weak_jump))
  expect losses.out_of_reach.map(ledge => "{ledge}") == ["ledge 2-4,4"]
  expect losses.pickups == [at(2, 4)] and losses.is_exit_lost and losses.new_pits.is_empty()
  expect losses.lost.links[..losses.lost.severed_count].map(link => "{link.from} to {link.to}")
    == ["0,1 to 2,4", "0,1 to 3,4", "1,1 to 2,4", "1,1 to 3,4"]
}

test "a weaker jump turns a hollow into a pit" {
  hollow = Design.new(outdoors(["S...E", "##.##", "##.##", "##.##", "#####"]))
  losses = losses_of(hollow.with_physics(weak_jump))
  expect losses.new_pits.map(ledge => "{ledge}") == ["ledge 2,1"] and not losses.is_exit_lost
}

fn findings(losses: Losses) -> List<Finding> {
  List.filled_by(losses.finding_count(), index => losses.finding(index))
}

test "a safe pickup is listed if it becomes a trap" {
  hollow = Design.new(outdoors(["S...E", "##.##", "##.##", "##o##", "#####"]))
  changed = hollow.with_physics(weak_jump)
  expect changed.survey.verdict(at(2, 1)) == :trap
  expect findings(losses_of(changed)).has(:pickup(at(2, 1)))
}

test "a ledge that's put out of reach is listed, even if it was tight or a pit" {
  before = Design.new(outdoors([
    "S...........E",
    "#.....#.###.#",
    "......#.###.#",
    "......#.###.#",
    "......#.###.#",
    "......#######",
  ]))

  losses = losses_of(before.with_physics(Physics { ..standard, speed: 60 }))
  expect losses.out_of_reach.map(ledge => "{ledge} was {before.survey.standing(ledge).name}")
    == ["ledge 7,1 was pit", "ledge 11,1 was pit", "ledge 6,5 was tight", "ledge 8-10,5 was tight"]
}

test "a jump that no longer takes its pickup is lost, though it lands where it did" {
  shaft = Design.new(outdoors(["o##", ".##", "o##", ".##", "S.E", "###"]))
  losses = losses_of(shaft.with_physics(Physics { ..standard, jump: 470 }))
  expect losses.pickups == [at(0, 5)]
  expect losses.lost.links.map(link => "{link.move} from {link.from}")
    == ["jump straight up from 0,1", "leap 1 left from 1,1"]
  expect losses.lost.links.all(link => link.pickups.has(at(0, 5)))
}

test "the same physics loses nothing" {
  expect losses_of(step_up().with_physics(standard)).finding_count() == 0
}

test "the losses follow the level as it's mended" {
  broken = step_up().with_physics(weak_jump)
  var level = copy broken.world().level
  level.apply(:paint(at(1, 1), :platform))
  losses = losses_of(broken.with_level(level))
  expect losses.out_of_reach.is_empty() and not losses.is_exit_lost
}

fn losses_in(picture: [Text], physics: Physics) -> Losses {
  world = World { level: Level.from_picture(picture), physics: standard }
  losses_of(Design.new(world).with_physics(physics))
}

fn ends(group: Group) -> List<Text> { group.links.map(link => "{link.from}→{link.to}") }

test "more gravity loses some of the quarry's links, and leaves others working" {
  losses = losses_in(quarry(), heavy)
  expect losses.lost.links.size == 16 and losses.working.links.size == 14
  expect ends(losses.lost).has("27,5→33,5") and ends(losses.working).has("2,5→8,5")

  // These buttons now touch the exit on their way.
  expect ends(losses.lost).has("11,13→9,13")

  expect losses.is_exit_lost and losses.pickups.size == 3 and losses.new_pits.is_empty()
  expect losses.out_of_reach.size == 8 and losses.out_of_reach.count(ledge => ledge.is_spring) == 1
}

test "a jump that lands short still works if its buttons run on, to a spot or into the exit" {
  losses = losses_in(flat, Physics { ..standard, gravity: 50 })
  expect losses.lost.links.is_empty()
  expect ends(losses.working).sorted() == ["0,1→6,1", "1,1→exit", "6,1→0,1"]
}

test "a jump is lost if its buttons now fall out of the bottom" {
  losses = losses_in(gap, heavy)
  expect ends(losses.lost).has("6,1→0,1") and ends(losses.working).has("0,1→6,1")
}

test "a jump is lost if its buttons end on its spot but miss its pickup" {
  losses = losses_in(quarry(), high_jump)
  expect losses.lost.links.size == 4 and losses.working.links.is_empty()
  expect losses.lost.links.any(link => {
    link.from == at(17, 13) and link.to == :spot(at(23, 5)) and link.pickups.has(at(18, 13))
  })
}

test "an edit moves a link from one group to the other, or out of both" {
  walkway =
    Design.new(outdoors(["S......E", "########"])).with_physics(Physics { ..standard, gravity: 50 })
  expect ends(losses_of(walkway).working).has("6,1→0,1")

  // The jump now comes down on the tile before its end.
  var level = copy walkway.world().level
  level.apply(:paint(at(1, 0), :empty))
  holed = losses_of(walkway.with_level(level))
  expect ends(holed.lost).has("6,1→0,1") and not ends(holed.working).has("6,1→0,1")

  level.apply(:paint(at(6, 0), :empty))
  gone = losses_of(walkway.with_level(level))
  expect not (ends(gone.lost) + ends(gone.working)).has("6,1→0,1")
}

// Every pair of places that some move joins, found without a Network.
fn joined_pairs(world: World) -> Set<(Cell, Place)> {
  var pairs = Set<(Cell, Place)>()
  for spot in ledges.find(world.level).flat_map(ledge => ledge.spots()) {
    for move in moves.all.filter(move => move.suits(world, spot)) {
      tried = moves.attempt(world, spot, move)
      end = tried.end else continue
      if end != :spot(spot) or not tried.pickups.is_empty() { pairs.add((spot, end)) }
    }
  }

  pairs
}

// Some move gets from the link's spot to its end with all of its pickups.
fn can_be_done(world: World, link: Link) -> Bool {
  moves.all.filter(move => move.suits(world, link.from)).any(move => {
    tried = moves.attempt(world, link.from, move)
    tried.end == link.to and Set.of(tried.pickups).has_all(Set.of(link.pickups))
  })
}

// The link's own buttons take all of its pickups, and end at rest on its spot or in the exit.
fn do_buttons_work(world: World, link: Link) -> Bool {
  require ledges.is_standing_spot(world.level, link.from)

  trail = world.replay(Hero.at(link.from), link.inputs)
  last = trail[link.inputs.size]
  link.pickups.all(pickup => trail[1..].any(hero => hero.corners().has(pickup))) and match link.to {
    :spot(cell) => last == Hero { x: cell.column * 1000 + 500, y: cell.row * 1000 }
    :exit => last.phase is :finished
  }
}

test "a link that no move matches is listed once, as still working exactly if its buttons do" (
  sketch: Sketch,
  first: Tuning,
  second: Tuning,
) {
  before = Design.new(World { level: sketch.level(), physics: first.physics() })
  changed = before.with_physics(second.physics())
  (lost, working) = (losses_of(changed).lost.links, losses_of(changed).working.links)
  listed = lost + working
  unmatched = before.survey.network.links.filter(link => not can_be_done(changed.world(), link))
  expect unmatched.all(link => listed.count(other => other == link) == 1)
  expect listed.size == unmatched.size
  expect working.all(link => do_buttons_work(changed.world(), link))
  expect not lost.any(link => do_buttons_work(changed.world(), link))

  parted = joined_pairs(before.world()).difference(joined_pairs(changed.world()))
  expect Set.of(listed.map(link => (link.from, link.to))).has_all(parted)
}

fn is_joined(network: Network, earlier: Link) -> Bool {
  (from, to) = (network.ledge_at(earlier.from), network.ledge_under(earlier.to))
  from == to or network.links.any(link => {
    network.ledge_at(link.from) == from and network.ledge_under(link.to) == to
  })
}

test "the panel's list has every loss, and marks the links whose ledges nothing joins any more" (
  sketch: Sketch,
  first: Tuning,
  second: Tuning,
) {
  changed = Design.new(World { level: sketch.level(), physics: first.physics() })
    .with_physics(second.physics())
  (losses, network) = (losses_of(changed), changed.survey.network)
  var expected: List<Finding> = if losses.is_exit_lost { [:exit] } else { [] }
  for ledge in losses.out_of_reach { expected.push(:out_of_reach(ledge)) }
  for ledge in losses.new_pits { expected.push(:new_pit(ledge)) }
  for cell in losses.pickups { expected.push(:pickup(cell)) }
  for link in losses.lost.links {
    expected.push(:lost_link(link, not is_joined(network, link)))
  }

  for link in losses.working.links {
    expected.push(:working_link(link, not is_joined(network, link)))
  }

  expect findings(losses) == expected
}

test "an edit keeps the comparison with the physics from before the change" {
  // The standard jump makes the step, so only the weak one shows that this change loses nothing.
  changed = step_up().with_physics(weak_jump).with_physics(Physics { ..weak_jump, spring: 700 })
  var level = copy changed.world().level
  level.apply(:paint(at(5, 1), :spikes))
  for again in [changed.with_level(level), Design.from_recipe(changed.recipe())] {
    expect again.change?.before.world().physics == weak_jump
    expect losses_of(again).finding_count() == 0
  }
}
