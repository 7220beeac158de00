// Tries every move from every standing spot, and keeps those that work as links.
import ./ledges { Ledge, is_standing_spot }
import ./level { Cell, Level }
import ./moves { Attempt, Move, Place, is_at }
import ./physics { Hero, Input, World, after, collects }
import ./timing { comfortable_window }

// A move that works. `window` is the room for error that it leaves, in ticks.
pub data Link {
  from: Cell,
  to: Place,
  move: Move,
  inputs: List<Input>,
  pickups: List<Cell>,
  window: Int,
}

pub fn Link.is_tight(self) -> Bool { @window < comfortable_window }

// The link does as much as a move from its spot that ends there with these pickups.
pub fn Link.covers(self, to: Place, pickups: [Cell]) -> Bool {
  @to == to and pickups.all(pickup => @pickups.has(pickup))
}

// Replayed from rest, the link's buttons take the hero to its end, and collect its pickups.
pub spec fn replays(world: World, link: Link) -> Bool {
  is_at(after(world, Hero.at(link.from), link.inputs), link.to)
    and every pickup in link.pickups { collects(world, Hero.at(link.from), link.inputs, pickup) }
}

// Plays the link's own buttons, which may have been chosen under other physics.
pub fn Link.works_in(self, world: World) -> Bool {
  claim result == replays(world, self)

  var hero = Hero.at(@from), missed = copy @pickups
  for tick, input in @inputs {
    invariant hero == after(world, Hero.at(@from), @inputs[..tick])
    invariant every cell: Cell {
      missed.has(cell)
        == (@pickups.has(cell) and not collects(world, Hero.at(@from), @inputs[..tick], cell))
    }

    hero = world.step(hero, input)
    if hero.phase is not :dead { missed.retain(pickup => not hero.corners().has(pickup)) }
  }

  has_arrived = if @to is :spot(cell) { hero == Hero.at(cell) } else { hero.phase is :finished }
  has_arrived and missed.is_empty()
}

// The link begins on a standing spot, and ends on one or in the exit.
pub spec fn is_grounded(level: Level, link: Link) -> Bool {
  is_standing_spot(level, link.from)
    and if link.to is :spot(cell) { is_standing_spot(level, cell) } else { true }
}

// If this move gets anywhere or collects anything, one of these links does as much.
spec fn accounts_for(links: [Link], world: World, from: Cell, move: Move) -> Bool {
  tried = try_move(world, from, move) else return true
  to = tried.end else return true
  (to == :spot(from) and tried.pickups.is_empty())
    or any link in links { does_as_much(link, from, to, tried.pickups) }
}

fn try_move(world: World, from: Cell, move: Move) -> Attempt? {
  if move.suits(world, from) { moves.attempt(world, from, move) } else { none }
}

pub spec fn does_as_much(link: Link, from: Cell, to: Place, pickups: [Cell]) -> Bool {
  link.from == from and link.to == to and every pickup in pickups { link.pickups.has(pickup) }
}

// The links that leave a spot are those from `first` up to `end`.
data LinkRange { first: Size, end: Size }

spec fn is_index_of(ranges: Map<Cell, LinkRange>, links: [Link]) -> Bool {
  (every index, link in links {
    ranges.get(link.from) is some(range) and range.first <= index < range.end
  })
    and every spot, range in ranges {
      range.end <= links.size
        and every index in range.first..range.end { links[index].from == spot }
    }
}

pub type Network {
  pub readonly world: World,
  pub readonly ledges: List<Ledge>,
  pub readonly links: List<Link>,
  // For each pickup that a fatal move collects, the spots that such moves start from.
  pub readonly fatal_grabs: Map<Cell, List<Cell>>,
  ledge_by_spot: Map<Cell, Ledge>,
  links_by_spot: Map<Cell, LinkRange>,
}
  // **Every link works.**
  claim every link in @links { replays(@world, link) and is_grounded(@world.level, link) }
  claim every cell: Cell {
    @ledge_by_spot.has(cell) == is_standing_spot(@world.level, cell)
  }
  claim is_index_of(@links_by_spot, @links)
  // **No move that works is overlooked.**
  claim every spot, _ in @ledge_by_spot {
    every move in moves.all { accounts_for(@links, @world, spot, move) }
  }

pub fn Network.new(take world: World) -> Network {
  claim result.world == old world

  all_ledges = ledges.find(world.level)
  ledge_by_spot = index_by_spot(all_ledges)
  var links = List<Link>(), links_by_spot = Map<Cell, LinkRange>()
  var fatal_grabs = Map<Cell, List<Cell>>()
  for spot, _ in ledge_by_spot {
    invariant is_index_of(links_by_spot, links)
    invariant every done, _ in links_by_spot { not _rest.has(done) }

    first = links.size
    links.append(explore(world, ledge_by_spot, spot, edit fatal_grabs))
    links_by_spot[spot] = LinkRange { first, end: links.size }
  }

  Network { world, ledges: all_ledges, links, fatal_grabs, ledge_by_spot, links_by_spot }
}

fn index_by_spot(all_ledges: [Ledge]) -> Map<Cell, Ledge> {
  claim every cell: Cell {
    result.has(cell) == any ledge in all_ledges { ledges.covers(ledge, cell) }
  }

  var ledge_by_spot = Map<Cell, Ledge>()
  for ledge in all_ledges {
    for spot in ledge.spots() { ledge_by_spot[spot] = ledge }
  }

  ledge_by_spot
}

// Returns the links from one spot. Of several moves to the same place, the plainest is kept. A
// later one joins it if it collects more, and replaces it only if it's easier to time.
fn explore(
  world: World,
  ledge_by_spot: Map<Cell, Ledge>,
  from: Cell,
  edit fatal_grabs: Map<Cell, List<Cell>>,
) -> List<Link> {
  proved require is_standing_spot(world.level, from)

  claim every link in result { replays(world, link) and is_grounded(world.level, link) }
  claim every link in result { link.from == from }
  claim every move in moves.all { accounts_for(result, world, from, move) }

  var links = List<Link>()
  for done, move in moves.all {
    invariant every link in links { link.from == from }
    invariant every earlier in moves.all[..done] { accounts_for(links, world, from, earlier) }

    tried = try_move(world, from, move) else continue
    to = tried.end else {
      for pickup in tried.pickups { fatal_grabs.get_or_insert(pickup, []).push_unique(from) }
      continue
    }

    if to == :spot(from) and tried.pickups.is_empty() { continue }
    rival_window = widest_window(links, to, tried.pickups)
    window = timing.measure_window(world, from, move, tried, rival_window, end => {
      share_ledge(ledge_by_spot, end, to)
    }) else continue

    link = Link { from, to, move, inputs: tried.inputs, pickups: tried.pickups, window }
    links.retain(kept => not (window > kept.window and link.covers(kept.to, kept.pickups)))
    links.push(link)
  }

  links
}

// The widest window among the links that get there with these pickups, if any does.
fn widest_window(links: [Link], to: Place, pickups: [Cell]) -> Int? {
  claim if result is not none {
    any link in links { link.covers(to, pickups) }
  }

  var widest: Int? = none
  for link in links {
    if link.covers(to, pickups) { widest = max(link.window, widest else link.window) }
  }

  widest
}

fn share_ledge(ledge_by_spot: Map<Cell, Ledge>, a: Place, b: Place) -> Bool {
  if a is :spot(one) and b is :spot(other) {
    ledge_by_spot.get(one) == ledge_by_spot.get(other)
  } else {
    a == b
  }
}

// The ledge that this cell is a standing spot of.
pub fn Network.ledge_at(self, cell: Cell) -> Ledge? { @ledge_by_spot.get(cell) }

// The exit is on no ledge.
pub fn Network.ledge_under(self, place: Place) -> Ledge? {
  if place is :spot(cell) { @ledge_at(cell) } else { none }
}

pub fn Network.links_from(self, cell: Cell) -> [Link] {
  claim every link in result { @links.has(link) and link.from == cell }
  claim every link in @links {
    if link.from == cell { result.has(link) }
  }

  range = @links_by_spot.get(cell) else return @links[..0]
  @links[range.first..range.end]
}
