// Tries every move from every standing spot, and keeps those that work as links.
import ./ledges { Ledge, is_standing_spot }
import ./level { Cell, Level }
import ./moves { Attempt, Move, Place, Release, is_at }
import ./physics { Hero, Input, World, after, collects }

// A player who has this many ticks for each of a move's buttons has room for error.
pub const comfortable_window = 4

// A move that works. `window` is how many timings in a row get to the same ledge, counted no
// further than `comfortable_window`.
pub data Link {
  from: Cell,
  to: Place,
  move: Move,
  inputs: List<Input>,
  pickups: List<Cell>,
  window: Int,
}

pub fn Link.is_tight(self) -> Bool { @window < comfortable_window }

// Of two links from one spot, this one has the other's end and takes all of its pickups.
pub fn Link.covers(self, other: Link) -> Bool {
  @to == other.to and other.pickups.all(pickup => @pickups.has(pickup))
}

// Replayed from rest, the link's buttons take the hero to its end, and collect its pickups.
pub spec fn replays(world: World, link: Link) -> Bool {
  is_at(after(world, Hero.at(link.from), link.inputs), link.to)
    and every pickup in link.pickups { collects(world, Hero.at(link.from), link.inputs, pickup) }
}

// Plays the link's own buttons, which may have been chosen under other physics.
pub fn Link.works_in(self, world: World) -> Bool {
  claim result == replays(world, self)

  var hero = Hero.at(@from), missed = copy @pickups
  for tick, input in @inputs {
    invariant hero == after(world, Hero.at(@from), @inputs[..tick])
    invariant every cell: Cell {
      missed.has(cell)
        == (@pickups.has(cell) and not collects(world, Hero.at(@from), @inputs[..tick], cell))
    }

    hero = world.step(hero, input)
    if hero.phase is not :dead { missed.retain(pickup => not hero.corners().has(pickup)) }
  }

  has_arrived = if @to is :spot(cell) { hero == Hero.at(cell) } else { hero.phase is :finished }
  has_arrived and missed.is_empty()
}

// The link begins on a standing spot, and ends on one or in the exit.
pub spec fn is_grounded(level: Level, link: Link) -> Bool {
  is_standing_spot(level, link.from)
    and if link.to is :spot(cell) { is_standing_spot(level, cell) } else { true }
}

// If this move gets anywhere or collects anything, one of these links does as much.
spec fn accounts_for(links: [Link], world: World, from: Cell, move: Move) -> Bool {
  tried = try_move(world, from, move) else return true
  to = tried.end else return true
  (to == :spot(from) and tried.pickups.is_empty())
    or any link in links { does_as_much(link, from, to, tried.pickups) }
}

fn try_move(world: World, from: Cell, move: Move) -> Attempt? {
  if move.suits(world, from) { moves.attempt(world, from, move) } else { none }
}

pub spec fn does_as_much(link: Link, from: Cell, to: Place, pickups: [Cell]) -> Bool {
  link.from == from and link.to == to and every pickup in pickups { link.pickups.has(pickup) }
}

// The links that leave a spot are those from `first` up to `end`.
data LinkRange { first: Size, end: Size }

spec fn is_index_of(ranges: Map<Cell, LinkRange>, links: [Link]) -> Bool {
  (every index, link in links {
    ranges.get(link.from) is some(range) and range.first <= index < range.end
  })
    and every spot, range in ranges {
      range.end <= links.size
        and every index in range.first..range.end { links[index].from == spot }
    }
}

pub type Network {
  pub readonly world: World,
  pub readonly ledges: List<Ledge>,
  pub readonly links: List<Link>,
  // For each pickup that a fatal move collects, the spots that such moves start from.
  pub readonly fatal_grabs: Map<Cell, List<Cell>>,
  ledge_by_spot: Map<Cell, Ledge>,
  links_by_spot: Map<Cell, LinkRange>,
}
  // **Every link works.**
  claim every link in @links { replays(@world, link) and is_grounded(@world.level, link) }
  claim every cell: Cell {
    @ledge_by_spot.has(cell) == is_standing_spot(@world.level, cell)
  }
  claim is_index_of(@links_by_spot, @links)
  // **No move that works is overlooked.**
  claim every spot, _ in @ledge_by_spot {
    every move in moves.all { accounts_for(@links, @world, spot, move) }
  }

pub fn Network.new(take world: World) -> Network {
  claim result.world == old world

  all_ledges = ledges.find(world.level)
  ledge_by_spot = index_by_spot(all_ledges)
  var links = List<Link>(), links_by_spot = Map<Cell, LinkRange>()
  var fatal_grabs = Map<Cell, List<Cell>>()
  for spot, _ in ledge_by_spot {
    invariant is_index_of(links_by_spot, links)
    invariant every done, _ in links_by_spot { not _rest.has(done) }

    first = links.size
    links.append(explore(world, ledge_by_spot, spot, edit fatal_grabs))
    links_by_spot[spot] = LinkRange { first, end: links.size }
  }

  Network { world, ledges: all_ledges, links, fatal_grabs, ledge_by_spot, links_by_spot }
}

fn index_by_spot(all_ledges: [Ledge]) -> Map<Cell, Ledge> {
  claim every cell: Cell {
    result.has(cell) == any ledge in all_ledges { ledges.covers(ledge, cell) }
  }

  var ledge_by_spot = Map<Cell, Ledge>()
  for ledge in all_ledges {
    for spot in ledge.spots() { ledge_by_spot[spot] = ledge }
  }

  ledge_by_spot
}

// Returns the links from one spot. Of several moves to the same place, the plainest is kept. A
// later one joins it if it collects more, and replaces it only if it's easier to time.
fn explore(
  world: World,
  ledge_by_spot: Map<Cell, Ledge>,
  from: Cell,
  edit fatal_grabs: Map<Cell, List<Cell>>,
) -> List<Link> {
  proved require is_standing_spot(world.level, from)

  claim every link in result { replays(world, link) and is_grounded(world.level, link) }
  claim every link in result { link.from == from }
  claim every move in moves.all { accounts_for(result, world, from, move) }

  var links = List<Link>()
  for done, move in moves.all {
    invariant every link in links { link.from == from }
    invariant every earlier in moves.all[..done] { accounts_for(links, world, from, earlier) }

    tried = try_move(world, from, move) else continue
    to = tried.end else {
      for pickup in tried.pickups { fatal_grabs.get_or_insert(pickup, []).push_unique(from) }
      continue
    }

    if to == :spot(from) and tried.pickups.is_empty() { continue }
    var link = Link {
      from,
      to,
      move,
      inputs: tried.inputs,
      pickups: tried.pickups,
      window: comfortable_window,
    }

    link.measure_window(world, ledge_by_spot, links)
    if links.any(kept => kept.is_as_good_as(link)) { continue }
    links.retain(kept => not (link.window > kept.window and link.is_as_good_as(kept)))
    links.push(link)
  }

  links
}

fn Link.is_as_good_as(self, other: Link) -> Bool { @window >= other.window and @covers(other) }

// What a player has to time, with the quickest to measure first. A `turn` is any change of buttons
// that the move makes on purpose in the air.
type Timing = letting_go | takeoff | turn

// A move is as hard as the hardest of its timings. Measuring stops early if it's no easier than one
// of the links that are kept, since it's then dropped.
fn Link.measure_window(edit self, world: World, ledge_by_spot: Map<Cell, Ledge>, kept: [Link]) {
  // There's nothing to time if the hero might as well walk.
  if @pickups.is_empty() and share_ledge(ledge_by_spot, :spot(@from), @to) { return }
  for timing in Timing.all {
    if kept.any(other => other.is_as_good_as(self)) { return }
    @window = match timing {
      :letting_go => {
        release = Release.find(world, @from, @inputs, comfortable_window - 1) else continue
        @count_timings(ledge_by_spot, [-1, 1], lag => release.end_with_lag(world, @inputs, lag))
      }
      :takeoff =>
        @count_timings(ledge_by_spot, [-1, 1], slip => moves.attempt(world, @from, @move, slip).end)
      :turn => {
        directions = @move.lag_directions()
        if directions.is_empty() { continue }
        @count_timings(
          ledge_by_spot,
          directions,
          lag => moves.attempt(world, @from, @move, 0, lag).end,
        )
      }
    }
  }
}

// Counts the right timing, and those in each direction from it that get to the link's ledge, up to
// the first miss. It counts no further than the link's window so far.
fn Link.count_timings(
  self,
  ledge_by_spot: Map<Cell, Ledge>,
  directions: [Int],
  end_when_late_by: fn(Int) -> Place?,
) -> Int {
  var count = 1
  for direction in directions {
    var ticks = direction
    while count < @window
        and end_when_late_by(ticks) is some(end)
        and share_ledge(ledge_by_spot, end, @to) {
      count += 1
      ticks += direction
    }
  }

  count
}

fn share_ledge(ledge_by_spot: Map<Cell, Ledge>, a: Place, b: Place) -> Bool {
  if a is :spot(one) and b is :spot(other) {
    ledge_by_spot.get(one) == ledge_by_spot.get(other)
  } else {
    a == b
  }
}

// The ledge that this cell is a standing spot of.
pub fn Network.ledge_at(self, cell: Cell) -> Ledge? { @ledge_by_spot.get(cell) }

// The exit is on no ledge.
pub fn Network.ledge_under(self, place: Place) -> Ledge? {
  if place is :spot(cell) { @ledge_at(cell) } else { none }
}

pub fn Network.links_from(self, cell: Cell) -> [Link] {
  claim every link in result { @links.has(link) and link.from == cell }
  claim every link in @links {
    if link.from == cell { result.has(link) }
  }

  range = @links_by_spot.get(cell) else return @links[..0]
  @links[range.first..range.end]
}
