// What the links add up to: where the hero can get, and where it can get out of.
import ./ledges { Ledge }
import ./level { Cell }
import ./moves { Place }
import ./network { Link, Network }
import ./physics { Hero, World, collects }
import ./route { Route, wins }
import ./search { Cost, Tree, is_fully_grown, is_made_of }

pub type Survey {
  pub readonly network: Network,
  from_start: Tree,
  to_start: Tree,
  to_exit: Tree,
  // For each safe pickup, the index of the link that collects it on the easiest route.
  safe_pickups: Map<Cell, Size>,
  // The pickups that can be collected from the start, whatever happens next.
  touched_pickups: Set<Cell>,
}
  claim @from_start.root == :spot(@network.world.level.start)
    and @from_start.direction is :from_root
  claim @to_exit.root == :exit and @to_exit.direction is :to_root
  claim @to_start.root == :spot(@network.world.level.start) and @to_start.direction is :to_root
  claim is_search_of(@from_start, @network.links)
    and is_search_of(@to_start, @network.links)
    and is_search_of(@to_exit, @network.links)
  claim every pickup, index in @safe_pickups {
    index < @network.links.size and secures(@network.links[index], pickup, @from_start, @to_exit)
  }
  claim every link in @network.links {
    every pickup in link.pickups {
      if secures(link, pickup, @from_start, @to_exit) { @safe_pickups.has(pickup) }
    }
  }
  claim every cell: Cell {
    @touched_pickups.has(cell) == can_take(@network, @from_start, cell)
  }

// The tree has just the places that a chain of links joins to its root.
spec fn is_search_of(tree: Tree, links: [Link]) -> Bool {
  is_made_of(tree, links) and is_fully_grown(tree, links)
}

// A move from a spot that the hero can get to takes this pickup, whether or not the hero lives.
spec fn can_take(network: Network, from_start: Tree, pickup: Cell) -> Bool {
  is_taken_by_link(network.links, from_start, pickup)
    or is_taken_fatally(network, from_start, pickup)
}

spec fn is_taken_by_link(links: [Link], from_start: Tree, pickup: Cell) -> Bool {
  any link in links {
    from_start.has(:spot(link.from)) and link.pickups.has(pickup)
  }
}

spec fn is_taken_fatally(network: Network, from_start: Tree, pickup: Cell) -> Bool {
  network.fatal_grabs.get(pickup) is some(spots)
    and any spot in spots { from_start.has(:spot(spot)) }
}

// It has to be one link that does all three. A pickup isn't safe if one jump takes it on the way
// into a pit, and another takes it on the way from a ledge that's out of reach.
spec fn secures(link: Link, pickup: Cell, from_start: Tree, to_exit: Tree) -> Bool {
  from_start.has(:spot(link.from)) and link.pickups.has(pickup) and to_exit.has(link.to)
}

pub fn Survey.new(take world: World) -> Survey {
  claim result.network.world == old world

  start = Place.spot(world.level.start)
  network = Network.new(world)
  from_start = Tree.grow(network.links, start, :from_root)
  to_exit = Tree.grow(network.links, :exit, :to_root)
  Survey {
    safe_pickups: find_safe_pickups(network.links, from_start, to_exit),
    touched_pickups: find_touched_pickups(network, from_start),
    to_start: Tree.grow(network.links, start, :to_root),
    from_start,
    to_exit,
    network,
  }
}

fn find_safe_pickups(links: [Link], from_start: Tree, to_exit: Tree) -> Map<Cell, Size> {
  claim every pickup, index in result {
    index < links.size and secures(links[index], pickup, from_start, to_exit)
  }

  claim every link in links {
    every pickup in link.pickups {
      if secures(link, pickup, from_start, to_exit) { result.has(pickup) }
    }
  }

  var chosen = Map<Cell, Size>(), costs = Map<Cell, Cost>()
  for index, link in links {
    invariant every pickup, _ in costs { chosen.has(pickup) }

    for pickup in link.pickups {
      before = from_start.cost(:spot(link.from)) else break
      onward = to_exit.cost(link.to) else break
      cost = before.plus(search.cost_of(link)).plus(onward)
      if costs.get(pickup) is some(best) and best.rank() <= cost.rank() { continue }
      chosen[pickup] = index
      costs[pickup] = cost
    }
  }

  chosen
}

fn find_touched_pickups(network: Network, from_start: Tree) -> Set<Cell> {
  claim every cell: Cell { result.has(cell) == can_take(network, from_start, cell) }

  var touched = Set<Cell>()
  for done, link in network.links {
    invariant every cell: Cell {
      touched.has(cell) == is_taken_by_link(network.links[..done], from_start, cell)
    }

    if from_start.has(:spot(link.from)) { touched.extend(link.pickups) }
  }

  for pickup, spots in network.fatal_grabs {
    invariant every cell: Cell {
      touched.has(cell)
        == (is_taken_by_link(network.links, from_start, cell)
          or (not _rest.has(cell) and is_taken_fatally(network, from_start, cell)))
    }

    if spots.any(spot => from_start.has(:spot(spot))) { touched.add(pickup) }
  }

  touched
}

pub fn Survey.world(self) -> read World { @network.world }

pub table Standing | title: Str {
  reachable        | "reachable"
  tight            | "reachable only by a tight jump"
  pit              | "a pit with no way out"
  unreachable      | "out of reach"
}

// Getting back to the start counts as a way out. Otherwise every ledge would be a pit until the
// level was finished.
pub fn Survey.standing(self, ledge: Ledge) -> Standing {
  // The hero can walk along a ledge, so one of its spots speaks for all.
  place = Place.spot(ledge.first_spot())
  cost = @from_start.cost(place) else return :unreachable
  if not @to_exit.has(place) and not @to_start.has(place) { return :pit }
  if cost.tight_jumps > 0 { :tight } else { :reachable }
}

pub fn Survey.reaches_exit(self) -> Bool { @from_start.has(:exit) }

// The route with the fewest tight jumps.
pub fn Survey.route(self) -> Route? {
  claim (result is not none) == @reaches_exit()
  claim if result is some(found) { wins(@network.world, found.inputs) }

  if not @reaches_exit() { return none }
  Route.along(@network.world, @from_start.chain(@network.links, :exit))
}

pub table Verdict | title: Str {
  safe            | "safe"
  trap            | "a trap, with no way on to the exit"
  unreachable     | "out of reach"
}

pub fn Survey.verdict(self, pickup: Cell) -> Verdict {
  claim (result is :safe)
    == any link in @network.links { secures(link, pickup, @from_start, @to_exit) }
  claim (result is :unreachable) == not can_take(@network, @from_start, pickup)

  if @safe_pickups.has(pickup) { return :safe }
  if @touched_pickups.has(pickup) { :trap } else { :unreachable }
}

// One run from the start that collects this pickup and goes on to the exit.
pub fn Survey.route_through(self, pickup: Cell) -> Route? {
  // **Safe means there and onward.**
  claim terminates
  claim (result is not none) == (@verdict(pickup) is :safe)
  claim if result is some(found) {
    wins(@network.world, found.inputs)
      and collects(@network.world, Hero.at(@network.world.level.start), found.inputs, pickup)
  }

  links = @network.links
  link = links[try @safe_pickups.get(pickup)]
  var chain = @from_start.chain(links, :spot(link.from))
  chain.push(link)
  chain.append(@to_exit.chain(links, link.to))
  Route.along(@network.world, chain)
}

// The tight links on the easiest ways to each place and pickup, and from there to the exit.
pub fn Survey.needed_tight_links(self) -> List<Link> {
  claim every link in result { @network.links.has(link) }

  Set.of(@from_start.links() + @to_exit.links() + @safe_pickups.values())
    .keys()
    .filter(index => @network.links[index].is_tight())
    .map(index => @network.links[index])
    .filter(link => @from_start.has(:spot(link.from)))
}
