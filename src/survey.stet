// What the links add up to: where the hero can get, and where it can get out of.
import ./ledges { Ledge }
import ./moves { Place }
import ./network { Network }
import ./physics { World }
import ./route { Route, wins }
import ./search { Tree, is_made_of }

pub type Survey { pub readonly network: Network, from_start: Tree, to_start: Tree, to_exit: Tree }
  claim @from_start.root == :spot(@network.world.level.start)
    and @from_start.direction is :from_root
  claim @to_exit.root == :exit and @to_exit.direction is :to_root
  claim is_made_of(@from_start, @network.links) and is_made_of(@to_exit, @network.links)

pub fn Survey.new(take world: World) -> Survey {
  claim result.network.world == old world

  start = Place.spot(world.level.start)
  network = Network.new(world)
  Survey {
    from_start: Tree.grow(network.links, start, :from_root),
    to_start: Tree.grow(network.links, start, :to_root),
    to_exit: Tree.grow(network.links, :exit, :to_root),
    network,
  }
}

pub fn Survey.world(self) -> read World { @network.world }

pub table Standing | title: Str {
  reachable        | "reachable"
  tight            | "reachable only by a tight jump"
  pit              | "a pit with no way out"
  unreachable      | "out of reach"
}

// Getting back to the start counts as a way out. Otherwise every ledge would be a pit until the
// level was finished.
pub fn Survey.standing(self, ledge: Ledge) -> Standing {
  // The hero can walk along a ledge, so one of its spots speaks for all.
  place = Place.spot(ledge.first_spot())
  cost = @from_start.cost(place) else return :unreachable
  if not @to_exit.has(place) and not @to_start.has(place) { return :pit }
  if cost.tight_jumps > 0 { :tight } else { :reachable }
}

pub fn Survey.reaches_exit(self) -> Bool { @from_start.has(:exit) }

// The route with the fewest tight jumps.
pub fn Survey.route(self) -> Route? {
  claim (result is not none) == @reaches_exit()
  claim if result is some(found) { wins(@network.world, found.inputs) }

  if not @reaches_exit() { return none }
  Route.along(@network.world, @from_start.chain(@network.links, :exit))
}
