// What a change in the physics takes away from a level.
import ./ledges { Ledge }
import ./level { Cell }
import ./network { Link, Network, does_as_much, replays }
import ./physics { World }
import ./survey { Survey }

// The first `severed_count` of these links were between ledges that no move joins any more. The
// rest leave some other way to the same ledge.
pub data Group { links: List<Link>, severed_count: Size }

pub data Losses {
  // The links that no move matches any more, by whether their own buttons fail or still work.
  lost: Group,
  working: Group,
  out_of_reach: List<Ledge>,
  new_pits: List<Ledge>,
  // The pickups that were safe and no longer are.
  pickups: List<Cell>,
  is_exit_lost: Bool,
}

// One of these links joins the same places as `link`, and takes all of its pickups.
spec fn stands_in_for(links: [Link], link: Link) -> Bool {
  any other in links { does_as_much(other, link.from, link.to, link.pickups) }
}

// **Every link that no move matches is listed:** as still working if it replays, and else as lost.
pub spec fn lists_what_is_unmatched(losses: Losses, before: [Link], after: Network) -> Bool {
  every link: Link {
    is_unmatched = before.has(link) and not stands_in_for(after.links, link)
    losses.lost.links.has(link) == (is_unmatched and not replays(after.world, link))
      and losses.working.links.has(link) == (is_unmatched and replays(after.world, link))
  }
}

// The losses name exactly the ledges, pickups and exit that the change has spoiled.
pub spec fn lists_what_is_spoiled(losses: Losses, before: Survey, after: Survey) -> Bool {
  (every ledge: Ledge {
    losses.out_of_reach.has(ledge)
      == (after.network.ledges.has(ledge)
        and before.standing(ledge) is :reachable | :tight | :pit
        and after.standing(ledge) is :unreachable)
  })
    and (every ledge: Ledge {
      losses.new_pits.has(ledge)
        == (after.network.ledges.has(ledge)
          and before.standing(ledge) is :reachable | :tight | :unreachable
          and after.standing(ledge) is :pit)
    })
    and (every cell: Cell {
      losses.pickups.has(cell)
        == (after.network.world.level.tile(cell) is :pickup
          and before.verdict(cell) is :safe
          and after.verdict(cell) is :trap | :unreachable)
    })
    and losses.is_exit_lost == (before.reaches_exit() and not after.reaches_exit())
}

// Compares two surveys of one level.
pub fn Losses.between(before: Survey, after: Survey) -> Losses {
  claim lists_what_is_unmatched(result, before.network.links, after.network)
  claim lists_what_is_spoiled(result, before, after)

  crossings = Set.of(after.network.links.map(link => crossing(after.network, link)))
  (lost, working) = split_by_replay(unmatched_links(before.network, after.network), after.world())
  ledges = after.network.ledges
  Losses {
    lost: Group.new(lost, after.network, crossings),
    working: Group.new(working, after.network, crossings),
    out_of_reach: ledges.filter(ledge => {
      after.standing(ledge) is :unreachable and before.standing(ledge) is not :unreachable
    }),
    new_pits: ledges.filter(ledge => {
      after.standing(ledge) is :pit and before.standing(ledge) is not :pit
    }),
    pickups: after.world().level.pickups().filter(pickup => {
      before.verdict(pickup) is :safe and after.verdict(pickup) is not :safe
    }),
    is_exit_lost: before.reaches_exit() and not after.reaches_exit(),
  }
}

fn unmatched_links(before: Network, after: Network) -> List<Link> {
  claim every link: Link {
    result.has(link) == (before.links.has(link) and not stands_in_for(after.links, link))
  }

  before.links.filter(
    link => not after.links_from(link.from).any(other => other.covers(link.to, link.pickups))
  )
}

// Returns the links whose buttons fail in this world, and those whose buttons work.
fn split_by_replay(links: [Link], world: World) -> (List<Link>, List<Link>) {
  claim every link: Link {
    result.0.has(link) == (links.has(link) and not replays(world, link))
      and result.1.has(link) == (links.has(link) and replays(world, link))
  }

  var failing = List<Link>(), working = List<Link>()
  for link in links {
    if link.works_in(world) { working.push(link) } else { failing.push(link) }
  }

  (failing, working)
}

fn Group.new(take links: List<Link>, network: Network, crossings: Set<Crossing>) -> Group {
  claim every link: Link { result.links.has(link) == (old links).has(link) }

  links.sort_by(link => not is_severed(link, network, crossings))
  Group { severed_count: links.count(link => is_severed(link, network, crossings)), links }
}

// The ledges that a link goes from and to.
type Crossing = (Ledge?, Ledge?)

fn is_severed(link: Link, network: Network, crossings: Set<Crossing>) -> Bool {
  (from, to) = crossing(network, link)
  from != to and not crossings.has((from, to))
}

fn crossing(network: Network, link: Link) -> Crossing {
  (network.ledge_at(link.from), network.ledge_under(link.to))
}

// One line in the list of losses.
pub type Finding =
  | exit
  | out_of_reach(Ledge)
  | new_pit(Ledge)
  | pickup(Cell)
  | lost_link(link: Link, is_severed: Bool)
  | working_link(link: Link, is_severed: Bool)

pub fn Losses.finding_count(self) -> Int { @first_working_index() + @working.links.size }
pub fn Losses.first_working_index(self) -> Int { @new_problem_count() + @lost.links.size }
pub fn Losses.new_problem_count(self) -> Int { @new_problems().size }

// The list has the new problems first, then every lost link, and then those that still work.
pub fn Losses.finding(self, index: Size) -> Finding {
  require index < @finding_count()

  claim if result is :lost_link(link, _) { @lost.links.has(link) }
  claim if result is :working_link(link, _) { @working.links.has(link) }

  new_problems = @new_problems()
  if index < new_problems.size { return new_problems[index] }
  lost_index = index - new_problems.size
  if lost_index < @lost.links.size {
    return :lost_link(@lost.links[lost_index], lost_index < @lost.severed_count)
  }

  working_index = lost_index - @lost.links.size
  :working_link(@working.links[working_index], working_index < @working.severed_count)
}

// What the change has spoiled, apart from links.
fn Losses.new_problems(self) -> List<Finding> {
  exit: List<Finding> = if @is_exit_lost { [:exit] } else { [] }
  exit
    + @out_of_reach.map(ledge => Finding.out_of_reach(ledge))
    + @new_pits.map(ledge => Finding.new_pit(ledge))
    + @pickups.map(cell => Finding.pickup(cell))
}
