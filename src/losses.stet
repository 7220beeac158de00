// What a change in the physics takes away from a level.
import ./ledges { Ledge }
import ./level { Cell }
import ./network { Link, Network, does_as_much, replays }
import ./survey { Survey }

pub data Losses {
  // The links that no move does as much as any more, and whose own buttons fail.
  links: List<Link>,
  // The links at the front of that list that were between ledges that nothing joins any more. The
  // rest leave some other way to the same ledge.
  severed_count: Size,
  out_of_reach: List<Ledge>,
  new_pits: List<Ledge>,
  // The pickups that were safe and no longer are.
  pickups: List<Cell>,
  is_exit_lost: Bool,
}

// One of these links joins the same places as `link`, and takes all of its pickups.
spec fn stands_in_for(links: [Link], link: Link) -> Bool {
  any other in links { does_as_much(other, link.from, link.to, link.pickups) }
}

// **Every lost link is listed, and none that still works is.**
pub spec fn lists_what_is_lost(listed: [Link], before: [Link], after: Network) -> Bool {
  every link: Link {
    listed.has(link)
      == (before.has(link)
        and not stands_in_for(after.links, link)
        and not replays(after.world, link))
  }
}

// The losses name exactly the ledges, pickups and exit that the change has spoiled.
pub spec fn lists_what_is_spoiled(losses: Losses, before: Survey, after: Survey) -> Bool {
  (every ledge: Ledge {
    losses.out_of_reach.has(ledge)
      == (after.network.ledges.has(ledge)
        and before.standing(ledge) is :reachable | :tight | :pit
        and after.standing(ledge) is :unreachable)
  })
    and (every ledge: Ledge {
      losses.new_pits.has(ledge)
        == (after.network.ledges.has(ledge)
          and before.standing(ledge) is :reachable | :tight | :unreachable
          and after.standing(ledge) is :pit)
    })
    and (every cell: Cell {
      losses.pickups.has(cell)
        == (after.network.world.level.tile(cell) is :pickup
          and before.verdict(cell) is :safe
          and after.verdict(cell) is :trap | :unreachable)
    })
    and losses.is_exit_lost == (before.reaches_exit() and not after.reaches_exit())
}

// Compares two surveys of one level.
pub fn Losses.between(before: Survey, after: Survey) -> Losses {
  claim lists_what_is_lost(result.links, before.network.links, after.network)
  claim lists_what_is_spoiled(result, before, after)

  crossings = Set.of(after.network.links.map(link => crossing(after.network, link)))
  var links = lost_links(before.network, after.network)
  links.sort_by(link => not is_severed(link, after.network, crossings))
  ledges = after.network.ledges
  Losses {
    severed_count: links.count(link => is_severed(link, after.network, crossings)),
    links,
    out_of_reach: ledges.filter(ledge => {
      after.standing(ledge) is :unreachable and before.standing(ledge) is not :unreachable
    }),
    new_pits: ledges.filter(ledge => {
      after.standing(ledge) is :pit and before.standing(ledge) is not :pit
    }),
    pickups: after.world().level.pickups().filter(pickup => {
      before.verdict(pickup) is :safe and after.verdict(pickup) is not :safe
    }),
    is_exit_lost: before.reaches_exit() and not after.reaches_exit(),
  }
}

fn lost_links(before: Network, after: Network) -> List<Link> {
  claim lists_what_is_lost(result, before.links, after)

  before.links
    .filter(link => not after.links_from(link.from).any(other => other.covers(link)))
    .filter(link => not link.works_in(after.world))
}

// The ledges that a link goes from and to.
type Crossing = (Ledge?, Ledge?)

fn is_severed(link: Link, network: Network, crossings: Set<Crossing>) -> Bool {
  (from, to) = crossing(network, link)
  from != to and not crossings.has((from, to))
}

fn crossing(network: Network, link: Link) -> Crossing {
  (network.ledge_at(link.from), network.ledge_under(link.to))
}

// One line in the list of losses.
pub type Finding =
  | exit
  | out_of_reach(Ledge)
  | new_pit(Ledge)
  | pickup(Cell)
  | link(link: Link, is_severed: Bool)

pub fn Losses.finding_count(self) -> Int { @consequences().size + @links.size }

// The list has the consequences first, and then every lost link.
pub fn Losses.finding(self, index: Size) -> Finding {
  require index < @finding_count()

  claim if result is :link(link, _) { @links.has(link) }

  consequences = @consequences()
  if index < consequences.size { return consequences[index] }
  link_index = index - consequences.size
  :link(@links[link_index], link_index < @severed_count)
}

fn Losses.consequences(self) -> List<Finding> {
  exit: List<Finding> = if @is_exit_lost { [:exit] } else { [] }
  exit
    + @out_of_reach.map(ledge => Finding.out_of_reach(ledge))
    + @new_pits.map(ledge => Finding.new_pit(ledge))
    + @pickups.map(cell => Finding.pickup(cell))
}
