// Finds the easiest chains of links from one place to all others, or from all others to it.
import ./moves { Place }
import ./network { Link }

// Fewer tight jumps always wins. `effort` is in ticks, with a penalty for leaving the ground.
pub data Cost { tight_jumps: Int = 0, effort: Int = 0 }

// Without this, a route would hop along flat ground, which is slightly quicker than walking.
const takeoff_penalty = 30

pub fn Cost.rank(self) -> (Int, Int) { (@tight_jumps, @effort) }

pub fn Cost.plus(self, other: Cost) -> Cost {
  Cost { tight_jumps: @tight_jumps + other.tight_jumps, effort: @effort + other.effort }
}

pub fn cost_of(link: Link) -> Cost {
  Cost {
    tight_jumps: if link.is_tight() { 1 } else { 0 },
    effort: link.inputs.size + if link.move.kind is :walk { 0 } else { takeoff_penalty },
  }
}

pub type Direction = from_root | to_root

// The end of a link that's nearer to the root.
fn Direction.inner_end(self, link: Link) -> Place {
  if self is :from_root { :spot(link.from) } else { link.to }
}

fn Direction.outer_end(self, link: Link) -> Place {
  if self is :from_root { link.to } else { :spot(link.from) }
}

// How a place is joined to the tree: by the link at this index, `depth` links from the root.
data Branch { link: Size, depth: Size, cost: Cost }

pub type Tree {
  pub readonly root: Place,
  pub readonly direction: Direction,
  branches: Map<Place, Branch>,
}

pub fn Tree.has(self, place: Place) -> Bool { place == @root or @branches.has(place) }

pub fn Tree.cost(self, place: Place) -> Cost? {
  claim (result is not none) == @has(place)

  if place == @root { Cost {} } else { @branches.get(place)?.cost }
}

// The indexes of the links that the tree is made of.
pub fn Tree.links(self) -> List<Size> { @branches.map((_, branch) => branch.link) }

// Each branch is one of these links, and leads to the root or to a branch that's nearer to it.
pub spec fn is_made_of(tree: Tree, links: [Link]) -> Bool {
  every place, branch in tree.branches {
    branch.link < links.size
      and tree.direction.outer_end(links[branch.link]) == place
      and is_within(tree, tree.direction.inner_end(links[branch.link]), branch.depth)
  }
}

spec fn is_within(tree: Tree, place: Place, depth: Int) -> Bool {
  place == tree.root or (tree.branches.get(place) is some(branch) and branch.depth < depth)
}

// No link leads on from the tree to a place that it lacks, so no chain of links is overlooked.
pub spec fn is_fully_grown(tree: Tree, links: [Link]) -> Bool {
  every link in links {
    if tree.has(tree.direction.inner_end(link)) { tree.has(tree.direction.outer_end(link)) }
  }
}

// Dijkstra's algorithm.
pub fn Tree.grow(links: [Link], root: Place, direction: Direction) -> Tree {
  claim result.root == root and result.direction == direction and is_made_of(result, links)
  claim is_fully_grown(result, links)

  links_at = index_by_inner_end(links, direction)
  var tree = Tree { root, direction, branches: Map() }, offers = Heap<Offer>()
  tree.offer(links, links_at.get(root) else [], Cost {}, edit offers)
  while offers.pop(is_cheaper) is some(offer) {
    invariant every index, link in links {
      if tree.has(direction.inner_end(link)) {
        tree.has(direction.outer_end(link)) or is_offered(offers, index)
      }
    }

    place = direction.outer_end(links[offer.link])
    if tree.has(place) { continue }
    depth = tree.depth(direction.inner_end(links[offer.link])) + 1
    tree.branches[place] = Branch { link: offer.link, depth, cost: offer.cost }
    tree.offer(links, links_at.get(place) else [], offer.cost, edit offers)
  }

  tree
}

fn index_by_inner_end(links: [Link], direction: Direction) -> Map<Place, List<Size>> {
  claim every index, link in links {
    result.get(direction.inner_end(link)) is some(indexes) and indexes.has(index)
  }

  var links_at = Map<Place, List<Size>>()
  for index, link in links {
    links_at.get_or_insert(direction.inner_end(link), []).push(index)
  }

  links_at
}

// Offers each of these links that leads somewhere new, from a place that costs this much.
fn Tree.offer(self, links: [Link], indexes: [Size], cost: Cost, edit offers: Heap<Offer>) {
  claim every offer in (old offers).items() { offers.items().has(offer) }
  claim every index in indexes {
    @has(@direction.outer_end(links[index])) or is_offered(offers, index)
  }

  for index in indexes {
    if not @has(@direction.outer_end(links[index])) {
      offers.push(Offer { link: index, cost: cost.plus(cost_of(links[index])) }, is_cheaper)
    }
  }
}

spec fn is_offered(offers: Heap<Offer>, index: Int) -> Bool {
  any offer in offers.items() { offer.link == index }
}

data Offer { link: Size, cost: Cost }

fn is_cheaper(a: Offer, b: Offer) -> Bool { a.cost.rank() < b.cost.rank() }

fn Tree.depth(self, place: Place) -> Size {
  if place == @root { 0 } else { @branches[place].depth }
}

// Each link begins where the one before it ended.
pub spec fn leads(chain: [Link], from: Place, to: Place) -> Bool {
  if chain.size == 0 { return from == to }
  from == :spot(chain[0].from)
    and chain[chain.size - 1].to == to
    and every i in 1..chain.size { chain[i - 1].to == :spot(chain[i].from) }
}

// The links between the root and this place, in the order that the hero takes them.
pub fn Tree.chain(self, links: [Link], place: Place) -> List<Link> {
  proved require is_made_of(self, links) and @has(place)

  claim terminates
  claim every link in result { links.has(link) }
  claim if @direction is :from_root {
    leads(result, @root, place)
  } else {
    leads(result, place, @root)
  }

  var chain = List<Link>(), reached = place
  while reached != @root {
    invariant if @direction is :from_root {
      leads(chain.reversed(), reached, place)
    } else {
      leads(chain, place, reached)
    }

    decreases if reached == @root { 0 } else { @branches[reached].depth + 1 }

    link = links[@branches[reached].link]
    chain.push(link)
    reached = @direction.inner_end(link)
  }

  if @direction is :from_root { chain.reverse() }
  chain
}
