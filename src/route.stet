// A route is the buttons for a whole run, one for each tick, from the start to the exit.
import ./level { Cell }
import ./moves { is_at }
import ./network { Link, replays }
import ./physics { Hero, Input, World, after, collects }
import ./search { leads }

pub data Route { inputs: List<Input>, tight_jumps: Size }

// Replayed from the start, these buttons take the hero to the exit.
pub spec fn wins(world: World, inputs: [Input]) -> Bool {
  after(world, Hero.at(world.level.start), inputs).phase is :finished
}

// Strings the links' buttons together. No gap has to be bridged, since each link ends with the hero
// exactly where the next one begins.
pub fn Route.along(world: World, chain: [Link]) -> Route {
  proved require leads(chain, :spot(world.level.start), :exit)
  proved require every link in chain { replays(world, link) }

  claim wins(world, result.inputs)
  claim every link in chain {
    every pickup in link.pickups {
      collects(world, Hero.at(world.level.start), result.inputs, pickup)
    }
  }

  spec start = Hero.at(world.level.start)
  var inputs = List<Input>()
  for done, link in chain {
    invariant is_at(
      after(world, start, inputs),
      if done == 0 { :spot(world.level.start) } else { chain[done - 1].to },
    )

    proof replay_in_parts(world, start, inputs, link.inputs)
    inputs.extend(link.inputs)
  }

  Route { inputs, tight_jumps: chain.count(link => link.is_tight()) }
}

// Playing two lists of buttons as one is the same as playing the second from where the first ends.
proof fn replay_in_parts(world: World, hero: Hero, first: [Input], second: [Input]) {
  claim after(world, hero, first + second) == after(world, after(world, hero, first), second)
  claim every cell: Cell {
    collects(world, hero, first + second, cell)
      == (collects(world, hero, first, cell)
        or collects(world, after(world, hero, first), second, cell))
  }

  if second.size > 0 {
    replay_in_parts(world, hero, first, second[..second.size - 1])
  }
}
