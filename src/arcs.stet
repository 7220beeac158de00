// Chooses the arcs that are drawn over the level. Each is a replay of a move's buttons, so what's
// on the screen is the path that the hero takes.
import extra/tui { Style }
import ./app { App }
import ./dots { Stroke }
import ./ledges { Ledge }
import ./level { Cell }
import ./looks
import ./moves { Move, Side, is_at }
import ./network { Link, Network, replays }
import ./physics { Hero, Input, World, after, is_in_open }
import ./survey { Survey }

// How much of its path a hero who's being replayed leaves behind.
const tail_ticks = 90

// An arc is solid only if the hero can follow it to a safe end, under the present physics.
pub data Arc { trail: List<Hero>, stroke: Stroke, style: Style }

fn Arc.dotted(world: World, from: Cell, inputs: [Input], style: Style) -> Arc {
  proved require is_in_open(world.level, from)

  Arc { trail: world.replay(Hero.at(from), inputs), stroke: :dotted, style }
}

// The arc is the hero's path under the link's buttons, and gets to the link's end.
spec fn follows(arc: Arc, world: World, link: Link) -> Bool {
  arc.trail.size == link.inputs.size + 1
    and (every ticks in 0..=link.inputs.size {
      arc.trail[ticks] == after(world, Hero.at(link.from), link.inputs[..ticks])
    })
    and is_at(arc.trail[link.inputs.size], link.to)
}

fn Arc.solid(world: World, link: Link, style: Style) -> Arc {
  proved require is_in_open(world.level, link.from) and replays(world, link)

  claim follows(result, world, link)

  Arc { trail: world.replay(Hero.at(link.from), link.inputs), stroke: :solid, style }
}

// Later arcs are drawn over earlier ones.
pub fn to_draw(app: App) -> List<Arc> {
  // **Every jump that's shown as possible works.**
  claim if app.mode is not :playing(_) {
    every arc in result {
      arc.stroke is :dotted
        or (any link in app.design.survey.network.links {
          follows(arc, app.design.survey.network.world, link)
        })
        or (app.design.change is some(change) and any link in change.losses.working.links {
          follows(arc, app.design.survey.network.world, link)
        })
    }
  }

  survey = app.survey()
  if app.mode is :playing(playback) {
    return [
      Arc {
        trail: copy playback.path().last_items(tail_ticks),
        stroke: :solid,
        style: looks.possible,
      },
    ]
  }

  if app.chosen_link() is some(link) { return [link_arc(survey, link)] }

  if app.chosen_finding() is some(:lost_link(link, _)) and app.design.change is some(change) {
    // The link as it was, over what the same move does now.
    now = moves.attempt(survey.world(), link.from, link.move)
    return [
      Arc.dotted(survey.world(), link.from, now.inputs, looks.faint),
      Arc.dotted(change.before.world(), link.from, link.inputs, looks.lost),
    ]
  }

  if app.chosen_finding() is some(:working_link(link, _)) {
    // It hasn't been timed under this physics, so it isn't colored as easy or as tight.
    return [Arc.solid(survey.world(), link, looks.faint)]
  }

  var arcs = List<Arc>()
  if survey.network.ledge_at(app.anchor) is not none {
    arcs.append(longest_arcs(survey.world(), app.anchor))
    for link in best_links(survey.network, app.anchor) { arcs.push(link_arc(survey, link)) }
  }

  arcs + survey.needed_tight_links().map(link => link_arc(survey, link))
}

fn link_arc(survey: Survey, link: Link) -> Arc {
  proved require survey.network.links.has(link)

  claim follows(result, survey.network.world, link)

  Arc.solid(survey.world(), link, if link.is_tight() { looks.risky } else { looks.possible })
}

// The longest jump to each side, whether or not it lands, as a guide to where a platform could go.
fn longest_arcs(world: World, from: Cell) -> List<Arc> {
  proved require is_in_open(world.level, from)

  Side.all.map(side => {
    leap = Move { kind: :leap, side }
    move = if leap.suits(world, from) { leap } else { Move { kind: :bounce, side } }
    Arc.dotted(world, from, moves.attempt(world, from, move).inputs, looks.faint)
  })
}

// The easiest link to each other ledge, and to the exit. All of a spot's links at once would be a
// tangle.
fn best_links(network: Network, from: Cell) -> List<Link> {
  claim every link in result { network.links.has(link) }

  var best = Map<Ledge?, Link>()
  for link in network.links_from(from) {
    target = network.ledge_under(link.to)
    if target == network.ledge_at(from) { continue }
    if best.get(target) is some(rival) and rival.window >= link.window { continue }
    best[target] = link
  }

  best.values()
}
