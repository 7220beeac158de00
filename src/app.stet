// A level that's open, and what the user can do to it. This module knows nothing about the screen.
part app_editing, app_history, app_saving, app_tuning

import ./design { Design, Recipe, baseline, describes, restores }
import ./document { Document }
import ./game { Found, Game, overwrite_question }
import ./level { Cell, Edit, Level, Tile }
import ./losses { Finding }
import ./moves { is_at }
import ./network { Link }
import ./physics { Physics, World }
import ./physics_panel { Panel, Request }
import ./playback { Playback, final_hero }
import ./survey { Survey }

// A level that's `closed` is ready for the overview to take back.
pub type Mode =
  | editing
  | tuning(Panel<Design>)
  | playing(Playback)
  | asking(Question)
  | reading_help
  | closed

pub table Question  | text: Str {
  save_draft        | "There's no route to the exit. Save as a draft without one? (y/n)"
  overwrite         | "The file has changed since you opened it. Overwrite it? (y/n)"
  save_physics      | "You've changed the whole game's physics. Save that too? (y/n)"
  overwrite_physics | overwrite_question
  drop_edits        | "Go back without saving this level? (y/n)"
  quit              | "Quit without saving? (y/n)"
}

pub data App {
  document: Document,
  // If the level belongs to a game, the design's physics is the game's.
  game: Game? = none,
  is_from_overview: Bool = false,
  design: Design,
  mode: Mode = :editing,
  // The versions to undo and redo, each with the nearest last.
  earlier: List<Frozen<Recipe>> = [],
  later: List<Frozen<Recipe>> = [],
  cursor: Cell,
  // The spot that arcs are drawn from. It stays behind when the cursor leaves the ground, so that a
  // platform can be placed on an arc.
  anchor: Cell,
  // Which of the anchor's links is shown by itself.
  link_index: Size? = none,
  // Which line of the losses is chosen, while the panel is open.
  finding_index: Size? = none,
  // The tile that was placed last. While the pen is down, it's placed wherever the cursor goes.
  brush: Tile = :platform,
  is_pen_down: Bool = false,
  // What the last key had to say. The next key clears it.
  notice: Text = "",
}

pub fn App.new(take document: Document) -> App {
  App.showing(Design.new(document.world.value), document)
}

// `physics` is the game's, with any change that hasn't been saved.
pub fn App.in_game(take document: Document, take game: Game, physics: Physics) -> App {
  claim result.design.world() == World { level: (old document).world.level, physics }
  claim if (old document).is_new() {
    baseline(result.design) is none
  } else {
    identical(result.design, Design.in_game((old document).world.value, physics))
  }

  // Opening it is neither unsaved work nor a step to undo.
  claim not result.has_unsaved_level() and result.earlier.is_empty()

  design = if document.is_new() {
    Design.new(World { level: document.world.level, physics })
  } else {
    Design.in_game(document.world.value, physics)
  }

  App { ..App.showing(design, document), game }
}

fn App.showing(take design: Design, take document: Document) -> App {
  start = document.world.level.start
  notice = if document.route is :broken {
    "The saved route no longer reaches the exit."
  } else {
    ""
  }

  App { design, document, cursor: start, anchor: start, notice }
}

pub fn App.survey(self) -> read Survey { @design.survey.value }
pub fn App.level(self) -> read Level { @design.world().level }
pub fn App.physics(self) -> Physics { @design.world().physics }

// Goes to the anchor's next link, or with a `step` of -1, to its previous one.
pub fn App.browse_links(edit self, step: Int) {
  count = @survey().network.links_from(@anchor).size
  if count == 0 { return @notice.add("No move from {@anchor} gets anywhere.") }
  @link_index = stepped(@link_index, step, count)
}

pub fn App.chosen_link(self) -> Link? { @survey().network.links_from(@anchor).get(try @link_index) }

// Replays the chosen link, or the route through the pickup at the cursor, or the route to the exit.
pub fn App.play(edit self) {
  // A replay gets to the chosen link's end, or to the exit.
  claim if old @mode is :editing and @mode is :playing(playback) {
    final_hero(playback) is some(hero) and is_at(hero, (old self).chosen_link()?.to else :exit)
  }

  world = @design.world()
  if @chosen_link() is some(link) {
    @mode = :playing(Playback.new(world, link.from, link.inputs))
    return
  }

  route = if world.level.tile(@cursor) is :pickup {
    @survey().route_through(@cursor)
      else return @notice.add("No route takes this pickup to the exit.")
  } else {
    @survey().route() else return @notice.add("There's no route to the exit.")
  }

  @mode = :playing(Playback.new(world, world.level.start, route.inputs))
}

// Moves a selection through a list. A single step goes around its ends, and a longer one stops
// there.
fn stepped(selected: Size?, step: Int, count: Int) -> Size {
  index = selected else return if step > 0 { 0 } else { count - 1 }
  if step.abs() == 1 { (index + step).floor_mod(count) } else { (index + step).clamp(0, count - 1) }
}
