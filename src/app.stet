// The editor's state, and what the user can do to it. This module knows nothing about the screen.
import ./design { Design, Recipe, baseline, describes, restores }
import ./document { Document }
import ./game { Found, Game, overwrite_question }
import ./level { Cell, Edit, Level, Tile }
import ./losses { Finding }
import ./moves { is_at }
import ./network { Link }
import ./physics { Physics, World }
import ./physics_panel { Panel, Request }
import ./playback { Playback, final_hero }
import ./survey { Survey }

// A level that's `closed` is ready for the overview to take back.
pub type Mode =
  | editing
  | tuning(Panel<Design>)
  | playing(Playback)
  | asking(Question)
  | reading_help
  | closed

pub table Question  | text: Str {
  save_draft        | "There's no route to the exit. Save as a draft without one? (y/n)"
  overwrite         | "The file has changed since you opened it. Overwrite it? (y/n)"
  save_physics      | "You've changed the whole game's physics. Save that too? (y/n)"
  overwrite_physics | overwrite_question
  drop_edits        | "Go back without saving this level? (y/n)"
  quit              | "Quit without saving? (y/n)"
}

pub data App {
  document: Document,
  // If the level belongs to a game, the design's physics is the game's.
  game: Game? = none,
  is_from_overview: Bool = false,
  design: Design,
  mode: Mode = :editing,
  // The versions to undo and redo, each with the nearest last.
  earlier: List<Frozen<Recipe>> = [],
  later: List<Frozen<Recipe>> = [],
  cursor: Cell,
  // The spot that arcs are drawn from. It stays behind when the cursor leaves the ground, so that a
  // platform can be placed on an arc.
  anchor: Cell,
  // Which of the anchor's links is shown by itself.
  link_index: Size? = none,
  // Which line of the losses is chosen, while the panel is open.
  finding_index: Size? = none,
  // The tile that was placed last. While the pen is down, it's placed wherever the cursor goes.
  brush: Tile = :platform,
  is_pen_down: Bool = false,
  // What the last key had to say. The next key clears it.
  notice: Text = "",
}

pub fn App.new(take document: Document) -> App {
  App.showing(Design.new(document.world.value), document)
}

// `physics` is the game's, with any change that hasn't been saved.
pub fn App.in_game(take document: Document, take game: Game, physics: Physics) -> App {
  claim result.design.world() == World { level: (old document).world.level, physics }
  claim if (old document).is_new() {
    baseline(result.design) is none
  } else {
    identical(result.design, Design.in_game((old document).world.value, physics))
  }

  // Opening it is neither unsaved work nor a step to undo.
  claim not result.has_unsaved_level() and result.earlier.is_empty()

  design = if document.is_new() {
    Design.new(World { level: document.world.level, physics })
  } else {
    Design.in_game(document.world.value, physics)
  }

  App { ..App.showing(design, document), game }
}

fn App.showing(take design: Design, take document: Document) -> App {
  start = document.world.level.start
  notice = if document.route is :broken {
    "The saved route no longer reaches the exit."
  } else {
    ""
  }

  App { design, document, cursor: start, anchor: start, notice }
}

pub fn App.survey(self) -> read Survey { @design.survey.value }
pub fn App.level(self) -> read Level { @design.world().level }
pub fn App.physics(self) -> Physics { @design.world().physics }

// The cursor stops at the level's edges.
fn App.put_cursor(edit self, wanted: Cell) {
  @cursor = Cell {
    column: wanted.column.clamp(0, @level().width - 1),
    row: wanted.row.clamp(0, @level().height() - 1),
  }
}

// Moves the cursor `distance` tiles, each of them by these columns and rows.
pub fn App.move_cursor(edit self, columns: Int, rows: Int, distance: Int) {
  var strokes = List<Edit>()
  for _ in 0..distance {
    @put_cursor(@cursor.shifted(columns, rows))
    if @is_pen_down { strokes.push(:paint(@cursor, @brush)) }
  }

  if @is_pen_down { @edit_level(strokes) }
  @anchor_at_cursor()
}

fn App.anchor_at_cursor(edit self) {
  if @survey().network.ledge_at(@cursor) is not none { @anchor = @cursor }
}

// A new level may have left the cursor outside it, or on a standing spot.
fn App.settle_cursor(edit self) {
  @put_cursor(@cursor)
  @anchor_at_cursor()
}

// Goes to the anchor's next link, or with a `step` of -1, to its previous one.
pub fn App.browse_links(edit self, step: Int) {
  count = @survey().network.links_from(@anchor).size
  if count == 0 { return @notice.add("No move from {@anchor} gets anywhere.") }
  @link_index = stepped(@link_index, step, count)
}

pub fn App.chosen_link(self) -> Link? { @survey().network.links_from(@anchor).get(try @link_index) }

pub fn App.paint(edit self, tile: Tile) {
  @brush = tile
  @edit_level([:paint(@cursor, tile)])
}

pub fn App.toggle_pen(edit self) {
  @is_pen_down = not @is_pen_down
  if @is_pen_down { @paint(@brush) }
}

// Makes the edits that aren't refused, as one step to undo.
pub fn App.edit_level(edit self, changes: [Edit]) {
  claim @design.world().physics == (old @design).world().physics
  claim baseline(@design) == baseline(old @design)

  var level = copy @level()
  for change in changes {
    level.apply(change) catch refusal { @notice = refusal.message }
  }

  if level == @level() { return }
  @remember(@design.recipe())
  @design = @design.with_level(level)
  @settle_cursor()
}

fn App.remember(edit self, take version: Recipe) {
  @earlier.push(Frozen.of(version))
  @later.clear()
}

pub fn App.undo(edit self) {
  claim if (old @earlier).last() is some(version) {
    restores(version.value, old @design, @design)
      and @later.last() is some(undone)
      and describes(undone.value, old @design)
  }

  version = @earlier.pop() else return @notice.add("There's nothing to undo.")
  @later.push(Frozen.of(@design.recipe()))
  @restore(version.value)
}

pub fn App.redo(edit self) {
  claim if (old @later).last() is some(version) {
    restores(version.value, old @design, @design)
      and @earlier.last() is some(left)
      and describes(left.value, old @design)
  }

  version = @later.pop() else return @notice.add("There's nothing to redo.")
  @earlier.push(Frozen.of(@design.recipe()))
  @restore(version.value)
}

fn App.restore(edit self, version: Recipe) {
  @design = @design.restored(version)
  @settle_cursor()
}

// Replays the chosen link, or the route through the pickup at the cursor, or the route to the exit.
pub fn App.play(edit self) {
  // A replay gets to the chosen link's end, or to the exit.
  claim if old @mode is :editing and @mode is :playing(playback) {
    final_hero(playback) is some(hero) and is_at(hero, (old self).chosen_link()?.to else :exit)
  }

  world = @design.world()
  if @chosen_link() is some(link) {
    @mode = :playing(Playback.new(world, link.from, link.inputs))
    return
  }

  route = if world.level.tile(@cursor) is :pickup {
    @survey().route_through(@cursor)
      else return @notice.add("No route takes this pickup to the exit.")
  } else {
    @survey().route() else return @notice.add("There's no route to the exit.")
  }

  @mode = :playing(Playback.new(world, world.level.start, route.inputs))
}

pub fn App.start_tuning(edit self) {
  @mode = :tuning(Panel { original: @design })
  @finding_index = none
}

// Opens the panel with its dials already turned, unless this is the physics that's in use.
pub fn App.propose_physics(edit self, physics: Physics) {
  if physics == @physics() { return }
  @start_tuning()
  @design = @design.with_physics(physics)
}

pub fn App.serve_panel(edit self, request: Request) {
  // However many dials are turned, the comparison is with the design that the panel was opened on.
  claim if old @mode is :tuning(panel) and @design.world() != (old @design).world() {
    @design.world().physics == panel.original.world().physics
      or baseline(@design) == panel.original.world().physics
  }

  :tuning(panel) = @mode else return
  match request {
    :show(physics) => (@design, @finding_index) = (preview(panel.original, physics), none)
    :refuse(notice) => @notice = notice
    :browse(step) => @browse_losses(step)
    :keep => {
      if panel.original.world().physics != @physics() { @remember(panel.original.recipe()) }
      @mode = :editing
    }
    :cancel => (@design, @mode) = (panel.original, :editing)
  }
}

fn preview(original: Design, physics: Physics) -> Design {
  claim result.world() == World { ..original.world(), physics }

  // Turning the dials back is no change at all, so the change before this one shows again.
  claim if physics == original.world().physics {
    baseline(result) == baseline(original)
  } else {
    baseline(result) == original.world().physics
  }

  if physics == original.world().physics { original } else { original.with_physics(physics) }
}

// Moves through the list of losses, and takes the cursor to each.
fn App.browse_losses(edit self, step: Int) {
  count = if @design.change is some(change) { change.losses.finding_count() } else { 0 }
  if count == 0 { return }
  @finding_index = stepped(@finding_index, step, count)
  finding = @chosen_finding() else return
  @cursor = match finding {
    :exit => @level().exit
    :out_of_reach(ledge) | :new_pit(ledge) => ledge.first_spot()
    :pickup(cell) => cell
    :lost_link(link, _) | :working_link(link, _) => link.from
  }

  @anchor_at_cursor()
}

pub fn App.chosen_finding(self) -> Finding? {
  if @mode is not :tuning(_) { return none }
  change = try @design.change
  change.losses.finding(try @finding_index)
}

// Stops comparing with the physics before the latest change.
pub fn App.dismiss_losses(edit self) {
  if @design.change is none { return }
  @remember(@design.recipe())
  @design = Design.new(@design.world())
}

// Takes up what game.physics holds now, as a change that can be undone, and keeps the level's
// edits. Returns what was found, or none outside a game.
fn App.take_up_physics(edit self) -> Found? {
  claim @level() == (old self).level()
  claim if @design.world().physics != (old @design).world().physics {
    baseline(@design) == (old @design).world().physics
  }

  var latest = copy try @game
  latest.look_again()
  if latest.found is :unreadable(_) { return latest.found }
  physics = latest.take_up(@physics())
  if physics != @physics() {
    @remember(@design.recipe())
    @design = @design.with_physics(physics)
  }

  @game = latest
  latest.found
}

pub fn App.reload_physics(edit self) {
  mine = @physics()
  found = @take_up_physics() else return
  @notice = match found {
    :held(theirs) if theirs == mine => "game.physics holds this physics."
    :held(_) => "Took up the physics in game.physics."
    :missing => "There's no game.physics, so this physics is unsaved."
    :unreadable(message) => "Not reloaded: {message}"
  }
}

pub fn App.has_unsaved_work(self) -> Bool { @has_unsaved_level() or @has_unsaved_physics() }

// Outside a game, the physics is part of the level.
pub fn App.has_unsaved_level(self) -> Bool {
  @level() != @document.world.level or (@game is none and @physics() != @document.world.physics)
}

pub fn App.has_unsaved_physics(self) -> Bool { @game is some(game) and game.is_unsaved(@physics()) }

// Unsaved physics isn't asked about, since it goes along to the overview.
pub fn App.ask_to_go_back(edit self) {
  @mode = if @has_unsaved_level() { :asking(:drop_edits) } else { :closed }
}

pub fn App.ask_to_save(edit self) {
  if @game is some(game) and game.needs_saving(@physics()) {
    @mode = :asking(:save_physics)
  } else {
    @ask_to_save_level()
  }
}

// Saves the game's physics, and then goes on to the level.
pub fn App.save_with_physics(edit self, overwrites: Bool = false) {
  physics = @physics()
  edit game = @game else return
  match game.try_to_save(physics, overwrites) {
    :done => @ask_to_save_level()
    :conflict => @mode = :asking(:overwrite_physics)
    :failed(notice) => @notice = notice
  }
}

fn App.ask_to_save_level(edit self) {
  if @survey().reaches_exit() {
    @save()
  } else if @catch_up_before_saving() is :may_save {
    @mode = :asking(:save_draft)
  }
}

// A level in a game is only saved under physics that was on the screen, and is in game.physics now.
// This takes up whatever else is there, and says why the save has to stop.
fn App.catch_up_before_saving(edit self) -> Clearance {
  mine = @physics()
  found = @take_up_physics() else return :may_save
  @notice = match found {
    :held(theirs) if theirs == mine => return :may_save
    :held(_) => "Not saved: game.physics has changed. Press s again to save under its physics."
    :missing => "Not saved: game.physics is gone. Press s again to make it."
    :unreadable(message) => "Not saved: {message}"
  }

  :must_stop
}

type Clearance = may_save | must_stop

pub fn App.save(edit self, overwrites: Bool = false) {
  // A question may have been on the screen for a long time, so this is done after the answer too.
  if @catch_up_before_saving() is :must_stop { return }
  survey = @design.survey
  {
    if overwrites { @document.overwrite(survey.value) } else { @document.save(survey.value) }
  } catch e {
    if e.reason is :changed { @mode = :asking(:overwrite) } else { @notice = "Not saved: {e}" }
    return
  }

  @notice = if survey.reaches_exit() {
    "Saved, with a route to the exit."
  } else {
    "Saved as a draft."
  }
}

// Moves a selection through a list. A single step goes around its ends, and a longer one stops
// there.
fn stepped(selected: Size?, step: Int, count: Int) -> Size {
  index = selected else return if step > 0 { 0 } else { count - 1 }
  if step.abs() == 1 { (index + step).floor_mod(count) } else { (index + step).clamp(0, count - 1) }
}
