// The editor's state, and what the user can do to it. This module knows nothing about the screen.
import ./design { Design, Recipe }
import ./level { Cell, Edit, Level, Tile }
import ./network { Link }
import ./physics { World }
import ./survey { Survey }

pub data App {
  design: Design,
  // The versions to undo and redo, each with the nearest last.
  earlier: List<Frozen<Recipe>> = [],
  later: List<Frozen<Recipe>> = [],
  cursor: Cell,
  // The spot that arcs are drawn from. It stays behind when the cursor leaves the ground, so that a
  // platform can be placed on an arc.
  anchor: Cell,
  // Which of the anchor's links is shown by itself.
  link_index: Size? = none,
  // The tile that was placed last. While the pen is down, it's placed wherever the cursor goes.
  brush: Tile = :platform,
  is_pen_down: Bool = false,
  // What the last key had to say. The next key clears it.
  notice: Text = "",
}

pub fn App.new(take world: World) -> App {
  App { cursor: world.level.start, anchor: world.level.start, design: Design.new(world) }
}

pub fn App.survey(self) -> read Survey { @design.survey.value }
pub fn App.level(self) -> read Level { @design.world().level }

// The cursor stops at the level's edges.
fn App.put_cursor(edit self, wanted: Cell) {
  @cursor = Cell {
    column: wanted.column.clamp(0, @level().width - 1),
    row: wanted.row.clamp(0, @level().height() - 1),
  }
}

// Moves the cursor `distance` tiles, each of them by these columns and rows.
pub fn App.move_cursor(edit self, columns: Int, rows: Int, distance: Int) {
  var strokes = List<Edit>()
  for _ in 0..distance {
    @put_cursor(@cursor.shifted(columns, rows))
    if @is_pen_down { strokes.push(:paint(@cursor, @brush)) }
  }

  if @is_pen_down { @edit_level(strokes) }
  if @survey().network.ledge_at(@cursor) is not none { @anchor = @cursor }
}

// Goes to the anchor's next link, or with a `step` of -1, to its previous one.
pub fn App.browse_links(edit self, step: Int) {
  count = @survey().network.links_from(@anchor).size
  if count == 0 { return @notice.add("No move from {@anchor} gets anywhere.") }
  current = @link_index else (if step > 0 { -1 } else { 0 })
  @link_index = (current + step).floor_mod(count)
}

pub fn App.chosen_link(self) -> Link? { @survey().network.links_from(@anchor).get(try @link_index) }

pub fn App.paint(edit self, tile: Tile) {
  @brush = tile
  @edit_level([:paint(@cursor, tile)])
}

pub fn App.toggle_pen(edit self) {
  @is_pen_down = not @is_pen_down
  if @is_pen_down { @paint(@brush) }
}

// Makes the edits that aren't refused, as one step to undo.
pub fn App.edit_level(edit self, changes: [Edit]) {
  var level = copy @level()
  for change in changes {
    level.apply(change) catch refusal { @notice = refusal.message }
  }

  if level == @level() { return }
  @remember(@design.recipe())
  @design = @design.with_level(level)
  @put_cursor(@cursor)
}

fn App.remember(edit self, take version: Recipe) {
  @earlier.push(Frozen.of(version))
  @later.clear()
}

pub fn App.undo(edit self) {
  version = @earlier.pop() else return @notice.add("There's nothing to undo.")
  @later.push(Frozen.of(@design.recipe()))
  @restore(version.value)
}

pub fn App.redo(edit self) {
  version = @later.pop() else return @notice.add("There's nothing to redo.")
  @earlier.push(Frozen.of(@design.recipe()))
  @restore(version.value)
}

fn App.restore(edit self, version: Recipe) {
  @design = Design.from_recipe(version)
  @put_cursor(@cursor)
}
