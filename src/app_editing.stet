// Moving the cursor, and changing the level.
part of app

// The cursor stops at the level's edges.
fn App.put_cursor(edit self, wanted: Cell) {
  @cursor = Cell {
    column: wanted.column.clamp(0, @level().width - 1),
    row: wanted.row.clamp(0, @level().height() - 1),
  }
}

// Moves the cursor `distance` tiles, each of them by these columns and rows.
pub fn App.move_cursor(edit self, columns: Int, rows: Int, distance: Int) {
  var strokes = List<Edit>()
  for _ in 0..distance {
    @put_cursor(@cursor.shifted(columns, rows))
    if @is_pen_down { strokes.push(:paint(@cursor, @brush)) }
  }

  if @is_pen_down { @edit_level(strokes) }
  @anchor_at_cursor()
}

fn App.anchor_at_cursor(edit self) {
  if @survey().network.ledge_at(@cursor) is not none { @anchor = @cursor }
}

// A new level may have left the cursor outside it, or on a standing spot.
fn App.settle_cursor(edit self) {
  @put_cursor(@cursor)
  @anchor_at_cursor()
}

pub fn App.paint(edit self, tile: Tile) {
  @brush = tile
  @edit_level([:paint(@cursor, tile)])
}

pub fn App.toggle_pen(edit self) {
  @is_pen_down = not @is_pen_down
  if @is_pen_down { @paint(@brush) }
}

// Makes the edits that aren't refused, as one step to undo.
pub fn App.edit_level(edit self, changes: [Edit]) {
  claim @design.world().physics == (old @design).world().physics
  claim baseline(@design) == baseline(old @design)

  var level = copy @level()
  for change in changes {
    level.apply(change) catch refusal { @notice = refusal.message }
  }

  if level == @level() { return }
  @remember(@design.recipe())
  @design = @design.with_level(level)
  @settle_cursor()
}
