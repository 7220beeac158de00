// The editor's state, and what the user can do to it. This module knows nothing about the screen.
import ./design { Design }
import ./level { Cell, Edit, Level }
import ./network { Link }
import ./physics { World }
import ./survey { Survey }

pub data App {
  design: Design,
  cursor: Cell,
  // The spot that arcs are drawn from. It stays behind when the cursor leaves the ground, so that a
  // platform can be placed on an arc.
  anchor: Cell,
  // Which of the anchor's links is shown by itself.
  link_index: Size? = none,
  // What the last key had to say. The next key clears it.
  notice: Text = "",
}

pub fn App.new(take world: World) -> App {
  App { cursor: world.level.start, anchor: world.level.start, design: Design.new(world) }
}

pub fn App.survey(self) -> read Survey { @design.survey.value }
pub fn App.level(self) -> read Level { @design.world().level }

// The cursor stops at the level's edges.
pub fn App.move_cursor(edit self, columns: Int, rows: Int) {
  wanted = @cursor.shifted(columns, rows)
  @cursor = Cell {
    column: wanted.column.clamp(0, @level().width - 1),
    row: wanted.row.clamp(0, @level().height() - 1),
  }

  if @survey().network.ledge_at(@cursor) is not none { @anchor = @cursor }
}

// Goes to the anchor's next link, or with a `step` of -1, to its previous one.
pub fn App.browse_links(edit self, step: Int) {
  count = @survey().network.links_from(@anchor).size
  if count == 0 {
    @notice = "No move from {@anchor} gets anywhere."
    return
  }

  current = @link_index else (if step > 0 { -1 } else { 0 })
  @link_index = (current + step).floor_mod(count)
}

pub fn App.chosen_link(self) -> Link? { @survey().network.links_from(@anchor).get(try @link_index) }

pub fn App.edit_level(edit self, change: Edit) {
  var level = copy @level()
  level.apply(change) catch refusal {
    @notice = refusal.message
    return
  }

  if level != @level() { @design = @design.with_level(level) }
}
