// The editor's state, and what the user can do to it. This module knows nothing about the screen.
import ./design { Design }
import ./level { Cell, Edit, Level }
import ./physics { World }
import ./survey { Survey }

pub data App {
  design: Design,
  cursor: Cell,
  // What the last key had to say. The next key clears it.
  notice: Text = "",
}

pub fn App.new(take world: World) -> App {
  App { cursor: world.level.start, design: Design.new(world) }
}

pub fn App.survey(self) -> read Survey { @design.survey.value }
pub fn App.level(self) -> read Level { @design.world().level }

// The cursor stops at the level's edges.
pub fn App.move_cursor(edit self, columns: Int, rows: Int) {
  wanted = @cursor.shifted(columns, rows)
  @cursor = Cell {
    column: wanted.column.clamp(0, @level().width - 1),
    row: wanted.row.clamp(0, @level().height() - 1),
  }
}

pub fn App.edit_level(edit self, change: Edit) {
  var level = copy @level()
  level.apply(change) catch refusal {
    @notice = refusal.message
    return
  }

  if level != @level() { @design = @design.with_level(level) }
}
