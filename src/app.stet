// The editor's state, and what the user can do to it. This module knows nothing about the screen.
import ./level { Cell, Edit, Level }

pub data App {
  level: Level,
  cursor: Cell,
  // What the last key had to say. The next key clears it.
  notice: Text = "",
}

pub fn App.new(take level: Level) -> App { App { cursor: level.start, level } }

// The cursor stops at the level's edges.
pub fn App.move_cursor(edit self, columns: Int, rows: Int) {
  wanted = @cursor.shifted(columns, rows)
  @cursor = Cell {
    column: wanted.column.clamp(0, @level.width - 1),
    row: wanted.row.clamp(0, @level.height() - 1),
  }
}

pub fn App.edit_level(edit self, change: Edit) {
  @level.apply(change) catch refusal { @notice = refusal.message }
}
