// Draws the level. A tile is two columns wide and one row tall, which is about square.
import extra/tui { Frame, Style }
import ./app { App }
import ./level { Cell, Level, Tile }

const tile_columns = 2

// Where the level lies on a frame: the column of its left edge, and the row of its bottom tiles.
data Camera { left: Int, bottom: Int }

// Centers a level that fits. A larger one scrolls to keep `focus` in the middle.
fn Camera.new(frame: Frame, level: Level, focus: Cell) -> Camera {
  Camera {
    left: margin(frame.columns, level.width * tile_columns, focus.column * tile_columns),
    bottom: frame.rows - 1 - margin(frame.rows, level.height(), focus.row),
  }
}

// The room before the level's first cell along one axis, which is negative once it has scrolled.
fn margin(room: Int, size: Int, focus: Int) -> Int {
  if size <= room { (room - size) / 2 } else { (room / 2 - focus).clamp(room - size, 0) }
}

fn Camera.column_of(self, cell: Cell) -> Int { @left + cell.column * tile_columns }
fn Camera.row_of(self, cell: Cell) -> Int { @bottom - cell.row }

fn Camera.cell_at(self, column: Int, row: Int) -> Cell {
  Cell { column: (column - @left).floor_div(tile_columns), row: @bottom - row }
}

data Look { glyph: Str, style: Style = Style {} }

table tile_look(tile: Tile) -> Look {
  :empty    => Look { glyph: "  " }
  :platform => Look { glyph: "██", style: Style { color: :numbered(240) } }
  :spring   => Look { glyph: "╥╥", style: Style { color: :cyan, bold: true } }
  :spikes   => Look { glyph: "▲▲", style: Style { color: :white } }
  :pickup   => Look { glyph: "()", style: Style { bold: true } }
}

const wall_look = Look { glyph: "░░", style: Style { color: :numbered(238) } }

fn look_of(app: App, cell: Cell) -> Look {
  level = app.level
  if cell == level.start {
    return Look { glyph: "St", style: Style { color: :cyan, bold: true } }
  }

  if cell == level.exit {
    return Look { glyph: "Ex", style: Style { color: :cyan, bold: true } }
  }

  if not level.has(cell) and level.tile(cell).is_solid { return wall_look }
  tile_look(level.tile(cell))
}

pub fn draw(edit frame: Frame, app: App) {
  camera = Camera.new(frame, app.level, app.cursor)
  for row in 0..frame.rows {
    for column in 0..frame.columns {
      cell = camera.cell_at(column, row)
      if column == 0 or column == camera.column_of(cell) {
        look = look_of(app, cell)
        frame.put(camera.column_of(cell), row, look.glyph, look.style)
      }
    }
  }

  draw_cursor(edit frame, camera, app)
}

// A full block looks blank in reverse video, so under the cursor it's shaded.
fn draw_cursor(edit frame: Frame, camera: Camera, app: App) {
  glyph = if app.level.tile(app.cursor) is :platform {
    "▒▒"
  } else {
    look_of(app, app.cursor).glyph
  }

  frame.put(camera.column_of(app.cursor), camera.row_of(app.cursor), glyph, Style { reverse: true })
}
