// Draws the level. A tile is two columns wide and one row tall, which is about square.
import extra/tui { Frame, Style }
import ./app { App }
import ./arcs { Arc }
import ./dots { Mark, Position }
import ./level { Cell, Level }
import ./looks { Look }
import ./physics { Hero }

const tile_columns = 2

// Where the level lies on a frame: the column of its left edge, and the row of its bottom tiles.
data Camera { left: Int, bottom: Int }

// Centers a level that fits. A larger one scrolls to keep `focus` in the middle.
fn Camera.new(frame: Frame, level: Level, focus: Cell) -> Camera {
  Camera {
    left: margin(frame.columns, level.width * tile_columns, focus.column * tile_columns),
    bottom: frame.rows - 1 - margin(frame.rows, level.height(), focus.row),
  }
}

// The room before the level's first cell along one axis, which is negative once it has scrolled.
fn margin(room: Int, size: Int, focus: Int) -> Int {
  if size <= room { (room - size) / 2 } else { (room / 2 - focus).clamp(room - size, 0) }
}

fn Camera.column_of(self, cell: Cell) -> Int { @left + cell.column * tile_columns }
fn Camera.row_of(self, cell: Cell) -> Int { @bottom - cell.row }

fn Camera.cell_at(self, column: Int, row: Int) -> Cell {
  Cell { column: (column - @left).floor_div(tile_columns), row: @bottom - row }
}

fn look_of(app: App, cell: Cell) -> Look {
  level = app.level()
  if not level.has(cell) {
    is_border = -1 <= cell.column <= level.width and 0 <= cell.row <= level.height()
    return if is_border { looks.wall } else { looks.nothing }
  }

  if cell == level.start { return looks.start }
  if cell == level.exit { return looks.exit }
  match level.tile(cell) {
    :empty => looks.nothing
    :spikes => looks.spikes
    :pickup => looks.pickup(app.survey().verdict(cell))
    :platform => ground_look(app, cell)
    :spring => Look { glyph: looks.spring_glyph, style: ground_look(app, cell).style }
  }
}

// A solid tile shows the standing of the ledge on top of it.
fn ground_look(app: App, cell: Cell) -> Look {
  ledge = app.survey().network.ledge_at(cell.shifted(0, 1)) else return looks.rock
  standing = app.survey().standing(ledge)
  was_reachable =
    app.design.change is some(change) and change.before.standing(ledge) is not :unreachable
  if standing is :unreachable and was_reachable { looks.lost_ledge } else { looks.ledge(standing) }
}

pub fn draw(edit frame: Frame, app: App) {
  hero = if app.mode is :playing(playback) { some(playback.hero()) } else { none }
  camera = Camera.new(frame, app.level(), hero.map(shown => shown.cell()) else app.cursor)
  for row in 0..frame.rows {
    for column in 0..frame.columns {
      cell = camera.cell_at(column, row)
      if column == 0 or column == camera.column_of(cell) {
        look = look_of(app, cell)
        frame.put(camera.column_of(cell), row, look.glyph, look.style)
      }
    }
  }

  draw_arcs(edit frame, camera, app, arcs.to_draw(app))
  if hero is some(shown) {
    draw_hero(edit frame, camera, shown)
  } else {
    draw_cursor(edit frame, camera, app)
  }
}

fn draw_hero(edit frame: Frame, camera: Camera, hero: Hero) {
  position = dots.position_of(hero)
  frame.put(
    camera.left + position.column,
    camera.bottom - position.row,
    looks.hero.glyph,
    looks.hero.style,
  )
}

// Arcs pass behind everything else.
fn draw_arcs(edit frame: Frame, camera: Camera, app: App, shown: [Arc]) {
  var marks = Map<Position, Mark>()
  for arc in shown { dots.plot(edit marks, arc.trail, arc.stroke, arc.style) }
  for position, mark in marks {
    cell = Cell { column: position.column.floor_div(tile_columns), row: position.row }
    if look_of(app, cell) == looks.nothing {
      frame.put(camera.left + position.column, camera.row_of(cell), mark.text(), mark.style)
    }
  }
}

// A full block looks blank in reverse video, so under the cursor it's hatched.
fn draw_cursor(edit frame: Frame, camera: Camera, app: App) {
  glyph = if app.level().tile(app.cursor) is :platform {
    "##"
  } else {
    look_of(app, app.cursor).glyph
  }

  frame.put(camera.column_of(app.cursor), camera.row_of(app.cursor), glyph, Style { reverse: true })
}
