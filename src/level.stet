// A level is a grid of tiles with a start and an exit. Column 0 is on the left, and row 0 is at the
// bottom.

pub table Tile | symbol: Char | title: Str | is_solid: Bool {
  empty        | '.'          | "empty"    | false
  platform     | '#'          | "platform" | true
  spring       | '='          | "spring"   | true
  spikes       | '^'          | "spikes"   | false
  pickup       | 'o'          | "pickup"   | false
}

const start_symbol = 'S'
const exit_symbol = 'E'

pub data Cell { column: Int, row: Int }

pub Cell is Shown {
  fn text(self) -> Text { "{@column},{@row}" }
}

pub fn Cell.shifted(self, columns: Int, rows: Int) -> Cell {
  Cell { column: @column + columns, row: @row + rows }
}

pub type Level {
  rows: List<List<Tile>>,
  pub readonly width: Size,
  pub readonly start: Cell,
  pub readonly exit: Cell,
}
  claim every tiles in @rows { tiles.size == @width }
  claim is_empty_cell(@rows, @start) and is_empty_cell(@rows, @exit) and @start != @exit

spec fn is_empty_cell(rows: [List<Tile>], cell: Cell) -> Bool {
  0 <= cell.row < rows.size
    and 0 <= cell.column < rows[cell.row].size
    and rows[cell.row][cell.column] is :empty
}

pub fn Level.height(self) -> Size { @rows.size }

pub fn Level.has(self, cell: Cell) -> Bool {
  0 <= cell.column < @width and 0 <= cell.row < @rows.size
}

// Outside the grid, the sides and the top are walls, and below it there's nothing to land on.
pub fn Level.tile(self, cell: Cell) -> Tile {
  if cell.column < 0 or cell.column >= @width or cell.row >= @rows.size { return :platform }
  if cell.row < 0 { return :empty }
  @rows[cell.row][cell.column]
}

pub fn Level.pickups(self) -> List<Cell> {
  claim every cell: Cell { result.has(cell) == (@tile(cell) is :pickup) }

  var cells = List<Cell>()
  for row, tiles in @rows {
    for column, tile in tiles {
      if tile is :pickup { cells.push(Cell { column, row }) }
    }
  }

  cells
}

// The level grows and shrinks at its right and at its top, so no cell's position changes.
pub type Edit =
  | paint(Cell, Tile)
  | move_start(Cell)
  | move_exit(Cell)
  | add_column
  | remove_column
  | add_row
  | remove_row

pub table Refusal | message: Str {
  outside         | "That's outside the level."
  start_in_way    | "The start is there. Move it first."
  exit_in_way     | "The exit is there. Move it first."
}

// Makes the edit, or fails with a Refusal and changes nothing.
pub fn Level.apply(edit self, change: Edit) {
  claim if fails { self == old self }

  match change {
    :paint(cell, tile) => @put(cell, tile)
    :move_start(cell) => if cell != @start {
      @put(cell, :empty)
      @start = cell
    }
    :move_exit(cell) => if cell != @exit {
      @put(cell, :empty)
      @exit = cell
    }
    :add_column => {
      for edit tiles in @rows { tiles.push(:empty) }
      @width += 1
    }
    :remove_column => {
      if @start.column == @width - 1 { fail Refusal.start_in_way }
      if @exit.column == @width - 1 { fail Refusal.exit_in_way }
      @width -= 1
      for edit tiles in @rows { tiles.truncate(@width) }
    }
    :add_row => @rows.push(List.filled(@width, Tile.empty))
    :remove_row => {
      if @start.row == @rows.size - 1 { fail Refusal.start_in_way }
      if @exit.row == @rows.size - 1 { fail Refusal.exit_in_way }
      _ = @rows.pop()
    }
  }
}

fn Level.put(edit self, cell: Cell, tile: Tile) {
  if not @has(cell) { fail Refusal.outside }
  if cell == @start { fail Refusal.start_in_way }
  if cell == @exit { fail Refusal.exit_in_way }
  @rows[cell.row][cell.column] = tile
}

// Lines are counted from 1, at the top.
pub type BadPicture = uneven_line(Int) | unknown_symbol(Int) | needs_one_start | needs_one_exit

pub BadPicture is Shown {
  fn text(self) -> LogLine {
    match self {
      :uneven_line(line) => "row {line} from the top isn't as long as the first"
      :unknown_symbol(line) => "row {line} from the top has a symbol that isn't one of .#=^oSE"
      :needs_one_start => "it needs exactly one start, S"
      :needs_one_exit => "it needs exactly one exit, E"
    }
  }
}

// Reads a picture of a level, which has a symbol for each tile, and the top row first.
pub fn Level.from_picture(lines: [Text]) -> Level {
  top_line = lines.first() else fail BadPicture.needs_one_start
  width = top_line.char_count()
  var rows = List<List<Tile>>(), starts = List<Cell>(), exits = List<Cell>()
  for index, line in reverse lines {
    invariant every cell in exits { is_empty_cell(rows, cell) }

    if line.char_count() != width { fail BadPicture.uneven_line(index + 1) }
    var tiles = List<Tile>()
    for symbol in line.chars {
      invariant every cell in starts { is_empty_so_far(rows, tiles, cell) and not exits.has(cell) }

      cell = Cell { column: tiles.size, row: rows.size }
      if symbol == start_symbol { starts.push(cell) }
      if symbol == exit_symbol { exits.push(cell) }
      tiles.push(tile_under(symbol) else fail BadPicture.unknown_symbol(index + 1))
    }

    rows.push(tiles)
  }

  [start] = starts else fail BadPicture.needs_one_start
  [exit] = exits else fail BadPicture.needs_one_exit
  Level { rows, width, start, exit }
}

// The cell is an empty one of these rows, or of the row that's being read.
spec fn is_empty_so_far(rows: [List<Tile>], tiles: [Tile], cell: Cell) -> Bool {
  is_empty_cell(rows, cell)
    or (cell.row == rows.size and 0 <= cell.column < tiles.size and tiles[cell.column] is :empty)
}

fn tile_under(symbol: Char) -> Tile? {
  if symbol == start_symbol or symbol == exit_symbol { return :empty }
  Tile.all.first_where(tile => tile.symbol == symbol)
}

pub fn Level.picture(self) -> List<Text> {
  var lines = List<Text>()
  for row in reverse 0..@rows.size {
    var line = ""
    for column in 0..@width { line.push_char(@symbol(Cell { column, row })) }
    lines.push(line)
  }

  lines
}

fn Level.symbol(self, cell: Cell) -> Char {
  if cell == @start {
    start_symbol
  } else if cell == @exit {
    exit_symbol
  } else {
    @tile(cell).symbol
  }
}

// What a new file begins as: a bare floor with the start at one end and the exit at the other.
pub fn Level.blank() -> Level {
  (width, height) = (39, 17)
  Level {
    rows: List.filled_by(height, row => {
      List.filled(width, if row == 0 { Tile.platform } else { Tile.empty })
    }),
    width,
    start: Cell { column: 1, row: 1 },
    exit: Cell { column: width - 2, row: 1 },
  }
}
