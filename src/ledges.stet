// Where the hero can stand.
import ./level { Cell, Level }
import ./physics { is_in_open }

// A row of standing spots that the hero can walk along, from column `first` to `last`. The top of
// each spring is a ledge of its own.
pub data Ledge { row: Int, first: Int, last: Int, is_spring: Bool }

pub Ledge is Shown {
  fn text(self) -> Text {
    if @is_spring { return "spring {@first},{@row}" }
    if @first == @last { "ledge {@first},{@row}" } else { "ledge {@first}-{@last},{@row}" }
  }
}

pub fn Ledge.first_spot(self) -> Cell { Cell { column: @first, row: @row } }

pub spec fn covers(ledge: Ledge, cell: Cell) -> Bool {
  cell.row == ledge.row and ledge.first <= cell.column <= ledge.last
}

pub fn Ledge.spots(self) -> List<Cell> {
  claim every cell: Cell { result.has(cell) == covers(self, cell) }

  List.filled_by(@last - @first + 1, offset => Cell { column: @first + offset, row: @row })
}

// Nobody stands in the exit, since touching it ends the level.
pub fn is_standing_spot(level: Level, cell: Cell) -> Bool {
  claim if result { is_in_open(level, cell) }

  level.has(cell)
    and level.tile(cell) is :empty | :pickup
    and cell != level.exit
    and level.tile(cell.shifted(0, -1)).is_solid
}

// The level's ledges, from the bottom up and from left to right.
pub fn find(level: Level) -> List<Ledge> {
  claim every cell: Cell {
    is_standing_spot(level, cell) == any ledge in result { covers(ledge, cell) }
  }

  var ledges = List<Ledge>()
  for row in 0..level.height() {
    for column in 0..level.width {
      invariant covers_spots_before(ledges, level, row, column)

      cell = Cell { column, row }
      if not is_standing_spot(level, cell) { continue }
      is_spring = level.tile(cell.shifted(0, -1)) is :spring
      extends_previous = ledges.last() is some(previous)
        and (previous.row, previous.last) == (row, column - 1)
        and not (previous.is_spring or is_spring)
      if extends_previous {
        ledges[ledges.size - 1].last = column
      } else {
        ledges.push(Ledge { row, first: column, last: column, is_spring })
      }
    }
  }

  ledges
}

// The ledges cover just the standing spots that are below this row, or to the left in it.
spec fn covers_spots_before(ledges: [Ledge], level: Level, row: Int, column: Int) -> Bool {
  (every ledge in ledges { ledge.first <= ledge.last }) and every cell: Cell {
    (any ledge in ledges { covers(ledge, cell) })
      == (is_standing_spot(level, cell)
        and (cell.row < row or (cell.row == row and cell.column < column)))
  }
}

test "gaps, walls, spikes, springs and the exit divide a floor into ledges" {
  level = Level.from_picture([
    "...............",
    "So...#.^.....E.",
    "###.#####==####",
  ])

  expect find(level).map(ledge => "{ledge}").join("; ")
    == "ledge 0-2,1; ledge 4,1; ledge 6,1; ledge 8,1; spring 9,1; spring 10,1; ledge 11-12,1; "
      + "ledge 14,1; ledge 5,2"
}
