import ./samples { at }

fn small() -> Level { Level.from_picture(["S.o.E", "#=#^#"]) }

test "a picture is read with row 0 at the bottom, and is written back the same" {
  level = small()
  expect level.start == at(0, 1) and level.exit == at(4, 1)
  expect level.tile(at(1, 0)) == :spring and level.tile(at(2, 1)) == :pickup
  expect level.picture() == ["S.o.E", "#=#^#"]
}

test "the sides and the top are walls, and the bottom is open" {
  expect [at(-1, 1), at(5, 1), at(2, 2), at(-1, -1)].all(cell => small().tile(cell).is_solid)
  expect small().tile(at(2, -1)) == :empty
}

test "a bad picture is refused" {
  expect Level.from_picture([]) fails :needs_one_start
  expect Level.from_picture(["SSE"]) fails :needs_one_start
  expect Level.from_picture(["S.."]) fails :needs_one_exit
  expect Level.from_picture(["S.E", "##"]) fails :uneven_line(2)
  expect Level.from_picture(["SéE", "###"]) fails :unknown_symbol(1)
}

test "the start and the exit clear the tile they move to, and can't be covered" {
  var level = small()
  level.apply(:move_start(at(2, 1)))
  level.apply(:paint(at(0, 1), :spikes))
  expect level.apply(:paint(at(2, 1), :platform)) fails :start_in_way
  expect level.apply(:move_start(at(4, 1))) fails :exit_in_way
  expect level.apply(:move_exit(at(5, 1))) fails :outside
  expect level.picture() == ["^.S.E", "#=#^#"]
}

test "a level grows and shrinks at its right and its top, but never loses the start or the exit" {
  var level = small()
  level.apply(:add_column)
  level.apply(:add_row)
  expect level.picture() == ["......", "S.o.E.", "#=#^#."]
  level.apply(:remove_column)
  level.apply(:remove_row)
  expect level.apply(:remove_column) fails :exit_in_way
  expect level.apply(:remove_row) fails :start_in_way
  expect level == small()
}

test "after any edits, a level reads back from its picture" (changes: List<Edit>) {
  var level = small()
  for change in changes {
    before = copy level
    level.apply(change) catch _ { expect level == before }
    expect Level.from_picture(level.picture()) == level
  }
}
