// A Session runs the view with no terminal.
import extra/tui { Frame }
import ./level { Cell, Level }

type Screen { app: App, session: ui.Session }

fn open(picture: [Text], size: (Int, Int) = (80, 24)) -> Screen {
  Screen { app: App.new(Level.from_picture(picture)), session: ui.Session.new(size) }
}

fn Screen.frame(edit self) -> Frame {
  @session.render((edit provider) => with ui.View = edit provider { show(edit @app) })
}

// Types the keys, and returns the text on the screen.
fn Screen.press(edit self, keys: Str) -> Text {
  @session.send_keys(keys)
  @frame().text()
}

fn Screen.picture(self) -> List<Text> { @app.level.picture() }

test "each number key places its tile at the cursor" {
  var screen = open(["......", "S....E"])
  expect screen.press("l1l2l3l4").contains("St██╥╥▲▲()Ex")
  _ = screen.press("0k5l6")
  expect screen.picture() == ["....SE", ".#=^.."]
}

test "a refused edit says why, until the next key" {
  var screen = open(["S.E"])
  expect screen.press("1").contains("The start is there")
  expect not screen.press("l").contains("The start is there")
}

test "the cursor stays in the level, which scrolls to show it" {
  var screen = open(["S" + ".".repeat(98) + "E"])
  expect not screen.press("hjk").contains("Ex") and screen.app.cursor == Cell { column: 0, row: 0 }
  _ = screen.press("L".repeat(30))
  expect ui.highlighted_text(screen.frame()).trim() == "Ex"
}
