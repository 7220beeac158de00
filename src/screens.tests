// Runs the editor's view with no terminal.
import extra/term_ui as ui
import extra/tui { Frame }
import ./app { App }
import ./editor { Editor }
import ./overview { Overview }

pub data Screen { editor: Editor, session: ui.Session }

pub fn Screen.new(take editor: Editor, size: (Int, Int) = (80, 24)) -> Screen {
  Screen { editor, session: ui.Session.new(size) }
}

pub fn Screen.app(self) -> edit App {
  :level(app) = edit @editor else panic("a game is open")
  app
}

pub fn Screen.overview(self) -> edit Overview {
  :game(overview) = edit @editor else panic("a level is open")
  overview
}

pub fn Screen.frame(edit self) -> Frame {
  @session.render((edit provider) => with ui.View = edit provider { @editor.show() })
}

// Types the keys, and returns the text on the screen.
pub fn Screen.press(edit self, keys: Str) -> Text {
  @session.send_keys(keys)
  @frame().text()
}
