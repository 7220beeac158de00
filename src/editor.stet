// What the program has open: a level that was named, or a game.
import ./app { App }
import ./overview { Overview }
import ./overview_view
import ./view

pub type Editor = level(App) | game(Overview)

pub fn Editor.show(edit self) {
  match edit self {
    :level(app) => view.show(edit app)
    :game(overview) => overview_view.show(edit overview)
  }
}
