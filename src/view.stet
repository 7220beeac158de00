// What the screen shows. This runs again after every key or timer, so the state changes only inside
// a handler.
import extra/term_ui as ui
import ./app { App }
import ./controls
import ./looks
import ./map_view
import ./status_view

pub fn show(edit app: App) {
  ui.intercept_keys(event => {
    :key(key, mods) = event else return false
    controls.press(edit app, key, mods)
  })

  ui.canvas((edit frame) => map_view.draw(edit frame, app))
  status_view.summary(app.survey())
  status_view.cursor_line(app)
  status_view.legend()
  ui.label(controls.hint, style: looks.faint)
}
