// What the screen shows. This runs again after every key or timer, so the state changes only inside
// a handler.
import extra/term_ui as ui
import extra/tui { Style }
import ./app { App }
import ./controls
import ./map_view

pub fn show(edit app: App) {
  ui.intercept_keys(event => {
    :key(key, mods) = event else return false
    controls.press(edit app, key, mods)
  })

  ui.canvas((edit frame) => map_view.draw(edit frame, app))
  if app.notice.is_empty() {
    ui.label("{app.cursor} {app.level.tile(app.cursor).title}")
  } else {
    ui.label(app.notice, style: Style { bold: true })
  }

  ui.label(controls.hint, style: Style { dim: true })
}
