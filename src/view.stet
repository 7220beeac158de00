// What the screen shows. This runs again after every key or timer, so the state changes only inside
// a handler.
import tasks
import extra/term_ui as ui
import extra/tui { Key, Mods }
import ./app { App }
import ./controls
import ./help_view
import ./looks
import ./map_view
import ./panel_view
import ./physics { ticks_per_second }
import ./status_view

pub fn on_key(press: fn(Key, Mods) -> Bool) {
  ui.intercept_keys(event => {
    :key(key, mods) = event else return false

    // After a signal, keys that were typed ahead are dropped, since each could take another survey.
    if not tasks.yield_now() { return true }
    press(key, mods)
  })
}

pub fn show(edit app: App) {
  on_key((key, mods) => controls.press(edit app, key, mods))
  draw(edit app)
}

pub fn draw(edit app: App) {
  if edit app.mode is :playing(playback) and playback.is_running() {
    if ui.every("tick", 1s / ticks_per_second) { playback.seek(1) }
  }

  status_view.header(app)
  ui.row(height: :fill, () => {
    if app.mode is :reading_help { return help_view.show() }
    ui.canvas((edit frame) => map_view.draw(edit frame, app))
    if app.mode is :tuning(panel) { panel_view.show(app.design, panel.dial, app.finding_index) }
  })

  status_view.summary(app.survey())
  status_view.cursor_line(app)
  status_view.legend()
  ui.label(controls.hint(app), style: looks.faint)
}
