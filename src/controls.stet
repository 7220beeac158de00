// What each key does.
import extra/term_ui as ui
import extra/tui { Key, Mods }
import ./app { App, Question }
import ./design { baseline }
import ./document { Document }
import ./game { Game }
import ./level { Tile }
import ./physics { Physics }
import ./physics_panel { Panel, Request }

pub const question_hint = "y yes  any other key no"

pub fn hint(app: App) -> Str {
  match app.mode {
    :editing => "1 platform 2 spring 3 spikes 4 pickup 0 erase  g physics  p play  s save  ? help"
    :tuning(_) => "↑↓ dial  ←→ turn  -+ by one  Tab PgUp PgDn losses  Enter keep  Esc cancel"
    :playing(_) => "Space pause  ←→ one tick  Esc back"
    :asking(_) => question_hint
    :reading_help => "any key to go back"
    :closed => ""
  }
}

// How many lines of a list Page Up and Page Down move.
pub const page = 10

// How many tiles the cursor moves while Shift is held.
const stride = 5

pub spec fn agrees_to(app: App, question: Question, key: Key) -> Bool {
  app.mode is :asking(asked) and asked == question and key is :char('y')
}

// Returns false for a key that's left to the terminal library, such as Ctrl-Z.
pub fn press(edit app: App, key: Key, mods: Mods) -> Bool {
  // **Nobody's work is lost without a yes.**
  claim before ui.quit() {
    agrees_to(old app, :quit, key) or not (old app).has_unsaved_work()
  }

  claim if app.mode is :closed and old app.mode is not :closed {
    agrees_to(old app, :drop_edits, key) or not (old app).has_unsaved_level()
  }

  claim before Document.overwrite(_, _) { agrees_to(old app, :overwrite, key) }
  claim before Game.overwrite(_, _) { agrees_to(old app, :overwrite_physics, key) }

  // The game's physics is only saved after a yes, and it's the physics on the screen.
  claim before Game.save(_, physics) {
    physics == (old app).design.world().physics
      and (agrees_to(old app, :save_physics, key) or agrees_to(old app, :overwrite_physics, key))
  }

  // **A level in a game is only saved under the physics that this key has just read from its
  // file.**
  claim before Document.save(_, survey) {
    old app.game is none
      or (last game.look_at returned found and found == :held(survey.world().physics))
  }

  claim (app.game is none) == (old app.game is none)

  // What's saved is the level on the screen, and it lacks a route only after a yes.
  claim before Document.save(_, survey) {
    survey.world() == (old app).design.world()
      and (survey.reaches_exit()
        or agrees_to(old app, :save_draft, key)
        or agrees_to(old app, :overwrite, key))
  }

  // **No key changes the physics silently.** It's compared with the physics just before the key, or
  // in the panel, with the physics that the panel was opened on, unless it has gone back to that.
  claim if app.design.world().physics != (old app).design.world().physics {
    if old app.mode is :tuning(panel) {
      app.design.world().physics == panel.original.world().physics
        or baseline(app.design) == panel.original.world().physics
    } else {
      baseline(app.design) == (old app).design.world().physics
    }
  }

  if mods is not :plain | :shift { return false }
  app.notice.clear()
  match app.mode {
    :editing => press_editing(edit app, key, mods)
    :tuning(_) => press_tuning(edit app, key, mods)
    :playing(_) => press_playing(edit app, key)
    :asking(question) => answer(edit app, question, key is :char('y'))
    :reading_help => app.mode = :editing
    :closed => {}
  }

  true
}

fn answer(edit app: App, question: Question, is_yes: Bool) {
  claim (app.game is none) == (old app.game is none)
  claim if app.mode is :closed { question is :drop_edits and is_yes }
  claim if app.design.world().physics != (old app).design.world().physics {
    baseline(app.design) == (old app).design.world().physics
  }

  app.mode = :editing
  if not is_yes { return }
  match question {
    :save_draft => app.save()
    :overwrite => app.save(overwrites: true)
    :save_physics => app.save_with_physics()
    :overwrite_physics => app.save_with_physics(overwrites: true)
    :drop_edits => app.mode = :closed
    :quit => ui.quit()
  }
}

fn press_playing(edit app: App, key: Key) {
  :playing(playback) = edit app.mode else return
  match key {
    :char(' ') => playback.is_paused = not playback.is_paused
    :left | :char('h') | :right | :char('l') => {
      playback.is_paused = true
      playback.seek(if key is :left | :char('h') { -1 } else { 1 })
    }
    else => app.mode = :editing
  }
}

// The physics panel has the same keys in a level and in the overview.
pub fn press_in_panel<T>(edit panel: Panel<T>, physics: Physics, key: Key, mods: Mods) -> Request? {
  match key {
    :up | :char('k') | :down | :char('j') => {
      panel.choose_dial(if key is :up | :char('k') { -1 } else { 1 })
      none
    }
    :left | :char('h') => panel.turn_dial(physics, -panel.dial.coarse_step)
    :right | :char('l') => panel.turn_dial(physics, panel.dial.coarse_step)
    :char('-') => panel.turn_dial(physics, -1)
    :char('+' | '=') => panel.turn_dial(physics, 1)
    :tab => :browse(if mods.has_shift { -1 } else { 1 })
    :page_up => :browse(-page)
    :page_down => :browse(page)
    :enter => :keep
    :escape => :cancel
    else => none
  }
}

fn press_tuning(edit app: App, key: Key, mods: Mods) {
  claim if app.mode is :closed { old app.mode is :closed }

  physics = app.physics()
  :tuning(panel) = edit app.mode else return
  request = press_in_panel(edit panel, physics, key, mods) else return
  app.serve_panel(request)
}

fn press_editing(edit app: App, key: Key, mods: Mods) {
  claim (app.game is none) == (old app.game is none)
  claim if app.mode is :closed { old app.mode is :closed or not (old app).has_unsaved_level() }
  claim if app.design.world().physics != (old app).design.world().physics {
    baseline(app.design) == (old app).design.world().physics
  }

  if key is :tab {
    return app.browse_links(if mods.has_shift { -1 } else { 1 })
  }

  if key is :char('p') { return app.play() }
  app.link_index = none
  if heading(key) is some((columns, rows)) {
    distance = if mods.has_shift or key is :char('A'..='Z') { stride } else { 1 }
    app.move_cursor(columns, rows, distance)
  } else if tile_for(key) is some(tile) {
    app.paint(tile)
  } else {
    match key {
      :char('5') => app.edit_level([:move_start(app.cursor)])
      :char('6') => app.edit_level([:move_exit(app.cursor)])
      :char('>') => app.edit_level([:add_column])
      :char('<') => app.edit_level([:remove_column])
      :char('+') => app.edit_level([:add_row])
      :char('-') => app.edit_level([:remove_row])
      :char(' ') => app.toggle_pen()
      :escape => app.is_pen_down = false
      :char('u') => app.undo()
      :char('U') => app.redo()
      :char('g') => app.start_tuning()
      :char('c') => app.dismiss_losses()
      :char('r') => app.reload_physics()
      :char('?') => app.mode = :reading_help
      :char('s') => app.ask_to_save()
      :char('q') if app.is_from_overview => app.ask_to_go_back()
      :char('q') => if app.has_unsaved_work() { app.mode = :asking(:quit) } else { ui.quit() }
      else => {}
    }
  }
}

fn heading(key: Key) -> (Int, Int)? {
  match key {
    :left | :char('h' | 'H') => (-1, 0)
    :right | :char('l' | 'L') => (1, 0)
    :up | :char('k' | 'K') => (0, 1)
    :down | :char('j' | 'J') => (0, -1)
    else => none
  }
}

fn tile_for(key: Key) -> Tile? {
  match key {
    :char('1') => :platform
    :char('2') => :spring
    :char('3') => :spikes
    :char('4') => :pickup
    :char('0' | 'x') | :delete | :backspace => :empty
    else => none
  }
}
