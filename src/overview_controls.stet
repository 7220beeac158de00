// What each key does in the overview.
import extra/term_ui as ui
import extra/tui { Key, Mods }
import ./controls { page }
import ./document { Document }
import ./game { Game }
import ./overview { Overview, Question }

pub fn hint(overview: Overview) -> Str {
  match overview.mode {
    :choosing => "↑↓ choose  Enter open  g physics  s save the physics  r read again  q quit"
    :tuning(_) => "↑↓ dial  ←→ turn  -+ by one  Tab PgUp PgDn levels  Enter keep  Esc cancel"
    :asking(_) => controls.question_hint
    :in_level(app) => controls.hint(app)
  }
}

spec fn agrees_to(overview: Overview, question: Question, key: Key) -> Bool {
  overview.mode is :asking(asked) and asked == question and key is :char('y')
}

// Returns false for a key that's left to the terminal library, such as Ctrl-Z.
pub fn press(edit overview: Overview, key: Key, mods: Mods) -> Bool {
  // **Nobody's work is lost without a yes.** A level's keys have claims of their own.
  claim before ui.quit() {
    old overview.mode is :in_level(_)
      or agrees_to(old overview, :quit, key)
      or not (old overview).has_unsaved_work()
  }

  claim before Game.overwrite(_, _) {
    old overview.mode is :in_level(_) or agrees_to(old overview, :overwrite_physics, key)
  }

  // Outside the panel, physics that I've tuned stays on the screen, even as a level is opened.
  claim if old overview.mode is :choosing | :asking(_) and (old overview).has_tuned_physics() {
    overview.shown_physics() == old overview.physics or agrees_to(old overview, :drop_physics, key)
  }

  // Outside the panel, no physics is put on the screen but what was last found in game.physics.
  claim if old overview.mode is :choosing | :asking(_) {
    overview.shown_physics() == old overview.physics
      or overview.game.found == :held(overview.shown_physics())
  }

  // **Saving in the overview never touches a level.**
  claim if old overview.mode is not :in_level(_) { Document.save never called }
  claim before Game.save(_, physics) { physics == (old overview).shown_physics() }

  if mods is not :plain | :shift { return false }
  overview.notice.clear()

  // A question hides the rest of the status line, so its answer doesn't dismiss that.
  if overview.mode is not :asking(_) { overview.changed_files.clear() }
  match edit overview.mode {
    :in_level(app) => {
      _ = controls.press(edit app, key, mods)
      overview.take_back()
    }
    :choosing => press_choosing(edit overview, key)
    :tuning(_) => press_tuning(edit overview, key, mods)
    :asking(question) => answer(edit overview, question, key is :char('y'))
  }

  true
}

fn press_choosing(edit overview: Overview, key: Key) {
  match key {
    :up | :char('k') => overview.choose(-1)
    :down | :char('j') => overview.choose(1)
    :page_up => overview.choose(-page)
    :page_down => overview.choose(page)
    :enter => overview.open_chosen()
    :char('g') => overview.start_tuning()
    :char('s') => overview.save()
    :char('r') => overview.reload()
    :char('q') => if overview.has_unsaved_work() {
      overview.mode = :asking(:quit)
    } else {
      ui.quit()
    }
    else => {}
  }
}

fn press_tuning(edit overview: Overview, key: Key, mods: Mods) {
  :tuning(panel) = edit overview.mode else return
  request = controls.press_in_panel(edit panel, overview.physics, key, mods) else return
  overview.serve_panel(request)
}

fn answer(edit overview: Overview, question: Question, is_yes: Bool) {
  overview.mode = :choosing
  if not is_yes { return }
  match question {
    :overwrite_physics => overview.save(overwrites: true)
    :drop_physics => overview.reload(may_drop_physics: true)
    :quit => ui.quit()
  }
}
