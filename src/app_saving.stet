// What's unsaved, and the conversation about saving it. `s` can ask up to four questions, in this
// order: whether to save the game's physics, to overwrite a teammate's, to save a draft with no
// route, and to overwrite a teammate's level. `controls.answer` carries on after each yes.
part of app

pub fn App.has_unsaved_work(self) -> Bool { @has_unsaved_level() or @has_unsaved_physics() }

// Outside a game, the physics is part of the level.
pub fn App.has_unsaved_level(self) -> Bool {
  @level() != @document.world.level or (@game is none and @physics() != @document.world.physics)
}

pub fn App.has_unsaved_physics(self) -> Bool { @game is some(game) and game.is_unsaved(@physics()) }

// Unsaved physics isn't asked about, since it goes along to the overview.
pub fn App.ask_to_go_back(edit self) {
  @mode = if @has_unsaved_level() { :asking(:drop_edits) } else { :closed }
}

pub fn App.ask_to_save(edit self) {
  if @game is some(game) and game.needs_saving(@physics()) {
    @mode = :asking(:save_physics)
  } else {
    @ask_to_save_level()
  }
}

// Saves the game's physics, and then goes on to the level.
pub fn App.save_with_physics(edit self, overwrites: Bool = false) {
  physics = @physics()
  edit game = @game else return
  match game.try_to_save(physics, overwrites) {
    :done => @ask_to_save_level()
    :conflict => @mode = :asking(:overwrite_physics)
    :failed(notice) => @notice = notice
  }
}

fn App.ask_to_save_level(edit self) {
  if @survey().reaches_exit() {
    @save()
  } else if @catch_up_before_saving() is :may_save {
    @mode = :asking(:save_draft)
  }
}

type Clearance = may_save | must_stop

// A level in a game is only saved under physics that was on the screen, and is in game.physics now.
// This takes up whatever else is there, and says why the save has to stop.
fn App.catch_up_before_saving(edit self) -> Clearance {
  mine = @physics()
  found = @take_up_physics() else return :may_save
  @notice = match found {
    :held(theirs) if theirs == mine => return :may_save
    :held(_) => "Not saved: game.physics has changed. Press s again to save under its physics."
    :missing => "Not saved: game.physics is gone. Press s again to make it."
    :unreadable(message) => "Not saved: {message}"
  }

  :must_stop
}

pub fn App.save(edit self, overwrites: Bool = false) {
  // A question may have been on the screen for a long time, so this is done after the answer too.
  if @catch_up_before_saving() is :must_stop { return }
  survey = @design.survey
  {
    if overwrites { @document.overwrite(survey.value) } else { @document.save(survey.value) }
  } catch e {
    if e.reason is :changed { @mode = :asking(:overwrite) } else { @notice = "Not saved: {e}" }
    return
  }

  @notice = if survey.reaches_exit() {
    "Saved, with a route to the exit."
  } else {
    "Saved as a draft."
  }
}
