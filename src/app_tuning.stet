// Changing the physics, by the panel or from game.physics, and going through what that loses.
part of app

pub fn App.start_tuning(edit self) {
  @mode = :tuning(Panel { original: @design })
  @finding_index = none
}

// Opens the panel with its dials already turned, unless this is the physics that's in use.
pub fn App.propose_physics(edit self, physics: Physics) {
  if physics == @physics() { return }
  @start_tuning()
  @design = @design.with_physics(physics)
}

pub fn App.serve_panel(edit self, request: Request) {
  // However many dials are turned, the comparison is with the design that the panel was opened on.
  claim if old @mode is :tuning(panel) and @design.world() != (old @design).world() {
    @design.world().physics == panel.original.world().physics
      or baseline(@design) == panel.original.world().physics
  }

  :tuning(panel) = @mode else return
  match request {
    :show(physics) => (@design, @finding_index) = (preview(panel.original, physics), none)
    :refuse(notice) => @notice = notice
    :browse(step) => @browse_losses(step)
    :keep => {
      if panel.original.world().physics != @physics() { @remember(panel.original.recipe()) }
      @mode = :editing
    }
    :cancel => (@design, @mode) = (panel.original, :editing)
  }
}

fn preview(original: Design, physics: Physics) -> Design {
  claim result.world() == World { ..original.world(), physics }

  // Turning the dials back is no change at all, so the change before this one shows again.
  claim if physics == original.world().physics {
    baseline(result) == baseline(original)
  } else {
    baseline(result) == original.world().physics
  }

  if physics == original.world().physics { original } else { original.with_physics(physics) }
}

// Moves through the list of losses, and takes the cursor to each.
fn App.browse_losses(edit self, step: Int) {
  count = if @design.change is some(change) { change.losses.finding_count() } else { 0 }
  if count == 0 { return }
  @finding_index = stepped(@finding_index, step, count)
  finding = @chosen_finding() else return
  @cursor = match finding {
    :exit => @level().exit
    :out_of_reach(ledge) | :new_pit(ledge) => ledge.first_spot()
    :pickup(cell) => cell
    :lost_link(link, _) | :working_link(link, _) => link.from
  }

  @anchor_at_cursor()
}

pub fn App.chosen_finding(self) -> Finding? {
  if @mode is not :tuning(_) { return none }
  change = try @design.change
  change.losses.finding(try @finding_index)
}

// Stops comparing with the physics before the latest change.
pub fn App.dismiss_losses(edit self) {
  if @design.change is none { return }
  @remember(@design.recipe())
  @design = Design.new(@design.world())
}

// Takes up what game.physics holds now, as a change that can be undone, and keeps the level's
// edits. Returns what was found, or none outside a game.
fn App.take_up_physics(edit self) -> Found? {
  claim @level() == (old self).level()
  claim if @design.world().physics != (old @design).world().physics {
    baseline(@design) == (old @design).world().physics
  }

  var latest = copy try @game
  latest.look_again()
  if latest.found is :unreadable(_) { return latest.found }
  physics = latest.take_up(@physics())
  if physics != @physics() {
    @remember(@design.recipe())
    @design = @design.with_physics(physics)
  }

  @game = latest
  latest.found
}

pub fn App.reload_physics(edit self) {
  mine = @physics()
  found = @take_up_physics() else return
  @notice = match found {
    :held(theirs) if theirs == mine => "game.physics holds this physics."
    :held(_) => "Took up the physics in game.physics."
    :missing => "There's no game.physics, so this physics is unsaved."
    :unreadable(message) => "Not reloaded: {message}"
  }
}
