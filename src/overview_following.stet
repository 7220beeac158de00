// Brings the overview up to date with its folder, after each scan or when `r` is pressed.
part of overview

// Takes in what has been saved in the folder, unless a level is open.
pub fn Overview.follow(edit self, listing: Listing) {
  // **Following the folder writes no file.**
  claim never uses files except [files.read]
  claim if old @mode is :in_level(_) { identical(self, old self) }

  // **It drops none of my work:** neither physics that I've tuned, nor what Esc would bring back.
  claim if (old self).has_tuned_physics() { @physics == old @physics }
  claim if old @mode is :tuning(panel) and panel.original != old @physics {
    @physics == old @physics and @mode is :tuning(kept) and kept.original == panel.original
  }

  claim if old @mode is :asking(question) {
    @physics == old @physics and @mode is :asking(still) and still == question
  }

  // A teammate's physics only counts as read once it's on the screen. Until then, `s` asks.
  claim @game.saved() == (old @game).saved() or @game.saved() == @physics

  // If nothing of mine is in its way, the physics that was found is taken up, as saved.
  claim if old @mode is :choosing and not (old self).has_tuned_physics() {
    if @game.found is :held(theirs) {
      @physics == theirs and not @has_unsaved_work()
    } else {
      @physics == old @physics and @has_unsaved_work() == (old self).has_unsaved_work()
    }
  }

  // **A line whose level and physics are the same keeps its figures.**
  claim keeps_figures(old @lines, @lines, @physics)

  if @mode is :in_level(_) { return }
  if listing.physics != @game.found { @game.look_again() }
  if @game.waiting() is some(theirs) and @has_room_for(theirs) {
    @take_up_physics()
    @changed_files.add("game.physics")
  }

  @folder_problem = none
  @follow_levels(listing.levels) catch e { @folder_problem = e.reason }
}

// A teammate's physics mustn't replace mine, or what Esc would bring back. Nor may it change what a
// question is about.
fn Overview.has_room_for(self, theirs: Physics) -> Bool {
  match @mode {
    :choosing => not @has_tuned_physics() or @physics == theirs
    :tuning(panel) => not @has_tuned_physics() and panel.original == @physics
    :asking(_) | :in_level(_) => false
  }
}

// Reads the whole folder again. If there's no game.physics, the physics on the screen stays.
pub fn Overview.reload(edit self, may_drop_physics: Bool = false) {
  @game.look_again()
  if @game.found is :unreadable(message) { return @notice.add("Not reloaded: {message}") }
  lines = read_lines(@folder) catch e { return @notice.add("Not reloaded: {e}") }
  if @game.found is :held(theirs) {
    if @has_tuned_physics() and theirs != @physics and not may_drop_physics {
      @mode = :asking(:drop_physics)
      return
    }

    @take_up_physics()
  }

  _ = @replace_lines(lines)
  @folder_problem = none
  @notice = "Read the folder again."
}

// Only physics is taken up here, and never a missing file, so losing that makes nothing unsaved.
fn Overview.take_up_physics(edit self) {
  proved require @game.found is :held(_)

  @physics = @game.take_up(@physics)
  if edit @mode is :tuning(panel) { panel.original = @physics }
}

fn Overview.follow_levels(edit self, levels: Levels) {
  listed = match levels {
    :listed(fingerprints) => fingerprints
    :unlisted(reason) => fail io.error(@folder, reason)
  }

  if listed.size == @lines.size and @lines.all(line => line.is_listed_in(listed)) { return }
  positions = positions_of(@lines)
  lines = game.level_names(@folder).map(name => {
    if positions.get(name) is some(at) and @lines[at].is_listed_in(listed) {
      @lines[at]
    } else {
      read_line(@folder, name)
    }
  })

  @changed_files.extend(@replace_lines(lines))
}

// Returns the names of the files that are new, changed or gone. The others keep their figures, and
// the choice stays on its level.
fn Overview.replace_lines(edit self, take lines: List<Line>) -> List<Text> {
  claim keeps_figures(old @lines, @lines, @physics)

  (before, after) = (positions_of(@lines), positions_of(lines))
  var changed = before.keys().filter(name => not after.has(name))
  for edit line in lines {
    if before.get(line.name) is some(at) and @lines[at].contents == line.contents {
      line.inherit(@lines[at])
    } else {
      changed.push(line.name)
    }
  }

  position = if @lines.get(@chosen) is some(line) { after.get(line.name) } else { none }
  @lines = lines
  if position is some(at) { @chosen = at } else { @choose(0) }
  changed
}

fn positions_of(lines: [Line]) -> Map<Text, Int> {
  claim every line in lines {
    result.get(line.name) is some(at) and 0 <= at < lines.size and lines[at].name == line.name
  }

  Map.of_pairs(List.filled_by(lines.size, at => (lines[at].name, at)))
}

spec fn keeps_figures(earlier: [Line], later: [Line], physics: Physics) -> Bool {
  every before in earlier {
    every after in later {
      if after.name == before.name
          and after.contents == before.contents
          and before.status(physics) is not :pending
          and is_named_once(earlier, before.name) {
        after.status(physics) == before.status(physics)
      }
    }
  }
}

spec fn is_named_once(lines: [Line], name: Str) -> Bool {
  every i in 0..lines.size {
    every j in 0..i { lines[i].name != name or lines[j].name != name }
  }
}
