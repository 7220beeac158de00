// The list of a game's levels, and what the user can do to it. This module knows nothing about the
// screen.
import io
import ./app { App }
import ./document { Document }
import ./figures { Job, Report }
import ./game { Game }
import ./level_file
import ./line { Contents, Line, Status }
import ./physics { Physics }
import ./tuner { Dial }

// The physics panel, with the physics that it was opened on.
pub data Panel { original: Physics, dial: Dial = :gravity }

// While a level is open, the game and the physics that count are its own. They're copied back as it
// closes.
pub type Mode = choosing | tuning(Panel) | asking(Question) | in_level(App)

pub table Question | text: Str {
  overwrite        | "game.physics has changed since you read it. Overwrite it? (y/n)"
  drop_physics     | "Read the folder again, and drop your change to the physics? (y/n)"
  quit             | "Quit without saving the physics? (y/n)"
}

pub data Overview {
  folder: Path,
  game: Game,
  physics: Physics,
  lines: List<Line>,
  chosen: Size = 0,
  mode: Mode = :choosing,
  // What the last key had to say. The next key clears it.
  notice: Text = "",
}

pub fn Overview.open(take folder: Path) -> Overview {
  opened = Game.open("{folder}/game.physics")
  lines = game.level_names(folder).map(name => Line.new(name, contents_of(folder, name)))
  Overview { physics: opened.saved else first_physics(lines), folder, game: opened, lines }
}

fn first_physics(lines: [Line]) -> Physics {
  for line in lines {
    if line.contents is :level(saved) { return saved.physics }
  }

  physics.standard
}

data NoLevel { reason: Text }

fn read_level(folder: Path, name: Str) -> Document {
  opened = Document.open("{folder}/{name}") catch e {
    fail match e {
      io.Error(problem) => NoLevel { reason: "can't be read: {problem.reason}" }
      level_file.Unreadable(bad) => NoLevel { reason: "isn't a level: {bad.reason}" }
    }
  }

  if opened.is_new() { fail NoLevel { reason: "isn't there any more" } }
  opened
}

fn contents_of(folder: Path, name: Str) -> Contents {
  opened = read_level(folder, name) catch e { return :unreadable(e.reason) }
  :level(opened.world)
}

pub fn Overview.statuses(self) -> List<Status> { @lines.map(line => line.status(@physics)) }
pub fn Overview.is_working(self) -> Bool { @lines.any(line => line.status(@physics) is :pending) }

// The lines that aren't worked out yet. Small levels go first, so a huge one doesn't hold them up.
pub fn Overview.jobs(self) -> List<Job> {
  @lines
    .filter_map(line => line.job(@physics))
    .sorted_by(job => job.saved.level.width * job.saved.level.height())
}

pub fn Overview.accept(edit self, take report: Report) {
  edit line = @lines.first_where(line => line.name == report.job.name) else return
  line.accept(report)
}

// The choice stops at the ends of the list.
pub fn Overview.choose(edit self, step: Int) {
  @chosen = (@chosen + step).clamp(0, max(@lines.size - 1, 0))
}

// The file is read again, so that the designer doesn't edit what a teammate has since replaced.
pub fn Overview.open_chosen(edit self) {
  edit line = @lines.get(@chosen) else return
  opened = read_level(@folder, line.name) catch e { return line.update(:unreadable(e.reason)) }
  @mode = :in_level(App { ..App.in_game(opened, @game, @physics), is_from_overview: true })
}

// Comes back from a level, if it has been closed.
pub fn Overview.take_back(edit self) {
  claim @shown_physics() == (old self).shown_physics()
  claim if old @mode is :in_level(app) and @mode is not :in_level(_) {
    app.mode is :closed
      and @lines[@chosen].contents == :level(app.document.world)
      and @has_unsaved_work() == app.has_unsaved_physics()
  }

  :in_level(app) = @mode else return
  if app.mode is not :closed { return }
  @lines[@chosen].update(:level(app.document.world))
  @game = app.game else panic("a level that's opened from the overview is in its game")
  @physics = app.design.world().physics
  @mode = :choosing
}

pub fn Overview.start_tuning(edit self) { @mode = :tuning(Panel { original: @physics }) }

// Opens the panel with its dials already turned, unless this is the physics that's in use.
pub fn Overview.propose_physics(edit self, physics: Physics) {
  if physics == @physics { return }
  @start_tuning()
  @physics = physics
}

pub fn Overview.turn_dial(edit self, dial: Dial, amount: Int) {
  @physics = dial.turned(@physics, amount) else return @notice.add(dial.range_notice())
}

pub fn Overview.shown_physics(self) -> Physics {
  if @mode is :in_level(app) { app.design.world().physics } else { @physics }
}

pub fn Overview.has_unsaved_work(self) -> Bool {
  if @mode is :in_level(app) { app.has_unsaved_work() } else { @game.saved != @physics }
}

pub fn Overview.save(edit self, overwrites: Bool = false) {
  {
    if overwrites { @game.overwrite(@physics) } else { @game.save(@physics) }
  } catch e {
    if e is io.Error { reason: :changed, .. } {
      @mode = :asking(:overwrite)
    } else {
      @notice = "Not saved: {e}"
    }

    return
  }

  @notice = "Saved game.physics."
}

// Reads the folder again. The choice stays on its level, and lines that are the same keep their
// figures.
pub fn Overview.reload(edit self, may_drop_physics: Bool = false) {
  var fresh = Overview.open(@folder) catch e { return @notice.add("Not reloaded: {e}") }
  if @has_unsaved_work() and fresh.physics != @physics and not may_drop_physics {
    @mode = :asking(:drop_physics)
    return
  }

  positions = Map.of_pairs(List.filled_by(fresh.lines.size, at => (fresh.lines[at].name, at)))
  fresh.choose(@chosen)
  for index, line in @lines {
    position = positions.get(line.name) else continue
    fresh.lines[position].inherit(line)
    if index == @chosen { fresh.chosen = position }
  }

  self = Overview { ..fresh, notice: "Read the folder again." }
}
