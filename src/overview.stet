// The list of a game's levels, and what the user can do to it. This module knows nothing about the
// screen.
part overview_following

import io
import system { FsError }
import ./app { App }
import ./document
import ./figures { Job, Report }
import ./game { Game, overwrite_question }
import ./line { Contents, Line, Status }
import ./physics { Physics }
import ./physics_panel { Panel, Request }
import ./watch { Levels, Listing }

// While a level is open, the game and the physics that count are its own. They're copied back as it
// closes.
pub type Mode = choosing | tuning(Panel<Physics>) | asking(Question) | in_level(App)

pub table Question  | text: Str {
  overwrite_physics | overwrite_question
  drop_physics      | "Read the folder again, and drop your change to the physics? (y/n)"
  quit              | "Quit without saving the physics? (y/n)"
}

pub data Overview {
  folder: Path,
  game: Game,
  physics: Physics,
  lines: List<Line>,
  chosen: Size = 0,
  mode: Mode = :choosing,
  // What the last key had to say. The next key clears it.
  notice: Text = "",
  // The files that someone else has changed since the last key.
  changed_files: Set<Text> = Set(),
  // Why the levels can't be followed.
  folder_problem: FsError? = none,
}

pub fn Overview.open(take folder: Path) -> Overview {
  path = game.physics_path(folder)
  saved = game.physics_in(path)
  lines = read_lines(folder)
  physics = saved else first_physics(lines)
  opened = if saved is none {
    Game.without_file(path, physics)
  } else {
    Game.holding(path, physics)
  }

  Overview { folder, game: opened, physics, lines }
}

fn first_physics(lines: [Line]) -> Physics {
  for line in lines {
    if line.contents is :level(saved) { return saved.physics }
  }

  physics.standard
}

fn read_lines(folder: Path) -> List<Line> {
  game.level_names(folder).map(name => read_line(folder, name))
}

fn read_line(folder: Path, name: Str) -> Line {
  (opened, fingerprint) = document.read_level(folder, name) catch e {
    return Line.new(name, :unreadable(e.reason), e.fingerprint)
  }

  Line.new(name, :level(opened.world), fingerprint)
}

pub fn Overview.statuses(self) -> List<Status> { @lines.map(line => line.status(@physics)) }
pub fn Overview.is_working(self) -> Bool { @lines.any(line => line.status(@physics) is :pending) }

// What the lines add up to. The counts are of the levels with no route, the lines that aren't
// worked out, and the files that can't be read as levels.
pub type Outlook = no_levels | all_clear | troubled(stuck: Int, unknown: Int, unreadable: Int)

pub fn Overview.outlook(self) -> Outlook {
  // **All is clear only if every line has a route.**
  claim (result is :all_clear)
    == (not @lines.is_empty() and every line in @lines {
      line.status(@physics) is :ready(figures) and figures.finish is not none
    })

  statuses = @statuses()
  stuck = statuses.count(status => status is :ready(figures) and figures.finish is none)
  unknown = statuses.count(status => status is :pending | :stopped)
  unreadable = statuses.count(status => status is :unreadable(_))
  if unreadable == statuses.size { return :no_levels }
  if stuck + unknown + unreadable == 0 { :all_clear } else { :troubled(stuck, unknown, unreadable) }
}

// The lines that aren't worked out yet. Small levels go first, so a huge one doesn't hold them up.
pub fn Overview.jobs(self) -> List<Job> {
  @lines
    .filter_map(line => line.job(@physics))
    .sorted_by(job => job.saved.level.width * job.saved.level.height())
}

pub fn Overview.accept(edit self, take report: Report) {
  edit line = @lines.first_where(line => line.name == report.job.name) else return
  line.accept(report)
}

// The choice stops at the ends of the list.
pub fn Overview.choose(edit self, step: Int) {
  @chosen = (@chosen + step).clamp(0, max(@lines.size - 1, 0))
}

// The file is read again, so that the designer doesn't edit what a teammate has since replaced.
pub fn Overview.open_chosen(edit self) {
  edit line = @lines.get(@chosen) else return
  (opened, _) = document.read_level(@folder, line.name) catch e {
    return line.update(:unreadable(e.reason))
  }

  @mode = :in_level(App { ..App.in_game(opened, @game, @physics), is_from_overview: true })
}

// Comes back from a level, if it has been closed.
pub fn Overview.take_back(edit self) {
  claim @shown_physics() == (old self).shown_physics()
  claim if old @mode is :in_level(app) and @mode is not :in_level(_) {
    app.mode is :closed
      and @lines[@chosen].contents == :level(app.document.world)
      and @has_unsaved_work() == app.has_unsaved_physics()
  }

  :in_level(app) = @mode else return
  if app.mode is not :closed { return }
  @lines[@chosen].update(:level(app.document.world))
  @game = app.game else panic("a level that's opened from the overview is in its game")
  @physics = app.physics()
  @mode = :choosing
}

pub fn Overview.start_tuning(edit self) { @mode = :tuning(Panel { original: @physics }) }

// Opens the panel with its dials already turned, unless this is the physics that's in use.
pub fn Overview.propose_physics(edit self, physics: Physics) {
  if physics == @physics { return }
  @start_tuning()
  @physics = physics
}

pub fn Overview.serve_panel(edit self, request: Request) {
  :tuning(panel) = @mode else return
  match request {
    :show(physics) => @physics = physics
    :refuse(notice) => @notice = notice
    :browse(step) => @choose(step)
    :keep => @mode = :choosing
    :cancel => (@physics, @mode) = (panel.original, :choosing)
  }
}

pub fn Overview.shown_physics(self) -> Physics {
  if @mode is :in_level(app) { app.physics() } else { @physics }
}

pub fn Overview.has_unsaved_work(self) -> Bool {
  if @mode is :in_level(app) { app.has_unsaved_work() } else { @game.is_unsaved(@physics) }
}

pub fn Overview.has_tuned_physics(self) -> Bool { @game.is_tuned(@physics) }

pub fn Overview.save(edit self, overwrites: Bool = false) {
  match @game.try_to_save(@physics, overwrites) {
    :done => @notice = "Saved game.physics."
    :conflict => @mode = :asking(:overwrite_physics)
    :failed(notice) => @notice = notice
  }
}
