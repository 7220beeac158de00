// jumpreach FILE
//
// Edits the platform level in FILE, which is made at the first save if it doesn't exist. If FILE is
// a folder, lists the levels of the game in it.
import cli
import file_changes
import file_details
import io
import settings
import sockets
import extra/term_ui as ui
import ./app { App }
import ./controls
import ./document { Document }
import ./editor { Editor }
import ./game { Game }
import ./level_file
import ./overview { Overview }
import ./overview_controls
import ./physics { Physics, Rate }
import ./rescue
import ./session

// Only a key can quit or overwrite, and any other write leaves alone what someone else has saved.
claim never uses ui.quit except [controls.press, overview_controls.press]
claim never uses Document.overwrite except [controls.press]
claim never uses Document.save except [controls.press]
claim never uses Game.overwrite except [controls.press, overview_controls.press]

// Work that's on the screen, or is being rescued, is always shielded from signals.
claim before session.run_view(_) inside sockets.ignore_signals { true }
claim before rescue.write_new_file(_, _) inside sockets.ignore_signals { true }

claim never uses files except [
  file_changes.snapshot,
  file_details.metadata,
  io.list,
  io.stat,
  Document.save,
  Game.save,
  rescue.write_new_file,
]

// Edits a platform level, or a folder of them, and shows where the hero can get to.
data Options {
  file: cli.File,
  gravity: Rate?,  // open with this gravity, and list what that loses
  speed: Rate?,    // the same for the running speed
  jump: Rate?,     // the same for the speed of a jump
  spring: Rate?,   // the same for the speed of a spring
}

Options is cli.Cli { file as "FILE" }

fn Options.applied_to(self, saved: Physics) -> Physics {
  Physics {
    gravity: @gravity else saved.gravity,
    speed: @speed else saved.speed,
    jump: @jump else saved.jump,
    spring: @spring else saved.spring,
  }
}

// The limits in package.stet allow this one file because its path is read inside `settings.load`.
fn physics_path_beside_level() -> Path {
  settings.load(() => {
    folder = cli.given<Options>().file.setting().parent_folder()
    Path.read("{folder.path_text()}/game.physics")
  }) else fail game.Unreadable { reason: "its path isn't valid" }
}

fn open_level(take path: Path) -> App {
  opened = Document.open(path)
  beside = physics_path_beside_level()
  saved = game.physics_in(beside) else return App.new(opened)
  App.in_game(opened, Game.holding(beside, saved), saved)
}

fn open(options: Options) -> Editor {
  path = options.file.path()
  if game.is_folder(path) {
    var overview = Overview.open(path)
    overview.propose_physics(options.applied_to(overview.physics))
    return :game(overview)
  }

  var app = open_level(path)
  app.propose_physics(options.applied_to(app.physics()))
  :level(app)
}

fn main() -> u8 {
  options = cli.read<Options>("jumpreach") catch e { return cli.report(e) }
  var editor = open(options) catch e {
    return match e {
      cli.Error(problem) => cli.report(problem)
      io.Error(problem) => io.report(1, "jumpreach: {problem}")
      level_file.Unreadable(bad) =>
        io.report(1, "jumpreach: {options.file} isn't a level: {bad.reason}")
      game.Unreadable(bad) => io.report(1, "jumpreach: {bad}")
    }
  }

  session.run(edit editor)
}
