// jumpreach FILE
//
// Edits the platform level in FILE, which is made at the first save if it doesn't exist. If FILE is
// a folder, lists the levels of the game in it.
import cli
import file_changes
import file_details
import io
import screen_io { ScreenIo }
import settings
import sockets
import tasks
import terminal
import unix { SignalKind, Terminal }
import extra/term_ui as ui
import ./app { App }
import ./backlog { Backlog, Jobs }
import ./controls
import ./document { Document }
import ./game { Game }
import ./level_file
import ./overview { Overview }
import ./overview_controls
import ./overview_view
import ./physics { Physics, Rate }
import ./view
import ./watch { Listings, Watch }

// Only a key can quit or overwrite, and any other write leaves alone what someone else has saved.
claim never uses ui.quit except [controls.press, overview_controls.press]
claim never uses Document.overwrite except [controls.press]
claim never uses Document.save except [controls.press]
claim never uses Game.overwrite except [controls.press, overview_controls.press]

// Work that's on the screen, or is being rescued, is always shielded from signals.
claim before run_view(_) inside sockets.ignore_signals { true }
claim before document.rescue(_, _) inside sockets.ignore_signals { true }

claim never uses files except [
  file_changes.snapshot,
  file_details.metadata,
  io.list,
  io.stat,
  Document.save,
  Game.save,
  document.rescue,
]

// Edits a platform level, or a folder of them, and shows where the hero can get to.
data Options {
  file: cli.File,
  gravity: Rate?,  // open with this gravity, and list what that loses
  speed: Rate?,    // the same for the running speed
  jump: Rate?,     // the same for the speed of a jump
  spring: Rate?,   // the same for the speed of a spring
}

Options is cli.Cli { file as "FILE" }

fn Options.applied_to(self, saved: Physics) -> Physics {
  Physics {
    gravity: @gravity else saved.gravity,
    speed: @speed else saved.speed,
    jump: @jump else saved.jump,
    spring: @spring else saved.spring,
  }
}

type Editor = level(App) | game(Overview)

fn Editor.show(edit self) {
  match edit self {
    :level(app) => view.show(edit app)
    :game(overview) => overview_view.show(edit overview)
  }
}

// Takes over the terminal, runs the view until it ends, and then puts the terminal back. Also
// returns the signal that ended it, if one did.
fn run_on_screen(edit editor: Editor, edit has_appeared: Bool) -> (ui.Ending, SignalKind?) {
  folder: Path? = if editor is :game(overview) { overview.folder } else { none }

  // A signal sets no deadline, since work can't be rescued until the survey in hand is done.
  ((ending, interrupt), received) = terminal.full_screen(forever, screen => {
    has_appeared = true
    with ScreenIo = screen.io(), Backlog = Jobs {}, Watch = Listings {} {
      until_interrupt(() => {
        tasks.cancel_when(() => run_view(edit editor), () => work_in_background(folder))
      })
    }
  })

  (ending, received else interrupt)
}

// Cancels `run` at a SIGINT. The screen would do that too, but would end the program at a second.
fn until_interrupt(run: fn() -> ui.Ending) -> (ui.Ending, SignalKind?) {
  sockets.ignore_signals([:int], () => {
    sockets.receive_signals([:int], signals => tasks.race(run, () => signals.next()))
  })
}

fn work_in_background(folder: Path?) {
  _ = tasks.all(() => backlog.work(), () => if folder is some(path) { watch.work(path) })
}

fn run_view(edit editor: Editor) -> ui.Ending {
  ui.run(
    edit editor,
    ui.Options { uses_mouse: false, uses_alt: false },
    (edit draft, edit provider) => with ui.View = edit provider { draft.show() },
  )
}

// Returns the exit code, and the signal that stopped the editor, if one did.
fn run_and_rescue(edit editor: Editor) -> (u8, SignalKind?) {
  var has_appeared = false
  (ending, received) = run_on_screen(edit editor, edit has_appeared) catch e {
    // Physics from the command line isn't work to keep, if the editor never appeared.
    if has_appeared { rescue_unsaved_work(editor) }
    return (io.report(1, "jumpreach: can't use the terminal: {e}"), none)
  }

  if ending is :quit { return (0, received) }

  // After a signal the editor may be in the background, where setting the mode would suspend it.
  if received is none { rescue_in_raw_mode(editor) } else { rescue_unsaved_work(editor) }
  (130, received)  // as a shell reports Ctrl-C
}

// Ctrl-C may still be held down, and in the terminal's normal mode, it throws away whatever hasn't
// been shown yet. The pause lets the terminal take the last line.
fn rescue_in_raw_mode(editor: Editor) {
  earlier = Terminal.set_input_mode(:raw)
  rescue_unsaved_work(editor)
  _ = tasks.sleep(50ms)
  if earlier is :done(mode) { _ = Terminal.set_input_mode(mode) }
}

fn rescue_unsaved_work(editor: Editor) {
  match editor {
    :level(app) => rescue_from_level(app)
    :game(overview) => if overview.mode is :in_level(app) {
      rescue_from_level(app)
    } else if overview.has_unsaved_work() {
      rescue_physics(overview.physics)
    }
  }
}

fn rescue_from_level(app: App) {
  if app.has_unsaved_level() { rescue("level", level_file.encode(app.survey()), "json") }
  if app.has_unsaved_physics() { rescue_physics(app.physics()) }
}

fn rescue_physics(physics: Physics) { rescue("physics", game.encode(physics), "physics") }

// In raw mode, a new line doesn't go back to the margin by itself.
fn rescue(what: Literal, text: Str, extension: Literal) {
  path = document.rescue(text, extension) catch e {
    Console.print(text.replace("\n", "\r\n"))
    return tell("jumpreach: can't keep your unsaved {what}, so it's printed above: {e}")
  }

  tell("jumpreach: your unsaved {what} is in {path.display()}")
}

fn tell(message: LogLine) {
  Log.line(message)
  Stdout.write("\r")
  _ = Stdout.flush()
}

// The limits in package.stet allow this one file because its path is read inside `settings.load`.
fn physics_path_beside_level() -> Path {
  settings.load(() => {
    folder = cli.given<Options>().file.setting().parent_folder()
    Path.read("{folder.path_text()}/game.physics")
  }) else fail game.Unreadable { reason: "its path isn't valid" }
}

fn open_level(take path: Path) -> App {
  opened = Document.open(path)
  beside = physics_path_beside_level()
  saved = game.physics_in(beside) else return App.new(opened)
  App.in_game(opened, Game.holding(beside, saved), saved)
}

fn open(options: Options) -> Editor {
  path = options.file.path()
  if game.is_folder(path) {
    var overview = Overview.open(path)
    overview.propose_physics(options.applied_to(overview.physics))
    return :game(overview)
  }

  var app = open_level(path)
  app.propose_physics(options.applied_to(app.physics()))
  :level(app)
}

fn main() -> u8 {
  options = cli.read<Options>("jumpreach") catch e { return cli.report(e) }
  var editor = open(options) catch e {
    return match e {
      cli.Error(problem) => cli.report(problem)
      io.Error(problem) => io.report(1, "jumpreach: {problem}")
      level_file.Unreadable(bad) =>
        io.report(1, "jumpreach: {options.file} isn't a level: {bad.reason}")
      game.Unreadable(bad) => io.report(1, "jumpreach: {bad}")
    }
  }

  // The screen catches these while it's shown. After that, they would cut the rescue short.
  (exit_code, received) =
    sockets.ignore_signals([:int, :term, :hup, :quit], () => run_and_rescue(edit editor))

  // If a signal stopped the editor, the program exits by that signal once main has returned.
  if received is some(signal) { Signals.exit_with_signal(signal) }
  exit_code
}
