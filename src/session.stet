// Runs the editor on the terminal, so that however it's stopped, no work is lost. Ctrl-C can come
// at three stages:
// 1. While the screen is shown, it's a key, which ends the view. A signal cancels the view instead,
//    and `until_interrupt` keeps a second SIGINT from ending the program.
// 2. Once the screen has been left, it's a signal, which `run` ignores until the rescue is over.
// 3. During the rescue, the terminal would throw away the messages, so `in_raw_mode` prevents that.
import io
import screen_io { ScreenIo }
import sockets
import tasks
import terminal
import unix { SignalKind, Terminal }
import extra/term_ui as ui
import ./backlog { Backlog, Jobs }
import ./editor { Editor }
import ./rescue
import ./watch { Listings, Watch }

// Why the editor has left the screen.
type Stop =
  | quit(late_signal: SignalKind?)
  | ctrl_c  // or the keyboard has gone away
  | signal(SignalKind)
  | lost_terminal(reason: LogLine)
  | never_appeared(reason: LogLine)

const interrupted: u8 = 130  // as a shell reports Ctrl-C

// Returns the exit code. If a signal came, the program exits by that instead, once main returns.
pub fn run(edit editor: Editor) -> u8 {
  (exit_code, stop) = sockets.ignore_signals([:int, :term, :hup, :quit], () => {
    stop = run_on_screen(edit editor)
    (wind_up(editor, stop), stop)
  })

  if stop is :signal(signal) | :quit(some(signal)) { Signals.exit_with_signal(signal) }
  exit_code
}

// Rescues any unsaved work that the user wasn't asked about, and returns the exit code.
fn wind_up(editor: Editor, stop: Stop) -> u8 {
  match stop {
    :quit(_) => 0
    :ctrl_c => {
      in_raw_mode(() => rescue.unsaved_work(editor))
      interrupted
    }

    // The editor may now be in the background, where setting the mode would suspend it.
    :signal(_) => {
      rescue.unsaved_work(editor)
      interrupted
    }
    :lost_terminal(reason) => {
      rescue.unsaved_work(editor)
      io.report(1, reason)
    }

    // Physics from the command line isn't work to keep, if it was never shown.
    :never_appeared(reason) => io.report(1, reason)
  }
}

// Ctrl-C may still be held down, and in the terminal's normal mode, it throws away whatever hasn't
// been shown yet. The pause lets the terminal take the last line.
fn in_raw_mode(print: fn()) {
  earlier = Terminal.set_input_mode(:raw)
  print()
  _ = tasks.sleep(50ms)
  if earlier is :done(mode) { _ = Terminal.set_input_mode(mode) }
}

// Takes over the terminal, runs the view until it ends, and then puts the terminal back.
fn run_on_screen(edit editor: Editor) -> Stop {
  folder: Path? = if editor is :game(overview) { overview.folder } else { none }
  var has_appeared = false

  // A signal sets no deadline, since work can't be rescued until the survey in hand is done.
  ((ending, interrupt), other_signal) = terminal.full_screen(forever, screen => {
    has_appeared = true
    with ScreenIo = screen.io(), Backlog = Jobs {}, Watch = Listings {} {
      until_interrupt(() => {
        tasks.cancel_when(() => run_view(edit editor), () => work_in_background(folder))
      })
    }
  }) catch e {
    reason: LogLine = "jumpreach: can't use the terminal: {e}"
    return if has_appeared { :lost_terminal(reason) } else { :never_appeared(reason) }
  }

  received = other_signal else interrupt
  if ending is :quit { return :quit(received) }
  if received is some(signal) { :signal(signal) } else { :ctrl_c }
}

// Cancels `view` at a SIGINT. The screen would do that too, but would end the program at a second.
fn until_interrupt(view: fn() -> ui.Ending) -> (ui.Ending, SignalKind?) {
  sockets.ignore_signals([:int], () => {
    sockets.receive_signals([:int], signals => tasks.race(view, () => signals.next()))
  })
}

fn run_view(edit editor: Editor) -> ui.Ending {
  ui.run(
    edit editor,
    ui.Options { uses_mouse: false, uses_alt: false },
    (edit draft, edit provider) => with ui.View = edit provider { draft.show() },
  )
}

fn work_in_background(folder: Path?) {
  _ = tasks.all(() => backlog.work(), () => if folder is some(path) { watch.work(path) })
}
