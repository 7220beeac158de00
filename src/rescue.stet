// Keeps work that the user had no chance to save, without touching the files that they opened.
import io
import ./app { App }
import ./editor { Editor }
import ./game
import ./level_file
import ./physics { Physics }

pub fn unsaved_work(editor: Editor) {
  match editor {
    :level(app) => from_level(app)
    :game(overview) => if overview.mode is :in_level(app) {
      from_level(app)
    } else if overview.has_unsaved_work() {
      keep_physics(overview.physics)
    }
  }
}

fn from_level(app: App) {
  if app.has_unsaved_level() { keep("level", level_file.encode(app.survey()), "json") }
  if app.has_unsaved_physics() { keep_physics(app.physics()) }
}

fn keep_physics(physics: Physics) { keep("physics", game.encode(physics), "physics") }

// The terminal may be in raw mode, where a new line doesn't go back to the margin by itself.
fn keep(what: Literal, text: Str, extension: Literal) {
  path = write_new_file(text, extension) catch e {
    Console.print(text.replace("\n", "\r\n"))
    return tell("jumpreach: can't keep your unsaved {what}, so it's printed above: {e}")
  }

  tell("jumpreach: your unsaved {what} is in {path.display()}")
}

fn tell(message: LogLine) {
  Log.line(message)
  Stdout.write("\r")
  _ = Stdout.flush()
}

fn write_new_file(text: Str, extension: Literal) -> Path {
  claim never uses files except [io.make_folders, io.save_new]

  io.make_folders("jumpreach-unsaved")

  // Closing a window can stop several editors in the same millisecond, so the name may be taken.
  var number = Clock.now().ms()
  loop {
    path: Path = "jumpreach-unsaved/{number}.{extension}"
    io.save_new(path, text) catch io.Error { reason: :exists, .. } {
      number += 1
      continue
    }

    return path
  }
}
