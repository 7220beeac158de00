// The table of a game's levels.
import extra/term_ui as ui
import extra/tui { Style }
import ./backlog
import ./figures { Figures }
import ./game { Game }
import ./line { Line }
import ./looks
import ./overview { Overview }
import ./overview_controls
import ./panel_view
import ./physics { Physics }
import ./status_view
import ./view
import ./watch { Watch }

pub fn show(edit overview: Overview) {
  view.on_key((key, mods) => {
    was_choosing = overview.mode is :choosing
    is_taken = overview_controls.press(edit overview, key, mods)
    if overview.mode is :choosing and not was_choosing { follow(edit overview) }
    backlog.exchange(edit overview)
    is_taken
  })

  if edit overview.mode is :in_level(app) { return view.draw(edit app) }
  if ui.every("folder", 250ms) {
    follow(edit overview)
    backlog.exchange(edit overview)
  }

  if overview.is_working() and ui.every("reports", 20ms) { backlog.exchange(edit overview) }
  status_view.title(overview.folder.display(), overview.has_unsaved_work(), overview.physics)
  headline(overview)
  levels_table(overview)

  // The panel goes below the table, which needs the whole width.
  if overview.mode is :tuning(panel) {
    ui.panel("Physics", () => panel_view.dials(overview.physics, panel.original, panel.dial))
  }

  status_line(overview)
  ui.label(overview_controls.hint(overview), style: looks.faint)
}

fn follow(edit overview: Overview) {
  if Watch.latest() is some(listing) { overview.follow(listing.value) }
}

fn headline(overview: Overview) {
  match overview.outlook() {
    :no_levels => ui.label("There are no levels in this folder")
    :all_clear => ui.label("Every level can be finished", style: looks.good)
    :troubled(stuck, unknown, unreadable) => {
      var parts = List<Text>()
      levels = "{stuck.with_noun("level", "levels")} can't be finished"
      if unknown > 0 {
        parts.push("{levels} so far, with {unknown} not worked out")
      } else if stuck > 0 {
        parts.push(levels)
      }

      if unreadable > 0 {
        parts.push("{unreadable.with_noun("file", "files")} can't be read")
      }

      ui.label(parts.join(", "), style: status_view.warning_if(stuck + unreadable > 0))
    }
  }
}

table Column   | title: Str {
  time         | "Exit in"
  tight_jumps  | "Tight jumps"
  safe_pickups | "Safe pickups"
  lost_links   | "Links lost"
  new_problems | "New problems"
}

fn Column.width(self) -> Int { max(@title.size, 9) + 1 }

fn Column.cell(self, figures: Figures) -> Text {
  match self {
    :time => figures.finish.map(finish => status_view.seconds(finish.ticks)) else "no route"
    :tight_jumps => figures.finish.map(finish => "{finish.tight_jumps}") else ""
    :safe_pickups => "{figures.safe_pickups} of {figures.pickups}"
    :lost_links => "{figures.lost_links}"
    :new_problems => "{figures.new_problems}"
  }
}

fn cells(cell: fn(Column) -> Text) -> Text {
  Column.all.map(column => cell(column).pad_start(column.width())).join("")
}

fn levels_table(overview: Overview) {
  table_row("  Level", cells(column => column.title), looks.faint)
  ui.with_size((_, rows) => {
    count = overview.lines.size
    first = (overview.chosen - rows / 2).clamp(0, max(count - rows, 0))
    for index in first..min(first + rows, count) {
      level_row(overview.lines[index], overview.physics, index == overview.chosen)
    }
  })
}

fn level_row(line: Line, physics: Physics, is_chosen: Bool) {
  status = line.status(physics)
  has_losses = status is :ready(figures) and figures.has_losses()
  (text, style) = match status {
    :unreadable(reason) => (" {reason}", looks.faint)
    :pending => (" not worked out yet", looks.faint)
    :stopped => (" couldn't be worked out", looks.bad)
    :ready(figures) => (
      cells(column => column.cell(figures)),
      if has_losses { looks.lost } else { status_view.warning_if(figures.finish is none) },
    )
  }

  mark = if has_losses { "×" } else { " " }
  table_row("{mark} {line.name}", text, Style { ..style, reverse: is_chosen })
}

// The name has whatever room the figures leave.
fn table_row(name: Str, figures: Str, style: Style) {
  ui.row(style: style, () => {
    ui.label(name, width: :fill)
    ui.label(figures, width: :fixed(Column.all.sum(column => column.width())))
  })
}

fn status_line(overview: Overview) {
  if overview.mode is :asking(question) {
    if overview.game.is_gone() { ui.text(problems_notice(overview), style: looks.strong) }
    return ui.label(question.text, style: looks.question)
  }

  news = joined([overview.notice, change_notice(overview.changed_files.keys())])
  problems = problems_notice(overview)
  text = joined([if news.is_empty() { choice(overview) } else { news }, problems])
  if text.is_empty() { return ui.label("") }
  is_quiet = news.is_empty() and problems.is_empty()
  ui.text(text, style: if is_quiet { Style {} } else { looks.strong })
}

// The last key may have run into one of these, and said so already.
fn problems_notice(overview: Overview) -> Text {
  folder_problem = overview.folder_problem.map(reason => "The folder can't be read: {reason}.")
  problems = [folder_problem else "", physics_problem(overview.game) else ""]
  joined(problems.filter(problem => not overview.notice.contains(problem)))
}

// Why the physics on the screen can't follow game.physics.
fn physics_problem(game: Game) -> Text? {
  match game.found {
    :unreadable(message) => message
    :missing if game.is_gone() => "game.physics isn't there any more."
    :held(_) if game.waiting() is not none =>
      "game.physics has changed. Your unsaved physics stays."
    else => none
  }
}

fn joined(parts: [Text]) -> Text { parts.filter(part => not part.is_empty()).join("  ") }

fn change_notice(names: [Text]) -> Text {
  match names {
    [] => ""
    [name] => "{name} has changed."
    else => "{names.size} files have changed."
  }
}

// The table may cut a name or a reason short, so the chosen one is given in full.
fn choice(overview: Overview) -> Text {
  line = overview.lines.get(overview.chosen) else return ""
  reason = if line.contents is :unreadable(why) { " {why}" } else { "" }
  "{overview.chosen + 1}/{overview.lines.size} {line.name}{reason}"
}
