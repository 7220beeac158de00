// The lines above and below the map, which say in words what it shows.
import extra/term_ui as ui
import extra/tui { Run, Style }
import ./app { App }
import ./looks { Look }
import ./network { Link }
import ./panel_view
import ./physics { Physics, ticks_per_second }
import ./physics_panel { Dial }
import ./playback { Playback }
import ./survey { Survey }

pub fn header(app: App) {
  warning = app.design.change.map(change => panel_view.headline(change.losses))
  name = if app.is_from_overview { app.document.name_in_folder() } else { app.document.name() }
  title(name, app.has_unsaved_work(), app.physics(), warning)
}

pub fn title(name: Str, is_unsaved: Bool, physics: Physics, warning: Text? = none) {
  dials = Dial.all.map(dial => "{dial.name} {dial.value(physics)}")
  ui.row(gap: 2, () => {
    ui.row(width: :fit, style: looks.strong, () => {
      ui.label(name, width: :at_most(19))
      if is_unsaved { ui.label("*", width: :fit) }
    })

    ui.label(dials.join(" "), style: looks.faint, width: :fit)
    if warning is some(text) { ui.label(text, style: looks.lost, width: :fit) }
  })
}

pub fn summary(survey: Survey) {
  standings = survey.network.ledges.map(ledge => survey.standing(ledge))
  reached = standings.count(standing => standing is not :unreachable)
  pits = standings.count(standing => standing is :pit)
  pickups = survey.world().level.pickups()
  safe = pickups.count(pickup => survey.verdict(pickup) is :safe)
  runs: List<Run> = [
    exit_summary(survey),
    Run { text: "  {reached}/{standings.size} ledges reached" },
    Run { text: "  {pits.with_noun("pit", "pits")}", style: warning_if(pits > 0) },
    Run { text: "  {safe}/{pickups.size} pickups safe", style: warning_if(safe < pickups.size) },
  ]

  ui.styled_text(runs, wraps: false)
}

pub fn warning_if(is_bad: Bool) -> Style {
  if is_bad { looks.bad } else { Style {} }
}

fn exit_summary(survey: Survey) -> Run {
  if survey.network.ledge_at(survey.world().level.start) is none {
    return Run { text: "The start has no ground", style: looks.bad }
  }

  route = survey.route() else return Run { text: "No route to the exit", style: looks.bad }
  text = "Exit in {seconds(route.inputs.size)}"
  if route.tight_jumps == 0 { return Run { text, style: looks.good } }
  Run {
    text: "{text}, {route.tight_jumps.with_noun("tight jump", "tight jumps")}",
    style: looks.risky,
  }
}

pub fn seconds(ticks: Int) -> Text {
  tenths = ticks * 10 / ticks_per_second
  "{tenths / 10}.{tenths % 10} s"
}

pub fn cursor_line(app: App) {
  if app.mode is :asking(question) { return ui.label(question.text, style: looks.question) }
  if not app.notice.is_empty() { return ui.label(app.notice, style: looks.strong) }
  if app.mode is :playing(playback) { return ui.label(describe_playback(playback)) }
  if app.chosen_link() is some(link) { return ui.label(describe_link(link)) }
  match app.chosen_finding() {
    some(:lost_link(link, _)) => return ui.label("Lost: {describe_link(link)}")
    // Its window was measured under the baseline, so it's left out.
    some(:working_link(link, _)) => return ui.label("Still works: {describe_move(link)}")
    else => {}
  }

  pen = if app.is_pen_down { "[pen down: {app.brush.title}] " } else { "" }
  ui.label("{pen}{app.cursor} {describe_cursor(app)}")
}

fn describe_playback(playback: Playback) -> Text {
  hero = playback.hero()
  doing = match playback.input() {
    some(input) => input.name.replace("_", " + ")
    none => if hero.phase is :finished { "at the exit" } else { "landed" }
  }

  "Tick {playback.tick}/{playback.length()}  x {hero.x}  y {hero.y}  {doing}"
}

fn describe_move(link: Link) -> Text {
  text = "{link.from} → {link.to}: {link.move}"
  if link.pickups.is_empty() { return text }
  "{text}, takes {link.pickups.size.with_noun("pickup", "pickups")}"
}

fn describe_link(link: Link) -> Text {
  text = describe_move(link)
  if not link.is_tight() { return text }
  "{text}, tight: a window of {link.window.with_noun("tick", "ticks")}"
}

fn describe_cursor(app: App) -> Text {
  (survey, level, cursor) = (app.survey(), app.level(), app.cursor)
  tile = level.tile(cursor)
  if tile is :pickup { return "pickup: {survey.verdict(cursor).title}" }
  name = if cursor == level.start {
    "start"
  } else if cursor == level.exit {
    "exit"
  } else {
    tile.title
  }

  spot = if tile.is_solid { cursor.shifted(0, 1) } else { cursor }
  ledge = survey.network.ledge_at(spot) else return name
  "{name}. The {ledge} is {survey.standing(ledge).title}"
}

pub fn legend() {
  var runs = List<Run>()
  for (look, title) in [
    (looks.ledge(:reachable), "reachable"),
    (looks.ledge(:tight), "tight"),
    (looks.ledge(:pit), "pit"),
    (looks.ledge(:unreachable), "out of reach"),
    (looks.pickup(:safe), "safe"),
    (looks.pickup(:trap), "trap"),
    (looks.pickup(:unreachable), "out of reach"),
  ] {
    runs.push(Run { text: look.glyph, style: look.style })
    runs.push(Run { text: " {title} ", style: looks.faint })
  }

  ui.styled_text(runs, wraps: false)
}
