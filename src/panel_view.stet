// The panel with the physics dials, and the list of what the latest change has lost.
import extra/term_ui as ui
import extra/tui { Style }
import ./design { Design }
import ./looks
import ./losses { Finding, Losses }
import ./physics { Physics }
import ./physics_panel { Dial }

pub fn show(design: Design, dial: Dial, finding_index: Size?) {
  ui.panel("Physics", width: :fixed(36), height: :fill, () => {
    now = design.world().physics
    dials(now, design.change?.before.world().physics else now, dial)
    ui.separator()
    if design.change is some(change) {
      losses_list(change.losses, finding_index)
    } else {
      ui.text("Turn a dial to see what the change would lose.", style: looks.faint)
    }
  })
}

pub fn dials(now: Physics, baseline: Physics, chosen: Dial) {
  for dial in Dial.all {
    text = " {dial.name.pad_end(8)}{"{dial.value(now)}".pad_start(3)} "
    was = if dial.value(baseline) == dial.value(now) {
      ""
    } else {
      " (was {dial.value(baseline)}) "
    }

    ui.label(text + was, style: Style { reverse: dial == chosen })
  }
}

fn losses_list(losses: Losses, selected: Size?) {
  is_harmless = losses.lost.links.is_empty() and losses.new_problem_count() == 0
  ui.label(headline(losses), style: if is_harmless { looks.good } else { looks.strong })
  if losses.lost.severed_count + losses.working.severed_count > 0 {
    ui.label("× no other jump joins those ledges", style: looks.faint)
  }

  ui.with_size((_, rows) => {
    // The second heading stops at the top or the bottom, so its count is always in sight.
    has_heading = not losses.working.links.is_empty() and rows > 1
    room = if has_heading { rows - 1 } else { rows }
    count = losses.finding_count()
    first = ((selected else 0) - room / 2).clamp(0, max(count - room, 0))
    end = min(first + room, count)
    split = losses.first_working_index().clamp(first, end)
    for index in first..split { finding_line(losses.finding(index), selected == index) }
    if has_heading {
      ui.label("Old buttons still work: {losses.working.links.size.with_noun("link", "links")}")
    }

    for index in split..end { finding_line(losses.finding(index), selected == index) }
  })
}

// The top line of a standard terminal may have only 15 columns left for this.
pub fn headline(losses: Losses) -> Text {
  (lost, problems) = (losses.lost.links.size, losses.new_problem_count())
  if lost > 0 { return "{lost.with_noun("link", "links")} lost" }
  if problems > 0 { problems.with_noun("new problem", "new problems") } else { "No link is lost" }
}

fn finding_line(finding: Finding, is_selected: Bool) {
  style = match finding {
    :exit | :out_of_reach(_) | :new_pit(_) | :pickup(_) | :lost_link(_, true) => looks.lost
    :lost_link(_, false) => Style {}
    :working_link(_, _) => looks.faint
  }

  ui.label(finding_text(finding), style: Style { ..style, reverse: is_selected })
}

fn finding_text(finding: Finding) -> Text {
  match finding {
    :exit => "the exit is out of reach"
    :out_of_reach(ledge) => "{ledge} is out of reach"
    :new_pit(ledge) => "{ledge} is now a pit"
    :pickup(cell) => "pickup {cell} isn't safe"
    :lost_link(link, is_severed) | :working_link(link, is_severed) =>
      "{if is_severed { "×" } else { " " }} {link.from}→{link.to} {link.move}"
  }
}
