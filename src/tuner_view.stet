// The panel with the physics dials, and the list of what the latest change has lost.
import extra/term_ui as ui
import extra/tui { Style }
import ./design { Design }
import ./looks
import ./losses { Finding, Losses }
import ./tuner { Dial, Tuner }

pub fn show(design: Design, tuner: Tuner) {
  ui.panel("Physics", width: :fixed(36), height: :fill, () => {
    for dial in Dial.all {
      is_chosen = dial == tuner.dial
      ui.label(dial_text(design, dial), style: Style { reverse: is_chosen })
    }

    ui.separator()
    if design.change is some(change) {
      losses_list(change.losses, tuner.finding)
    } else {
      ui.text("Turn a dial to see what the change would lose.", style: looks.faint)
    }
  })
}

fn dial_text(design: Design, dial: Dial) -> Text {
  now = dial.value(design.world().physics)
  text = " {dial.name.pad_end(8)}{"{now}".pad_start(3)} "
  change = design.change else return text
  before = dial.value(change.before.world().physics)
  if before == now { text } else { "{text} (was {before}) " }
}

fn losses_list(losses: Losses, selected: Size?) {
  ui.label(headline(losses), style: if losses.links.is_empty() { looks.good } else { looks.strong })
  if losses.severed_count > 0 {
    ui.label("× no other jump joins those ledges", style: looks.faint)
  }

  ui.with_size((_, rows) => {
    count = losses.finding_count()
    first = ((selected else 0) - rows / 2).clamp(0, max(count - rows, 0))
    for index in first..min(first + rows, count) {
      finding = losses.finding(index)
      style = if finding is :link(_, false) { Style {} } else { looks.lost }
      ui.label(finding_text(finding), style: Style { ..style, reverse: selected == index })
    }
  })
}

pub fn headline(losses: Losses) -> Text {
  if losses.links.is_empty() { return "No link is lost" }
  "{losses.links.size.with_noun("link", "links")} lost"
}

fn finding_text(finding: Finding) -> Text {
  match finding {
    :exit => "the exit is out of reach"
    :out_of_reach(ledge) => "{ledge} is out of reach"
    :new_pit(ledge) => "{ledge} is now a pit"
    :pickup(cell) => "pickup {cell} isn't safe"
    :link(link, is_severed) =>
      "{if is_severed { "×" } else { " " }} {link.from}→{link.to} {link.move}"
  }
}
