// The page of keys that ? shows in place of the map.
import extra/term_ui as ui
import extra/tui { Run }
import ./looks { Look }

const keys: List<(Text, Text)> = [
  ("arrows hjkl", "move the cursor, or with Shift, by five"),
  ("1 2 3 4", "place a platform, a spring, spikes or a pickup"),
  ("5 6", "move the start or the exit here"),
  ("0 x Delete", "erase"),
  ("Space", "put the pen down, to paint while moving, or lift it"),
  ("> < + -", "widen or narrow the level, raise or lower its top"),
  ("u U", "undo, redo"),
  ("Tab", "go through the links from the spot that the arcs start at"),
  ("p", "replay that link, the route through this pickup, or the route"),
  ("g", "tune the physics, and list what the change loses"),
  ("c", "clear the last change's losses"),
  ("s q r", "save, quit or go back, take up the physics in game.physics"),
]

const marks = [
  (
    Look { glyph: "⠔⠢", style: looks.possible },
    "a jump that works, or in gray, old buttons that still do",
  ),
  (Look { glyph: "⠔⠢", style: looks.risky }, "a jump that works, with little room for error"),
  (
    Look { glyph: "⠂⠂", style: looks.faint },
    "dotted: a guide that may not land, or a link that's lost",
  ),
  (looks.lost_ledge, "a ledge that the last change to the physics put out of reach"),
]

pub fn show() {
  ui.panel("Keys", width: :fill, height: :fill, padding: (1, 0), () => {
    for (key, meaning) in keys {
      line([Run { text: key.pad_end(13), style: looks.strong }, Run { text: meaning }])
    }

    ui.separator()
    for (look, meaning) in marks {
      line([Run { text: look.glyph, style: look.style }, Run { text: " {meaning}" }])
    }
  })
}

fn line(take runs: List<Run>) { ui.styled_text(runs, wraps: false) }
