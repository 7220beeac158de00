// How things look. Whatever has a color of its own has a shape of its own too, for terminals and
// eyes that can't tell the colors apart.
import extra/tui { Style }
import ./survey { Standing, Verdict }

// The two columns that a tile is drawn in.
pub data Look { glyph: Str, style: Style = Style {} }

pub const good = Style { color: :green }
pub const risky = Style { color: :yellow }
pub const bad = Style { color: :red }
pub const faint = Style { color: :numbered(244) }
pub const possible = Style { color: :cyan }
pub const lost = Style { color: :magenta }
pub const strong = Style { bold: true }
pub const question = Style { color: :yellow, bold: true }
const landmark = Style { color: :cyan, bold: true }

pub const nothing = Look { glyph: "  " }
pub const wall = Look { glyph: "░░", style: Style { color: :numbered(237) } }
pub const rock = Look { glyph: "██", style: Style { color: :numbered(239) } }
pub const spikes = Look { glyph: "▲▲" }
pub const start = Look { glyph: "St", style: landmark }
pub const exit = Look { glyph: "Ex", style: landmark }
pub const lost_ledge = Look { glyph: "××", style: Style { ..lost, reverse: true } }
pub const hero = Look { glyph: "@", style: Style { color: :yellow, bold: true, reverse: true } }
pub const spring_glyph = "╥╥"

pub table ledge(standing: Standing) -> Look {
  :reachable   => Look { glyph: "██", style: good }
  :tight       => Look { glyph: "▓▓", style: risky }
  :pit         => Look { glyph: "▚▚", style: bad }
  :unreachable => Look { glyph: "▒▒", style: faint }
}

pub table pickup(verdict: Verdict) -> Look {
  :safe        => Look { glyph: "()", style: Style { ..good, bold: true } }
  :trap        => Look { glyph: "!!", style: Style { ..bad, bold: true } }
  :unreachable => Look { glyph: "??", style: faint }
}
