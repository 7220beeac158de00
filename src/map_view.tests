import system { FakeDisk }
import ./design { Design }
import ./document { Document }
import ./physics { World }
import ./samples { Sketch, Tuning }

with Fs, Disk, FileInfo, FileControl = FakeDisk.new()

test "the map shows each ledge's standing, or that the list of losses has it out of reach" (
  sketch: Sketch,
  first: Tuning,
  second: Tuning,
) {
  level = sketch.level()
  design = Design.new(World { level, physics: first.physics() }).with_physics(second.physics())
  losses = design.change?.losses else panic("nothing changed")
  app = App {
    document: Document.open("new.json"),
    design,
    cursor: level.start,
    anchor: level.start,
  }

  for ledge in design.survey.network.ledges {
    expected = if losses.out_of_reach.has(ledge) {
      looks.lost_ledge
    } else {
      looks.ledge(design.survey.standing(ledge))
    }

    for spot in ledge.spots() {
      look = look_of(app, spot.shifted(0, -1))
      expect look.style == expected.style and (ledge.is_spring or look.glyph == expected.glyph)
    }
  }
}
