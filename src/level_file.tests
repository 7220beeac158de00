import ./samples { Sketch, Tuning, level_text }

const sample = """
  \{
    "physics": \{
      "gravity": 40,
      "speed": 180,
      "jump": 500,
      "spring": 720
    },
    "rows": [
      "So.E",
      "####"
    ],
    "route": "rrr...rrr...rr"
  }

  """

test "a level is written with its physics and its route" {
  expect level_text(["So.E", "####"]) == sample
  expect decode(sample).route == :replays
}

test "a level with no route says so" {
  draft = level_text(["S#.E", "####"])
  expect draft.contains(`"route": null`) and decode(draft).route == :missing
}

test "a route is replayed when it's read, so an edit that breaks it is noticed" {
  edited = each(sample.replace("180", "20"), sample.replace("So", "S^"), sample.replace(`rr"`, `"`))
  expect decode(edited).route == :broken
}

fn complaint(text: Str) -> Text {
  _ = decode(text) catch e { return "{e.reason}" }
  panic("it was accepted")
}

test "a bad file is refused, with the reason" {
  expect complaint(sample.replace("180", "1000")).contains("physics.speed")
  expect complaint(sample.replace("40", "0")).contains("physics.gravity")
  expect complaint(sample.replace("So", "..")).contains("exactly one start")
  expect complaint(sample.replace("rrr.", "rxr.")).contains("the route has a symbol")
  expect complaint(sample.replace(`"route"`, `"author"`)).contains("isn't known")
  expect decode("") fails Unreadable { .. }
}

test "any level reads back, with a route that replays if it has one" (
  sketch: Sketch,
  tuning: Tuning,
) {
  survey = Survey.new(World { level: sketch.level(), physics: tuning.physics() })
  loaded = decode(encode(survey))
  expect loaded.world == survey.world() and (loaded.route is :replays) == survey.reaches_exit()
}
