// The text of a level file: JSON with the physics, a picture of the level, and the route to the
// exit, which has a symbol for each tick's buttons.
import json { Json }
import ./level { Level }
import ./physics { Hero, Input, Physics, World }
import ./survey { Survey }

// A draft has no route.
data Saved { physics: Physics, rows: List<Text>, route: Text? }

Saved is Json {
  is_saved = true
  writes_null = true
}

// A route is `broken` if the file has been edited by hand so that it no longer gets to the exit.
pub type SavedRoute = missing | replays | broken

pub data Loaded { world: World, route: SavedRoute }

pub data Unreadable { reason: LogLine }

pub fn encode(survey: Survey) -> Text {
  world = survey.world()
  route = survey.route().map(found => found.inputs.map(input => "{input.symbol}").join(""))
  saved = Saved { physics: world.physics, rows: world.level.picture(), route }
  text = json.pretty(json.encode(saved)) + "\n"

  // The route is proved to replay, but its spelling and the level's aren't. So read them back.
  expected = Loaded { world, route: if survey.reaches_exit() { :replays } else { :missing } }
  read_back = decode(text) catch e { panic("the level's text can't be read back: {e.reason}") }
  if read_back != expected { panic("the level's text reads back as something else") }
  text
}

// Fails with Unreadable. An unknown field is refused, since the next save would drop it.
pub fn decode(bytes: [u8]) -> Loaded {
  saved = json.decode_saved<Saved>(bytes) catch e { fail Unreadable { reason: "{e}" } }
  level = Level.from_picture(saved.rows) catch e { fail Unreadable { reason: "{e}" } }
  world = World { level, physics: saved.physics }
  symbols = saved.route else return Loaded { world, route: :missing }

  var hero = Hero.at(world.level.start)
  for symbol in symbols.chars {
    input = Input.all.first_where(each_input => each_input.symbol == symbol)
      else fail Unreadable { reason: "the route has a symbol that isn't one of .lrJLR" }

    hero = world.step(hero, input)
  }

  Loaded { world, route: if hero.phase is :finished { :replays } else { :broken } }
}
