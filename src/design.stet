// A level and its physics, with everything that's been found out about them. The editor holds these
// only as a Design, so its findings can't be out of date.
import ./level { Level }
import ./losses { Losses, lists_what_is_spoiled, lists_what_is_unmatched }
import ./physics { Physics, World }
import ./survey { Survey }

// The latest change to the physics. `before` is the level as it is now, under the baseline.
pub data Change { before: Frozen<Survey>, losses: Losses }

pub type Design { pub readonly survey: Frozen<Survey>, pub readonly change: Frozen<Change>? }
  claim if @change is some(change) {
    change.before.network.world.level == @survey.network.world.level
      and lists_what_is_unmatched(change.losses, change.before.network.links, @survey.network)
      and lists_what_is_spoiled(change.losses, change.before.value, @survey.value)
  }

pub fn Design.new(take world: World) -> Design {
  claim result.survey.network.world == old world and result.change is none

  Design { survey: Frozen.of(Survey.new(world)), change: none }
}

// A saved level under the game's physics, with what it has lost since it was saved.
pub fn Design.in_game(saved: World, physics: Physics) -> Design {
  claim result.survey.network.world == World { level: saved.level, physics }
  claim baseline(result) == if physics == saved.physics { none } else { some(saved.physics) }

  design = Design.new(saved)
  if physics == saved.physics { design } else { design.with_physics(physics) }
}

pub fn Design.world(self) -> read World { @survey.network.world }

// The physics that the losses are measured from, or none if there's no change to show.
pub spec fn baseline(design: Design) -> Physics? {
  if design.change is some(change) { change.before.network.world.physics } else { none }
}

// The same level under other physics, with what that loses.
pub fn Design.with_physics(self, physics: Physics) -> Design {
  claim result.survey.network.world == World { level: @survey.network.world.level, physics }
  claim result.change is some(change) and change.before.network.links == @survey.network.links
  claim baseline(result) == @survey.network.world.physics

  survey = Frozen.of(Survey.new(World { level: @world().level, physics }))
  losses = Losses.between(@survey.value, survey.value)
  Design { change: Frozen.of(Change { before: @survey, losses }), survey }
}

// All that it takes to make a Design again, which is far smaller than the Design.
pub data Recipe { world: World, baseline: Physics? = none }

pub spec fn describes(recipe: Recipe, design: Design) -> Bool {
  recipe.world == design.survey.network.world and recipe.baseline == baseline(design)
}

pub fn Design.recipe(self) -> Recipe {
  claim describes(result, self)

  Recipe { world: @world(), baseline: @change.map(change => change.before.world().physics) }
}

pub fn Design.from_recipe(recipe: Recipe) -> Design {
  claim describes(recipe, result)

  physics = recipe.baseline else return Design.new(recipe.world)
  Design.new(World { level: recipe.world.level, physics }).with_physics(recipe.world.physics)
}

// The losses are worked out again for the edited level, so they shrink as the designer mends it.
pub fn Design.with_level(self, take level: Level) -> Design {
  claim result.survey.network.world == World { ..@survey.network.world, level: old level }
  claim baseline(result) == baseline(self)

  if level == @world().level { return self }
  var recipe = @recipe()
  recipe.world.level = level
  Design.from_recipe(recipe)
}

// Going back or forward from `left` has brought back the version's level and physics. If that's a
// change to the physics, it's compared like any other, and otherwise as it was in that version.
pub spec fn restores(version: Recipe, left: Design, design: Design) -> Bool {
  physics = left.survey.network.world.physics
  design.survey.network.world == version.world
    and baseline(design)
      == if version.world.physics == physics { version.baseline } else { some(physics) }
}

pub fn Design.restored(self, version: Recipe) -> Design {
  claim restores(version, self, result)

  if version.world.physics == @world().physics { return Design.from_recipe(version) }
  @with_level(version.world.level).with_physics(version.world.physics)
}
