// A route or a link that's being replayed on the screen.
import ./level { Cell }
import ./physics { Hero, Input, World, after, is_in_open }

pub type Playback {
  inputs: Frozen<List<Input>>,
  trail: Frozen<List<Hero>>,
  pub readonly tick: Size = 0,
  pub is_paused: Bool = false,
}

// Only the buttons are given, and the physics works out the rest again.
pub fn Playback.new(world: World, from: Cell, take inputs: List<Input>) -> Playback {
  proved require is_in_open(world.level, from)

  claim final_hero(result) == after(world, Hero.at(from), old inputs)

  Playback { trail: Frozen.of(world.replay(Hero.at(from), inputs)), inputs: Frozen.of(inputs) }
}

pub spec fn final_hero(playback: Playback) -> Hero? { playback.trail.value.last() }

pub fn Playback.length(self) -> Size { @inputs.value.size }
pub fn Playback.is_running(self) -> Bool { not @is_paused and @tick < @length() }
pub fn Playback.hero(self) -> Hero { @trail.value[@tick] }

// The buttons that are pressed next.
pub fn Playback.input(self) -> Input? { @inputs.value.get(@tick) }

// Where the hero has been, up to now.
pub fn Playback.path(self) -> [Hero] { @trail.value[..@tick + 1] }

// Goes forward or back, as far as either end.
pub fn Playback.seek(edit self, ticks: Int) { @tick = (@tick + ticks).clamp(0, @length()) }
