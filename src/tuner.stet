// A change to the physics that's being tried out. However many dials are turned, it's one change,
// and is compared with the design that it began from.
import ./design { Design, baseline }
import ./physics { Physics, Rate, World }

pub table Dial | coarse_step: Int {
  gravity      | 2
  speed        | 10
  jump         | 10
  spring       | 10
}

pub fn Dial.value(self, physics: Physics) -> Rate {
  match self {
    :gravity => physics.gravity
    :speed => physics.speed
    :jump => physics.jump
    :spring => physics.spring
  }
}

fn Dial.set(self, edit physics: Physics, value: Rate) {
  match self {
    :gravity => physics.gravity = value
    :speed => physics.speed = value
    :jump => physics.jump = value
    :spring => physics.spring = value
  }
}

// The dial that's `step` further down the panel.
pub fn Dial.stepped(self, step: Int) -> Dial {
  Dial.all[(Int(self) + step).floor_mod(Dial.all.size)]
}

// The physics with this dial turned, or none if that would be out of range.
pub fn Dial.turned(self, take physics: Physics, amount: Int) -> Physics? {
  @set(edit physics, try Rate.of(@value(physics) + amount))
  physics
}

pub fn Dial.range_notice(self) -> Text { "The {@name} has to be from 1 to 999." }

// `finding` is the selected line in the list of losses.
pub data Tuner { original: Design, dial: Dial = :gravity, finding: Size? = none }

pub fn Tuner.preview(self, physics: Physics) -> Design {
  claim result.world() == World { ..@original.world(), physics }

  // Turning the dials back is no change at all, so the change before this one shows again.
  claim if physics == @original.world().physics {
    baseline(result) == baseline(@original)
  } else {
    baseline(result) == @original.world().physics
  }

  if physics == @original.world().physics { @original } else { @original.with_physics(physics) }
}
