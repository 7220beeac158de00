// The physics panel, which is the same in a level and in the overview. However many dials are
// turned in one visit, it's one change.
import ./physics { Physics, Rate }

// `original` is what Esc brings back: a level's design, or the overview's physics.
pub data Panel<T> { original: T, dial: Dial = :gravity }

// What the panel asks of the level or the overview that it's open in.
pub type Request = show(Physics) | refuse(notice: Text) | browse(step: Int) | keep | cancel

// Goes `step` dials further down, and around the ends.
pub fn Panel.choose_dial(edit self, step: Int) {
  @dial = Dial.all[(Int(@dial) + step).floor_mod(Dial.all.size)]
}

pub fn Panel.turn_dial(self, take physics: Physics, amount: Int) -> Request {
  value = Rate.of(@dial.value(physics) + amount)
    else return :refuse("The {@dial.name} has to be from 1 to 999.")

  @dial.set(edit physics, value)
  :show(physics)
}

pub table Dial | coarse_step: Int {
  gravity      | 2
  speed        | 10
  jump         | 10
  spring       | 10
}

pub fn Dial.value(self, physics: Physics) -> Rate {
  match self {
    :gravity => physics.gravity
    :speed => physics.speed
    :jump => physics.jump
    :spring => physics.spring
  }
}

fn Dial.set(self, edit physics: Physics, value: Rate) {
  match self {
    :gravity => physics.gravity = value
    :speed => physics.speed = value
    :jump => physics.jump = value
    :spring => physics.spring = value
  }
}
