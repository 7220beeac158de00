// Compares the editor with a plain model of the rules on changes, undo and unsaved work.
import io
import system { FakeDisk }
import ./level_file
import ./physics { World }
import ./physics_panel { Dial }

with Fs, Disk, FileInfo, FileControl = FakeDisk.new()

type Column = Int where 1 <= it <= 2

// The steps are small, so that dials are often turned back to where they were.
data Turn { dial: Dial, is_up: Bool }
type Turns = List<Turn> where it.size <= 4

type Action = paint(Column, Tile) | tune(Turns, is_kept: Bool) | dismiss | undo | redo | save
type Actions = List<Action> where it.size <= 20

// `baseline` is the physics that the losses are measured from.
data Version { world: World, baseline: Physics? = none }

data Model { now: Version, saved: World, past: List<Version> = [], future: List<Version> = [] }

fn Model.go_to(edit self, take next: Version) {
  if next == @now { return }
  @past.push(replace(edit @now, next))
  @future.clear()
}

// Undoes or redoes a step, and returns the version that it leaves.
fn Model.return_to(edit self, take version: Version) -> Version {
  if version.world.physics != @now.world.physics { version.baseline = @now.world.physics }
  replace(edit @now, version)
}

fn Model.act(edit self, action: Action) {
  var next = copy @now
  match action {
    :paint(column, tile) => {
      next.world.level.apply(:paint(Cell { column, row: 1 }, tile))
      @go_to(next)
    }
    :tune(turns, is_kept) => {
      for turn in turns {
        step = if turn.is_up { 1 } else { -1 }
        match turn.dial {
          :gravity => next.world.physics.gravity += step
          :speed => next.world.physics.speed += step
          :jump => next.world.physics.jump += step
          :spring => next.world.physics.spring += step
        }
      }

      next.baseline = @now.world.physics
      if is_kept and next.world != @now.world { @go_to(next) }
    }
    :dismiss => @go_to(Version { world: next.world })
    :undo => if @past.pop() is some(version) { @future.push(@return_to(version)) }
    :redo => if @future.pop() is some(version) { @past.push(@return_to(version)) }
    :save => @saved = next.world
  }
}

fn App.act(edit self, action: Action) {
  match action {
    :paint(column, tile) => {
      @cursor = Cell { column, row: 1 }
      @paint(tile)
    }
    :tune(turns, is_kept) => {
      @start_tuning()
      for turn in turns {
        physics = @physics()
        :tuning(panel) = edit @mode else panic("the panel has closed")
        panel.choose_dial(Int(turn.dial))
        request = panel.turn_dial(physics, if turn.is_up { 1 } else { -1 })
        panel.choose_dial(-Int(turn.dial))
        @serve_panel(request)
      }

      @serve_panel(if is_kept { :keep } else { :cancel })
    }
    :dismiss => @dismiss_losses()
    :undo => @undo()
    :redo => @redo()
    :save => @save()
  }
}

fn App.version(self) -> Version {
  Version { world: @design.world(), baseline: @design.change?.before.world().physics }
}

test "the level, the comparison, the history and the file follow a plain model" (actions: Actions) {
  world = World {
    level: Level.from_picture(["S..E", "####"]),
    physics: Physics { gravity: 100, speed: 200, jump: 500, spring: 700 },
  }

  io.save("level.json", level_file.encode(Survey.new(world)))
  var app = App.new(Document.open("level.json"))
  var model = Model { now: Version { world }, saved: world }
  for action in actions {
    app.act(action)
    model.act(action)
    expect app.version() == model.now and app.mode is :editing
    expect app.has_unsaved_work() == (model.now.world != model.saved)
    expect level_file.decode(io.read("level.json")).world == model.saved
  }

  while not model.past.is_empty() {
    app.undo()
    model.act(:undo)
    expect app.version() == model.now
  }

  expect app.earlier.is_empty()
}
