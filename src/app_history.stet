// Undo and redo.
part of app

fn App.remember(edit self, take version: Recipe) {
  @earlier.push(Frozen.of(version))
  @later.clear()
}

pub fn App.undo(edit self) {
  claim if (old @earlier).last() is some(version) {
    restores(version.value, old @design, @design)
      and @later.last() is some(undone)
      and describes(undone.value, old @design)
  }

  version = @earlier.pop() else return @notice.add("There's nothing to undo.")
  @later.push(Frozen.of(@design.recipe()))
  @restore(version.value)
}

pub fn App.redo(edit self) {
  claim if (old @later).last() is some(version) {
    restores(version.value, old @design, @design)
      and @earlier.last() is some(left)
      and describes(left.value, old @design)
  }

  version = @later.pop() else return @notice.add("There's nothing to redo.")
  @earlier.push(Frozen.of(@design.recipe()))
  @restore(version.value)
}

fn App.restore(edit self, version: Recipe) {
  @design = @design.restored(version)
  @settle_cursor()
}
