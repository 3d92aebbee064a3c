// The list of steps, which is saved, and its history for Undo.
import storage
import extra/undo
import ../rules/recipe { Recipe }
import ../rules/script
import ../rules/steps { Step }

var history = undo.History<Recipe>.new()

// Undoing past another tab's change would erase that change.
live saved = storage.slot("steps", Recipe(), on.outside_change: @history.clear())

pub live recipe = @saved.value
pub live can_undo = @history.can_undo()
pub live can_redo = @history.can_redo()

// A tab that was frozen may have missed another's change, and saving its old list would undo that.
fn newest() -> Recipe {
  @saved.read_again()
  @recipe
}

fn change(make_change: fn(edit Recipe)) {
  var changed = newest()
  @history.change(edit changed, make_change)
  @saved.set(changed)
}

// No step does anything the second time running, so a double click adds only one.
pub fn add(step: Step) {
  if newest().steps().last() != step { change(it => it.add(step)) }
}

pub fn remove(id: Int) { change(it => it.remove(id)) }

pub fn switch(id: Int, is_on: Bool) { change(it => it.switch(id, is_on)) }

pub fn move(id: Int, place: Size) { change(it => it.move(id, place)) }

pub fn clear() { change(it => it.clear()) }

pub fn replace_all(lines: [script.Line]) {
  change(it => {
    it.clear()
    for line in lines { it.add(line.step, is_on: line.is_on) }
  })
}

pub fn go_back() {
  var earlier = newest()
  if @history.undo(edit earlier) { restore(earlier) }
}

pub fn go_forward() {
  var later = newest()
  if @history.redo(edit later) { restore(later) }
}

fn restore(version: Recipe) {
  var restored = copy @recipe
  restored.restore(version)
  @saved.set(restored)
}
