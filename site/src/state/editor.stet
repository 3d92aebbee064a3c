// This tab's list of steps, which is saved, and its history for Undo.
import storage
import extra/undo
import ../rules/recipe { Recipe }
import ../rules/script
import ../rules/steps { Step }

var history = undo.History<Recipe>.new()

live saved = storage.slot("tab-steps", Recipe(), area: :session)

// Every tab writes its changes here, but only a new one reads it.
live last_changed = storage.slot("steps", Recipe())

pub live recipe = @saved.value
pub live can_undo = @history.can_undo()
pub live can_redo = @history.can_redo()

// The copy is saved at once, even if it's empty, or a reload would take another.
task start_with_a_copy {
  if @saved.found is none { @saved.set(@last_changed.value) }
}

fn change(make_change: fn(edit Recipe)) {
  var changed = copy @recipe
  @history.change(edit changed, make_change)
  save(changed)
}

// An edit that leaves the steps as they were mustn't displace another tab's change.
fn save(changed: Recipe) {
  if script.write(changed.entries) != script.write(@recipe.entries) { @last_changed.set(changed) }
  @saved.set(changed)
}

// No step does anything the second time running, so a double click adds only one.
pub fn add(step: Step) {
  if @recipe.steps().last() != step { change(it => it.add(step)) }
}

pub fn remove(id: Int) { change(it => it.remove(id)) }

pub fn switch(id: Int, is_on: Bool) { change(it => it.switch(id, is_on)) }

pub fn move(id: Int, place: Size) { change(it => it.move(id, place)) }

pub fn clear() { change(it => it.clear()) }

pub fn replace_all(lines: [script.Line]) {
  change(it => {
    it.clear()
    for line in lines { it.add(line.step, is_on: line.is_on) }
  })
}

pub fn go_back() {
  var earlier = copy @recipe
  if @history.undo(edit earlier) { restore(earlier) }
}

pub fn go_forward() {
  var later = copy @recipe
  if @history.redo(edit later) { restore(later) }
}

fn restore(version: Recipe) {
  var restored = copy @recipe
  restored.restore(version)
  save(restored)
}
