// The list of steps that a person has taken. It knows nothing of any capture or tree.
import json { Json }
import ./replay { replay }
import ./stacks { Stack }
import ./steps { Step }

// A step that's switched off stays in the list, but isn't taken.
pub data Entry { key id: Int, step: Step, is_on: Bool = true }
pub Entry is Json

pub type Recipe { pub readonly entries: List<Entry> = [], next_id: Int = 1 }
  claim every entry in @entries { entry.id < @next_id }
  // allow(slow-guard): A person takes these steps by hand, so there are only a few.
  claim every later in 0..@entries.size {
    every earlier in 0..later { @entries[earlier].id != @entries[later].id }
  }

pub Recipe is Json

pub fn Recipe.new() -> Recipe { Recipe {} }

// These are all that the tree depends on.
pub fn Recipe.steps(self) -> List<Step> { steps_taken(@entries) }

fn steps_taken(entries: [Entry]) -> List<Step> {
  entries.filter(entry => entry.is_on).map(entry => entry.step)
}

pub fn Recipe.add(edit self, step: Step, is_on: Bool = true) {
  claim @entries == old @entries + [Entry { id: old @next_id, step, is_on }]

  @entries.push(Entry { id: @next_id, step, is_on })
  @next_id += 1
}

// Like `switch` and `move`, this does nothing if the entry has gone, as it may have in another tab.
pub fn Recipe.remove(edit self, id: Int) {
  claim every at, entry in old @entries { entry.id != id or @entries == (old @entries).without(at) }
  claim (old @entries).any(entry => entry.id == id) or @entries == old @entries

  at = @entries.find_where(entry => entry.id == id) else return
  _ = @entries.remove(at)
}

pub fn Recipe.switch(edit self, id: Int, is_on: Bool) {
  claim @entries.size == old @entries.size
  claim every at, entry in old @entries {
    @entries[at] == if entry.id == id { Entry { ..entry, is_on } } else { entry }
  }

  at = @entries.find_where(entry => entry.id == id) else return
  @entries[at].is_on = is_on
}

// Afterward, `place` other entries come before it, or else all of them do.
pub fn Recipe.move(edit self, id: Int, place: Size) {
  claim is_permutation(@entries, old @entries)

  at = @entries.find_where(entry => entry.id == id) else return
  entry = @entries.remove(at)
  @entries.insert(min(place, @entries.size), entry)
}

// The ids aren't used again, so a click that was meant for an old entry can't reach a new one.
pub fn Recipe.clear(edit self) { @entries.clear() }

// Removing any step, even from the middle, gives what the steps on each side of it would have given
// by themselves.
pub proof fn removal_leaves_no_trace(
  capture: [Stack],
  recipe: Recipe,
  at: Size,
  never_had_it: Recipe,
) {
  require at < recipe.entries.size
  require never_had_it.steps()
    == steps_taken(recipe.entries[..at]) + steps_taken(recipe.entries[at + 1..])
  claim replay(capture, removed(recipe, recipe.entries[at].id).steps())
    == replay(capture, never_had_it.steps())
}

fn removed(take recipe: Recipe, id: Int) -> Recipe {
  recipe.remove(id)
  recipe
}
