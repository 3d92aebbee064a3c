// The list of steps that a person has taken. It knows nothing of any capture or tree.
import json { Json }
import ./accounting { every_sample_is_counted_once, is_tree_of }
import ./replay { Effect, replay, upside_down }
import ./stacks { Stack }
import ./steps { Step }
import ./tree { build }

// A step that's switched off stays in the list, but isn't taken.
pub data Entry { key id: Int, step: Step, is_on: Bool = true }
pub Entry is Json

pub type Recipe { pub readonly entries: List<Entry> = [], next_id: Int = 1 }
  claim every entry in @entries { entry.id < @next_id }
  // No edit uses an id again, so a click that was meant for a removed entry can't reach a new one.
  claim every method { @next_id >= old @next_id }
  // allow(slow-guard): A person takes these steps by hand, so there are only a few.
  claim every later in 0..@entries.size {
    every earlier in 0..later { @entries[earlier].id != @entries[later].id }
  }

pub Recipe is Json

pub fn Recipe.new() -> Recipe { Recipe {} }

// These are all that the tree depends on.
pub fn Recipe.steps(self) -> List<Step> {
  claim result == steps_on(@entries)

  @entries.filter(entry => entry.is_on).map(entry => entry.step)
}

// Matches what a replay of `steps()` did with the entries, by their ids.
pub fn Recipe.effects_by_id(self, effects: [Effect]) -> Map<Int, Effect> {
  require effects.size == @entries.count(entry => entry.is_on)

  // An entry has the effect of its own step, or none if it's switched off.
  claim every at, entry in @entries {
    result.get(entry.id)
      == if entry.is_on { effects.get(steps_on(@entries[..at]).size) } else { none }
  }

  // So the ledger's lines for the steps add up to all that the steps excluded.
  claim @entries.sum(entry => result.get(entry.id)?.excluded else 0)
    == effects.sum(effect => effect.excluded)

  var found = Map<Int, Effect>()
  for done, entry in @entries {
    invariant found.size == steps_on(@entries[..done]).size
    invariant every at, other in @entries {
      found.get(other.id)
        == if at < done and other.is_on { effects.get(steps_on(@entries[..at]).size) } else { none }
    }

    if entry.is_on { found[entry.id] = effects[found.size] }
  }

  prove every done in 0..=@entries.size {
    @entries[..done].sum(entry => found.get(entry.id)?.excluded else 0)
      == effects[..min(steps_on(@entries[..done]).size, effects.size)].sum(
        effect => effect.excluded
      )
  }

  found
}

pub fn Recipe.add(edit self, step: Step, is_on: Bool = true) {
  claim @entries == old @entries + [Entry { id: old @next_id, step, is_on }]

  @entries.push(Entry { id: @next_id, step, is_on })
  @next_id += 1
}

// Like `switch` and `move`, this does nothing if the entry has gone.
pub fn Recipe.remove(edit self, id: Int) {
  claim every at, entry in old @entries { entry.id != id or @entries == (old @entries).without(at) }
  claim (old @entries).any(entry => entry.id == id) or @entries == old @entries

  at = @entries.find_where(entry => entry.id == id) else return
  _ = @entries.remove(at)
}

pub fn Recipe.switch(edit self, id: Int, is_on: Bool) {
  claim @entries.size == old @entries.size
  claim every at, entry in old @entries {
    @entries[at] == if entry.id == id { Entry { ..entry, is_on } } else { entry }
  }

  at = @entries.find_where(entry => entry.id == id) else return
  @entries[at].is_on = is_on
}

// Afterward, `place` other entries come before it, or else all of them do.
pub fn Recipe.move(edit self, id: Int, place: Size) {
  claim is_permutation(@entries, old @entries)
  claim every at, entry in old @entries {
    to = min(place, @entries.size - 1)
    entry.id != id or (@entries[to] == entry and @entries.without(to) == (old @entries).without(at))
  }

  claim (old @entries).any(entry => entry.id == id) or @entries == old @entries

  at = @entries.find_where(entry => entry.id == id) else return
  entry = @entries.remove(at)
  @entries.insert(min(place, @entries.size), entry)
}

pub fn Recipe.clear(edit self) {
  claim @entries.is_empty()

  @entries.clear()
}

// This is for Undo and Redo. Assigning the other version would give out its later ids again.
pub fn Recipe.restore(edit self, version: Recipe) {
  claim @entries == version.entries

  self = Recipe { entries: version.entries, next_id: max(@next_id, version.next_id) }
}

// Removing any step, even from the middle, gives what the steps on each side of it would have given
// by themselves.
pub proof fn removal_leaves_no_trace(
  capture: [Stack],
  recipe: Recipe,
  at: Size,
  never_had_it: Recipe,
) {
  require at < recipe.entries.size

  spec others = steps_on(recipe.entries[..at]) + steps_on(recipe.entries[at + 1..])

  require steps_on(never_had_it.entries) == others

  claim gives(removed(recipe, recipe.entries[at].id), capture, others)
  claim if replay(capture, removed(recipe, recipe.entries[at].id).steps()) returns done {
    if replay(capture, never_had_it.steps()) returns expected { done == expected }
  }

  if removed(recipe, recipe.entries[at].id).steps() returns steps {
    prove steps == others
    every_sample_is_counted_once(capture, steps)
  }
}

pub proof fn switching_off_leaves_no_trace(capture: [Stack], recipe: Recipe, at: Size) {
  require at < recipe.entries.size

  spec others = steps_on(recipe.entries[..at]) + steps_on(recipe.entries[at + 1..])
  claim gives(switched_off(recipe, recipe.entries[at].id), capture, others)

  if switched_off(recipe, recipe.entries[at].id).steps() returns steps {
    prove steps == others
    every_sample_is_counted_once(capture, steps)
  }
}

// Whichever way up it is, the recipe's tree has each sample where just these steps would put it.
spec fn gives(recipe: Recipe, capture: [Stack], steps: [Step]) -> Bool {
  if replay(capture, recipe.steps()) returns done {
    (if build(done.stacks) returns tree { is_tree_of(tree, capture, steps, false) })
      and (if build(upside_down(done.stacks)) returns tree {
        is_tree_of(tree, capture, steps, true)
      })
  }
}

spec fn steps_on(entries: [Entry]) -> [Step] {
  entries.filter(entry => entry.is_on).map(entry => entry.step)
}

fn removed(take recipe: Recipe, id: Int) -> Recipe {
  recipe.remove(id)
  recipe
}

fn switched_off(take recipe: Recipe, id: Int) -> Recipe {
  recipe.switch(id, false)
  recipe
}
