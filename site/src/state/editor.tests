import json
import random
import test_tabs { BrowserTab }
import ../helpers { open_with, take_step }

with test_tabs

type Edit = take_new | remove_all | rewrite | undo | redo

fn saved_recipe(tab: BrowserTab) -> Recipe {
  text = tab.stored(:local, "steps") else return Recipe()
  json.try_decode<Recipe>(text) else panic("the steps can be read")
}

fn click_if_enabled(tab: BrowserTab, button: Str) {
  if tab.is_enabled(button) { tab.click(button) }
}

// A click names its entry by id, and may come from a tab that shows any earlier list. Opening the
// page is the slow part, so this draws one long run of edits.
test "an id names the same step in every list that's ever saved" {
  set_time_limit(3m)
  edits = 60
  tab = open_with(List.filled_by(edits, at => "m;f{at} 1").join("\n"))
  var named = Map<Int, Step>(), rng = random.new(1)
  for at in 0..edits {
    match Edit.all[rng.below(Edit.all.size)] {
      :take_new => take_step(tab, "Exclude f{at}")
      :remove_all => click_if_enabled(tab, "Remove all steps")
      :rewrite => {
        tab.click("Steps as text")
        tab.type("Script", "exclude f{at}")
        tab.click("Use these steps")
      }
      :undo => click_if_enabled(tab, "Undo")
      :redo => click_if_enabled(tab, "Redo")
    }

    for entry in saved_recipe(tab).entries {
      expect named.get_or_insert(entry.id, entry.step) == entry.step
    }
  }
}
