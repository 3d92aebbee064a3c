import json
import random
import test_tabs { BrowserTab, css, open_blank_tab, open_tab, wait }
import ../helpers {
  capture, ledger, open_page, open_with, reload, rows, step_titles, take_step, use_script,
}

with test_tabs

type Edit = take_new | remove_all | rewrite | undo | redo

fn saved_recipe(tab: BrowserTab) -> Recipe {
  text = tab.stored(:session, "tab-steps") else panic("the steps are saved")
  json.try_decode<Recipe>(text) else panic("the steps can be read")
}

fn click_if_enabled(tab: BrowserTab, button: Str) {
  if tab.is_enabled(button) { tab.click(button) }
}

// A click names its entry by id, and may be on a list that has changed since it was drawn. Opening
// the page is the slow part, so this draws one long run of edits.
test "an id names the same step in every list that's ever saved" {
  set_time_limit(3m)
  edits = 60
  tab = open_with(List.filled_by(edits, at => "m;f{at} 1").join("\n"))
  var named = Map<Int, Step>(), rng = random.new(1)
  for at in 0..edits {
    match Edit.all[rng.below(Edit.all.size)] {
      :take_new => take_step(tab, "Exclude f{at}")
      :remove_all => click_if_enabled(tab, "Remove all steps")
      :rewrite => use_script(tab, "exclude f{at}")
      :undo => click_if_enabled(tab, "Undo")
      :redo => click_if_enabled(tab, "Redo")
    }

    for entry in saved_recipe(tab).entries {
      expect named.get_or_insert(entry.id, entry.step) == entry.step
    }
  }
}

// The tab's steps, as in "Hoist a, Dissolve b (off)".
fn listed(tab: BrowserTab) -> Text {
  off = tab.texts(css(".step.off .title"))
  step_titles(tab).map(title => if off.has(title) { "{title} (off)" } else { title }).join(", ")
}

test "a step that one tab removes stays removed, whether another tab edits later or at once" {
  pause = each(500ms, 0ms)
  first = open_with("main;a;b;c;d 5\na 1\nd 2\n3")
  for name in ["a", "b", "c", "d"] { take_step(first, "Dissolve {name}") }
  second = open_page()
  wait(1s)
  for (tab, button) in [
    (second, "Dissolve a"),
    (first, "Remove Dissolve d"),
    (second, "Remove Dissolve c"),
    (second, "Dissolve b"),
  ] {
    tab.click(button)
    wait(pause)
  }

  for _ in 0..2 {
    wait(1s)
    expect listed(first) == "Dissolve a, Dissolve b, Dissolve c"
    expect listed(second) == "Dissolve a (off), Dissolve b (off), Dissolve d"
    expect ledger(first)
      == ["In the tree 7", "Excluded 4", "No stack 3", "Dissolve a 1", "Captured 11"]
    for tab in [first, second] { reload(tab) }
  }
}

test "Undo and Redo go through the changes, even after another tab makes one" {
  tab = open_with(capture)
  expect tab.is_disabled("Undo")
  take_step(tab, "Dissolve wrap")
  tab.click("Remove all steps")
  tab.click("Undo")
  expect step_titles(tab) == ["Dissolve wrap"]
  tab.click("Undo")
  expect step_titles(tab) == []
  tab.click("Redo")

  other = open_tab("/")
  wait(1s)
  take_step(other, "Fold all")
  wait(1s)
  expect step_titles(tab) == ["Dissolve wrap"]
  tab.click("Undo")
  expect step_titles(tab) == [] and step_titles(other) == ["Dissolve wrap", "Fold all recursion"]
}

test "a tab that has no steps keeps none, and a new tab copies the last list that was changed" {
  (first, second) = (open_with("main;a;b 5"), open_page())
  take_step(first, "Dissolve a")
  expect rows(first) == ["main 100.0% 5 0", ".b 100.0% 5 5"]
  for _ in 0..2 {
    wait(1s)
    expect listed(second) == ""
    expect rows(second) == ["main 100.0% 5 0", ".a 100.0% 5 0", "..b 100.0% 5 5"]
    reload(second)
  }

  third = open_page()
  expect listed(third) == "Dissolve a" and third.is_disabled("Undo")
}

test "each tab has its own Undo and Redo, and the last list that was changed outlives its tab" {
  (first, second) = (open_with("main;a;b 5"), open_page())
  take_step(first, "Dissolve a")
  take_step(second, "Exclude b")
  first.click("Undo")
  wait(1s)
  expect listed(first) == "" and ledger(first)[..2] == ["In the tree 5", "Excluded 0"]
  expect listed(second) == "Exclude b" and ledger(second)[..2] == ["In the tree 0", "Excluded 5"]
  first.click("Redo")
  for tab in [first, second] { tab.close() }
  expect listed(open_page()) == "Dissolve a"
}

test "a list that was saved while tabs shared one is there when the page opens" {
  entries = [
    `{"id":1,"step":{"hoist":"a"},"is_on":true}`,
    `{"id":2,"step":{"dissolve":"b"},"is_on":false}`,
  ]
  open_blank_tab().store(:local, "steps", `{"entries":[` + entries.join(",") + `],"next_id":3}`)
  expect listed(open_page()) == "Hoist a, Dissolve b (off)"
}

test "steps can still be taken and undone when they can't be saved" {
  tab = open_with(capture)
  tab.set_storage_full(true)
  for title in ["Dissolve wrap", "Exclude idle", "Fold walk"] { take_step(tab, title) }
  tab.click("Undo")
  expect step_titles(tab) == ["Dissolve wrap", "Exclude idle"]
}

test "using a script that wasn't edited isn't a change" {
  (first, second) = (open_with("main;a;b 5"), open_page())
  take_step(first, "Dissolve a")
  take_step(second, "Exclude b")
  first.click("Steps as text")
  first.click("Use these steps")
  expect listed(open_page()) == "Exclude b"
}

test "a tab that was frozen keeps its steps, and its next change is the last one" {
  tab = open_with("main;a;b 5")
  for title in ["Dissolve a", "Exclude b"] { take_step(tab, title) }
  var next = saved_recipe(tab)
  next.remove(2)

  // It hears that another tab has the list that it's about to make, and misses the next change.
  tab.store(:local, "steps", json.encode(next))
  tab.store(:local, "steps", json.encode(Recipe()), is_heard: false)
  expect listed(tab) == "Dissolve a, Exclude b"
  tab.click("Remove Exclude b")
  expect listed(tab) == "Dissolve a" and listed(open_page()) == "Dissolve a"
}

// What one tab should have, worked out from just what was done in it. A step is written as it's
// listed.
data Model { steps: List<Text>, earlier: List<List<Text>> = [], later: List<List<Text>> = [] }

fn Model.change_to(edit self, take steps: List<Text>) {
  if steps == @steps { return }
  @earlier.push(replace(edit @steps, steps))
  @later.clear()
}

// Makes the edit in the tab and in its model. No step has named `function` yet.
fn make(chosen: Edit, tab: BrowserTab, edit model: Model, function: Str) {
  match chosen {
    :take_new => {
      take_step(tab, "Exclude {function}")
      model.change_to(model.steps + ["Exclude {function}"])
    }
    :remove_all => {
      click_if_enabled(tab, "Remove all steps")
      model.change_to([])
    }
    :rewrite => {
      use_script(tab, "off hoist {function}\ndissolve {function}")
      model.change_to(["Hoist {function} (off)", "Dissolve {function}"])
    }
    :undo => {
      click_if_enabled(tab, "Undo")
      if model.earlier.pop() is some(steps) { model.later.push(replace(edit model.steps, steps)) }
    }
    :redo => {
      click_if_enabled(tab, "Redo")
      if model.later.pop() is some(steps) { model.earlier.push(replace(edit model.steps, steps)) }
    }
  }
}

test "a tab's steps change only by what's done in it, however tabs are used, reloaded and opened" {
  set_time_limit(3m)
  turns = 50
  var rng = random.new(each(1, 2))
  var tabs = [
    open_with(List.filled_by(turns, at => "m;f{at} 1").join("\n")),
    open_page(),
    open_page(),
  ]
  var models = List.filled(tabs.size, Model { steps: [] }), latest = List<Text>()
  for turn in 0..turns {
    at = rng.below(tabs.size)
    match rng.below(8) {
      0 => {
        reload(tabs[at])
        models[at] = Model { steps: models[at].steps }
      }
      1 => {
        tabs[at].close()
        tabs[at] = open_page()
        models[at] = Model { steps: latest }
      }
      else => {
        before = copy models[at].steps
        make(Edit.all[rng.below(Edit.all.size)], tabs[at], edit models[at], "f{turn}")
        if models[at].steps != before { latest = models[at].steps }
      }
    }

    wait(500ms)
    for number, tab in tabs {
      expect listed(tab) == models[number].steps.join(", ")
      expect tab.is_disabled("Undo") == models[number].earlier.is_empty()
      expect tab.is_disabled("Redo") == models[number].later.is_empty()
    }
  }
}
