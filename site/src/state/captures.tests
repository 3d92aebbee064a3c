import random
import test_tabs { BrowserTab, becomes_true, css, open_tab, role, wait }
import ../helpers {
  add_capture, drop_capture, ledger_count, open_page, open_with, reload, rows, step_titles,
  take_step,
}

with test_tabs

test "captures outlast a reload, and no two have the same name" {
  tab = open_with("a 1")
  add_capture(tab, "Mine", "b 2")
  tab.type("Capture", "Mine")
  reload(tab)
  expect tab.texts(css("[aria-label=Capture] option"))[..2] == ["Mine 2", "Mine"]
  expect rows(tab) == ["a 100.0% 1 1"]
}

test "a double click deletes one capture, which can be brought back" {
  tab = open_with("a 1")
  add_capture(tab, "Other", "b 2")
  tab.double_click("Delete this capture")
  expect rows(tab) == ["a 100.0% 1 1"]
  tab.click("Bring it back")
  expect rows(tab) == ["b 100.0% 2 2"]
}

test "a capture that's brought back doesn't take the name of one that was added meanwhile" {
  tab = open_with("a 1")
  tab.click("Delete this capture")
  add_capture(tab, "Mine", "b 2")
  tab.click("Bring it back")
  expect tab.texts(css("[aria-label=Capture] option"))[..2].sorted() == ["Mine", "Mine 2"]
  expect rows(tab) == ["a 100.0% 1 1"]
}

test "a tab stays on its capture when another adds one, even after its first was deleted" {
  tab = open_with("a 1")
  other = open_tab("/")
  wait(1s)
  other.click("Delete this capture")
  expect becomes_true(5s, () => tab.value("Capture") == "slow-frame")
  add_capture(other, "Theirs", "b 2")
  expect becomes_true(5s, () => tab.count(css("[aria-label=Capture] option")) == 4)
  expect tab.value("Capture") == "slow-frame"
}

// The page goes by a capture's size, so a long comment stands in for stacks that would crash it.
fn padded(stacks: Str, size: Int) -> Text { "{stacks}\n# ".pad_end(size, fill: 'x') }

fn saved_names(tab: BrowserTab) -> List<Text> {
  tab.texts(css("[aria-label=Capture] option")).filter(name => not name.ends_with("(example)"))
}

// How many samples the tab has read from its capture, if it has read one.
fn captured(tab: BrowserTab) -> Text? { ledger_count(tab, "Captured") }

// Returns a tab that has saved Small and then Large, under Absorb main.
fn save_both() -> BrowserTab {
  tab = open_page()
  add_capture(tab, "Small", "main;a 5")
  take_step(tab, "Absorb main")
  drop_capture(tab, "Large", padded("main;b 7", 5_000_001))
  expect rows(tab) == ["main 100.0% 7 7"]
  tab
}

test "a new tab names a large capture without opening it, and keeps the others and the steps" {
  set_time_limit(2m)
  save_both().close()
  tab = open_page()
  expect captured(tab) is none and tab.has_text(css("main h2"), "Large")
  tab.type("Capture", "Small")
  expect rows(tab) == ["main 100.0% 5 5"] and step_titles(tab) == ["Absorb main"]
  expect saved_names(tab) == ["Large", "Small"]
}

test "a large capture can be opened anyway, or deleted unopened, and a reload asks again" {
  set_time_limit(2m)
  tab = open_instead_of(save_both())
  for key in ["/", "u", "u", "ctrl+z"] { tab.press(key) }
  tab.click("Open it anyway")
  expect rows(tab) == ["main 100.0% 7 7"]

  reload(tab)
  tab.click(role(:button, "Small"))
  expect rows(tab) == ["main 100.0% 5 5"]
  tab.type("Compare with", "Large")
  tab.click("Don't compare with it")
  expect in_use(tab) == ["Small"] and captured(tab) == "5"

  tab.type("Capture", "Large")
  tab.double_click("Delete it")
  expect saved_names(tab) == ["Small"] and step_titles(tab) == ["Absorb main"]
  expect captured(open_instead_of(tab)) == "5"
}

test "a capture of just 5 MB opens without a question" {
  set_time_limit(2m)
  tab = open_page()
  drop_capture(tab, "Mine", padded("main;b 7", 5_000_000))
  expect captured(open_instead_of(tab)) == "7"
}

type Move = new_tab | reload | choose | compare | delete | add_small | add_large | agree

// The names of the open capture and of any baseline.
fn in_use(tab: BrowserTab) -> List<Text> {
  tab.texts(css(".choices option:checked")).filter(name => name != "Nothing")
}

fn choose_any(tab: BrowserTab, select: Str, options: Str, edit rng: random.Rng) {
  names = tab.texts(css(options)).filter(name => not name.ends_with("(example)"))
  if not names.is_empty() { tab.type(select, names[rng.below(names.size)]) }
}

test "however a tab comes to a large capture, it reads it only if it was added or agreed to there" {
  set_time_limit(3m)
  var rng = random.new(each(1, 2))
  var tab = save_both(), welcome: List<Text> = ["Large"]
  trash = role(:button, "Delete this capture")
  for turn in 0..30 {
    match Move.all[rng.below(Move.all.size)] {
      :new_tab => (tab, welcome) = (open_instead_of(tab), [])
      :reload => {
        reload(tab)
        welcome.clear()
      }
      :choose => choose_any(tab, "Capture", "[aria-label=Capture] option", edit rng)
      :compare => choose_any(tab, "Compare with", ".baseline option", edit rng)
      :delete => if tab.is_visible(trash) { tab.click(trash) }
      :add_small => drop_capture(tab, "Small {turn}", "main;a 5")
      :add_large => {
        drop_capture(tab, "Large {turn}", padded("main;b 7", 5_000_001))
        welcome.push("Large {turn}")
      }
      :agree => if unwelcome(tab, welcome) is some(name) {
        tab.click("Open it anyway")
        welcome.push(name)
      }
    }

    wait(1s)
    if unwelcome(tab, welcome) is some(name) {
      expect captured(tab) is none and tab.has_text(css("main h2"), name)
    } else {
      expect captured(tab) is not none
    }
  }
}

fn unwelcome(tab: BrowserTab, welcome: [Text]) -> Text? {
  copy try in_use(tab).first_where(name => name.starts_with("Large") and not welcome.has(name))
}

fn open_instead_of(tab: BrowserTab) -> BrowserTab {
  tab.close()
  open_page()
}
