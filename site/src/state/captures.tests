import test_tabs { BrowserTab, css }
import ../helpers { add_capture, drop_capture, open_page, reload, rows, step_titles, take_step }

with test_tabs

// The page goes by a capture's size, so a long comment stands in for stacks that would crash it.
fn padded(stacks: Str, size: Int) -> Text { "{stacks}\n# ".pad_end(size, fill: 'x') }

fn saved_names(tab: BrowserTab) -> List<Text> {
  tab.texts(css("[aria-label=Capture] option")).filter(name => not name.ends_with("(example)"))
}

// How many samples the tab has read from its capture, if it has read one.
fn captured(tab: BrowserTab) -> Text? { tab.texts(css(".ledger .sum dd")).first() }

// Returns a tab that has saved Small and then Large, under Absorb main.
fn save_both() -> BrowserTab {
  tab = open_page()
  add_capture(tab, "Small", "main;a 5")
  take_step(tab, "Absorb main")
  drop_capture(tab, "Large", padded("main;b 7", 5_000_001))
  expect rows(tab) == ["main 100.0% 7 7"]
  tab
}

test "a new tab names a large capture without opening it, and keeps the others and the steps" {
  set_time_limit(2m)
  save_both().close()
  tab = open_page()
  expect captured(tab) is none and tab.has_text(css("main h2"), "Large")
  tab.type("Capture", "Small")
  expect rows(tab) == ["main 100.0% 5 5"] and step_titles(tab) == ["Absorb main"]
  expect saved_names(tab) == ["Large", "Small"]
}
