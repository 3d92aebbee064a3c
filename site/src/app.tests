import test_tabs { css }
import ./helpers { capture, ledger, open_page, open_with, row_at, rows, take_step }

with test_tabs

test "the page opens on the example's outline" {
  expect rows(open_page())[..2] == ["main 64.9% 10,803 0", ".Engine::RunFrame 64.9% 10,803 27"]
}

test "the outline has each chain's share, total and self time, and light branches start closed" {
  expect rows(open_with(capture)) == [
    "main 70.0% 70 0",
    ".px!step 25.0% 25 0",
    "..px!solve 25.0% 25 20",
    "...hit 5.0% 5 0",
    ".wrap 24.0% 24 0",
    "..draw 24.0% 24 14",
    "...hash 10.0% 10 10",
    ".walk 21.0% 21 0",
    "..walk 14.0% 14 6",
    "...walk 8.0% 8 0",
    "..hash 7.0% 7 7",
    "idle 26.0% 26 26",
    "wrap 1.0% 1 1",
  ]
}

const first_capture = """
  main;Update;Scope;Think;Hash 12
  main;Update;Scope;Think 18
  main;Update;Scope;Walk;Walk;Hash 10
  main;Draw;Scope;Layout;Hash 8
  main;Draw;Scope;Layout 24
  main;Wait 28
  """

test "the example in README.md runs as it's shown" {
  tab = open_with(first_capture)
  expect rows(tab).filter(row => row.contains("Hash"))
    == ["....Hash 12.0% 12 12", ".....Hash 10.0% 10 10", "....Hash 8.0% 8 8"]
  for step in ["dissolve Scope", "fold Walk", "hoist Hash"] {
    tab.type("Add a step", step)
    tab.press("enter")
  }

  expect tab.texts(css(".effect"))
    == ["Moves 72 samples", "Moves 10 samples", "Moves 30, excludes 70"]
  expect rows(tab) == ["Hash 30.0% 30 30"]
  expect ledger(tab) == ["In the tree 30", "Excluded 70", "Hoist Hash 70", "Captured 100"]

  for button in ["Hoist Hash", "Upside down"] { tab.click(button) }
  expect rows(tab).filter(row => not row.starts_with(".."))[..4]
    == ["Hash 30.0% 30", ".Think 12.0% 12", ".Walk 10.0% 10", ".Layout 8.0% 8"]
}

test "the page fits a phone, and can still be reshaped there" {
  tab = open_with(capture)
  tab.resize(390, 800)
  take_step(tab, "Hoist hash")
  expect rows(tab) == ["hash 30.0% 30 25", ".px!alloc 5.0% 5 5"]
  expect not tab.overflows_horizontally(css("html")) and not tab.overflows_horizontally(css("main"))
}

test "no run of clicks and typing breaks the page" {
  set_time_limit(3m)
  open_with(capture).run_random_steps(80)
}

// These are the buttons that open a dialog.
const dialogs: List<Text> = ["Add a capture", "Steps as text", "Help"]

test "Tab goes from where each dialog starts to every one of its buttons" {
  tab = open_with(capture)
  for opener in dialogs {
    tab.press_in(opener, "enter")
    var reached = Set<Text>()
    for _ in 0..10 {
      tab.press("tab")
      for label in tab.texts(css("dialog button:focus")) { reached.add(label) }
    }

    expect reached.keys().sorted() == tab.texts(css("dialog button:enabled")).sorted()
    tab.press("escape")
    expect tab.count(css("dialog")) == 0
  }
}

test "each dialog stays open when the layout changes, with all that was typed in it" {
  tab = open_with(capture)
  for opener in dialogs {
    tab.click(opener)
    fields = [css("dialog textarea"), css("dialog input:not([type=file])")].filter(
      field => tab.count(field) > 0
    )
    for field in fields { tab.type(field, "half done") }
    for width in [390, 1400] {
      tab.resize(width, 1000)
      expect tab.count(css("dialog")) == 1 and fields.all(field => tab.value(field) == "half done")
    }

    tab.press("escape")
  }
}

fn chain(depth: Int) -> Text { List.filled_by(depth, level => "f{level}").join(";") }

test "deep in the outline, a function's callee doesn't look like its sibling" {
  tab = open_with("{chain(30)};draw;hash 1\n{chain(30)};hash 1")
  tab.press_in("Call tree", "end")
  is_hash = ".outline-row:has([title=hash])"
  [callee, sibling] = tab.bounding_boxes(css("{is_hash} .function-name")) else panic("both show")
  words = tab.texts(css(is_hash))
  expect callee.x > sibling.x or words[0] != words[1]
}

test "each row's level can be seen, from its indent or else from a number beside it" {
  tab = open_with("{chain(60)} 1")
  for width in [1400, 1000] {
    tab.resize(width, 4000)
    arrows = tab.bounding_boxes(css(".outline-row .tree-arrow")).map(it => it.x + it.width)
    expect arrows.size == 60
    for at, edge in arrows {
      number = tab.texts(css("{row_at(at + 1)} .level")).first()
      indents = ((edge - arrows[0]) / (arrows[1] - arrows[0])).round().to_int()
      expect if number is some(shown) { shown == "{at + 1}" } else { indents == at }
    }
  }
}
