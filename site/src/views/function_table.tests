import test_tabs { BrowserTab, css, wait }
import ../helpers { add_capture, capture, open_page, open_with, take_step }

with test_tabs

fn lines(tab: BrowserTab) -> List<Text> {
  width = tab.count(css(".ranks th"))
  tab.texts(css(".ranks tr:has(.pick) td")).chunks(width).list().map(cells => cells.join(" | "))
}

test "each function is listed once, by self time, whichever way up the tree is" {
  tab = open_with(capture)
  tab.click("Upside down")
  tab.click("Functions")
  expect lines(tab)[..5] == [
    "idle | 26 26.0% | 26 26.0% | 1",
    "hash | 25 25.0% | 30 30.0% | 4",
    "px!solve | 20 20.0% | 25 25.0% | 1",
    "draw | 14 14.0% | 24 24.0% | 1",
    "walk | 6 6.0% | 21 21.0% | 3",
  ]
  tab.type("Find a function", "wal")
  tab.click(css(".pick"))
  expect tab.texts(css(".details h2")) == ["walk"]
}

test "a comparison takes both captures through the same steps" {
  tab = open_with("m;w;gone 6\nm;w;kept 3\nw 1")
  take_step(tab, "Dissolve w")
  add_capture(tab, "Next", "m;kept 4\nm;new 1")
  tab.type("Compare with", "Mine")
  expect lines(tab) == [
    "gone | 0 0.0% | 0 0.0% | 6 60.0% | −6",
    "m | 0 0.0% | 5 100.0% | 9 90.0% | −4",
    "kept | 4 80.0% | 4 80.0% | 3 30.0% | +1",
    "new | 1 20.0% | 1 20.0% | 0 0.0% | +1",
  ]
  expect tab.has_text(css(".baseline-note"), "That has 10 samples, with 1 excluded.")
  tab.click(css(".pick", text: "kept"))
  expect tab.texts(css(".comparison")) == ["+1 against Mine, where its total is 3 (30.0%)."]

  // A capture is never compared with itself.
  tab.type("Capture", "Mine")
  expect tab.value("Compare with") == "" and tab.count(css(".comparison")) == 0
}

test "a comparison renames the functions of both captures" {
  tab = open_with("main;Hash+0x4 10")
  add_capture(tab, "Next", "main;Hash+0x9 25")
  tab.type("Compare with", "Mine")
  take_step(tab, "Trim offsets")
  expect lines(tab).filter(line => line.starts_with("Hash"))
    == ["Hash | 25 100.0% | 25 100.0% | 10 100.0% | +15"]
}

test "a comparison says that some of the other capture's lines couldn't be read" {
  tab = open_with("m;f 1,200\nm;g 5")
  add_capture(tab, "Next", "m;f 1200\nm;g 5")
  tab.type("Compare with", "Mine")
  expect tab.has_text(css(".baseline-note"), "1 line couldn't be read")
}

test "a capture is accounted for in the same figures, whether it's open or compared with" {
  tab = open_page()
  take_step(tab, "Exclude main")
  for bad_lines in 0..3 {
    name = "With {bad_lines}"
    add_capture(tab, name, "main 4\nidle 2\n1\n{"idle 1.5\n".repeat(bad_lines)}")
    [captured] = tab.texts(css(".ledger .sum dd")) else panic("the ledger has one sum")
    excluded = tab.texts(css(".ledger dd"))[1]
    warnings = tab.texts(css(".warning"))
    expect warnings.size == min(bad_lines, 1)

    tab.type("Capture", "Harbor, slow frame (example)")
    tab.type("Compare with", name)
    expect tab.has_text(css(".baseline-note"), "has {captured} samples, with {excluded} excluded.")
    expect tab.texts(css(".warning")) == warnings
    tab.type("Compare with", "Nothing")
  }
}

test "on a phone, a function's shares show whole with no scrolling sideways" {
  tab = open_page()
  tab.resize(390, 844)
  tab.click("Functions")
  wait(100ms)
  shares = css(".ranks tr:has([title='Core::HashString']) .share")
  expect tab.texts(shares) == ["22.4%", "26.4%"]
  expect tab.bounding_boxes(shares).all(box => box.x + box.width <= 390.0)
  expect not tab.overflows_horizontally(css(".ranks"))
}

// A test's browser has no scroll bars, so this leaves room for one.
const scroll_bar = 15.0

test "Function, Self and Total show whole at any width, however long the counts and names are" {
  set_time_limit(3m)
  (count, is_comparing) = (each(7, 1_234_567, 999_999_999_999_999), each(false, true))
  tab = open_with("main;{"Long::".repeat(20)}name {count}\nmain 1")
  if is_comparing { tab.type("Compare with", "Harbor, slow frame (example)") }
  tab.click("Functions")
  cells = ".ranks :is(th, tr:has(.pick) td):nth-child(-n + 3)"
  for width in [320, 390, 430, 520, 700, 999, 1000, 1100, 1200, 1400] {
    tab.resize(width, 844)
    wait(100ms)
    table = tab.bounding_box(css(".ranks"))
    edge = min(table.x + table.width, F64(width)) - scroll_bar
    shown = tab.bounding_boxes(css("{cells} :is(button, .figure)"))
    expect (width, shown.all(box => box.x + box.width <= edge)) == (width, true)
    expect not tab.overflows_horizontally(css("{cells}, {cells} .figure"))
  }

  // There's room for the counts again.
  tab.type("Find a function", "Long")
  expect lines(tab)[0].contains(count.with_commas())
}
