import test_tabs { BrowserTab, css }
import ../helpers { capture, open_with, pick_row, rows, take_step }

with test_tabs

// Measures each box on the screen, as its name, its level, and where it starts and ends among the
// `whole` samples that the graph spans.
fn boxes(tab: BrowserTab, selector: Str, whole: F64) -> List<Text> {
  graph = tab.bounding_box(css(".graph"))
  labels = tab.texts(css(selector))
  var found = List<Text>()
  for at, box in tab.bounding_boxes(css(selector)) {
    level = ((box.y - graph.y) / (box.height + 1.0)).to_fixed(0)
    start = (box.x - graph.x) / graph.width * whole
    end = start + box.width / graph.width * whole
    found.push("{level} {labels[at]} {start.to_fixed(0)}-{end.to_fixed(0)}")
  }

  found.sorted()
}

test "each box spans its samples, and the selected function is lit wherever it is" {
  tab = open_with("m;a;f 20\nm;b 10\nm;b;f 30\nm 15\nz 25")
  expect boxes(tab, ".box", 100.0)
    == ["0 m 0-75", "0 z 75-100", "1 a 40-60", "1 b 0-40", "2 f 0-30", "2 f 40-60"]
  pick_row(tab, 3)
  expect boxes(tab, ".box.lit", 100.0) == ["2 f 0-30", "2 f 40-60"]
  expect boxes(tab, ".box.picked", 100.0) == ["2 f 0-30"]
}

test "a box can be pointed at, selected and zoomed into" {
  tab = open_with("m;a;f 20\nm;b 10\nm;b;f 30\nm 15\nz 25")
  tab.hover(css(".box", text: "b"))
  expect tab.texts(css("figcaption > *")) == ["b", "40.0%, 40 samples"]
  tab.double_click(css(".box", text: "b"))
  expect tab.texts(css(".details h2")) == ["b"]
  expect boxes(tab, ".box", 40.0) == ["0 m 0-40", "1 b 0-40", "2 f 0-30"]
  tab.click("Zoom out")
  expect tab.count(css(".box")) == 6
}

test "upside down, the top rows are self times, and their callers are under them" {
  tab = open_with(capture)
  take_step(tab, "Fold walk")
  tab.click("Upside down")
  expect rows(tab)[..7] == [
    "idle 26.0% 26",
    "hash 25.0% 25",
    ".walk 15.0% 15",
    "..main 15.0% 15",
    ".draw 10.0% 10",
    "..wrap 10.0% 10",
    "...main 10.0% 10",
  ]
  expect tab.texts(css(".ledger .kept dd")) == ["97"]
  tab.click("Callers first")
  expect rows(tab)[0] == "main 70.0% 70 0"
}

test "the page says so when no sample is left" {
  tab = open_with("a 1")
  take_step(tab, "Exclude a")
  expect tab.is_visible("Every sample is excluded")
  tab.click("Undo")
  expect rows(tab) == ["a 100.0% 1 1"]
}
