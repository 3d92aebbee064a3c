import test_tabs { BrowserTab, css, wait }
import ../helpers { capture, details_title, ledger_count, open_with, rows, select_row, take_step }

with test_tabs

const small = "m;a;f 20\nm;b 10\nm;b;f 30\nm 15\nz 25"

// A shallow graph's rows are 26 pixels high. This is near the foot of one, under its words.
fn point(tab: BrowserTab, level: Int, percent: Int) -> (F64, F64) {
  (tab.bounding_box(css(".graph")).width * F64(percent) / 100.0, F64(level) * 26.0 + 21.0)
}

fn point_at(tab: BrowserTab, level: Int, percent: Int) {
  (x, y) = point(tab, level, percent)
  tab.point_at(css(".graph"), x, y)
}

// Reads the pixel in the middle of each tenth of a level, as * if it's lit, or # for another box.
fn pixels(tab: BrowserTab, level: Int) -> Text {
  (width, y) = point(tab, level, 100)
  marks = List.filled_by(10, tenth => {
    color = tab.color_at(css("canvas"), width * (F64(tenth) + 0.4) / 10.0, y)
    is_blank = color.a == 0 or min(color.r, min(color.g, color.b)) > 250
    Text(if is_blank { "." } else if color.b < 60 { "*" } else { "#" })
  })

  marks.join("")
}

test "each box spans its samples, and the selected function is lit wherever it is" {
  tab = open_with(small)
  select_row(tab, 3)
  expect pixels(tab, 0) == "##########"
  expect pixels(tab, 1) == "######...."
  expect pixels(tab, 2) == "***.**...."
}

test "the boxes end up in their new places after they glide" {
  tab = open_with(small)
  select_row(tab, 3)
  tab.set_reduced_motion(false)
  tab.set_frame_rate(10)
  tab.click("Upside down")
  wait(1s)
  expect pixels(tab, 0) == "*****#####" and pixels(tab, 2) == "#####....."
}

test "a box can be pointed at, selected and zoomed into" {
  tab = open_with(small)
  point_at(tab, 1, 41)
  expect tab.texts(css(".caption > *")) == ["a", "20.0%, 20 samples"]
  point_at(tab, 1, 39)
  expect tab.texts(css(".caption > *")) == ["b", "40.0%, 40 samples"]
  tab.pointer_down()
  tab.pointer_up()
  tab.fire_event(css(".graph"), "dblclick")
  expect details_title(tab) == "b"
  expect pixels(tab, 1) == "**********" and pixels(tab, 2) == "########.."
  tab.click("Zoom out")
  expect pixels(tab, 1) == "****##...."
  tab.click("Zoom in")
  expect pixels(tab, 1) == "**********"
}

test "a box's share is out of the whole capture, even when some of that is excluded" {
  tab = open_with(small)
  take_step(tab, "Exclude z")
  point_at(tab, 0, 99)
  expect tab.texts(css(".caption > *")) == ["m", "75.0%, 75 samples"]
}

test "turning the tree over zooms out" {
  tab = open_with(small)
  select_row(tab, 2)
  tab.click("Zoom in")
  expect tab.is_visible("Zoom out")
  tab.click("Upside down")
  expect not tab.is_visible("Zoom out")
}

test "a deep graph scrolls, and the pointer still finds the right box" {
  chain = List.filled_by(100, level => "f{level}").join(";")
  tab = open_with("{chain} 1")
  tab.scroll_by(css(".scroller"), 0.0, 600.0)
  wait(100ms)
  tab.point_at(css(".scroller"), 200.0, 20.0)
  tab.pointer_down()
  tab.pointer_up()

  // Rows are 15 pixels high here, so 620 pixels down is level 41.
  expect details_title(tab) == "f41"
  expect tab.color_at(css("canvas"), 200.0, 22.0).b < 60
}

test "upside down, the top rows are self times, and their callers are under them" {
  tab = open_with(capture)
  take_step(tab, "Fold walk")
  tab.click("Upside down")
  expect rows(tab)[..7] == [
    "idle 26.0% 26",
    "hash 25.0% 25",
    ".walk 15.0% 15",
    "..main 15.0% 15",
    ".draw 10.0% 10",
    "..wrap 10.0% 10",
    "...main 10.0% 10",
  ]
  expect ledger_count(tab, "In the tree") == "97"
  tab.click("Callers first")
  expect rows(tab)[0] == "main 70.0% 70 0"
}

test "the page says so when no sample is left" {
  tab = open_with("a 1")
  take_step(tab, "Exclude a")
  expect tab.is_visible("Every sample is excluded")
  tab.click("Start with no steps")
  expect rows(tab) == ["a 100.0% 1 1"]
}
