import random
import test_tabs { BrowserTab, css, role, wait }
import ../helpers {
  across, caption_at, click_at, details_title, double_click_at, level, open_wide, open_with, pixels,
  point_at, select_row, take_step,
}
import ../rules/helpers as captures { two_hundred_places }

with test_tabs

const small = "m;a;f 20\nm;b 10\nm;b;f 30\nm 15\nz 25"

test "each box spans its samples, and the selected function is lit wherever it is" {
  tab = open_with(small)
  select_row(tab, 3)
  expect pixels(tab, level(0)) == "##########"
  expect pixels(tab, level(1)) == "######...."
  expect pixels(tab, level(2)) == "***.**...."
}

test "the boxes end up in their new places after they glide" {
  tab = open_with(small)
  select_row(tab, 3)
  tab.set_reduced_motion(false)
  tab.set_frame_rate(10)
  tab.click("Upside down")
  wait(1s)
  expect pixels(tab, level(0)) == "*****#####" and pixels(tab, level(2)) == "#####....."
}

test "a box can be pointed at, selected and zoomed into" {
  tab = open_with(small)
  expect caption_at(tab, 0.41, level(1)) == "a: 20.0%, 20 samples"
  expect caption_at(tab, 0.39, level(1)) == "b: 40.0%, 40 samples"
  click_at(tab, 0.39, level(1))
  tab.fire_event(css(".graph"), "dblclick")
  expect details_title(tab) == "b"
  expect pixels(tab, level(1)) == "**********" and pixels(tab, level(2)) == "########.."
  tab.click("Zoom out")
  expect pixels(tab, level(1)) == "****##...."
  tab.click("Zoom in")
  expect pixels(tab, level(1)) == "**********"
}

test "a box's share is out of the whole capture, even when some of that is excluded" {
  tab = open_with(small)
  take_step(tab, "Exclude z")
  expect caption_at(tab, 0.99, level(0)) == "m: 75.0%, 75 samples"
}

test "a deep graph scrolls, and the pointer still finds the right box" {
  chain = List.filled_by(100, at => "f{at}").join(";")
  tab = open_with("{chain} 1")
  tab.scroll_by(css(".scroller"), 0.0, 600.0)
  wait(100ms)
  tab.point_at(css(".scroller"), 200.0, 20.0)
  tab.pointer_down()
  tab.pointer_up()

  // Rows are 15 pixels high here, so 620 pixels down is level 41.
  expect details_title(tab) == "f41"
  expect tab.color_at(css("canvas"), 200.0, 22.0).b < 60
}

// This many pixels down is the second row, however high the rows are.
const second_row = 27.0

// Pointing is slow with so many boxes, so it's flame.tests that tries all 200.
test "two hundred deep branches fill the row under their caller" {
  set_time_limit(2m)
  tab = open_wide(two_hundred_places(_ => 10))
  names = List.filled_by(200, at => "System{at + 1}").sorted()
  for at in [0, 40, 100, 199] {
    caption = caption_at(tab, (F64(at) + 0.5) / 200.0, second_row)
    expect caption == "{names[at]}: 0.5%, 10 samples"
  }

  expect pixels(tab, second_row) == "##########"
}

fn many_jobs() -> Text {
  List.filled_by(5000, at => "main;Job{at + 1};hash 1\n").join("") + "main 5000"
}

test "callers that are too thin to draw still fill their width, whichever way up" {
  set_time_limit(2m)
  tab = open_wide(many_jobs())
  expect pixels(tab, second_row) == "#####....."
  expect caption_at(tab, 0.25, second_row).ends_with("50.0%, 5,000 samples")

  tab.click("Upside down")
  expect caption_at(tab, 0.25, 5.0) == "hash: 50.0%, 5,000 samples"
  expect pixels(tab, second_row) == "#####....."
}

test "a mark in the top row is gray, says what it stands for, and selects no function" {
  set_time_limit(2m)
  tab = open_wide(List.filled_by(3000, at => "Job{at} 1\n").join("") + "main 7000")
  expect pixels(tab, 20.0) == "##########"
  color = tab.color_at(css("canvas"), across(tab, 0.9), 20.0)
  expect color.r == color.g == color.b

  click_at(tab, 0.5, 20.0)
  expect details_title(tab) == "main"
  expect caption_at(tab, 0.9, 20.0) == "Places too thin or too many to draw: 30.0%, 3,000 samples"
  click_at(tab, 0.9, 20.0)
  expect details_title(tab) == "Worth a look"
}

fn right_click_at(tab: BrowserTab, part: F64, y: F64) {
  point_at(tab, part, y)
  tab.right_click(css(".graph"))
}

test "a mark has no menu, as a box has, and a double click on it deselects and zooms out" {
  set_time_limit(2m)
  tab = open_wide(
    "main;px!step 6000\n" + List.filled_by(4000, at => "main;Job{at + 1} 1\n").join("")
  )
  expect caption_at(tab, 0.8, level(1)).starts_with("Places too thin")
  right_click_at(tab, 0.8, level(1))
  expect tab.count(role(:menu)) == 0

  right_click_at(tab, 0.3, level(1))
  expect details_title(tab) == "px!step"
  expect tab.texts(role(:menuitem)) == [
    "Hoist px!step", "Dissolve px!step", "Fold px!step", "Collapse px!*", "Absorb px!step",
    "Exclude px!step",
  ]
  tab.press("escape")

  click_at(tab, 0.3, level(0))
  tab.click("Zoom in")
  expect details_title(tab) == "main" and tab.is_visible("Zoom out")
  double_click_at(tab, 0.8, level(1))
  expect details_title(tab) == "Worth a look" and not tab.is_visible("Zoom out")
}

// `Solve` has a wide place, and a sliver that's only drawn once it's lit.
fn with_deep_sliver(walks: Int) -> Text {
  "main;Update;Physics;Solve;hash 6000\nmain;Draw 3999\nmain;Draw;{"walk;".repeat(walks)}Solve 1"
}

test "a double click stays on its box, though its first click makes the rows shrink" {
  tab = open_wide(with_deep_sliver(each(14, 20)))
  double_click_at(tab, 0.3, 3.5 * 26.0)
  expect details_title(tab) == "Solve" and tab.is_visible("Place 1 of 2 has 60.0%.")
  expect tab.is_visible("Zoom out") and not tab.is_visible("Zoom in")
  expect caption_at(tab, 0.99, 3.5 * 26.0) == "Solve: 60.0%, 6,000 samples"
}

test "a tap selects the box under the finger" {
  tab = open_wide("main;Draw 6\nmain;Solve 4")
  tab.finger_down(css(".graph"), across(tab, 0.8), 40.0)
  tab.finger_up()
  expect details_title(tab) == "Solve"
}

// Each function also has a sliver at a depth of its own, so the rows move whenever another is lit.
fn shifting_capture(edit rng: random.Rng) -> Text {
  var chain = "main", text = "main;idle 20000\n"
  for at in 0..12 {
    chain.add(";f{at}")
    text.add("{chain} {2000 + at * 100}\nmain;idle;{"walk;".repeat(rng.below(40))}f{at} 1\n")
  }

  text
}

test "a double click selects and zooms in on whatever the caption named, wherever it's made" {
  set_time_limit(3m)
  var rng = random.new(1), tried = 0
  tab = open_wide(shifting_capture(edit rng))
  tab.resize(each(1500, 900), 950)
  for _ in 0..30 {
    if tab.is_visible("Zoom out") and rng.below(3) > 0 { tab.click("Zoom out") }
    (part, y) = (rng.float() * 0.4, 30.0 + rng.float() * 170.0)
    (name, rest) = caption_at(tab, part, y).cut_text(": ")
    if not name.starts_with("f") { continue }

    double_click_at(tab, part, y)
    wait(1s)
    share = (rest else panic("a box has figures")).cut(',').0
    expect details_title(tab) == name and tab.is_visible("Place 1 of 2 has {share}.")
    expect tab.is_visible("Zoom out") and not tab.is_visible("Zoom in")
    tried += 1
  }

  expect tried >= 15
}
