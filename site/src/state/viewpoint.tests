import random
import test_tabs { BrowserTab, css, wait }
import ../helpers {
  add_capture, caption_at, details_title, drop_capture, level, open_page, open_wide, open_with,
  row_at, rows, select_row, selected_row, take_step, toggle_row,
}
import ../rules/folded
import ../rules/replay { replay }
import ../rules/steps { Step }

with test_tabs

const two_lines = "main;big 95\nmain;small;inner;leaf 5"

// The outline's functions, with a dot for each level above them.
fn outline(tab: BrowserTab) -> Text { rows(tab).map(row => Text(row.cut(' ').0)).join(" ") }

// What the flame graph has at each end of its second level, which shows how it's zoomed.
fn both_ends(tab: BrowserTab) -> List<Text> {
  [0.005, 0.995].map(part => caption_at(tab, part, level(1)))
}

test "branches that were opened stay open, until another capture is opened" {
  tab = open_with(two_lines)
  expect outline(tab) == "main .big .small"
  for number in [3, 4] { toggle_row(tab, number) }
  opened = "main .big .small ..inner ...leaf"
  expect outline(tab) == opened

  for sheet in ["Functions", "Outline"] { tab.click(sheet) }
  expect outline(tab) == opened
  for width in [1500, 900, 1500] {
    tab.resize(width, 1000)
    expect outline(tab) == opened
  }

  take_step(tab, "Exclude main")
  tab.click("Undo")
  expect outline(tab) == opened

  for name in ["Harbor, slow frame (example)", "Mine"] { tab.type("Capture", name) }
  expect outline(tab) == "main .big .small"
}

test "a branch that was closed by hand stays closed through a step" {
  tab = open_with("m;w;a;b 3\nm;w;c;d 1")
  toggle_row(tab, 3)
  take_step(tab, "Dissolve w")
  expect rows(tab) == ["m 100.0% 4 0", ".a 75.0% 3 0", ".c 25.0% 1 0", "..d 25.0% 1 1"]
}

// A click on the row itself selects it too.
test "each way up has its own branches" {
  is_by_its_arrow = each(true, false)
  tab = open_with(two_lines)
  toggle_row(tab, 1)
  expect outline(tab) == "main"
  tab.click("Upside down")
  expect outline(tab) == "big .main leaf"
  if is_by_its_arrow { toggle_row(tab, 3) } else { select_row(tab, 3) }
  expect outline(tab) == "big .main leaf .inner"
  tab.click("Callers first")
  expect outline(tab) == "main"
  tab.click("Upside down")
  expect outline(tab) == "big .main leaf .inner"
}

test "zooming in one way up doesn't zoom the other" {
  tab = open_with("m;a;f 20\nm;b 10\nm;b;f 30\nm 15\nz 25")
  select_row(tab, 2)
  tab.click("Zoom in")
  expect tab.is_visible("Zoom out")
  tab.click("Upside down")
  expect not tab.is_visible("Zoom out")
}

test "each way up has its own zoom, until another capture is opened" {
  tab = open_with(two_lines)
  select_row(tab, 3)
  tab.click("Zoom in")
  on_small: List<Text> = ["small: 5.0%, 5 samples", "small: 5.0%, 5 samples"]
  tab.resize(900, 1000)
  expect both_ends(tab) == on_small
  tab.click("Upside down")
  expect both_ends(tab) == ["main: 95.0%, 95 samples", "inner: 5.0%, 5 samples"]
  tab.click("Callers first")
  expect both_ends(tab) == on_small

  for name in ["Harbor, slow frame (example)", "Mine"] { tab.type("Capture", name) }
  expect both_ends(tab) == ["big: 95.0%, 95 samples", "small: 5.0%, 5 samples"]
}

test "a branch that was closed over the selection stays closed, until something in it is selected" {
  tab = open_with(two_lines)
  select_row(tab, 2)
  toggle_row(tab, 1)
  for sheet in ["Functions", "Outline"] { tab.click(sheet) }
  expect outline(tab) == "main"

  tab.click("Functions")
  tab.click(css(".pick", text: "big"))
  tab.click("Outline")
  expect outline(tab) == "main .big .small"
  expect selected_row(tab) == "big 95.0% 95 95"
}

test "the place that was selected is still selected after turning over and back" {
  tab = open_with("m;a;f 6\nm;b;f 3\nm;c 91")
  for number in [4, 5] { select_row(tab, number) }
  for direction in ["Upside down", "Callers first"] { tab.click(direction) }
  expect outline(tab) == "m .c .a .b ..f" and tab.is_visible("Place 2 of 2 has 3.0%.")
}

test "turning over opens the way to the selected function" {
  tab = open_with(two_lines)
  select_row(tab, 3)
  tab.click("Upside down")
  tab.click("Deselect")
  expect outline(tab) == "big .main leaf .inner ..small"
}

const orders = [[0, 1, 2], [0, 2, 1], [1, 0, 2], [1, 2, 0], [2, 0, 1], [2, 1, 0]]

// Adds the three lines in each of their orders in turn, and each time with no steps.
fn in_every_order(lines: [Str], check: fn(BrowserTab)) {
  tab = open_page()
  for order in orders {
    drop_capture(tab, "{order[0]}{order[1]}{order[2]}", order.map(at => Text(lines[at])).join("\n"))
    check(tab)
    tab.click("Remove all steps")
  }
}

test "excluding a small function keeps the branches and the zoom" {
  set_time_limit(2m)
  in_every_order(["main;small;wait 1", "main;small;inner;leaf 4", "main;big 95"], tab => {
    for number in [3, 4] { toggle_row(tab, number) }
    select_row(tab, 3)
    for button in ["Zoom in", "Deselect"] { tab.click(button) }
    take_step(tab, "Exclude wait")
    expect outline(tab) == "main .big .small ..inner ...leaf"
    expect both_ends(tab) == ["small: 4.0%, 4 samples", "small: 4.0%, 4 samples"]

    tab.click("Undo")
    toggle_row(tab, 1)
    take_step(tab, "Exclude wait")
    expect outline(tab) == "main"
  })
}

test "excluding a small function keeps the selected place" {
  set_time_limit(2m)
  in_every_order(["main;small;hash;wait 1", "main;small;hash 4", "main;big;hash 95"], tab => {
    select_row(tab, 3)
    tab.click("Next place")
    take_step(tab, "Exclude wait")
    expect tab.is_visible("Place 2 of 2 has 4.0%.")
    tab.click("Deselect")
  })
}

test "a function that was selected by name stays at its place when a step makes that lighter" {
  tab = open_with("m;a;f;x 50\nm;a;f 10\nm;b;f 40")
  tab.click("Functions")
  tab.click(css(".pick", text: "f"))
  take_step(tab, "Exclude x")
  expect tab.is_visible("Place 2 of 2 has 10.0%.")
}

test "the selected place comes back after a capture or a step that doesn't have it" {
  tab = open_with("m;a;f 6\nm;c;f 94")
  add_capture(tab, "Next", "m;a;f 60\nm;b;f 40")
  select_row(tab, 5)
  for name in ["Mine", "Next"] { tab.type("Capture", name) }
  expect tab.is_visible("Place 2 of 2 has 40.0%.")
  take_step(tab, "Exclude b")
  expect tab.is_visible("It's in one place.")
  tab.click("Undo")
  expect tab.is_visible("Place 2 of 2 has 40.0%.")
}

test "steps that are taken one way up keep the other's branches" {
  tab = open_with("main;w;small;wait 1\nmain;w;small;inner;leaf 4\nmain;big 95")
  for number in [3, 4] { toggle_row(tab, number) }
  tab.click("Upside down")
  for title in ["Exclude wait", "Dissolve w"] { take_step(tab, title) }
  tab.click("Callers first")
  expect outline(tab) == "main .big .small ..inner"
}

// The chain of calls of the selected row, as in "main;a;".
fn selected_chain(tab: BrowserTab) -> Text { chains(tab, "[aria-selected=true]").join(" ") }

test "Undo takes the selection back from a stand-in, but not from a place that was chosen" {
  tab = open_wide("m;a;f 5\nm;c;f 2\nm;b;f 2\nm 1")
  select_row(tab, 3)
  take_step(tab, "Exclude a")
  expect selected_chain(tab) == "m;c;f;" and tab.is_visible("Place 1 of 2 has 20.0%.")
  tab.click("Undo")
  expect selected_chain(tab) == "m;a;f;"

  for button in ["Redo", "Next place"] { tab.click(button) }
  expect selected_chain(tab) == "m;b;f;"
  tab.click("Undo")
  expect selected_chain(tab) == "m;b;f;" and tab.is_visible("Place 3 of 3 has 20.0%.")
}

test "a branch that a step leaves under a tenth closes, unless it was opened by hand" {
  is_opened_by_hand = each(false, true)
  tab = open_wide("m;a;x 10\nm;a;y 5\nm;b 85")
  if is_opened_by_hand {
    for _ in 0..2 { toggle_row(tab, 3) }
  }

  expect outline(tab) == "m .b .a ..x ..y"
  take_step(tab, "Exclude x")
  expect outline(tab) == if is_opened_by_hand { "m .b .a ..y" } else { "m .b .a" }
}

test "a function that's renamed is no longer selected, until that's undone" {
  tab = open_wide("main;f+0x1 3\nmain;f+0x2 1")
  select_row(tab, 2)
  take_step(tab, "Trim offsets")
  expect selected_row(tab) == "" and details_title(tab) == "Worth a look"
  tab.click("Undo")
  expect selected_chain(tab) == "main;f+0x1;" and details_title(tab) == "f+0x1"
}

// README.md owns up to this, so change that too if it's mended.
test "as a known miss, the order of the lines can decide whether a step opens a branch" {
  (lines, expected) = each(
    ("main;w;a 5\nmain;a;c;a 5", "main .a ..c ...a"),
    ("main;a;c;a 5\nmain;w;a 5", "main .a ..c"),
  )
  tab = open_wide("{lines}\nmain 1000")
  select_row(tab, 2)
  expect selected_chain(tab) == "main;a;"
  take_step(tab, "Dissolve w")
  expect outline(tab) == expected
}

// These are done on purpose.
type Move = toggle_branch | select_row | zoom | turn_over | search | sort_column

// These should leave no trace.
type Detour = other_sheet | other_way_up | narrow_window | phone | exclude_everything

fn make_move(tab: BrowserTab, move: Move, edit rng: random.Rng) {
  if move == :turn_over { return tab.click(css(".segmented [aria-pressed=false]")) }
  tab.click(if move is :search | :sort_column { "Functions" } else { "Outline" })
  match move {
    :search => tab.type("Find a function", ["", "a", "W ", "none"][rng.below(4)])
    :sort_column => tab.click(css(".ranks th:nth-child({1 + rng.below(4)}) button"))
    :toggle_branch => {
      branches = tab.count(css(".outline-row[aria-expanded]"))
      toggle_row(tab, 1 + rng.below(branches), among: "[aria-expanded]")
    }
    else => select_row(tab, 1 + rng.below(rows(tab).size))
  }

  if move == :zoom and tab.is_visible("Zoom in") { tab.click("Zoom in") }
}

// The first call goes away, and the second comes back.
fn go(tab: BrowserTab, detour: Detour, is_away: Bool) {
  match detour {
    :other_sheet => tab.click(css(".sheets [aria-selected=false]"))
    :other_way_up => tab.click(css(".segmented [aria-pressed=false]"))
    :narrow_window => tab.resize(if is_away { 900 } else { 1400 }, 1000)
    :phone => tab.resize(if is_away { 390 } else { 1400 }, 1000)
    :exclude_everything => if is_away { take_step(tab, "Exclude main") } else { tab.click("Undo") }
  }
}

// Every word and figure in the three panels, with what's zoomed into, selected and typed.
fn all_that_shows(tab: BrowserTab) -> List<Text> {
  search = if tab.count(css(".ranks")) > 0 { tab.value("Find a function") } else { "" }
  marked =
    tab.texts(css("main :is([aria-selected=true], [aria-sort=ascending], [aria-sort=descending])"))
  both_ends(tab) + marked + [search] + tab.texts(css(".sheet, .flame button, .side"))
}

test "wherever a person has got to, the page is the same after any detour" {
  set_time_limit(3m)
  var rng = random.new(each(1, 2))
  tab = open_with(
    "main;wrap;draw;hash 50\nmain;walk;walk;hash 5\nmain;walk;wrap;draw 4\nmain;idle 41"
  )
  for _ in 0..30 {
    make_move(tab, Move.all[rng.below(Move.all.size)], edit rng)
    before = all_that_shows(tab)
    detour = Detour.all[rng.below(Detour.all.size)]
    for is_away in [true, false] { go(tab, detour, is_away) }
    expect (detour, all_that_shows(tab)) == (detour, before)
  }
}

// The chain of calls of each row of the outline that fits a selector, as in "main;a;".
fn chains(tab: BrowserTab, selector: Str) -> List<Text> {
  var path = List<Text>(), fitting = List<Text>()
  for at, row in outline(tab).words().list() {
    name = row.trim_start_chars(ascii_set("."))
    path.truncate(row.size - name.size)
    path.push("{name};")
    if tab.count(css("{row_at(at + 1)}{selector}")) == 1 { fitting.push(path.join("")) }
  }

  fitting
}

data Seen { open: List<Text>, closed: List<Text>, selected: List<Text>, buttons: List<Text> }

fn look(tab: BrowserTab) -> Seen {
  Seen {
    open: chains(tab, "[aria-expanded=true]"),
    closed: chains(tab, "[aria-expanded=false]"),
    selected: chains(tab, "[aria-selected=true]"),
    buttons: tab.texts(css(".flame button")),
  }
}

// Opens some branches, zooms in on a row and takes the steps. Returns what's seen after each.
fn take_steps_on(tab: BrowserTab, text: Str, steps: [Step], seed: Int) -> List<Seen> {
  var rng = random.new(seed)
  for _ in 0..4 {
    closed = tab.count(css(".outline-row[aria-expanded=false]"))
    if closed == 0 { break }
    toggle_row(tab, 1 + rng.below(closed), among: "[aria-expanded=false]")
  }

  select_row(tab, 3 + rng.below(tab.count(css(".outline-row")) - 2))
  tab.click("Zoom in")
  var seen: List<Seen> = [look(tab)]
  for at, step in steps {
    take_step(tab, step.title())
    (before, after) = (copy seen[at], look(tab))
    expect not before.open.any(it => after.closed.has(it))

    // The way opens to a selection that has moved.
    expect before.closed.all(
      it => not after.open.has(it) or after.selected.any(to => to.starts_with(it))
    )

    left =
      replay(folded.parse(text).stacks, steps[..=at]).stacks.map(it => "{it.frames.join(";")};")
    if before.selected.any(chain => left.any(it => it.starts_with(chain))) {
      expect after.selected == before.selected
      if before.buttons == ["Zoom out"] { expect after.buttons == ["Zoom out"] }
    }

    seen.push(after)
  }

  tab.click("Remove all steps")
  expect (look(tab).selected, look(tab).buttons) == (seen[0].selected, seen[0].buttons)
  tab.click("Deselect")
  seen
}

test "a step keeps each place that's still there, and the order of the lines decides nothing" {
  set_time_limit(3m)
  var rng = random.new(each(1, 2))
  tab = open_page()
  for round in 0..6 {
    // `idle` keeps the rest too light to open by themselves, and `y` gives each step its function.
    // No two places tie, since the first in the capture would then stand in for one that has gone.
    var lines: List<Text> = ["main;idle 10000", "main;y;a;w 1", "main;y;x 2"]
    for at in 0..6 {
      calls = List.filled_by(2 + rng.below(3), _ => Text(["a", "b", "w", "x"][rng.below(4)]))
      lines.push("main;{calls.join(";")} {4 << at}")
    }

    var steps: List<Step> = [:dissolve("w"), :fold("a")]
    rng.shuffle(edit steps)
    steps.insert(rng.below(3), :exclude("x"))
    seed = rng.below(1000)
    runs = [("Forward", lines), ("Backward", lines.reversed())].map(((name, ordered)) => {
      drop_capture(tab, "{name} {round}", ordered.join("\n"))
      take_steps_on(tab, ordered.join("\n"), steps, seed)
    })

    expect runs[0] == runs[1]
  }
}
