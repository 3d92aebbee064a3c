import test_tabs { BrowserTab, css, wait }
import ../helpers {
  add_capture, capture, details_title, ledger, ledger_count, open_page, open_wide, open_with, rows,
  step_titles, take_step,
}

with test_tabs

fn lines(tab: BrowserTab) -> List<Text> {
  width = tab.count(css(".ranks th"))
  tab.texts(css(".ranks tr:has(.pick) td")).chunks(width).list().map(cells => cells.join(" | "))
}

test "each function is listed once, by self time, whichever way up the tree is" {
  tab = open_with(capture)
  tab.click("Upside down")
  tab.click("Functions")
  expect lines(tab)[..5] == [
    "idle | 26 26.0% | 26 26.0% | 1",
    "hash | 25 25.0% | 30 30.0% | 4",
    "px!solve | 20 20.0% | 25 25.0% | 1",
    "draw | 14 14.0% | 24 24.0% | 1",
    "walk | 6 6.0% | 21 21.0% | 3",
  ]
  tab.type("Find a function", "wal")
  tab.click(css(".pick"))
  expect details_title(tab) == "walk"
}

test "a comparison takes both captures through the same steps" {
  tab = open_with("m;w;gone 6\nm;w;kept 3\nw 1")
  take_step(tab, "Dissolve w")
  add_capture(tab, "Next", "m;kept 4\nm;new 1")
  tab.type("Compare with", "Mine")
  expect lines(tab) == [
    "gone | 0 0.0% | 0 0.0% | 6 60.0% | −6",
    "m | 0 0.0% | 5 100.0% | 9 90.0% | −4",
    "kept | 4 80.0% | 4 80.0% | 3 30.0% | +1",
    "new | 1 20.0% | 1 20.0% | 0 0.0% | +1",
  ]
  expect tab.has_text(css(".baseline-note"), "That has 10 samples, with 1 excluded.")
  tab.click(css(".pick", text: "kept"))
  expect tab.texts(css(".comparison")) == ["+1 against Mine, where its total is 3 (30.0%)."]

  // A capture is never compared with itself.
  tab.type("Capture", "Mine")
  expect tab.value("Compare with") == "" and tab.count(css(".comparison")) == 0
}

test "a comparison renames the functions of both captures" {
  tab = open_with("main;Hash+0x4 10")
  add_capture(tab, "Next", "main;Hash+0x9 25")
  tab.type("Compare with", "Mine")
  take_step(tab, "Trim offsets")
  expect lines(tab).filter(line => line.starts_with("Hash"))
    == ["Hash | 25 100.0% | 25 100.0% | 10 100.0% | +15"]
}

test "a comparison says that some of the other capture's lines couldn't be read" {
  tab = open_with("m;f 1,200\nm;g 5")
  add_capture(tab, "Next", "m;f 1200\nm;g 5")
  tab.type("Compare with", "Mine")
  expect tab.has_text(css(".baseline-note"), "1 line couldn't be read")
}

test "a capture is accounted for in the same figures, whether it's open or compared with" {
  tab = open_page()
  take_step(tab, "Exclude main")
  for bad_lines in 0..3 {
    name = "With {bad_lines}"
    add_capture(tab, name, "main 4\nidle 2\n1\n{"idle 1.5\n".repeat(bad_lines)}")
    captured = ledger_count(tab, "Captured") else panic("the ledger has a sum")
    excluded = ledger_count(tab, "Excluded") else panic("the ledger has an excluded count")
    warnings = tab.texts(css(".warning"))
    expect warnings.size == min(bad_lines, 1)

    tab.type("Capture", "Harbor, slow frame (example)")
    tab.type("Compare with", name)
    expect tab.has_text(css(".baseline-note"), "has {captured} samples, with {excluded} excluded.")
    expect tab.texts(css(".warning")) == warnings
    tab.type("Compare with", "Nothing")
  }
}

// A first click sorts from the smallest.
fn sort_by_largest_total(tab: BrowserTab) {
  for _ in 0..2 { tab.click(css(".ranks th button", text: "Total")) }
}

test "the search and the sorting outlast a visit to the outline" {
  tab = open_with("main;big 95\nmain;small;inner;leaf 5")
  tab.click("Functions")
  sort_by_largest_total(tab)
  tab.type("Find a function", "i")
  for sheet in ["Outline", "Functions"] { tab.click(sheet) }
  expect tab.value("Find a function") == "i"
  expect tab.texts(css(".ranks th[aria-sort=descending]")) == ["Total"]
  expect lines(tab) == [
    "main | 0 0.0% | 100 100.0% | 1",
    "big | 95 95.0% | 95 95.0% | 1",
    "inner | 0 0.0% | 5 5.0% | 1",
  ]
}

test "starting or ending a comparison starts the table afresh, even from the outline" {
  tab = open_with("main;big 90\nmain;small;inner;leaf 7")
  add_capture(tab, "Next", "main;big 95\nmain;small;inner;leaf 5")
  for (baseline, usual) in [("Mine", "Change"), ("Nothing", "Self")] {
    tab.click("Functions")
    sort_by_largest_total(tab)
    tab.type("Find a function", "i")
    tab.click("Outline")
    tab.type("Compare with", baseline)
    tab.click("Functions")
    expect tab.texts(css(".ranks th:is([aria-sort=ascending], [aria-sort=descending])")) == [usual]
    expect tab.value("Find a function") == "" and lines(tab).size == 5
  }
}

test "on a phone, a function's shares show whole with no scrolling sideways" {
  tab = open_page()
  tab.resize(390, 844)
  tab.click("Functions")
  wait(100ms)
  shares = css(".ranks tr:has([title='Core::HashString']) .share")
  expect tab.texts(shares) == ["22.4%", "26.4%"]
  expect tab.bounding_boxes(shares).all(box => box.x + box.width <= 390.0)
  expect not tab.overflows_horizontally(css(".ranks"))
}

// A test's browser has no scroll bars, so this leaves room for one.
const scroll_bar = 15.0

test "Function, Self and Total show whole at any width, however long the counts and names are" {
  set_time_limit(3m)
  (count, is_comparing) = (each(7, 1_234_567, 999_999_999_999_999), each(false, true))
  tab = open_with("main;{"Long::".repeat(20)}name {count}\nmain 1")
  if is_comparing { tab.type("Compare with", "Harbor, slow frame (example)") }
  tab.click("Functions")
  cells = ".ranks :is(th, tr:has(.pick) td, .together td):nth-child(-n + 3)"
  for width in [320, 390, 430, 520, 700, 999, 1000, 1100, 1200, 1400] {
    tab.resize(width, 844)
    wait(100ms)

    // The second search finds both of the capture's functions, and adds the line for them.
    for search in ["", "n"] {
      tab.type("Find a function", search)
      expect tab.count(css(".together")) == search.size
      table = tab.bounding_box(css(".ranks"))
      edge = min(table.x + table.width, F64(width)) - scroll_bar
      shown = tab.bounding_boxes(css("{cells} :is(button, .figure)"))
      expect (width, shown.all(box => box.x + box.width <= edge)) == (width, true)
      expect not tab.overflows_horizontally(css("{cells}, {cells} .figure"))
    }
  }

  // There's room for the counts again.
  tab.type("Find a function", "Long")
  expect lines(tab)[0].contains(count.with_commas())
}

const audio = """
  main;Update;Audio::Mix;memcpy 12
  main;Update;Audio::Mix 18
  main;Load;Audio::Decode 15
  main;Draw;Audio::Mix 5
  main;Draw 40
  idle 10
  """

const both_audio = "2 functions | 38 38.0% | 50 50.0% | 3"

fn search_in(text: Str, search: Str) -> BrowserTab {
  tab = open_with(text)
  tab.click("Functions")
  tab.type("Find a function", search)
  tab
}

// It's empty if there's no such line.
fn found_line(tab: BrowserTab) -> Text { tab.texts(css(".together td")).join(" | ") }

test "a search has one line for all that it finds, whichever way up the tree is" {
  tab = search_in(audio, "audio")
  expect found_line(tab) == both_audio
  expect lines(tab)
    == ["Audio::Mix | 23 23.0% | 35 35.0% | 2", "Audio::Decode | 15 15.0% | 15 15.0% | 1"]
  tab.click("Upside down")
  expect found_line(tab) == both_audio
  for sheet in ["Outline", "Functions"] { tab.click(sheet) }
  expect found_line(tab) == both_audio

  tab.click(css(".together td:first-child"))
  expect not tab.is_visible("Deselect") and tab.count(css(".together :is(button, a)")) == 0
}

test "the line follows the search, and is only there while a word finds something" {
  tab = search_in(audio, "audio")
  for search in ["zzz", "  ", ""] {
    tab.type("Find a function", "mix audio")
    expect found_line(tab) == "1 function | 23 23.0% | 35 35.0% | 2"
    tab.type("Find a function", search)
    expect (search, tab.count(css(".together"))) == (search, 0)
  }

  // The search ignores capitals and accents, so the line does too.
  tab.type("Find a function", " ÁUDIO ")
  expect found_line(tab) == both_audio and lines(tab).size == 2
}

test "the line follows the steps and the open capture" {
  tab = search_in(audio, "audio")
  take_step(tab, "Exclude Load")
  expect found_line(tab) == "1 function | 23 23.0% | 35 35.0% | 2"
  tab.click("Undo")
  expect found_line(tab) == both_audio
  take_step(tab, "Dissolve memcpy")
  expect found_line(tab) == "2 functions | 50 50.0% | 50 50.0% | 3"
  add_capture(tab, "Next", "idle 6\nmain;Audio::Mix;memcpy 1\nAudio::Mix;Draw 1")
  expect found_line(tab) == "1 function | 1 12.5% | 2 25.0% | 2"
}

test "in a comparison, the line has Before and Change, and counts what's only in the baseline" {
  tab = open_with("main;Update;Audio::Mix 20\nmain;Update;Audio::Reverb 40\nmain;Draw 140")
  add_capture(tab, "Nested", "Audio::Mix;Audio::Reverb 3\nLoad;Audio::Mix 1\nidle 6")
  add_capture(tab, "Next", audio)
  tab.type("Compare with", "Mine")
  tab.type("Find a function", "reverb")
  expect found_line(tab) == "1 function | 0 0.0% | 0 0.0% | 40 20.0% | −40"
  tab.type("Find a function", "audio")
  expect found_line(tab) == "3 functions | 38 38.0% | 50 50.0% | 60 30.0% | −10"

  tab.type("Compare with", "Nested")
  expect found_line(tab) == "3 functions | 38 38.0% | 50 50.0% | 4 40.0% | +46"
  take_step(tab, "Exclude Load")
  expect found_line(tab) == "2 functions | 23 23.0% | 35 35.0% | 3 30.0% | +32"
}

test "a function that the baseline doesn't have has gained its whole total" {
  tab = open_wide("m;old 8", name: "Before")
  add_capture(tab, "After", "m;new;new 3\nm 1")
  tab.type("Compare with", "Before")
  tab.click(css(".pick", text: "new"))
  expect tab.texts(css(".comparison")) == ["+3 against Before, where its total is 0 (0.0%)."]
  tab.type("Find a function", "new")
  expect found_line(tab) == "1 function | 3 75.0% | 3 75.0% | 0 0.0% | +3"
}

test "the line's total has a sample once, when found functions call each other" {
  tab = search_in(capture, "px!")
  expect lines(tab).size == 3 and found_line(tab) == "3 functions | 25 25.0% | 25 25.0% | 3"
  tab.type("Find a function", "w")
  expect found_line(tab) == "3 functions | 21 21.0% | 46 46.0% | 6"
}

test "searching changes neither the steps, the tree nor the excluded count" {
  tab = open_with(audio)
  take_step(tab, "Exclude Load")
  before = (step_titles(tab), rows(tab), ledger(tab))
  for search in ["audio", "zzz"] {
    tab.click("Functions")
    tab.type("Find a function", search)
    tab.click("Outline")
    expect (step_titles(tab), rows(tab), ledger(tab)) == before
  }
}

test "the line counts rows that aren't drawn, and stays in view as they're sorted and scrolled" {
  set_time_limit(2m)
  width = each(1400, 390)
  jobs = List.filled_by(1000, at => "main;Job{at + 1} 1").join("\n")
  tab = open_page()
  tab.add_file("jobs.txt", "text/plain", "{jobs}\nidle 1000".bytes)
  tab.drop_files(css(".app"), ["jobs.txt"])
  tab.resize(width, 844)
  tab.click("Functions")
  tab.type("Find a function", "job")
  wait(100ms)
  tab.click(css(".ranks th button", text: "Function"))
  tab.scroll_by(css(".ranks"), 0.0, 100_000.0)
  wait(100ms)
  expect lines(tab).size < 1000 and lines(tab).last()?.starts_with("Job1000 ") == true

  amount = if width == 390 { "50.0%" } else { "1,000 50.0%" }
  expect found_line(tab) == "1,000 functions | {amount} | {amount} | 1,000"
  (header, line) =
    (tab.bounding_box(css(".ranks th:first-child")), tab.bounding_box(css(".together")))
  expect (line.y - header.y - header.height).abs() < 1.0 and line.y + line.height <= 844.0
  shares = tab.bounding_boxes(css(".together .share"))
  expect shares.size == 2 and shares.all(box => box.x + box.width <= F64(width) - scroll_bar)
  expect not tab.overflows_horizontally(css(".together td"))

  // Each of its cells is under its own heading.
  expect tab.bounding_boxes(css(".together td")).map(box => box.x)
    == tab.bounding_boxes(css(".ranks th")).map(box => box.x)
}

test "the line never covers a row that the keyboard has reached" {
  tab = open_page()
  tab.click("Functions")
  tab.type("Find a function", "e")
  tab.focus(css(".ranks [aria-rowindex='2'] .pick"))
  for _ in 0..20 { tab.press("tab") }
  for _ in 0..20 {
    tab.press("shift+tab")
    line = tab.bounding_box(css(".together"))
    expect tab.bounding_box(css(".pick:focus")).y >= line.y + line.height
  }
}
