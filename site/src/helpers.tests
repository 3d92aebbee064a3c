// What the page tests share: captures, and one way to work and to read each part of the page.
import test_tabs { BrowserTab, TestColor, becomes_true, css, open_blank_tab }

// It has 100 samples, so each share can be read off a count. `wrap` is a wrapper, `walk` recurses,
// `px!` is a library that calls back, and `hash` is in four places.
pub const capture = """
  main;wrap;draw;hash 10
  main;wrap;draw 14
  main;walk;walk;walk;hash 8
  main;walk;walk 6
  main;walk;hash 7
  main;px!step;px!solve 20
  main;px!step;px!solve;hit;hash;px!alloc 5
  idle 26
  wrap 1
  3
  """

// It has 100 samples too, and templates and offsets split `Map::Find` into three names.
pub const templated = """
  main+0x10;void Tick<Mesh>(Mesh&)+0x8;Map<Mesh>::Find(int) const+0x4 30
  main+0x10;void Tick<Light>(Light&)+0x8;Map<Light>::Find(int) const+0x4 20
  main+0x10;void Tick<Light>(Light&)+0x8;Map<Light>::Find(int) const+0x1c 10
  main+0x30;Draw() 35
  idle 5
  """

pub const allocators = "main;malloc 4\nmain;Pool::alloc;malloc 3\nmain;Allocate 2\nmain;Memory 1"

pub fn open_page() -> BrowserTab {
  tab = open_blank_tab()
  tab.resize(1400, 1000)
  tab.set_reduced_motion(true)
  tab.visit("/")
  expect becomes_true(5s, () => tab.count(css("main")) == 1)
  tab
}

pub fn open_with(text: Str) -> BrowserTab {
  tab = open_page()
  add_capture(tab, "Mine", text)
  tab
}

pub fn open_wide(text: Str, name: Str = "Mine") -> BrowserTab {
  tab = open_page()
  tab.resize(1500, 950)
  drop_capture(tab, name, text)
  tab
}

pub fn add_capture(tab: BrowserTab, name: Str, text: Str) {
  tab.click("Add a capture")
  tab.type("Stacks", text)
  tab.type("Name", name)
  tab.click(css("dialog .primary"))
}

// A long capture would take minutes to type.
pub fn drop_capture(tab: BrowserTab, name: Str, text: Str) {
  tab.add_file(name, "text/plain", text.bytes)
  tab.drop_files(css(".app"), [name])
  expect becomes_true(20s, () => tab.texts(css("[aria-label=Capture] option")).has(name))
}

pub fn reload(tab: BrowserTab) {
  tab.reload()
  expect becomes_true(5s, () => tab.count(css("main")) == 1)
}

// Takes a step by typing its title, such as "Dissolve wrap".
pub fn take_step(tab: BrowserTab, title: Str) {
  tab.type("Add a step", title)
  tab.click(css("[role=option][aria-selected=true]"))
}

pub fn step_titles(tab: BrowserTab) -> List<Text> { tab.texts(css(".step .title")) }

// Replaces the steps, by typing this under Steps as text.
pub fn use_script(tab: BrowserTab, script: Str) {
  tab.click("Steps as text")
  tab.type("Script", script)
  tab.click("Use these steps")
}

// The function whose details are shown, or else "Worth a look".
pub fn details_title(tab: BrowserTab) -> Text { tab.texts(css(".details h2")).join(", ") }

// The selector of a row of the outline. It's counted from 1, among the rows that fit `among`.
pub fn row_at(number: Int, among: Str = "") -> Text {
  ".outline-row:nth-child({number} of .outline-row{among})"
}

// Each row of the outline, as its name and its figures, with a dot for each level above it.
pub fn rows(tab: BrowserTab) -> List<Text> {
  names = tab.texts(css(".outline-row .function-name"))
  figures = tab.texts(css(".outline-row .figure"))
  var found = List<Text>()
  for at, name in names {
    depth =
      tab.attribute(css(row_at(at + 1)), "aria-level")?.to_int() else panic("each row has a level")
    width = figures.size / names.size
    found.push("{".".repeat(depth - 1)}{name} {figures[at * width..(at + 1) * width].join(" ")}")
  }

  found
}

// The selected row's name and figures. It's empty if no row is selected.
pub fn selected_row(tab: BrowserTab) -> Text {
  tab.texts(css(".outline-row[aria-selected=true] :is(.function-name, .figure)")).join(" ")
}

pub fn select_row(tab: BrowserTab, number: Int) {
  tab.click(css("{row_at(number)} .function-name"))
}

// Opens or closes a row without selecting it.
pub fn toggle_row(tab: BrowserTab, number: Int, among: Str = "") {
  tab.click(css("{row_at(number, among: among)} .tree-arrow"))
}

// Each line of the ledger, as in "In the tree 97".
pub fn ledger(tab: BrowserTab) -> List<Text> {
  tab.texts(css(".ledger :is(dt, dd)")).chunks(2).list().map(line => line.join(" "))
}

// The count on one of those lines. It's none if there's no such line.
pub fn ledger_count(tab: BrowserTab, label: Str) -> Text? {
  ledger(tab).filter_map(line => Text(try line.strip_prefix("{label} "))).first()
}

// A point in the flame graph is given as a part of its width, from 0 to 1, and as pixels down.
pub fn across(tab: BrowserTab, part: F64) -> F64 { tab.bounding_box(css(".graph")).width * part }

// A shallow graph's levels are 26 pixels high. This is near the foot of one, under its words.
pub fn level(number: Int) -> F64 { F64(number) * 26.0 + 21.0 }

pub fn point_at(tab: BrowserTab, part: F64, y: F64) {
  tab.point_at(css(".graph"), across(tab, part), y)
}

pub fn click_at(tab: BrowserTab, part: F64, y: F64) {
  point_at(tab, part, y)
  tab.pointer_down()
  tab.pointer_up()
}

pub fn double_click_at(tab: BrowserTab, part: F64, y: F64) {
  point_at(tab, part, y)
  tab.double_click(css(".graph"))
}

// What the caption says with the pointer there, as in "draw: 20.0%, 20 samples".
pub fn caption_at(tab: BrowserTab, part: F64, y: F64) -> Text {
  point_at(tab, part, y)
  tab.texts(css(".caption > *")).join(": ")
}

// Reads a pixel in each tenth of the graph's width.
pub fn pixels(tab: BrowserTab, y: F64) -> Text {
  width = across(tab, 1.0)
  List
    .filled_by(
      10,
      tenth => sign_for(tab.color_at(css("canvas"), width * (F64(tenth) + 0.42) / 10.0, y)),
    )
    .join("")
}

// A dot is a blank, * is a lit box and # is any other box or a mark. None of those is white.
fn sign_for(color: TestColor) -> Text {
  if color.a == 0 { return "." }
  if min(color.r, min(color.g, color.b)) > 250 { return "?" }
  if color.b < 60 { "*" } else { "#" }
}
