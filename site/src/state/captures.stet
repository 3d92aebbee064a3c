// The captures that a person has added, and which one is open.
import json { Json }
import page
import storage
import widgets/toasts
import ../examples/harbor
import ../examples/symbols
import ../rules/folded { Reading }

// A tab asks before it opens a larger capture. The slowest of this size take about ten seconds.
const most_bytes_unasked = 5_000_000

// A later capture has a higher number. Times wouldn't do, since two files can be added at once.
data Saved { name: Text, text: Text, number: Int }
Saved is Json

pub data Listing { key id: Text, name: Text, bytes: Int = 0, is_example: Bool = false }

table Example   | id: Str         | title: Str {
  slow_frame    | "slow-frame"    | "Harbor, slow frame"
  after_the_fix | "after-the-fix" | "Harbor, after the fix"
  raw_names     | "raw-names"     | "Harbor, raw C++ names"
}

table example_text(example: Example) -> Text {
  :slow_frame    => harbor.slow_frame()
  :after_the_fix => harbor.after_the_fix()
  :raw_names     => symbols.raw_names()
}

const examples = Example.all.map(it => Listing { id: it.id, name: it.title, is_example: true })

live saved = storage.records<Saved>("captures")

// Each tab has its own, so that two captures can be seen side by side.
live choice = storage.slot("open-capture", Text(), area: :session)
live baseline_choice = storage.slot("baseline-capture", Text(), area: :session)

// The captures that were added or agreed to in this tab. A reload forgets them, since it may follow
// a crash.
var allowed = Set<Text>()

pub live is_loading = @saved.is_loading

// The newest come first.
pub live all = @saved.all
    .map(
      (id, capture) => (
        -capture.number,
        Listing { id, name: capture.name, bytes: capture.text.size },
      )
    )
    .sorted_by(it => it.0)
    .map(it => it.1)
  + examples

// A person has only the names to tell them apart by.
tested claim Set.of(@all.map(it => it.name)).size == @all.size

pub live current = @all.first_where(it => it.id == @choice.value) else @all[0]
live current_text = text_if_allowed(@current)
pub live reading = read_stacks(@current_text)

// The baseline is the capture that the open one is compared with.
pub live others = @all.filter(it => it.id != @current.id)
pub live baseline: Listing? = @others.first_where(it => it.id == @baseline_choice.value)
live baseline_text = if @baseline is some(listing) { text_if_allowed(listing) } else { none }
pub live baseline_reading = read_stacks(@baseline_text)

// The page shows a question about this capture, in place of the tree.
pub live in_question: Listing? = if is_held_back(@current) {
  @current
} else if @baseline is some(listing) and is_held_back(listing) {
  listing
} else {
  none
}

// The open capture is the one that this tab has chosen, and not just whichever is newest.
tested claim @is_loading or @current.id == @choice.value

// Without this, the tab would jump to any capture that another tab added.
task settle_choice {
  run while not @is_loading
  restart on @current.id

  open(@current.id)
}

fn is_held_back(listing: Listing) -> Bool {
  listing.bytes > most_bytes_unasked and not @allowed.has(listing.id)
}

// It's none while the capture is held back, since reading it could crash the tab.
fn text_if_allowed(listing: Listing) -> Text? {
  if is_held_back(listing) { return none }
  if Example.all.first_where(it => it.id == listing.id) is some(example) {
    return example_text(example)
  }

  (try @saved.all.get(listing.id)).text
}

// With no text there are no stacks. The page shows no figures for those, since it's either asking
// its question or has no baseline.
fn read_stacks(text: Text?) -> Reading { folded.parse(text else return Reading {}) }

pub fn open(id: Str) { @choice.set(id) }

pub fn allow(id: Str) { @allowed.add(id) }

pub fn compare_with(id: Str) { @baseline_choice.set(id) }

pub fn add(name: Str, text: Str) {
  id = page.uuid()
  number = (@saved.all.map((_, capture) => capture.number).max() else 0) + 1
  @saved.set(id, Saved { name: unused_name(name), text, number })
  allow(id)
  open(id)
}

fn unused_name(typed: Str) -> Text {
  wanted = if typed.is_blank() { "Capture" } else { typed.trim() }
  var name = Text(wanted), number = 1
  while @all.any(it => it.name == name) {
    number += 1
    name = "{wanted} {number}"
  }

  name
}

pub action add_file(file: File) {
  queue if running

  name = Files.name(file)
  bytes =
    await Files.read_bytes(file) else return toasts.show("{name} couldn't be read.", kind: :error)

  // One symbol with a stray byte in it is no reason to refuse a whole capture.
  text = bytes.utf8_lossy()
  if folded.parse(text).stacks.is_empty() {
    return toasts.show("{name} has no lines like “main;update 42”.", kind: :error)
  }

  add(name, text)
}

pub action remove(id: Text) {
  overlap if running

  capture = copy (@saved.all.get(id) else return)
  @saved.remove(id)
  if await toasts.show_with_button("Deleted {capture.name}.", "Bring it back") {
    @saved.set(id, Saved { ..capture, name: unused_name(capture.name) })
    open(id)
  }
}
