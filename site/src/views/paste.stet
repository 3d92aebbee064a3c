// The dialog in which stacks are pasted.
import icons { Icon }
import uploads
import widgets/dialog
import ../rules/figures
import ../rules/folded { BadLine }
import ../rules/stacks { sample_count }
import ../state/captures

const placeholder = "main;Game::Update;AI::Think 42\nmain;Render::Draw;vulkan!vkQueueSubmit 17"
const most_lines_listed = 4

// A browser is slow to lay out more than this in a field, so a larger paste is added as a file is.
const most_bytes_shown = 500_000

// These outlast the dialog, so that a stray click outside it loses nothing.
var is_open = false
var name = ""
var text = ""

pub fn begin() { @is_open = true }

// Hears a paste on the page. The dialog's field hears its own.
pub fn receive(event: TextEvent) {
  if is_large_capture(event.text) {
    event.prevent_default()

    // Any stacks that are in the dialog aren't a part of this paste, so they're kept for later.
    add_and_close(event.text)
  } else if not event.in_text_field and not event.text.is_blank() {
    @text = event.text
    begin()
  }
}

fn receive_in_field(event: TextEvent, shown: Str) {
  if not is_large_capture(event.text) { return }

  event.prevent_default()
  (start, end) = event.selection else panic("a textarea reports its selection")

  // Nobody sees the result before it's added, so the paste gets lines of its own.
  parts: List<Str> = [shown[..start], event.text, shown[end..]]
  add_draft(parts.filter(part => not part.is_empty()).join("\n"))
}

fn is_large_capture(pasted: Str) -> Bool {
  pasted.size > most_bytes_shown and not folded.parse(pasted).stacks.is_empty()
}

fn add_and_close(capture: Text) {
  captures.add(@name, capture)
  (@is_open, @name) = (false, "")
}

// This is for a capture that was made from the dialog's field, which then starts afresh.
fn add_draft(capture: Text) {
  add_and_close(capture)
  @text = ""
}

pub fn add_files(files: [File]) {
  @is_open = false
  for file in files { captures.add_file(file) }
}

pub view PasteDialog() {
  if @is_open {
    <dialog.Dialog aria-label="Add a capture" class="paste" on.close={@is_open = false}>
      <PasteForm/>
    </dialog.Dialog>
  }
}

view PasteForm() {
  live reading = folded.parse(@text)
  live skipped = @reading.bad_lines.size

  <form on.submit={if not @reading.stacks.is_empty() { add_draft(@text) }}>
    <h2>"Add a capture"</h2>
    <p class="muted">
      "Give each stack a line: its functions from the outermost in, with semicolons between them, "
      "and then a count. That's the “folded” format that flame graph tools write. It stays in this browser."
    </p>
    <label>
      "Stacks"
      <textarea
        autofocus
        spellcheck="false"
        wrap="off"
        placeholder={placeholder}
        value={edit @text}
        on.paste={receive_in_field(event, value)}
      ></textarea>
    </label>
    <p role="status" class="muted">
      if @reading.stacks.is_empty() {
        "No samples yet."
      } else {
        "{figures.samples(sample_count(@reading.stacks))} in {@reading.stacks.size.with_noun("stack", "stacks")}."
      }
    </p>
    if @skipped > 0 {
      <div class="alert warning"><BadLines lines={@reading.bad_lines}/></div>
    }
    <label>"Name" <input placeholder="Capture" value={edit @name}/></label>
    <footer>
      <uploads.FileButton class="ghost from-file" on.files={add_files(value)}>
        <Icon name={icons.folder_open}/>"Open files…"
      </uploads.FileButton>
      <button type="button" on.click={@is_open = false}>"Cancel"</button>
      <button class="primary" disabled={@reading.stacks.is_empty()}>
        if @skipped == 0 { "Add" } else { "Add without {@skipped.with_noun("line", "lines")}" }
      </button>
    </footer>
  </form>
}

pub view BadLines(lines: [BadLine]) {
  <ul class="bad-lines">
    for bad in lines.first_items(most_lines_listed) {
      <li>"Line {bad.line} {bad.flaw.explanation}: " <code>{bad.text}</code></li>
    }
    if lines.size > most_lines_listed {
      <li>"And {(lines.size - most_lines_listed).with_commas()} more."</li>
    }
  </ul>
}
