// The dialog in which the steps are copied, pasted or edited as text.
import icons { Icon }
import widgets/dialog
import widgets/toasts
import ../rules/script
import ../state/editor

var is_open = false

pub fn begin() { @is_open = true }

// It's drawn outside the workspace, which starts afresh when the window's layout changes.
pub view ScriptDialog() {
  if @is_open { <ScriptForm on.close={@is_open = false}/> }
}

// A stray click outside it would lose the edits, so only Escape and its buttons close it.
view ScriptForm(on.close) {
  var text = script.write(editor.recipe.entries)
  live bad_line = first_bad_line(@text)

  fn apply() {
    editor.replace_all(script.parse(@text) catch _ { return })
    on.close()
  }

  action copy_text() {
    skip if running

    is_copied = await Clipboard.write(@text)
    toasts.show(if is_copied { "Copied the steps." } else { "This browser wouldn't copy them." })
  }

  <dialog.AlertDialog aria-label="Steps as text" class="script" on.close={on.close()}>
    <form on.submit={apply()}>
      <h2>"Steps as text"</h2>
      <p class="muted">
        "Copy these for a teammate, or paste theirs. Each line is " <code>"dissolve"</code> ", "
        <code>"fold"</code> ", "
        <code>"hoist"</code> ", "
        <code>"absorb"</code>
        " or "
        <code>"exclude"</code>
        " and a function, or "
        <code>"collapse"</code>
        " and any prefix, such as "
        <code>"lua_*"</code> ". "
        <code>"fold"</code> " by itself is for all recursion. To rename functions, write "
        <code>"trim offsets"</code> ", "
        <code>"trim names"</code>
        " or "
        <code>"merge *alloc* into Memory"</code> "."
      </p>
      <textarea aria-label="Script" spellcheck="false" wrap="off" value={edit @text}></textarea>
      if @bad_line is some(number) {
        <p class="alert warning" role="status">"Line {number} isn't a step."</p>
      }
      <footer>
        <button type="button" class="ghost copy" on.click={copy_text()}>
          <Icon name={icons.copy_icon}/>"Copy"
        </button>
        <button type="button" on.click={on.close()}>"Cancel"</button>
        <button class="primary" disabled={@bad_line is not none}>"Use these steps"</button>
      </footer>
    </form>
  </dialog.AlertDialog>
}

fn first_bad_line(text: Str) -> Int? {
  _ = script.parse(text) catch problem { return problem.line }
  none
}
