// Explains the steps by taking each on a small example, so that it can't disagree with them.
import widgets/dialog
import widgets/shortcuts { KeyCaps }
import ../rules/steps { Step }
import ../state/commands
import ./parts { StepIcon }

const examples: List<(Step, List<Text>)> = [
  (:hoist("hash"), ["main", "draw", "hash", "strlen"]),
  (:dissolve("wrap"), ["main", "wrap", "draw"]),
  (:fold("walk"), ["main", "walk", "visit", "walk", "hash"]),
  (:collapse("px!"), ["main", "px!step", "px!solve", "hit"]),
  (:absorb("hash"), ["main", "hash", "strlen"]),
  (:exclude("wait"), ["main", "wait", "futex"]),
  (:trim_offsets, ["main+0x10", "Hash(int) [clone .cold]"]),
  (:trim_names, ["main+0x10", "Map<Id>::Find(Id) const"]),
  (:merge("*alloc*", "Memory"), ["main", "Pool::alloc", "malloc"]),
]

pub view Help() {
  if not commands.shows_help { return }

  <dialog.Dialog aria-label="Help" class="help" on.close={commands.set_help(false)}>
    <h2 tabindex="-1" autofocus>"Reshaping a call tree"</h2>
    <p>
      "A cost that's spread over many callers hides in a call tree. Select a function and take steps "
      "on it until that cost gathers in one place. Every share is out of the whole capture, and every "
      "sample is either in the tree or counted as excluded."
    </p>
    <ul>
      for (step, frames) in examples key step { <Example step={step} frames={frames}/> }
    </ul>
    <p class="renaming muted">
      "The last three rename functions, and are under Add a step. Functions that end up with one name "
      "are one function, and Made from lists the names that it had in the capture. A pattern has to "
      "match the whole name, with the same capitals."
    </p>
    <p class="searching muted">
      "Search under Functions, and the line above the rows gives what the found functions cost together. "
      "Its Total has each sample once, even if one of them calls another."
    </p>
    <p class="marks muted">
      "In the flame graph, a gray, hatched mark stands for places that are too thin or too many to draw. "
      "Point at it for their samples, and find them in the outline, or by zooming in. A blank under a "
      "box is only the samples that end there."
    </p>
    <shortcuts.Sheet commands={commands.general} class="keys"/>
    <footer><button on.click={commands.set_help(false)}>"Close"</button></footer>
  </dialog.Dialog>
}

view Example(step: Step, frames: [Text]) {
  after = step.reshape_one(frames)

  <li>
    <StepIcon step={step}/>
    <div>
      <b>{step.title()}</b> " " <span class="muted">"{step.purpose}."</span>
      <code>
        "{frames.join(" › ")}  ⟶  " if after.is_empty() { "excluded" } else { {after.join(" › ")} }
      </code>
    </div>
    if commands.key_for(step) is some(keys) { <KeyCaps keys={keys}/> }
  </li>
}
