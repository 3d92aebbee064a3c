// The steps that have been taken, with a field for adding another.
import icons
import extra/sortable { Sortable }
import widgets/combobox
import ../rules/figures
import ../rules/offers { Offer }
import ../rules/patterns
import ../rules/recipe { Entry }
import ../rules/replay { Effect }
import ../rules/steps { Step }
import ../state/editor
import ../state/profile
import ./parts { IconButton, StepIcon }
import ./script_dialog

pub view StepList() {
  <section class="steps" aria-label="Steps" tabindex="-1">
    <header>
      <h2>"Steps"</h2>
      <IconButton
        icon={icons.undo_2}
        label="Undo"
        disabled={not editor.can_undo}
        on.click={editor.go_back()}
      />
      <IconButton
        icon={icons.redo_2}
        label="Redo"
        disabled={not editor.can_redo}
        on.click={editor.go_forward()}
      />
      <IconButton
        icon={icons.eraser}
        label="Remove all steps"
        disabled={editor.recipe.entries.is_empty()}
        on.click={editor.clear()}
      />
      <IconButton icon={icons.file_code} label="Steps as text" on.click={script_dialog.begin()}/>
    </header>
    <StepField/>
    if editor.recipe.entries.is_empty() {
      <p class="motto">"Reshape a call tree until its scattered costs gather in one place."</p>
      <p class="muted">
        "This is the capture as it was sampled. Each step that you take is listed here, where you can "
        "switch it off, move it or remove it. Open another capture, and the same steps are replayed on it."
      </p>
    } else {
      <Sortable
        items={editor.recipe.entries}
        id={entry => entry.id}
        name={entry => entry.step.title()}
        label="Steps taken"
        class="taken"
        on.move={editor.move(value.id, value.to.index)}
      >
        view row(entry) { <StepRow entry={entry}/> }
      </Sortable>
    }
  </section>
}

view StepField() {
  var typed = ""
  live offered = offers.for_typing(@typed, profile.functions)

  fn pick(offer: Offer) {
    match offer {
      :step(step) => {
        editor.add(step)
        @typed = ""
      }
      :unfinished_merge("") => @typed = "merge "
      :unfinished_merge(pattern) => @typed = "merge {pattern} into "
    }
  }

  <combobox.Combobox
    id="add-step"
    aria-label="Add a step"
    placeholder="Add a step: type a function…"
    mode={:auto_highlight}
    popup_class="step-offers"
    text={@typed}
    options={@offered}
    on.input={@typed = value}
    on.pick={pick(value)}
  >
    view row(offer) {
      match offer {
        :step(step) => <OfferRow step={step}/>
        :unfinished_merge(pattern) => <OfferRow step={:merge(pattern, "…")}/>
      }
    }
  </combobox.Combobox>
}

view OfferRow(step: Step) {
  <StepIcon step={step}/><b>{step.verb}</b>
  if step is :merge("", _) {
    <span class="function-name muted">"*pattern* into a name"</span>
  } else if step is :merge(pattern, _) {
    <span class="merge">
      <span class="function-name">{step.target()}</span><MatchCount pattern={pattern}/>
    </span>
  } else {
    <span class="function-name">{step.target()}</span>
  }
}

view MatchCount(pattern: Text) {
  live count = profile.functions.count(function => patterns.matches(pattern, function))

  <small class="match-count">{@count.with_noun("function matches", "functions match")}</small>
}

view StepRow(entry: Entry) {
  title = entry.step.title()

  <div class="step" class.off={not entry.is_on}>
    <div class="words">
      <span class="title" title={title}>
        <b>{entry.step.verb}</b>" "<code>{entry.step.target()}</code>
      </span>
      <small class="effect">
        if profile.effects.get(entry.id) is some(effect) {
          {describe(effect)}
        } else {
          "Switched off"
        }
      </small>
    </div>
    <input
      type="checkbox"
      role="switch"
      aria-label={title}
      checked={entry.is_on}
      on.change={editor.switch(entry.id, checked)}
    />
    <IconButton icon={icons.x} label="Remove {title}" on.click={editor.remove(entry.id)}/>
  </div>
}

fn describe(effect: Effect) -> Text {
  match (effect.moved, effect.excluded) {
    (0, 0) => "Changes nothing here"
    (moved, 0) => "Moves {figures.samples(moved)}"
    (0, excluded) => "Excludes {figures.samples(excluded)}"
    (moved, excluded) => "Moves {moved.with_commas()}, excludes {excluded.with_commas()}"
  }
}
