// The middle of the page, where the tree is drawn.
import icons { Icon }
import extra/panes { Pane, Panes }
import widgets/tabs
import ../state/captures
import ../state/editor
import ../state/profile
import ./flame_graph { FlameGraph }
import ./function_table { FunctionTable }
import ./outline { Outline }

const halves = [
  Pane { label: "Flame graph", least: 100, collapses: true },
  Pane { label: "Outline", least: 140 },
]

table Sheet | label: Str {
  outline   | "Outline"
  functions | "Functions"
}

var sheet = Sheet.outline

// A comparison is in the table of functions, so choosing one brings that forward.
task show_comparison {
  restart on captures.baseline

  if captures.baseline is not none { @sheet = :functions }
}

pub view Stage() {
  <div class="stage">
    <header>
      <div class="segmented" role="group" aria-label="Direction">
        <button aria-pressed={not profile.is_upside_down} on.click={profile.turn(false)}>
          <Icon name={icons.arrow_down}/>"Callers first"
        </button>
        <button aria-pressed={profile.is_upside_down} on.click={profile.turn(true)}>
          <Icon name={icons.arrow_up}/>"Upside down"
        </button>
      </div>
      <p class="muted wide-only">
        if profile.is_upside_down {
          "The top row is what was running. Under each function are its callers."
        } else {
          "The top row is where stacks begin. Under each function is what it calls."
        }
      </p>
    </header>
    if profile.tree.samples() == 0 {
      <div class="empty">
        <h2>"Every sample is excluded"</h2>
        <p>"The list of samples says why. Switch a step off, or open another capture."</p>
        if not editor.recipe.entries.is_empty() {
          <button on.click={editor.clear()}>"Start with no steps"</button>
        }
      </div>
    } else {
      <Panes panes={halves} is_stacked>
        view pane(index) {
          if index == 0 { <FlameGraph/> } else { <Lists/> }
        }
      </Panes>
    }
  </div>
}

view Lists() {
  <div class="lists">
    <tabs.Tabs
      id="lists"
      aria-label="Lists"
      items={Sheet.all}
      selected={@sheet}
      on.select={@sheet = value}
      class="sheets"
    >
      view label(it) { {it.label} }
    </tabs.Tabs>
    <tabs.Panel id="lists" class="sheet">
      match @sheet {
        :outline => <Outline key={(captures.current.id, profile.is_upside_down)}/>
        :functions => <FunctionTable/>
      }
    </tabs.Panel>
  </div>
}
