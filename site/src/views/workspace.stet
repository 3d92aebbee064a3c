// How the panels share the window.
import extra/panes { Pane, Panes }
import ../state/selection
import ./inspector { Inspector }
import ./lead_list { LeadList }
import ./ledger { Ledger }
import ./stage { Stage }
import ./step_list { StepList }

const columns = [
  Pane { label: "Steps", size: 320, least: 240, collapses: true },
  Pane { label: "Tree", least: 360 },
  Pane { label: "Details", size: 340, least: 260, collapses: true },
]

// The three columns need about this many pixels.
const least_width = 1000

var is_narrow = Window.size().0 < least_width

task watch_width {
  loop {
    await Window.wait_for(["resize"])
    @is_narrow = Window.size().0 < least_width
  }
}

pub view Workspace() {
  if @is_narrow {
    <main class="stacked"><div class="middle"><Stage/></div><Details/><Steps/></main>
  } else {
    <main>
      <Panes panes={columns}>
        view pane(index) {
          match index {
            0 => <Steps/>
            1 => <Stage/>
            else => <Details/>
          }
        }
      </Panes>
    </main>
  }
}

view Steps() {
  <div class="side"><StepList/><Ledger/></div>
}

view Details() {
  <aside class="side details" aria-label="Details" tabindex="-1">
    if selection.function is some(function) {
      <Inspector function={function}/>
    } else {
      <LeadList/>
    }
  </aside>
}
