// How the panels share the window.
import extra/panes { Pane, Panes }
import ../state/selection
import ./inspector { Inspector }
import ./lead_list { LeadList }
import ./ledger { Ledger }
import ./stage { Stage }
import ./step_list { StepList }

const columns = [
  Pane { label: "Steps", size: 320, least: 240, collapses: true },
  Pane { label: "Tree", least: 360 },
  Pane { label: "Details", size: 340, least: 260, collapses: true },
]

pub view Workspace() {
  <main>
    <Panes panes={columns}>
      view pane(index) {
        match index {
          0 => <div class="side"><StepList/><Ledger/></div>
          1 => <Stage/>
          else => <Details/>
        }
      }
    </Panes>
  </main>
}

view Details() {
  <aside class="side details" aria-label="Details" tabindex="-1">
    if selection.function is some(function) {
      <Inspector function={function}/>
    } else {
      <LeadList/>
    }
  </aside>
}
