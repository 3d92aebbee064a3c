// How the panels share the window.
import extra/panes { Pane, Panes }
import ../state/captures
import ./ledger { Ledger }
import ./outline { Outline }
import ./step_list { StepList }

const columns = [
  Pane { label: "Steps", size: 300, least: 230, collapses: true },
  Pane { label: "Tree", least: 360 },
]

pub view Workspace() {
  <main>
    <Panes panes={columns}>
      view pane(index) {
        match index {
          0 => <div class="side"><StepList/><Ledger/></div>
          else => <Outline key={captures.current.id}/>
        }
      }
    </Panes>
  </main>
}
