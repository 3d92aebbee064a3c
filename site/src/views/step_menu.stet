// The menu of steps that a right click on a function opens.
import widgets/menus
import ../rules/offers
import ../state/commands
import ../state/editor
import ../state/selection
import ./parts { StepIcon }

var corner: (F64, F64)? = none

pub fn open(node: Size, event: PointerEvent) {
  event.prevent_default()
  selection.select_node(node)
  @corner = (event.client_x, event.client_y)
}

pub view StepMenu() {
  (x, y) = @corner else return
  function = selection.function else return

  <menus.ContextMenu
    anchor={:point(x, y)}
    popup_label="Steps"
    popup_class="step-menu"
    on.close={@corner = none}
  >
    for step in offers.for_function(function) key step {
      <menus.MenuItem aria-keyshortcuts={commands.key_for(step)} on.click={editor.add(step)}>
        <StepIcon step={step}/>{step.verb}" "<span class="function-name">{step.target()}</span>
      </menus.MenuItem>
    }
  </menus.ContextMenu>
}
