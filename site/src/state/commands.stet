// What the keys do.
import widgets/shortcuts { Command, Keys }
import ../rules/offers
import ../rules/steps { Step }
import ./editor
import ./profile
import ./selection

pub type Action =
  | take_step(Step)
  | search
  | turn_over
  | move_place(Int)
  | deselect
  | undo
  | redo
  | help

const always: List<Command<Action>> = [
  Command { id: :search, label: "Add a step by typing", keys: "/" },
  Command { id: :turn_over, label: "Turn the tree over", keys: "u" },
  Command { id: :undo, label: "Undo", keys: "mod+z" },
  Command { id: :redo, label: "Redo", keys: "mod+shift+z" },
  Command { id: :help, label: "Show the help", keys: "?" },
]

const with_selection: List<Command<Action>> = [
  Command { id: :move_place(1), label: "Go to the function's next place", keys: "n" },
  Command { id: :move_place(-1), label: "Go to its previous place", keys: "p" },
  Command { id: :deselect, label: "Deselect", keys: "escape" },
]

pub table key_for(step: Step) -> Keys? {
  :dissolve(_)                                 => "d"
  :collapse(_)                                 => "c"
  :fold(_) or :fold_all                        => "f"
  :hoist(_)                                    => "h"
  :absorb(_)                                   => "a"
  :exclude(_)                                  => "x"
  :trim_offsets or :trim_names or :merge(_, _) => none
}

pub const general = always + with_selection

pub var shows_help = false
var listener = shortcuts.Listener()

live available = if selection.function is some(function) {
  general + steps_for(function)
} else {
  always
}

fn steps_for(function: Str) -> List<Command<Action>> {
  offers.for_function(function).filter_map(step => Command {
    id: Action.take_step(step),
    label: step.title(),
    keys: try key_for(step),
  })
}

pub fn press(event: KeyEvent) {
  // Escape in a field belongs to the field.
  if event.in_text_field and event.key == "Escape" { return }

  chosen = @listener.press(event, @available) else return
  match chosen {
    :take_step(step) => editor.add(step)
    :search => Window.focus("add-step")
    :turn_over => profile.turn(not profile.is_upside_down)
    :move_place(distance) => selection.move_by(distance)
    :deselect => selection.clear()
    :undo => editor.go_back()
    :redo => editor.go_forward()
    :help => set_help(true)
  }
}

pub fn set_help(shows_help: Bool) { @shows_help = shows_help }
