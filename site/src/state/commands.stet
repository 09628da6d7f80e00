// What the keyboard can do.
import widgets/shortcuts { Command }
import ../editing/gesture
import ../editing/tools { Tool }
import ../editing/walkway_edits
import ../rules/geometry { Point }
import ./camera
import ./job
import ./pointer

pub type Action = use(Tool) | undo | redo | remove | back_out | fit

pub const commands: List<Command<Action>> = Tool.all.map(tool => Command {
  id: Action.use(tool),
  label: tool.label,
  keys: tool.shortcut,
})
  + [
    Command { id: :undo, label: "Undo", keys: "mod+z" },
    Command { id: :redo, label: "Redo", keys: "mod+shift+z" },
    Command { id: :remove, label: "Remove the selection", keys: "delete" },
    Command { id: :back_out, label: "Cancel a drag, or deselect", keys: "escape" },
    Command { id: :fit, label: "Show the whole plan", keys: "f" },
  ]

var listener = shortcuts.Listener()

pub fn press(event: KeyEvent) {
  if @listener.press(event, commands) is some(chosen) { run(chosen) }
}

fn run(chosen: Action) {
  match chosen {
    :use(tool) => pointer.choose(tool)
    :undo => job.go_back()
    :redo => job.go_forward()
    :remove => job.remove_selection()
    :back_out => back_out()
    :fit => camera.fit()
  }
}

// Each press takes back one thing: the drag, or else the tool and the selection.
fn back_out() {
  if pointer.is_editing { return pointer.give_up() }
  pointer.choose(:select)
  job.select(none)
}

// These keys only work on the board, so that elsewhere they still scroll the page and move in
// menus.
pub fn press_on_board(event: KeyEvent) {
  step = if event.shift { job.plan.units.usual().grid } else { 1 }
  match event.key {
    "ArrowLeft" => nudge(Point { x: -step, y: 0 }, event.alt)
    "ArrowRight" => nudge(Point { x: step, y: 0 }, event.alt)
    "ArrowUp" => nudge(Point { x: 0, y: -step }, event.alt)
    "ArrowDown" => nudge(Point { x: 0, y: step }, event.alt)
    "Backspace" => job.remove_selection()
    "Enter" => if pointer.tool == :select { go_to_panel() } else { pointer.use_tool_in_middle() }
    else => return
  }

  event.prevent_default()
}

// Tab can't get there, since it selects each part that it passes.
fn go_to_panel() { Window.focus_match(".inspector input", 0) }

fn nudge(by: Point, is_bending: Bool) {
  pointer.give_up()
  match job.selection {
    some(:walkway(index)) if is_bending =>
      job.change(plan => walkway_edits.nudge_end(edit plan, index, by))
    some(part) => job.change(plan => gesture.nudge(edit plan, part, by))
    none => camera.pan(by)
  }
}
