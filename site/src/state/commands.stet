// The keyboard's shortcuts.
import widgets/shortcuts { Command }
import ../rules/tools { Tool }
import ./camera
import ./hand
import ./work

pub type Order = choose(Tool) | cancel | undo | redo | zoom_in | zoom_out | show_all

const zoom_step = 1.4

pub const commands: List<Command<Order>> = [
  Command { id: Order.choose(:move), label: "Move", keys: "m" },
  Command { id: Order.choose(:point), label: "Point", keys: "p" },
  Command { id: Order.choose(:line), label: "Line", keys: "l" },
  Command { id: Order.choose(:ray), label: "Ray", keys: "r" },
  Command { id: Order.choose(:segment), label: "Segment", keys: "s" },
  Command { id: Order.choose(:circle), label: "Circle", keys: "c" },
  Command { id: Order.choose(:compass), label: "Compass", keys: "k" },
  Command { id: Order.cancel, label: "Cancel", keys: "escape" },
  Command { id: Order.undo, label: "Undo", keys: "mod+z" },
  Command { id: Order.redo, label: "Redo", keys: "mod+shift+z" },
  Command { id: Order.zoom_in, label: "Zoom in", keys: "=" },
  Command { id: Order.zoom_out, label: "Zoom out", keys: "-" },
  Command { id: Order.show_all, label: "Show everything", keys: "0" },
]

var listener = shortcuts.Listener()

pub fn press(event: KeyEvent) {
  if @listener.press(event, commands) is some(order) { run(order) }
}

pub fn run(order: Order) {
  match order {
    :choose(tool) => hand.choose(tool)
    :cancel => hand.give_up()
    :undo => work.step_back()
    :redo => work.step_forward()
    :zoom_in => camera.zoom(zoom_step)
    :zoom_out => camera.zoom(1.0 / zoom_step)
    :show_all => camera.show_all()
  }
}
