// What the keyboard can do. One list feeds both the keys and the help.
import widgets/shortcuts { Command }
import ./editor
import ./keyframes
import ./playhead
import ./preview

pub type Order =
  | play_or_pause
  | play_backward
  | step(Int)
  | first_frame
  | last_frame
  | busiest_frame
  | add_keyframe
  | remove_keyframe
  | undo
  | redo
  | cancel_drag

pub live all: List<Command<Order>> = [
  Command { id: Order.play_or_pause, label: "Play or pause", keys: "space" },
  Command { id: Order.play_backward, label: "Play backward", keys: "j" },
  Command { id: Order.step(-1), label: "Previous frame", keys: "left" },
  Command { id: Order.step(1), label: "Next frame", keys: "right" },
  Command { id: Order.step(-10), label: "Ten frames back", keys: "shift+left" },
  Command { id: Order.step(10), label: "Ten frames on", keys: "shift+right" },
  Command { id: Order.first_frame, label: "First frame", keys: "home" },
  Command { id: Order.last_frame, label: "Last frame", keys: "end" },
  Command { id: Order.busiest_frame, label: "Busiest frame", keys: "b" },
  Command { id: Order.add_keyframe, label: "Add a keyframe at the playhead", keys: "k" },
  Command { id: Order.remove_keyframe, label: "Remove the selected keyframe", keys: "delete" },
  Command { id: Order.remove_keyframe, label: "The same, on a Mac", keys: "backspace" },
  Command { id: Order.undo, label: "Undo", keys: "mod+z" },
  Command { id: Order.redo, label: "Redo", keys: "mod+shift+z" },
  Command { id: Order.cancel_drag, label: "Cancel a drag", keys: "escape" },
]

pub fn run(order: Order) {
  match order {
    :play_or_pause => playhead.play_or_pause()
    :play_backward => playhead.toggle(:backward)
    :step(frames) => playhead.step(frames)
    :first_frame => playhead.seek(0)
    :last_frame => playhead.seek(preview.length - 1)
    :busiest_frame => playhead.seek(preview.original_census.busiest_frame())
    :add_keyframe => keyframes.add(playhead.frame)
    :remove_keyframe => keyframes.remove_selected()
    :undo => editor.undo()
    :redo => editor.redo()
    :cancel_drag => editor.cancel_drag()
  }
}
