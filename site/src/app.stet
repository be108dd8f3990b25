import browser
import widgets/toasts
import widgets/tooltips
import ./state/editor
import ./state/files
import ./state/keyboard
import ./state/touch  // This is imported for its task.
import ./views/inspector { Inspector }
import ./views/limit { LimitControl }
import ./views/stage { Stage }
import ./views/timeline { Timeline }
import ./views/toolbar { Toolbar }
import ./views/transport { Transport }

// A field only reports what was typed in it when it loses the focus.
fn finish_typing() {
  if document.active_element?.as<HTMLInputElement>() is some(field) { field.blur() }
}

// None of these events takes the focus, yet each can take away the field that has it. The first two
// are heard on their way down, before they change which emitter or effect is being edited.
task keep_unfinished_edits {
  window.on_pointerdown(
    event => if event.target?.as<Element>()?.closest("button, [role=slider]") is not none {
      finish_typing()
    },
    capture: true,
  )

  window.on_drop(_ => finish_typing(), capture: true)
  window.on_pagehide(_ => {
    finish_typing()
    editor.commit()
  })
}

// A browser's own controls report each repeat of a key as a finished change, so holds are watched
// from here. A Mac never reports that a key was let go while Command is down.
task follow_held_keys {
  window.on_keydown(
    event => if steps_a_control(event.key) and not event.meta_key {
      editor.hold_key(event.key, event.repeat)
    },
    capture: true,
  )

  window.on_keyup(event => if editor.held_key == event.key { editor.end_key_hold() }, capture: true)

  // This hears both a control and the window lose the focus.
  window.on_blur(_ => editor.end_key_hold(), capture: true)
  document.on_visibilitychange(_ => editor.end_key_hold())
}

fn steps_a_control(key: Str) -> Bool { key.starts_with("Arrow") or key is "PageUp" | "PageDown" }

view Page() {
  <main
    class="app dark"
    on.keydown={keyboard.press(event)}
    on.drop={for file in event.files { files.open_file(file) }}
  >
    <Toolbar/>
    <Stage/>
    <div class="bar"><Transport/><LimitControl/></div>
    <Timeline/>
    <Inspector/>
    <toasts.ToastList/>
    <tooltips.Tooltips/>
  </main>
}
