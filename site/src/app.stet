import browser
import widgets/shortcuts
import widgets/toasts
import widgets/tooltips
import ./state/commands
import ./state/editor
import ./state/files
import ./state/touch  // This is imported for its task.
import ./views/inspector { Inspector }
import ./views/limit { LimitControl }
import ./views/stage { Stage }
import ./views/timeline { Timeline }
import ./views/toolbar { Toolbar }
import ./views/transport { Transport }

var listener = shortcuts.Listener()

fn press_key(event: KeyEvent) {
  if is_for_its_target(event) { return }

  // A list counts as a text field, but while it's closed, it only needs Up and Down to step.
  is_on_a_list = moves_the_playhead(event.key) and is_on(event, "select:not(:is(:open))")
  key = KeyEvent { ..event, in_text_field: event.in_text_field and not is_on_a_list }
  if @listener.press(key, commands.all) is some(order) { commands.run(order) }
}

// Some controls have their own use for a key, which comes before the page's.
fn is_for_its_target(event: KeyEvent) -> Bool {
  if moves_the_playhead(event.key) { return is_on(event, "input, [role=tab]") }
  event.key == " " and is_on(event, "[type=checkbox], [role=menuitem], .tracks > li > button")
}

fn moves_the_playhead(key: Str) -> Bool { key is "ArrowLeft" | "ArrowRight" | "Home" | "End" }

fn is_on(event: KeyEvent, selector: Str) -> Bool {
  browser.event_of(event.handle)?.target?.as<Element>()?.matches(selector) else false
}

// A field only reports what was typed in it when it loses the focus.
fn finish_typing() {
  if document.active_element?.as<HTMLInputElement>() is some(field) { field.blur() }
}

// None of these events takes the focus, yet each can take away the field that has it. The first two
// are heard on their way down, before they change which emitter or effect is being edited.
task keep_unfinished_edits {
  window.on_pointerdown(
    event => if event.target?.as<Element>()?.closest("button, [role=slider]") is not none {
      finish_typing()
    },
    capture: true,
  )

  window.on_drop(_ => finish_typing(), capture: true)
  window.on_pagehide(_ => {
    finish_typing()
    editor.commit()
  })
}

// A browser's own controls report each repeat of a key as a finished change, so holds are watched
// from here. A Mac never reports that a key was let go while Command is down.
task follow_held_keys {
  window.on_keydown(
    event => if steps_a_control(event.key) and not event.meta_key {
      editor.hold_key(event.key, event.repeat)
    },
    capture: true,
  )

  window.on_keyup(event => if editor.held_key == event.key { editor.end_key_hold() }, capture: true)

  // This hears both a control and the window lose the focus.
  window.on_blur(_ => editor.end_key_hold(), capture: true)
  document.on_visibilitychange(_ => editor.end_key_hold())
}

fn steps_a_control(key: Str) -> Bool { key.starts_with("Arrow") or key is "PageUp" | "PageDown" }

view Page() {
  <main
    class="app dark"
    on.keydown={press_key(event)}
    on.drop={for file in event.files { files.open_file(file) }}
  >
    <Toolbar/>
    <Stage/>
    <div class="bar"><Transport/><LimitControl/></div>
    <Timeline/>
    <Inspector/>
    <toasts.ToastList/>
    <tooltips.Tooltips/>
  </main>
}
