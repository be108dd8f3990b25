// Decides who gets a key: the control that has the focus, or one of the page's commands.
import browser
import widgets/shortcuts
import ./commands

var listener = shortcuts.Listener()

pub fn press(event: KeyEvent) {
  if is_for_its_target(event) { return }
  if is_spared_by_a_list(event) { return run_in_place_of_the_list(event) }
  if @listener.press(event, commands.all) is some(order) { commands.run(order) }
}

// Some controls have their own use for a key, which comes before the page's.
fn is_for_its_target(event: KeyEvent) -> Bool {
  if moves_the_playhead(event.key) { return is_on(event, "input, [role=tab]") }
  event.key == " " and is_on(event, "[type=checkbox], [role=menuitem], .tracks > li > button")
}

// A list that's closed only needs Up and Down to step.
fn is_spared_by_a_list(event: KeyEvent) -> Bool {
  moves_the_playhead(event.key) and is_on(event, "select:not(:is(:open))")
}

// The listener takes a list for a text field, and would leave it these keys.
fn run_in_place_of_the_list(event: KeyEvent) {
  keys = shortcuts.keys_of(event) else return
  command = commands.all.first_where(it => it.keys == keys) else return
  event.prevent_default()
  commands.run(command.id)
}

fn moves_the_playhead(key: Str) -> Bool { key is "ArrowLeft" | "ArrowRight" | "Home" | "End" }

fn is_on(event: KeyEvent, selector: Str) -> Bool {
  browser.event_of(event.handle)?.target?.as<Element>()?.matches(selector) else false
}
