import browser
import widgets/shortcuts
import widgets/toasts
import widgets/tooltips
import ./state/commands
import ./views/inspector { Inspector }
import ./views/limit { LimitControl }
import ./views/stage { Stage }
import ./views/timeline { Timeline }
import ./views/toolbar { Toolbar }
import ./views/transport { Transport }

var listener = shortcuts.Listener()

fn press_key(event: KeyEvent) {
  if not (event.ctrl or event.meta) and needs_its_keys(event) { return }
  if @listener.press(event, commands.all) is some(order) { commands.run(order) }
}

// Sliders, checkboxes and tabs have their own uses for the arrow keys and the space bar.
fn needs_its_keys(event: KeyEvent) -> Bool {
  target = browser.event_of(event.handle)?.target?.as<Element>() else return false
  target.matches("input, [role=tab]")
}

view Page() {
  <main class="app dark" on.keydown={press_key(event)}>
    <Toolbar/>
    <Stage/>
    <div class="bar"><Transport/><LimitControl/></div>
    <Timeline/>
    <Inspector/>
    <toasts.ToastList/>
    <tooltips.Tooltips/>
  </main>
}
