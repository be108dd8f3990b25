import browser
import widgets/shortcuts
import widgets/toasts
import widgets/tooltips
import ./state/commands
import ./state/files
import ./views/inspector { Inspector }
import ./views/limit { LimitControl }
import ./views/stage { Stage }
import ./views/timeline { Timeline }
import ./views/toolbar { Toolbar }
import ./views/transport { Transport }

var listener = shortcuts.Listener()

fn press_key(event: KeyEvent) {
  if is_for_its_target(event) { return }
  if @listener.press(event, commands.all) is some(order) { commands.run(order) }
}

// Some controls have their own use for a key, which comes before the page's.
fn is_for_its_target(event: KeyEvent) -> Bool {
  target = browser.event_of(event.handle)?.target?.as<Element>() else return false
  match event.key {
    " " => target.matches("[type=checkbox], [role=menuitem], .tracks > li > button")
    "ArrowLeft" | "ArrowRight" | "Home" | "End" => target.matches("input, [role=tab]")
    else => false
  }
}

view Page() {
  <main
    class="app dark"
    on.keydown={press_key(event)}
    on.drop={for file in event.files { files.open_file(file) }}
  >
    <Toolbar/>
    <Stage/>
    <div class="bar"><Transport/><LimitControl/></div>
    <Timeline/>
    <Inspector/>
    <toasts.ToastList/>
    <tooltips.Tooltips/>
  </main>
}
