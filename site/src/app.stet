import widgets/toasts
import widgets/tooltips
import ./state/files
import ./state/keyboard
import ./state/touch  // This is imported for its task.
import ./views/inspector { Inspector }
import ./views/limit { LimitControl }
import ./views/stage { Stage }
import ./views/timeline { Timeline }
import ./views/toolbar { Toolbar }
import ./views/transport { Transport }

view Page() {
  <main
    class="app dark"
    on.keydown={keyboard.press(event)}
    on.drop={for file in event.files { files.open_file(file) }}
  >
    <Toolbar/>
    <Stage/>
    <div class="bar"><Transport/><LimitControl/></div>
    <Timeline/>
    <Inspector/>
    <toasts.ToastList/>
    <tooltips.Tooltips/>
  </main>
}
