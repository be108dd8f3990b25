import widgets/shortcuts
import widgets/tooltips
import ./state/commands
import ./views/stage { Stage }
import ./views/transport { Transport }

view Page() {
  var listener = shortcuts.Listener()

  <main
    class="app dark"
    on.keydown={if @listener.press(event, commands.all) is some(order) { commands.run(order) }}
  >
    <Stage/>
    <div class="bar"><Transport/></div>
    <tooltips.Tooltips/>
  </main>
}
