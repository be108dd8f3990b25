// The bar along the top, whose buttons act on the whole effect.
import icons { Icon }
import ../state/editor
import ./controls { IconButton }

pub view Toolbar() {
  <header class="toolbar">
    <h1><Icon name={icons.sparkles}/><span>"Sparkle Burst Editor"</span></h1>
    <IconButton
      label="Undo"
      icon={icons.undo_2}
      disabled={not editor.can_undo}
      on.click={editor.undo()}
    />
    <IconButton
      label="Redo"
      icon={icons.redo_2}
      disabled={not editor.can_redo}
      on.click={editor.redo()}
    />
  </header>
}
