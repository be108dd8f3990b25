// The bar along the top, whose buttons act on the whole effect.
import icons { Icon }
import widgets/menus
import ../rules/presets { Preset }
import ../state/editor
import ../state/emitters
import ./controls { IconButton }

pub view Toolbar() {
  <header class="toolbar">
    <h1><Icon name={icons.sparkles}/><span>"Sparkle Burst Editor"</span></h1>
    <AddMenu/>
    <LengthPicker/>
    <IconButton
      label="Undo"
      icon={icons.undo_2}
      disabled={not editor.can_undo}
      on.click={editor.undo()}
    />
    <IconButton
      label="Redo"
      icon={icons.redo_2}
      disabled={not editor.can_redo}
      on.click={editor.redo()}
    />
  </header>
}

view AddMenu() {
  <menus.Menu aria-label="Add emitter">
    view label() {
      <Icon name={icons.plus}/><span class="wide-only">"Add emitter"</span>
    }
    for preset in Preset.all {
      <menus.MenuItem on.click={emitters.add(preset)}>
        <i class="preset-dot" style.background-color={preset.emitter().spray.palette.main}></i>
        {preset.label}
      </menus.MenuItem>
    }
  </menus.Menu>
}

view LengthPicker() {
  <select
    aria-label="Length"
    data-tip="The effect's length"
    value={editor.current.seconds}
    on.change={editor.change(it => it.set_seconds(value))}
  >
    for seconds in 1..=10 { <option value="{seconds}">"{seconds} s"</option> }
  </select>
}
