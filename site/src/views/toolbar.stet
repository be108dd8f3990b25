// The bar along the top, whose buttons act on the whole effect.
import icons { Icon }
import locale
import uploads
import widgets/menus
import ../rules/effect { max_name_length, seconds_bounds }
import ../rules/presets { Preset }
import ../rules/samples { Sample }
import ../rules/shelf { Shelved }
import ../state/editor
import ../state/emitters
import ../state/files
import ../state/length
import ./controls { IconButton }
import ./export_dialog { ExportDialog }
import ./help { Help }

pub view Toolbar() {
  var shows_help = false

  <header class="toolbar">
    <h1><Icon name={icons.sparkles}/><span>"Sparkle Burst Editor"</span></h1>
    <AddMenu/>
    <LengthPicker/>
    <IconButton
      label="Undo"
      icon={icons.undo_2}
      disabled={not editor.can_undo}
      on.click={editor.undo()}
    />
    <IconButton
      label="Redo"
      icon={icons.redo_2}
      disabled={not editor.can_redo}
      on.click={editor.redo()}
    />
    <input
      class="title"
      aria-label="Effect name"
      maxlength={max_name_length}
      value={editor.current.name}
      on.change={editor.change(it => it.name = copy value)}
    />
    <FileButtons/>
    <IconButton label="Help" icon={icons.circle_question_mark} on.click={@shows_help = true}/>
    if @shows_help { <Help on.close={@shows_help = false}/> }
  </header>
}

view AddMenu() {
  <menus.Menu aria-label="Add emitter">
    view label() {
      <Icon name={icons.plus}/><span class="word">"Add emitter"</span>
    }
    for preset in Preset.all {
      <menus.MenuItem on.click={emitters.add(preset)}>
        <i class="preset-dot" style.background-color={preset.emitter().spray.palette.main}></i>
        {preset.label}
      </menus.MenuItem>
    }
  </menus.Menu>
}

view LengthPicker() {
  <select
    aria-label="Length"
    data-tip="The effect's length"
    value={editor.current.seconds}
    on.change={
      length.adjust(value)
      editor.report(:value_chosen)
    }
  >
    for seconds in seconds_bounds.least..=seconds_bounds.most {
      <option value="{seconds}">"{seconds} s"</option>
    }
  </select>
}

view FileButtons() {
  var is_exporting = false

  <div class="file-buttons">
    <menus.Menu class="ghost" aria-label="Samples">
      view label() {
        <Icon name={icons.library}/><span class="word">"Samples"</span>
      }
      for sample in Sample.all {
        <menus.MenuItem on.click={files.open(sample.effect())}>{sample.label}</menus.MenuItem>
      }
      if not files.replaced.is_empty() { <hr/> }
      for place, shelved in files.replaced key place { <BackItem shelved={shelved}/> }
    </menus.Menu>
    <uploads.FileButton
      class="ghost"
      aria-label="Open"
      data-tip="Open a saved effect"
      accept=".json"
      multiple={false}
      on.files={for file in value { files.open_file(file) }}
    >
      <Icon name={icons.folder_open}/><span class="word">"Open"</span>
    </uploads.FileButton>
    <button
      class="ghost"
      aria-label="Save"
      data-tip="Download this effect, to open later"
      on.click={files.download_effect(editor.current)}
    >
      <Icon name={icons.save}/><span class="word">"Save"</span>
    </button>
    <button class="primary" on.click={@is_exporting = true}>"Export"</button>
  </div>
  if @is_exporting { <ExportDialog on.close={@is_exporting = false}/> }
}

// The time has its seconds, since a sample can be opened and edited twice in a minute.
view BackItem(shelved: Shelved) {
  <menus.MenuItem on.click={files.open(shelved.effect.value)}>
    <span class="back">
      <span>"Back to “{shelved.effect.value.title()}”"</span>
      if shelved.replaced_at is some(time) {
        " "
        <small class="muted">{locale.date_time(time, time_style: :medium)}</small>
      }
    </span>
  </menus.MenuItem>
}
