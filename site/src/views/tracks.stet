// A row on the timeline for each emitter.
import icons
import extra/sortable { Sortable }
import ../rules/census { Tally }
import ../rules/effect { Emitter, importance_bounds }
import ../state/editor
import ../state/emitters
import ../state/preview
import ../state/selection
import ./controls { IconButton }
import ./lane { Lane }

pub view Tracks() {
  if editor.current.emitters.is_empty() {
    <p class="empty">"There's nothing here yet. Choose “Add emitter” to begin."</p>
    return
  }

  <Sortable
    class="tracks"
    label="Emitters, from front to back"
    items={editor.current.emitters}
    id={emitter => Int(emitter.id)}
    name={emitter => emitter.title()}
    by_handle_only
    on.move={emitters.rearrange(value)}
  >
    view row(emitter) { <Track emitter={emitter}/> }
  </Sortable>
}

view Track(emitter: Emitter) {
  live is_selected = selection.id == emitter.id

  <div
    id="track-{emitter.id}"
    class="track timeline-row"
    class.selected={@is_selected}
    class.silent={emitter.is_muted}
    style.--hue={emitter.spray.palette.main}
  >
    <div class="head">
      <button
        class="plain name"
        aria-label="Select {emitter.title()}"
        aria-pressed={@is_selected}
        on.click={selection.choose(emitter.id)}
      >
        <strong>{emitter.title()}</strong>
        <Standing emitter={emitter}/>
      </button>
      <IconButton
        label="{if emitter.is_muted { "Unmute" } else { "Mute" }} {emitter.title()}"
        icon={if emitter.is_muted { icons.eye_off } else { icons.eye }}
        on.click={emitters.toggle_mute(emitter.id)}
      />
    </div>
    <Lane emitter={emitter}/>
  </div>
}

// Shows how important an emitter is, how much of it survived, and whether it's ever short.
view Standing(emitter: Emitter) {
  live tally = Tally.of(preview.lighter, emitter: emitter.id)
  live is_short = not preview.short_spans(emitter).is_empty()

  <small>
    <span
      class="pips"
      role="img"
      aria-label="Importance {emitter.importance} of {importance_bounds.most}"
    >
      for pip in 1..=importance_bounds.most { <i class.lit={pip <= emitter.importance}></i> }
    </span>
    <span class="kept" class.cut={@tally.kept < @tally.total()}>
      if emitter.is_muted { "Muted" } else { "{@tally.percent_kept()}% kept" }
    </span>
    if @is_short { <span class="is-short">"Short"</span> }
  </small>
}
