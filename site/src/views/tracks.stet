// A row on the timeline for each emitter.
import ../rules/census { Tally }
import ../rules/effect { Emitter }
import ../state/editor
import ../state/preview
import ../state/selection
import ./lane { Lane }

pub view Tracks() {
  for emitter in editor.current.emitters { <Track emitter={emitter}/> }
}

view Track(emitter: Emitter) {
  live is_selected = selection.id == emitter.id

  <div
    id="track-{emitter.id}"
    class="track timeline-row"
    class.selected={@is_selected}
    style.--hue={emitter.spray.palette.main}
  >
    <div class="head">
      <button
        class="plain name"
        aria-label="Select {emitter.title()}"
        aria-pressed={@is_selected}
        on.click={selection.choose(emitter.id)}
      >
        <strong>{emitter.title()}</strong>
        <Standing emitter={emitter}/>
      </button>
    </div>
    <Lane emitter={emitter}/>
  </div>
}

// Shows how important an emitter is, and how much of it survived.
view Standing(emitter: Emitter) {
  live tally = Tally.of(preview.lighter, emitter: emitter.id)

  <small>
    <span class="pips" role="img" aria-label="Importance {emitter.importance} of 5">
      for pip in 1..=5 { <i class.lit={pip <= emitter.importance}></i> }
    </span>
    <span class="kept" class.cut={@tally.kept < @tally.total()}>
      "{@tally.percent_kept()}% kept"
    </span>
  </small>
}
