// Says in a sentence what the limit costs, and what to try.
import ../rules/census { Tally }
import ../rules/effect { Limit, max_limit }
import ../state/editor
import ../state/preview

// Joins names as in "A, B and C".
fn listed(names: [Text]) -> Text {
  if names.size < 2 { return names.join("") }
  "{names[..names.size - 1].join(", ")} and {names[names.size - 1]}"
}

// Names the emitters that are short, from the least important.
pub view Shortage() {
  live names = preview.short_emitters.sorted_by(it => it.importance).map(it => it.title())

  <strong class="shortage">
    "{listed(@names)} "
    if @names.size == 1 { "is short of its minimum." } else { "are short of their minimums." }
  </strong>
  " The minimums need a limit of {preview.needed_limit.with_commas()}"
  if preview.needed_limit > max_limit {
    ", and it can't be over {max_limit.with_commas()}."
  } else {
    "."
  }
}

pub view Verdict() {
  live thinned = editor.current.emitters
    .filter(emitter => Tally.of(preview.lighter, emitter: emitter.id).percent_kept() < 100)
    .sorted_by(emitter => emitter.importance)
    .map(emitter => emitter.title())

  // The offer goes once it's taken, and leaves the focus here.
  <p id="verdict" class="hint" tabindex="-1">
    if not preview.short_emitters.is_empty() {
      <Shortage/>
      if Limit.of(preview.needed_limit) is some(limit) {
        <button class="small" on.click={editor.change(effect => effect.limit = limit)}>
          "Raise the limit to {limit.with_commas()}"
        </button>
      }
    } else if @thinned.is_empty() {
      "Every frame fits the limit, so nothing is removed."
    } else {
      <strong>"Thinned to fit: {listed(@thinned)}."</strong>
      " Try another limit, change an emitter's importance, or drag a clip out of the crowd."
    }
  </p>
}
