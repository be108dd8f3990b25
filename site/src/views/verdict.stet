// Says in a sentence what the limit costs, and what to try.
import ../rules/census { Tally }
import ../state/editor
import ../state/preview

// Joins names as in "A, B and C".
fn listed(names: [Text]) -> Text {
  if names.size < 2 { return names.join("") }
  "{names[..names.size - 1].join(", ")} and {names[names.size - 1]}"
}

pub view Verdict() {
  live thinned = editor.current.emitters
    .filter(emitter => Tally.of(preview.lighter, emitter: emitter.id).percent_kept() < 100)
    .sorted_by(emitter => emitter.importance)
    .map(emitter => emitter.title())

  <p id="verdict" class="hint">
    if @thinned.is_empty() {
      "Every frame fits the limit, so nothing is removed."
    } else {
      <strong>"Thinned to fit: {listed(@thinned)}."</strong>
      " Try another limit, change an emitter's importance, or drag a clip out of the crowd."
    }
  </p>
}
