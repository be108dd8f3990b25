// The effects that were last replaced by a sample or a file. Undo can't be relied on to bring one
// back, since a reload or another tab clears it.
import json { Json }
import ./effect { Effect }
import ./samples { Sample }

const max_shelved = 10

// The newest is first. One with too many particles is only trimmed, or refused, when it's opened,
// so it can't make the others unreadable.
pub data Shelf is Json { effects: List<Effect> = [] }

// A sample that hasn't been edited can be opened again, so it doesn't push anyone's work off.
pub fn Shelf.put(edit self, effect: Effect) {
  spec is_a_sample = any sample in Sample.all { sample.effect() == effect }
  claim if is_a_sample { identical(self, old self) } else { @effects.first() == effect }

  // Only the tenth is ever dropped.
  claim every place, earlier in old @effects {
    if place < 9 { @effects.has(earlier) }
  }

  if Sample.all.any(sample => sample.effect() == effect) { return }
  if @effects.find(effect) is some(place) { _ = @effects.remove(place) }
  @effects.insert(0, effect)
  @effects.truncate(max_shelved)
}
