// The effects that were last replaced by a sample or a file. Undo can't be relied on to bring one
// back, since a reload or another tab clears it.
import format { Flat }
import json { Json }
import ./effect { Effect }
import ./samples { Sample }

const max_shelved = 10

// Earlier versions of the page saved just the effect's own fields, with no time.
pub data Shelved is Json { effect: Flat<Effect>, replaced_at: Moment? = none }

// The newest is first. One with too many particles is only trimmed, or refused, when it's opened,
// so it can't make the others unreadable.
pub data Shelf is Json { effects: List<Shelved> = [] }

// Returns the effects that this pushes off. A sample that hasn't been edited can be opened again,
// so it doesn't push anyone's work off.
pub fn Shelf.put(edit self, effect: Effect, now: Moment) -> List<Effect> {
  spec is_a_sample = any sample in Sample.all { sample.effect() == effect }
  claim if is_a_sample {
    identical(self, old self) and result.is_empty()
  } else {
    1 <= @effects.size <= 10
      and @effects[0].effect.value == effect
      and @effects[0].replaced_at == now
  }

  // Only the tenth is ever pushed off, and nothing goes without being returned.
  claim every place, earlier in old @effects {
    earlier.effect.value == effect
      or @effects.has(earlier)
      or (place >= 9 and result.has(earlier.effect.value))
  }

  claim result.is_empty() or @effects.size == 10

  if Sample.all.any(sample => sample.effect() == effect) { return [] }
  if @effects.find_where(it => it.effect.value == effect) is some(place) {
    _ = @effects.remove(place)
  }

  @effects.insert(0, Shelved { effect: Flat(effect), replaced_at: now })
  pushed_off = @effects[min(max_shelved, @effects.size)..].map(it => it.effect.value)
  @effects.truncate(max_shelved)
  pushed_off
}
