fn numbered(limit: Int) -> Effect { Effect { ..Sample.blank.effect(), limit } }

fn at(seconds: Int) -> Moment { Moment.from_ms(1000 * seconds) }

fn limits_after(effects: [Effect]) -> List<Int> {
  var shelf = Shelf {}
  for effect in effects { _ = shelf.put(effect, at(0)) }
  shelf.effects.map(it => Int(it.effect.value.limit))
}

test "the shelf has the ten newest effects, each once" {
  expect limits_after(List.filled_by(12, numbered)) == [11, 10, 9, 8, 7, 6, 5, 4, 3, 2]
  expect limits_after([1, 2, 3, 2].map(numbered)) == [2, 3, 1]
}

test "a sample is only shelved once it's been edited" {
  sample = each(Sample.all).effect()
  expect limits_after([sample, Effect { ..sample, limit: 7 }, sample]) == [7]
}

test "the eleventh pushes the oldest off, but one that's already there just gets a new time" {
  var shelf = Shelf {}
  for limit in 0..10 { expect shelf.put(numbered(limit), at(limit)).is_empty() }
  expect shelf.put(numbered(0), at(20)).is_empty()
  expect shelf.put(numbered(10), at(30)) == [numbered(1)]
  expect shelf.effects[..3].map(it => it.replaced_at) == [at(30), at(20), at(9)].map(it => some(it))
}
