fn numbered(limit: Int) -> Effect { Effect { ..Sample.blank.effect(), limit } }

fn limits_after(effects: [Effect]) -> List<Int> {
  var shelf = Shelf {}
  for effect in effects { shelf.put(effect) }
  shelf.effects.map(it => Int(it.limit))
}

test "the shelf has the ten newest effects, each once" {
  expect limits_after(List.filled_by(12, numbered)) == [11, 10, 9, 8, 7, 6, 5, 4, 3, 2]
  expect limits_after([1, 2, 3, 2].map(numbered)) == [2, 3, 1]
}

test "a sample is only shelved once it's been edited" {
  sample = each(Sample.all).effect()
  expect limits_after([sample, Effect { ..sample, limit: 7 }, sample]) == [7]
}
