import ./bake { bake }
import ./helpers { Sketch, effect_of, plain_burst, plain_emitter, sketched }

test "an effect's size counts every generation" {
  // Each of the 60 has 5 children and 15 grandchildren.
  parents = plain_emitter(0, bursts: [plain_burst(5, 10), plain_burst(3, 10)])
  expect effect_of([parents, plain_emitter(1)]).most_particles() == 60 * 21 + 60
}

test "an effect's size is what baking makes, and still counts an emitter that's muted" (
  sketch: Sketch,
) {
  var effect = sketched(sketch)
  baked = bake(effect).particles.size
  expect effect.most_particles() == baked
  for edit emitter in effect.emitters { emitter.is_muted = true }
  expect effect.most_particles() == baked
}

test "an effect with too many particles isn't workable" {
  largest = effect_of([plain_emitter(0, rate: 1000, bursts: [plain_burst(29, 10)])])
  expect Workable.of(largest) is not none
  expect Workable.of(effect_of(largest.emitters + [plain_emitter(1, rate: 1)])) is none
}

test "a new emitter goes in front, with a free id and name, until the effect is full" {
  var effect = effect_of([plain_emitter(0), plain_emitter(2)])
  expect effect.add(plain_emitter(2)) == 1
  expect effect.emitters.map(it => it.name) == ["Emitter 2 2", "Emitter 0", "Emitter 2"]
  for id in 3..max_emitters { expect effect.add(plain_emitter(2)) == id }
  expect effect.add(plain_emitter(2)) is none
}

test "shortening an effect keeps every clip on the timeline" {
  var effect = effect_of([
    plain_emitter(0, start: 10, end: 50),
    plain_emitter(1, start: 30, end: 100),
    plain_emitter(2, start: 150, end: 170),
    plain_emitter(3, start: 60, end: 180),
  ])

  effect.set_seconds(1)
  spans = effect.emitters.map(it => (it.clip.start, it.clip.end))
  expect spans == [(10, 50), (30, 60), (40, 60), (0, 60)]
}

test "an effect reads back from JSON, unless two emitters share an id" {
  effect = effect_of([plain_emitter(0, bursts: [plain_burst(5, 10)]), plain_emitter(1)])
  text = json.encode(effect)
  expect json.try_decode<Effect>(text) == effect
  expect json.try_decode<Effect>(text.replace(`"id":1`, `"id":0`)) is none
}

// The names that this many copies of an emitter get, from the last to the first.
fn copies_of(name: Name, count: Int) -> List<Text> {
  original = Emitter { ..plain_emitter(0), name }
  var effect = effect_of([original])
  for _ in 0..count { _ = effect.add(original) }
  effect.emitters[..count].map(it => "{it.name}")
}

test "a copy has the whole name, in any language, and the lowest number that's free" {
  name = each("Золотые монеты на экране победы", "勝利画面の金色のコインが降るエフェクト", "Coins")
  expect copies_of(name, 2) == ["{name} 3", "{name} 2"]
}

test "a copy's name is only cut as far as it takes to fit 40 characters" {
  letter = each("a", "ж", "金", "🎉")
  size = each(1..=40)
  expect copies_of(letter.repeat(size), 7)
    == [8, 7, 6, 5, 4, 3, 2].map(number => "{letter.repeat(min(size, 38))} {number}")
}

test "a copy doesn't get its original's name back by being cut" {
  start = "ж".repeat(38)
  expect copies_of("{start} 2", 1) == ["{start} 3"]
}
