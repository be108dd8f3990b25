import ./bake { bake }
import ./flight { Point }
import ./helpers { Sketch, effect_of, plain_emitter, sketched }

test "a particle is drawn from its birth until its death, moving and then fading" {
  var emitter = plain_emitter(0, start: 10, end: 11, life: 60)
  emitter.source.spread = 0
  original = Version.whole(bake(effect_of([emitter])))
  expect [9, 10, 69, 70].map(frame => original.sprites(frame).size) == [0, 1, 1, 0]

  halfway = original.sprites(40)[0]
  expect halfway.position == Point { x: 320.0, y: 150.0 } and halfway.opacity == 1.0
  expect halfway.tail == Point { x: 320.0, y: 154.0 }
  expect original.sprites(60)[0].opacity == 0.5
}

test "the first emitter is drawn last, so that it's in front" {
  var front = plain_emitter(0, end: 1)
  front.spray.shape = :star
  original = Version.whole(bake(effect_of([front, plain_emitter(1, end: 1)])))
  expect original.sprites(0).map(sprite => sprite.look.shape) == [:coin, :star]
}

test "the survivors and the ghosts make up the original" (sketch: Sketch, frame: u8) {
  effect = sketched(sketch)
  original = Version.whole(bake(effect))
  lighter = original.thinned(effect.limit)
  everything = original.sprites(frame % 48)
  parts = lighter.sprites(frame % 48) + lighter.ghosts(frame % 48)
  expect parts.size == everything.size and everything.all(sprite => parts.has(sprite))
}
