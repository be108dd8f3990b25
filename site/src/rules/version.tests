import ./bake { bake }
import ./effect { Effect }
import ./flight { Point }
import ./helpers { Few, Sketch, effect_of, plain_emitter, sketched }
import ./pair { Pair }

test "a particle is drawn from its birth until its death, moving and then fading" {
  var emitter = plain_emitter(0, start: 10, end: 11, life: 60)
  emitter.source.spread = 0
  original = Version.whole(bake(effect_of([emitter])))
  expect [9, 10, 69, 70].map(frame => original.sprites(frame).size) == [0, 1, 1, 0]

  halfway = original.sprites(40)[0]
  expect halfway.position == Point { x: 320.0, y: 150.0 } and halfway.opacity == 1.0
  expect halfway.tail == Point { x: 320.0, y: 154.0 }
  expect original.sprites(60)[0].opacity == 0.5
}

test "the first emitter is drawn last, so that it's in front" {
  var front = plain_emitter(0, end: 1)
  front.spray.shape = :star
  original = Version.whole(bake(effect_of([front, plain_emitter(1, end: 1)])))
  expect original.sprites(0).map(sprite => sprite.look.shape) == [:coin, :star]
}

test "the survivors and the ghosts make up the original" (sketch: Sketch, frame: u8) {
  pair = Pair.of(sketched(sketch))
  (original, lighter) = (pair.original, pair.lighter)
  everything = original.sprites(frame % 48)
  parts = lighter.sprites(frame % 48) + lighter.ghosts(frame % 48)
  expect parts.size == everything.size and everything.all(sprite => parts.has(sprite))
}

test "a tail never reaches back before its particle's birth" {
  original = Version.whole(bake(effect_of([plain_emitter(0, start: 10, end: 11)])))
  expect [10, 12, 14].all(frame => original.sprites(frame)[0].tail == Point { x: 320.0, y: 180.0 })
}

test "particles spin steadily both ways, at up to 10 radians a second" {
  original = Version.whole(bake(effect_of([plain_emitter(0, end: 5, rate: 1200, life: 200)])))
  (early, middle, late) = (original.sprites(10), original.sprites(70), original.sprites(130))
  spins = List.filled_by(100, at => middle[at].angle - early[at].angle)
  expect spins.any(it => it < -8.0)
    and spins.any(it => it > 8.0)
    and spins.all(it => it.abs() < 10.0)
  for at, spin in spins {
    expect (late[at].angle - middle[at].angle).is_near(spin, 1e-9)
  }
}

test "an edit to the timeline leaves the remaining particles and their bursts as they looked" (
  sketch: Sketch,
  trim: Few,
  step: Few,
) {
  effect = sketched(sketch)

  // The emitter that's baked last is trimmed and moved, and the others are deleted.
  var emitter = copy (effect.emitters.first() else return)
  emitter.clip.trim_start(emitter.clip.start + trim - 1)
  emitter.clip.move_by(step, effect.length())

  before = Version.whole(bake(effect))
  after = Version.whole(bake(Effect { ..effect, emitters: [emitter] }))
  for frame in 0..48 {
    earlier = before.sprites(frame)
    expect after.sprites(frame + step).all(sprite => earlier.has(sprite))
  }
}
