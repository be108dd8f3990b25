// Small effects for the tests, whose particles are easy to count by hand.
import ./census { Census }
import ./clip { Clip, Frame, Rate }
import ./effect { Burst, BurstSize, Effect, Emitter, EmitterId, Importance, Limit, Percent, Source }
import ./pair { Pair }
import ./spray { Life, Lives, Speeds, Spray }
import ./swarm { Particle }
import ./version { Version }

pub fn plain_spray(life: Life) -> Spray {
  Spray {
    shape: :coin,
    palette: :gold,
    size: 10,
    life: Lives { low: life, high: life },
    speed: Speeds { low: 60, high: 60 },
  }
}

pub fn plain_burst(count: BurstSize, life: Life) -> Burst {
  Burst { count, spray: plain_spray(life) }
}

pub fn plain_emitter(
  id: EmitterId,
  start: Frame = 0,
  end: Frame = 60,
  rate: Rate = 60,
  life: Life = 30,
  importance: Importance = 3,
  bursts: List<Burst> = [],
) -> Emitter {
  Emitter {
    id,
    name: "Emitter {id}",
    importance,
    seed: id,
    clip: Clip.steady(start, end, rate),
    source: Source { x: 320, y: 180 },
    spray: plain_spray(life),
    bursts,
  }
}

pub fn effect_of(emitters: List<Emitter>) -> Effect {
  Effect { name: "Test", seconds: 3, limit: 100, emitters }
}

pub fn thinned(emitters: List<Emitter>, limit: Limit) -> Version {
  Pair.of(Effect { ..effect_of(emitters), limit }).lighter
}

// How many of each emitter's particles are in the lighter version, on one frame.
pub fn kept(effect: Effect, frame: Int = 0) -> List<Int> {
  census = Census.of(Pair.of(effect).lighter, effect.length())
  effect.emitters.map(emitter => census.by_emitter[emitter.id][frame])
}

// Each sends 20 on frame 0 alone, which live for 60 frames. The limit is 20.
pub fn coins_and_confetti(
  minimums: (Percent, Percent),
  importances: (Importance, Importance) = (5, 1),
) -> Effect {
  coins = plain_emitter(0, end: 1, rate: 1200, life: 60, importance: importances.0)
  confetti = plain_emitter(1, end: 1, rate: 1200, life: 60, importance: importances.1)
  emitters: List<Emitter> = [
    Emitter { ..coins, name: "Coins", minimum: minimums.0 },
    Emitter { ..confetti, name: "Confetti", minimum: minimums.1 },
  ]

  Effect { ..effect_of(emitters), seconds: 5, limit: 20 }
}

// The rocket leaves on frame 0, and bursts into 20 on frame 30, just as 20 more important coins
// come. The limit is 20.
pub fn rocket_and_coins(has_no_duds: Bool) -> Effect {
  rocket = plain_emitter(0, end: 1, bursts: [plain_burst(20, 30)])
  coins = plain_emitter(1, start: 30, end: 31, rate: 1200, life: 60, importance: 5)
  emitters: List<Emitter> = [
    Emitter { ..rocket, name: "Rocket", has_no_duds },
    Emitter { ..coins, name: "Coins" },
  ]

  Effect { ..effect_of(emitters), seconds: 5, limit: 20 }
}

// The rocket's minimum holds its longest-lived spark, which meets the coins on frame 60. The dust
// would use up the limit while the rocket climbs.
pub fn rocket_coins_and_dust(has_no_duds: Bool) -> Effect {
  var effect = rocket_and_coins(has_no_duds)
  effect.emitters[0].bursts[0].spray.life = Lives { low: 10, high: 50 }
  effect.emitters[1].clip = Clip.steady(60, 61, 1200)
  dust = plain_emitter(2, end: 1, rate: 1200, importance: 1)
  effect.emitters.push(Emitter { ..dust, name: "Dust" })
  for id, minimum in [5, 100, 100] { effect.emitters[id].minimum = minimum }
  effect
}

// Generated effects are built from these, which keeps them small and crowded.
pub type Few = Int where 1 <= it <= 6

pub data Stroke {
  start: Few,
  frames: Few,
  rate: Few,
  life: Few,
  importance: Importance,
  minimum: Percent?,
  burst: Few?,
  sprays: (Spray, Spray, Spray),
}

pub data Sketch { strokes: List<Stroke>, limit: Few }

// Each generation looks and moves in its own way, but its life is kept short.
fn short_lived(spray: Spray, life: Life) -> Spray {
  Spray { ..spray, life: Lives { low: life, high: life } }
}

pub fn sketched(sketch: Sketch) -> Effect {
  var emitters = List<Emitter>()
  for id, stroke in sketch.strokes {
    if id == 4 { break }
    (start, end) = (3 * stroke.start, 3 * stroke.start + stroke.frames)
    var emitter = plain_emitter(
      id,
      start: start,
      end: end,
      rate: 30 * stroke.rate,
      importance: stroke.importance,
    )
    emitter.minimum = stroke.minimum else 0
    emitter.spray = short_lived(stroke.sprays.0, 2 * stroke.life)
    if stroke.burst is some(count) {
      emitter.bursts = [
        Burst { count, spray: short_lived(stroke.sprays.1, 4) },
        Burst { count: 2, spray: short_lived(stroke.sprays.2, count), keeps_color: false },
      ]
    }

    emitters.push(emitter)
  }

  Effect { ..effect_of(emitters), limit: sketch.limit * sketch.limit }
}

// A sketch in which lives vary, so that one spark may fit where another doesn't, and in which the
// emitters have switches. It ends while some rockets are still climbing.
pub data Display { sketch: Sketch, is_off: (Bool, Bool), spread: Few, delay: Few }

pub fn displayed(display: Display) -> Effect {
  var effect = Effect { ..sketched(display.sketch), seconds: 1 }
  for edit emitter in effect.emitters {
    emitter.has_no_duds = not if emitter.id % 2 == 0 { display.is_off.0 } else { display.is_off.1 }
    emitter.clip.move_by(6 * display.delay, 60)
    emitter.spray.life.high += display.spread
    for edit burst in emitter.bursts { burst.spray.life.high += 2 * display.spread }
  }

  effect
}

// The duds of the emitters whose switch is on, worked out slowly. A dud is one of an emitter's own
// particles that bursts before the effect ends, and is kept with none of that burst.
pub fn barred_duds(particles: [Particle], is_kept: [Bool], effect: Effect) -> List<Int> {
  var has_a_spark = List.filled(particles.size, false)
  for id, particle in particles {
    if is_kept[id] and particle.parent is some(parent) { has_a_spark[parent] = true }
  }

  List.filled_by(particles.size, id => id).filter(id => {
    emitter = effect.emitter(particles[id].emitter) else panic("it has an emitter")
    bursts = not emitter.bursts.is_empty() and particles[id].dies < effect.length()
    emitter.has_no_duds
      and particles[id].parent is none
      and bursts
      and is_kept[id]
      and not has_a_spark[id]
  })
}
