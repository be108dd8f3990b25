// Small effects for the tests, whose particles are easy to count by hand.
import ./clip { Clip, Frame, Rate }
import ./effect { Burst, BurstSize, Effect, Emitter, EmitterId, Importance, Source }
import ./spray { Life, Lives, Speeds, Spray }

pub fn plain_spray(life: Life) -> Spray {
  Spray {
    shape: :coin,
    palette: :gold,
    size: 10,
    life: Lives { low: life, high: life },
    speed: Speeds { low: 60, high: 60 },
  }
}

pub fn plain_burst(count: BurstSize, life: Life) -> Burst {
  Burst { count, spray: plain_spray(life) }
}

pub fn plain_emitter(
  id: EmitterId,
  start: Frame = 0,
  end: Frame = 60,
  rate: Rate = 60,
  life: Life = 30,
  importance: Importance = 3,
  bursts: List<Burst> = [],
) -> Emitter {
  Emitter {
    id,
    name: "Emitter {id}",
    importance,
    seed: id,
    clip: Clip.steady(start, end, rate),
    source: Source { x: 320, y: 180 },
    spray: plain_spray(life),
    bursts,
  }
}

pub fn effect_of(emitters: List<Emitter>) -> Effect {
  Effect { name: "Test", seconds: 3, limit: 100, emitters }
}

// Generated effects are built from these, which keeps them small and crowded.
pub type Few = Int where 1 <= it <= 6

pub data Stroke {
  start: Few,
  frames: Few,
  rate: Few,
  life: Few,
  importance: Importance,
  burst: Few?,
}

pub data Sketch { strokes: List<Stroke>, limit: Few }

pub fn sketched(sketch: Sketch) -> Effect {
  var emitters = List<Emitter>()
  for id, stroke in sketch.strokes {
    if id == 4 { break }
    var bursts = List<Burst>()
    if stroke.burst is some(count) { bursts = [plain_burst(count, 4), plain_burst(2, count)] }
    (start, end) = (3 * stroke.start, 3 * stroke.start + stroke.frames)
    life = 2 * stroke.life
    emitters.push(
      plain_emitter(
        id,
        start: start,
        end: end,
        rate: 30 * stroke.rate,
        life: life,
        importance: stroke.importance,
        bursts: bursts,
      )
    )
  }

  Effect { ..effect_of(emitters), limit: sketch.limit * sketch.limit }
}
