// Small effects for the tests, whose particles are easy to count by hand.
import ./clip { Clip, Frame, Rate }
import ./effect { Burst, BurstSize, Effect, Emitter, EmitterId, Importance, Source }
import ./spray { Life, Lives, Speeds, Spray }

pub fn plain_spray(life: Life) -> Spray {
  Spray {
    shape: :coin,
    palette: :gold,
    size: 10,
    life: Lives { low: life, high: life },
    speed: Speeds { low: 60, high: 60 },
  }
}

pub fn plain_burst(count: BurstSize, life: Life) -> Burst {
  Burst { count, spray: plain_spray(life) }
}

pub fn plain_emitter(
  id: EmitterId,
  start: Frame = 0,
  end: Frame = 60,
  rate: Rate = 60,
  life: Life = 30,
  importance: Importance = 3,
  bursts: List<Burst> = [],
) -> Emitter {
  Emitter {
    id,
    name: "Emitter {id}",
    importance,
    seed: id,
    clip: Clip.steady(start, end, rate),
    source: Source { x: 320, y: 180 },
    spray: plain_spray(life),
    bursts,
  }
}

pub fn effect_of(emitters: List<Emitter>) -> Effect {
  Effect { name: "Test", seconds: 3, limit: 100, emitters }
}
