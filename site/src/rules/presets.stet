// Ready-made emitters, for an artist to start from.
import ./clip { Clip, Frame, Key, Rate }
import ./effect { Burst, Emitter, Importance, Source }
import ./spray { Life, Lives, Palette, Shape, Speed, Speeds, Spray }

pub table Preset | label: Str {
  coins          | "Coin fountain"
  fireworks      | "Fireworks"
  stars          | "Star blast"
  confetti       | "Confetti"
  twinkles       | "Twinkles"
  hearts         | "Hearts"
  bubbles        | "Bubbles"
}

// Each preset's clip starts at frame 0.
pub fn Preset.emitter(self) -> Emitter {
  Emitter {
    id: 0,
    name: @label,
    importance: @importance(),
    seed: 1 + Int(self),
    clip: @clip(),
    source: @source(),
    spray: @spray(),
    bursts: @bursts(),
  }
}

fn Preset.importance(self) -> Importance {
  match self {
    :coins => 5
    :stars | :hearts => 4
    :fireworks => 3
    :confetti | :bubbles => 2
    :twinkles => 1
  }
}

fn Preset.clip(self) -> Clip {
  match self {
    :coins => ramps([(0, 20), (24, 120), (90, 80), (150, 0)])
    :fireworks => ramps([(0, 4), (60, 8), (120, 2)])
    :stars => ramps([(0, 600), (30, 0)])
    :confetti => ramps([(0, 120), (50, 200), (200, 50)])
    :twinkles => Clip.steady(0, 120, 70)
    :hearts => ramps([(0, 10), (50, 50), (120, 5)])
    :bubbles => Clip.steady(0, 120, 24)
  }
}

// Makes a clip that runs from its first keyframe to its last.
pub fn ramps(points: [(Frame, Rate)]) -> Clip {
  keys = points.map(((frame, rate)) => Key { frame, rate })

  // allow(slow-guard): A clip has only a few keyframes to check.
  Clip { start: points[0].0, end: points[points.size - 1].0, keys }
}

fn Preset.source(self) -> Source {
  match self {
    :coins => Source { x: 320, y: 275, width: 40, spread: 80 }
    :fireworks => Source { x: 320, y: 360, width: 540, spread: 20 }
    :stars => Source { x: 320, y: 110, width: 120 }
    :confetti => Source { x: 320, y: 0, width: 640, direction: 180, spread: 90 }
    :twinkles => Source { x: 320, y: 180, width: 640, height: 360 }
    :hearts => Source { x: 320, y: 260, width: 60, spread: 150 }
    :bubbles => Source { x: 320, y: 360, width: 600, spread: 30 }
  }
}

fn Preset.spray(self) -> Spray {
  match self {
    :coins => Spray { ..basic(:coin, :gold, 19, (75, 100), (330, 560)), gravity: 680, drag: 2 }
    :fireworks => Spray { ..basic(:spark, :fire, 7, (36, 48), (480, 620)), gravity: 260, drag: 6 }
    :stars => Spray { ..basic(:star, :ice, 17, (45, 80), (160, 640)), gravity: 90, drag: 22 }
    :confetti => Spray {
      ..basic(:confetti, :party, 10, (85, 125), (90, 320)),
      gravity: 320,
      drag: 20,
      sway: 9,
    }
    :twinkles => Spray { ..basic(:glow, :violet, 9, (40, 80), (4, 24)), gravity: -14 }
    :hearts => Spray {
      ..basic(:heart, :rose, 20, (60, 100), (120, 340)),
      gravity: -70,
      drag: 14,
      sway: 6,
    }
    :bubbles => Spray { ..basic(:bubble, :mint, 22, (60, 130), (80, 160)), gravity: -20, sway: 8 }
  }
}

fn Preset.bursts(self) -> List<Burst> {
  match self {
    :fireworks => {
      shell = Spray { ..basic(:spark, :fire, 6, (32, 44), (170, 260)), gravity: 90, drag: 26 }
      embers = Spray { ..basic(:glow, :fire, 5, (16, 28), (20, 60)), gravity: 70, drag: 10 }
      [Burst { count: 26, spray: shell }, Burst { count: 2, spray: embers }]
    }
    :bubbles => {
      droplets = Spray { ..basic(:glow, :mint, 5, (14, 24), (70, 130)), gravity: 200, drag: 20 }
      [Burst { count: 6, spray: droplets }]
    }
    else => []
  }
}

// A first guess at the burst that these particles could die into, which is smaller than they are.
pub fn burst_from(parent: Spray) -> Burst {
  spray = basic(:spark, parent.palette, max(parent.size / 3, 2), (16, 26), (70, 150))
  Burst { count: 4, spray: Spray { ..spray, gravity: 80, drag: 25 } }
}

fn basic(
  shape: Shape,
  palette: Palette,
  size: Int,
  life: (Life, Life),
  speed: (Speed, Speed),
) -> Spray {
  Spray {
    shape,
    palette,
    size,
    life: Lives { low: life.0, high: life.1 },
    speed: Speeds { low: speed.0, high: speed.1 },
  }
}
