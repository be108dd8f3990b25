// Whole effects to open. The first is the one that a new visitor sees.
import ./clip { Clip }
import ./effect { Effect, Emitter, Importance, Limit, Percent, Source }
import ./presets { Preset, ramps }
import ./spray { Palette, Speeds }

pub table Sample | label: Str         | limit: Limit {
  victory        | "Level cleared"    | 500
  finale         | "Fireworks finale" | 350
  sweetheart     | "Sweetheart bonus" | 200
  blank          | "Blank effect"     | 300
}

pub fn Sample.effect(self) -> Effect {
  emitters = match self {
    :victory => [
      placed(:stars, 6),
      placed(:coins, 30),
      placed(:fireworks, 40),
      placed(:confetti, 10),
      Emitter { ..placed(:twinkles, 0), clip: Clip.steady(20, 240, 120) },
    ]
    :finale => [
      rockets("Big finish", :gold, 5, ramps([(150, 26), (180, 8)])),
      rockets("Blue volley", :ice, 3, ramps([(60, 4), (130, 8), (170, 4)])),
      rockets("Opening shots", :rose, 2, ramps([(0, 3), (160, 4)])),
      Emitter { ..placed(:twinkles, 0), clip: Clip.steady(0, 260, 40) },
    ]
    :sweetheart => [
      placed(:hearts, 10),
      cannon("Left cannon", 0, 50),
      cannon("Right cannon", 640, -50),
      Emitter { ..placed(:bubbles, 0), importance: 1, clip: Clip.steady(0, 190, 30) },
    ]
    :blank => List<Emitter>()
  }

  numbered = List.filled_by(emitters.size, id => {
    Emitter { ..emitters[id], id, minimum: minimum_for(emitters[id].importance) }
  })

  // allow(slow-guard): An effect has only a few ids to check.
  Effect { name: @label, seconds: 5, limit: @limit, emitters: numbered }
}

// At a sample's own limit, there's room for all of these.
table minimum_for(importance: Importance) -> Percent {
  1    => 10
  else => 20
}

fn placed(preset: Preset, start: Int) -> Emitter {
  var emitter = preset.emitter()
  emitter.clip.move_by(start, clip.max_frames)
  emitter
}

fn rockets(name: Str, palette: Palette, importance: Importance, timing: Clip) -> Emitter {
  var emitter = Emitter { ..Preset.fireworks.emitter(), name, importance, clip: timing }
  emitter.seed += importance
  emitter.spray.palette = palette
  emitter
}

fn cannon(name: Str, x: Int, direction: Int) -> Emitter {
  var emitter = Emitter { ..Preset.confetti.emitter(), name, seed: x }
  emitter.clip = ramps([(50, 320), (70, 60), (130, 0)])
  emitter.source = Source { x, y: 330, direction, spread: 50 }
  emitter.spray.speed = Speeds { low: 350, high: 900 }
  emitter
}
