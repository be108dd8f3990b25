import ./effect { Effect }
import ./helpers { Sketch, effect_of, plain_burst, plain_emitter, sketched }

// A game has its own reader, so these follow README.md, and not the editor's types.
data Spot is Json { x: F64, y: F64 }
data Path is Json { start: Spot, velocity: Spot, gravity: F64, drag: F64, sway: F64, phase: F64 }

data Listed is Json {
  id: Int,
  parent: Int?,
  emitter: Text,
  born: Int,
  dies: Int,
  shape: Text,
  color: Text,
  size: F64,
  flight: Path,
}

data GameFile is Json {
  name: Text,
  width: Int,
  height: Int,
  frames_per_second: Int,
  frames: Int,
  limit: Int,
  particles: List<Listed>,
}

fn read_by_a_game(pair: Pair) -> GameFile { json.decode_strict<GameFile>(lighter_file(pair)) }

fn place(particle: Listed, frame: Int) -> (F64, F64) {
  Path { start, velocity, gravity, drag, sway, phase } = particle.flight
  t = F64(frame - particle.born) / 60.0
  coast = if drag == 0.0 { t } else { (1.0 - (-drag * t).exp()) / drag }
  fall = if drag == 0.0 { t * t / 2.0 } else { (t - coast) / drag }
  x = start.x + velocity.x * coast + sway * ((phase + 5.0 * t).sin() - phase.sin())
  (x, start.y + velocity.y * coast + gravity * fall)
}

test "a game that plays the file draws what the lighter phone does" (sketch: Sketch) {
  pair = Pair.of(sketched(sketch))
  file = read_by_a_game(pair)
  for frame in 0..48 {
    alive = file.particles.filter(it => it.born <= frame < it.dies)
    expect alive.size <= file.limit
    expect alive.map(it => (place(it, frame), it.shape, it.color, it.size))
      == pair.lighter.sprites(frame).map(it => {
        ((it.position.x, it.position.y), "{it.look.shape.name}", "{it.look.color}", it.look.size)
      })
  }

  for particle in file.particles {
    if particle.parent is some(parent) { expect file.particles.any(it => it.id == parent) }
  }
}

test "the file says what it's for, and names each particle's emitter and parent" {
  var rocket = plain_emitter(4, start: 2, end: 3, life: 10, bursts: [plain_burst(1, 5)])
  rocket.name = `Rocket "A" ✨`
  rocket.spray.shape = :heart
  var unnamed = plain_emitter(1, start: 30, end: 31, life: 7)
  unnamed.name = ""
  crowded_out = plain_emitter(0, start: 5, end: 6, importance: 1, bursts: [plain_burst(1, 5)])
  effect = Effect { ..effect_of([rocket, crowded_out, unnamed]), limit: 1 }

  file = read_by_a_game(Pair.of(effect))
  expect (file.name, file.width, file.height) == ("Test", 640, 360)
  expect (file.frames_per_second, file.frames, file.limit) == (60, 180, 1)
  expect file.particles.map(it => (it.id, it.parent else -1, it.born, it.dies))
    == [(0, -1, 30, 37), (3, -1, 2, 12), (4, 3, 12, 17)]
  expect file.particles.map(it => it.emitter) == ["Unnamed", rocket.name, rocket.name]
  expect file.particles.map(it => it.shape) == ["coin", "heart", "coin"]
}

test "a limit of zero, or an effect with no emitters, gives a file with no particles" {
  effect = each(Effect { ..effect_of([plain_emitter(0)]), limit: 0 }, effect_of([]))
  expect read_by_a_game(Pair.of(effect)).particles.is_empty()
}
