import ./flight { seconds_in }
import ./helpers { Sketch, sketched }

test "a game that plays the file draws what the lighter phone does" (sketch: Sketch, frame: u8) {
  pair = Pair.of(sketched(sketch))
  lighter = pair.lighter
  file = json.decode<Export>(lighter_file(pair))
  now = Int(frame % 48)
  alive = file.particles.filter(it => it.born <= now < it.dies)
  played = alive.map(it => it.flight.position(seconds_in(now - it.born)))
  expect played == lighter.sprites(now).map(sprite => sprite.position)
  for particle in alive {
    if particle.parent is some(parent) { expect file.particles.any(it => it.id == parent) }
  }
}
