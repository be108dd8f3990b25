import ./bake { bake }
import ./flight { seconds_in }
import ./helpers { Sketch, sketched }

test "a game that plays the file draws what the lighter phone does" (sketch: Sketch, frame: u8) {
  effect = sketched(sketch)
  lighter = Version.whole(bake(effect)).thinned(effect.limit)
  file = json.decode<Export>(json.encode(Export.of(effect, lighter)))
  now = Int(frame % 48)
  alive = file.particles.filter(it => it.born <= now < it.dies)
  played = alive.map(it => it.flight.position(seconds_in(now - it.born)))
  expect played == lighter.sprites(now).map(sprite => sprite.position)
  for particle in alive {
    if particle.parent is some(parent) { expect file.particles.any(it => it.id == parent) }
  }
}
