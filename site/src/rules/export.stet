// The file that a game plays. It lists every particle of a version, so the game needs neither the
// editor's dice nor its thinning to stay within the limit.
import json { Json }
import ./clip { frames_per_second }
import ./effect { Effect, screen_height, screen_width }
import ./flight { Flight }
import ./spray { Shape }
import ./swarm { Particle }
import ./version { Version }

// An id is the particle's place in the original, so the ids of removed particles are missing.
pub data Entry is Json {
  id: Int,
  parent: Int?,
  emitter: Text,
  born: Int,
  dies: Int,
  shape: Shape,
  color: Text,
  size: F64,
  flight: Flight,
}

pub data Export is Json {
  name: Text,
  width: Int,
  height: Int,
  frames_per_second: Int,
  frames: Int,
  limit: Int,
  particles: List<Entry>,
}

pub fn Export.of(effect: Effect, version: Version) -> Export {
  var particles = List<Entry>()
  for id, particle in version.swarm.particles {
    if version.is_kept[id] { particles.push(entry(id, particle, effect)) }
  }

  Export {
    name: effect.name,
    width: screen_width,
    height: screen_height,
    frames_per_second,
    frames: effect.length(),
    limit: effect.limit,
    particles,
  }
}

fn entry(id: Int, particle: Particle, effect: Effect) -> Entry {
  emitter = effect.emitter(particle.emitter) else panic("the version isn't of this effect")
  Entry {
    id,
    parent: particle.parent,
    emitter: emitter.title(),
    born: particle.born,
    dies: particle.dies,
    shape: particle.look.shape,
    color: particle.look.color,
    size: particle.look.size,
    flight: particle.flight,
  }
}
