// The file that a game plays. It lists every particle of a version, so the game needs neither the
// editor's dice nor its thinning to stay within the limit.
import json { Json }
import ./clip { frames_per_second }
import ./crowd { crowd }
import ./effect { Effect, screen_height, screen_width }
import ./flight { Flight }
import ./pair { Pair }
import ./spray { Shape }
import ./swarm { Particle }

// An id is the particle's place in the original, so the ids of removed particles are missing.
pub data Entry is Json {
  id: Int,
  parent: Int?,
  emitter: Text,
  born: Int,
  dies: Int,
  shape: Shape,
  color: Text,
  size: F64,
  flight: Flight,
}

pub data Export is Json {
  name: Text,
  width: Int,
  height: Int,
  frames_per_second: Int,
  frames: Int,
  limit: Int,
  particles: List<Entry>,
}

// The entry gives the particle's family, life, look and flight, to the last bit.
spec fn describes(entry: Entry, particle: Particle) -> Bool {
  entry.parent == particle.parent
    and (entry.born, entry.dies) == (particle.born, particle.dies)
    and (entry.shape, entry.color) == (particle.look.shape, particle.look.color)
    and identical(entry.size, particle.look.size)
    and identical(entry.flight, particle.flight)
}

// It has each survivor once, in the order that they're drawn, just as it is in the original.
pub spec fn Export.lists_the_survivors(self, pair: Pair) -> Bool {
  (originals, is_kept) = (pair.original.swarm.particles, pair.lighter.is_kept)
  @particles.map(entry => entry.id) == range_list(0, is_kept.size).filter(id => is_kept[id])
    and every entry in @particles {
      0 <= entry.id < originals.size and describes(entry, originals[entry.id])
    }
}

// These two rules can be checked from the file alone.
pub spec fn Export.keeps_its_limit(self) -> Bool {
  every frame: Int {
    @particles.count(entry => entry.born <= frame < entry.dies) <= @limit
  }
}

pub spec fn Export.has_every_parent(self) -> Bool {
  every entry in @particles {
    if entry.parent is some(parent) {
      any other in @particles { other.id == parent and other.dies == entry.born }
    }
  }
}

// The text that's downloaded.
pub fn lighter_file(pair: Pair) -> Text {
  claim json.try_decode<Export>(result) is some(file)
    and file.lists_the_survivors(pair)
    and file.limit == pair.effect.limit
    and file.keeps_its_limit()
    and file.has_every_parent()
  claim never panics

  json.encode(Export.of(pair))
}

fn Export.of(pair: Pair) -> Export {
  claim result.lists_the_survivors(pair) and result.limit == pair.effect.limit
  claim result.keeps_its_limit()
  claim result.has_every_parent()

  (effect, version) = (pair.effect, pair.lighter)
  var particles = List<Entry>()
  for id, particle in version.swarm.particles {
    invariant every frame: Int {
      particles.count(it => it.born <= frame < it.dies)
        == range_list(0, id).count(other => version.shows(other, frame))
    }

    invariant every other in 0..id {
      if version.is_kept[other] {
        any listed in particles {
          listed.id == other and listed.dies == version.swarm.particles[other].dies
        }
      }
    }

    if version.is_kept[id] { particles.push(entry(id, particle, effect)) }
  }

  prove every frame: Int {
    particles.count(it => it.born <= frame < it.dies)
      == crowd(version.swarm.particles, version.is_kept, frame)
  }

  Export {
    name: effect.name,
    width: screen_width,
    height: screen_height,
    frames_per_second,
    frames: effect.length(),
    limit: effect.limit,
    particles,
  }
}

fn entry(id: Int, particle: Particle, effect: Effect) -> Entry {
  emitter = effect.emitter(particle.emitter) else panic("the version isn't of this effect")
  Entry {
    id,
    parent: particle.parent,
    emitter: emitter.title(),
    born: particle.born,
    dies: particle.dies,
    shape: particle.look.shape,
    color: particle.look.color,
    size: particle.look.size,
    flight: particle.flight,
  }
}
