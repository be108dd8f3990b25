// A version is a swarm, and a choice of which of its particles to show. The original and the
// lighter version share one swarm, which can't be changed, so thinning has no way to alter a path.
import ./crowd { crowd, lost_its_parent }
import ./duds { has_no_duds }
import ./effect { EmitterId, Limit }
import ./fairness { is_all_settled, keeps_the_held_if_they_fit }
import ./sprite { Sprite, pose }
import ./swarm { Swarm }
import ./thinning { thin }

pub type Version { pub readonly swarm: Frozen<Swarm>, pub readonly is_kept: List<Bool> }
  claim @is_kept.size == @swarm.particles.size
  claim every id, particle in @swarm.particles {
    if lost_its_parent(particle, @is_kept) { not @is_kept[id] }
  }

pub fn Version.whole(take swarm: Swarm) -> Version {
  claim identical(result.swarm.particles, swarm.particles)
  claim not result.is_kept.has(false)

  is_kept = List.filled(swarm.particles.size, true)
  Version { swarm: Frozen.of(swarm), is_kept }
}

// Another choice from the same swarm.
pub fn Version.only(self, take is_kept: List<Bool>) -> Version {
  proved require is_kept.size == @swarm.particles.size
  proved require every id, particle in @swarm.particles {
    if lost_its_parent(particle, is_kept) { not is_kept[id] }
  }

  Version { swarm: @swarm, is_kept }
}

// The lighter version, in which this one's particles are the held ones.
pub fn Version.filled_to(self, limit: Limit, dudless: [EmitterId]) -> Version {
  claim identical(result.swarm, @swarm)
  claim every frame: Int { crowd(@swarm.particles, result.is_kept, frame) <= limit }
  claim is_all_settled(@swarm.particles, @is_kept, result.is_kept, limit, dudless)
  claim has_no_duds(@swarm.particles, result.is_kept, dudless)
  claim keeps_the_held_if_they_fit(@swarm.particles, @is_kept, result.is_kept, limit, dudless)

  Version { swarm: @swarm, is_kept: thin(@swarm, @is_kept, limit, dudless) }
}

pub fn Version.shows(self, id: Int, frame: Int) -> Bool {
  require 0 <= id < @is_kept.size

  @is_kept[id] and @swarm.particles[id].is_alive_at(frame)
}

// What's drawn on this frame, from back to front.
pub fn Version.sprites(self, frame: Int) -> List<Sprite> {
  spec shown = range_list(0, @is_kept.size).filter(id => @shows(id, frame))
  claim identical(result, shown.map(id => pose(@swarm.particles[id], frame)))
  claim result.size == crowd(@swarm.particles, @is_kept, frame)
  claim never panics

  var sprites = List<Sprite>()
  for id in 0..@is_kept.size {
    if @shows(id, frame) { sprites.push(pose(@swarm.particles[id], frame)) }
  }

  sprites
}

// What would have been drawn on this frame, if it hadn't been removed.
pub fn Version.ghosts(self, frame: Int) -> List<Sprite> {
  spec hidden = range_list(0, @is_kept.size)
    .filter(id => not @is_kept[id] and @swarm.particles[id].is_alive_at(frame))
  claim identical(result, hidden.map(id => pose(@swarm.particles[id], frame)))
  claim never panics

  var ghosts = List<Sprite>()
  for id, particle in @swarm.particles {
    if not @is_kept[id] and particle.is_alive_at(frame) { ghosts.push(pose(particle, frame)) }
  }

  ghosts
}
