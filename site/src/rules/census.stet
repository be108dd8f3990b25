// The figures that the page shows about a version.
import ./clip { Frame }
import ./crowd { crowd, crowd_from }
import ./effect { Emitter, EmitterId, max_emitters }
import ./swarm { Particle }
import ./version { Version }

// How many particles are alive on each frame, in all and for each emitter's id.
pub data Census { alive: List<Int>, by_emitter: List<List<Int>> }

pub fn Census.of(version: Version, length: Frame) -> Census {
  claim result.alive.size == length
  claim every frame in 0..length {
    result.alive[frame] == crowd(version.swarm.particles, version.is_kept, frame)
  }

  claim result.by_emitter.size == max_emitters
  claim every emitter, counts in result.by_emitter {
    counts.size == length and every frame in 0..length {
      counts[frame] == crowd_from(emitter, version.swarm.particles, version.is_kept, frame)
    }
  }

  var by_emitter = List.filled(max_emitters, List.filled(length, 0))
  for id, particle in version.swarm.particles {
    invariant by_emitter.size == max_emitters and by_emitter.all(counts => counts.size == length)
    invariant every frame in 0..length {
      by_emitter.sum(counts => counts[frame])
        == range_list(0, id).count(other => version.shows(other, frame))
    }

    invariant every emitter in 0..max_emitters {
      every frame in 0..length {
        by_emitter[emitter][frame] == range_list(0, id).count(other => {
          version.shows(other, frame) and version.swarm.particles[other].emitter == emitter
        })
      }
    }

    if not version.is_kept[id] { continue }
    spec before = by_emitter
    count_life(edit by_emitter[particle.emitter], particle)
    prove identical(by_emitter, before.with_item_at(particle.emitter, by_emitter[particle.emitter]))
    prove every frame in 0..length {
      by_emitter.sum(counts => counts[frame])
        == before.sum(counts => counts[frame]) + Int(particle.is_alive_at(frame))
    }
  }

  alive = List.filled_by(length, frame => by_emitter.sum(counts => counts[frame]))
  Census { alive, by_emitter }
}

fn count_life(edit counts: List<Int>, particle: Particle) {
  claim counts.size == old counts.size
  claim every frame in 0..counts.size {
    counts[frame] == (old counts)[frame] + Int(particle.born <= frame < particle.dies)
  }

  for frame in particle.born..min(particle.dies, counts.size) { counts[frame] += 1 }
}

pub fn Census.peak(self) -> Int { @alive.max() else 0 }

// If several frames tie, this is the first of them.
pub fn Census.busiest_frame(self) -> Int { @alive.find(@peak()) else 0 }

pub fn Census.frames_over(self, limit: Int) -> Int { @alive.count(count => count > limit) }

// A run of frames, which doesn't include `end`.
pub data Span { start: Int, end: Int }

pub fn Census.spans_over(self, limit: Int) -> List<Span> {
  spans_where(@alive.map(count => count > limit))
}

// When this emitter has fewer particles alive than it has in the original.
pub fn Census.thinned_spans(self, original: Census, emitter: EmitterId) -> List<Span> {
  (kept, all) = (@by_emitter[emitter], original.by_emitter[emitter])
  spans_where(List.filled_by(kept.size, frame => kept[frame] < all[frame]))
}

// When this emitter has less than its minimum share of what's alive in the original.
pub fn Census.short_spans(self, original: Census, emitter: Emitter) -> List<Span> {
  (kept, all) = (@by_emitter[emitter.id], original.by_emitter[emitter.id])
  spans_where(List.filled_by(kept.size, frame => 100 * kept[frame] < emitter.minimum * all[frame]))
}

// The percentage is rounded down.
pub data Share { frame: Int, percent: Int }

// The first frame on which this emitter has its lowest share. It's none if it never has particles.
pub fn Census.lowest_share(self, original: Census, emitter: EmitterId) -> Share? {
  (kept, all) = (@by_emitter[emitter], original.by_emitter[emitter])
  var lowest = try all.find_where(count => count > 0)
  for frame in lowest + 1..all.size {
    if kept[frame] * all[lowest] < kept[lowest] * all[frame] { lowest = frame }
  }

  Share { frame: lowest, percent: 100 * kept[lowest] / all[lowest] }
}

pub spec fn covers(spans: [Span], frame: Int) -> Bool {
  any span in spans { span.start <= frame < span.end }
}

fn spans_where(is_marked: [Bool]) -> List<Span> {
  claim every frame: Int {
    covers(result, frame) == (0 <= frame < is_marked.size and is_marked[frame])
  }

  var spans = List<Span>()
  for frame in 0..is_marked.size {
    // The spans so far cover just the marked frames so far.
    invariant every other: Int {
      covers(spans, other) == (0 <= other < frame and is_marked[other])
    }

    invariant if frame > 0 and is_marked[frame - 1] {
      spans.last() is some(last) and last.start < last.end == frame
    }

    if not is_marked[frame] { continue }
    if frame == 0 or not is_marked[frame - 1] { spans.push(Span { start: frame, end: frame }) }
    spans[spans.size - 1].end = frame + 1
  }

  spans
}

// What became of some particles. An orphan is one that went because its parent did.
pub data Tally { kept: Int = 0, crowded_out: Int = 0, orphaned: Int = 0 }

// Counts one emitter's particles, or everyone's.
pub fn Tally.of(version: Version, emitter: EmitterId? = none) -> Tally {
  var tally = Tally {}
  for id, particle in version.swarm.particles {
    if emitter is some(wanted) and particle.emitter != wanted { continue }
    if version.is_kept[id] {
      tally.kept += 1
    } else if particle.parent is some(parent) and not version.is_kept[parent] {
      tally.orphaned += 1
    } else {
      tally.crowded_out += 1
    }
  }

  tally
}

pub fn Tally.total(self) -> Int { @kept + @crowded_out + @orphaned }

// This rounds down, so that it's only 100 if nothing was removed.
pub fn Tally.percent_kept(self) -> Int {
  if @total() == 0 { 100 } else { 100 * @kept / @total() }
}
