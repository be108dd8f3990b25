// An effect is the document that an artist edits.
import json { Json }
import ./bounds { Bounds }
import ./clip { Clip, frames_per_second }
import ./spray { Spray }

pub const screen_width = 640
pub const screen_height = 360
pub const max_emitters = 8
pub const max_bursts = 2
pub const max_limit = 5000
pub const max_name_length = 40
pub const seed_count = 1_000_000

// Every particle is worked out again at each edit, and more than this would make editing sluggish.
pub const max_particles = 30_000

pub type EmitterId = Int where 0 <= it < max_emitters
pub type Seed = Int where 0 <= it < seed_count
pub type Name = Text where it.char_count() <= max_name_length

pub const seconds_bounds = Bounds { least: 1, most: 10 }
pub type Seconds = Int where seconds_bounds.least <= it <= seconds_bounds.most

pub const limit_bounds = Bounds { least: 0, most: max_limit }
pub type Limit = Int where limit_bounds.least <= it <= limit_bounds.most

pub const importance_bounds = Bounds { least: 1, most: 5 }
pub type Importance = Int where importance_bounds.least <= it <= importance_bounds.most

pub const percent_bounds = Bounds { least: 0, most: 100 }
pub type Percent = Int where percent_bounds.least <= it <= percent_bounds.most

pub const burst_size_bounds = Bounds { least: 1, most: 60 }
pub type BurstSize = Int where burst_size_bounds.least <= it <= burst_size_bounds.most

pub const across_bounds = Bounds { least: 0, most: screen_width }
pub type Across = Int where across_bounds.least <= it <= across_bounds.most

pub const down_bounds = Bounds { least: 0, most: screen_height }
pub type Down = Int where down_bounds.least <= it <= down_bounds.most

// These are in degrees. A direction of 0 is straight up, and 90 is to the right.
pub const direction_bounds = Bounds { least: -180, most: 180 }
pub type Direction = Int where direction_bounds.least <= it <= direction_bounds.most

pub const spread_bounds = Bounds { least: 0, most: 360 }
pub type Spread = Int where spread_bounds.least <= it <= spread_bounds.most

// Particles start anywhere in a box that's centered on x and y.
pub data Source is Json {
  x: Across,
  y: Down,
  width: Across = 0,
  height: Down = 0,
  direction: Direction = 0,
  spread: Spread = 360,
}

// What a particle turns into when it dies.
pub data Burst is Json { count: BurstSize, spray: Spray, keeps_color: Bool = true }

// The emitter's own particles die into the first of its bursts, and those into the second. Its
// minimum is the share of them all that the lighter version should have on every frame.
pub data Emitter is Json {
  key id: EmitterId,
  name: Name,
  importance: Importance,
  minimum: Percent = 0,
  seed: Seed,
  clip: Clip,
  source: Source,
  spray: Spray,
  bursts: List<Burst> = [],
  has_no_duds: Bool = false,
  is_muted: Bool = false,
} where bursts.size <= max_bursts

// The first emitter is drawn in front.
pub data Effect is Json { name: Name, seconds: Seconds, limit: Limit, emitters: List<Emitter> }
  where emitters.size <= max_emitters and have_their_own_ids(emitters)

// An effect that's small enough to edit.
pub type Workable = Effect where it.most_particles() <= max_particles, "has too many particles"

fn have_their_own_ids(emitters: [Emitter]) -> Bool {
  Set.of(emitters.map(emitter => emitter.id)).size == emitters.size
}

pub proof fn ids_differ(effect: Effect) {
  claim effect.emitters.all_distinct(emitter => emitter.id)
}

pub fn Emitter.title(self) -> Text {
  if @name.is_blank() { "Unnamed" } else { @name }
}

// Generation 0 is the emitter's own particles, and 1 is their bursts.
pub fn Emitter.spray_of(self, generation: Int) -> edit Spray? {
  if generation == 0 { return @spray }
  (try @bursts.get(generation - 1)).spray
}

// Counts one particle along with everything that it leads to.
pub fn family_size(bursts: [Burst]) -> Int {
  var size = 1
  for burst in reverse bursts { size = 1 + burst.count * size }
  size
}

pub fn Effect.title(self) -> Text {
  if @name.is_blank() { "Unnamed" } else { @name }
}

pub fn Effect.length(self) -> clip.Frame { @seconds * frames_per_second }

// This counts muted emitters too, so that there's always room to unmute one.
pub fn Effect.most_particles(self) -> Int {
  @emitters.sum(emitter => emitter.clip.birth_count() * family_size(emitter.bursts))
}

pub fn Effect.emitter(self, id: EmitterId) -> edit Emitter? {
  @emitters.first_where(emitter => emitter.id == id)
}

// An id that no emitter has needs nothing.
pub fn Effect.minimum_of(self, id: EmitterId) -> Percent { @emitter(id)?.minimum else 0 }

// The emitters whose duds are left out.
pub fn Effect.dudless(self) -> List<EmitterId> {
  @emitters.filter(emitter => emitter.has_no_duds).map(emitter => emitter.id)
}

// Adds a copy in front, with its own id and name. Returns the id, or none if the effect is full.
pub fn Effect.add(edit self, model: Emitter) -> EmitterId? {
  for id in 0..max_emitters {
    if @emitters.any(emitter => emitter.id == id) { continue }
    emitter = Emitter { ..model, id, name: @unused_name(model.name) }
    @emitters.insert(0, emitter)
    return id
  }

  none
}

fn Effect.unused_name(self, wanted: Name) -> Name {
  var name = wanted, number = 1
  while @emitters.any(emitter => emitter.name == name) {
    number += 1
    ending = " {number}"
    name = "{wanted.first_chars(max_name_length - ending.size)}{ending}"
  }

  name
}

pub fn Effect.remove(edit self, id: EmitterId) {
  // allow(slow-guard): An effect has only a few ids to check.
  @emitters.retain(emitter => emitter.id != id)
}

// Clips are trimmed to the new length. One that would be lost altogether is moved in first.
pub fn Effect.set_seconds(edit self, seconds: Seconds) {
  @seconds = seconds
  length = @length()
  for edit emitter in @emitters {
    edit clip = emitter.clip
    if clip.start >= length { clip.move_by(length - clip.end, length) }
    clip.trim_start(min(clip.start, length - 1))
    clip.trim_end(clip.end, length)
  }
}
