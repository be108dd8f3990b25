// An effect with both of its versions. The page's phones and its export all come from one of these,
// so none can be given another effect's particles, or a version that was thinned to another limit.
import ./bake { bake }
import ./crowd { crowd }
import ./duds { has_no_duds }
import ./effect { Effect }
import ./fairness { is_all_settled, keeps_the_held_if_they_fit }
import ./holding { hold, is_needed, meets_the_minimums }
import ./recipe { belongs }
import ./version { Version }

pub type Pair {
  pub readonly effect: Effect,
  pub readonly original: Version,
  pub readonly held: Version,
  pub readonly lighter: Version,
}
  claim every id in 0..@original.swarm.particles.size {
    belongs(@original.swarm.particles, id, @effect)
  }
  claim not @original.is_kept.has(false)
  claim identical(@held.swarm, @original.swarm) and identical(@lighter.swarm, @original.swarm)
  claim meets_the_minimums(@held.is_kept, @original, @effect)
  claim every id in 0..@held.is_kept.size {
    if @held.is_kept[id] { is_needed(id, @held.is_kept, @original, @effect) }
  }

  claim every frame: Int {
    crowd(@lighter.swarm.particles, @lighter.is_kept, frame) <= @effect.limit
  }

  claim is_all_settled(
    @lighter.swarm.particles,
    @held.is_kept,
    @lighter.is_kept,
    @effect.limit,
    @effect.dudless(),
  )

  claim keeps_the_held_if_they_fit(
    @held.swarm.particles,
    @held.is_kept,
    @lighter.is_kept,
    @effect.limit,
    @effect.dudless(),
  )

  claim has_no_duds(@held.swarm.particles, @held.is_kept, @effect.dudless())
  claim has_no_duds(@lighter.swarm.particles, @lighter.is_kept, @effect.dudless())

pub fn Pair.of(effect: Effect) -> Pair {
  claim identical(result.effect, effect)
  claim identical(result.original.swarm.particles, bake(effect).particles)
  claim never panics except ["deep recursion"]

  original = Version.whole(bake(effect))
  held = hold(original, effect)
  lighter = held.filled_to(effect.limit, effect.dudless())
  Pair { effect, original, held, lighter }
}
