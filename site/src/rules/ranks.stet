// Among particles that are equally important, those of lower rank get room first.
//
// Every emitter deals the same ranks out among its own particles, and each of those deals its part
// out among its burst. So a particle and all that it leads to ask for room together, and by any one
// rank, each emitter has asked for about the same share of its particles.

// There are far more of these than an effect has particles.
const rank_count = 1_000_000_000

type Rank = Int where 0 <= it <= rank_count

// A run of ranks, which doesn't include `end`. Its owner has the first.
pub data Ranks { start: Rank, end: Rank } where start <= end

pub const all_ranks = Ranks { start: 0, end: rank_count }

// Makes an equal part for each particle in a stream or a ring. Stepping by the golden ratio spreads
// the low parts evenly, so one that's thinned has no clumps or holes.
pub fn Ranks.deal(self, count: Size, first_number: Int) -> List<Ranks> {
  claim result.size == count
  claim every part in result { @start <= part.start and part.end <= @end }
  claim never panics

  var order = List.filled_by(count, at => at)
  order.sort_by(at => u16.wrap(first_number +% at) *% 40_503)
  var parts = List.filled(count, self)
  width = (@end - @start) / max(count, 1)
  for turn, at in order {
    parts[at] = Ranks { start: @start + turn * width, end: @start + (turn + 1) * width }
  }

  parts
}
