// Among particles that are equally important, those of lower rank get room first.
//
// Every emitter spreads its particles, bursts and all, evenly over the same ranks. So by any one
// rank, each has asked for about the same share of them. A particle's ranks run on through all that
// it leads to, a generation at a time, before the emitter's next particle has its turn.
import ./effect { Burst, family_size, max_bursts }

// There are far more of these than an effect has particles.
const rank_count = 1_000_000_000

type Rank = Int where 0 <= it <= rank_count

// The ranks of a particle's burst follow its own, `stride` apart.
pub data Turn { rank: Rank, stride: Rank }

// There are ranks enough for all that the particle leads to.
pub spec fn Turn.has_room_for(self, bursts: [Burst]) -> Bool {
  bursts.size <= max_bursts and @rank + @stride * (family_size(bursts) - 1) <= rank_count
}

// The turns of an emitter's own particles.
pub fn stream_turns(count: Size, bursts: [Burst], offset: Int) -> List<Turn> {
  proved require bursts.size <= max_bursts
  claim result.size == count and every turn in result { turn.has_room_for(bursts) }
  claim never panics

  if count == 0 { return [] }
  width = rank_count / count
  stride = width / family_size(bursts)
  scattered(count, offset).map(place => Turn { rank: place * width, stride })
}

// The turns of the first of these bursts. Their own bursts' are interleaved, and so thinned alike.
pub fn Turn.burst_turns(self, bursts: [Burst], offset: Int) -> List<Turn> {
  proved require bursts.size >= 1 and @has_room_for(bursts)
  claim result.size == bursts[0].count
  claim every turn in result { turn.rank >= @rank and turn.has_room_for(bursts[1..]) }
  claim never panics

  count = bursts[0].count
  scattered(count, offset)
    .map(place => Turn { rank: @rank + (place + 1) * @stride, stride: count * @stride })
}

// What a rank becomes when a sorted line of them is spread evenly over all the ranks.
pub fn paced(rank: Int, line: [Int]) -> Int {
  line.partition_point(other => other < rank) * (rank_count / line.size)
}

// Each particle's place in line. Stepping by the golden ratio spreads the early places evenly, so a
// thinned stream or ring has no clumps or holes.
fn scattered(count: Size, offset: Int) -> List<Int> {
  claim result.size == count and every place in result { 0 <= place < count }
  claim never panics

  var line = List.filled_by(count, at => at)
  line.sort_by(at => u16.wrap(offset +% at) *% 40_503)
  var places = List.filled(count, 0)
  for place, at in line { places[at] = place }
  places
}
